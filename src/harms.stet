// The harm that the rules in rules.stet are there to prevent, put without looking at those rules.
// Nothing here runs. `State.rules` has each one proved of every change.
part of state

// ## The harm that someone with a stake mustn't do

// From its first seal, a match can be won or lost. Nobody with a stake then changes its time, its
// place, its referee, its card or how it ends.
spec fn contests_untouched_by(user_id: Str, before: State, after: State) -> Bool {
  every id: Text {
    if before.fixtures.row(id) is some(was)
        and not before.is_neutral(user_id, id, was)
        and (before.seal(was.crew_ids.home, id) is not none
          or before.seal(was.crew_ids.away, id) is not none) {
      after.fixtures.row(id) is some(fixture)
        and fixture.plan == was.plan
        and fixture.card == was.card
        and fixture.status == was.status
    }
  }
}

// Sealed or not, an open match can be won by getting rid of the people that it needs. Whatever
// someone with a stake does, the same captains can seal, from the same athletes unless it's that
// captain's own doing, and whoever was neutral can still referee.
spec fn people_untouched_by(user_id: Str, before: State, after: State) -> Bool {
  every id: Text {
    if before.fixtures.row(id) is some(was)
        and before.crews.row(was.crew_ids.home) is some(home)
        and before.crews.row(was.crew_ids.away) is some(away)
        and was.status == :open
        and not before.is_neutral(user_id, id, was) {
      after.crews.row(was.crew_ids.home)?.captain_id == home.captain_id
        and after.crews.row(was.crew_ids.away)?.captain_id == away.captain_id
        and (home.captain_id == user_id or has_same_roster(was.crew_ids.home, before, after))
        and (away.captain_id == user_id or has_same_roster(was.crew_ids.away, before, after))
        and after.fixtures.row(id) is some(fixture)
        and every other_id: Text {
          if before.is_neutral(other_id, id, was) { after.is_neutral(other_id, id, fixture) }
        }
    }
  }
}

spec fn has_same_roster(crew_id: Str, before: State, after: State) -> Bool {
  every id: Text {
    (was, athlete) = (before.athletes.row(id), after.athletes.row(id))
    if was?.crew_id == crew_id or athlete?.crew_id == crew_id { identical(athlete, was) }
  }
}

// Whether someone is a captain or the referee in an open match that the user has a stake in. A rule
// can't see which accounts a change has disabled, so `people.set_disabled` has a claim of its own.
pub spec fn State.is_in_contest_with(self, person_id: Str, user_id: Str) -> Bool {
  any id: Text {
    @fixtures.row(id) is some(fixture)
      and fixture.status == :open
      and not @is_neutral(user_id, id, fixture)
      and (@is_captain(person_id, fixture.crew_ids.home)
        or @is_captain(person_id, fixture.crew_ids.away)
        or fixture.plan.referee_id == person_id)
  }
}

// Whoever has a stake in a match has it for good.
spec fn no_stake_lost(before: State, after: State) -> Bool {
  every id: Text {
    every user_id: Text {
      if before.fixtures.row(id) is some(was) and not before.is_neutral(user_id, id, was) {
        after.fixtures.row(id) is some(fixture) and not after.is_neutral(user_id, id, fixture)
      }
    }
  }
}

// ## The harm of sealing early

// A new lineup is checked against every earlier result of its crew: each match that starts sooner
// is either in the ratings, or has ended in a way that moves none.
spec fn no_result_missed(before: State, after: State) -> Bool {
  every crew_id: Text {
    every id: Text {
      every earlier_id: Text {
        if before.seal(crew_id, id) is none
            and after.seal(crew_id, id) is not none
            and before.fixtures.row(id) is some(fixture)
            and before.fixtures.row(earlier_id) is some(earlier)
            and (earlier.crew_ids.home == crew_id or earlier.crew_ids.away == crew_id)
            and earlier.plan.starts_at < fixture.plan.starts_at {
          earlier.status is :declared | :walkover(_) | :called_off
        }
      }
    }
  }
}

// ## The harm of rewriting a season that has ended

// A season ends with every match over. From then on it has the same row and the same matches, each
// with the same crews, terms, time, card and outcome.
spec fn no_season_rewritten(before: State, after: State) -> Bool {
  every season_id: Text {
    if before.is_finished(season_id) {
      after.seasons.row(season_id) == before.seasons.row(season_id) and every id: Text {
        after.record_in(season_id, id) == before.record_in(season_id, id)
      }
    } else if before.seasons.row(season_id)?.status is none | some(:running) {
      after.seasons.row(season_id)?.status is none | some(:running) or after.is_finished(season_id)
    }
  }
}

spec fn State.is_finished(self, season_id: Str) -> Bool {
  @seasons.row(season_id) is some(season)
    and season.status is not :running
    and every id: Text { @record_in(season_id, id)?.status is not some(:open) }
}

spec data Record {
  crew_ids: Sides<Text>,
  terms: Terms,
  plan: Plan,
  card: Scorecard,
  status: Status,
}

// None unless that match is in the season.
spec fn State.record_in(self, season_id: Str, id: Str) -> Record? {
  it = try @fixtures.row(id)
  if it.round?.season_id != season_id { return none }
  Record { crew_ids: it.crew_ids, terms: it.terms, plan: it.plan, card: it.card, status: it.status }
}
