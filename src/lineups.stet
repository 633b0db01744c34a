// Picking a lineup and sealing it.
import calls
import server/backend { Tx, User }
import ../share/lineup { find_fault, Lineup, Pick, Terms }
import ../share/sides { Side }
import ./access
import ./athletes
import ./athletes { RatedAthlete }
import ./fixtures
import ./fixtures { Summary }
import ./last_lineups
import ./last_lineups { LastLineup }
import ./ratings { rating_after }
import ./state { Seal, State }

// What a captain chooses from. `rivals` is the other crew's whole roster, and not its lineup.
pub data Choices {
  summary: Summary,
  terms: Terms,
  side: Side,
  own: List<RatedAthlete>,
  rivals: List<RatedAthlete>,
  own_last: LastLineup?,
  rival_last: LastLineup?,
  is_rival_sealed: Bool,
  awaited: Summary?,  // the earlier match that has to be over before they can seal
  refusal: Text?,     // any other reason why they can't
}

export query choices(user: User, db: State, fixture_id: Text) -> Choices {
  claim if succeeds {
    db.fixtures.row(fixture_id) is some(found) and every side: Side {
      sent = if side == result.side { result.own_last } else { result.rival_last }
      last_lineups.is_last(db, user, found.crew_ids.on(side), fixture_id, found, sent)
    }
  }

  // "Use last lineup" is never given a retired athlete, or one from a crew that isn't the user's.
  claim if succeeds and result.own_last is some(last) {
    every id in last.active_ids {
      db.athletes.row(id) is some(athlete)
        and not athlete.is_retired
        and db.crews.row(athlete.crew_id)?.captain_id == user.id
    }
  }

  fixture = access.fixture(db, fixture_id)
  side = access.captained_side(db, user, fixture)
    else fail calls.forbidden("Only the two crews' captains can pick a lineup.")
  (own_id, rival_id) = (fixture.crew_ids.on(side), fixture.crew_ids.on(side.other()))
  ratings = db.ratings()
  Choices {
    summary: fixtures.summary(db, fixture_id, fixture),
    terms: fixture.terms,
    side,
    own: athletes.active_in(db, ratings, own_id),
    rivals: athletes.active_in(db, ratings, rival_id),
    own_last: last_lineups.find(db, user, own_id, fixture_id, fixture),
    rival_last: last_lineups.find(db, user, rival_id, fixture_id, fixture),
    is_rival_sealed: db.seal_on(fixture_id, fixture, side.other()) is not none,
    awaited: fixtures.awaited_by(db, fixture_id, fixture, side),
    refusal: access.refusal(() => access.side_to_pick(db, user, fixture_id)),
  }
}

// The ids go from the top spot down to the last reserve. The ratings are the server's, as of now.
export mutation seal(
  user: User,
  edit db: State,
  edit tx: Tx,
  fixture_id: Text,
  athlete_ids: List<Text>,
) {
  // A captain who may seal is refused just when the brief says so, and otherwise seals what they
  // sent.
  claim if access.side_to_seal(old db, user, fixture_id) returns own_side
      and (old db).fixtures.row(fixture_id) is some(found) {
    own_id = found.crew_ids.on(own_side)
    succeeds == is_acceptable(old db, own_id, found.terms.margin, athlete_ids)
      and if succeeds {
        db.sealed_lineup(own_id, fixture_id) is some(sealed)
          and sealed.picks.map(pick => pick.athlete_id) == athlete_ids
      }
  }

  // Sealing leaves no trace of the picks outside the envelope, and doesn't look in the other one.
  claim identical(db.names, old db.names)
    and identical(db.crews, old db.crews)
    and identical(db.athletes, old db.athletes)
    and identical(db.fixtures, old db.fixtures)
  claim never uses access.lineup

  side = access.side_to_seal(db, user, fixture_id)
  fixture = access.fixture(db, fixture_id)
  crew_id = fixture.crew_ids.on(side)
  lineup = checked_lineup(db, crew_id, fixture.terms, athlete_ids)
  db.add_envelope(crew_id, fixture_id, Seal { sealer_id: user.id, sealed_at: tx.now }, lineup)
  prove db.sealed_lineup(crew_id, fixture_id) is some(kept) and identical(kept, lineup)
}

fn checked_lineup(db: State, crew_id: Str, terms: Terms, athlete_ids: [Text]) -> Lineup {
  claim succeeds == is_acceptable(db, crew_id, terms.margin, athlete_ids)
  claim if succeeds {
    result.terms == terms
      and result.picks.map(pick => pick.athlete_id) == athlete_ids
      and every pick in result.picks {
        is_active_in(db, crew_id, pick.athlete_id)
          and pick.rating == real_rating(db, pick.athlete_id)
      }
  }

  names = athlete_ids.map(id => name_on_roster(db, crew_id, id))
  ratings = db.ratings()
  picks = athlete_ids.map(id => Pick { athlete_id: id, rating: ratings.rating(id) })
  if find_fault(picks, terms.margin) is some(fault) {
    fail calls.invalid(fault.explain(picks, names, terms.margin))
  }

  Lineup { terms, picks }
}

fn name_on_roster(db: State, crew_id: Str, id: Str) -> Text {
  claim succeeds == is_active_in(db, crew_id, id)

  athlete = access.athlete(db, id)
  if athlete.crew_id != crew_id {
    fail calls.invalid("You can only pick from your own roster.")
  }

  if athlete.is_retired {
    fail calls.invalid("{athlete.name} has retired, and can't be picked.")
  }

  athlete.name
}

// ## Which lineups the brief allows

spec fn is_acceptable(db: State, crew_id: Str, margin: Int, ids: [Text]) -> Bool {
  ids.size > 0
    and (every id in ids { is_active_in(db, crew_id, id) })
    and every lower in 0..ids.size {
      every upper in 0..lower {
        ids[lower] != ids[upper]
          and real_rating(db, ids[lower]) - real_rating(db, ids[upper]) <= margin
      }
    }
}

pub spec fn is_active_in(db: State, crew_id: Str, id: Str) -> Bool {
  db.athletes.row(id) is some(athlete) and athlete.crew_id == crew_id and not athlete.is_retired
}

spec fn real_rating(db: State, id: Str) -> Int { rating_after(db.ratings().bouts, id) }
