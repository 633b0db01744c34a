// The rules about how saved rows may change, by subject. Each subject begins with the function that
// `State.rules` calls after every change, which says its rules in words and tests each `_kept`
// function. A `keeps_rule` is also proved of every change, and a `guard_rule` isn't. A `spec`
// function never runs and is only for proofs, as is all of harms.stet.
//
// The rules under `if not tx.skips_proof` came after releases that could break them. Only a test
// may skip those (package.stet), as it does to save such a release's data.
//
// Nothing here calls access.stet or turns.stet, so that a slip there can't loosen the rules too.
part of state

// ## People and crews

fn check_crew_rules(before: State, after: State, edit tx: saved_state.Tx) {
  kept_user_names = tx.keeps_rule(
    "only an organizer can set someone else's name",
    user_names_kept(before, after, tx),
  )
  proved require kept_user_names

  kept_crews = tx.keeps_rule(
    "only an organizer changes a crew, and none is removed",
    crews_kept(before, after, tx),
  )
  proved require kept_crews

  kept_crews_in_play = tx.keeps_rule(
    "nobody with a stake in an open match changes its captains, or a roster that isn't theirs",
    crews_in_play_kept(before, after, tx),
  )
  proved require kept_crews_in_play

  if not tx.skips_proof {
    kept_appointments =
      tx.keeps_rule("no organizer or admin becomes a captain", appointments_kept(before, after, tx))
    proved require kept_appointments

    // A proof can't tell which roles a change has set, so main.stet limits what may set one.
    tx.guard_rule("no captain becomes an organizer or an admin", promotions_kept(after, tx))
  }
}

fn user_names_kept(before: State, after: State, tx: saved_state.Tx) -> Bool {
  after.names.all_changes(before.names, (id, _, _) => id == tx.user_id or by_organizer(tx))
}

fn crews_kept(before: State, after: State, tx: saved_state.Tx) -> Bool {
  after.crews.all_changes(before.crews, (_, _, crew) => by_organizer(tx) and crew is not none)
}

fn crews_in_play_kept(before: State, after: State, tx: saved_state.Tx) -> Bool {
  after.crews.all_changes(before.crews, (id, old_crew, new_crew) => {
    was = old_crew else return true
    new_crew?.captain_id == was.captain_id or before.is_neutral_toward(tx.user_id, id)
  })
    and after.athletes.all_changes(before.athletes, (_, _, new_athlete) => {
      athlete = new_athlete else return true
      before.is_captain(tx.user_id, athlete.crew_id)
        or before.is_neutral_toward(tx.user_id, athlete.crew_id)
    })
}

fn appointments_kept(before: State, after: State, tx: saved_state.Tx) -> Bool {
  after.crews.all_changes(before.crews, (_, old_crew, new_crew) => {
    captain_id = new_crew?.captain_id else return true
    member = tx.members.get(captain_id) else return true
    member.role < Role.organizer.rank() or old_crew?.captain_id == captain_id
  })
}

fn promotions_kept(after: State, tx: saved_state.Tx) -> Bool {
  tx.members.new_roles().all(given => {
    given.role < Role.organizer.rank() or after.crews.find(it => it.captain, given.id) is none
  })
}

// ## Rosters

fn check_roster_rules(before: State, after: State, edit tx: saved_state.Tx) {
  kept_rosters = tx.keeps_rule(
    "only its captain or an organizer changes a roster, and no athlete leaves one",
    rosters_kept(before, after, tx),
  )
  proved require kept_rosters

  kept_renaming = tx.keeps_rule(
    "nobody with a stake renames an athlete who could be in a sealed lineup",
    neutral_renaming_kept(before, after, tx),
  )
  proved require kept_renaming

  kept_sealed_names = tx.keeps_rule(
    "a match keeps the names that its athletes had when their crew sealed",
    names_at_sealing_kept(before, after),
  )
  proved require kept_sealed_names

  if not tx.skips_proof {
    kept_sizes = tx.keeps_rule("no roster grows beyond its limit", sizes_kept(before, after))
    proved require kept_sizes
  }
}

fn rosters_kept(before: State, after: State, tx: saved_state.Tx) -> Bool {
  after.athletes.all_changes(before.athletes, (_, old_athlete, new_athlete) => {
    athlete = new_athlete else return false
    (if old_athlete is some(was) {
      was.crew_id == athlete.crew_id
    } else {
      athlete.added_at == tx.now
    }) and (before.is_captain(tx.user_id, athlete.crew_id) or by_organizer(tx))
  })
}

fn neutral_renaming_kept(before: State, after: State, tx: saved_state.Tx) -> Bool {
  after.athletes.all_changes(before.athletes, (_, old_athlete, new_athlete) => {
    (some(was), some(athlete)) = (old_athlete, new_athlete) else return true
    if athlete.added_at != was.added_at { return false }
    athlete.name == was.name or before.sealed_fixture_ids(was.crew_id).all(id => {
      seal = before.seal(was.crew_id, id) else return true
      seal.sealed_at < was.added_at
        or (not before.is_captain(tx.user_id, was.crew_id)
          and before.fixtures.get(id) is some(fixture)
          and before.is_neutral(tx.user_id, id, fixture))
    })
  })
}

fn names_at_sealing_kept(before: State, after: State) -> Bool {
  after.athletes.all_changes(before.athletes, (_, old_athlete, new_athlete) => {
    (some(was), some(athlete)) = (old_athlete, new_athlete) else return true
    before.sealed_fixture_ids(was.crew_id).all(id => athlete.name_in(id) == was.name_in(id))
  })
}

// A roster that's already too large can still shrink.
fn sizes_kept(before: State, after: State) -> Bool {
  after.athletes.all_changes(before.athletes, (_, _, new_athlete) => {
    athlete = new_athlete else return true
    size = after.athletes.count_by(it => it.active, athlete.crew_id)
    size <= max_active_athletes
      or size <= before.athletes.count_by(it => it.active, athlete.crew_id)
  })
}

// ## How crews, athletes and seasons are spelled

// These look only at a name that's new or changed, so a saved one blocks no other change.
fn check_spelling_rules(before: State, after: State, edit tx: saved_state.Tx) {
  if not tx.skips_proof {
    kept_spellings = tx.keeps_rule(
      "a new name has something visible, and nothing that sets the direction of text",
      legible_spelling_kept(before, after),
    )
    proved require kept_spellings

    tx.guard_rule("a new name doesn't read like another", unique_spelling_kept(before, after))
  }
}

fn legible_spelling_kept(before: State, after: State) -> Bool {
  after.crews.all_new_values(before.crews, it => it.name, name => spelling.flaw(name) is none)
    and after.athletes.all_new_values(
      before.athletes,
      it => it.name,
      name => spelling.flaw(name) is none,
    )
    and after.seasons.all_new_values(
      before.seasons,
      it => it.name,
      name => spelling.flaw(name) is none,
    )
}

fn unique_spelling_kept(before: State, after: State) -> Bool {
  after.crews.all_new_values(
    before.crews,
    it => it.name,
    name => after.crews.count_by(it => it.spelling, spelling.key(name)) <= 1,
  )
    and after.athletes.all_new_values(
      before.athletes,
      it => (it.crew_id, it.name),
      ((crew_id, name)) => after.athletes.count_by(it => it.spelling, (crew_id, spelling.key(name)))
        <= 1,
    )
    and after.seasons.all_new_values(
      before.seasons,
      it => it.name,
      name => after.seasons.count_by(it => it.spelling, spelling.key(name)) <= 1,
    )
}

// ## Seasons

fn check_season_rules(before: State, after: State, edit tx: saved_state.Tx) {
  kept_seasons = tx.keeps_rule(
    "only an organizer starts or ends a season, and its name and crews never change",
    seasons_kept(before, after, tx),
  )
  proved require kept_seasons

  kept_rounds = tx.keeps_rule(
    "a match joins a season only as that starts, and never leaves its round",
    rounds_kept(before, after),
  )
  proved require kept_rounds

  tx.guard_rule(
    "a season starts with a match for each meeting, and no crew twice in a round",
    draws_kept(before, after),
  )

  kept_endings = tx.keeps_rule(
    "a season ends once, with no match open: cancelled before any seal, or closed by a neutral",
    endings_kept(before, after, tx),
  )
  proved require kept_endings

  kept_ended = tx.keeps_rule(
    "a match that's over stays as it is once its season has ended",
    ended_seasons_matches_kept(before, after),
  )
  proved require kept_ended
}

fn seasons_kept(before: State, after: State, tx: saved_state.Tx) -> Bool {
  after.seasons.all_changes(before.seasons, (_, old_season, new_season) => {
    season = new_season else return false
    by_organizer(tx)
      and if old_season is some(was) {
        season.name == was.name
          and season.crew_ids == was.crew_ids
          and season.meetings == was.meetings
      } else {
        season.status is :running
      }
  })
}

fn rounds_kept(before: State, after: State) -> Bool {
  after.fixtures.all_changes(before.fixtures, (_, old_fixture, new_fixture) => {
    if old_fixture is some(was) { return new_fixture?.round == was.round }
    round = new_fixture?.round else return true
    after.seasons.has(round.season_id) and not before.seasons.has(round.season_id)
  })
}

fn draws_kept(before: State, after: State) -> Bool {
  after.seasons.all_changes(before.seasons, (id, old_season, new_season) => {
    (none, some(season)) = (old_season, new_season) else return true
    is_round_robin(season, after.season_fixtures(id).map(row => row.1))
  })
}

// If there are as many matches as meetings, and none is a repeat, then none is missing.
fn is_round_robin(season: Season, fixtures: [Fixture]) -> Bool {
  var pairs = Set<(Text, Text)>(), turns = Set<(Text, Int)>()
  for fixture in fixtures {
    (home, away) = (fixture.crew_ids.home, fixture.crew_ids.away)
    round = fixture.round else return false
    if not season.crew_ids.has(home) or not season.crew_ids.has(away) { return false }
    pairs.add(if season.meetings == :once and away < home { (away, home) } else { (home, away) })
    turns.add((home, round.number))
    turns.add((away, round.number))
  }

  crews = season.crew_ids.size
  2 * fixtures.size == season.meetings.times * crews * (crews - 1)
    and pairs.size == fixtures.size
    and turns.size == 2 * fixtures.size
}

fn endings_kept(before: State, after: State, tx: saved_state.Tx) -> Bool {
  after.seasons.all_changes(before.seasons, (season_id, old_season, new_season) => {
    (some(was), some(season)) = (old_season, new_season) else return true
    was.status is :running and after.season_fixtures(season_id).all(((id, fixture)) => {
      match season.status {
        :running => true
        :cancelled => fixture.status != :open and after.is_unsealed(id, fixture)
        :closed(_) => fixture.status != :open and after.is_neutral(tx.user_id, id, fixture)
      }
    })
  })
}

// Its list of past captains may still grow.
fn ended_seasons_matches_kept(before: State, after: State) -> Bool {
  after.fixtures.all_changes(before.fixtures, (_, old_fixture, new_fixture) => {
    (some(was), some(fixture)) = (old_fixture, new_fixture) else return true
    (fixture.status == was.status and fixture.card == was.card and fixture.plan == was.plan)
      or was.status == :open
      or before.season_of(was)?.status is none | some(:running)
  })
}

// ## Lineups

fn check_lineup_rules(before: State, after: State, edit tx: saved_state.Tx) {
  kept_envelopes =
    tx.keeps_rule("a sealed lineup is never changed or withdrawn", envelopes_kept(before, after))
  proved require kept_envelopes

  kept_sealers = tx.keeps_rule(
    "only its captain seals a crew's lineup, no organizer does, and nobody seals both",
    sealers_kept(before, after, tx),
  )
  proved require kept_sealers

  kept_turns = tx.keeps_rule(
    "a crew neither seals nor loses by walkover while it has an earlier match that isn't over",
    turns_kept(before, after),
  )
  proved require kept_turns

  kept_picks = tx.keeps_rule(
    "a lineup has its match's terms, and its crew's active athletes at their real ratings",
    picks_kept(before, after),
  )
  proved require kept_picks
}

fn envelopes_kept(before: State, after: State) -> Bool {
  after.envelopes.all_old_rows(before.envelopes, _ => false)
}

fn sealers_kept(before: State, after: State, tx: saved_state.Tx) -> Bool {
  after.envelopes.all_changes(before.envelopes, (key, _, envelope) => {
    (crew_id, fixture_id) = key
    fixture = before.fixtures.get(fixture_id) else return false
    side = if crew_id == fixture.crew_ids.home { Side.home } else { Side.away }
    fixture.status == :open
      and crew_id == fixture.crew_ids.on(side)
      and before.is_captain(tx.user_id, crew_id)
      and not by_organizer(tx)
      and envelope?.lineup.owner == tx.user_id
      and envelope?.sealed_at == tx.now
      and after.envelope(fixture_id, fixture, side.other())?.lineup.owner != tx.user_id
  })
}

fn turns_kept(before: State, after: State) -> Bool {
  after.envelopes.all_changes(before.envelopes, (key, _, _) => {
    (crew_id, id) = key
    before.fixtures.get(id) is some(fixture) and not before.is_waiting(crew_id, id, fixture)
  })
    and after.fixtures.all_changes(before.fixtures, (id, old_fixture, new_fixture) => {
      (some(was), some(fixture)) = (old_fixture, new_fixture) else return true
      :walkover(winner) = fixture.status else return true
      fixture.status == was.status
        or not before.is_waiting(was.crew_ids.on(winner.other()), id, was)
    })
}

// Whether a crew has an earlier match that isn't over. Ids go in the order of scheduling.
fn State.is_waiting(self, crew_id: Str, id: Str, fixture: Fixture) -> Bool {
  starts_at = fixture.plan.starts_at
  @fixtures.all_with_key(it => it.crew, crew_id).to_list().any(((other_id, other)) => {
    other.status == :open
      and (other.plan.starts_at < starts_at
        or (other.plan.starts_at == starts_at and other_id < id))
  })
}

// Lineup's own type sees to the order, but it has to take the margin and the ratings on trust.
fn picks_kept(before: State, after: State) -> Bool {
  after.envelopes.all_changes(before.envelopes, (key, _, envelope) => {
    (crew_id, fixture_id) = key
    lineup = contents(envelope) else return false
    ratings = before.ratings()
    before.fixtures.get(fixture_id)?.terms == lineup.terms and lineup.picks.all(pick => {
      athlete = before.athletes.get(pick.athlete_id) else return false
      athlete.crew_id == crew_id
        and not athlete.is_retired
        and pick.rating == ratings.rating(pick.athlete_id)
    })
  })
}

// ## Matches and their results

fn check_match_rules(before: State, after: State, edit tx: saved_state.Tx) {
  kept_schedule = tx.keeps_rule(
    "only an organizer schedules a match, and its crews and terms never change",
    schedule_kept(before, after, tx),
  )
  proved require kept_schedule

  kept_cards = tx.keeps_rule(
    "only a neutral referee marks the card, between the reveal and the result",
    cards_kept(before, after, tx),
  )
  proved require kept_cards

  kept_duels = tx.keeps_rule(
    "duels are decided from the top down, between the athletes whose turn it is",
    duels_kept(before, after),
  )
  proved require kept_duels

  kept_outcomes = tx.keeps_rule(
    "a match only ends or reopens by the word of someone neutral whose job that is",
    outcomes_kept(before, after, tx),
  )
  proved require kept_outcomes
}

fn schedule_kept(before: State, after: State, tx: saved_state.Tx) -> Bool {
  after.fixtures.all_changes(before.fixtures, (id, old_fixture, new_fixture) => {
    fixture = new_fixture else return false
    was = old_fixture
      else return by_organizer(tx) and fixture.status == :open and fixture.card == Scorecard {}

    fixture.crew_ids == was.crew_ids
      and fixture.terms == was.terms
      and (fixture.past_captain_ids == was.past_captain_ids or by_organizer(tx))
      and (fixture.plan == was.plan or before.may_rearrange(tx, id, was))
  })
}

fn cards_kept(before: State, after: State, tx: saved_state.Tx) -> Bool {
  after.fixtures.all_changes(before.fixtures, (id, old_fixture, new_fixture) => {
    (some(was), some(fixture)) = (old_fixture, new_fixture) else return true
    fixture.card == was.card
      or (before.is_refereeing(tx.user_id, id, was) and before.is_revealed(id, was))
  })
}

// A change may take back the latest duels, or add the next one.
fn duels_kept(before: State, after: State) -> Bool {
  after.fixtures.all_changes(before.fixtures, (id, old_fixture, new_fixture) => {
    (some(was), some(fixture)) = (old_fixture, new_fixture) else return true
    (old_duels, duels) = (was.card.duels, fixture.card.duels)
    if duels.size <= old_duels.size { return duels == old_duels[..duels.size] }

    home = contents(before.envelope(id, was, :home)) else return false
    away = contents(before.envelope(id, was, :away)) else return false
    duels[..duels.size - 1] == old_duels
      and was.card.next_pairing(Sides { home, away }) == duels[duels.size - 1].pairing
  })
}

fn outcomes_kept(before: State, after: State, tx: saved_state.Tx) -> Bool {
  after.fixtures.all_changes(before.fixtures, (id, old_fixture, new_fixture) => {
    (some(was), some(fixture)) = (old_fixture, new_fixture) else return true
    fixture.status == was.status or match fixture.status {
      :declared =>
        before.is_refereeing(tx.user_id, id, was) and fixture.card.duels.size == was.terms.spots
      :walkover(winner) => before.is_refereeing(tx.user_id, id, was)
        and tx.now >= was.plan.starts_at
        and before.envelope(id, was, winner) is not none
        and before.envelope(id, was, winner.other()) is none
      :called_off => before.may_rearrange(tx, id, was)
      :open => by_organizer(tx) and before.is_neutral(tx.user_id, id, was)
    }
  })
}

// ## What's true of every saved match
// `State.invariants` tests this when the server starts, and it's proved from there on.

spec fn State.has_fair_cards(self) -> Bool {
  every id: Text {
    if @fixtures.row(id) is some(fixture) { @is_fairly_played(id, fixture) }
  }
}

spec fn State.is_fairly_played(self, id: Str, fixture: Fixture) -> Bool {
  fixture.card.duels.is_empty()
    or (@revealed_lineups(id, fixture) is some(lineups) and are_fair(fixture.card.duels, lineups))
}

fn State.audit_cards(self) -> Bool {
  claim result == @has_fair_cards()

  @fixtures.all().to_list().all(((id, fixture)) => @has_fair_card(id, fixture))
}

fn State.has_fair_card(self, id: Str, fixture: Fixture) -> Bool {
  claim result == @is_fairly_played(id, fixture)

  if fixture.card.duels.is_empty() { return true }
  home = contents(@envelope(id, fixture, :home)) else return false
  away = contents(@envelope(id, fixture, :away)) else return false
  fixture.card.is_fair(Sides { home, away })
}

// ## Who someone is, for any of the rules

fn by_organizer(tx: saved_state.Tx) -> Bool { tx.role >= Role.organizer.rank() }

fn State.is_captain(self, user_id: Str, crew_id: Str) -> Bool {
  @crews.get(crew_id) is some(crew) and crew.captain_id == user_id
}

fn State.is_neutral(self, user_id: Str, id: Str, fixture: Fixture) -> Bool {
  not @is_captain(user_id, fixture.crew_ids.home)
    and not @is_captain(user_id, fixture.crew_ids.away)
    and not fixture.past_captain_ids.has(user_id)
    and @envelope(id, fixture, :home)?.lineup.owner != user_id
    and @envelope(id, fixture, :away)?.lineup.owner != user_id
}

// Whether someone is neutral in each of a crew's open matches.
fn State.is_neutral_toward(self, user_id: Str, crew_id: Str) -> Bool {
  @fixtures
    .all_with_key(it => it.crew, crew_id)
    .to_list()
    .all(((id, fixture)) => fixture.status != :open or @is_neutral(user_id, id, fixture))
}

fn State.is_refereeing(self, user_id: Str, id: Str, fixture: Fixture) -> Bool {
  fixture.status == :open
    and fixture.plan.referee_id == user_id
    and @is_neutral(user_id, id, fixture)
}

fn State.may_rearrange(self, tx: saved_state.Tx, id: Str, fixture: Fixture) -> Bool {
  by_organizer(tx)
    and fixture.status == :open
    and (@is_unsealed(id, fixture) or @is_neutral(tx.user_id, id, fixture))
}

// ## Envelopes, for any of the rules

fn State.envelope(self, fixture_id: Str, fixture: Fixture, side: Side) -> Envelope? {
  @envelopes.get((fixture.crew_ids.on(side), Text(fixture_id)))
}

fn State.is_unsealed(self, id: Str, fixture: Fixture) -> Bool {
  @envelope(id, fixture, :home) is none and @envelope(id, fixture, :away) is none
}

fn contents(envelope: Envelope?) -> Lineup? {
  sealed = (try envelope).lineup
  copy try sealed.read(private_rows.read_as(sealed.owner))
}
