// Someone has a *stake* in a match if they've captained either crew since it was scheduled, and
// otherwise is *neutral* in it. This file says who has one, and access.stet what that bars them
// from.
import calls
import ../share/sides { Side, Sides }
import ./fixtures
import ./state { Fixture, Seal, State }

// ## Who has a stake

pub fn has_stake(db: State, user_id: Str, id: Str, saved: Fixture) -> Bool {
  claim result
    == (captains(db, user_id, saved.crew_ids.home)
      or captains(db, user_id, saved.crew_ids.away)
      or saved.past_captain_ids.has(user_id)
      or db.seal(saved.crew_ids.home, id)?.sealer_id == user_id
      or db.seal(saved.crew_ids.away, id)?.sealer_id == user_id)

  saved.past_captain_ids.has(user_id) or Side.all.any(side => {
    captains(db, user_id, saved.crew_ids.on(side)) or has_sealed(db, user_id, id, saved, side)
  })
}

// The same for a match that's still being scheduled, and so has no seals or past captains.
pub fn would_have_stake(db: State, user_id: Str, crew_ids: Sides<Text>) -> Bool {
  captains(db, user_id, crew_ids.home) or captains(db, user_id, crew_ids.away)
}

pub fn captains(db: State, user_id: Str, crew_id: Str) -> Bool {
  db.crews.get(crew_id) is some(saved) and saved.captain_id == user_id
}

pub fn has_sealed(db: State, user_id: Str, id: Str, saved: Fixture, side: Side) -> Bool {
  db.seal_on(id, saved, side)?.sealer_id == user_id
}

// ## Refusing an organizer who has one
// These differ in which matches they look at.

// One match, whether or not it's open.
pub fn check_neutral_in_match(db: State, user_id: Str, id: Str, saved: Fixture) {
  if has_stake(db, user_id, id, saved) {
    fail calls.forbidden("You have a stake in this match, so another organizer has to do that.")
  }
}

// The open matches that a crew plays in.
pub fn check_neutral_in_crews_open_matches(db: State, user_id: Str, crew_id: Str) {
  claim succeeds == every id: Text {
    if db.fixtures.row(id) is some(found)
        and found.status == :open
        and (found.crew_ids.home == crew_id or found.crew_ids.away == crew_id) {
      not has_stake(db, user_id, id, found)
    }
  }

  theirs = db.fixtures.all_with_key(it => it.crew, crew_id).to_list()
  refuse_for_earliest_open(db, user_id, theirs)
}

// The open matches in which a person is a captain or the referee.
pub fn check_neutral_in_persons_open_matches(db: State, user_id: Str, person_id: Str) {
  claim fails == db.is_in_contest_with(person_id, user_id)

  theirs = db.fixtures.all().to_list().filter(((_, it)) => {
    it.plan.referee_id == person_id
      or captains(db, person_id, it.crew_ids.home)
      or captains(db, person_id, it.crew_ids.away)
  })

  prove every row in theirs { db.fixtures.row(row.0) == row.1 }
  refuse_for_earliest_open(db, user_id, theirs)
}

// Passes if the user has a stake in none of these that's open.
fn refuse_for_earliest_open(db: State, user_id: Str, matches: [(Text, Fixture)]) {
  at_stake = matches.filter(((id, it)) => it.status == :open and has_stake(db, user_id, id, it))
  (_, first) = at_stake.min_by(((_, it)) => it.plan.starts_at) else return
  fail calls.forbidden(
    "You have a stake in {fixtures.title(db, first)}, so another organizer has to do that."
  )
}

// ## Stakes in a crew's sealed lineups

// The seals of the lineups that the user has a stake in, whether or not their matches are over.
pub fn seals_at_stake(db: State, user_id: Str, crew_id: Str) -> List<Seal> {
  claim every id: Text {
    if db.seal(crew_id, id) is some(seal) and has_stake_in_lineup(db, user_id, crew_id, id) {
      result.has(seal)
    }
  }

  ids = db.sealed_fixture_ids(crew_id).filter(id => has_stake_in_lineup(db, user_id, crew_id, id))
  ids.map(id => db.seal(crew_id, id) else panic("the crew has sealed for it"))
}

// A crew's captain has a stake in all of its lineups, and anyone else in those of their matches.
pub fn has_stake_in_lineup(db: State, user_id: Str, crew_id: Str, fixture_id: Str) -> Bool {
  saved = db.fixtures.get(fixture_id) else return true
  captains(db, user_id, crew_id) or has_stake(db, user_id, fixture_id, saved)
}
