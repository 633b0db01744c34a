// Who may see and do what. Queries and mutations get their rows from these functions, and don't
// test the user themselves.
import calls
import server/backend { User }
import ./roles { Role }
import ./state { Athlete, Crew, Fixture, State }

pub fn is_organizer(user: User) -> Bool { user.role >= Role.organizer.rank() }

// ## Crews and rosters

// Everyone who is signed in may see every crew and every athlete.
pub fn crew(db: State, id: Str) -> Crew {
  db.crews.get(id) else fail calls.not_found("There's no such crew.")
}

pub fn athlete(db: State, id: Str) -> Athlete {
  db.athletes.get(id) else fail calls.not_found("There's no such athlete.")
}

pub fn may_keep_roster(db: State, user: User, crew_id: Str) -> Bool {
  crew(db, crew_id).captain_id == user.id or is_organizer(user)
}

pub fn check_keeps_roster(db: State, user: User, crew_id: Str) {
  if not may_keep_roster(db, user, crew_id) {
    fail calls.forbidden("Only this crew's captain can change its roster.")
  }
}

pub fn athlete_to_edit(db: State, user: User, id: Str) -> Athlete {
  saved = athlete(db, id)
  check_keeps_roster(db, user, saved.crew_id)
  saved
}

// ## Matches

// Everyone who is signed in may see every match.
pub fn fixture(db: State, id: Str) -> Fixture {
  db.fixtures.get(id) else fail calls.not_found("There's no such match.")
}

// Returns the match if it can still be changed.
pub fn open_fixture(db: State, id: Str) -> Fixture {
  saved = fixture(db, id)
  match saved.status {
    :open => saved
    :declared | :walkover(_) => fail calls.invalid("This match's result has been declared.")
    :called_off => fail calls.invalid("This match has been called off.")
  }
}

// Whether someone is on either side of a match, and so can't be trusted to judge it.
pub fn has_stake(db: State, user_id: Str, saved: Fixture) -> Bool {
  captains(db, user_id, saved.crew_ids.home) or captains(db, user_id, saved.crew_ids.away)
}

fn captains(db: State, user_id: Str, crew_id: Str) -> Bool {
  db.crews.get(crew_id) is some(saved) and saved.captain_id == user_id
}
