// Who may see and do what. Queries and mutations get their rows from these functions, and don't
// test the user themselves. Stet tests two things besides: an export that takes `Staff` refuses
// anyone below an organizer, and server/members says whose account each rank may change.
import calls
import server/backend { Staff, User }
import server/members { Member }
import server/private_rows
import ../share/lineup { Lineup }
import ../share/sides { Side, Sides }
import ./fixtures
import ./roles { Role }
import ./stakes
import ./stakes { captains, has_sealed, has_stake }
import ./state { Athlete, Crew, Fixture, Seal, Season, State }
import ./turns

pub fn is_organizer(user: User) -> Bool { user.role >= Role.organizer.rank() }
pub fn is_admin(user: User) -> Bool { user.role >= Role.admin.rank() }

fn check_organizer(user: User) {
  if not is_organizer(user) { fail calls.forbidden("Only an organizer can do that.") }
}

// Returns the words that one of the checks below refuses with, or none if it passes. A query asks
// this, so that the page offers just what the server would allow.
pub fn refusal<T: Owned>(check: fn() -> T fails calls.CallError) -> Text? {
  _ = check() catch error { return error.message }
  none
}

// ## Accounts

pub fn check_may_give_roles(staff: Staff) {
  if not is_admin(User.of_staff(staff)) { fail calls.forbidden("You aren't allowed to do that.") }
}

// Whether to offer an account's buttons. This follows what server/members allows.
pub fn may_change_account(staff: Staff, member: Member) -> Bool {
  member.role < staff.role
    or (member.role == staff.role and is_admin(User.of_staff(staff)) and member.id != staff.id)
}

// Whoever has a stake in an open match could win it, or hold up a defeat, by shutting out a captain
// or the referee.
pub fn check_may_disable(db: State, user_id: Str, person_id: Str) {
  stakes.check_neutral_in_persons_open_matches(db, user_id, person_id)
}

// ## Crews and rosters

// Everyone who is signed in may see every crew and every athlete.
pub fn crew(db: State, id: Str) -> Crew {
  db.crews.get(id) else fail calls.not_found("There's no such crew.")
}

pub fn athlete(db: State, id: Str) -> Athlete {
  db.athletes.get(id) else fail calls.not_found("There's no such athlete.")
}

pub fn captained_crew_id(db: State, user: User) -> Text? {
  db.crews.find(it => it.captain, user.id).map(((id, _)) => id)
}

pub fn check_keeps_roster(db: State, user: User, crew_id: Str) {
  if crew(db, crew_id).captain_id == user.id { return }
  if not is_organizer(user) {
    fail calls.forbidden("Only this crew's captain can change its roster.")
  }

  stakes.check_neutral_in_crews_open_matches(db, user.id, crew_id)
}

// Whoever has a stake in a crew's open match could win it by changing the captain, as by changing
// the roster.
pub fn check_may_change_captain(db: State, user_id: Str, crew_id: Str) {
  stakes.check_neutral_in_crews_open_matches(db, user_id, crew_id)
}

pub fn athlete_to_edit(db: State, user: User, id: Str) -> Athlete {
  saved = athlete(db, id)
  check_keeps_roster(db, user, saved.crew_id)
  saved
}

// Once an athlete could be in a lineup, swapping two names would pass a strong athlete off under a
// weak one's rating. So it takes an organizer who has no stake in that match, on either side. This
// goes by when the crew has sealed, and not by whom it picked, so it gives nothing away.
pub fn athlete_to_rename(db: State, user: User, id: Str) -> Athlete {
  claim if succeeds {
    every fixture_id: Text {
      if db.seal(result.crew_id, fixture_id) is some(seal) and seal.sealed_at >= result.added_at {
        not stakes.has_stake_in_lineup(db, user.id, result.crew_id, fixture_id)
      }
    }
  }

  saved = athlete_to_edit(db, user, id)
  if is_renamable(saved, stakes.seals_at_stake(db, user.id, saved.crew_id)) { return saved }
  whose = if captains(db, user.id, saved.crew_id) {
    "Your crew has sealed a lineup"
  } else {
    "You have a stake in a match that this crew has sealed for"
  }

  fail calls.forbidden(
    "{whose} since {saved.name} joined, so ask a neutral organizer to correct the name."
  )
}

pub fn renamable_ids(db: State, user: User, crew_id: Str) -> List<Text> {
  if refusal(() => check_keeps_roster(db, user, crew_id)) is not none { return [] }
  seals = stakes.seals_at_stake(db, user.id, crew_id)
  roster = db.athletes.all_with_key(it => it.crew, crew_id).to_list()
  roster.filter(((_, athlete)) => is_renamable(athlete, seals)).map(((id, _)) => id)
}

fn is_renamable(saved: Athlete, seals: [Seal]) -> Bool {
  seals.all(seal => seal.sealed_at < saved.added_at)
}

// ## Matches

// Everyone who is signed in may see every match.
pub fn fixture(db: State, id: Str) -> Fixture {
  db.fixtures.get(id) else fail calls.not_found("There's no such match.")
}

// Returns the match if it can still be changed.
fn open_fixture(db: State, id: Str) -> Fixture {
  saved = fixture(db, id)
  match saved.status {
    :open => saved
    :declared | :walkover(_) => fail calls.invalid("This match's result has been declared.")
    :called_off => fail calls.invalid("This match has been called off.")
  }
}

pub fn is_referee(user: User, saved: Fixture) -> Bool { saved.plan.referee_id == user.id }

// The stake is checked each time, since a referee may have been made a captain since they were
// appointed.
pub fn fixture_to_referee(db: State, user: User, id: Str) -> Fixture {
  if not is_referee(user, fixture(db, id)) {
    fail calls.forbidden("Only this match's referee can do that.")
  }

  saved = open_fixture(db, id)
  if has_stake(db, user.id, id, saved) {
    fail calls.forbidden("You have a stake in this match. Ask an organizer for another referee.")
  }

  saved
}

// Returns the match if the user may move it, change its referee or call it off. An organizer with a
// stake in it may do that until either crew seals. From then on, they could dodge a defeat or
// hurry a walkover.
pub fn fixture_to_rearrange(db: State, user: User, id: Str) -> Fixture {
  check_organizer(user)
  saved = open_fixture(db, id)
  if db.has_begun(id, saved) { stakes.check_neutral_in_match(db, user.id, id, saved) }
  saved
}

pub fn fixture_to_reopen(db: State, user: User, id: Str) -> Fixture {
  check_organizer(user)
  saved = fixture(db, id)
  if saved.status == :open { fail calls.invalid("This match is already open.") }
  if db.season_of(saved) is some(its_season) { check_running(its_season) }
  stakes.check_neutral_in_match(db, user.id, id, saved)
  saved
}

// ## Seasons

// Everyone who is signed in may see every season that wasn't cancelled.
pub fn season(db: State, id: Str) -> Season {
  saved = db.seasons.get(id) else fail calls.not_found("There's no such season.")
  if saved.status is :cancelled { fail calls.not_found("{saved.name} was cancelled.") }
  saved
}

fn check_running(saved: Season) {
  match saved.status {
    :running => {}
    :cancelled => fail calls.invalid("{saved.name} was cancelled, and that's final.")
    :closed(_) => fail calls.invalid("{saved.name} has been closed, and that's final.")
  }
}

// A stake is no bar, since whoever has one may also call off each match that has no lineup.
pub fn season_to_cancel(db: State, user: User, id: Str) -> Season {
  claim succeeds
    == (may_end(db, user, id) and every fixture_id: Text {
      if db.fixtures.row(fixture_id) is some(found) and found.round?.season_id == id {
        db.seal(found.crew_ids.home, fixture_id) is none
          and db.seal(found.crew_ids.away, fixture_id) is none
      }
    })

  claim if succeeds {
    db.seasons.row(id) is some(found) and identical(found, result)
  }

  check_organizer(user)
  saved = season(db, id)
  check_running(saved)
  if db.season_fixtures(id).any(((fixture_id, it)) => db.has_begun(fixture_id, it)) {
    fail calls.invalid("A lineup has been sealed in this season, so it can't be cancelled.")
  }

  saved
}

// Closing stops anyone from reopening a match, so it's for someone who could reopen them all.
pub fn season_to_close(db: State, user: User, id: Str) -> Season {
  claim succeeds
    == (may_end(db, user, id) and every fixture_id: Text {
      if db.fixtures.row(fixture_id) is some(found) and found.round?.season_id == id {
        found.status != :open and not has_stake(db, user.id, fixture_id, found)
      }
    })

  claim if succeeds {
    db.seasons.row(id) is some(found) and identical(found, result)
  }

  check_organizer(user)
  saved = season(db, id)
  check_running(saved)
  matches = db.season_fixtures(id)
  if matches.any(((fixture_id, it)) => has_stake(db, user.id, fixture_id, it)) {
    fail calls.forbidden(
      "You have a stake in one of this season's matches, so another organizer has to close it."
    )
  }

  open = matches.filter(((_, it)) => it.status == :open)
  if open.first() is some((_, first)) {
    others = if open.size == 1 { "" } else { ", and {open.size - 1} more" }
    fail calls.invalid(
      "It can't be closed until every match is over. Still open: {fixtures.title(db, first)}{others}."
    )
  }

  saved
}

spec fn may_end(db: State, user: User, id: Str) -> Bool {
  user.role >= Role.organizer.rank() and db.seasons.row(id)?.status is some(:running)
}

// ## Lineups

// Returns a side's lineup, or none if it isn't sealed or the user may not see it yet. Until the
// reveal it belongs to whoever sealed it, and not to the crew. Otherwise an organizer could read it
// by making a friend the captain for a minute.
pub fn lineup(db: State, user: User, fixture_id: Str, side: Side) -> Lineup? {
  claim (result is not none)
    == (db.fixtures.row(fixture_id) is some(found)
      and db.seal(found.crew_ids.on(side), fixture_id) is some(own)
      and (own.sealer_id == user.id
        or db.sealed_lineup(found.crew_ids.on(side.other()), fixture_id) is not none))

  // What's shown is just what that side sealed for that match.
  claim if result is not none {
    db.fixtures.row(fixture_id) is some(found)
      and result == db.sealed_lineup(found.crew_ids.on(side), fixture_id)
  }

  saved = try db.fixtures.get(fixture_id)
  seal = try db.seal_on(fixture_id, saved, side)
  reader_id = if db.is_revealed(fixture_id, saved) { seal.sealer_id } else { user.id }
  db.open_envelope(saved.crew_ids.on(side), fixture_id, private_rows.read_as(reader_id))
}

// Returns both lineups, once they're revealed.
pub fn lineups(db: State, user: User, fixture_id: Str) -> Sides<Lineup>? {
  claim result
    == if db.fixtures.row(fixture_id) is some(found) {
      db.revealed_lineups(fixture_id, found)
    } else {
      none
    }

  Sides {
    home: try lineup(db, user, fixture_id, :home),
    away: try lineup(db, user, fixture_id, :away),
  }
}

pub fn captained_side(db: State, user: User, saved: Fixture) -> Side? {
  Side.all.first_where(side => captains(db, user.id, saved.crew_ids.on(side)))
}

// Returns the side whose lineup the user may seal now, or fails with the reason that they may not.
pub fn side_to_seal(db: State, user: User, id: Str) -> Side {
  claim if succeeds {
    db.fixtures.row(id) is some(found) and may_seal(db, user, id, found, result)
  }

  // A captain of just one side is never turned away from an open match whose turn has come.
  claim every side: Side {
    if db.fixtures.row(id) is some(found)
        and may_seal(db, user, id, found, side)
        and not captains(db, user.id, found.crew_ids.on(side.other())) {
      succeeds and result == side
    }
  }

  side = side_to_pick(db, user, id)
  saved = fixture(db, id)
  if turns.awaited(db.fixtures, saved.crew_ids.on(side), id, saved) is some((_, earlier)) {
    fail calls.invalid(
      "You can't seal until your crew's earlier match is over: {fixtures.title(db, earlier)}."
    )
  }

  side
}

// Returns the side whose lineup the user may seal once its turn has come.
pub fn side_to_pick(db: State, user: User, id: Str) -> Side {
  saved = open_fixture(db, id)
  side = captained_side(db, user, saved)
    else fail calls.forbidden("Only the two crews' captains can seal a lineup.")
  if db.seal_on(id, saved, side) is not none {
    fail calls.invalid("Your crew's lineup is already sealed, and can't be changed.")
  }

  if has_sealed(db, user.id, id, saved, side.other()) {
    fail calls.forbidden(
      "You sealed the other crew's lineup, so someone else has to seal this one."
    )
  }

  // An earlier release let someone be both.
  if is_organizer(user) {
    fail calls.forbidden(
      "You can't seal while you're both a captain and an organizer or admin. Ask an admin to make you a member, or another organizer to replace you as captain."
    )
  }

  side
}

spec fn may_seal(db: State, user: User, id: Str, saved: Fixture, side: Side) -> Bool {
  (own_id, rival_id) = (saved.crew_ids.on(side), saved.crew_ids.on(side.other()))
  saved.status is :open
    and db.crews.row(own_id)?.captain_id == user.id
    and user.role < Role.organizer.rank()
    and db.seal(own_id, id) is none
    and db.seal(rival_id, id)?.sealer_id != user.id
    and not turns.is_waiting(db.fixtures, own_id, id, saved)
}
