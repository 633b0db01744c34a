// What organizers do to matches.
import calls { Edit, Seen }
import server/backend { Staff, Tx, User }
import ../share/lineup { Terms }
import ../share/sides { Sides }
import ./access
import ./fixtures
import ./fixtures { Summary }
import ./people
import ./stakes
import ./state { Fixture, Plan, State }

pub data NewFixture { home_id: Text, away_id: Text, terms: Terms, plan: Plan }

export mutation add(_staff: Staff, edit db: State, edit tx: Tx, wanted: NewFixture) -> Text {
  NewFixture { home_id, away_id, terms, plan } = wanted
  if not db.crews.has(home_id) { fail calls.invalid("Choose a crew.", field: "home_id") }
  if not db.crews.has(away_id) { fail calls.invalid("Choose a crew.", field: "away_id") }
  if home_id == away_id {
    fail calls.invalid("A crew can't play itself.", field: "away_id")
  }

  fixture = Fixture { crew_ids: Sides { home: home_id, away: away_id }, terms, plan }
  check_start(tx, plan.starts_at)
  id = tx.new_id()
  check_referee(db, tx, id, fixture)
  db.fixtures.insert(id, fixture)
  id
}

// Only what's changed is checked, so a match that has started can still get another referee.
export mutation replan(
  user: User,
  edit db: State,
  edit tx: Tx,
  id: Text,
  change: Edit<Plan>,
) -> Plan {
  saved = access.fixture_to_rearrange(db, user, id)
  plan = change.over(saved.plan)
  fixture = Fixture { ..saved, plan }
  if plan.starts_at != saved.plan.starts_at { check_start(tx, plan.starts_at) }
  if plan.referee_id != saved.plan.referee_id { check_referee(db, tx, id, fixture) }
  db.fixtures.put(id, fixture)
  plan
}

// The match stays on the record, along with any lineups that were revealed, but doesn't count.
export mutation call_off(user: User, edit db: State, seen: Seen<Summary>) {
  id = seen.value.id
  saved = access.fixture_to_rearrange(db, user, id)

  // A wait that has begun or ended makes no difference, and calling off another match can end one.
  current = fixtures.summary(db, id, saved)
  seen.check_unchanged(Summary { ..current, is_lineup_due: seen.value.is_lineup_due })
  db.fixtures.put(id, Fixture { ..saved, status: :called_off })
}

// The match goes back to its referee, with the same lineups and scorecard.
export mutation reopen(user: User, edit db: State, seen: Seen<Summary>) {
  id = seen.value.id
  saved = access.fixture_to_reopen(db, user, id)
  seen.check_unchanged(fixtures.summary(db, id, saved))
  db.fixtures.put(id, Fixture { ..saved, status: :open })
}

// A start in the past would allow a walkover before the captains had had their chance.
fn check_start(tx: Tx, starts_at: Moment) {
  if starts_at <= tx.now { fail calls.invalid("That time has already passed.") }
}

fn check_referee(db: State, tx: Tx, id: Str, fixture: Fixture) {
  referee_id = fixture.plan.referee_id else return
  people.check_active(tx, referee_id)
  if stakes.has_stake(db, referee_id, id, fixture) {
    fail calls.invalid("A captain can't referee their own crew's match.")
  }
}
