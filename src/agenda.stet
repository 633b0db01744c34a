// What the league is waiting for from one person.
import server/backend { User }
import server/members { Members }
import ./access
import ./crews
import ./crews { CrewTag }
import ./fixtures
import ./fixtures { Summary }
import ./people
import ./state { database, Fixture, State }
import ./turns

pub type Job = seal | referee | appoint_referee
pub data Duty { job: Job, summary: Summary }

// `crew` is the one that they captain. The duties are soonest first.
pub data Agenda { crew: CrewTag?, duties: List<Duty> }

export query mine(user: User) -> Agenda { agenda_of(user, database.state(), database.members()) }

fn agenda_of(user: User, db: State, accounts: Members) -> Agenda {
  due_id = id_to_seal(db, user)
  var duties = List<Duty>()
  for row in db.fixtures.all_by(it => it.start) {
    (id, fixture) = (row.key(), row.value())
    if fixture.status != :open { continue }
    job = if due_id == id {
      Job.seal
    } else {
      job_for(db, accounts, user, id, fixture) else continue
    }

    duties.push(Duty { job, summary: fixtures.summary(db, id, fixture) })
  }

  Agenda { crew: access.captained_crew_id(db, user).map(id => crews.tag(db, id)), duties }
}

// Only the crew's first open match is tried, since each try reads all of its matches.
fn id_to_seal(db: State, user: User) -> Text? {
  (id, _) = try turns.first_open(db.fixtures, try access.captained_crew_id(db, user))
  if access.refusal(() => access.side_to_seal(db, user, id)) is none { id } else { none }
}

fn job_for(db: State, accounts: Members, user: User, id: Str, fixture: Fixture) -> Job? {
  if access.refusal(() => access.fixture_to_referee(db, user, id)) is none { return :referee }
  may_appoint = access.refusal(() => access.fixture_to_rearrange(db, user, id)) is none
  if may_appoint and needs_referee(db, accounts, id, fixture) { :appoint_referee } else { none }
}

fn needs_referee(db: State, accounts: Members, id: Str, fixture: Fixture) -> Bool {
  referee_id = fixture.plan.referee_id else return true
  not people.is_active(accounts, referee_id) or access.has_stake(db, referee_id, id, fixture)
}
