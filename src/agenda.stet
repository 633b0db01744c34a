// What the league is waiting for from one person.
import server/backend { Now, User }
import server/members { Members }
import ./access
import ./crews
import ./crews { CrewTag }
import ./fixtures
import ./fixtures { Summary }
import ./people
import ./stakes
import ./state { database, Fixture, State }
import ./turns

pub type Job = seal | referee | appoint_referee | move_or_call_off
pub data Duty { job: Job, summary: Summary }

// `crew` is the one that they captain. A lineup that's due is the first duty, and then the soonest.
pub data Agenda { crew: CrewTag?, duties: List<Duty> }

export query mine(user: User, now: Now) -> Agenda {
  agenda_of(user, now, database.state(), database.members())
}

fn agenda_of(user: User, now: Moment, db: State, accounts: Members) -> Agenda {
  due_id = id_to_seal(db, user)
  var duties = List<Duty>()
  for row in db.fixtures.all_by(it => it.start) {
    (id, fixture) = (row.key(), row.value())
    if fixture.status != :open { continue }
    var jobs = official_jobs(db, accounts, user, now, id, fixture)
    if due_id == id { jobs.push(:seal) }
    for job in jobs {
      duties.push(Duty { job, summary: fixtures.summary(db, id, fixture) })
    }
  }

  duties.sort_by(duty => duty.job != :seal)
  Agenda { crew: access.captained_crew_id(db, user).map(id => crews.tag(db, id)), duties }
}

// The crew is waiting in all of its open matches but the first.
fn id_to_seal(db: State, user: User) -> Text? {
  (id, _) = try turns.first_open(db.fixtures, try access.captained_crew_id(db, user))
  if access.refusal(() => access.side_to_seal(db, user, id)) is none { id } else { none }
}

// What a match needs from the user as its referee, or as an organizer.
fn official_jobs(
  db: State,
  accounts: Members,
  user: User,
  now: Moment,
  id: Str,
  fixture: Fixture,
) -> List<Job> {
  var jobs = List<Job>()
  if access.refusal(() => access.fixture_to_referee(db, user, id)) is none { jobs.push(:referee) }
  if access.refusal(() => access.fixture_to_rearrange(db, user, id)) is none {
    if is_forgotten(db, now, id, fixture) { jobs.push(:move_or_call_off) }
    if needs_referee(db, accounts, id, fixture) { jobs.push(:appoint_referee) }
  }

  jobs
}

// With no lineup in, the referee can't end it, and it holds up both crews' later matches.
fn is_forgotten(db: State, now: Moment, id: Str, fixture: Fixture) -> Bool {
  now >= fixture.plan.starts_at and not db.has_begun(id, fixture)
}

fn needs_referee(db: State, accounts: Members, id: Str, fixture: Fixture) -> Bool {
  referee_id = fixture.plan.referee_id else return true
  not people.is_active(accounts, referee_id) or stakes.has_stake(db, referee_id, id, fixture)
}
