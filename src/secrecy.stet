// Proves that what an outsider is sent doesn't depend on what's in a sealed lineup. Nothing calls
// this code. Each function seals two different lineups in two copies of any data at all, and
// compares the replies, refusals included. They cover each export that main.stet lets use
// `access.lineup`, so if you add one there, add it here.
import calls { Seen }
import server/backend { User }
import ../share/lineup { Lineup }
import ../share/sides { Side }
import ./access
import ./boards
import ./refereeing
import ./refereeing { Progress }
import ./state { Fixtures, Seal, State }

// An envelope, and two lineups that could be in it.
pub data Secret { crew_id: Text, fixture_id: Text, seal: Seal, one: Lineup, other: Lineup }

type Outcome<T, E> = replied(T) | refused(E)

fn outcome<T, E>(call: fn() -> T fails E) -> Outcome<T, E> {
  :replied(call() catch failure { return :refused(failure) })
}

// Whether it would be the match's first lineup, and someone else's. This doesn't ask access.stet,
// or a slip there would change the rule along with the code.
fn Secret.is_kept_from(self, user: User, db: State) -> Bool {
  fixture = db.fixtures.get(@fixture_id) else return false
  @seal.sealer_id != user.id
    and db.seal(@crew_id, @fixture_id) is none
    and db.seal(fixture.crew_ids.home, @fixture_id) is none
    and db.seal(fixture.crew_ids.away, @fixture_id) is none
}

fn Secret.sealed_in(self, db: State, lineup: Lineup) -> State {
  var sealed = copy db
  sealed.add_envelope(@crew_id, @fixture_id, @seal, lineup)
  sealed
}

pub fn match_page_keeps_secret(db: State, secret: Secret, user: User, id: Text) -> ProofOnly<Bool>
    fails nothing {
  claim result

  if not secret.is_kept_from(user, db) { return proof_only(true) }
  (one, other) = (secret.sealed_in(db, secret.one), secret.sealed_in(db, secret.other))
  first = outcome(() => boards.show(user, one, id))
  second = outcome(() => boards.show(user, other, id))
  proof_only(identical(first, second))
}

pub type RefereeCall =
  | set_absent(fixture_id: Text, athlete_id: Text, is_absent: Bool)
  | record(seen: Seen<Progress>, winner: Side?)
  | undo(seen: Seen<Progress>)
  | declare(seen: Seen<Progress>)

// Returns the matches as the call leaves them.
fn RefereeCall.make(self, user: User, take db: State) -> Fixtures {
  match self {
    :set_absent(fixture_id, athlete_id, is_absent) =>
      refereeing.set_absent(user, edit db, fixture_id, athlete_id, is_absent)
    :record(seen, winner) => refereeing.record(user, edit db, seen, winner)
    :undo(seen) => refereeing.undo(user, edit db, seen)
    :declare(seen) => refereeing.declare(user, edit db, seen)
  }

  db.fixtures
}

// Nor does the secret get into a scorecard, where anyone could read it.
pub fn refereeing_keeps_secret(
  db: State,
  secret: Secret,
  user: User,
  call: RefereeCall,
) -> ProofOnly<Bool> fails nothing {
  claim result

  if not secret.is_kept_from(user, db) { return proof_only(true) }
  (one, other) = (secret.sealed_in(db, secret.one), secret.sealed_in(db, secret.other))

  // A referee's call only learns of the envelopes through these two functions.
  id = call.fixture_id()
  prove identical(access.lineups(one, user, id), access.lineups(other, user, id))
  prove identical(one.fixtures, other.fixtures) and identical(one.athletes, other.athletes)
  may_one = outcome(() => access.fixture_to_referee(one, user, id))
  may_other = outcome(() => access.fixture_to_referee(other, user, id))
  prove identical(may_one, may_other)

  first = outcome(() => call.make(user, copy one))
  second = outcome(() => call.make(user, copy other))
  prove if call is :set_absent(_, _, _) and access.lineups(one, user, id) is none {
    identical(first, second)
  }

  prove if call is :set_absent(_, _, _) { (first is :replied(_)) == (second is :replied(_)) }
  prove if call is :set_absent(_, _, _) and first is :refused(_) { identical(first, second) }
  prove if call is :declare(_) { identical(first, second) }
  prove if call is :undo(_) { identical(first, second) }
  prove if call is :record(_, _) { identical(first, second) }
  prove if call is :set_absent(_, _, _) { identical(first, second) }
  proof_only(identical(first, second))
}

fn RefereeCall.fixture_id(self) -> Text {
  match self {
    :set_absent(fixture_id, _, _) => fixture_id
    :record(seen, _) | :undo(seen) | :declare(seen) => seen.value.fixture_id
  }
}
