// Proves that what an outsider is sent doesn't depend on what's in a sealed lineup. Nothing calls
// this code. Each function seals two different lineups in two copies of any data at all, and
// compares the replies, refusals included. They cover each export that main.stet lets use
// `access.lineup`, so if you add one there, add it here.
import calls { CallError, Seen }
import server/backend { User }
import ../share/lineup { Lineup }
import ../share/sides { Side }
import ./access
import ./boards
import ./fixtures { awaited_by }
import ./last_lineups { find }
import ./lineups
import ./refereeing
import ./refereeing { Progress }
import ./state { Fixture, Fixtures, Seal, State }

// An envelope, and two lineups that could be in it.
pub data Secret { crew_id: Text, fixture_id: Text, seal: Seal, one: Lineup, other: Lineup }

type Outcome<T, E> = replied(T) | refused(E)

fn outcome<T, E>(call: fn() -> T fails E) -> Outcome<T, E> {
  :replied(call() catch failure { return :refused(failure) })
}

// Whether it would be the match's first lineup, and someone else's. This doesn't ask access.stet,
// or a slip there would change the rule along with the code.
fn Secret.is_kept_from(self, user: User, db: State) -> Bool {
  fixture = db.fixtures.get(@fixture_id) else return false
  @seal.sealer_id != user.id
    and db.seal(@crew_id, @fixture_id) is none
    and db.seal(fixture.crew_ids.home, @fixture_id) is none
    and db.seal(fixture.crew_ids.away, @fixture_id) is none
}

fn Secret.sealed_in(self, db: State, lineup: Lineup) -> State {
  var sealed = copy db
  sealed.add_envelope(@crew_id, @fixture_id, @seal, lineup)
  sealed
}

pub fn match_page_keeps_secret(db: State, secret: Secret, user: User, id: Text) -> ProofOnly<Bool>
    fails nothing {
  claim result

  if not secret.is_kept_from(user, db) { return proof_only(true) }
  (one, other) = (secret.sealed_in(db, secret.one), secret.sealed_in(db, secret.other))
  prove identical(one.seasons, other.seasons) and identical(one.names, other.names)
  proof if db.fixtures.row(id) is some(found) {
    prove identical(awaited_by(one, id, found, :home), awaited_by(other, id, found, :home))
    prove identical(awaited_by(one, id, found, :away), awaited_by(other, id, found, :away))
    prove identical(sealable(one, user, id), sealable(other, user, id))
  }

  first = outcome(() => boards.show(user, one, id))
  second = outcome(() => boards.show(user, other, id))
  proof_only(identical(first, second))
}

fn sealable(db: State, user: User, id: Str) -> Side? {
  some(access.side_to_seal(db, user, id)) catch _ { none }
}

pub fn lineup_page_keeps_secret(db: State, secret: Secret, user: User, id: Text) -> ProofOnly<Bool>
    fails nothing {
  claim result

  if not secret.is_kept_from(user, db) { return proof_only(true) }
  (one, other) = (secret.sealed_in(db, secret.one), secret.sealed_in(db, secret.other))
  prove every match_id: Text {
    every side: Side {
      identical(
        access.lineup(one, user, match_id, side),
        access.lineup(other, user, match_id, side),
      )
    }
  }

  proof if db.fixtures.row(id) is some(found) {
    (home_id, away_id) = (found.crew_ids.home, found.crew_ids.away)
    prove identical(find(one, user, home_id, id, found), find(other, user, home_id, id, found))
    prove identical(find(one, user, away_id, id, found), find(other, user, away_id, id, found))
    prove identical(awaited_by(one, id, found, :home), awaited_by(other, id, found, :home))
    prove identical(awaited_by(one, id, found, :away), awaited_by(other, id, found, :away))
  }

  first = outcome(() => lineups.choices(user, one, id))
  second = outcome(() => lineups.choices(user, other, id))
  proof_only(identical(first, second))
}

// ## The referee's calls
// These also compare the matches afterward, since anyone could read a secret that got into a card.

// The two copies, which agree on all that a referee's call asks about the envelopes.
fn Secret.worlds_for(self, user: User, db: State, id: Str) -> (State, State) {
  proved require @is_kept_from(user, db)
  claim identical(access.lineups(result.0, user, id), access.lineups(result.1, user, id))
  claim identical(refereed(result.0, user, id), refereed(result.1, user, id))
  claim identical(result.0.fixtures, result.1.fixtures)
  claim identical(result.0.athletes, result.1.athletes)

  (@sealed_in(db, @one), @sealed_in(db, @other))
}

fn refereed(db: State, user: User, id: Str) -> Outcome<Fixture, CallError> {
  outcome(() => access.fixture_to_referee(db, user, id))
}

pub fn set_absent_keeps_secret(
  db: State,
  secret: Secret,
  user: User,
  id: Text,
  athlete_id: Text,
  is_absent: Bool,
) -> ProofOnly<Bool> fails nothing {
  claim result

  if not secret.is_kept_from(user, db) { return proof_only(true) }
  (one, other) = secret.worlds_for(user, db, id)
  first = outcome(() => after_set_absent(user, copy one, id, athlete_id, is_absent))
  second = outcome(() => after_set_absent(user, copy other, id, athlete_id, is_absent))
  proof_only(identical(first, second))
}

fn after_set_absent(
  user: User,
  take db: State,
  id: Text,
  athlete_id: Text,
  is_absent: Bool,
) -> Fixtures {
  refereeing.set_absent(user, edit db, id, athlete_id, is_absent)
  db.fixtures
}

pub fn record_keeps_secret(
  db: State,
  secret: Secret,
  user: User,
  seen: Seen<Progress>,
  winner: Side?,
) -> ProofOnly<Bool> fails nothing {
  claim result

  if not secret.is_kept_from(user, db) { return proof_only(true) }
  (one, other) = secret.worlds_for(user, db, seen.value.fixture_id)
  first = outcome(() => after_record(user, copy one, seen, winner))
  second = outcome(() => after_record(user, copy other, seen, winner))
  proof_only(identical(first, second))
}

fn after_record(user: User, take db: State, seen: Seen<Progress>, winner: Side?) -> Fixtures {
  refereeing.record(user, edit db, seen, winner)
  db.fixtures
}

pub fn undo_keeps_secret(
  db: State,
  secret: Secret,
  user: User,
  seen: Seen<Progress>,
) -> ProofOnly<Bool> fails nothing {
  claim result

  if not secret.is_kept_from(user, db) { return proof_only(true) }
  (one, other) = secret.worlds_for(user, db, seen.value.fixture_id)
  first = outcome(() => after_undo(user, copy one, seen))
  second = outcome(() => after_undo(user, copy other, seen))
  proof_only(identical(first, second))
}

fn after_undo(user: User, take db: State, seen: Seen<Progress>) -> Fixtures {
  refereeing.undo(user, edit db, seen)
  db.fixtures
}

pub fn declare_keeps_secret(
  db: State,
  secret: Secret,
  user: User,
  seen: Seen<Progress>,
) -> ProofOnly<Bool> fails nothing {
  claim result

  if not secret.is_kept_from(user, db) { return proof_only(true) }
  (one, other) = secret.worlds_for(user, db, seen.value.fixture_id)
  first = outcome(() => after_declare(user, copy one, seen))
  second = outcome(() => after_declare(user, copy other, seen))
  proof_only(identical(first, second))
}

fn after_declare(user: User, take db: State, seen: Seen<Progress>) -> Fixtures {
  refereeing.declare(user, edit db, seen)
  db.fixtures
}
