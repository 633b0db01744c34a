// What a referee does at a match.
import calls { Seen }
import server/backend { Tx, User }
import ../share/duel { Duel, Pairing, possible_winners }
import ../share/lineup { Lineup }
import ../share/sides { Side, Sides }
import ./access
import ./fixtures
import ./scorecard { next_duel_is_fair, Scorecard, undoing_is_fair }
import ./state { Fixture, State }
import ./turns

// How far a match had got on the referee's screen. Each decision brings it back, so that a tap on
// a screen that's behind can't give the win to another athlete, or undo the wrong duel.
pub data Progress { fixture_id: Text, duels: List<Duel>, next: Pairing? }

pub fn progress(fixture_id: Str, card: Scorecard, lineups: Sides<Lineup>) -> Progress {
  Progress { fixture_id, duels: card.duels, next: card.next_pairing(lineups) }
}

export mutation set_absent(
  user: User,
  edit db: State,
  fixture_id: Text,
  athlete_id: Text,
  is_absent: Bool,
) {
  // Only that athlete comes or goes.
  claim if succeeds {
    card_of(db, fixture_id) is some(card)
      and card_of(old db, fixture_id) is some(was)
      and card.duels == was.duels
      and every id: Text {
        card.absent.has(id) == if id == athlete_id { is_absent } else { was.absent.has(id) }
      }
  }

  var fixture = access.fixture_to_referee(db, user, fixture_id)
  lineups = revealed_lineups(db, user, fixture_id)
  if not is_picked(lineups, athlete_id) {
    fail calls.invalid("That athlete isn't in either lineup.")
  }

  if is_absent and fixture.card.has_dueled(athlete_id) {
    fail calls.invalid("{db.athlete_name(athlete_id, fixture_id)} has already taken their spot.")
  }

  fixture.card.absent = marked(fixture.card.absent, athlete_id, is_absent)
  db.fixtures.put(fixture_id, fixture)
}

fn is_picked(lineups: Sides<Lineup>, athlete_id: Str) -> Bool {
  (lineups.home.picks + lineups.away.picks).any(pick => pick.athlete_id == athlete_id)
}

fn marked(absent: [Text], athlete_id: Str, is_absent: Bool) -> List<Text> {
  claim every id: Text {
    result.has(id) == if id == athlete_id { is_absent } else { absent.has(id) }
  }

  var ids = absent.filter(id => id != athlete_id)
  if is_absent { ids.push(athlete_id) }
  ids
}

// Decides the next duel. The winner is none only if neither crew has anyone for it.
export mutation record(user: User, edit db: State, seen: Seen<Progress>, winner: Side?) {
  // The card gains one duel, between the athletes whom the referee saw, won by the one they named.
  claim if succeeds {
    card_of(db, seen.value.fixture_id) is some(card)
      and card_of(old db, seen.value.fixture_id) is some(was)
      and card.duels.last() is some(duel)
      and card.duels == was.duels + [duel]
      and duel.pairing == seen.value.next
      and duel.winner == winner
      and card.absent == was.absent
  }

  var fixture = fixture_as_seen(db, user, seen)
  pairing = seen.value.next else fail calls.invalid("Every duel has been decided.")
  if not possible_winners(pairing).has(winner) {
    fail calls.invalid("The winner has to be one of the athletes at this spot.")
  }

  proof if access.lineups(db, user, seen.value.fixture_id) is some(lineups) {
    next_duel_is_fair(fixture.card, lineups, Duel { pairing, winner })
  }

  fixture.card.duels.push(Duel { pairing, winner })
  db.fixtures.put(seen.value.fixture_id, fixture)
}

export mutation undo(user: User, edit db: State, seen: Seen<Progress>) {
  claim if succeeds {
    card_of(db, seen.value.fixture_id) is some(card)
      and seen.value.duels.last() is some(undone)
      and card.duels + [undone] == seen.value.duels
  }

  var fixture = fixture_as_seen(db, user, seen)
  proof if access.lineups(db, user, seen.value.fixture_id) is some(lineups) {
    undoing_is_fair(fixture.card.duels, lineups, max(fixture.card.duels.size - 1, 0))
  }

  if fixture.card.duels.pop() is none { fail calls.invalid("There's no duel to undo.") }
  db.fixtures.put(seen.value.fixture_id, fixture)
}

export mutation declare(user: User, edit db: State, seen: Seen<Progress>) {
  // The result is the one that the referee saw.
  claim if succeeds {
    db.fixtures.row(seen.value.fixture_id) is some(saved)
      and saved.status is :declared
      and saved.card.duels == seen.value.duels
  }

  fixture = fixture_as_seen(db, user, seen)
  if fixture.card.duels.size != fixture.terms.spots {
    fail calls.invalid("Record every duel before you declare the result.")
  }

  db.fixtures.put(seen.value.fixture_id, Fixture { ..fixture, status: :declared })
}

export mutation award_walkover(user: User, edit db: State, edit tx: Tx, fixture_id: Text) {
  fixture = access.fixture_to_referee(db, user, fixture_id)
  winner = walkover_winner(db, fixture_id, fixture)
  if tx.now < fixture.plan.starts_at {
    fail calls.invalid("The other captain has until the start to seal their lineup.")
  }

  db.fixtures.put(fixture_id, Fixture { ..fixture, status: :walkover(winner) })
}

// Returns the side that a walkover would go to once the start has passed, or fails with the reason
// that there can't be one.
pub fn walkover_winner(db: State, id: Str, fixture: Fixture) -> Side {
  winner = only_side_sealed(db, id, fixture)
    else fail calls.invalid("A walkover is only for when one crew has sealed and the other hasn't.")
  loser_id = fixture.crew_ids.on(winner.other())
  if turns.awaited(db.fixtures, loser_id, id, fixture) is some((_, earlier)) {
    fail calls.invalid(
      "The other crew can't seal until its earlier match is over: {fixtures.title(db, earlier)}."
    )
  }

  winner
}

fn only_side_sealed(db: State, id: Str, fixture: Fixture) -> Side? {
  match (db.seal_on(id, fixture, :home), db.seal_on(id, fixture, :away)) {
    (some(_), none) => :home
    (none, some(_)) => :away
    else => none
  }
}

spec fn card_of(db: State, id: Str) -> Scorecard? { db.fixtures.row(id)?.card }

fn revealed_lineups(db: State, user: User, id: Str) -> Sides<Lineup> {
  access.lineups(db, user, id)
    else fail calls.invalid("Nothing can be recorded until both lineups are sealed.")
}

// Returns the match if the user referees it, and it's still just as they saw it.
fn fixture_as_seen(db: State, user: User, seen: Seen<Progress>) -> Fixture {
  id = seen.value.fixture_id
  fixture = access.fixture_to_referee(db, user, id)
  seen.check_unchanged(
    progress(id, fixture.card, revealed_lineups(db, user, id)),
    message: "The scorecard has changed since you saw it. Check it, and try again.",
  )

  fixture
}
