// What a referee has recorded of a match, and what follows from it.
import ../share/lineup { Lineup, Pick }
import ../share/sides { both, Side, Sides }
import ./reserves

// Who meets at a spot. A crew that has nobody for it has none.
pub type Pairing = Sides<Pick?>

// A duel that has been decided. It has no winner if neither crew had anyone for it.
pub data Duel { pairing: Pairing, winner: Side? } where possible_winners(pairing).has(winner)

pub fn possible_winners(pairing: Pairing) -> List<Side?> {
  // A crew never wins a spot that it leaves empty, or fails to win one that only it fills.
  claim every winner in result {
    if winner is some(side) {
      pairing.on(side) is not none
    } else {
      pairing.home is none and pairing.away is none
    }
  }

  claim every side: Side {
    if pairing.on(side) is not none { result.has(side) }
  }

  match (pairing.home, pairing.away) {
    (some(_), some(_)) => [:home, :away]
    (some(_), none) => [:home]
    (none, some(_)) => [:away]
    (none, none) => [none]
  }
}

// `absent` has athletes' ids, and `duels` goes from the top spot down.
pub data Scorecard { absent: List<Text> = [], duels: List<Duel> = [] }

pub fn Scorecard.score(self) -> Sides<Int> {
  both(side => Int(@duels.count(duel => duel.winner == side)))
}

pub fn Scorecard.has_dueled(self, athlete_id: Str) -> Bool {
  @duels.any(duel => Side.all.any(side => duel.pairing.on(side)?.athlete_id == athlete_id))
}

// Who meets in the next duel, or none if they've all been decided.
pub fn Scorecard.next_pairing(self, lineups: Sides<Lineup>) -> Pairing? {
  if @duels.size >= lineups.home.terms.spots { return none }
  both(side => reserves.next_up(lineups.on(side), @order(side), @absent))
}

// Who would meet in each duel that's left, if nobody else came or went.
pub fn Scorecard.pairings_to_come(self, lineups: Sides<Lineup>) -> List<Pairing> {
  // Who won a duel has no bearing on who comes next, so this plays on with any winner.
  var forecast = copy self
  while forecast.next_pairing(lineups) is some(pairing) {
    forecast.duels.push(Duel { pairing, winner: possible_winners(pairing)[0] })
  }

  forecast.duels[@duels.size..].map(duel => duel.pairing)
}

fn Scorecard.order(self, side: Side) -> List<Pick?> { @duels.map(duel => duel.pairing.on(side)) }
