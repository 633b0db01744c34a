// A duel between two crews' athletes.
import ./lineup { Pick }
import ./sides { Side, Sides }

// Who meets at a spot. A crew that has nobody for it has none.
pub type Pairing = Sides<Pick?>

// A duel that has been decided. It has no winner if neither crew had anyone for it.
pub data Duel { pairing: Pairing, winner: Side? } where possible_winners(pairing).has(winner)

pub fn possible_winners(pairing: Pairing) -> List<Side?> {
  // A crew never wins a spot that it leaves empty, or fails to win one that only it fills.
  claim every winner in result {
    if winner is some(side) {
      pairing.on(side) is not none
    } else {
      pairing.home is none and pairing.away is none
    }
  }

  claim every side: Side {
    if pairing.on(side) is not none { result.has(side) }
  }

  match (pairing.home, pairing.away) {
    (some(_), some(_)) => [:home, :away]
    (some(_), none) => [:home]
    (none, some(_)) => [:away]
    (none, none) => [none]
  }
}
