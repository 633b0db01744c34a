// What a referee has recorded of a match, and what follows from it.
import ../share/duel { Duel, Pairing, possible_winners }
import ../share/lineup { Lineup, Pick }
import ../share/sides { both, Side, Sides }
import ./reserves

// `absent` has athletes' ids, and `duels` goes from the top spot down.
pub data Scorecard { absent: List<Text> = [], duels: List<Duel> = [] }

pub fn Scorecard.score(self) -> Sides<Int> {
  both(side => Int(@duels.count(duel => duel.winner == side)))
}

pub fn Scorecard.has_dueled(self, athlete_id: Str) -> Bool {
  @duels.any(duel => Side.all.any(side => duel.pairing.on(side)?.athlete_id == athlete_id))
}

// Who meets in the next duel, or none if they've all been decided.
pub fn Scorecard.next_pairing(self, lineups: Sides<Lineup>) -> Pairing? {
  if @duels.size >= lineups.home.terms.spots { return none }
  both(side => reserves.next_up(lineups.on(side), @order(side), @absent))
}

// Who would meet in each duel that's left, if nobody else came or went.
pub fn Scorecard.pairings_to_come(self, lineups: Sides<Lineup>) -> List<Pairing> {
  // Who won a duel has no bearing on who comes next, so this plays on with any winner.
  var forecast = copy self
  while forecast.next_pairing(lineups) is some(pairing) {
    forecast.duels.push(Duel { pairing, winner: possible_winners(pairing)[0] })
  }

  forecast.duels[@duels.size..].map(duel => duel.pairing)
}

fn Scorecard.order(self, side: Side) -> List<Pick?> { @duels.map(duel => duel.pairing.on(side)) }
