// What a referee has recorded of a match, and what follows from it.
import ../share/duel { Duel, Pairing, possible_winners }
import ../share/lineup { Lineup, Margin, may_go_below, Pick }
import ../share/sides { both, Side, Sides }
import ./reserves

// `absent` has athletes' ids, and `duels` goes from the top spot down.
pub data Scorecard { absent: List<Text> = [], duels: List<Duel> = [] }

pub fn Scorecard.score(self) -> Sides<Int> {
  both(side => Int(@duels.count(duel => duel.winner == side)))
}

pub fn Scorecard.has_dueled(self, athlete_id: Str) -> Bool {
  @duels.any(duel => Side.all.any(side => duel.pairing.on(side)?.athlete_id == athlete_id))
}

// Who meets in the next duel, or none if they've all been decided.
pub fn Scorecard.next_pairing(self, lineups: Sides<Lineup>) -> Pairing? {
  claim (result is none) == (@duels.size >= lineups.home.terms.spots)

  // Each crew's spot is filled from its own lineup, after its own athletes, with today's absences.
  claim if result is some(pairing) {
    pairing.home == reserves.next_up(lineups.home, @duels.map(it => it.pairing.home), @absent)
      and pairing.away == reserves.next_up(lineups.away, @duels.map(it => it.pairing.away), @absent)
  }

  // Nobody who is absent is called up.
  claim every side: Side {
    if result?.on(side) is some(pick) { not @absent.has(pick.athlete_id) }
  }

  if @duels.size >= lineups.home.terms.spots { return none }
  both(side => reserves.next_up(lineups.on(side), @order(side), @absent))
}

// Who would meet in each duel that's left, if nobody else came or went.
pub fn Scorecard.pairings_to_come(self, lineups: Sides<Lineup>) -> List<Pairing> {
  // Who won a duel has no bearing on who comes next, so this plays on with any winner.
  var forecast = copy self
  while forecast.next_pairing(lineups) is some(pairing) {
    forecast.duels.push(Duel { pairing, winner: possible_winners(pairing)[0] })
  }

  forecast.duels[@duels.size..].map(duel => duel.pairing)
}

fn Scorecard.order(self, side: Side) -> List<Pick?> { @duels.map(duel => duel.pairing.on(side)) }

// ## The harm that a scorecard mustn't do

// Each crew has fielded only athletes from its own lineup, nobody twice, and nobody below a
// teammate who is weaker by more than the margin.
pub spec fn are_fair(duels: [Duel], lineups: Sides<Lineup>) -> Bool {
  fields_fairly(lineups.home, duels.map(it => it.pairing.home))
    and fields_fairly(lineups.away, duels.map(it => it.pairing.away))
}

spec fn fields_fairly(lineup: Lineup, order: [Pick?]) -> Bool {
  reserves.is_fair(lineup, order) and every taken in order {
    if taken is some(pick) { lineup.picks.has(pick) }
  }
}

// Tests a saved card. It doesn't use `next_pairing`, so a slip there can't get past it.
pub fn Scorecard.is_fair(self, lineups: Sides<Lineup>) -> Bool {
  claim result == are_fair(@duels, lineups)

  is_fair_order(lineups.home, @order(:home)) and is_fair_order(lineups.away, @order(:away))
}

fn is_fair_order(lineup: Lineup, order: [Pick?]) -> Bool {
  claim result == fields_fairly(lineup, order)

  margin = lineup.terms.margin
  starters = reserves.starters(lineup)
  for spot, taken in order {
    upper = taken else continue
    if not lineup.picks.has(upper) { return false }
    for later in spot + 1..order.size {
      if order[later] is some(lower) and not may_follow(lower, upper, margin) { return false }
    }

    for later in spot + 1..starters.size {
      if not may_follow(starters[later], upper, margin) { return false }
    }
  }

  true
}

fn may_follow(lower: Pick, upper: Pick, margin: Margin) -> Bool {
  lower.athlete_id != upper.athlete_id and may_go_below(lower, upper, margin)
}

// Recording and undoing are all that a referee can do to the duels, and neither makes them unfair.
pub proof fn next_duel_is_fair(card: Scorecard, lineups: Sides<Lineup>, duel: Duel) {
  claim if are_fair(card.duels, lineups)
      and card.next_pairing(lineups) returns some(pairing)
      and duel.pairing == pairing {
    are_fair(card.duels + [duel], lineups)
  }

  if card.duels.size < lineups.home.terms.spots and card.duels.size < lineups.away.terms.spots {
    reserves.order_stays_fair(lineups.home, card.order(:home), card.absent)
    reserves.order_stays_fair(lineups.away, card.order(:away), card.absent)
  }
}

pub proof fn undoing_is_fair(duels: [Duel], lineups: Sides<Lineup>, kept: Size) {
  require kept <= duels.size
  claim if are_fair(duels, lineups) { are_fair(duels[..kept], lineups) }
}
