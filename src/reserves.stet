// Who takes each of a crew's spots, given who is absent. An *order* is a crew's athletes from the
// top spot down, with none for a spot that it forfeits.
//
// Spots are filled from the top, so it makes no difference whose absence is recorded first.
import ../share/lineup { is_legal, Lineup, may_go_below, Pick }

// A crew that has fewer picks than there are spots forfeits the lowest ones.
pub fn starters(lineup: Lineup) -> [Pick] {
  lineup.picks[..min(lineup.terms.spots, lineup.picks.size)]
}

pub fn reserves(lineup: Lineup) -> [Pick] {
  lineup.picks[min(lineup.terms.spots, lineup.picks.size)..]
}

// Whether a reserve may take the spot that comes after `above`. The starters below count even if
// they're absent, since they may yet turn up.
fn is_eligible(lineup: Lineup, reserve: Pick, above: [Pick?], absent: [Text]) -> Bool {
  claim result
    == (not absent.has(reserve.athlete_id)
      and every i in 0..above.size { can_follow(reserve, above[i], lineup.terms.margin) }
      and every i in above.size + 1..min(lineup.terms.spots, lineup.picks.size) {
        lineup.picks[i].rating - reserve.rating <= lineup.terms.margin
      })

  margin = lineup.terms.margin
  below = starters(lineup)[min(above.size + 1, starters(lineup).size)..]
  not absent.has(reserve.athlete_id)
    and above.all(taken => {
      upper = taken else return true
      upper.athlete_id != reserve.athlete_id and may_go_below(reserve, upper, margin)
    })
    and below.all(starter => may_go_below(starter, reserve, margin))
}

// Returns who takes the spot that comes after `above`, or none if it's forfeited.
pub fn next_up(lineup: Lineup, above: [Pick?], absent: [Text]) -> Pick? {
  require above.size < lineup.terms.spots

  // A starter who is there keeps their spot. Otherwise it goes to the first eligible reserve, and
  // is only forfeited if there's none.
  spec spot = above.size
  spec picks = lineup.picks
  claim if spot < picks.size and not absent.has(picks[spot].athlete_id) {
    result == picks[spot]
  } else if result is some(reserve) {
    any at in lineup.terms.spots..picks.size {
      picks[at] == reserve
        and is_eligible(lineup, reserve, above, absent)
        and every i in lineup.terms.spots..at { not is_eligible(lineup, picks[i], above, absent) }
    }
  } else {
    every i in lineup.terms.spots..picks.size { not is_eligible(lineup, picks[i], above, absent) }
  }

  if starters(lineup).get(above.size) is some(starter) and not absent.has(starter.athlete_id) {
    return starter
  }

  reserves(lineup).first_where(reserve => is_eligible(lineup, reserve, above, absent))
}

// ## The harm that a substitution mustn't do

// An athlete may follow a forfeit, or a different athlete who isn't weaker by more than the margin.
spec fn can_follow(lower: Pick, upper: Pick?, margin: Int) -> Bool {
  if upper is some(other) {
    lower.athlete_id != other.athlete_id and lower.rating - other.rating <= margin
  }
}

// Nobody duels twice, or below a teammate who is weaker by more than the margin. That also holds
// for every starter who is listed lower, so an order stays fair if its last spots are undone.
pub spec fn is_fair(lineup: Lineup, order: [Pick?]) -> Bool {
  every upper in 0..order.size {
    (every lower in upper + 1..order.size {
      if order[lower] is some(pick) { can_follow(pick, order[upper], lineup.terms.margin) }
    })
      and every later in upper + 1..min(lineup.terms.spots, lineup.picks.size) {
        can_follow(lineup.picks[later], order[upper], lineup.terms.margin)
      }
  }
}

// An order starts out empty and only grows by `next_up`, so it's always fair, however the absences
// change between one duel and the next.
pub proof fn order_stays_fair(lineup: Lineup, above: List<Pick?>, absent: [Text]) {
  require above.size < lineup.terms.spots
  claim is_fair(lineup, [])
  claim if is_fair(lineup, above) { is_fair(lineup, above + [next_up(lineup, above, absent)]) }
  claim if next_up(lineup, above, absent) is some(pick) {
    lineup.picks.has(pick) and not absent.has(pick.athlete_id)
  }
}
