// What makes a lineup legal. The page warns a captain with the same code that the server refuses
// them with.

pub type Spots = Int where 1 <= it <= 9, "Choose from 1 to 9 duels."
pub type Margin = Int where 0 <= it <= 1_000, "Choose a margin from 0 to 1,000 points."

// What a match is played to. `spots` is its number of duels, and `margin` is by how many rating
// points an athlete may be stronger than a teammate above them.
pub data Terms { spots: Spots = 5, margin: Margin = 50 }

// An athlete, at the rating that they had when they were picked.
pub data Pick { athlete_id: Text, rating: Int }

// The picks go from the top spot down, and those after the last spot are the reserves. An illegal
// lineup can't be built, saved or read back.
pub data Lineup { terms: Terms, picks: List<Pick> } where find_fault(picks, terms.margin) is none

// Each number is a position among the picks.
pub type Fault = empty | twice(again: Size) | hidden(stronger: Size, weaker: Size)

pub fn may_go_below(lower: Pick, upper: Pick, margin: Margin) -> Bool {
  claim result == (lower.rating - upper.rating <= margin)

  lower.rating <= upper.rating + margin
}

// Every pair is compared, and not just neighbors, or small steps could add up to any gap.
pub spec fn is_legal(picks: [Pick], margin: Int) -> Bool {
  picks.size > 0 and every lower in 0..picks.size {
    every upper in 0..lower {
      picks[lower].athlete_id != picks[upper].athlete_id
        and picks[lower].rating - picks[upper].rating <= margin
    }
  }
}

// Returns the highest thing that's wrong with a lineup, or none if it's legal.
pub fn find_fault(picks: [Pick], margin: Margin) -> Fault? {
  claim (result is none) == is_legal(picks, margin)

  // A refusal never blames the wrong athletes.
  claim match result {
    some(:empty) => picks.is_empty()
    some(:twice(again)) => again < picks.size
      and any i in 0..again { picks[i].athlete_id == picks[again].athlete_id }
    some(:hidden(stronger, weaker)) =>
      weaker < stronger < picks.size and picks[stronger].rating - picks[weaker].rating > margin
    none => true
  }

  if picks.is_empty() { return :empty }

  // A lineup may be of any length, and every other save waits for this, so it takes one pass.
  var seen = Set<Text>(), weakest: Size = 0
  for at, pick in picks {
    invariant every id: Text {
      seen.has(id) == picks[..at].any(upper => upper.athlete_id == id)
    }

    invariant weakest < max(at, 1) and every i in 0..at { picks[weakest].rating <= picks[i].rating }
    invariant at == 0 or is_legal(picks[..at], margin)

    if not seen.add(pick.athlete_id) { return :twice(at) }

    // Whoever may go below the weakest so far may go below all of them.
    if at > 0 and not may_go_below(pick, picks[weakest], margin) {
      return :hidden(at, weaker_above(picks, at, margin) else panic("the weakest is too weak"))
    }

    if pick.rating < picks[weakest].rating { weakest = at }
  }

  none
}

// Returns the position of the highest teammate whom the pick at `at` may not go below.
pub fn weaker_above(picks: [Pick], at: Size, margin: Margin) -> Size? {
  require at < picks.size

  picks[..at].find_where(upper => not may_go_below(picks[at], upper, margin))
}

// `names` has a name for each pick.
pub fn Fault.explain(self, picks: [Pick], names: [Text], margin: Margin) -> Text {
  match self {
    :empty => "Pick at least one athlete."
    :twice(again) => "{names[again]} is in the lineup twice."
    :hidden(stronger, weaker) => {
      gap = picks[stronger].rating - picks[weaker].rating
      "{names[stronger]} can't go below {names[weaker]}, who is rated {gap} lower. The margin is {margin}."
    }
  }
}
