// Gives each rating to a different athlete, named after their position from 0.
pub fn rated(ratings: [Int]) -> List<Pick> {
  var picks = List<Pick>()
  for at, rating in ratings { picks.push(Pick { athlete_id: "{at}", rating }) }
  picks
}

test "a gap of exactly the margin is allowed, and one more point isn't" {
  expect find_fault(rated([1000, 1050]), 50) is none
  expect find_fault(rated([1000, 1051]), 50) == Fault.hidden(1, 0)
}

test "with no margin, only equals may swap" {
  expect find_fault(rated([1000, 1000, 400]), 0) is none
  expect find_fault(rated([1000, 1001]), 0) == Fault.hidden(1, 0)
}

test "small steps can't add up to more than the margin" {
  expect find_fault(rated([1200, 1000, 1030, 1060]), 50) == Fault.hidden(3, 1)
}

test "a lineup has somebody, and nobody twice" {
  expect find_fault([], 50) == Fault.empty
  picks = rated([1000, 1000, 1000])
  expect find_fault(picks + [picks[1]], 50) == Fault.twice(3)
}

test "a refusal names both athletes and the gap" {
  expect Fault.hidden(1, 0).explain(rated([980, 1060]), ["Ada", "Ben"], 50)
    == "Ben can't go below Ada, who is rated 80 lower. The margin is 50."
}

test "strongest first is legal under any margin" (ratings: List<u16>, margin: Margin) {
  ordered = ratings.map(rating => Int(rating)).sorted().reversed()
  expect ratings.is_empty() or find_fault(rated(ordered), margin) is none
}

// The server checks a lineup while every other save waits, and again each time that it starts.
test "a lineup that is longer than any request could hold is checked at once" {
  // The ratings are level or falling, and smooth or jagged.
  (slope, tooth) = (each(0, 1), each(1, 50))
  picks = rated(List.filled_by(150_000, i => 1000 - slope * i + i % tooth))
  expect find_fault(picks, 50) is none
  ringer = Pick { athlete_id: "ringer", rating: 1051 }
  expect find_fault(picks + [ringer], 50) == Fault.hidden(150_000, 0)
  expect find_fault(picks + [picks[149_999]], 50) == Fault.twice(150_000)
}
