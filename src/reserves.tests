import ../share/lineup { Terms, rated }

// Three spots and a margin of 50. Each athlete's id is their position, so "3" is the first reserve.
fn lineup_of(ratings: [Int]) -> Lineup {
  Lineup { terms: Terms { spots: 3, margin: 50 }, picks: rated(ratings) }
}

// Returns the ids of those who take the spots, with "-" for a forfeit.
fn order_of(lineup: Lineup, absent: List<Text>) -> Text {
  var order = List<Pick?>()
  for _ in 0..3 { order.push(next_up(lineup, order, absent)) }
  order.map(taken => taken?.athlete_id else "-").join(" ")
}

const level: [Int] = [1000, 1000, 1000, 1000, 1000]

test "reserves step in from the top spot down, in their order, and once each" {
  expect order_of(lineup_of(level), []) == "0 1 2"
  expect order_of(lineup_of(level), ["1"]) == "0 3 2"
  expect order_of(lineup_of(level), ["2", "0"]) == "3 1 4"
  expect order_of(lineup_of(level), ["0", "1", "2"]) == "3 4 -"
}

test "an absent reserve is passed over" { expect order_of(lineup_of(level), ["1", "3"]) == "0 4 2" }

test "a reserve who is too weak for a spot is passed over, and may take a lower one" {
  lineup = lineup_of([1100, 1050, 1000, 999, 1000])
  expect order_of(lineup, ["0"]) == "4 1 2"
  expect order_of(lineup, ["0", "2"]) == "4 1 3"
  expect order_of(lineup, ["0", "4"]) == "- 1 2"
}

test "a reserve can't step in above an absent starter who outranks them" {
  expect order_of(lineup_of([1100, 1100, 1100, 1000]), ["1", "2"]) == "0 - 3"
}

test "a reserve who turns up late can't go below a much weaker one" {
  lineup = lineup_of([1000, 1000, 1000, 1040, 960])
  above: List<Pick?> = [lineup.picks[4]]
  expect next_up(lineup, above, ["0", "1"]) is none
}

test "a short lineup forfeits its lowest spots" {
  expect order_of(lineup_of([1000, 1000]), []) == "0 1 -"
}
