// There are only 38 draws, so these tests try every one.

fn every_size() -> CrewCount { CrewCount.of(each(2..=20)) else panic("it's in range") }

test "each pair meets exactly once, or exactly once at each home" {
  crews = every_size()
  (once, twice) =
    (rounds(crews, :once).flat_map(it => it), rounds(crews, :twice).flat_map(it => it))
  expect once.size == crews * (crews - 1) / 2 and twice.size == crews * (crews - 1)
  for one in 0..crews {
    for other in 0..one {
      (there, back) = (Sides { home: one, away: other }, Sides { home: other, away: one })
      expect once.count(it => it == there or it == back) == 1
      expect twice.count(it => it == there) == 1 and twice.count(it => it == back) == 1
    }
  }
}

test "no crew plays twice in a round, and at most one rests" {
  crews = every_size()
  for round in rounds(crews, each(Meetings.once, Meetings.twice)) {
    expect round.size == crews / 2
    expect Set.of(round.map(it => it.home) + round.map(it => it.away)).size == 2 * round.size
  }
}

test "meeting once, a crew's home and away matches differ by one at most" {
  crews = every_size()
  matches = rounds(crews, :once).flat_map(it => it)
  for crew in 0..crews {
    expect (matches.count(it => it.home == crew) - matches.count(it => it.away == crew)).abs() <= 1
  }
}

test "meeting twice, the second half repeats the first with home and away swapped" {
  drawn = rounds(every_size(), :twice)
  half = drawn.size / 2
  for round in 0..half {
    expect drawn[half + round].map(it => (it.away, it.home))
      == drawn[round].map(it => (it.home, it.away))
  }
}

test round_count {
  2, :once   => 1
  4, :once   => 3
  5, :once   => 5
  3, :twice  => 6
  20, :twice => 38
}
