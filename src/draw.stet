// Who plays whom in each round of a season. The crews are numbered from 0.
//
// An odd number of them stand in a circle. In each round it's the next one's turn to rest, and the
// others play whoever is as far from it on the other side. If a crew is left out of the circle, it
// plays the one that would have rested.
import ../share/rounds { CrewCount, Meetings, round_count }
import ../share/sides { Sides }

pub fn rounds(crews: CrewCount, meetings: Meetings) -> List<List<Sides<Int>>> {
  claim result.size == round_count(crews, meetings)

  first_half = List.filled_by(round_count(crews, :once), round => matches_in(crews, round))
  if meetings == :once { return first_half }
  first_half + first_half.map(round => round.map(it => Sides { home: it.away, away: it.home }))
}

fn matches_in(crews: CrewCount, round: Int) -> List<Sides<Int>> {
  var matches = List<Sides<Int>>()
  for home in 0..crews {
    if guest_of(crews, round, home) is some(away) { matches.push(Sides { home, away }) }
  }

  matches
}

// The crew that this one is at home to, if any. Each is a step nearer to the resting crew in every
// round, so it's at home and away by turns.
fn guest_of(crews: CrewCount, round: Int, crew: Int) -> Int? {
  circle = round_count(crews, :once)
  if crew == circle {
    return if round % 2 == 0 { round } else { none }
  }

  if crew == round {
    return if circle < crews and round % 2 == 1 { circle } else { none }
  }

  steps = around(circle, crew - round)
  if steps % 2 == 1 { around(circle, round - steps) } else { none }
}

fn around(circle: Int, place: Int) -> Int {
  if place < 0 { place + circle } else { place }
}

// Meeting once, two crews play in exactly one round, at just one of their homes.
pub proof fn each_pair_meets_once(crews: CrewCount, one: Int, other: Int) {
  require 0 <= one < other < crews
  claim any round in 0..round_count(crews, :once) { meet(crews, round, one, other) }
  claim every round in 0..round_count(crews, :once) {
    not (guest_of(crews, round, one) == other and guest_of(crews, round, other) == one)
      and every earlier in 0..round {
        not (meet(crews, round, one, other) and meet(crews, earlier, one, other))
      }
  }

  circle = round_count(crews, :once)
  sum = one + other
  round = if other == circle {
    one
  } else if sum % 2 == 0 {
    sum / 2
  } else if sum < circle {
    (sum + circle) / 2
  } else {
    (sum - circle) / 2
  }

  prove 0 <= round < circle and meet(crews, round, one, other)
}

pub proof fn no_crew_plays_twice(crews: CrewCount, round: Int, crew: Int, one: Int, other: Int) {
  require 0 <= round < round_count(crews, :once) and 0 <= crew < crews and 0 <= one < other < crews
  claim not (meet(crews, round, crew, one) and meet(crews, round, crew, other))
}

spec fn meet(crews: CrewCount, round: Int, one: Int, other: Int) -> Bool {
  guest_of(crews, round, one) == other or guest_of(crews, round, other) == one
}
