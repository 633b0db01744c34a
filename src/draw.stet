// Who plays whom in each round of a season. The crews are numbered from 0.
//
// An odd number of them stand in a circle. In each round it's the next one's turn to rest, and the
// others play whoever is as far from it on the other side. If a crew is left out of the circle, it
// plays the one that would have rested.
import ../share/rounds { CrewCount, Meetings, round_count }
import ../share/sides { Sides }

pub fn rounds(crews: CrewCount, meetings: Meetings) -> List<List<Sides<Int>>> {
  claim result.size == round_count(crews, meetings)
  claim every round in result { has_nobody_twice(crews, round) }
  claim has_every_meeting(crews, meetings, result) and has_no_repeat(meetings, result)

  first_half = single_rounds(crews)
  if meetings == :once { return first_half }
  first_half + first_half.map(round => swapped(round))
}

fn swapped(round: [Sides<Int>]) -> List<Sides<Int>> {
  claim result.size == round.size
  claim every i in 0..round.size {
    result[i] == Sides { home: round[i].away, away: round[i].home }
  }

  claim every it: Sides<Int> {
    result.has(it) == round.has(Sides { home: it.away, away: it.home })
  }

  round.map(it => Sides { home: it.away, away: it.home })
}

fn single_rounds(crews: CrewCount) -> List<List<Sides<Int>>> {
  claim result.size == round_count(crews, :once)
  claim every round in result { has_nobody_twice(crews, round) }
  claim has_every_meeting(crews, :once, result) and has_no_repeat(:once, result)
  claim every round in result {
    every it in round { not round.has(Sides { home: it.away, away: it.home }) }
  }

  drawn = List.filled_by(round_count(crews, :once), round => matches_in(crews, round))
  prove every home in 0..crews {
    every away in 0..crews {
      home == away
        or has_meeting(drawn[meeting_round(crews, home, away)], :once, Sides { home, away })
    }
  }

  drawn
}

fn matches_in(crews: CrewCount, round: Int) -> List<Sides<Int>> {
  require 0 <= round < round_count(crews, :once)
  claim has_nobody_twice(crews, result)
  claim every it: Sides<Int> {
    result.has(it) == (0 <= it.home < crews and guest_of(crews, round, it.home) == it.away)
  }

  var matches = List<Sides<Int>>()
  for home in 0..crews {
    invariant has_nobody_twice(crews, matches) and every it: Sides<Int> {
      matches.has(it) == (0 <= it.home < home and guest_of(crews, round, it.home) == it.away)
    }

    if guest_of(crews, round, home) is some(away) { matches.push(Sides { home, away }) }
  }

  matches
}

// The crew that this one is at home to, if any. Each is a step nearer to the resting crew in every
// round, so it's at home and away by turns.
fn guest_of(crews: CrewCount, round: Int, crew: Int) -> Int? {
  circle = round_count(crews, :once)
  if crew == circle {
    return if round % 2 == 0 { round } else { none }
  }

  if crew == round {
    return if circle < crews and round % 2 == 1 { circle } else { none }
  }

  steps = around(circle, crew - round)
  if steps % 2 == 1 { around(circle, round - steps) } else { none }
}

fn around(circle: Int, place: Int) -> Int {
  if place < 0 { place + circle } else { place }
}

// Two crews meet when the one that's halfway between them would rest.
spec fn meeting_round(crews: CrewCount, one: Int, other: Int) -> Int {
  (circle, sum) = (round_count(crews, :once), one + other)
  if max(one, other) == circle { return min(one, other) }
  if sum % 2 == 0 {
    sum / 2
  } else if sum < circle {
    (sum + circle) / 2
  } else {
    (sum - circle) / 2
  }
}

// ## What a draw has to be, in the words of NOTES.md

spec fn has_nobody_twice(crews: Int, round: [Sides<Int>]) -> Bool {
  every i in 0..round.size {
    (home, away) = (round[i].home, round[i].away)
    0 <= home < crews and 0 <= away < crews and home != away and every j in 0..i {
      round[j].home != home
        and round[j].home != away
        and round[j].away != home
        and round[j].away != away
    }
  }
}

spec fn has_every_meeting(crews: Int, meetings: Meetings, drawn: [List<Sides<Int>>]) -> Bool {
  every home in 0..crews {
    every away in 0..crews {
      home == away or any round in drawn { has_meeting(round, meetings, Sides { home, away }) }
    }
  }
}

spec fn has_no_repeat(meetings: Meetings, drawn: [List<Sides<Int>>]) -> Bool {
  every later in 0..drawn.size {
    every earlier in 0..later {
      every it in drawn[later] { not has_meeting(drawn[earlier], meetings, it) }
    }
  }
}

// For crews that meet once, it's the same meeting at either home.
spec fn has_meeting(round: [Sides<Int>], meetings: Meetings, it: Sides<Int>) -> Bool {
  round.has(it) or (meetings == :once and round.has(Sides { home: it.away, away: it.home }))
}
