// The size of a season. The page uses it to ask for each round's start.

pub const max_crews = 20

pub type CrewCount = Int where 2 <= it <= max_crews

// How often each pair of crews meets.
pub table Meetings | times: Int | label: Str {
  once             | 1          | "Once"
  twice            | 2          | "Twice, home and away"
}

// With an odd number of crews, one rests in each round.
pub fn round_count(crews: CrewCount, meetings: Meetings) -> Int {
  // Every round is as full as it can be, so there can't be fewer.
  claim result * (crews / 2) == meetings.times * crews * (crews - 1) / 2

  meetings.times * if crews % 2 == 0 { crews - 1 } else { crews }
}
