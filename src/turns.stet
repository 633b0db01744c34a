// A crew seals its matches in their turn, so that each lineup is checked against the results before
// it. The crew is *waiting* in a match while it has an earlier one that isn't over.
import ./state { Fixture, Fixtures }

// Whether a crew isn't waiting, which only this decides. A list asks it of every match, and for all
// but one of them it stops at the first row.
pub fn has_turn(fixtures: Fixtures, crew_id: Str, id: Str, fixture: Fixture) -> Bool {
  claim result == (not is_waiting(fixtures, crew_id, id, fixture))

  for row in fixtures.all_by(it => it.turn).under(crew_id) {
    if is_earlier(row.key(), row.value(), id, fixture) { return false }
  }

  true
}

// Returns the earliest match that a crew is waiting for, with its id, or none if it isn't waiting.
pub fn awaited(fixtures: Fixtures, crew_id: Str, id: Str, fixture: Fixture) -> (Text, Fixture)? {
  claim (result is not none) == is_waiting(fixtures, crew_id, id, fixture)
  claim if result is some((first_id, first)) { is_first_open(fixtures, crew_id, first_id, first) }

  if has_turn(fixtures, crew_id, id, fixture) { none } else { first_open(fixtures, crew_id) }
}

// The one open match in which a crew has its turn.
pub fn first_open(fixtures: Fixtures, crew_id: Str) -> (Text, Fixture)? {
  claim if result is some((id, fixture)) {
    is_first_open(fixtures, crew_id, id, fixture)
  } else {
    every id: Text {
      if fixtures.row(id) is some(other) { not is_open_for(crew_id, other) }
    }
  }

  // It's the first row, but a proof can't tell that the index puts those that start together by id.
  open = fixtures.all_by(it => it.turn).under(crew_id).to_list()
  prove every id: Text {
    if fixtures.row(id) is some(other) and is_open_for(crew_id, other) {
      open.map(row => row.0).has(id)
    }
  }

  open.min_by(((id, it)) => (it.plan.starts_at, id))
}

// A crew's matches that are earlier than this one, over or not, with their ids. The latest is last.
pub fn earlier_matches(
  fixtures: Fixtures,
  crew_id: Str,
  id: Str,
  fixture: Fixture,
) -> List<(Text, Fixture)> {
  claim every row in result {
    fixtures.row(row.0) == row.1 and comes_before(fixtures, crew_id, row.0, id, fixture)
  }

  claim every other_id: Text {
    if comes_before(fixtures, crew_id, other_id, id, fixture) {
      any row in result { row.0 == other_id }
    }
  }

  claim every later in 0..result.size {
    every at in 0..later {
      not is_earlier(result[later].0, result[later].1, result[at].0, result[at].1)
    }
  }

  own = fixtures.all_with_key(it => it.crew, crew_id).to_list()
  var earlier = own.filter(((other_id, other)) => is_earlier(other_id, other, id, fixture))
  earlier.sort_by(row => (row.1.plan.starts_at, row.0[..]))
  earlier
}

// Ids go in the order of scheduling.
fn is_earlier(id: Str, fixture: Fixture, other_id: Str, other: Fixture) -> Bool {
  (start, other_start) = (fixture.plan.starts_at, other.plan.starts_at)
  start < other_start or (start == other_start and id < other_id)
}

pub spec fn is_waiting(fixtures: Fixtures, crew_id: Str, id: Str, fixture: Fixture) -> Bool {
  any other_id: Text {
    fixtures.row(other_id) is some(other)
      and is_open_for(crew_id, other)
      and is_earlier(other_id, other, id, fixture)
  }
}

// Whether `other_id` is one of the crew's matches, and is earlier than this one.
pub spec fn comes_before(
  fixtures: Fixtures,
  crew_id: Str,
  other_id: Str,
  id: Str,
  fixture: Fixture,
) -> Bool {
  fixtures.row(other_id) is some(other)
    and (other.crew_ids.home == crew_id or other.crew_ids.away == crew_id)
    and is_earlier(other_id, other, id, fixture)
}

spec fn is_first_open(fixtures: Fixtures, crew_id: Str, id: Str, fixture: Fixture) -> Bool {
  fixtures.row(id) == fixture
    and is_open_for(crew_id, fixture)
    and not is_waiting(fixtures, crew_id, id, fixture)
}

spec fn is_open_for(crew_id: Str, fixture: Fixture) -> Bool {
  fixture.status is :open and (fixture.crew_ids.home == crew_id or fixture.crew_ids.away == crew_id)
}
