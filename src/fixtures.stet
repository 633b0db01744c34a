// The lists of matches, and the outline of each. Everyone gets the same ones.
import time
import server/backend { User }
import ../share/sides { both, leader, Side, Sides }
import ./crews
import ./crews { CrewTag }
import ./state { Fixture, Fixtures, State }
import ./turns

pub type Stage = sealing | revealed | declared | walkover | called_off

// A match has a score once its lineups are revealed, and a winner once its result is declared.
pub data Summary {
  key id: Text,
  crews: Sides<CrewTag>,
  starts_at: Moment,
  venue: Text,
  stage: Stage,
  is_lineup_due: Bool,
  is_sealed: Sides<Bool>,
  score: Sides<Int>?,
  winner: Side?,
}

// The latest start is first. `next` is what to pass as `before` for older ones, if there are any.
pub data MatchPage { items: List<Summary>, next: Text? }

const page_size = 30

pub fn summary(db: State, id: Str, fixture: Fixture) -> Summary {
  stage = stage_of(db, id, fixture)
  result = final_score(fixture)
  is_sealed = both(side => db.seal_on(id, fixture, side) is not none)
  Summary {
    id,
    crews: both(side => crews.tag(db, fixture.crew_ids.on(side))),
    starts_at: fixture.plan.starts_at,
    venue: fixture.plan.venue,
    stage,
    is_lineup_due: is_lineup_due(db.fixtures, id, fixture, is_sealed),
    is_sealed,
    score: if stage == :revealed { fixture.card.score() } else { result },
    winner: if result is some(score) { leader(score) } else { none },
  }
}

// Names a match in a refusal. Two crews can meet twice, so it needs the time, and the server
// doesn't know the reader's zone.
pub fn title(db: State, fixture: Fixture) -> Text {
  (home, away) = (crews.tag(db, fixture.crew_ids.home), crews.tag(db, fixture.crew_ids.away))
  (day, clock) = (time.date(fixture.plan.starts_at), time.time_of_day(fixture.plan.starts_at))
  "{home.name} v {away.name}, {day} {clock.hour.zero_pad(2)}:{clock.minute.zero_pad(2)} UTC"
}

// The earliest match that keeps a side from sealing this one, if it still has a lineup to seal.
pub fn awaited_by(db: State, id: Str, fixture: Fixture, side: Side) -> Summary? {
  if fixture.status != :open or db.seal_on(id, fixture, side) is not none { return none }
  (earlier_id, earlier) = try turns.awaited(db.fixtures, fixture.crew_ids.on(side), id, fixture)
  summary(db, earlier_id, earlier)
}

fn is_lineup_due(all: Fixtures, id: Str, fixture: Fixture, is_sealed: Sides<Bool>) -> Bool {
  claim result
    == (fixture.status == :open and any side: Side {
      not is_sealed.on(side) and not turns.is_waiting(all, fixture.crew_ids.on(side), id, fixture)
    })

  fixture.status == :open and Side.all.any(side => {
    not is_sealed.on(side) and turns.has_turn(all, fixture.crew_ids.on(side), id, fixture)
  })
}

fn stage_of(db: State, id: Str, fixture: Fixture) -> Stage {
  match fixture.status {
    :open => if db.is_revealed(id, fixture) { :revealed } else { :sealing }
    :declared => :declared
    :walkover(_) => :walkover
    :called_off => :called_off
  }
}

// The score that counts in the standings, or none if the match doesn't count.
pub fn final_score(fixture: Fixture) -> Sides<Int>? {
  claim (result is not none) == (fixture.status is :declared | :walkover(_))
  claim every side: Side {
    (if fixture.status is :declared {
      result?.on(side) == fixture.card.duels.count(duel => duel.winner == side)
    })
      and (if fixture.status is :walkover(winner) {
        result?.on(side) == if side == winner { Int(fixture.terms.spots) } else { 0 }
      })
  }

  match fixture.status {
    :declared => fixture.card.score()
    :walkover(winner) => both(side => if side == winner { Int(fixture.terms.spots) } else { 0 })
    :open | :called_off => none
  }
}

// The matches that aren't over, soonest first.
export query upcoming(_user: User, db: State) -> List<Summary> {
  var found = List<Summary>()
  for row in db.fixtures.all_by(it => it.start) {
    fixture = row.value()
    if fixture.status == :open { found.push(summary(db, row.key(), fixture)) }
  }

  found
}

export query results(_user: User, db: State, before: Text?) -> MatchPage {
  // Nothing that doesn't count in the standings takes up a place on the page.
  claim if succeeds {
    every item in result.items { item.stage is :declared | :walkover }
  }

  latest_page(db, before, it => it.status is :declared | :walkover(_))
}

export query called_off(_user: User, db: State, before: Text?) -> MatchPage {
  latest_page(db, before, it => it.status == :called_off and not db.is_cancelled(it))
}

fn latest_page(db: State, before: Text?, is_listed: fn(Fixture) -> Bool) -> MatchPage {
  latest_first = db.fixtures.all_by(it => it.start).reversed()
  page = latest_first.page(before else "", page_size, (id, fixture) => {
    if is_listed(fixture) { some((id, fixture)) } else { none }
  })

  MatchPage { items: page.items.map(((id, fixture)) => summary(db, id, fixture)), next: page.next }
}

// All of one crew's matches, latest first.
export query of_crew(_user: User, db: State, crew_id: Text) -> List<Summary> {
  db.fixtures
    .all_with_key(it => it.crew, crew_id)
    .to_list()
    .filter(((_, fixture)) => not db.is_cancelled(fixture))
    .map(((id, fixture)) => summary(db, id, fixture))
    .sorted_by(found => found.starts_at)
    .reversed()
}
