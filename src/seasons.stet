// What organizers do to seasons.
import calls { Seen }
import server/backend { Staff, Tx, User }
import ../share/lineup { Terms }
import ../share/rounds { CrewCount, max_crews, Meetings, round_count }
import ../share/sides { both }
import ./access
import ./draw
import ./people
import ./rota { Rota }
import ./scorecard { Scorecard }
import ./spelling
import ./stakes
import ./standings
import ./standings { Standing }
import ./state { Badge, Fixture, Fixtures, Name, Plan, Round, Season, State }

// `starts` has one for each round.
pub data NewSeason {
  name: Name,
  crew_ids: List<Text>,
  meetings: Meetings,
  terms: Terms,
  starts: List<Moment>,
  referee_ids: List<Text>,
}

export mutation start(_staff: Staff, edit db: State, edit tx: Tx, wanted: NewSeason) -> Text {
  NewSeason { name, crew_ids, meetings, terms: _, starts, referee_ids } = wanted
  if db.running_season() is some((_, running)) {
    fail calls.invalid("{running.name} is still running, and only one season runs at a time.")
  }

  spelling.check_new(name, key => clash(db, key), field: "name")
  crews = checked_count(db, crew_ids)
  check_starts(tx, starts, round_count(crews, meetings))
  for referee_id in referee_ids { people.check_active(tx, referee_id) }

  season_id = tx.new_id()
  db.seasons.insert(season_id, Season { name, crew_ids, meetings })
  add_all(edit db.fixtures, edit tx, fixtures_for(db, season_id, wanted, crews))
  season_id
}

fn fixtures_for(db: State, season_id: Str, wanted: NewSeason, crews: CrewCount) -> List<Fixture> {
  claim if succeeds {
    every fixture in result { is_new_in(season_id, fixture) }
  }

  var fixtures = List<Fixture>(), referees = Rota(wanted.referee_ids)
  for index, matches in draw.rounds(crews, wanted.meetings) {
    invariant every fixture in fixtures { is_new_in(season_id, fixture) }

    for drawn in matches {
      invariant every fixture in fixtures { is_new_in(season_id, fixture) }

      crew_ids = both(side => wanted.crew_ids[drawn.on(side)])
      plan = Plan {
        starts_at: wanted.starts[index],
        venue: access.crew(db, crew_ids.home).park,
        referee_id: referees.appoint(index, id => not stakes.would_have_stake(db, id, crew_ids)),
      }

      round = Round { season_id, number: index + 1 }
      fixtures.push(Fixture { crew_ids, terms: wanted.terms, plan, round })
    }
  }

  fixtures
}

spec fn is_new_in(season_id: Str, fixture: Fixture) -> Bool {
  fixture.round?.season_id == season_id and fixture.status == :open and fixture.card == Scorecard {}
}

fn add_all(edit fixtures: Fixtures, edit tx: Tx, added: [Fixture]) {
  claim only_adds(old fixtures, fixtures, added)

  for fixture in added {
    invariant only_adds(old fixtures, fixtures, added)

    fixtures.insert(tx.new_id(), fixture)
  }
}

spec fn only_adds(before: Fixtures, after: Fixtures, added: [Fixture]) -> Bool {
  every id: Text {
    if before.row(id) is some(was) {
      after.row(id) is some(fixture) and identical(fixture, was)
    } else if after.row(id) is some(fixture) {
      added.has(fixture)
    }
  }
}

export mutation cancel(user: User, edit db: State, id: Text) {
  saved = access.season_to_cancel(db, user, id)
  call_off_all(edit db.fixtures, id)
  db.seasons.put(id, Season { ..saved, status: :cancelled })
}

fn call_off_all(edit fixtures: Fixtures, season_id: Str) {
  claim every id: Text {
    was = (old fixtures).row(id)
    fixtures.row(id) == if was?.round?.season_id == season_id { called_off(was) } else { was }
  }

  ids = fixtures.all_with_key(it => it.season, season_id).keys()
  for done, next_id in ids {
    invariant every id: Text {
      was = (old fixtures).row(id)
      fixtures.row(id) == if ids[..done].has(id) { called_off(was) } else { was }
    }

    _ = fixtures.update(next_id, fixture => {
      if fixture.status == :open { fixture.status = :called_off }
    })
  }
}

spec fn called_off(row: Fixture?) -> Fixture? {
  fixture = try row
  if fixture.status == :open { Fixture { ..fixture, status: :called_off } } else { fixture }
}

// It's final, so the table has to be the one that the organizer saw.
export mutation close(user: User, edit db: State, id: Text, seen: Seen<List<Standing>>) {
  claim if succeeds {
    db.seasons.row(id) is some(season)
      and season.status is :closed(kept)
      and every crew_id in season.crew_ids {
        kept.get(crew_id)?.name == db.crews.row(crew_id)?.name
      }
  }

  saved = access.season_to_close(db, user, id)
  seen.check_unchanged(
    standings.season_table(db, id, saved),
    message: "The table has changed since you saw it. Check it, and try again.",
  )

  badges = Map.of(saved.crew_ids, crew_id => {
    crew = access.crew(db, crew_id)
    (crew_id, Badge { name: crew.name, color: crew.color })
  })

  db.seasons.put(id, Season { ..saved, status: :closed(badges) })
}

fn clash(db: State, key: Str) -> Text? {
  is_taken = db.seasons.count_by(it => it.spelling, key) > 0
  if is_taken { "Another season has that name." } else { none }
}

fn checked_count(db: State, crew_ids: [Text]) -> CrewCount {
  count = CrewCount.of(crew_ids.size)
    else fail calls.invalid("Choose from 2 to {max_crews} crews.", field: "crew_ids")
  for at, id in crew_ids {
    crew = access.crew(db, id)
    if crew_ids[..at].has(id) {
      fail calls.invalid("Choose {crew.name} only once.", field: "crew_ids")
    }
  }

  count
}

// A crew seals its matches in the order of their starts, so that has to be the order of the rounds.
fn check_starts(tx: Tx, starts: [Moment], rounds: Int) {
  if starts.size != rounds {
    fail calls.invalid("Give a start for each round. This season has {rounds}.")
  }

  for index, starts_at in starts {
    if starts_at <= tx.now {
      fail calls.invalid("Round {index + 1}'s start has already passed.")
    }

    if index > 0 and starts_at <= starts[index - 1] {
      fail calls.invalid("Round {index + 1} has to start later than round {index}.")
    }
  }
}
