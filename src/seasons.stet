// What organizers do to seasons.
import calls { Seen }
import server/backend { Staff, Tx, User }
import ../share/lineup { Terms }
import ../share/rounds { CrewCount, max_crews, Meetings, round_count }
import ../share/sides { Sides }
import ./access
import ./draw
import ./people
import ./rota { Rota }
import ./spelling
import ./standings
import ./standings { Standing }
import ./state { Badge, Fixture, Name, Plan, Round, Season, State }

// `starts` has one for each round.
pub data NewSeason {
  name: Name,
  crew_ids: List<Text>,
  meetings: Meetings,
  terms: Terms,
  starts: List<Moment>,
  referee_ids: List<Text>,
}

export mutation start(_staff: Staff, edit db: State, edit tx: Tx, wanted: NewSeason) -> Text {
  NewSeason { name, crew_ids, meetings, terms, starts, referee_ids } = wanted
  if db.running_season() is some((_, running)) {
    fail calls.invalid("{running.name} is still running, and only one season runs at a time.")
  }

  if db.seasons.find(it => it.spelling, spelling.key(name)) is not none {
    fail calls.invalid("Another season has that name.", field: "name")
  }

  crews = checked_count(db, crew_ids)
  check_starts(tx, starts, round_count(crews, meetings))
  for referee_id in referee_ids { people.check_active(tx, referee_id) }

  season_id = tx.new_id()
  db.seasons.insert(season_id, Season { name, crew_ids, meetings })
  var referees = Rota(referee_ids)
  for index, matches in draw.rounds(crews, meetings) {
    for drawn in matches {
      (id, home_id) = (tx.new_id(), crew_ids[drawn.home])
      var fixture = Fixture {
        crew_ids: Sides { home: home_id, away: crew_ids[drawn.away] },
        terms,
        plan: Plan {
          starts_at: starts[index],
          venue: access.crew(db, home_id).park,
          referee_id: none,
        },
        round: Round { season_id, number: index + 1 },
      }

      fixture.plan.referee_id =
        referees.appoint(index, it => not access.has_stake(db, it, id, fixture))
      db.fixtures.insert(id, fixture)
    }
  }

  season_id
}

export mutation cancel(user: User, edit db: State, id: Text) {
  saved = access.season_to_cancel(db, user, id)
  for (fixture_id, fixture) in db.season_fixtures(id) {
    if fixture.status == :open {
      db.fixtures.put(fixture_id, Fixture { ..fixture, status: :called_off })
    }
  }

  db.seasons.put(id, Season { ..saved, status: :cancelled })
}

// It's final, so the table has to be the one that the organizer saw.
export mutation close(user: User, edit db: State, id: Text, seen: Seen<List<Standing>>) {
  saved = access.season_to_close(db, user, id)
  seen.check_unchanged(
    standings.season_table(db, id, saved),
    message: "The table has changed since you saw it. Check it, and try again.",
  )

  badges = Map.of(saved.crew_ids, crew_id => {
    crew = access.crew(db, crew_id)
    (crew_id, Badge { name: crew.name, color: crew.color })
  })

  db.seasons.put(id, Season { ..saved, status: :closed(badges) })
}

fn checked_count(db: State, crew_ids: [Text]) -> CrewCount {
  count = CrewCount.of(crew_ids.size)
    else fail calls.invalid("Choose from 2 to {max_crews} crews.", field: "crew_ids")
  for at, id in crew_ids {
    crew = access.crew(db, id)
    if crew_ids[..at].has(id) {
      fail calls.invalid("Choose {crew.name} only once.", field: "crew_ids")
    }
  }

  count
}

// A crew seals its matches in the order of their starts, so that has to be the order of the rounds.
fn check_starts(tx: Tx, starts: [Moment], rounds: Int) {
  if starts.size != rounds {
    fail calls.invalid("Give a start for each round. This season has {rounds}.")
  }

  for index, starts_at in starts {
    if starts_at <= tx.now {
      fail calls.invalid("Round {index + 1}'s start has already passed.")
    }

    if index > 0 and starts_at <= starts[index - 1] {
      fail calls.invalid("Round {index + 1} has to start later than round {index}.")
    }
  }
}
