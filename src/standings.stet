// The league table, worked out from the matches that count.
import fields
import server/backend { User }
import ../share/points { Outcome }
import ../share/sides { Side, Sides }
import ./crews
import ./crews { CrewTag }
import ./fixtures
import ./state { State }

// `form` has the crew's latest outcomes, oldest first.
pub data Standing {
  crew: CrewTag,
  rank: Int = 0,
  played: Int = 0,
  won: Int = 0,
  drawn: Int = 0,
  lost: Int = 0,
  duels_won: Int = 0,
  duels_lost: Int = 0,
  duel_difference: Int = 0,
  points: Int = 0,
  form: List<Outcome> = [],
}

pub Standing is fields.Fields

data Result { crew_ids: Sides<Text>, score: Sides<Int> }

const form_length = 5

export query all(_user: User, db: State) -> List<Standing> {
  var results = List<Result>()
  for fixture in db.fixtures.all_by(it => it.start).values() {
    if fixtures.final_score(fixture) is some(score) {
      results.push(Result { crew_ids: fixture.crew_ids, score })
    }
  }

  by_name = db.crews.all_by(it => it.name).keys()
  ranked(by_name.map(id => standing_of(crews.tag(db, id), results)))
}

// The results are oldest first.
fn standing_of(crew: CrewTag, results: [Result]) -> Standing {
  var standing = Standing { crew }
  for result in results {
    side = Side.all.first_where(it => result.crew_ids.on(it) == crew.id) else continue
    standing.add(result.score.on(side), result.score.on(side.other()))
  }

  standing
}

fn Standing.add(edit self, duels_won: Int, duels_lost: Int) {
  outcome: Outcome = if duels_won > duels_lost {
    :won
  } else if duels_won < duels_lost {
    :lost
  } else {
    :drawn
  }

  match outcome {
    :won => @won += 1
    :drawn => @drawn += 1
    :lost => @lost += 1
  }

  @played += 1
  @points += outcome.points
  @duels_won += duels_won
  @duels_lost += duels_lost
  @duel_difference = @duels_won - @duels_lost
  @form.push(outcome)
  if @form.size > form_length { _ = @form.remove(0) }
}

// Crews that are level on everything share a rank, and stay in the order that they were given.
fn ranked(standings: [Standing]) -> List<Standing> {
  standings
    .map(it => Standing { ..it, rank: 1 + standings.count(other => merit(other) > merit(it)) })
    .sorted_by(it => it.rank)
}

fn merit(standing: Standing) -> (Int, Int, Int) {
  (standing.points, standing.duel_difference, standing.duels_won)
}
