// The tables for all time and for each season, worked out from the matches that count.
import fields
import unicode
import server/backend { User }
import ../share/points { Outcome }
import ../share/sides { Side, Sides }
import ./crews
import ./crews { CrewTag }
import ./fixtures
import ./state { by_start, Fixture, Season, State }

// `form` has the crew's latest outcomes, oldest first.
pub data Standing {
  crew: CrewTag,
  rank: Int = 0,
  played: Int = 0,
  won: Int = 0,
  drawn: Int = 0,
  lost: Int = 0,
  duels_won: Int = 0,
  duels_lost: Int = 0,
  duel_difference: Int = 0,
  points: Int = 0,
  form: List<Outcome> = [],
}

pub Standing is fields.Fields

data Result { crew_ids: Sides<Text>, score: Sides<Int> }

const form_length = 5

export query all(_user: User, db: State) -> List<Standing> { league_table(db) }

fn league_table(db: State) -> List<Standing> {
  // Each crew has one line, which adds up the matches that count.
  claim is_permutation(result.map(line => line.crew.id), db.crews.entries().map(row => row.0))
  claim every line in result {
    adds_up(line, scores_of(line.crew.id, results(by_start(db.fixtures))))
  }

  claim is_ranked(result)

  tags = db.crews.all().to_list().map(((id, _)) => crews.tag(db, id))
  prove tags.map(tag => tag.id) == db.crews.entries().map(row => row.0)
  tabulate(tags, results(by_start(db.fixtures)))
}

pub fn season_table(db: State, id: Str, season: Season) -> List<Standing> {
  // Each of its crews has one line, which adds up the season's own matches alone.
  spec own =
    by_start(db.fixtures).filter(row => row.1.round is some(round) and round.season_id == id)
  claim is_permutation(result.map(line => line.crew.id), season.crew_ids)
  claim every line in result { adds_up(line, scores_of(line.crew.id, results(own))) }
  claim is_ranked(result)
  claim if season.status is :closed(badges) {
    every line in result { badges.get(line.crew.id)?.name == line.crew.name }
  }

  tags = season.crew_ids.map(crew_id => crews.tag_in(db, season, crew_id))
  tabulate(tags, results(by_start(db.fixtures).filter(row => row.1.round?.season_id == id)))
}

// The crews that a table would crown.
pub fn leaders(lines: [Standing]) -> List<CrewTag> {
  claim if is_ranked(lines) {
    every crew: CrewTag {
      result.has(crew)
        == ((any line in lines { line.played != 0 }) and any line in lines {
          line.crew == crew and every other in lines { not is_ahead(other, line) }
        })
    }
  }

  prove if is_ranked(lines) {
    every line in lines {
      (line.rank == 1) == every other in lines { not is_ahead(other, line) }
    }
  }

  if lines.all(line => line.played == 0) { return [] }
  lines.filter(line => line.rank == 1).map(line => line.crew)
}

fn tabulate(tags: [CrewTag], counted: [Result]) -> List<Standing> {
  claim is_permutation(result.map(line => line.crew.id), tags.map(tag => tag.id))
  claim every line in result {
    tags.has(line.crew) and adds_up(line, scores_of(line.crew.id, counted))
  }

  claim is_ranked(result)

  spec ids = tags.map(tag => tag.id)
  by_name = tags.sorted_by(tag => unicode.name_key(tag.name))
  lines = by_name.map(tag => standing_of(tag, counted))
  prove is_permutation(by_name.map(tag => tag.id), ids)
  prove lines.map(line => line.crew.id) == by_name.map(tag => tag.id)
  prove every line in lines { adds_up(line, scores_of(line.crew.id, counted)) }
  ranked(lines)
}

// The matches that count, in the order that they're given.
fn results(rows: [(Text, Fixture)]) -> List<Result> {
  claim result == rows.flat_map(row => {
    if fixtures.final_score(row.1) is some(score) {
      [Result { crew_ids: row.1.crew_ids, score }]
    } else {
      []
    }
  })

  var found = List<Result>()
  for (_, fixture) in rows {
    if fixtures.final_score(fixture) is some(score) {
      found.push(Result { crew_ids: fixture.crew_ids, score })
    }
  }

  found
}

// The results are oldest first.
fn standing_of(crew: CrewTag, counted: [Result]) -> Standing {
  claim result.crew == crew and adds_up(result, scores_of(crew.id, counted))

  var standing = Standing { crew }
  for at, played in counted {
    invariant standing.crew == crew and adds_up(standing, scores_of(crew.id, counted[..at]))

    side = Side.all.first_where(it => played.crew_ids.on(it) == crew.id) else continue
    standing.add(played.score.on(side), played.score.on(side.other()))
  }

  standing
}

fn Standing.add(edit self, duels_won: Int, duels_lost: Int) {
  outcome: Outcome = if duels_won > duels_lost {
    :won
  } else if duels_won < duels_lost {
    :lost
  } else {
    :drawn
  }

  match outcome {
    :won => @won += 1
    :drawn => @drawn += 1
    :lost => @lost += 1
  }

  @played += 1
  @points += outcome.points
  @duels_won += duels_won
  @duels_lost += duels_lost
  @duel_difference = @duels_won - @duels_lost
  @form.push(outcome)
  if @form.size > form_length { _ = @form.remove(0) }
}

// Crews that are level on everything share a rank, and stay in the order that they were given.
fn ranked(standings: [Standing]) -> List<Standing> {
  claim is_ranked(result)
  claim is_permutation(result.map(line => line.crew.id), standings.map(line => line.crew.id))
  claim every line in result {
    any given in standings { line == Standing { ..given, rank: line.rank } }
  }

  standings
    .map(it => Standing { ..it, rank: 1 + standings.count(other => merit(other) > merit(it)) })
    .sorted_by(it => it.rank)
}

fn merit(standing: Standing) -> (Int, Int, Int) {
  (standing.points, standing.duel_difference, standing.duels_won)
}

// ## What the table has to say, in the words of NOTES.md

// The duels that a crew won and lost in each of its matches.
spec fn scores_of(crew_id: Str, counted: [Result]) -> [(Int, Int)] {
  counted.flat_map(it => {
    if it.crew_ids.home == crew_id {
      [(it.score.home, it.score.away)]
    } else if it.crew_ids.away == crew_id {
      [(it.score.away, it.score.home)]
    } else {
      []
    }
  })
}

spec fn adds_up(line: Standing, scores: [(Int, Int)]) -> Bool {
  line.played == scores.size
    and line.won == scores.count(score => score.0 > score.1)
    and line.drawn == scores.count(score => score.0 == score.1)
    and line.lost == scores.count(score => score.0 < score.1)
    and line.points == 3 * line.won + line.drawn
    and line.duels_won == scores.sum(score => score.0)
    and line.duels_lost == scores.sum(score => score.1)
    and line.duel_difference == line.duels_won - line.duels_lost
}

spec fn is_ahead(line: Standing, other: Standing) -> Bool {
  if line.points != other.points { return line.points > other.points }
  if line.duel_difference != other.duel_difference {
    return line.duel_difference > other.duel_difference
  }

  line.duels_won > other.duels_won
}

spec fn is_ranked(lines: [Standing]) -> Bool {
  (every line in lines { line.rank == 1 + lines.count(other => is_ahead(other, line)) })
    and every i in 1..lines.size { lines[i - 1].rank <= lines[i].rank }
}
