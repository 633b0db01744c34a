// Plays generated friendlies on the real server, and compares what it sends with a plain model. The
// model is written from NOTES.md, and uses none of the server's code. It covers what the proofs
// stop short of: the rows of duels, the scores, the ranking and each athlete's history.
import server/scenarios { kill, start, TestClient }
import ../share/sides { Side, Sides }
import ./account { signed_in }
import ./athletes
import ./boards
import ./helpers { add_crew, calling_off, move_to, new_fixture, refusal, seen_by, TestCrew }
import ./main { play }
import ./people { invited }
import ./refereeing
import ./scheduling
import ./standings

const crew_size = 5
const spots = 3
const margin = 20
const names: [Str] = ["Ada", "Abe", "Ali", "Amy", "Art", "Bea", "Ben", "Bix", "Bud", "Bob"]

// A position in `names`. The first five are at home.
type Who = Int where 0 <= it <= 9
type Few = Int where 0 <= it <= 4
type Ending = declared | left_open | called_off

// A captain orders the roster by `keys`, and leaves out the last few.
data Choice { keys: [Few; 5], left_out: Few }

// Before the duel, each of `toggled` leaves or turns up.
data Turn { toggled: [Who; 2], winner: Side }
data Game { hour: Few, home: Choice, away: Choice, turns: [Turn; 3], ending: Ending }

// `home` and `away` have who took each spot.
data Played { game: Game, home: List<Int?> = [], away: List<Int?> = [], winners: List<Side?> = [] }

// Returns each athlete's rating after each of their duels, beginning with 1000.
fn histories(so_far: [Played]) -> List<List<Int>> {
  var all = List.filled(names.size, List.filled(1, 1000))
  for played in so_far.sorted_by(it => it.game.hour) {
    if played.game.ending != :declared { continue }
    for spot in 0..spots {
      (some(home), some(away)) = (played.home[spot], played.away[spot]) else continue
      (winner, loser) = if played.winners[spot] == :home { (home, away) } else { (away, home) }
      (winner_was, loser_was) = (latest(all[winner]), latest(all[loser]))
      points = (20 + (loser_was - winner_was) / 20).clamp(1, 39)
      all[winner].push(winner_was + points)
      all[loser].push(loser_was - points)
    }
  }

  all
}

fn latest(history: [Int]) -> Int { history[history.size - 1] }

fn keeps_margin(order: [Int], ratings: [Int]) -> Bool {
  for at, lower in order {
    if order[..at].any(upper => ratings[lower] - ratings[upper] > margin) { return false }
  }

  true
}

fn next_in(lineup: [Int], above: [Int?], absent: [Bool], ratings: [Int]) -> Int? {
  if lineup.get(above.size) is some(starter) and not absent[starter] { return starter }
  fielded = above.filter_map(it => it)
  for reserve in lineup[min(spots, lineup.size)..] {
    if absent[reserve] or fielded.has(reserve) { continue }
    is_too_strong = fielded.any(upper => ratings[reserve] - ratings[upper] > margin)
    is_too_weak = lineup[above.size + 1..spots].any(it => ratings[it] - ratings[reserve] > margin)
    if not is_too_strong and not is_too_weak { return reserve }
  }

  none
}

// Seals the captain's choice, or if the server has to refuse that, the same athletes by strength.
fn seal(crew: TestCrew, first: Int, id: Str, choice: Choice, ratings: [Int]) -> List<Int> {
  roster = List.filled_by(crew_size, i => first + i)
  var lineup = roster.sorted_by(who => choice.keys[who - first])
  lineup.truncate(crew_size - choice.left_out)
  if not keeps_margin(lineup, ratings) {
    reason = refusal(crew.captain, crew.sealing(id, lineup.map(who => who - first)))
    expect reason.contains("can't go below")
    lineup.sort_by(who => -ratings[who])
  }

  crew.seal(id, lineup.map(who => who - first))
  lineup
}

data League { crews: Sides<TestCrew>, ids: List<Text>, rex: TestClient, rex_id: Text }

fn League.play_game(self, game: Game, starts_at: Moment, so_far: [Played]) -> Played {
  (admin, rex) = (signed_in("admin"), @rex)
  ratings = histories(so_far).map(it => latest(it))
  var wanted = new_fixture(@crews.home, @crews.away, @rex_id)
  wanted.terms.margin = margin
  wanted.plan.starts_at = starts_at
  id = admin.send(Server.scheduling.add(wanted))

  // If the crews are waiting, the match is put first while they seal, and then moved back.
  is_held_up = so_far.any(it => it.game.ending == :left_open and it.game.hour <= game.hour)
  if is_held_up {
    for crew in [@crews.home, @crews.away] {
      expect refusal(crew.captain, crew.sealing(id, [0])).starts_with("You can't seal until")
    }

    move_to(admin, id, Clock.now() + 1h)
  }

  home_lineup = seal(@crews.home, 0, id, game.home, ratings)
  away_lineup = seal(@crews.away, crew_size, id, game.away, ratings)
  if is_held_up { move_to(admin, id, starts_at) }

  var played = Played { game }, absent = List.filled(names.size, false)
  for turn in game.turns {
    for who in turn.toggled {
      is_waiting = not played.home.has(who) and not played.away.has(who)
      if is_waiting and (home_lineup.has(who) or away_lineup.has(who)) {
        absent[who] = not absent[who]
        rex.send(Server.refereeing.set_absent(id, @ids[who], absent[who]))
      }
    }

    home = next_in(home_lineup, played.home, absent, ratings)
    away = next_in(away_lineup, played.away, absent, ratings)
    winner: Side? = match (home, away) {
      (some(_), some(_)) => turn.winner
      (some(_), none) => :home
      (none, some(_)) => :away
      (none, none) => none
    }

    played.home.push(home)
    played.away.push(away)
    played.winners.push(winner)
    rex.send(Server.refereeing.record(seen_by(rex, id), winner))
  }

  board = rex.send(Server.boards.show(id))
  expect board.duels.map(row => row.slots.home.entry?.name) == played.home.map(name_of)
  expect board.duels.map(row => row.slots.away.entry?.name) == played.away.map(name_of)
  expect board.duels.map(row => row.winner) == played.winners
  expect board.summary.score == Sides { home: played.score(:home), away: played.score(:away) }
  match game.ending {
    :declared => rex.send(Server.refereeing.declare(seen_by(rex, id)))
    :called_off => admin.send(calling_off(id))
    :left_open => {}
  }

  played
}

fn name_of(who: Int?) -> Text? { Text(names[try who]) }

fn Played.score(self, side: Side) -> Int { @winners.count(winner => winner == side) }

fn League.compare_tables(self, so_far: [Played]) {
  expected = histories(so_far)
  ranking = @rex.send(Server.athletes.ranking())
  expect ranking.map(it => it.athlete.rating) == expected.map(it => latest(it)).sorted().reversed()
  for who, history in expected {
    profile = @rex.send(Server.athletes.profile(@ids[who]))
    expect profile.duels.map(duel => duel.rating) == history[1..]
    expect profile.athlete.rating == latest(history)
    expect profile.athlete.wins == profile.duels.count(duel => duel.change > 0)
    expect profile.athlete.losses == profile.duels.count(duel => duel.change < 0)
    expect ranking.first_where(it => it.athlete.id == @ids[who])?.rank
      == 1 + expected.count(other => latest(other) > latest(history))
  }

  lines = @rex.send(Server.standings.all())
  declared = so_far.filter(it => it.game.ending == :declared).sorted_by(it => it.game.hour)
  for (side, rival) in [(Side.home, Side.away), (Side.away, Side.home)] {
    line = lines.first_where(it => it.crew.id == @crews.on(side).id) else panic("it has a line")
    form = declared.map(it => {
      lead = it.score(side) - it.score(rival)
      if lead > 0 { "W" } else if lead == 0 { "D" } else { "L" }
    })

    expect line.form.map(outcome => outcome.letter).join("") == form.join("")
    expect line.points == 3 * form.count(it => it == "W") + form.count(it => it == "D")
  }
}

test "friendlies go as the rules say, whoever is picked, absent or wins" (games: [Game; 4])
    with scenarios {
  set_time_limit(5m)
  play(() => {
    home = add_crew("Ravens", "ann", names[..crew_size])
    away = add_crew("Wolves", "bo", names[crew_size..])
    (rex, rex_id) = invited("rex")
    league = League { ids: home.ids + away.ids, crews: Sides { home, away }, rex, rex_id }
    tomorrow = Clock.now() + 24h
    var so_far = List<Played>()
    for game in games {
      so_far.push(league.play_game(game, tomorrow + 1h * game.hour, so_far))
    }

    kill()
    start([])
    league.compare_tables(so_far)
  })
}
