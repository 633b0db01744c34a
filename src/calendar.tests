// Rearranges three crews' matches in generated ways, and compares who is waiting for what, each
// crew's last lineup and the lists of matches with a plain model. The model is written from
// NOTES.md, and uses none of the server's code.
import server/scenarios { TestClient }
import ../share/sides { Side }
import ./account { signed_in }
import ./agenda
import ./boards
import ./fixtures
import ./helpers {
  add_crew, calling_off, closing, match_ids, move_to, new_fixture, play_out, reopening, spring_cup,
  start_season, TestCrew,
}
import ./lineups
import ./main { play }
import ./people { invited }
import ./scheduling
import ./season_boards
import ./season_boards { Table }
import ./seasons

type Few = Int where 0 <= it <= 2
type Which = Int where 0 <= it <= 3
type Action = seal_home | seal_away | move(Few) | end_or_reopen

// The crew `host` is at home to the next one. A game is final once its season has ended.
data Game {
  id: Text,
  host: Int,
  hour: Int,
  sealed: List<Side> = [],
  is_over: Bool = false,
  is_final: Bool = false,
  is_cancelled: Bool = false,
}

fn Game.crew_on(self, side: Side) -> Int {
  if side == :home { @host } else { (@host + 1) % 3 }
}

// The games are in the order that they were scheduled.
data League { crews: List<TestCrew>, rex: TestClient, games: List<Game> }

fn League.awaited_id(self, game: Game, side: Side) -> Text? {
  for other in @games.sorted_by(it => it.hour) {
    if other.id == game.id { break }
    is_theirs = Side.all.any(it => other.crew_on(it) == game.crew_on(side))
    if is_theirs and not other.is_over { return other.id }
  }

  none
}

// The game that a crew's last lineup comes from, for the captain of `viewer`.
fn League.last_game(self, game: Game, crew: Int, viewer: Int) -> Int? {
  var last: Int? = none
  for which in List.filled_by(@games.size, i => i).sorted_by(i => @games[i].hour) {
    other = @games[which]
    if other.id == game.id { break }
    has_sealed = other.sealed.any(side => other.crew_on(side) == crew)
    if has_sealed and (other.sealed.size == 2 or crew == viewer) { last = which }
  }

  last
}

// The order that's sealed for each game.
const orders = [[0, 1, 2], [1, 2, 0], [2, 0, 1], [2, 1, 0]]

fn Game.lacks(self, side: Side) -> Bool { not @is_over and not @sealed.has(side) }

fn League.is_due(self, game: Game, side: Side) -> Bool {
  game.lacks(side) and @awaited_id(game, side) is none
}

fn League.try_to_seal(edit self, which: Int, side: Side) {
  game = copy @games[which]
  (crew, is_due) = (@crews[game.crew_on(side)], @is_due(game, side))
  reply = crew.captain.post_call(crew.sealing(game.id, orders[which]))
  expect reply.status() == if is_due { 200 } else { 400 }
  if is_due { @games[which].sealed.push(side) }
}

fn League.act(edit self, which: Int, action: Action, tomorrow: Moment) {
  (game, admin) = (copy @games[which], signed_in("admin"))
  match action {
    :seal_home => @try_to_seal(which, :home)
    :seal_away => @try_to_seal(which, :away)
    :move(_) if game.is_over => {}  // Only an open match can be moved.
    :move(hour) => {
      move_to(admin, game.id, tomorrow + 1h * hour)
      @games[which].hour = hour
    }
    :end_or_reopen => {
      if game.is_over {
        reply = admin.post_call(reopening(game.id))
        expect reply.status() == if game.is_final { 400 } else { 200 }
      } else if game.sealed.size == 2 {
        duels = admin.send(Server.boards.show(game.id)).duels
        play_out(@rex, game.id, duels.filter(it => not it.is_decided).map(_ => Side.home))
      } else {
        admin.send(calling_off(game.id))
      }

      @games[which].is_over = game.is_final or not game.is_over
    }
  }
}

fn League.compare(self) {
  var due_ids = List.filled(3, List<Text>())
  for game in @games {
    board = @rex.send(Server.boards.show(game.id))
    expect board.summary.is_lineup_due == Side.all.any(side => @is_due(game, side))
    for side in Side.all {
      expect board.corners.on(side).awaited?.id
        == if game.lacks(side) { @awaited_id(game, side) } else { none }
      is_offered = board.referee_job is some(:walkover(winner)) and winner != side
      expect is_offered == (@is_due(game, side) and game.sealed.size == 1)
      if @is_due(game, side) { due_ids[game.crew_on(side)].push(game.id) }
      @compare_last_lineups(game, side)
    }
  }

  for at, crew in @crews {
    expect crew.captain.send(Server.agenda.mine()).duties.map(it => it.summary.id) == due_ids[at]
  }

  @compare_lists()
}

// A game that's over was played if both crews had sealed, and otherwise was called off.
fn League.compare_lists(self) {
  over = @games.filter(it => it.is_over and not it.is_cancelled).sorted_by(it => it.hour).reversed()
  expect @rex.send(Server.fixtures.results(none)).items.map(it => it.id)
    == over.filter(it => it.sealed.size == 2).map(it => it.id)
  expect @rex.send(Server.fixtures.called_off(none)).items.map(it => it.id)
    == over.filter(it => it.sealed.size < 2).map(it => it.id)
}

fn League.compare_last_lineups(self, game: Game, side: Side) {
  (own, rival) = (game.crew_on(side), game.crew_on(side.other()))
  choices = @crews[own].captain.send(Server.lineups.choices(game.id))
  for (crew, sent) in [(own, choices.own_last), (rival, choices.rival_last)] {
    last = @last_game(game, crew, own)
    expect sent?.summary.id == last.map(which => @games[which].id)
    expect sent?.sealed_ids == last.map(which => orders[which].map(at => @crews[crew].ids[at]))
  }
}

test "each crew waits as the notes say, however its matches are moved, ended or reopened" (
  plans: [(Few, Few); 4],
  steps: [(Which, Action); 12],
) with scenarios {
  set_time_limit(5m)
  play(() => {
    crews = ["ann", "bo", "cy"].map(name => add_crew(name, name, ["One", "Two", "Three"]))
    (admin, (rex, rex_id), tomorrow) = (signed_in("admin"), invited("rex"), Clock.now() + 24h)
    games = plans.map(((host, hour)) => {
      var wanted = new_fixture(crews[host], crews[(host + 1) % 3], rex_id)
      wanted.plan.starts_at = tomorrow + 1h * hour
      wanted.terms.margin = 500  // so that each of `orders` is legal
      Game { id: admin.send(Server.scheduling.add(wanted)), host, hour }
    })

    var league = League { crews, rex, games }
    for (which, action) in steps {
      league.act(which, action, tomorrow)
      league.compare()
    }
  })
}

// ## With a season
// The first game is a friendly, and the other three are the season's.

type Step = act(Which, Action) | play_round(Few) | cancel | close

// Each crew's points from these games, all of which are won at home if they're played.
fn points_from(games: [Game]) -> List<Int> {
  List.filled_by(
    3,
    crew => 3 * games.count(it => it.host == crew and it.is_over and it.sealed.size == 2),
  )
}

fn League.points_in(self, table: Table) -> List<Int> {
  @crews.map(crew => table.lines.filter(it => it.crew.id == crew.id).sum(it => it.points))
}

test "a season's matches wait, count and end as the notes say, beside a friendly" (
  friendly: (Few, Few),
  steps: [Step; 12],
) with scenarios {
  set_time_limit(5m)
  play(() => {
    crews = ["ann", "bo", "cy"].map(name => add_crew(name, name, ["One", "Two", "Three"]))
    (admin, (rex, rex_id), tomorrow) = (signed_in("admin"), invited("rex"), Clock.now() + 24h)
    (host, hour) = friendly
    var single = new_fixture(crews[host], crews[(host + 1) % 3], rex_id)
    single.plan.starts_at = tomorrow + 1h * hour
    single.terms.margin = 500
    var games: List<Game> = [Game { id: admin.send(Server.scheduling.add(single)), host, hour }]
    var wanted = spring_cup(crews.map(it => it.id), [rex_id])
    wanted.starts = List.filled_by(3, round => tomorrow + 1h * round)
    season_id = start_season(wanted)
    for round, id in match_ids(season_id) {
      games.push(Game { id, host: (round + 1) % 3, hour: round })
    }

    var league = League { crews, rex, games }, is_closed = false, is_cancelled = false
    for step in steps {
      (own, is_running) = (league.games[1..].map(it => copy it), not is_closed and not is_cancelled)
      match step {
        :act(which, action) => league.act(which, action, tomorrow)
        :play_round(round) => for action in [
          Action.seal_home,
          Action.seal_away,
          Action.end_or_reopen,
        ] {
          league.act(round + 1, action, tomorrow)
        }
        :cancel => {
          may_cancel = is_running and own.all(it => it.sealed.is_empty())
          expect (admin.post_call(Server.seasons.cancel(season_id)).status() == 200) == may_cancel
          is_cancelled = is_cancelled or may_cancel
        }
        :close => if not is_cancelled {
          may_close = is_running and own.all(it => it.is_over)
          expect (admin.post_call(closing(season_id)).status() == 200) == may_close
          is_closed = is_closed or may_close
        }
      }

      for which in 1..4 {
        league.games[which].is_final = is_closed or is_cancelled
        league.games[which].is_cancelled = is_cancelled
        if is_cancelled { league.games[which].is_over = true }
      }

      league.compare()
      expect league.points_in(rex.send(Server.season_boards.table_for(:all_time)))
        == points_from(league.games)
      table = rex.send(Server.season_boards.table_for(:current))
      expect (table.season is none) == is_cancelled and (table.champions is not none) == is_closed
      expect league.points_in(table)
        == points_from(league.games[if is_cancelled { 0 } else { 1 }..])
    }
  })
}
