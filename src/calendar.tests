// Rearranges three crews' matches in generated ways, and compares who is waiting for what with a
// plain model. The model is written from NOTES.md, and uses none of the server's code.
import calls { Seen }
import server/scenarios { TestClient }
import ../share/sides { Side }
import ./account { signed_in }
import ./agenda
import ./boards
import ./helpers { add_crew, move_to, new_fixture, play_out, TestCrew }
import ./main { play }
import ./people { invited }
import ./scheduling

type Few = Int where 0 <= it <= 2
type Which = Int where 0 <= it <= 3
type Action = seal_home | seal_away | move(Few) | end_or_reopen

// The crew `host` is at home to the next one.
data Game { id: Text, host: Int, hour: Int, sealed: List<Side> = [], is_over: Bool = false }

fn Game.crew_on(self, side: Side) -> Int {
  if side == :home { @host } else { (@host + 1) % 3 }
}

// The games are in the order that they were scheduled.
data League { crews: List<TestCrew>, rex: TestClient, games: List<Game> }

fn League.awaited_id(self, game: Game, side: Side) -> Text? {
  for other in @games.sorted_by(it => it.hour) {
    if other.id == game.id { break }
    is_theirs = Side.all.any(it => other.crew_on(it) == game.crew_on(side))
    if is_theirs and not other.is_over { return other.id }
  }

  none
}

fn Game.lacks(self, side: Side) -> Bool { not @is_over and not @sealed.has(side) }

fn League.is_due(self, game: Game, side: Side) -> Bool {
  game.lacks(side) and @awaited_id(game, side) is none
}

fn League.try_to_seal(edit self, which: Int, side: Side) {
  game = copy @games[which]
  (crew, is_due) = (@crews[game.crew_on(side)], @is_due(game, side))
  reply = crew.captain.post_call(crew.sealing(game.id, [0, 1, 2]))
  expect reply.status() == if is_due { 200 } else { 400 }
  if is_due { @games[which].sealed.push(side) }
}

fn League.compare(self) {
  var due_ids = List.filled(3, List<Text>())
  for game in @games {
    board = @rex.send(Server.boards.show(game.id))
    for side in Side.all {
      expect board.corners.on(side).awaited?.id
        == if game.lacks(side) { @awaited_id(game, side) } else { none }
      is_offered = board.referee_job is some(:walkover(winner)) and winner != side
      expect is_offered == (@is_due(game, side) and game.sealed.size == 1)
      if @is_due(game, side) { due_ids[game.crew_on(side)].push(game.id) }
    }
  }

  for at, crew in @crews {
    expect crew.captain.send(Server.agenda.mine()).duties.map(it => it.summary.id) == due_ids[at]
  }
}

test "each crew waits as the notes say, however its matches are moved, ended or reopened" (
  plans: [(Few, Few); 4],
  steps: [(Which, Action); 12],
) with scenarios {
  set_time_limit(5m)
  play(() => {
    crews = ["ann", "bo", "cy"].map(name => add_crew(name, name, ["One", "Two", "Three"]))
    (admin, (rex, rex_id), tomorrow) = (signed_in("admin"), invited("rex"), Clock.now() + 24h)
    games = plans.map(((host, hour)) => {
      var wanted = new_fixture(crews[host], crews[(host + 1) % 3], rex_id)
      wanted.plan.starts_at = tomorrow + 1h * hour
      Game { id: admin.send(Server.scheduling.add(wanted)), host, hour }
    })

    var league = League { crews, rex, games }
    for (which, action) in steps {
      game = copy league.games[which]
      match action {
        :seal_home => league.try_to_seal(which, :home)
        :seal_away => league.try_to_seal(which, :away)
        :move(_) if game.is_over => {}  // Only an open match can be moved.
        :move(hour) => {
          move_to(admin, game.id, tomorrow + 1h * hour)
          league.games[which].hour = hour
        }
        :end_or_reopen => {
          board = admin.send(Server.boards.show(game.id))
          if game.is_over {
            admin.send(Server.scheduling.reopen(Seen.of(board.summary)))
          } else if game.sealed.size == 2 {
            play_out(rex, game.id, board.duels.filter(it => not it.is_decided).map(_ => Side.home))
          } else {
            admin.send(Server.scheduling.call_off(Seen.of(board.summary)))
          }

          league.games[which].is_over = not game.is_over
        }
      }

      league.compare()
    }
  })
}
