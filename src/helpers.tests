// The people and the set-up that the scenes share.
import calls { Edit, ExportCall, Seen }
import test_tabs { BrowserTab, css }
import server/http
import server/members
import server/saved_state
import server/scenarios { kill, main_host, start, TestClient, wait }
import ../share/lineup { Terms }
import ../share/rounds { CrewCount, Meetings, round_count }
import ../share/sides { Side }
import ./account { signed_in }
import ./boards
import ./crews { crew_named, Details }
import ./fixtures { Summary }
import ./lineups
import ./people { invited }
import ./refereeing { Progress }
import ./roles { Role }
import ./rosters
import ./scheduling { NewFixture }
import ./season_boards
import ./seasons { NewSeason }
import ./state
import ./state { database, Name, Plan, State }

// A crew and its captain. `ids` has its athletes, in the order that they were named.
pub data TestCrew { id: Text, captain: TestClient, captain_id: Text, ids: List<Text> }

pub fn add_crew(name: Str, captain_name: Str, athletes: [Str]) -> TestCrew {
  (captain, captain_id) = invited(captain_name)
  id = signed_in("admin").send(Server.crews.add(crew_named(name, captain_id)))
  ids = athletes.map(athlete => captain.send(Server.rosters.add(id, athlete)))
  TestCrew { id, captain, captain_id, ids }
}

// The call that makes this change to the crew, from a form that shows it as it is now.
pub fn TestCrew.editing(self, change: fn(edit Details)) -> ExportCall<Details> {
  was = signed_in("admin").send(Server.rosters.of_crew(@id)).crew.details
  var details = copy was
  change(edit details)
  Server.crews.update(@id, Edit.of(was, details))
}

pub fn TestCrew.appointing(self, captain_id: Text?) -> ExportCall<Details> {
  @editing(it => { it.captain_id = captain_id })
}

// The admin does these two.
pub fn TestCrew.appoint(self, captain_id: Text?) {
  _ = signed_in("admin").send(@appointing(captain_id))
}

pub fn TestCrew.rename(self, name: Name) {
  _ = signed_in("admin").send(@editing(it => { it.name = name }))
}

pub fn add_ravens() -> TestCrew {
  add_crew("Ravens", "ann", ["Ada", "Abe", "Ali", "Amy", "Art"])
}

pub fn add_wolves() -> TestCrew { add_crew("Wolves", "bo", ["Bea", "Ben", "Bix", "Bud"]) }

const usual_terms = Terms { spots: 3, margin: 30 }

// The Ravens, captained by Ann, are at home to Bo's Wolves in a day's time, and Rex is the referee.
pub data Derby { id: Text, ravens: TestCrew, wolves: TestCrew, rex: TestClient, rex_id: Text }

pub fn set_up_derby(terms: Terms = usual_terms) -> Derby {
  derby_between(add_ravens(), add_wolves(), terms)
}

// The crews have just Ada, Abe and Ali, and Bea, Ben and Bix.
pub fn set_up_small_derby() -> Derby {
  ravens = add_crew("Ravens", "ann", ["Ada", "Abe", "Ali"])
  derby_between(ravens, add_crew("Wolves", "bo", ["Bea", "Ben", "Bix"]), usual_terms)
}

fn derby_between(ravens: TestCrew, wolves: TestCrew, terms: Terms) -> Derby {
  (rex, rex_id) = invited("rex")
  Derby { id: schedule(ravens, wolves, rex_id, 24h, terms: terms), ravens, wolves, rex, rex_id }
}

pub fn new_fixture(home: TestCrew, away: TestCrew, referee_id: Text?) -> NewFixture {
  NewFixture {
    home_id: home.id,
    away_id: away.id,
    terms: usual_terms,
    plan: Plan { starts_at: Clock.now() + 24h, venue: "The Meadows", referee_id },
  }
}

// Has the admin schedule a match that starts after `delay`, and returns its id.
pub fn schedule(
  home: TestCrew,
  away: TestCrew,
  referee_id: Text?,
  delay: Duration,
  terms: Terms = usual_terms,
) -> Text {
  var wanted = NewFixture { ..new_fixture(home, away, referee_id), terms }
  wanted.plan.starts_at = Clock.now() + delay
  signed_in("admin").send(Server.scheduling.add(wanted))
}

// Ann captains the Ravens, Bo the Wolves, Cy the Owls and Di the Foxes. Rex captains nobody.
pub data FourCrews {
  ravens: TestCrew,
  wolves: TestCrew,
  owls: TestCrew,
  foxes: TestCrew,
  rex: TestClient,
  rex_id: Text,
}

pub fn set_up_four_crews() -> FourCrews {
  (rex, rex_id) = invited("rex")
  FourCrews {
    ravens: add_crew("Ravens", "ann", ["Ada", "Abe", "Ali"]),
    wolves: add_crew("Wolves", "bo", ["Bea", "Ben", "Bix"]),
    owls: add_crew("Owls", "cy", ["Cat", "Cal", "Col"]),
    foxes: add_crew("Foxes", "di", ["Dee", "Dan", "Dot"]),
    rex,
    rex_id,
  }
}

pub fn FourCrews.ids(self) -> List<Text> { [@ravens.id, @wolves.id, @owls.id, @foxes.id] }

// Adds crews that have no captain, and returns their ids.
pub fn add_bare_crews(count: Int) -> List<Text> {
  admin = signed_in("admin")
  List.filled_by(count, i => admin.send(Server.crews.add(crew_named("Crew {i + 1}"))))
}

// Its rounds are a week apart, from tomorrow. They're over three duels, with a wide margin.
pub fn spring_cup(crew_ids: [Text], referee_ids: [Text], meetings: Meetings = :once) -> NewSeason {
  crews = CrewCount.of(crew_ids.size) else panic("a season can't have that many")
  tomorrow = Clock.now() + 24h
  starts = List.filled_by(round_count(crews, meetings), i => tomorrow + 168h * i)
  NewSeason {
    name: "Spring Cup",
    crew_ids,
    meetings,
    terms: Terms { spots: 3, margin: 500 },
    starts,
    referee_ids,
  }
}

pub fn start_season(wanted: NewSeason) -> Text {
  signed_in("admin").send(Server.seasons.start(wanted))
}

pub fn move_to(organizer: TestClient, id: Str, starts_at: Moment) {
  was = organizer.send(Server.boards.show(id)).plan
  _ = organizer.send(Server.scheduling.replan(id, Edit.of(was, Plan { ..was, starts_at })))
}

// The calls that call off a match and reopen it, from a screen that shows it as it is now.
pub fn calling_off(id: Str) -> ExportCall<()> { Server.scheduling.call_off(summary_seen(id)) }
pub fn reopening(id: Str) -> ExportCall<()> { Server.scheduling.reopen(summary_seen(id)) }

fn summary_seen(id: Str) -> Seen<Summary> {
  Seen.of(signed_in("admin").send(Server.boards.show(id)).summary)
}

// The call that seals the crew's athletes who are at these positions in `ids`.
pub fn TestCrew.sealing(self, fixture_id: Str, order: [Int]) -> ExportCall<()> {
  Server.lineups.seal(fixture_id, order.map(at => @ids[at]))
}

pub fn TestCrew.seal(self, fixture_id: Str, order: [Int]) {
  @captain.send(@sealing(fixture_id, order))
}

// The lineups are Ada, Abe and Ali, with Amy and Art in reserve, and Bea, Ben and Bix, with Bud.
pub fn set_up_revealed_derby() -> Derby {
  derby = set_up_derby()
  derby.ravens.seal(derby.id, [0, 1, 2, 3, 4])
  derby.wolves.seal(derby.id, [0, 1, 2, 3])
  derby
}

// What the referee's screen would show now.
pub fn seen_by(referee: TestClient, fixture_id: Str) -> Seen<Progress> {
  some(:score(progress)) = referee.send(Server.boards.show(fixture_id)).referee_job
    else panic("they aren't scoring that match")
  Seen.of(progress)
}

// Records the duels that are left, and declares the result.
pub fn play_out(referee: TestClient, fixture_id: Str, winners: [Side]) {
  for winner in winners {
    referee.send(Server.refereeing.record(seen_by(referee, fixture_id), winner))
  }

  referee.send(Server.refereeing.declare(seen_by(referee, fixture_id)))
}

// The ids of a season's matches, round by round.
pub fn match_ids(season_id: Str) -> List<Text> {
  rounds = signed_in("admin").send(Server.season_boards.show(season_id)).rounds
  rounds.flat_map(round => round.matches.map(it => it.id))
}

// The call that closes a season, with its table as it is now.
pub fn closing(season_id: Str) -> ExportCall<()> {
  lines = signed_in("admin").send(Server.season_boards.show(season_id)).table.lines
  Server.seasons.close(season_id, Seen.of(lines))
}

// Both crews seal their three athletes, and `winner` takes that many of the duels from the top.
pub fn FourCrews.win(self, id: Str, winner: TestCrew, loser: TestCrew, duels: Int) {
  for crew in [winner, loser] { crew.seal(id, [0, 1, 2]) }
  is_home = @rex.send(Server.boards.show(id)).summary.crews.home.id == winner.id
  side = if is_home { Side.home } else { Side.away }
  play_out(@rex, id, List.filled_by(3, spot => if spot < duels { side } else { side.other() }))
}

// The Ravens beat the Wolves 3–0 in a friendly. Then in the Spring Cup they beat them 2–1, the
// Wolves beat the Owls by walkover, and the Owls beat the Ravens 2–1. Returns the friendly's id
// and the season's.
pub fn FourCrews.play_spring_cup(self) -> (Text, Text) {
  friendly_id = schedule(@ravens, @wolves, @rex_id, 1h)
  @win(friendly_id, @ravens, @wolves, 3)
  season_id = start_season(spring_cup([@owls.id, @ravens.id, @wolves.id], [@rex_id]))
  ids = match_ids(season_id)
  @win(ids[0], @ravens, @wolves, 2)
  @wolves.seal(ids[1], [0])
  wait(24h * 8)
  @rex.send(Server.refereeing.award_walkover(ids[1]))
  @win(ids[2], @owls, @ravens, 2)
  (friendly_id, season_id)
}

// Each line of the table that's on the screen, as its rank, its crew, its duels and its points.
pub fn table_on(tab: BrowserTab) -> List<Text> {
  tab.texts(css("tbody td")).chunks(9).map(cells => "{cells[0]} {cells[1]} {cells[6]} {cells[7]}")
}

// Returns the words that a call is refused with.
pub fn refusal<T: Owned>(client: TestClient, call: ExportCall<T>) -> Text {
  _ = client.send(call) catch error { return error.message }
  "(It wasn't refused.)"
}

// Stops the server, saves a change that only an earlier release allowed, and starts on the result.
pub fn save_as_earlier_release(change: saved_state.Edit<State, ()>) {
  kill()
  main_host().run_function(() => {
    with saved_state.Store = database.open_in("data", state.store_options) {
      http.as_staff(Role.organizer.rank(), organizer => {
        database.change(organizer, (db, tx) => {
          tx.skip_proof()
          change(edit db, edit tx)
        })
      })

      database.close()
    }
  })

  start([])
}

pub fn promote_as_earlier_release(captain_id: Str, role: Role = :organizer) {
  save_as_earlier_release((_, tx) => {
    members.set_role(edit tx, captain_id, role.rank(), members.allowed_by_app(), database)
  })
}
