// A season's table, or the one for all time, which is also the list of crews.
import router
import extra/data_table
import ../../share/points { Outcome }
import ../../src/account
import ../../src/season_boards { Scope, SeasonTag }
import ../../src/standings { Standing }
import ./champions { Champions }
import ./crew_forms { NewCrewDialog }
import ./names { CrewLink }
import ./layout { Shell }

// In the address, this takes the place of a season's id.
const all_time = "all-time"

fn scope_of(season: Text?) -> Scope {
  id = season else return :current
  if id == all_time { :all_time } else { :season(id) }
}

view StandingsScreen(season: Text? = none) at "/crews" in Shell {
  live table = await Server.season_boards.table_for(scope_of(season))
  live seasons = await Server.season_boards.list()
  live is_organizer = await Server.account.is_organizer()
  var is_adding = false

  <title>"Standings"</title>
  <header>
    <hgroup>
      <h1>"Standings"</h1>
      <p>
        "A win is worth {Outcome.won.points} points, and a draw {Outcome.drawn.points}. Ties go by duel difference, and then by duels won."
      </p>
    </hgroup>
    if @is_organizer {
      <div class="row">
        if not @seasons.any(it => it.stage == :running) {
          <a class="button" href="/new-season">"Start a season"</a>
        }
        <button class="primary" on.click={@is_adding = true}>"New crew"</button>
      </div>
    }
  </header>
  <SeasonPicker seasons={@seasons} shown={@table.season}/>
  if @table.champions is some(crews) { <Champions crews={crews}/> }
  <StandingsTable lines={@table.lines}/>
  if @is_adding { <NewCrewDialog on.close={@is_adding = false}/> }
}

view SeasonPicker(seasons: List<SeasonTag>, shown: SeasonTag?) {
  <div class="row picker">
    <select
      aria-label="Season"
      value={shown?.id else all_time}
      on.change={router.push("/crews?season={value}")}
    >
      for season in seasons { <option value={season.id}>{season.name}</option> }
      <option value={all_time}>"All time"</option>
    </select>
    if shown is some(season) { <a href="/seasons/{season.id}">"Matches by round"</a> }
  </div>
}

pub view StandingsTable(lines: List<Standing>) {
  // On a phone, standings_screen.css hides some of these by position, so change the two together.
  live columns = [
    data_table.column("rank", "#"),
    data_table.column("crew.name", "Crew", cell_class: "wrap"),
    data_table.column("played", "Played"),
    data_table.column("won", "Won"),
    data_table.column("drawn", "Drawn"),
    data_table.column("lost", "Lost"),
    data_table.column("duel_difference", "Duels"),
    data_table.column("points", "Points"),
    data_table.column("recent", "Last five", has_data: false),
  ]
  live table = data_table.table(lines, line => line.crew.id, @columns)

  <data_table.Table
    table={@table}
    label="Standings"
    empty="No crews yet."
    cards={false}
    class="standings tight"
  >
    view cell(line, field) {
      match field {
        "crew.name" => <CrewLink crew={line.crew}/>
        "duel_difference" => "{line.duels_won}–{line.duels_lost}"
        "points" => <strong>"{line.points}"</strong>
        "recent" => <Form outcomes={line.form}/>
        else => "{@table.cell_text(line, field)}"
      }
    }
  </data_table.Table>
  if @table.page_count > 1 { <data_table.Footer table={@table}/> }
}

view Form(outcomes: List<Outcome>) {
  <span class="form">
    for i, outcome in outcomes key i {
      <abbr class="outcome-{outcome.name}" title={outcome.name}>{outcome.letter}</abbr>
    }
  </span>
}
