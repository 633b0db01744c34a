// Every active athlete, by strength.
import extra/data_table
import ../../src/athletes
import ./layout { Shell }
import ./names { AthleteLink, Crest, CrewLink }

view RatingsScreen() at "/athletes" in Shell {
  live ranking = await Server.athletes.ranking()

  // On a phone, ratings_screen.css hides some of these by position, so change the two together.
  live columns = [
    data_table.column("rank", "#", searchable: false),
    data_table.column("athlete.name", "Athlete", cell_class: "wrap"),
    data_table.column("athlete.crew.name", "Crew", filter: true, cell_class: "wrap"),
    data_table.column("athlete.wins", "Won", searchable: false),
    data_table.column("athlete.losses", "Lost", searchable: false),
    data_table.column("athlete.rating", "Rating", searchable: false),
  ]
  live table = data_table.table(@ranking, row => row.athlete.id, @columns)

  <title>"Ratings"</title>
  <hgroup>
    <h1>"Ratings"</h1>
    <p>"Beat someone and you take points from them. The stronger they are, the more you take."</p>
  </hgroup>
  <div class="row">
    <data_table.Search table={@table}/>
    <data_table.Filter table={@table} field="athlete.crew.name"/>
  </div>
  <data_table.Table
    table={@table}
    label="Ratings"
    empty="No athletes yet."
    cards={false}
    class="ratings tight"
  >
    view cell(row, field) {
      match field {
        "athlete.name" => <span class="crew-link">
          <span class="phone-crest"><Crest crew={row.athlete.crew}/></span>
          <AthleteLink id={row.athlete.id} name={row.athlete.name}/>
        </span>
        "athlete.crew.name" => <CrewLink crew={row.athlete.crew}/>
        "athlete.rating" => <strong>"{row.athlete.rating}"</strong>
        else => "{@table.cell_text(row, field)}"
      }
    }
  </data_table.Table>
  if @table.page_count > 1 { <data_table.Footer table={@table}/> }
}
