// Every active athlete, by strength.
import extra/data_table { DataTable }
import ../../src/athletes
import ./layout { Shell }
import ./names { AthleteLink, CrewLink }

view RatingsScreen() at "/athletes" in Shell {
  live ranking = await Server.athletes.ranking()
  live columns = [
    data_table.column("rank", "#", width: 56, searchable: false),
    data_table.column("athlete.name", "Athlete", cell_class: "wrap"),
    data_table.column("athlete.crew.name", "Crew", filter: true, cell_class: "wrap"),
    data_table.column("athlete.wins", "Won", searchable: false),
    data_table.column("athlete.losses", "Lost", searchable: false),
    data_table.column("athlete.rating", "Rating", searchable: false),
  ]
  live table = data_table.table(@ranking, row => row.athlete.id, @columns)

  <title>"Ratings"</title>
  <hgroup>
    <h1>"Ratings"</h1>
    <p>"Beat someone and you take points from them. The stronger they are, the more you take."</p>
  </hgroup>
  <DataTable table={@table} label="Ratings" empty="No athletes yet." cards={false} class="ratings">
    view cell(row, field) {
      match field {
        "athlete.name" => <AthleteLink id={row.athlete.id} name={row.athlete.name}/>
        "athlete.crew.name" => <CrewLink crew={row.athlete.crew}/>
        "athlete.rating" => <strong>"{row.athlete.rating}"</strong>
        else => "{@table.cell_text(row, field)}"
      }
    }
  </DataTable>
}
