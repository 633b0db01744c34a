// One athlete, and the duels that made their rating.
import locale
import extra/data_table
import ../../share/points { starting_rating }
import ../../src/athletes { PastDuel }
import ./layout { Shell }
import ./names { AthleteLink, Crest, CrewLink }
import ./rating_chart { RatingChart }

view AthleteScreen(id: Text) at "/athletes/{id}" in Shell {
  live profile = await Server.athletes.profile(id)
  live athlete = @profile.athlete
  live history = [starting_rating] + @profile.duels.map(duel => duel.rating)

  <title>{@athlete.name}</title>
  <header>
    <h1>{@athlete.name}</h1>
    <div class="row">
      if @athlete.is_retired { <span class="badge">"Retired"</span> }
      <CrewLink crew={@athlete.crew}/>
    </div>
  </header>
  <dl class="stats">
    <div><dt>"Rating"</dt><dd>"{@athlete.rating}"</dd></div>
    <div><dt>"Highest"</dt><dd>"{@history.max() else starting_rating}"</dd></div>
    <div><dt>"Duels won"</dt><dd>"{@athlete.wins}"</dd></div>
    <div><dt>"Duels lost"</dt><dd>"{@athlete.losses}"</dd></div>
  </dl>
  if @profile.duels.is_empty() {
    <p class="empty">"No duels yet. Everyone starts at {starting_rating}."</p>
  } else {
    <section>
      <h2>"Rating, duel by duel"</h2>
      <RatingChart ratings={@history} color={@athlete.crew.color}/>
    </section>
    <section><h2>"Duels"</h2><DuelTable duels={@profile.duels.reversed()}/></section>
  }
}

view DuelTable(duels: List<PastDuel>) {
  live columns = [
    data_table.column("opponent.name", "Against"),
    data_table.column("played_at", "Match"),
    data_table.column("spot", "Spot"),
    data_table.column("change", "Result"),
    data_table.column("rating", "Rating after"),
  ]
  live table = data_table.table(duels, duel => duel.fixture_id, @columns)

  <data_table.Table table={@table} label="Duels">
    view cell(duel, field) {
      match field {
        "opponent.name" => <span class="crew-link" title={duel.opponent.crew.name}>
          <Crest crew={duel.opponent.crew}/>
          <AthleteLink id={duel.opponent.id} name={duel.opponent.name}/>
        </span>
        "played_at" => <a href="/matches/{duel.fixture_id}">{locale.moment_date(duel.played_at)}</a>
        "change" if duel.change > 0 => <span class="badge success">"Won +{duel.change}"</span>
        "change" => <span class="badge danger">"Lost −{duel.change.abs()}"</span>
        "rating" => <strong>"{duel.rating}"</strong>
        else => "{@table.cell_text(duel, field)}"
      }
    }
  </data_table.Table>
  if @table.page_count > 1 { <data_table.Footer table={@table}/> }
}
