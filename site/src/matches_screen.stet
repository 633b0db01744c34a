// The matches to come, and the results so far.
import ../../src/account
import ../../src/fixtures
import ./layout { Shell }
import ./match_forms { NewMatchDialog }
import ./match_list { MatchList }

view MatchesScreen(before: Text? = none) at "/matches" in Shell {
  live upcoming = await Server.fixtures.upcoming()
  live results = await Server.fixtures.results(before)
  live is_organizer = await Server.account.is_organizer()
  var is_adding = false

  <title>"Matches"</title>
  <header>
    <h1>"Matches"</h1>
    if @is_organizer {
      <button class="primary" on.click={@is_adding = true}>"Schedule a match"</button>
    }
  </header>
  if before is none {
    <section id="upcoming">
      <h2>"Coming up"</h2>
      <MatchList matches={@upcoming} empty="Nothing is scheduled."/>
    </section>
  }
  <section id="results">
    <h2>"Results"</h2>
    <MatchList matches={@results.items} empty="No match has finished yet."/>
    <nav class="row" aria-label="Pages of results">
      if before is not none { <a href="/matches">"Latest results"</a> }
      if @results.next is some(next) {
        <a class="end" href="/matches?before={next}">"Older results"</a>
      }
    </nav>
  </section>
  if @is_adding { <NewMatchDialog on.close={@is_adding = false}/> }
}
