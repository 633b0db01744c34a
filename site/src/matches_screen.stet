// The matches to come, the results so far, and the matches that were called off.
import ../../src/account
import ../../src/fixtures
import ./layout { Shell }
import ./match_forms { NewMatchDialog }
import ./match_list { MatchList }

// An older page of either list is shown by itself.
view MatchesScreen(before: Text? = none, called_off_before: Text? = none) at "/matches" in Shell {
  live upcoming = await Server.fixtures.upcoming()
  live results = await Server.fixtures.results(before)
  live called_off = await Server.fixtures.called_off(called_off_before)
  live is_organizer = await Server.account.is_organizer()
  var is_adding = false

  <title>"Matches"</title>
  <header>
    <h1>"Matches"</h1>
    if @is_organizer {
      <button class="primary" on.click={@is_adding = true}>"Schedule a match"</button>
    }
  </header>
  if before is none and called_off_before is none {
    <section id="upcoming">
      <h2>"Coming up"</h2>
      <MatchList matches={@upcoming} empty="Nothing is scheduled."/>
    </section>
  }
  if before is not none or called_off_before is none {
    <section id="results">
      <h2>"Results"</h2>
      <MatchList matches={@results.items} empty="No match has finished yet."/>
      <nav class="row" aria-label="Pages of results">
        if before is not none { <a href="/matches">"Latest results"</a> }
        if @results.next is some(next) {
          <a class="end" href="/matches?before={next}">"Older results"</a>
        }
      </nav>
    </section>
  }
  if before is none {
    <section id="called-off">
      <h2>"Called off"</h2>
      <MatchList matches={@called_off.items} empty="No match has been called off."/>
      <nav class="row" aria-label="Pages of called-off matches">
        if called_off_before is not none {
          <a href="/matches#called-off">"Latest called-off matches"</a>
        }
        if @called_off.next is some(next) {
          <a class="end" href="/matches?called_off_before={next}">"Older called-off matches"</a>
        }
      </nav>
    </section>
  }
  if @is_adding { <NewMatchDialog on.close={@is_adding = false}/> }
}
