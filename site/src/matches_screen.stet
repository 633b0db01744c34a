// The matches to come, the results so far, and the matches that were called off.
import ../../src/account
import ../../src/fixtures { Summary }
import ./layout { Shell }
import ./match_forms { NewMatchDialog }
import ./match_list { MatchList }

// An older page of either list is shown by itself.
type Lists = all_lists | older_results | older_called_off

fn lists_for(before: Text?, called_off_before: Text?) -> Lists {
  match (before, called_off_before) {
    (none, none) => :all_lists
    (some(_), _) => :older_results
    (none, some(_)) => :older_called_off
  }
}

view MatchesScreen(before: Text? = none, called_off_before: Text? = none) at "/matches" in Shell {
  live upcoming = await Server.fixtures.upcoming()
  live results = await Server.fixtures.results(before)
  live called_off = await Server.fixtures.called_off(called_off_before)
  live is_organizer = await Server.account.is_organizer()
  live shown = lists_for(before, called_off_before)
  var is_adding = false

  <title>"Matches"</title>
  <header>
    <h1>"Matches"</h1>
    if @is_organizer {
      <button class="primary" on.click={@is_adding = true}>"Schedule a match"</button>
    }
  </header>
  if @shown == :all_lists {
    <section id="upcoming">
      <h2>"Coming up"</h2>
      <MatchList matches={@upcoming} empty="Nothing is scheduled."/>
    </section>
  }
  if @shown is :all_lists | :older_results {
    <PagedList
      id="results"
      heading="Results"
      noun="results"
      empty="No match has finished yet."
      matches={@results.items}
      latest={if @shown == :older_results { "/matches" } else { none }}
      older={if @results.next is some(next) { "/matches?before={next}" } else { none }}
    />
  }
  if @shown is :all_lists | :older_called_off {
    <PagedList
      id="called-off"
      heading="Called off"
      noun="called-off matches"
      empty="No match has been called off."
      matches={@called_off.items}
      latest={if @shown == :older_called_off { "/matches#called-off" } else { none }}
      older={
        if @called_off.next is some(next) { "/matches?called_off_before={next}" } else { none }
      }
    />
  }
  if @is_adding { <NewMatchDialog on.close={@is_adding = false}/> }
}

// `latest` leads back from an older page, and `older` on to the next one.
view PagedList(
  id: HtmlName,
  heading: Str,
  noun: Str,
  empty: Str,
  matches: List<Summary>,
  latest: Href?,
  older: Href?,
) {
  <section id={id}>
    <h2>{heading}</h2>
    <MatchList matches={matches} empty={empty}/>
    <nav class="row" aria-label="Pages of {noun}">
      if latest is some(address) { <a href={address}>"Latest {noun}"</a> }
      if older is some(address) { <a class="end" href={address}>"Older {noun}"</a> }
    </nav>
  </section>
}
