// One crew, with its roster and its matches.
import ../../src/account
import ../../src/fixtures
import ../../src/rosters
import ./crew_forms { EditCrewDialog }
import ./names { Crest }
import ./layout { Shell }
import ./match_list { MatchList }
import ./roster { RosterSection }

view CrewScreen(id: Text) at "/crews/{id}" in Shell {
  live roster = await Server.rosters.of_crew(id)
  live matches = await Server.fixtures.of_crew(id)
  live is_organizer = await Server.account.is_organizer()
  live crew = @roster.crew
  var is_editing = false

  <title>{@crew.tag.name}</title>
  <header>
    <div class="crew-heading">
      <Crest crew={@crew.tag}/>
      <hgroup>
        <h1>{@crew.tag.name}</h1>
        <p>
          "{@crew.details.park} · "
          if @crew.captain is some(name) { "Captained by {name}" } else { "No captain yet" }
        </p>
      </hgroup>
    </div>
    if @is_organizer { <button on.click={@is_editing = true}>"Edit crew"</button> }
  </header>
  <RosterSection roster={@roster}/>
  <section>
    <h2>"Matches"</h2>
    <MatchList matches={@matches} empty="This crew has no matches yet."/>
  </section>
  if @is_editing {
    <EditCrewDialog crew={@crew} on.close={@is_editing = false}/>
  }
}
