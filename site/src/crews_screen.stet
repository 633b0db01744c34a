// The league's crews.
import ../../src/account
import ../../src/crews { ListedCrew }
import ./crew_forms { EditCrewDialog, NewCrewDialog }
import ./crew_mark { CrewLink }
import ./layout { Shell }

view CrewsScreen() at "/" in Shell {
  live everyone = await Server.crews.list()
  live is_organizer = await Server.account.is_organizer()
  var is_adding = false

  <header>
    <h1>"Crews"</h1>
    if @is_organizer {
      <button class="primary" on.click={@is_adding = true}>"New crew"</button>
    }
  </header>
  <ul class="list">
    for crew in @everyone key crew.tag.id {
      <li><CrewLink crew={crew.tag}/><small>{crew.captain else "No captain yet"}</small></li>
    }
  </ul>
  if @is_adding { <NewCrewDialog on.close={@is_adding = false}/> }
}
