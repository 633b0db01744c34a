// The dialogs in which an organizer adds a crew or edits one.
import editing { Draft }
import router
import widgets/dialog
import ../../share/colors { Color }
import ../../src/crews { Details, ListedCrew }
import ./layout { Field }
import ./person_field { PersonField }

pub view NewCrewDialog(on.close) {
  var draft = Draft<Details>.blank()

  <dialog.Dialog aria-label="New crew" on.close={on.close()}>
    <h2>"New crew"</h2>
    <form
      edits={edit @draft}
      key={1}
      on.submit={
        id = await Server.crews.add(form)
        router.push("/crews/{id}")
      }
    >
      <CrewFields crew={edit @draft}/>
      <footer>
        <button type="button" on.click={on.close()}>"Cancel"</button>
        <button class="primary">"Add crew"</button>
      </footer>
    </form>
  </dialog.Dialog>
}

pub view EditCrewDialog(crew: ListedCrew, on.close) {
  var draft = Draft.of(crew.details)

  <dialog.Dialog aria-label="Edit {crew.tag.name}" on.close={on.close()}>
    <h2>"Edit crew"</h2>
    <form
      edits={edit @draft}
      key={crew.tag.id}
      on.submit={
        await Server.crews.update(crew.tag.id, form)
        await on.close()
      }
    >
      <CrewFields crew={edit @draft}/>
      <footer>
        <button type="button" on.click={on.close()}>"Cancel"</button>
        <button class="primary">"Save"</button>
      </footer>
    </form>
  </dialog.Dialog>
}

view CrewFields(edit crew: Draft<Details>) {
  <Field label="Name" value={edit @crew.name} required autocomplete="off"/>
  <Field label="Home park" value={edit @crew.park} required autocomplete="off"/>
  <label>
    "Color"
    <select value={edit @crew.color}>
      for color in Color.all key color { <option value={color}>{color.label}</option> }
    </select>
  </label>
  <PersonField
    label="Captain"
    hint="They keep the roster and seal the lineups, and can't be an organizer or an admin. You can appoint one later."
    id={edit @crew.captain_id}
    is_for_members={true}
  />
}
