// The dialogs in which an organizer schedules a match or moves one.
import editing { Draft }
import router
import widgets/dialog
import ../../share/lineup { Terms }
import ../../src/crews { ListedCrew }
import ../../src/scheduling { NewFixture }
import ../../src/state { Plan }
import ./layout { Field }
import ./person_field { PersonField }

pub view NewMatchDialog(on.close) {
  live league = Server.crews.list()
  var draft = Draft<NewFixture>.blank().preset((edit new) => new.terms.set(Terms {}))

  <dialog.Dialog aria-label="Schedule a match" on.close={on.close()}>
    <h2>"Schedule a match"</h2>
    <form
      edits={edit @draft}
      key={1}
      on.submit={
        id = await Server.scheduling.add(form)
        router.push("/matches/{id}")
      }
    >
      <div class="field-pair">
        <CrewField label="Home crew" choices={@league else []} id={edit @draft.home_id}/>
        <CrewField label="Away crew" choices={@league else []} id={edit @draft.away_id}/>
      </div>
      <PlanFields plan={edit @draft.plan}/>
      <div class="field-pair">
        <Field label="Duels" type="number" value={edit @draft.terms.spots} required/>
        <Field label="Margin" type="number" value={edit @draft.terms.margin} required/>
      </div>
      <small class="muted">
        "An athlete may go below a teammate who is rated up to the margin lower. The crews, the duels and the margin can't be changed later."
      </small>
      <footer>
        <button type="button" on.click={on.close()}>"Cancel"</button>
        <button class="primary">"Schedule"</button>
      </footer>
    </form>
  </dialog.Dialog>
}

pub view ReplanDialog(id: Text, plan: Plan, on.close) {
  var draft = Draft.of(plan)

  <dialog.Dialog aria-label="Edit match" on.close={on.close()}>
    <h2>"Edit match"</h2>
    <form
      edits={edit @draft}
      key={id}
      on.submit={
        await Server.scheduling.replan(id, form)
        await on.close()
      }
    >
      <PlanFields plan={edit @draft}/>
      <footer>
        <button type="button" on.click={on.close()}>"Cancel"</button>
        <button class="primary">"Save"</button>
      </footer>
    </form>
  </dialog.Dialog>
}

view CrewField(label: Str, choices: List<ListedCrew>, edit id: Draft<Text>) {
  <div>
    <label>
      {label}
      <select value={edit @id} required>
        <option value="">"Choose…"</option>
        for crew in choices key crew.tag.id { <option value={crew.tag.id}>{crew.tag.name}</option> }
      </select>
    </label>
  </div>
}

view PlanFields(edit plan: Draft<Plan>) {
  <div class="field-pair">
    <Field label="Starts" type="datetime-local" value={edit @plan.starts_at} required/>
    <Field label="Where" value={edit @plan.venue} required/>
  </div>
  <PersonField
    label="Referee"
    hint="Anyone but the two captains. You can appoint one later."
    id={edit @plan.referee_id}
  />
}
