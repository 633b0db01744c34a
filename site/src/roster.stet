// A crew's roster, with the controls for whoever keeps it.
import editing { Draft }
import icons { Icon }
import extra/data_table
import widgets/dialog
import ../../src/athletes { RatedAthlete }
import ../../src/rosters { Roster }
import ./names { AthleteLink }
import ./layout { Field }

pub view RosterSection(roster: Roster) {
  var renaming_id: Text? = none
  live active = roster.athletes.filter(athlete => not athlete.is_retired)
  live retired = roster.athletes.filter(athlete => athlete.is_retired)

  // On a phone, roster.css hides some of these by position, so change the two together.
  live columns = [
    data_table.column("name", "Athlete", cell_class: "wrap"),
    data_table.column("rating", "Rating"),
    data_table.column("wins", "Won"),
    data_table.column("losses", "Lost"),
    data_table.actions_column("Actions", width: 120),
  ].filter(column => roster.may_edit or not column.is_actions)
  live table = data_table.table(@active, athlete => athlete.id, @columns)

  <section>
    <h2>"Roster"</h2>
    if roster.may_edit { <NewAthleteForm crew_id={roster.crew.tag.id}/> }
    if roster.refusal is some(reason) {
      <p class="muted">"Does this roster need a change? {reason}"</p>
    }
    <data_table.Table
      table={@table}
      label="Roster"
      empty="No athletes yet."
      cards={false}
      class="roster tight"
    >
      view cell(athlete, field) {
        match field {
          "actions" => <AthleteButtons
            athlete={athlete}
            may_rename={roster.renamable_ids.has(athlete.id)}
            on.rename={@renaming_id = athlete.id}
          />
          "name" => <AthleteLink id={athlete.id} name={athlete.name}/>
          "rating" => <strong>"{athlete.rating}"</strong>
          else => "{@table.cell_text(athlete, field)}"
        }
      }
    </data_table.Table>
    if @table.page_count > 1 { <data_table.Footer table={@table}/> }
    if not @retired.is_empty() {
      <Retired athletes={@retired} may_edit={roster.may_edit}/>
    }
  </section>
  if @active.first_where(athlete => @renaming_id == athlete.id) is some(athlete) {
    <RenameDialog athlete={athlete} on.close={@renaming_id = none}/>
  }
}

view NewAthleteForm(crew_id: Str) {
  <form
    class="row short-form"
    on.submit={
      _ = await Server.rosters.add(crew_id, form)
      form.reset()
    }
  >
    <div>
      <input
        name="name"
        aria-label="New athlete"
        placeholder="New athlete"
        required
        autocomplete="off"
      />
    </div>
    <button class="primary">"Add"</button>
  </form>
}

view AthleteButtons(athlete: RatedAthlete, may_rename: Bool, on.rename) {
  if may_rename {
    <button
      class="ghost icon small"
      title="Rename"
      aria-label="Rename {athlete.name}"
      on.click={on.rename()}
    >
      <Icon name={icons.pencil}/>
    </button>
  }
  <button
    class="ghost small"
    aria-label="Retire {athlete.name}"
    on.click={await Server.rosters.set_retired(athlete.id, true)}
  >
    "Retire"
  </button>
}

view Retired(athletes: List<RatedAthlete>, may_edit: Bool) {
  <h3>"Retired"</h3>
  <ul class="list retired">
    for athlete in athletes {
      <li>
        <div><AthleteLink id={athlete.id} name={athlete.name}/></div>
        if may_edit {
          <button
            class="small"
            aria-label="Bring back {athlete.name}"
            on.click={await Server.rosters.set_retired(athlete.id, false)}
          >
            "Bring back"
          </button>
        }
      </li>
    }
  </ul>
}

view RenameDialog(athlete: RatedAthlete, on.close) {
  var draft = Draft.of(athlete.name)

  <dialog.Dialog aria-label="Correct a name" on.close={on.close()}>
    <hgroup>
      <h2>"Correct a name"</h2>
      <p>
        "A captain can do this until the crew next seals a lineup. Matches that are already sealed keep the old name."
      </p>
    </hgroup>
    <form
      edits={edit @draft}
      key={athlete.id}
      on.submit={
        await Server.rosters.rename(athlete.id, form)
        await on.close()
      }
    >
      <Field label="Name" value={edit @draft} required autocomplete="off"/>
      <footer>
        <button type="button" on.click={on.close()}>"Cancel"</button>
        <button class="primary">"Save"</button>
      </footer>
    </form>
  </dialog.Dialog>
}
