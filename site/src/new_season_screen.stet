// Where an organizer starts a season.
import locale
import router
import text_search
import time
import widgets/combobox
import ../../share/lineup { Terms }
import ../../share/rounds { CrewCount, max_crews, Meetings, round_count }
import ../../src/crews
import ../../src/people
import ../../src/seasons
import ./layout { Field, Shell }

view NewSeasonScreen() at "/new-season" in Shell {
  live league = await Server.crews.list()
  live everyone = await Server.people.list()
  live crew_options =
    @league.map(crew => combobox.Option { value: crew.tag.id, label: crew.tag.name })
  live referee_options = @everyone
    .filter(person => not person.is_disabled)
    .map(person => combobox.Option { value: person.id, label: "{person.name} ({person.email})" })
  var chosen_crews = List<combobox.Option>()
  var referees = List<combobox.Option>()
  var meetings = Meetings.once
  live rounds = CrewCount.of(@chosen_crews.size).map(count => round_count(count, @meetings))

  <title>"Start a season"</title>
  <h1>"Start a season"</h1>

  // allow(unchecked-edit): it only adds a season, and its defaults aren't saved values.
  <form
    class="season-form"
    on.submit={
      id = await Server.seasons.start(form)
      router.push("/seasons/{id}")
    }
  >
    <Field label="Name" name="name" required autocomplete="off"/>
    <SeveralField
      label="Crews"
      name="crew_ids"
      hint="From 2 to {max_crews}. Each match is at its home crew's park."
      options={@crew_options}
      chosen={edit @chosen_crews}
    />
    <div class="field-pair">
      <label>
        "Each pair meets"
        <select name="meetings" value={edit @meetings}>
          for choice in Meetings.all key choice { <option value={choice}>{choice.label}</option> }
        </select>
      </label>
      <Field label="Duels" name="terms.spots" type="number" value={Terms {}.spots} required/>
      <Field label="Margin" name="terms.margin" type="number" value={Terms {}.margin} required/>
    </div>
    <SeveralField
      label="Referees"
      name="referee_ids"
      hint="They take turns, with one match a round at most, and never their own crew's. You can appoint more later."
      options={@referee_options}
      chosen={edit @referees}
    />
    <RoundStarts count={@rounds else 1}/>
    <footer>
      <button type="button" on.click={router.push("/crews")}>"Cancel"</button>
      <button class="primary">"Start the season"</button>
    </footer>
  </form>
}

view SeveralField(
  label: Str,
  name: HtmlName,
  hint: Str,
  options: List<combobox.Option>,
  edit chosen: List<combobox.Option>,
) {
  var typed = ""

  <div class="several">
    <label for={name}>{label}</label>
    <combobox.MultiSelect
      id={name}
      name={name}
      chosen={@chosen}
      options={options.filter(option => text_search.contains(option.label, @typed))}
      no_options="Nothing matches."
      on.search={@typed = value}
      on.change={@chosen = value}
    />
    <small class="muted">{hint}</small>
  </div>
}

// A later round's `value` is only its default, so it follows the first until it's changed.
view RoundStarts(count: Int) {
  var first: Moment? = none

  <div class="field-pair">
    <Field label="Round 1 starts" name="starts" type="datetime-local" value={edit @first} required/>
    for round in 2..=count key round {
      <Field
        label="Round {round} starts"
        name="starts"
        type="datetime-local"
        value={weeks_after(@first, round - 1)}
        required
      />
    }
  </div>
  <small class="muted">
    "The rounds follow the first a week apart, and you can change any of them."
  </small>
}

// A week isn't always 168 hours, since the clocks may change in it.
fn weeks_after(first: Moment?, weeks: Int) -> Moment? {
  start = try first
  on_the_clock = start + try locale.utc_offset(start)
  locale.moment_at(try time.date(on_the_clock).plus_days(7 * weeks), time.time_of_day(on_the_clock))
}
