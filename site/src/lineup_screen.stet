// Where a captain puts their athletes in order, and seals the lineup.
import icons { Icon }
import router
import extra/sortable { Sortable }
import widgets/dialog
import widgets/toasts
import ../../share/lineup { find_fault, Margin, Pick, Terms, weaker_above }
import ../../src/athletes { RatedAthlete }
import ../../src/last_lineups { LastLineup }
import ../../src/lineups { Choices }
import ./layout { Shell }
import ./lineup_list { Place }
import ./match_list { MatchLink, when }

// The athletes' ids for each match, so that a captain can go and look something up. A draft is
// never sent or stored, since a phone gets passed around.
var drafts = Map<Text, List<Text>>()

const suggested_reserves = 2

view LineupScreen(id: Text) at "/matches/{id}/lineup" in Shell {
  live choices = await Server.lineups.choices(id)
  live rival = @choices.summary.crews.on(@choices.side.other())

  // While their crew is waiting, a captain may try out an order whatever else stops them sealing.
  live may_draft = @choices.refusal is none or @choices.awaited is not none

  <title>"Your lineup"</title>
  <header>
    <hgroup>
      <h1>"Your lineup"</h1>
      <p>"Against {@rival.name} · {when(@choices.summary.starts_at)}"</p>
    </hgroup>
    <a class="button" href="/matches/{id}">"Back to the match"</a>
  </header>
  if @choices.refusal is some(reason) { <p class="alert">{reason}</p> }
  if @choices.awaited is some(earlier) {
    <div id="waiting" class="alert">
      <p>
        "Your crew is waiting for " <MatchLink summary={earlier}/>
        ". You can try out an order now, and seal once your earlier matches are over. Their results may change the ratings."
      </p>
    </div>
  }
  if @may_draft {
    if @choices.own.is_empty() {
      <p class="empty">
        "You have nobody to pick yet."
        <a href="/crews/{@choices.summary.crews.on(@choices.side).id}">
          "Add athletes to your roster"
        </a>
      </p>
    } else {
      <Builder choices={@choices}/>
    }
  }
}

view Builder(choices: Choices) {
  live fixture_id = choices.summary.id
  live suggestion =
    choices.own[..min(choices.terms.spots + suggested_reserves, choices.own.size)].map(it => it.id)
  live picked = (@drafts.get(@fixture_id) else @suggestion).filter_map(
    id => choices.own.first_where(athlete => athlete.id == id)
  )
  live ids = @picked.map(athlete => athlete.id)

  fn move_athlete(move: sortable.Move<Text>) {
    var moved = copy @ids
    move.apply(edit moved, id => id)
    @drafts[@fixture_id] = moved
  }

  fn sort_by_rating() {
    @drafts[@fixture_id] = choices.own.map(it => it.id).filter(id => @ids.has(id))
  }

  fn drop(id: Str) { @drafts[@fixture_id] = @ids.filter(other => other != id) }
  fn pick(id: Text) { @drafts[@fixture_id] = @ids + [id] }

  <div class="columns">
    <section class="wide">
      <header>
        <h2>"From the top spot down"</h2>
        <button class="ghost small" on.click={sort_by_rating()}>
          <Icon name={icons.arrow_down_wide_narrow}/>"Strongest first"
        </button>
      </header>
      <OwnLastLineup last={choices.own_last} on.use={@drafts[@fixture_id] = value}/>
      <p class="muted hint">
        "Drag to reorder. Nobody, reserves included, may go below a teammate who is rated more than {choices.terms.margin} lower."
      </p>
      <Sortable
        id={athlete => athlete.id}
        items={@picked}
        name={athlete => athlete.name}
        label="Lineup"
        class="picked"
        on.move={move_athlete(value)}
      >
        view row(athlete) {
          <PickedRow
            athlete={athlete}
            picked={@picked}
            terms={choices.terms}
            on.drop={drop(athlete.id)}
          />
        }
      </Sortable>
      <SealBar choices={choices} picked={@picked}/>
    </section>
    <div class="stack aside">
      <LeftOut athletes={choices.own.filter(it => not @ids.has(it.id))} on.pick={pick(value)}/>
      <Rivals choices={choices}/>
    </div>
  </div>
}

view OwnLastLineup(last: LastLineup?, on.use: List<Text>) {
  <div id="last-lineup" class="row">
    <div>
      <Source last={last} label="Your last lineup"/>
      if last is some(found) and not found.retired_names.is_empty() {
        <p class="warning">{retirements(found.retired_names)}</p>
      }
    </div>
    if last is some(found) {
      <button class="small" on.click={on.use(found.active_ids)}>
        <Icon name={icons.history}/>"Use last lineup"
      </button>
    }
  </div>
}

view Source(last: LastLineup?, label: Str) {
  <p class="muted source">
    if last is some(found) {
      "{label}: " <MatchLink summary={found.summary}/>
    } else {
      "No earlier lineup"
    }
  </p>
}

fn retirements(names: [Text]) -> Text {
  last = names[names.size - 1]
  if names.size == 1 { return "{last} has retired, and is left out." }
  "{names[..names.size - 1].join(", ")} and {last} have retired, and are left out."
}

fn picks_of(athletes: [RatedAthlete]) -> List<Pick> {
  athletes.map(athlete => Pick { athlete_id: athlete.id, rating: athlete.rating })
}

view PickedRow(athlete: RatedAthlete, picked: List<RatedAthlete>, terms: Terms, on.drop) {
  index = picked.find_where(it => it.id == athlete.id) else return
  weaker = weaker_above(picks_of(picked), index, terms.margin)

  <div class="pick">
    <Place index={index} spots={terms.spots}/>
    <div class="who">
      <strong>{athlete.name}</strong>
      if weaker is some(above) {
        <small class="danger">"Too strong to go below {picked[above].name}"</small>
      }
    </div>
    <span class="number">"{athlete.rating}"</span>
    <button class="ghost icon small" aria-label="Leave out {athlete.name}" on.click={on.drop()}>
      <Icon name={icons.x}/>
    </button>
  </div>
}

view SealBar(choices: Choices, picked: List<RatedAthlete>) {
  live margin = choices.terms.margin
  live picks = picks_of(picked)
  live names = picked.map(athlete => Text(athlete.name))
  live fault = find_fault(@picks, @margin)
  live empty_spots = choices.terms.spots - picked.size

  fn seal() {
    (id, ids) = (choices.summary.id, picked.map(athlete => athlete.id))
    consequence = if choices.is_rival_sealed {
      "The other lineup is in, so both will be revealed at once."
    } else {
      "It stays secret until the other lineup is in."
    }

    detail = "{@names.join(", ")}. {consequence} You can't change it afterward."
    if not await dialog.confirm("Seal this lineup?", detail: detail, accept: "Seal it") { return }
    await Server.lineups.seal(id, ids)
    toasts.show("Your lineup is sealed.", kind: :success)
    router.replace("/matches/{id}")
  }

  <div class="seal-bar">
    <div role="status">
      if @fault is some(found) {
        <p class="alert danger">{found.explain(@picks, @names, @margin)}</p>
      } else if @empty_spots > 0 {
        <p class="alert warning">
          "You'll forfeit {@empty_spots.with_noun("duel", "duels")} at the bottom of the order."
        </p>
      } else {
        <p class="alert success">"This order is within the margin."</p>
      }
    </div>
    <button
      class="primary"
      disabled={@fault is not none or choices.awaited is not none}
      on.click={await seal()}
    >
      <Icon name={icons.lock}/>"Seal lineup"
    </button>
  </div>
}

view LeftOut(athletes: List<RatedAthlete>, on.pick: Text) {
  <section id="left-out">
    <h2>"Left out"</h2>
    if athletes.is_empty() { <p class="muted">"Your whole roster is in the lineup."</p> }
    <ul class="list">
      for athlete in athletes {
        <li>
          <div>{athlete.name}</div>
          <span class="number muted">"{athlete.rating}"</span>
          <button class="small" aria-label="Pick {athlete.name}" on.click={on.pick(athlete.id)}>
            "Pick"
          </button>
        </li>
      }
    </ul>
  </section>
}

view Rivals(choices: Choices) {
  <section id="rivals">
    <hgroup>
      <h2>"Who you might face"</h2>
      <p>
        if choices.is_rival_sealed { "Their lineup is sealed." } else { "They haven't sealed yet." }
        " This is their whole roster."
      </p>
    </hgroup>
    <Source last={choices.rival_last} label="Places in their last lineup"/>
    <ul class="list">
      for athlete in choices.rivals {
        <li>
          <div>{athlete.name}</div>
          if choices.rival_last is some(last) and last.sealed_ids.find(athlete.id) is some(index) {
            <Place index={index} spots={last.spots}/>
          }
          <span class="number muted">"{athlete.rating}"</span>
        </li>
      }
    </ul>
  </section>
}
