// The first screen: what's waiting for this person, and then the league at a glance.
import icons { Icon }
import ../../src/account
import ../../src/agenda { Duty, Job }
import ../../src/athletes { Ranked }
import ../../src/fixtures
import ../../src/season_boards { Table }
import ./layout { Shell }
import ./match_list { match_title, MatchList }
import ./names { AthleteLink, Crest, CrewLink }

const duties_shown = 5
const matches_shown = 4
const leaders_shown = 5

view HomeScreen() at "/" in Shell {
  live mine = await Server.agenda.mine()
  live upcoming = await Server.fixtures.upcoming()
  live results = await Server.fixtures.results(none)
  live table = await Server.season_boards.table_for(:current)
  live ranking = await Server.athletes.ranking()
  live is_organizer = await Server.account.is_organizer()

  <header>
    <h1>"The league"</h1>
    if @mine.crew is some(crew) {
      <a class="button" href="/crews/{crew.id}"><Crest crew={crew}/>"Your roster"</a>
    }
  </header>
  if not @mine.duties.is_empty() { <Duties duties={@mine.duties}/> }
  if @table.lines.is_empty() {
    <NewLeague is_organizer={@is_organizer}/>
  } else {
    <div class="columns">
      <div class="stack wide groups">
        <Group title="Coming up" more="All matches" href="/matches">
          <MatchList matches={first(@upcoming, matches_shown)} empty="Nothing is scheduled."/>
        </Group>
        <Group title="Latest results" more="All results" href="/matches#results">
          <MatchList
            matches={first(@results.items, matches_shown)}
            empty="No match has finished yet."
          />
        </Group>
      </div>
      <div class="stack groups">
        <TopCrews table={@table}/>
        <TopAthletes ranking={first(@ranking, leaders_shown)}/>
      </div>
    </div>
  }
}

fn first<T: Copy + Owned>(items: [T], count: Size) -> List<T> { items[..min(count, items.size)] }

table wording(job: Job) -> (Str, Str) {
  :seal             => ("Your lineup is due", "Pick your lineup")
  :referee          => ("You're the referee", "Open the match")
  :appoint_referee  => ("This match needs a referee", "Appoint one")
  :move_or_call_off => ("This match started with no lineups", "Move it or call it off")
}

view Duties(duties: List<Duty>) {
  var is_showing_all = false
  live shown = first(duties, if @is_showing_all { duties.size } else { duties_shown })

  <div class="agenda">
    if duties.size > duties_shown {
      <div class="row">
        <strong>"{duties.size.with_commas()} duties are waiting for you"</strong>
        <button class="small end" on.click={@is_showing_all = not @is_showing_all}>
          if @is_showing_all { "Show fewer" } else { "Show all" }
        </button>
      </div>
    }
    <ul class="duties" aria-label="Waiting for you">
      for duty in @shown key (duty.summary.id, duty.job) { <DutyRow duty={duty}/> }
    </ul>
  </div>
}

view DutyRow(duty: Duty) {
  summary = duty.summary
  (heading, button) = wording(duty.job)
  address: Href = if duty.job == :seal {
    "/matches/{summary.id}/lineup"
  } else {
    "/matches/{summary.id}"
  }

  <li>
    <Icon name={if duty.job == :seal { icons.mail } else { icons.flag }}/>
    <div>
      <strong>{heading}</strong>
      <small>{match_title(summary)}</small>
    </div>
    <a class="button" class.primary={duty.job == :seal} href={address}>{button}</a>
  </li>
}

view NewLeague(is_organizer: Bool) {
  <div class="empty">
    <h2>"The bars are empty"</h2>
    if is_organizer {
      <p>
        "Invite the captains and a referee, add their crews, and then schedule the first match."
      </p>
      <div class="row">
        <a class="button" href="/people">"Invite people"</a>
        <a class="button primary" href="/crews">"Add the crews"</a>
      </div>
    } else {
      <p>
        "There are no crews yet. If you lead one, ask an organizer to add it and make you its captain."
      </p>
    }
  </div>
}

view Group(title: Str, more: Str, href: Href, children: view()) {
  <section aria-label={title}>
    <header><h2>{title}</h2><a href={href}>{more}</a></header>
    children()
  </section>
}

view TopCrews(table: Table) {
  <Group title="Top crews" more="Full table" href="/crews">
    <p id="leaders-of" class="muted">
      if table.season is some(season) {
        <a href="/seasons/{season.id}">{season.name}</a>
      } else {
        "All time"
      }
    </p>
    <ol class="list leaders">
      for line in first(table.lines, leaders_shown) key line.crew.id {
        <li>
          <span class="rank">"{line.rank}"</span>
          <div><CrewLink crew={line.crew}/></div>
          <strong class="number">{line.points.with_noun("pt", "pts")}</strong>
        </li>
      }
    </ol>
  </Group>
}

view TopAthletes(ranking: List<Ranked>) {
  <Group title="Strongest" more="All ratings" href="/athletes">
    if ranking.is_empty() { <p class="empty">"No athletes yet."</p> }
    <ol class="list leaders">
      for row in ranking key row.athlete.id {
        <li>
          <span class="rank">"{row.rank}"</span>
          <div>
            <AthleteLink id={row.athlete.id} name={row.athlete.name}/>
            <small>{row.athlete.crew.name}</small>
          </div>
          <strong class="number">"{row.athlete.rating}"</strong>
        </li>
      }
    </ol>
  </Group>
}
