// Matches as cards, each of which opens its match.
import icons { Icon }
import locale
import ../../share/sides { Side }
import ../../src/fixtures { Summary }
import ./names { Crest }

pub view MatchList(matches: List<Summary>, empty: Str) {
  if matches.is_empty() {
    <p class="empty">{empty}</p>
  } else {
    <ul class="matches">
      for summary in matches { <li><MatchCard summary={summary}/></li> }
    </ul>
  }
}

view MatchCard(summary: Summary) {
  <a class="card match" href="/matches/{summary.id}">
    <div class="about">
      <span>{when(summary.starts_at)}</span>
      <StageBadge summary={summary}/>
    </div>
    for side in Side.all key side {
      crew = summary.crews.on(side)
      <div class="side" class.beaten={summary.winner == side.other()}>
        <Crest crew={crew}/>
        <strong>{crew.name}</strong>
        if summary.score is some(score) {
          <b class="score">"{score.on(side)}"</b>
        } else if summary.is_sealed.on(side) {
          <small class="seal"><Icon name={icons.lock}/>"Sealed"</small>
        }
      </div>
    }
    <div class="about"><span><Icon name={icons.map_pin}/>{summary.venue}</span></div>
  </a>
}

pub view MatchLink(summary: Summary) {
  <a href="/matches/{summary.id}">{match_title(summary)}</a>
}

pub fn match_title(summary: Summary) -> Text {
  "{summary.crews.home.name} v {summary.crews.away.name} · {when(summary.starts_at)}"
}

pub view StageBadge(summary: Summary) {
  match summary.stage {
    :sealing if summary.is_lineup_due => <span class="badge">"Lineups due"</span>
    :sealing => <span class="badge">"Scheduled"</span>
    :revealed => <span class="badge primary">"Revealed"</span>
    :declared => <span class="badge success">"Final"</span>
    :walkover => <span class="badge warning">"Walkover"</span>
    :called_off => <span class="badge danger">"Called off"</span>
  }
}

pub fn when(moment: Moment) -> Text { locale.date_time(moment) }
