// The top of a match's screen: who, where, when and the score.
import icons { Icon }
import ../../src/boards { Board, RoundTag }
import ./names { CrewLink }
import ./match_list { StageBadge, when }

pub view Scoreboard(board: Board) {
  live summary = board.summary
  live crews = @summary.crews

  <div
    class="scoreboard dark"
    style.--home={@crews.home.color.shade}
    style.--away={@crews.away.color.shade}
  >
    <h1 class="sr-only">"{@crews.home.name} v {@crews.away.name}"</h1>
    <div class="crew"><CrewLink crew={@crews.home}/></div>
    <div class="middle">
      <StageBadge summary={@summary}/>
      <p class="score" role="status">
        if @summary.score is some(score) { "{score.home} – {score.away}" } else { "vs" }
      </p>
    </div>
    <div class="crew"><CrewLink crew={@crews.away}/></div>
    if verdict(board) is some(words) { <p class="verdict">{words}</p> }
    <ul class="facts">
      <li id="competition">
        <Icon name={icons.trophy}/>
        <Competition round={board.round}/>
      </li>
      <li><Icon name={icons.calendar}/>{when(@summary.starts_at)}</li>
      <li><Icon name={icons.map_pin}/>{@summary.venue}</li>
      <li>
        <Icon name={icons.flag}/>
        if board.referee is some(name) { "Refereed by {name}" } else { "No referee yet" }
      </li>
      <li>
        <Icon name={icons.scale}/>
        "{board.terms.spots.with_noun("duel", "duels")}, margin {board.terms.margin}"
      </li>
    </ul>
  </div>
}

view Competition(round: RoundTag?) {
  match round {
    none => "Friendly"
    some(it) if it.season.stage == :cancelled => "{it.season.name} (cancelled), round {it.number}"
    some(it) => <a href="/seasons/{it.season.id}#round-{it.number}">
      "{it.season.name}, round {it.number}"
    </a>
  }
}

fn verdict(board: Board) -> Text? {
  winner = board.summary.winner.map(side => board.summary.crews.on(side).name)
  match (board.summary.stage, winner) {
    (:declared, some(name)) => "Won by {name}"
    (:declared, none) => "A draw"
    (:walkover, some(name)) => "Awarded to {name}"
    else => none
  }
}
