// The duels of a revealed match, from the top spot down.
import icons { Icon }
import ../../share/sides { Side }
import ../../src/boards { Board, DuelRow }
import ./names { AthleteLink }

pub view Ladder(board: Board) {
  live next_spot = board.duels.first_where(duel => not duel.is_decided)?.spot

  <ol aria-label="Duels">
    for duel in board.duels {
      is_next = board.summary.stage == :revealed and @next_spot == duel.spot
      <li class="duel" aria-current={if is_next { "step" }} style.--turn="{duel.spot}">
        <Contender board={board} duel={duel} side={:home}/>
        <span class="spot">
          "{duel.spot}" if is_next { <small>"Next"</small> }
        </span>
        <Contender board={board} duel={duel} side={:away}/>
      </li>
    }
  </ol>
}

view Contender(board: Board, duel: DuelRow, side: Side) {
  live slot = duel.slots.on(side)
  live has_won = duel.winner == side

  <div
    class="contender {side.name}"
    class.won={@has_won}
    class.lost={duel.is_decided and not @has_won}
    style.--crew={board.summary.crews.on(side).color.shade}
  >
    <div class="who">
      if @slot.entry is some(entry) {
        <strong><AthleteLink id={entry.id} name={entry.name}/></strong>
        <small>
          "{entry.rating}"
          if @slot.replaces is some(starter) { " · in for {starter}" }
        </small>
      } else {
        <em>
          if duel.is_decided { "Forfeited" } else { "Nobody" }
        </em>
        <small>
          if @slot.replaces is some(starter) {
            "No eligible reserve for {starter}"
          } else {
            "Left empty"
          }
        </small>
      }
    </div>
    <div class="outcome">
      if @has_won { <span><Icon name={icons.check}/>"Won"</span> }
      if duel.points is some(points) {
        <small>
          if @has_won { "+{points}" } else { "−{points}" }
        </small>
      }
    </div>
  </div>
}
