// The two lineups before the reveal: each is either awaited or sealed.
import icons { Icon }
import ../../share/sides { Side }
import ../../src/boards { Board }
import ./lineup_list { LineupList }
import ./match_list { MatchLink, when }

pub view Envelopes(board: Board) {
  <div class="two-sides">
    for side in Side.all key side { <Envelope board={board} side={side}/> }
  </div>
  <p class="muted footnote">
    if board.summary.stage == :sealing {
      "Both lineups appear here the moment that the second one is sealed."
    } else {
      "This match ended before both lineups were in, so neither was revealed."
    }
  </p>
}

view Envelope(board: Board, side: Side) {
  live crew = board.summary.crews.on(side)
  live corner = board.corners.on(side)

  <div
    id="envelope-{side.name}"
    class="envelope"
    class.sealed={@corner.seal is not none}
    class.due={board.side_to_seal == side}
    style.--crew={@crew.color.shade}
  >
    <span class="wax">
      <Icon name={if @corner.seal is none { icons.hourglass } else { icons.lock }}/>
    </span>
    <h2>{@crew.name}</h2>
    if @corner.seal is some(seal) {
      <p>"Sealed by {seal.by}"<small>{when(seal.at)}</small></p>
    } else if @corner.awaited is some(earlier) {
      <p>"Waiting for an earlier match to be over"</p>
      <MatchLink summary={earlier}/>
      if board.own_side == side {
        <a class="button" href="/matches/{board.summary.id}/lineup">"Try out an order"</a>
      }
    } else if board.side_to_seal == side {
      <p>"Your lineup is due."</p>
      <a class="button primary" href="/matches/{board.summary.id}/lineup">"Pick your lineup"</a>
    } else if board.summary.stage == :sealing {
      <p>"Waiting for their captain"</p>
      if board.own_side == side {
        <a class="button" href="/matches/{board.summary.id}/lineup">"Your lineup"</a>
      }
    } else {
      <p>"No lineup was sealed"</p>
    }
    if @corner.lineup is some(entries) {
      <div class="contents">
        <span class="badge"><Icon name={icons.eye_off}/>"Only you can see this"</span>
        <LineupList entries={entries} spots={board.terms.spots}/>
      </div>
    }
  </div>
}
