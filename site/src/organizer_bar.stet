// What an organizer can do to a match. Anyone else gets no buttons.
import calls
import widgets/dialog
import ../../src/boards { Board }
import ../../src/scheduling
import ./match_forms { ReplanDialog }

pub view OrganizerBar(board: Board) {
  live decision = calls.deciding_on(board.summary)
  var is_editing = false

  fn call_off() {
    detail =
      "It stays on the record, but counts for nothing. A lineup that's still secret stays so."
    if await dialog.confirm(
      "Call off this match?",
      detail: detail,
      accept: "Call it off",
      is_destructive: true,
    ) {
      await Server.scheduling.call_off(@decision.seen)
    }
  }

  fn reopen() {
    detail = "It goes back to its referee with the same lineups, and doesn't count until they declare a result."
    if await dialog.confirm("Reopen this match?", detail: detail, accept: "Reopen it") {
      await Server.scheduling.reopen(@decision.seen)
    }
  }

  if board.may_rearrange or board.may_reopen {
    <section>
      <header>
        <h2>"For organizers"</h2>
        <div class="row">
          if board.may_rearrange {
            <button on.click={@is_editing = true}>"Edit match"</button>
            <button on.click={await call_off()}>"Call off"</button>
          }
          if board.may_reopen { <button on.click={await reopen()}>"Reopen"</button> }
        </div>
      </header>
    </section>
  }
  if @is_editing {
    <ReplanDialog id={board.summary.id} plan={board.plan} on.close={@is_editing = false}/>
  }
}
