// The referee's controls. They're made for a phone that's held in one hand, beside the bar.
import calls
import icons { Icon }
import widgets/dialog
import ../../share/sides { Side }
import ../../src/boards { Board, DuelRow, RefereeJob }
import ../../src/refereeing { Progress }

pub view RefereeDesk(board: Board, job: RefereeJob) {
  <div id="desk" class="card stack desk">
    match job {
      :wait => <p>"You're the referee. You can start once both lineups are sealed."</p>
      :refused(reason) => <p>{reason}</p>
      :walkover(side) => <Walkover board={board} winner={side}/>
      :score(progress) => <Scoring board={board} progress={progress}/>
    }
  </div>
}

view Walkover(board: Board, winner: Side) {
  var now = Clock.now()
  live crews = board.summary.crews

  task keep_time {
    loop {
      await sleep(10s)
      @now = Clock.now()
    }
  }

  fn award() {
    question = "Award the match to {@crews.on(winner).name}?"
    detail = "It counts as {board.terms.spots} – 0, and moves no ratings."
    if await dialog.confirm(question, detail: detail, accept: "Award it") {
      await Server.refereeing.award_walkover(board.summary.id)
    }
  }

  <div class="row">
    <p class="grow">
      "You're the referee. If there's no lineup from {@crews.on(winner.other()).name} by the start, you can award a walkover."
    </p>
    <button disabled={@now < board.summary.starts_at} on.click={await award()}>
      "Award walkover"
    </button>
  </div>
}

view Scoring(board: Board, progress: Progress) {
  live decision = calls.deciding_on(progress)
  live next = board.duels.first_where(duel => not duel.is_decided)

  fn declare() {
    (crews, score) = (board.summary.crews, board.summary.score else return)
    detail = "{crews.home.name} {score.home}, {crews.away.name} {score.away}. The standings and ratings will follow, and only an organizer can reopen it."
    if await dialog.confirm("Declare this result?", detail: detail, accept: "Declare it") {
      await Server.refereeing.declare(@decision.seen)
    }
  }

  <div class="row">
    <h2 class="grow">
      if @next is some(duel) {
        "Duel {duel.spot} of {board.terms.spots}"
      } else {
        "All duels decided"
      }
    </h2>
    if not progress.duels.is_empty() {
      <button class="ghost" on.click={await Server.refereeing.undo(@decision.seen)}>
        <Icon name={icons.undo_2}/>"Undo duel {progress.duels.size}"
      </button>
    }
  </div>
  if @next is some(duel) {
    <NextDuel
      key={duel.spot}
      board={board}
      duel={duel}
      on.decide={await Server.refereeing.record(@decision.seen, value)}
    />
  } else {
    <button class="primary big" on.click={await declare()}>"Declare the result"</button>
  }
}

view NextDuel(board: Board, duel: DuelRow, on.decide: Side?) {
  live present = Side.all.filter(side => duel.slots.on(side).entry is not none)

  if @present.is_empty() {
    <p>"Neither crew has anyone eligible for this spot."</p>
    <button class="big" on.click={await on.decide(none)}>"Record a double forfeit"</button>
  } else {
    <div class="choices">
      for side in Side.all key side {
        crew = board.summary.crews.on(side)
        if duel.slots.on(side).entry is some(entry) {
          <div class="choice">
            <button
              class="big winner"
              style.--crew={crew.color.shade}
              on.click={await on.decide(side)}
            >
              "{entry.name} wins for {crew.name}"
              if @present.size == 1 { " by forfeit" }
            </button>
            <button
              aria-label="Not here: {entry.name}"
              on.click={await Server.refereeing.set_absent(board.summary.id, entry.id, true)}
            >
              <Icon name={icons.user_x}/>"Not here"
            </button>
          </div>
        } else {
          <p class="vacant">"Nobody from {crew.name} is eligible for this spot."</p>
        }
      }
    </div>
  }
}
