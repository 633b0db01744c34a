import tasks
import test_tabs { BrowserTab, css }
import server/scenarios { becomes_true, wait }
import ./account { signed_in }
import ./boards { lineups_seen }
import ./helpers {
  calling_off, Derby, play_out, refusal, reopening, seen_by, set_up_derby, set_up_revealed_derby,
  set_up_small_derby,
}
import ./main { play }

with scenarios

const is_behind = "The scorecard has changed since you saw it. Check it, and try again."
const is_declared = "This match's result has been declared."

fn score(derby: Derby) -> (Int, Int)? {
  derby.rex.send(Server.boards.show(derby.id)).summary.score.map(it => (it.home, it.away))
}

test "only the referee records anything, and a declared result is closed to them too" {
  play(() => {
    derby = set_up_revealed_derby()
    seen = seen_by(derby.rex, derby.id)
    every_call = [
      Server.refereeing.set_absent(derby.id, derby.wolves.ids[3], true),
      Server.refereeing.record(seen, :home),
      Server.refereeing.undo(seen),
      Server.refereeing.declare(seen),
      Server.refereeing.award_walkover(derby.id),
    ]

    for other in [derby.ravens.captain, signed_in("admin")] {
      expect other.send(Server.boards.show(derby.id)).referee_job is none
      for call in every_call {
        expect refusal(other, call) == "Only this match's referee can do that."
      }
    }

    play_out(derby.rex, derby.id, [:away, :home, :away])
    for call in every_call { expect refusal(derby.rex, call) == is_declared }
    expect score(derby) == (1, 2)
  })
}

test "a referee's mistakes are explained" {
  play(() => {
    derby = set_up_revealed_derby()
    (rex, id) = (derby.rex, derby.id)
    expect refusal(rex, Server.refereeing.undo(seen_by(rex, id))) == "There's no duel to undo."
    expect refusal(rex, Server.refereeing.set_absent(id, "nobody", true))
      == "That athlete isn't in either lineup."
    expect refusal(rex, Server.refereeing.record(seen_by(rex, id), none))
      == "The winner has to be one of the athletes at this spot."

    rex.send(Server.refereeing.record(seen_by(rex, id), :home))
    expect refusal(rex, Server.refereeing.set_absent(id, derby.wolves.ids[0], true))
      == "Bea has already taken their spot."
    expect refusal(rex, Server.refereeing.declare(seen_by(rex, id)))
      == "Record every duel before you declare the result."
    for _ in 0..2 { rex.send(Server.refereeing.record(seen_by(rex, id), :home)) }
    expect refusal(rex, Server.refereeing.record(seen_by(rex, id), :home))
      == "Every duel has been decided."
  })
}

test "a referee can't find out who is in a sealed lineup by marking them absent" {
  play(() => {
    derby = set_up_derby()
    derby.ravens.seal(derby.id, [0])
    for id in derby.ravens.ids {
      expect refusal(derby.rex, Server.refereeing.set_absent(derby.id, id, true))
        == "Nothing can be recorded until both lineups are sealed."
    }
  })
}

test "a win isn't given to a reserve whom the screen didn't show" {
  play(() => {
    derby = set_up_revealed_derby()
    with_ada = seen_by(derby.rex, derby.id)
    derby.rex.send(Server.refereeing.set_absent(derby.id, derby.ravens.ids[0], true))
    expect refusal(derby.rex, Server.refereeing.record(with_ada, :home)) == is_behind
  })
}

test "three devices that record a duel at once decide one duel" {
  play(() => {
    derby = set_up_revealed_derby()
    call = Server.refereeing.record(seen_by(derby.rex, derby.id), :home)
    replies = simulate(only: [], () => tasks.map_index(3, _ => derby.rex.post_call(call)))
    expect replies.count(reply => reply.status() == 200) == 1
    expect score(derby) == (1, 0)
  })
}

test "a duel is recorded once, even if the server crashes or its disk fails" {
  play(() => {
    derby = set_up_revealed_derby()
    call = Server.refereeing.record(seen_by(derby.rex, derby.id), :away)
    same_call = derby.rex.with_header("idempotency-key", "first-duel")
    _ = simulate(() => same_call.post_call(call))
    same_call.send(call)
    expect score(derby) == (0, 1)
  })
}

test "a walkover waits for the start, and then shuts out the late captain" {
  play(() => {
    derby = set_up_derby()
    awarding = Server.refereeing.award_walkover(derby.id)
    derby.wolves.seal(derby.id, [0, 1, 2])
    wait(23h)
    expect refusal(derby.rex, awarding)
      == "The other captain has until the start to seal their lineup."
    wait(1h)
    derby.rex.send(awarding)
    expect score(derby) == (0, 3)
    expect refusal(derby.ravens.captain, derby.ravens.sealing(derby.id, [0])) == is_declared
    expect derby.rex.send(Server.boards.show(derby.id)).corners.away.lineup is none
  })
}

test "a match that's reopened after its start can be awarded at once, and keeps its secret" {
  play(() => {
    (derby, admin) = (set_up_small_derby(), signed_in("admin"))
    awarding = Server.refereeing.award_walkover(derby.id)
    derby.wolves.seal(derby.id, [0, 1, 2])
    admin.send(calling_off(derby.id))
    wait(25h)
    expect refusal(derby.rex, awarding) == "This match has been called off."
    admin.send(reopening(derby.id))
    derby.rex.send(awarding)
    expect score(derby) == (0, 3) and lineups_seen(derby.rex, derby.id) == ["?", "?"]
  })
}

test "there's no walkover if neither crew has sealed, or both have" {
  play(() => {
    derby = if each(true, false) { set_up_derby() } else { set_up_revealed_derby() }
    wait(25h)
    expect refusal(derby.rex, Server.refereeing.award_walkover(derby.id))
      == "A walkover is only for when one crew has sealed and the other hasn't."
  })
}

test "when a late lineup races a walkover, just one of them counts" {
  play(() => {
    derby = set_up_derby()
    derby.wolves.seal(derby.id, [0, 1, 2])
    wait(25h)
    racers = [
      (derby.ravens.captain, derby.ravens.sealing(derby.id, [0])),
      (derby.rex, Server.refereeing.award_walkover(derby.id)),
    ]

    replies = simulate(only: [], () => tasks.map(racers, ((who, call)) => who.post_call(call)))
    expect replies.count(reply => reply.status() == 200) == 1
    expect score(derby) == if replies[0].status() == 200 { (0, 0) } else { (0, 3) }
  })
}

// ## Through the page

fn ladder(tab: BrowserTab, side: Side) -> List<Text> {
  tab.texts(css(".duel .{side.name} .who > :first-child"))
}

test "a referee runs a match with absences and a slip, while a captain watches" with test_tabs {
  play(() => {
    derby = set_up_revealed_derby()
    tab = derby.rex.open_tab("/matches/{derby.id}", browser: "rex")
    ann = derby.ravens.captain.open_tab("/matches/{derby.id}", browser: "ann")
    expect not ann.is_visible("Ada wins for Ravens") and not ann.is_visible("Mark Ada absent")

    for name in ["Bix", "Ben", "Amy"] { tab.click("Mark {name} absent") }
    tab.click("Not here: Ada")
    expect ladder(tab, :home) == ["Art", "Abe", "Ali"]
    expect ladder(tab, :away) == ["Bea", "Bud", "Nobody"]
    tab.click("Mark Amy present")
    expect tab.texts(css(".duel .home .who small")) == ["1000 · in for Ada", "1000", "1000"]

    tab.click("Bea wins for Wolves")
    tab.click("Undo duel 1")
    tab.click("Amy wins for Ravens")
    expect not tab.is_visible("Mark Amy absent") and tab.is_visible("Duel 2 of 3")
    expect tab.texts(css(".duel[aria-current] strong")) == ["Abe", "Bud"]
    tab.click("Bud wins for Wolves")
    expect tab.is_visible("1 – 1") and tab.is_visible("No eligible reserve for Bix")
    tab.click("Ali wins for Ravens by forfeit")
    tab.click("Declare the result")
    tab.click("Declare it")

    expect becomes_true(15s, () => ann.is_visible("Won by Ravens")) and ann.is_visible("2 – 1")
    expect ladder(ann, :away) == ["Bea", "Bud", "Forfeited"]
    expect ann.texts(css(".won strong")) == ["Amy", "Bud", "Ali"]
    expect ann.texts(css(".outcome small")) == ["+20", "−20", "−20", "+20"]
    expect ann.texts(css(".absent .name")) == ["Ada", "Ben", "Bix"]
    expect tab.count(css("#desk")) == 0
  })
}

test "a spot that both crews leave empty can make a draw" with test_tabs {
  play(() => {
    derby = set_up_derby()
    for crew in [derby.ravens, derby.wolves] { crew.seal(derby.id, [0, 1]) }
    tab = derby.rex.open_tab("/matches/{derby.id}")
    for label in [
      "Ada wins for Ravens",
      "Ben wins for Wolves",
      "Record a double forfeit",
      "Declare the result",
      "Declare it",
    ] {
      tab.click(label)
    }

    expect tab.is_visible("1 – 1") and tab.is_visible("A draw")
  })
}

test "a win whose reply is lost decides one duel" with test_tabs {
  play(() => {
    derby = set_up_revealed_derby()
    tab = derby.rex.open_tab("/matches/{derby.id}")
    tab.set_network(each(:lost_request(1), :lost_reply(1), :repeat(5s)))
    tab.click("Ada wins for Ravens")
    wait(45s)
    expect score(derby) == (1, 0) and tab.is_visible("Duel 2 of 3")
  })
}

test "the walkover button comes on at the start time" with test_tabs {
  play(() => {
    derby = set_up_derby()
    derby.ravens.seal(derby.id, [0])
    wait(24h - 1m)
    tab = derby.rex.open_tab("/matches/{derby.id}")
    expect tab.is_disabled("Award walkover")
    wait(70s)
    tab.click("Award walkover")
    tab.click("Award it")
    expect tab.is_visible("Awarded to Ravens") and tab.is_visible("3 – 0")
  })
}

test "a tap on a screen that's behind is refused, and the screen catches up" with test_tabs {
  play(() => {
    derby = set_up_revealed_derby()
    tab = derby.rex.open_tab("/matches/{derby.id}")
    tab.set_network(:late_request(2s))
    tab.click("Ada wins for Ravens")
    derby.rex.send(Server.refereeing.record(seen_by(derby.rex, derby.id), :away))
    expect becomes_true(15s, () => tab.has_text(css("body"), is_behind))
    expect becomes_true(15s, () => tab.is_visible("Duel 2 of 3")) and score(derby) == (0, 1)
  })
}
