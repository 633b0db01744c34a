import tasks
import test_tabs { css }
import server/scenarios { becomes_true, wait }
import ../share/lineup { Terms }
import ./account { signed_in }
import ./agenda
import ./boards { lineups_seen }
import ./helpers {
  add_crew, calling_off, move_to, new_fixture, play_out, refusal, reopening, schedule, set_up_derby,
  set_up_revealed_derby, TestCrew,
}
import ./main { play }
import ./refereeing
import ./scheduling

with scenarios

const after_derby =
  "You can't seal until your crew's earlier match is over: Ravens v Wolves, 2027-03-02 09:00 UTC."

fn lineups_due(crew: TestCrew) -> List<Text> {
  duties = crew.captain.send(Server.agenda.mine()).duties
  duties.filter(duty => duty.job == :seal).map(duty => duty.summary.id)
}

test "a captain can't seal ahead, while everyone is still at 1000" {
  play(() => {
    (derby, admin) = (set_up_derby(), signed_in("admin"))
    (ravens, ann, owls) = (derby.ravens, derby.ravens.captain, add_crew("Owls", "cy", ["Cat"]))
    second = schedule(ravens, owls, derby.rex_id, 168h)
    third = schedule(derby.wolves, ravens, derby.rex_id, 336h)
    expect lineups_due(ravens) == [derby.id]
    for id in [second, third] {
      expect refusal(ann, ravens.sealing(id, [1, 0])) == after_derby
    }

    owls.seal(second, [0])

    for crew in [ravens, derby.wolves] { crew.seal(derby.id, [0, 1, 2]) }
    expect lineups_due(ravens) == []
    play_out(derby.rex, derby.id, [:home, :away, :home])
    expect lineups_due(ravens) == [second]
    ravens.seal(second, [0])
    expect refusal(ann, ravens.sealing(third, [0]))
      .ends_with("Ravens v Owls, 2027-03-08 09:00 UTC.")
    admin.send(calling_off(second))
    ravens.seal(third, [0])
  })
}

test "a strong athlete can't be hidden while their result is reopened" {
  play(() => {
    (derby, admin) = (set_up_revealed_derby(), signed_in("admin"))
    (ravens, ann) = (derby.ravens, derby.ravens.captain)
    play_out(derby.rex, derby.id, [:home, :away, :home])
    id = schedule(derby.wolves, ravens, derby.rex_id, 168h, terms: Terms { spots: 3, margin: 10 })

    admin.send(reopening(derby.id))
    for order in [[1, 0], [0, 1]] {
      expect refusal(ann, ravens.sealing(id, order)) == after_derby
    }

    play_out(derby.rex, derby.id, [])
    expect refusal(ann, ravens.sealing(id, [1, 0]))
      == "Ada can't go below Abe, who is rated 40 lower. The margin is 10."
    ravens.seal(id, [0, 1])
  })
}

test "matches that start together go by their scheduling, and a lineup outlasts a move" {
  play(() => {
    (derby, admin) = (set_up_derby(), signed_in("admin"))
    (ravens, ann, bo) = (derby.ravens, derby.ravens.captain, derby.wolves.captain)
    var wanted = new_fixture(ravens, add_crew("Owls", "cy", []), derby.rex_id)
    wanted.plan = admin.send(Server.boards.show(derby.id)).plan
    second = admin.send(Server.scheduling.add(wanted))
    expect refusal(ann, ravens.sealing(second, [0])) == after_derby
    ravens.seal(derby.id, [1, 0])

    move_to(admin, derby.id, wanted.plan.starts_at + 24h)
    expect lineups_seen(ann, derby.id) == ["Abe Ada", "?"]
    for other in [bo, derby.rex, admin] { expect lineups_seen(other, derby.id) == ["?", "?"] }
    ravens.seal(second, [0])
    derby.wolves.seal(derby.id, [0, 1, 2])
    expect lineups_seen(bo, derby.id) == ["Abe Ada", "Bea Ben Bix"]
    play_out(derby.rex, derby.id, [:home, :home, :away])
  })
}

test "no walkover is awarded against a crew until its wait ends" {
  play(() => {
    (derby, admin, owls) = (set_up_derby(), signed_in("admin"), add_crew("Owls", "cy", ["Cat"]))
    id = schedule(derby.ravens, owls, derby.rex_id, 25h)
    owls.seal(id, [0])
    wait(25h + 5m)
    awarding = Server.refereeing.award_walkover(id)
    expect derby.rex.send(Server.boards.show(id)).referee_job is some(:wait)
    expect refusal(derby.rex, awarding)
      == "The other crew can't seal until its earlier match is over: Ravens v Wolves, 2027-03-02 09:00 UTC."

    admin.send(calling_off(derby.id))
    expect derby.rex.send(Server.boards.show(id)).referee_job is some(:walkover(:away))
    if each(true, false) { derby.ravens.seal(id, [0]) } else { derby.rex.send(awarding) }
  })
}

test "a hidden athlete is refused even if the seal races the reopening of their result" {
  play(() => {
    (derby, admin) = (set_up_revealed_derby(), signed_in("admin"))
    play_out(derby.rex, derby.id, [:home, :away, :home])
    id = schedule(derby.wolves, derby.ravens, derby.rex_id, 168h)
    racers = [
      (derby.ravens.captain, derby.ravens.sealing(id, [1, 0])),
      (admin, reopening(derby.id)),
    ]

    replies = simulate(only: [], () => tasks.map(racers, ((who, call)) => who.post_call(call)))
    expect replies.map(reply => reply.status()) == [400, 200]
  })
}

// ## Through the page

const derby_link = "Ravens v Wolves · Mar 2, 2027, 9:00 AM"

test "the match page tells everyone which match a crew is waiting for" with test_tabs {
  play(() => {
    (derby, admin, owls) = (set_up_derby(), signed_in("admin"), add_crew("Owls", "cy", ["Cat"]))
    _ = schedule(derby.wolves, derby.ravens, none, 24h + 30m)
    id = schedule(derby.ravens, owls, derby.rex_id, 25h)
    owls.seal(id, [0])

    // The Owls now have an earlier match too, but they've sealed.
    _ = schedule(derby.wolves, owls, none, 24h + 45m)
    wait(25h + 5m)
    tab = each(derby.rex, derby.wolves.captain).open_tab("/matches/{id}")
    expect tab.has_text(css("#envelope-home"), "Waiting for an earlier match to be over")
    expect tab.texts(css(".envelope a")) == [derby_link] and not tab.is_visible("Award walkover")
    tab.click(derby_link)
    expect tab.address() == "/matches/{derby.id}"
      and tab.count(css(".envelope a:not(.button)")) == 0

    admin.send(calling_off(id))
    tab.visit("/matches/{id}")
    expect tab.is_visible("No lineup was sealed") and not tab.is_visible(derby_link)
  })
}

test "a waiting captain tries out an order, and seals it when the wait ends" with test_tabs {
  play(() => {
    (derby, admin) = (set_up_derby(), signed_in("admin"))
    id = schedule(derby.wolves, derby.ravens, derby.rex_id, 168h)
    tab = derby.ravens.captain.open_tab("/matches/{id}")
    expect not tab.is_visible("Your lineup is due.")
    tab.click("Try out an order")
    expect tab.texts(css("#waiting a")) == [derby_link]
    expect tab.attribute(css("#waiting a"), "href") == "/matches/{derby.id}"
    tab.click("Leave out Ada")
    expect tab.is_visible("This order is within the margin.") and tab.is_disabled("Seal lineup")

    admin.send(calling_off(derby.id))
    expect becomes_true(15s, () => tab.count(css("#waiting")) == 0)
    tab.click("Seal lineup")
    tab.click("Seal it")
    expect tab.texts(css("#envelope-away .name")) == ["Abe", "Ali", "Amy", "Art"]
  })
}
