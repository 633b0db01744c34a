import tasks
import test_tabs { css }
import server/scenarios { becomes_true, wait }
import ./account { signed_in }
import ./fixtures { Stage }
import ./helpers {
  add_crew, add_wolves, Derby, refusal, schedule, set_up_derby, set_up_small_derby,
}
import ./main { play }
import ./rosters

with scenarios

fn stage(derby: Derby) -> Stage { derby.rex.send(Server.fixtures.upcoming())[0].stage }

const already_sealed = "Your crew's lineup is already sealed, and can't be changed."

test "the second seal reveals the match, and neither captain can seal again" {
  play(() => {
    derby = set_up_derby()
    (ravens, wolves) = (derby.ravens, derby.wolves)
    ravens.seal(derby.id, [0, 1, 2])
    expect stage(derby) == :sealing
    expect refusal(ravens.captain, ravens.sealing(derby.id, [2, 1, 0])) == already_sealed
    wolves.seal(derby.id, [0, 1, 2])
    expect stage(derby) == :revealed
    expect refusal(ravens.captain, ravens.sealing(derby.id, [2, 1, 0])) == already_sealed
    expect refusal(wolves.captain, wolves.sealing(derby.id, [2, 1, 0])) == already_sealed
  })
}

test "a lineup has only the crew's active athletes, once each, and a refusal doesn't seal it" {
  play(() => {
    derby = set_up_derby()
    (ravens, ann) = (derby.ravens, derby.ravens.captain)
    expect refusal(ann, ravens.sealing(derby.id, [])) == "Pick at least one athlete."
    expect refusal(ann, ravens.sealing(derby.id, [0, 1, 0])) == "Ada is in the lineup twice."
    expect refusal(ann, ravens.sealing(derby.id, [0, 1, 2, 3, 1])) == "Abe is in the lineup twice."
    expect refusal(ann, derby.wolves.sealing(derby.id, [0]))
      == "You can only pick from your own roster."
    expect refusal(ann, Server.lineups.seal(derby.id, ["nobody"])) == "There's no such athlete."
    ann.send(Server.rosters.set_retired(ravens.ids[4], true))
    expect refusal(ann, ravens.sealing(derby.id, [4])) == "Art has retired, and can't be picked."
    ravens.seal(derby.id, [0, 1, 2, 3])
  })
}

test "neither the referee nor an admin can seal for a crew" {
  play(() => {
    derby = set_up_derby()
    for outsider in [derby.rex, signed_in("admin")] {
      expect refusal(outsider, derby.ravens.sealing(derby.id, [0]))
        == "Only the two crews' captains can seal a lineup."
      expect refusal(outsider, Server.lineups.choices(derby.id))
        == "Only the two crews' captains can pick a lineup."
    }
  })
}

test "when both captains seal from two devices at once, one lineup of each is kept" {
  play(() => {
    derby = set_up_derby()
    crews = [derby.ravens, derby.wolves, derby.ravens, derby.wolves]
    replies = simulate(only: [], () => {
      tasks.map_index(4, i => crews[i].captain.post_call(crews[i].sealing(derby.id, [i])))
    })

    is_kept = replies.map(reply => reply.status() == 200)
    expect is_kept[0] != is_kept[2] and is_kept[1] != is_kept[3]
    expect stage(derby) == :revealed
  })
}

// ## Through the page

test "a captain reorders the suggestion, swaps a reserve, and seals what they see" with test_tabs {
  play(() => {
    derby = set_up_derby()
    tab = derby.ravens.captain.open_tab("/matches/{derby.id}")
    tab.click("Pick your lineup")
    expect tab.texts(css(".pick strong")) == ["Abe", "Ada", "Ali", "Amy", "Art"]
    expect tab.texts(css("#rivals li div")) == ["Bea", "Ben", "Bix", "Bud"]
    for name in ["Abe", "Amy", "Art"] { tab.click("Leave out {name}") }
    expect tab.is_visible("You'll forfeit 1 duel at the bottom of the order.")
    for name in ["Art", "Abe"] { tab.click("Pick {name}") }
    expect tab.texts(css("#left-out li div")) == ["Amy"]

    tab.press_in("Move Ada", "space")
    for key in ["arrowdown", "space"] { tab.press(key) }
    tab.click("Back to the match")
    tab.click("Pick your lineup")
    expect tab.texts(css(".pick strong")) == ["Ali", "Ada", "Art", "Abe"]
    expect tab.texts(css(".pick .place")) == ["1", "2", "3", "R1"]

    tab.click("Seal lineup")
    tab.click("Seal it")
    expect tab.texts(css("#envelope-home .name")) == ["Ali", "Ada", "Art", "Abe"]
    tab.visit("/matches/{derby.id}/lineup")
    expect tab.is_visible(already_sealed) and not tab.is_visible("Seal lineup")
  })
}

test "a draft is gone after a reload" with test_tabs {
  play(() => {
    derby = set_up_small_derby()
    tab = derby.ravens.captain.open_tab("/matches/{derby.id}/lineup")
    tab.click("Leave out Abe")
    expect tab.texts(css(".pick strong")) == ["Ada", "Ali"]
    tab.reload()
    expect tab.texts(css(".pick strong")) == ["Abe", "Ada", "Ali"]
  })
}

test "a captain who has no athletes is sent to their roster" with test_tabs {
  play(() => {
    owls = add_crew("Owls", "cy", [])
    tab = owls.captain.open_tab("/matches/{schedule(add_wolves(), owls, none, 24h)}/lineup")
    expect tab.has_text(css("main"), "You have nobody to pick yet.")
    expect not tab.is_visible("Seal lineup")
    tab.click("Add athletes to your roster")
    expect tab.address() == "/crews/{owls.id}"
  })
}

test "an open lineup screen follows a retirement and the other captain's seal" with test_tabs {
  play(() => {
    derby = set_up_derby()
    tab = derby.ravens.captain.open_tab("/matches/{derby.id}/lineup")
    tab.click("Leave out Art")
    expect tab.has_text(css("#rivals"), "They haven't sealed yet.")
    derby.ravens.captain.send(Server.rosters.set_retired(derby.ravens.ids[0], true))
    derby.wolves.seal(derby.id, [0])
    expect becomes_true(15s, () => tab.has_text(css("#rivals"), "Their lineup is sealed."))
    expect tab.texts(css(".pick strong")) == ["Abe", "Ali", "Amy"]
    expect tab.texts(css("#left-out li div")) == ["Art"]
    expect tab.texts(css("#rivals li div")) == ["Bea", "Ben", "Bix", "Bud"]
  })
}

test "a seal whose reply is lost isn't reported as a failure" with test_tabs {
  play(() => {
    derby = set_up_derby()
    tab = derby.ravens.captain.open_tab("/matches/{derby.id}/lineup")
    tab.click("Seal lineup")
    tab.set_network(each(:lost_request(1), :lost_reply(1)))
    tab.click("Seal it")
    expect becomes_true(40s, () => tab.is_visible("Only you can see this"))
    expect not tab.has_text(css("body"), already_sealed)
  })
}
