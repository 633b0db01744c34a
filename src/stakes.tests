// What an organizer may do to the crews and the referee of an open match that they have a stake in.
import calls { Edit }
import tasks
import test_tabs { css }
import server/scenarios { TestClient }
import ./account { signed_in }
import ./boards { lineups_seen }
import ./helpers {
  add_crew, calling_off, Derby, play_out, promote_as_earlier_release, refusal, reopening, schedule,
  seen_by, set_up_derby, set_up_revealed_derby,
}
import ./main { play }
import ./people { invited }
import ./refereeing
import ./roles { Role }
import ./rosters

with scenarios

const needs_another =
  "You have a stake in Ravens v Wolves, 2027-03-02 09:00 UTC, so another organizer has to do that."

// Eve replaces Ann as the Ravens' captain, and Ann is given this role. Returns Eve and her id.
fn move_up(derby: Derby, role: Role = :organizer) -> (TestClient, Text) {
  (eve, eve_id) = invited("eve")
  derby.ravens.appoint(eve_id)
  signed_in("admin").send(Server.people.set_role(derby.ravens.captain_id, role))
  (eve, eve_id)
}

fn rosters_of(derby: Derby) -> List<rosters.Roster> {
  [derby.ravens.id, derby.wolves.id].map(id => signed_in("admin").send(Server.rosters.of_crew(id)))
}

test "an organizer or admin with a stake can't force a walkover, before or after a seal" {
  play(() => {
    (derby, admin, (_, cy_id)) = (set_up_derby(), signed_in("admin"), invited("cy"))
    (ravens, wolves, ann) = (derby.ravens, derby.wolves, derby.ravens.captain)
    wolves.captain.send(Server.rosters.set_retired(wolves.ids[3], true))
    is_sealed = each(true, false)
    if is_sealed { ravens.seal(derby.id, [0, 1, 2]) }
    (eve, eve_id) = move_up(derby, role: each(Role.organizer, Role.admin))
    (rosters_before, people_before) = (rosters_of(derby), admin.send(Server.people.list()))

    for crew in [ravens, wolves] {
      expect refusal(ann, crew.appointing(none)) == needs_another
      expect refusal(ann, crew.appointing(cy_id)) == needs_another
      expect refusal(ann, Server.rosters.add(crew.id, "Axl")) == needs_another
      expect refusal(ann, Server.rosters.set_retired(crew.ids[0], true)) == needs_another
    }

    expect refusal(ann, Server.rosters.set_retired(wolves.ids[3], false)) == needs_another
    for (id, name) in [(ravens.ids[0], "Ada"), (wolves.ids[0], "Bea")] {
      expect refusal(ann, Server.rosters.rename(id, Edit.of(name, "Spare"))) == needs_another
    }

    for id in [eve_id, wolves.captain_id, derby.rex_id] {
      expect refusal(ann, Server.people.set_disabled(id, true)) == needs_another
    }

    expect rosters_of(derby) == rosters_before and admin.send(Server.people.list()) == people_before
    if not is_sealed { eve.send(ravens.sealing(derby.id, [0, 1, 2])) }
    wolves.seal(derby.id, [0, 1, 2])
    expect lineups_seen(derby.rex, derby.id) == ["Ada Abe Ali", "Bea Ben Bix"]
  })
}

test "an organizer can't unseat the referee of a match that her old crew is losing" {
  play(() => {
    derby = set_up_revealed_derby()
    (wolves, ann, rex) = (derby.wolves, derby.ravens.captain, derby.rex)
    _ = move_up(derby)
    for _ in 0..3 {
      rex.send(Server.refereeing.record(seen_by(rex, derby.id), :away))
    }

    expect refusal(ann, derby.ravens.appointing(derby.rex_id)) == needs_another
    expect refusal(ann, Server.people.set_disabled(derby.rex_id, true)) == needs_another
    play_out(rex, derby.id, [])
    score = rex.send(Server.boards.show(derby.id)).summary.score
    expect score?.home == 0 and score?.away == 3

    // The match is over.
    _ = ann.send(wolves.appointing(invited("cy").1))
    ann.send(Server.rosters.set_retired(wolves.ids[0], true))
    ann.send(Server.people.set_disabled(derby.rex_id, true))
  })
}

test "a stake takes no other power away, and binds nobody else" {
  play(() => {
    (derby, admin, owls) = (set_up_derby(), signed_in("admin"), add_crew("Owls", "cy", ["Cat"]))
    (ravens, wolves, ann) = (derby.ravens, derby.wolves, derby.ravens.captain)
    (_, sue_id) = invited("sue")
    _ = schedule(wolves, owls, sue_id, 48h)
    ravens.seal(derby.id, [0, 1, 2])
    (eve, _) = move_up(derby)
    _ = eve.send(Server.rosters.add(ravens.id, "Axl"))
    wolves.captain.send(Server.rosters.set_retired(wolves.ids[2], true))

    _ = ann.send(wolves.editing(it => { it.color = :blue }))
    for id in [owls.captain_id, sue_id] { ann.send(Server.people.set_disabled(id, true)) }
    _ = ann.send(owls.appointing(invited("di").1))
    _ = ann.send(Server.rosters.add(owls.id, "Cal"))
    _ = ann.send(Server.rosters.rename(owls.ids[0], Edit.of("Cat", "Kat")))
    ann.send(Server.rosters.set_retired(owls.ids[0], true))

    admin.send(Server.rosters.set_retired(wolves.ids[0], true))
    wolves.appoint(invited("flo").1)
    admin.send(Server.people.set_disabled(derby.rex_id, true))
    ann.send(Server.people.set_disabled(derby.rex_id, false))
  })
}

test "someone who is saved as both keeps their own roster, and is bound in all the rest" {
  play(() => {
    derby = set_up_derby()
    (ravens, wolves, ann) = (derby.ravens, derby.wolves, derby.ravens.captain)
    promote_as_earlier_release(ravens.captain_id, role: each(Role.organizer, Role.admin))
    for crew in [ravens, wolves] { expect refusal(ann, crew.appointing(none)) == needs_another }
    expect refusal(ann, Server.rosters.set_retired(wolves.ids[0], true)) == needs_another
    for id in [wolves.captain_id, derby.rex_id] {
      expect refusal(ann, Server.people.set_disabled(id, true)) == needs_another
    }

    _ = ann.send(Server.rosters.add(ravens.id, "Axl"))
    _ = ann.send(Server.rosters.rename(ravens.ids[0], Edit.of("Ada", "Adah")))
    ann.send(Server.rosters.set_retired(ravens.ids[0], true))
  })
}

test "a refusal names the earliest match that binds her, which may have been reopened" {
  play(() => {
    (derby, admin) = (set_up_derby(), signed_in("admin"))
    (ravens, wolves, ann) = (derby.ravens, derby.wolves, derby.ravens.captain)
    sooner_id = schedule(wolves, ravens, none, 2h)
    _ = move_up(derby)
    _ = schedule(ravens, wolves, none, 1h)  // She had stood down by then.
    retiring = Server.rosters.set_retired(wolves.ids[0], true)
    expect refusal(ann, retiring).contains("Wolves v Ravens, 2027-03-01 11:00 UTC")

    for id in [sooner_id, derby.id] { admin.send(calling_off(id)) }
    ann.send(retiring)
    admin.send(reopening(derby.id))
    expect refusal(ann, Server.rosters.set_retired(wolves.ids[0], false)) == needs_another
  })
}

test "a captain's seal counts, even if an organizer with a stake races to stop it" {
  play(() => {
    derby = set_up_derby()
    (wolves, ann) = (derby.wolves, derby.ravens.captain)
    derby.ravens.seal(derby.id, [0])
    _ = move_up(derby)
    racers = [
      wolves.captain.new_call(wolves.sealing(derby.id, [0])),
      ann.new_call(wolves.appointing(none)),
      ann.new_call(Server.people.set_disabled(wolves.captain_id, true)),
      ann.new_call(Server.rosters.set_retired(wolves.ids[0], true)),
    ]

    replies = simulate(only: [], () => tasks.map(racers, call => call.send()))
    expect replies.map(reply => reply.status()) == [200, 403, 403, 403]
  })
}

test "the page tells an organizer with a stake which match binds her" with test_tabs {
  play(() => {
    derby = set_up_derby()
    _ = move_up(derby)
    tab = derby.ravens.captain.open_tab("/crews/{derby.wolves.id}")
    note = "Does this roster need a change? {needs_another}"
    expect tab.is_visible(note)
    for control in ["Add", "Rename Bea", "Retire Bea"] { expect not tab.is_visible(control) }
    tab.click("Edit crew")
    tab.type("Captain", "")
    tab.click("Save")
    expect tab.has_text(css("dialog form"), needs_another)
    tab.visit("/people")
    tab.click("Disable bo@example.com")
    expect tab.has_text(css("body"), needs_another)

    for (name, may_edit) in [("admin", true), ("bo", true), ("eve", false)] {
      other = signed_in(name).open_tab("/crews/{derby.wolves.id}", browser: name)
      expect other.is_visible("Retire Bea") == may_edit
      expect not other.has_text(css("main"), "need a change?")
    }
  })
}
