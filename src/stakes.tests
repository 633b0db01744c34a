// What someone with a stake in a match may do to it, to its people and to its athletes' names.
import calls { Edit }
import tasks
import test_tabs { css }
import server/scenarios { TestClient, wait }
import ./account { signed_in }
import ./boards { lineups_seen }
import ./helpers {
  add_crew, calling_off, closing, Derby, match_ids, new_fixture, play_out,
  promote_as_earlier_release, refusal, reopening, schedule, seen_by, set_up_derby,
  set_up_four_crews, set_up_revealed_derby, set_up_small_derby, spring_cup, start_season, TestCrew,
}
import ./main { play }
import ./people { invited }
import ./refereeing
import ./roles { cannot_captain, Role }
import ./rosters
import ./scheduling
import ./state { Plan }

with scenarios

const stake_in_this = "You have a stake in this match, so another organizer has to do that."

const stake_in_derby =
  "You have a stake in Ravens v Wolves, 2027-03-02 09:00 UTC, so another organizer has to do that."

// Eve replaces Ann as the Ravens' captain, and Ann is given this role. Returns Eve and her id.
fn move_up(ravens: TestCrew, role: Role = :organizer) -> (TestClient, Text) {
  (eve, eve_id) = invited("eve")
  ravens.appoint(eve_id)
  signed_in("admin").send(Server.people.set_role(ravens.captain_id, role))
  (eve, eve_id)
}

// ## The match itself

test "a former captain may become an organizer, and keeps her stake" {
  play(() => {
    (derby, admin) = (set_up_derby(), signed_in("admin"))
    (ann, ann_id) = (derby.ravens.captain, derby.ravens.captain_id)
    derby.wolves.seal(derby.id, [0])
    derby.ravens.appoint(invited("cy").1)
    admin.send(Server.people.set_role(ann_id, :organizer))

    was = ann.send(Server.boards.show(derby.id)).plan
    moved = Edit.of(was, Plan { ..was, starts_at: was.starts_at + 1h })
    refereed = Edit.of(was, Plan { ..was, referee_id: ann_id })
    expect refusal(ann, Server.scheduling.replan(derby.id, moved)) == stake_in_this
    expect refusal(ann, calling_off(derby.id)) == stake_in_this
    expect refusal(admin, Server.scheduling.replan(derby.id, refereed))
      == "A captain can't referee their own crew's match."
    for crew in [derby.ravens, derby.wolves] {
      expect refusal(ann, crew.appointing(ann_id)) == cannot_captain
    }
  })
}

test "a captain can't get out of a match once they've seen the lineups, even as an organizer" {
  play(() => {
    (derby, admin) = (set_up_revealed_derby(), signed_in("admin"))
    ann = derby.ravens.captain
    expect refusal(ann, calling_off(derby.id)) == "Only an organizer can do that."
    expect refusal(ann, reopening(derby.id)) == "Only an organizer can do that."

    // Standing down as captain doesn't help, since she sealed the lineup.
    promote_as_earlier_release(derby.ravens.captain_id)
    derby.ravens.appoint(none)
    expect not ann.send(Server.boards.show(derby.id)).may_rearrange
    expect refusal(ann, calling_off(derby.id)) == stake_in_this
    plan = ann.send(Server.boards.show(derby.id)).plan
    sacking = Server.scheduling.replan(derby.id, Edit.of(plan, Plan { ..plan, referee_id: none }))
    expect refusal(ann, sacking) == stake_in_this
    play_out(derby.rex, derby.id, [:away, :away, :away])
    expect not ann.send(Server.boards.show(derby.id)).may_reopen
    expect refusal(ann, reopening(derby.id)) == stake_in_this
  })
}

test "an organizer who lost by walkover can't stand down as captain to reopen the match" {
  play(() => {
    (derby, admin) = (set_up_derby(), signed_in("admin"))
    ann = derby.ravens.captain
    promote_as_earlier_release(derby.ravens.captain_id)
    derby.wolves.seal(derby.id, [0])
    wait(25h)
    derby.rex.send(Server.refereeing.award_walkover(derby.id))
    _ = ann.send(derby.ravens.appointing(none))
    expect refusal(ann, reopening(derby.id)) == stake_in_this
    admin.send(reopening(derby.id))
  })
}

test "an organizer can't dodge a walkover against their crew, or hurry one for it" {
  play(() => {
    (derby, admin) = (set_up_derby(), signed_in("admin"))
    ann = derby.ravens.captain
    promote_as_earlier_release(derby.ravens.captain_id)
    expect ann.send(Server.boards.show(derby.id)).may_rearrange

    // Either she misses the start, or she seals first and wants the Wolves to miss it.
    (sealer, delay) = each((derby.wolves, 25h), (derby.ravens, 1m))
    admin.send(Server.people.set_role(derby.ravens.captain_id, :member))
    sealer.seal(derby.id, [0])
    promote_as_earlier_release(derby.ravens.captain_id)
    wait(delay)
    board = ann.send(Server.boards.show(derby.id))
    expect refusal(ann, calling_off(derby.id)) == stake_in_this and not board.may_rearrange
    was = board.plan
    for plan in [Plan { ..was, starts_at: Clock.now() + 5s }, Plan { ..was, referee_id: none }] {
      expect refusal(ann, Server.scheduling.replan(derby.id, Edit.of(was, plan))) == stake_in_this
    }

    admin.send(calling_off(derby.id))
  })
}

test "a captain who has a friend seal for them can't then referee, until the crew's next match" {
  play(() => {
    (derby, admin, (cy, cy_id)) = (set_up_derby(), signed_in("admin"), invited("cy"))
    (ravens, ann, ann_id) = (derby.ravens, derby.ravens.captain, derby.ravens.captain_id)
    promote_as_earlier_release(ravens.captain_id)
    ravens.appoint(cy_id)
    cy.send(ravens.sealing(derby.id, [0]))
    derby.wolves.seal(derby.id, [0])
    plan = ann.send(Server.boards.show(derby.id)).plan
    takeover =
      Server.scheduling.replan(derby.id, Edit.of(plan, Plan { ..plan, referee_id: ann_id }))
    expect refusal(ann, takeover) == stake_in_this
    expect refusal(admin, takeover) == "A captain can't referee their own crew's match."

    next_id = admin.send(Server.scheduling.add(new_fixture(derby.wolves, ravens, ann_id)))
    expect ann.send(Server.boards.show(next_id)).referee_job is some(:wait)
  })
}

test "a referee who is made a captain can't go on" {
  play(() => {
    derby = set_up_revealed_derby()
    seen = seen_by(derby.rex, derby.id)
    derby.wolves.appoint(derby.rex_id)
    expect refusal(derby.rex, Server.refereeing.record(seen, :away))
      == "You have a stake in this match. Ask an organizer for another referee."
  })
}

test "a stake in one of a season's matches reaches the others only for closing it" {
  play(() => {
    (four, admin) = (set_up_four_crews(), signed_in("admin"))
    season_id = start_season(spring_cup([four.ravens.id, four.wolves.id, four.owls.id], []))
    (ids, ann) = (match_ids(season_id), four.ravens.captain)
    crews = admin.send(Server.boards.show(ids[0])).summary.crews
    expect [crews.home.name, crews.away.name].sorted() == ["Owls", "Wolves"]
    four.wolves.seal(ids[0], [0, 1, 2])
    _ = move_up(four.ravens)
    ann.send(calling_off(ids[0]))
    ann.send(reopening(ids[0]))

    for id in ids { admin.send(calling_off(id)) }
    expect refusal(ann, closing(season_id))
      == "You have a stake in one of this season's matches, so another organizer has to close it."
    admin.send(closing(season_id))
  })
}

// ## The captains, rosters and referee of an open match

fn rosters_of(derby: Derby) -> List<rosters.Roster> {
  [derby.ravens.id, derby.wolves.id].map(id => signed_in("admin").send(Server.rosters.of_crew(id)))
}

test "an organizer or admin with a stake can't force a walkover, before or after a seal" {
  play(() => {
    (derby, admin, (_, cy_id)) = (set_up_derby(), signed_in("admin"), invited("cy"))
    (ravens, wolves, ann) = (derby.ravens, derby.wolves, derby.ravens.captain)
    wolves.captain.send(Server.rosters.set_retired(wolves.ids[3], true))
    is_sealed = each(true, false)
    if is_sealed { ravens.seal(derby.id, [0, 1, 2]) }
    (eve, eve_id) = move_up(derby.ravens, role: each(Role.organizer, Role.admin))
    (rosters_before, people_before) = (rosters_of(derby), admin.send(Server.people.list()))

    for crew in [ravens, wolves] {
      expect refusal(ann, crew.appointing(none)) == stake_in_derby
      expect refusal(ann, crew.appointing(cy_id)) == stake_in_derby
      expect refusal(ann, Server.rosters.add(crew.id, "Axl")) == stake_in_derby
      expect refusal(ann, Server.rosters.set_retired(crew.ids[0], true)) == stake_in_derby
    }

    expect refusal(ann, Server.rosters.set_retired(wolves.ids[3], false)) == stake_in_derby
    for (id, name) in [(ravens.ids[0], "Ada"), (wolves.ids[0], "Bea")] {
      expect refusal(ann, Server.rosters.rename(id, Edit.of(name, "Spare"))) == stake_in_derby
    }

    for id in [eve_id, wolves.captain_id, derby.rex_id] {
      expect refusal(ann, Server.people.set_disabled(id, true)) == stake_in_derby
    }

    expect rosters_of(derby) == rosters_before and admin.send(Server.people.list()) == people_before
    if not is_sealed { eve.send(ravens.sealing(derby.id, [0, 1, 2])) }
    wolves.seal(derby.id, [0, 1, 2])
    expect lineups_seen(derby.rex, derby.id) == ["Ada Abe Ali", "Bea Ben Bix"]
  })
}

test "an organizer can't unseat the referee of a match that her old crew is losing" {
  play(() => {
    derby = set_up_revealed_derby()
    (wolves, ann, rex) = (derby.wolves, derby.ravens.captain, derby.rex)
    _ = move_up(derby.ravens)
    for _ in 0..3 {
      rex.send(Server.refereeing.record(seen_by(rex, derby.id), :away))
    }

    expect refusal(ann, derby.ravens.appointing(derby.rex_id)) == stake_in_derby
    expect refusal(ann, Server.people.set_disabled(derby.rex_id, true)) == stake_in_derby
    play_out(rex, derby.id, [])
    score = rex.send(Server.boards.show(derby.id)).summary.score
    expect score?.home == 0 and score?.away == 3

    // The match is over.
    _ = ann.send(wolves.appointing(invited("cy").1))
    ann.send(Server.rosters.set_retired(wolves.ids[0], true))
    ann.send(Server.people.set_disabled(derby.rex_id, true))
  })
}

test "a stake takes no other power away, and binds nobody else" {
  play(() => {
    (derby, admin, owls) = (set_up_derby(), signed_in("admin"), add_crew("Owls", "cy", ["Cat"]))
    (ravens, wolves, ann) = (derby.ravens, derby.wolves, derby.ravens.captain)
    (_, sue_id) = invited("sue")
    _ = schedule(wolves, owls, sue_id, 48h)
    ravens.seal(derby.id, [0, 1, 2])
    (eve, _) = move_up(derby.ravens)
    _ = eve.send(Server.rosters.add(ravens.id, "Axl"))
    wolves.captain.send(Server.rosters.set_retired(wolves.ids[2], true))

    _ = ann.send(wolves.editing(it => { it.color = :blue }))
    for id in [owls.captain_id, sue_id] { ann.send(Server.people.set_disabled(id, true)) }
    _ = ann.send(owls.appointing(invited("di").1))
    _ = ann.send(Server.rosters.add(owls.id, "Cal"))
    _ = ann.send(Server.rosters.rename(owls.ids[0], Edit.of("Cat", "Kat")))
    ann.send(Server.rosters.set_retired(owls.ids[0], true))

    admin.send(Server.rosters.set_retired(wolves.ids[0], true))
    wolves.appoint(invited("flo").1)
    admin.send(Server.people.set_disabled(derby.rex_id, true))
    ann.send(Server.people.set_disabled(derby.rex_id, false))
  })
}

test "someone who is saved as both keeps their own roster, and is bound in all the rest" {
  play(() => {
    derby = set_up_derby()
    (ravens, wolves, ann) = (derby.ravens, derby.wolves, derby.ravens.captain)
    promote_as_earlier_release(ravens.captain_id, role: each(Role.organizer, Role.admin))
    for crew in [ravens, wolves] { expect refusal(ann, crew.appointing(none)) == stake_in_derby }
    expect refusal(ann, Server.rosters.set_retired(wolves.ids[0], true)) == stake_in_derby
    for id in [wolves.captain_id, derby.rex_id] {
      expect refusal(ann, Server.people.set_disabled(id, true)) == stake_in_derby
    }

    _ = ann.send(Server.rosters.add(ravens.id, "Axl"))
    _ = ann.send(Server.rosters.rename(ravens.ids[0], Edit.of("Ada", "Adah")))
    ann.send(Server.rosters.set_retired(ravens.ids[0], true))
  })
}

test "a refusal names the earliest match that binds her, which may have been reopened" {
  play(() => {
    (derby, admin) = (set_up_derby(), signed_in("admin"))
    (ravens, wolves, ann) = (derby.ravens, derby.wolves, derby.ravens.captain)
    sooner_id = schedule(wolves, ravens, none, 2h)
    _ = move_up(derby.ravens)
    _ = schedule(ravens, wolves, none, 1h)  // She had stood down by then.
    retiring = Server.rosters.set_retired(wolves.ids[0], true)
    expect refusal(ann, retiring).contains("Wolves v Ravens, 2027-03-01 11:00 UTC")

    for id in [sooner_id, derby.id] { admin.send(calling_off(id)) }
    ann.send(retiring)
    admin.send(reopening(derby.id))
    expect refusal(ann, Server.rosters.set_retired(wolves.ids[0], false)) == stake_in_derby
  })
}

test "she may call a match off before any seal, and is free of it until someone else reopens it" {
  play(() => {
    (derby, admin, (cy, cy_id)) = (set_up_small_derby(), signed_in("admin"), invited("cy"))
    (wolves, ann) = (derby.wolves, derby.ravens.captain)
    _ = move_up(derby.ravens)
    ann.send(calling_off(derby.id))
    _ = ann.send(wolves.appointing(cy_id))
    ann.send(Server.rosters.set_retired(wolves.ids[0], true))
    expect refusal(ann, reopening(derby.id)) == stake_in_this

    admin.send(reopening(derby.id))
    expect refusal(admin, reopening(derby.id)) == "This match is already open."
    expect refusal(ann, Server.rosters.set_retired(wolves.ids[0], false)) == stake_in_derby
    cy.send(wolves.sealing(derby.id, [1, 2]))
    expect lineups_seen(cy, derby.id) == ["?", "Ben Bix"]
  })
}

test "a captain's seal counts, even if an organizer with a stake races to stop it" {
  play(() => {
    derby = set_up_derby()
    (wolves, ann) = (derby.wolves, derby.ravens.captain)
    derby.ravens.seal(derby.id, [0])
    _ = move_up(derby.ravens)
    racers = [
      wolves.captain.new_call(wolves.sealing(derby.id, [0])),
      ann.new_call(wolves.appointing(none)),
      ann.new_call(Server.people.set_disabled(wolves.captain_id, true)),
      ann.new_call(Server.rosters.set_retired(wolves.ids[0], true)),
    ]

    replies = simulate(only: [], () => tasks.map(racers, call => call.send()))
    expect replies.map(reply => reply.status()) == [200, 403, 403, 403]
  })
}

test "the page tells an organizer with a stake which match binds her" with test_tabs {
  play(() => {
    derby = set_up_derby()
    _ = move_up(derby.ravens)
    tab = derby.ravens.captain.open_tab("/crews/{derby.wolves.id}")
    note = "Does this roster need a change? {stake_in_derby}"
    expect tab.is_visible(note)
    for control in ["Add", "Rename Bea", "Retire Bea"] { expect not tab.is_visible(control) }
    tab.click("Edit crew")
    tab.type("Captain", "")
    tab.click("Save")
    expect tab.has_text(css("dialog form"), stake_in_derby)
    tab.visit("/people")
    tab.click("Disable bo@example.com")
    expect tab.has_text(css("body"), stake_in_derby)

    for (name, may_edit) in [("admin", true), ("bo", true), ("eve", false)] {
      other = signed_in(name).open_tab("/crews/{derby.wolves.id}", browser: name)
      expect other.is_visible("Retire Bea") == may_edit
      expect not other.has_text(css("main"), "need a change?")
    }
  })
}

// ## The names of athletes who could be in a sealed lineup

test "a captain can't change a sealed lineup by renaming its athletes" {
  play(() => {
    derby = set_up_derby()
    (ravens, admin) = (derby.ravens, signed_in("admin"))
    ravens.seal(derby.id, [0])
    wait(1m)
    newcomer_id = ravens.captain.send(Server.rosters.add(ravens.id, "Axl"))
    expect ravens.captain.send(Server.rosters.of_crew(ravens.id)).renamable_ids == [newcomer_id]
    _ = ravens.captain.send(Server.rosters.rename(newcomer_id, Edit.of("Axl", "Axel")))

    // Abe wasn't picked, and the refusal mustn't show that.
    renaming = Server.rosters.rename(ravens.ids[1], Edit.of("Abe", "Abraham"))
    reason = "Your crew has sealed a lineup since Abe joined, so ask a neutral organizer to correct the name."
    expect refusal(ravens.captain, renaming) == reason
    promote_as_earlier_release(ravens.captain_id)
    expect refusal(ravens.captain, renaming) == reason
    expect admin.send(renaming) == "Abraham"
  })
}

test "an organizer with a stake renames nobody in either crew, even after standing down" {
  play(() => {
    (derby, admin) = (set_up_revealed_derby(), signed_in("admin"))
    (ravens, wolves, ann) = (derby.ravens, derby.wolves, derby.ravens.captain)
    play_out(derby.rex, derby.id, [:home, :home, :home])  // An open match would bar her anyway.
    promote_as_earlier_release(ravens.captain_id)
    has_stake = "You have a stake in a match that this crew has sealed for since"
    ask = "joined, so ask a neutral organizer to correct the name."
    renaming_bea = Server.rosters.rename(wolves.ids[0], Edit.of("Bea", "Spare"))
    expect refusal(ann, renaming_bea) == "{has_stake} Bea {ask}"

    ravens.appoint(none)
    expect refusal(ann, renaming_bea) == "{has_stake} Bea {ask}"
    expect refusal(ann, Server.rosters.rename(ravens.ids[0], Edit.of("Ada", "Spare")))
      == "{has_stake} Ada {ask}"
    for crew in [ravens, wolves] {
      expect ann.send(Server.rosters.of_crew(crew.id)).renamable_ids.is_empty()
      expect admin.send(Server.rosters.of_crew(crew.id)).renamable_ids.sorted() == crew.ids.sorted()
      expect derby.rex.send(Server.rosters.of_crew(crew.id)).renamable_ids.is_empty()
    }

    // She has no stake in what the Apes have sealed.
    apes = add_crew("Apes", "cy", ["Cat"])
    apes.seal(admin.send(Server.scheduling.add(new_fixture(apes, wolves, none))), [0])
    expect ann.send(Server.rosters.rename(apes.ids[0], Edit.of("Cat", "Kat"))) == "Kat"
  })
}

test "a captain can't stand down to swap the names in a lineup that an earlier captain sealed" {
  play(() => {
    (derby, (olga, olga_id)) = (set_up_revealed_derby(), invited("olga"))
    derby.ravens.appoint(olga_id)
    promote_as_earlier_release(olga_id)
    play_out(derby.rex, derby.id, [:home, :home, :home])
    _ = olga.send(derby.ravens.appointing(none))
    expect refusal(olga, Server.rosters.rename(derby.ravens.ids[0], Edit.of("Ada", "Spare")))
      .starts_with("You have a stake in a match that this crew has sealed for")
  })
}
