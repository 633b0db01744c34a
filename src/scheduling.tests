import test_tabs { css, open_blank_tab }
import server/scenarios { wait }
import ./account { sign_in_by_form, signed_in }
import ./helpers { calling_off, new_fixture, play_out, refusal, set_up_derby }
import ./main { play }
import ./fixtures

with scenarios

test "a match needs two crews, a time to come and a neutral referee" {
  play(() => {
    (derby, admin) = (set_up_derby(), signed_in("admin"))
    good = new_fixture(derby.ravens, derby.wolves, none)
    expect refusal(admin, Server.scheduling.add(NewFixture { ..good, away_id: good.home_id }))
      == "A crew can't play itself."
    expect refusal(admin, Server.scheduling.add(NewFixture { ..good, away_id: "" }))
      == "Choose a crew."

    for captain_id in [derby.ravens.captain_id, derby.wolves.captain_id] {
      biased = new_fixture(derby.ravens, derby.wolves, captain_id)
      expect refusal(admin, Server.scheduling.add(biased))
        == "A captain can't referee their own crew's match."
    }

    expect derby.ravens.captain.send(Server.scheduling.add(good)) fails e and e.kind is :forbidden
    wait(25h)
    expect refusal(admin, Server.scheduling.add(good)) == "That time has already passed."
    expect admin.send(Server.fixtures.upcoming()).size == 1
  })
}

test "a match that has started can get another referee, but not an earlier start" {
  play(() => {
    (derby, admin) = (set_up_derby(), signed_in("admin"))
    wanted = new_fixture(derby.wolves, derby.ravens, none)
    (id, plan) = (admin.send(Server.scheduling.add(wanted)), wanted.plan)
    wait(25h)
    earlier = Edit.of(plan, Plan { ..plan, starts_at: plan.starts_at - 1h })
    expect refusal(admin, Server.scheduling.replan(id, earlier)) == "That time has already passed."

    refereed = Edit.of(plan, Plan { ..plan, referee_id: derby.rex_id })
    expect derby.rex.send(Server.scheduling.replan(id, refereed)) fails e and e.kind is :forbidden
    expect admin.send(Server.scheduling.replan(id, refereed)).referee_id == derby.rex_id
  })
}

test "upcoming matches are listed soonest first" {
  play(() => {
    (derby, admin) = (set_up_derby(), signed_in("admin"))
    var sooner = new_fixture(derby.wolves, derby.ravens, none)
    sooner.plan.starts_at = Clock.now() + 1h
    id = admin.send(Server.scheduling.add(sooner))
    expect derby.rex.send(Server.fixtures.upcoming()).map(found => found.id) == [id, derby.id]
  })
}

test "an organizer schedules a match in their own time zone" with test_tabs {
  play(() => {
    (derby, admin) = (set_up_derby(), signed_in("admin"))
    tab = open_blank_tab()
    tab.set_time_zone("Europe/Berlin")
    tab.visit("/matches")
    sign_in_by_form(tab, "admin", "a-password")
    tab.click("Schedule a match")
    expect tab.value("Duels") == "5" and tab.value("Margin") == "50"
    tab.type("Home crew", "Wolves")
    tab.type("Away crew", "Ravens")
    tab.type("Where", "Beach bars")
    tab.type("Starts", "2027-02-27T18:30")
    tab.click("Schedule")
    expect tab.is_visible("That time has already passed.")
    tab.type("Starts", "2027-03-06T18:30")
    tab.click("Schedule")
    expect tab.is_visible("5 duels, margin 50") and tab.is_visible("No referee yet")

    tab.click("Matches")
    expect tab.texts(css("#upcoming .side strong")) == ["Ravens", "Wolves", "Wolves", "Ravens"]
    expect tab.has_text(css("#upcoming li:last-child"), "6:30")
    expect "{admin.send(Server.fixtures.upcoming())[1].starts_at}".starts_with("2027-03-06T17:30")
    expect not derby.rex.open_tab("/matches", browser: "rex").is_visible("Schedule a match")
  })
}

test "an organizer moves a match, calls it off and reopens it, and its secret keeps"
    with test_tabs {
  play(() => {
    derby = set_up_derby()
    derby.ravens.seal(derby.id, [0, 1, 2])
    tab = signed_in("admin").open_tab("/matches/{derby.id}")
    tab.click("Edit match")
    tab.type("Where", "Under the bridge")
    tab.click("Save")
    expect tab.is_visible("Under the bridge") and tab.is_visible("Refereed by rex")

    tab.click("Call off")
    tab.click("Call it off")
    expect tab.is_visible("Called off") and not tab.is_visible("Edit match")
    expect not tab.received_text().contains("Ada")
    expect refusal(derby.wolves.captain, derby.wolves.sealing(derby.id, [0]))
      == "This match has been called off."

    tab.click("Reopen")
    tab.click("Reopen it")
    derby.wolves.seal(derby.id, [0])
  })
}

test "a match isn't called off from a screen that missed the reveal" {
  play(() => {
    (derby, admin) = (set_up_derby(), signed_in("admin"))
    stale = calling_off(derby.id)
    for crew in [derby.ravens, derby.wolves] { crew.seal(derby.id, [0]) }
    expect admin.send(stale) fails e and e.code == "changed_elsewhere"
  })
}

test "a match is called off from a screen that missed only the end of a wait" {
  play(() => {
    (derby, admin) = (set_up_derby(), signed_in("admin"))
    _ = admin.send(Server.scheduling.add(new_fixture(derby.wolves, derby.ravens, none)))
    both = admin.send(Server.fixtures.upcoming())
    expect both.map(it => it.is_lineup_due) == [true, false]
    from_one_screen = both.map(it => calling_off(it.id))
    for call in from_one_screen { admin.send(call) }
  })
}

test "older results go on from where the latest end" with test_tabs {
  play(() => {
    (derby, admin) = (set_up_derby(), signed_in("admin"))
    for number in 1..=32 {
      var wanted = new_fixture(derby.ravens, derby.wolves, derby.rex_id)
      wanted.plan.venue = "Park {number}"
      wanted.plan.starts_at = Clock.now() + 1h
      wanted.terms.spots = 1
      id = admin.send(Server.scheduling.add(wanted))
      for crew in [derby.ravens, derby.wolves] { crew.seal(id, [0]) }
      play_out(derby.rex, id, [:home])
    }

    tab = derby.rex.open_tab("/matches")
    venues = css("#results .about:last-child")
    expect tab.texts(venues) == List.filled_by(30, i => "Park {32 - i}")
    tab.click("Older results")
    expect tab.texts(venues) == ["Park 2", "Park 1"] and not tab.is_visible("Older results")
    expect tab.texts(css("main h2")) == ["Results"]
    tab.click("Latest results")
    expect tab.texts(css("main h2")) == ["Coming up", "Results", "Called off"]
  })
}
