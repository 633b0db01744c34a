// Cancelling a season, and closing one.
import tasks
import test_tabs { css }
import server/scenarios { kill, start }
import ./account { signed_in }
import ./agenda
import ./athletes
import ./boards
import ./fixtures
import ./helpers {
  calling_off, closing, match_ids, play_out, refusal, reopening, schedule, seen_by,
  set_up_four_crews, spring_cup, start_season, table_on,
}
import ./main { play }
import ./people { id_of }
import ./refereeing
import ./season_boards
import ./seasons
import ./seasons { NewSeason }

with scenarios

const has_a_seal = "A lineup has been sealed in this season, so it can't be cancelled."

// ## Cancelling

test "a cancelled season leaves every list, and its matches are called off for good"
    with test_tabs {
  play(() => {
    (league, admin) = (set_up_four_crews(), signed_in("admin"))
    (ravens, ann) = (league.ravens, league.ravens.captain)
    id = start_season(spring_cup([ravens.id, league.wolves.id], [league.rex_id]))
    (match_id, friendly_id) = (copy match_ids(id)[0], schedule(ravens, league.owls, none, 24h * 30))
    expect refusal(ann, ravens.sealing(friendly_id, [0])).starts_with("You can't seal until")
    expect refusal(ann, Server.seasons.cancel(id)) == "Only an organizer can do that."
    expect ann.send(Server.season_boards.show(id)).endings is none

    tab = admin.open_tab("/seasons/{id}")
    tab.click("Cancel the season")
    expect admin.send(Server.season_boards.list()).size == 1
    tab.click("Yes, cancel it")
    expect tab.address() == "/crews" and tab.texts(css("option")) == ["All time"]
    expect table_on(tab).size == 4 and tab.is_visible("Start a season")
    expect ann.send(Server.fixtures.upcoming()).map(it => it.id) == [friendly_id]
    expect ann.send(Server.fixtures.of_crew(ravens.id)).map(it => it.id) == [friendly_id]
    expect ann.send(Server.fixtures.results(none)).items.is_empty()
    expect ann.send(Server.fixtures.called_off(none)).items.is_empty()
    for client in [copy admin, ann, league.wolves.captain, league.rex] {
      expect client.send(Server.agenda.mine()).duties.all(it => it.summary.id == friendly_id)
    }

    expect refusal(ann, ravens.sealing(match_id, [0])) == "This match has been called off."
    expect refusal(admin, reopening(match_id)) == "Spring Cup was cancelled, and that's final."
    tab.visit("/matches/{match_id}")
    expect tab.is_visible("Spring Cup (cancelled), round 1") and not tab.is_visible("Reopen")
    tab.visit("/seasons/{id}")
    expect tab.is_visible("Spring Cup was cancelled.")
    ravens.seal(friendly_id, [0])
  })
}

test "a cancelled season's name is free, and one seal stops the next from being cancelled"
    with test_tabs {
  play(() => {
    (league, admin) = (set_up_four_crews(), signed_in("admin"))
    wanted = spring_cup([league.ravens.id, league.wolves.id], [], :twice)
    first_id = start_season(wanted)
    admin.send(calling_off(match_ids(first_id)[1]))
    admin.send(Server.seasons.cancel(first_id))
    expect admin.send(Server.fixtures.called_off(none)).items.is_empty()

    id = start_season(wanted)
    league.wolves.seal(match_ids(id)[0], [0])
    expect refusal(admin, Server.seasons.cancel(id)) == has_a_seal
    admin.send(calling_off(match_ids(id)[0]))
    expect refusal(admin, Server.seasons.cancel(id)) == has_a_seal
    expect admin.send(Server.fixtures.called_off(none)).items.size == 1
    tab = admin.open_tab("/seasons/{id}")
    expect tab.is_disabled("Cancel the season") and tab.is_visible(has_a_seal)
  })
}

test "a cancelled season no longer keeps its referee's invitation from being withdrawn" {
  play(() => {
    (league, admin) = (set_up_four_crews(), signed_in("admin"))
    admin.send(Server.people.invite("Sue", "sue@example.com", :member))
    sue_id = id_of(admin, "sue")
    id = start_season(spring_cup(league.ids(), [sue_id]))
    match_id = copy match_ids(id)[0]
    expect refusal(admin, Server.people.withdraw(sue_id)).starts_with("They're named as")
    admin.send(Server.seasons.cancel(id))
    admin.send(Server.people.withdraw(sue_id))
    expect admin.send(Server.boards.show(match_id)).summary.stage == :called_off
    expect admin.send(Server.boards.show(match_id)).referee is none
  })
}

test "if a captain seals as the season is cancelled, just one of them succeeds" {
  play(() => {
    (league, admin) = (set_up_four_crews(), signed_in("admin"))
    id = start_season(spring_cup([league.ravens.id, league.wolves.id], []))
    (ravens, match_id) = (league.ravens, copy match_ids(id)[0])
    statuses = simulate(only: [], () => tasks.map_index(2, i => {
      if i == 0 { return admin.post_call(Server.seasons.cancel(id)).status() }
      ravens.captain.post_call(ravens.sealing(match_id, [0])).status()
    }))

    expect statuses.sorted() == [200, 400]
    expect admin.send(Server.fixtures.upcoming()).size == if statuses[0] == 200 { 0 } else { 1 }
  })
}

// ## Closing

const is_closed = "Spring Cup has been closed, and that's final."

test "a season is closed once its matches are over, by an organizer with no stake" with test_tabs {
  play(() => {
    (league, admin) = (set_up_four_crews(), signed_in("admin"))
    (ann, (_, id)) = (league.ravens.captain, league.play_spring_cup())
    owls_win_id = copy match_ids(id)[2]
    admin.send(reopening(owls_win_id))
    reason = "It can't be closed until every match is over. Still open: Owls v Ravens, 2027-03-16 09:00 UTC."
    expect refusal(admin, closing(id)) == reason
    tab = admin.open_tab("/seasons/{id}")
    expect tab.is_disabled("Close the season") and tab.is_visible(reason)
    play_out(league.rex, owls_win_id, [])

    expect refusal(ann, closing(id)) == "Only an organizer can do that."
    league.ravens.appoint(none)
    admin.send(Server.people.set_role(league.ravens.captain_id, :organizer))
    expect refusal(ann, closing(id))
      == "You have a stake in one of this season's matches, so another organizer has to close it."

    tab.reload()
    expect tab.count(css(".champions")) == 0
    tab.click("Close the season")
    expect tab.has_text(css("dialog"), "The title goes to Wolves.")
    tab.click("Yes, close it")
    expect tab.texts(css(".champions a")) == ["Wolves"] and tab.is_visible("Champions")
    expect tab.count(css("#endings")) == 0
    expect refusal(admin, closing(id)) == is_closed
      and refusal(admin, Server.seasons.cancel(id)) == is_closed
  })
}

test "a closed season stays as it was, whatever is renamed, reopened or started" with test_tabs {
  play(() => {
    (league, admin) = (set_up_four_crews(), signed_in("admin"))
    (friendly_id, id) = league.play_spring_cup()
    admin.send(closing(id))
    at_closing = admin.send(Server.season_boards.show(id))
    for match_id in match_ids(id) {
      expect refusal(admin, reopening(match_id)) == is_closed
      expect not admin.send(Server.boards.show(match_id)).may_reopen
    }

    league.wolves.rename("Hounds")
    league.wolves.appoint(none)
    tab = league.rex.open_tab("/crews")
    expect table_on(tab) == ["1 Wolves 4–2 3", "2 Ravens 3–3 3", "3 Owls 2–4 3"]
    expect tab.texts(css(".champions a")) == ["Wolves"]

    (ranking, wanted) = (admin.send(Server.athletes.ranking()), spring_cup(league.ids(), []))
    expect refusal(admin, Server.seasons.start(NewSeason { ..wanted, name: "spring  CUP" }))
      == "Another season has that name."
    next_id = start_season(NewSeason { ..wanted, name: "Summer Cup" })
    tab.reload()
    expect tab.texts(css("option")) == ["Summer Cup", "Spring Cup", "All time"]
    expect table_on(tab) == ["1 Foxes 0–0 0", "1 Hounds 0–0 0", "1 Owls 0–0 0", "1 Ravens 0–0 0"]
    expect admin.send(Server.athletes.ranking()) == ranking

    admin.send(reopening(friendly_id))
    admin.send(Server.seasons.cancel(next_id))
    kill()
    start([])
    expect admin.send(Server.season_boards.show(id)) == at_closing
    expect admin.send(Server.season_boards.table_for(:current)) == at_closing.table
  })
}

test "a league of friendlies has only all time, and then two crews share a title" with test_tabs {
  play(() => {
    (league, admin) = (set_up_four_crews(), signed_in("admin"))
    (ravens, wolves) = (league.ravens, league.wolves)
    league.win(schedule(ravens, wolves, league.rex_id, 1h), ravens, wolves, 3)
    tab = league.rex.open_tab("/")
    expect tab.texts(css("#leaders-of")) == ["All time"]
    tab.click("Standings")
    expect tab.texts(css("option")) == ["All time"] and table_on(tab)[0] == "1 Ravens 3–0 3"

    id = start_season(spring_cup([wolves.id, ravens.id], [league.rex_id], :twice))
    for match_id in match_ids(id) {
      for crew in [ravens, wolves] { crew.seal(match_id, [0, 1, 2]) }
      play_out(league.rex, match_id, [:home, :home, :away])
    }

    admin.send(closing(id))
    tab.visit("/seasons/{id}")
    expect tab.texts(css(".champions a")) == ["Ravens", "Wolves"]
      and tab.is_visible("Joint champions")
  })
}

test "if no match counted, there's no champion" with test_tabs {
  play(() => {
    (league, admin) = (set_up_four_crews(), signed_in("admin"))
    id = start_season(spring_cup(league.ids(), []))
    expect refusal(admin, closing(id)).ends_with("2027-03-02 09:00 UTC, and 5 more.")
    for match_id in match_ids(id) { admin.send(calling_off(match_id)) }
    admin.send(closing(id))
    expect league.rex.open_tab("/seasons/{id}")
      .is_visible("No match counted, so there's no champion.")
  })
}

test "a season isn't closed from a screen that missed a corrected result" {
  play(() => {
    (league, admin) = (set_up_four_crews(), signed_in("admin"))
    (_, id) = league.play_spring_cup()
    (stale, match_id) = (closing(id), copy match_ids(id)[2])
    admin.send(reopening(match_id))
    league.rex.send(Server.refereeing.undo(seen_by(league.rex, match_id)))
    play_out(league.rex, match_id, [:home])
    expect refusal(admin, stale)
      == "The table has changed since you saw it. Check it, and try again."
  })
}

test "if a match is reopened as its season is closed, just one of them succeeds" {
  play(() => {
    (league, admin) = (set_up_four_crews(), signed_in("admin"))
    (_, id) = league.play_spring_cup()
    racing = [closing(id), reopening(match_ids(id)[0])]
    statuses =
      simulate(only: [], () => tasks.map_index(2, i => admin.post_call(racing[i]).status()))
    expect statuses.sorted() == [200, 400]
    expect admin.send(Server.fixtures.upcoming()).size == if statuses[0] == 200 { 0 } else { 1 }
  })
}
