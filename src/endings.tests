// Cancelling a season, and closing one.
import calls { Seen }
import tasks
import test_tabs { css }
import server/scenarios { TestClient }
import ./account { signed_in }
import ./agenda
import ./boards
import ./fixtures
import ./helpers {
  match_ids, refusal, schedule, set_up_four_crews, spring_cup, start_season, table_on,
}
import ./main { play }
import ./people { id_of }
import ./scheduling
import ./season_boards
import ./seasons

with scenarios

const has_a_seal = "A lineup has been sealed in this season, so it can't be cancelled."

fn summary_seen(client: TestClient, id: Str) -> Seen<fixtures.Summary> {
  Seen.of(client.send(Server.boards.show(id)).summary)
}

test "a cancelled season leaves every list, and its matches are called off for good"
    with test_tabs {
  play(() => {
    (league, admin) = (set_up_four_crews(), signed_in("admin"))
    (ravens, ann) = (league.ravens, league.ravens.captain)
    id = start_season(spring_cup([ravens.id, league.wolves.id], [league.rex_id]))
    (match_id, friendly_id) = (copy match_ids(id)[0], schedule(ravens, league.owls, none, 24h * 30))
    expect refusal(ann, ravens.sealing(friendly_id, [0])).starts_with("You can't seal until")
    expect refusal(ann, Server.seasons.cancel(id)) == "Only an organizer can do that."
    expect ann.send(Server.season_boards.show(id)).endings is none

    tab = admin.open_tab("/seasons/{id}")
    tab.click("Cancel the season")
    expect admin.send(Server.season_boards.list()).size == 1
    tab.click("Yes, cancel it")
    expect tab.address() == "/crews" and tab.texts(css("option")) == ["All time"]
    expect table_on(tab).size == 4 and tab.is_visible("Start a season")
    expect ann.send(Server.fixtures.upcoming()).map(it => it.id) == [friendly_id]
    expect ann.send(Server.fixtures.of_crew(ravens.id)).map(it => it.id) == [friendly_id]
    expect ann.send(Server.fixtures.results(none)).items.is_empty()
    for client in [copy admin, ann, league.wolves.captain, league.rex] {
      expect client.send(Server.agenda.mine()).duties.all(it => it.summary.id == friendly_id)
    }

    expect refusal(ann, ravens.sealing(match_id, [0])) == "This match has been called off."
    expect refusal(admin, Server.scheduling.reopen(summary_seen(admin, match_id)))
      == "Spring Cup was cancelled, and that's final."
    tab.visit("/matches/{match_id}")
    expect tab.is_visible("Spring Cup (cancelled), round 1") and not tab.is_visible("Reopen")
    tab.visit("/seasons/{id}")
    expect tab.is_visible("Spring Cup was cancelled.")
    ravens.seal(friendly_id, [0])
  })
}

test "a cancelled season's name is free, and one seal stops the next from being cancelled"
    with test_tabs {
  play(() => {
    (league, admin) = (set_up_four_crews(), signed_in("admin"))
    wanted = spring_cup([league.ravens.id, league.wolves.id], [], :twice)
    first_id = start_season(wanted)
    admin.send(Server.scheduling.call_off(summary_seen(admin, match_ids(first_id)[1])))
    admin.send(Server.seasons.cancel(first_id))
    expect admin.send(Server.fixtures.results(none)).items.is_empty()

    id = start_season(wanted)
    league.wolves.seal(match_ids(id)[0], [0])
    expect refusal(admin, Server.seasons.cancel(id)) == has_a_seal
    admin.send(Server.scheduling.call_off(summary_seen(admin, match_ids(id)[0])))
    expect refusal(admin, Server.seasons.cancel(id)) == has_a_seal
    expect admin.send(Server.fixtures.results(none)).items.size == 1
    tab = admin.open_tab("/seasons/{id}")
    expect tab.is_disabled("Cancel the season") and tab.is_visible(has_a_seal)
  })
}

test "a cancelled season no longer keeps its referee's invitation from being withdrawn" {
  play(() => {
    (league, admin) = (set_up_four_crews(), signed_in("admin"))
    admin.send(Server.people.invite("Sue", "sue@example.com", :member))
    sue_id = id_of(admin, "sue")
    id = start_season(spring_cup(league.ids(), [sue_id]))
    match_id = copy match_ids(id)[0]
    expect refusal(admin, Server.people.withdraw(sue_id)).starts_with("They're named as")
    admin.send(Server.seasons.cancel(id))
    admin.send(Server.people.withdraw(sue_id))
    expect admin.send(Server.boards.show(match_id)).summary.stage == :called_off
  })
}

test "if a captain seals as the season is cancelled, just one of them succeeds" {
  play(() => {
    (league, admin) = (set_up_four_crews(), signed_in("admin"))
    id = start_season(spring_cup([league.ravens.id, league.wolves.id], []))
    (ravens, match_id) = (league.ravens, copy match_ids(id)[0])
    statuses = simulate(only: [], () => tasks.map_index(2, i => {
      if i == 0 { return admin.post_call(Server.seasons.cancel(id)).status() }
      ravens.captain.post_call(ravens.sealing(match_id, [0])).status()
    }))

    expect statuses.sorted() == [200, 400]
    expect admin.send(Server.fixtures.upcoming()).size == if statuses[0] == 200 { 0 } else { 1 }
  })
}
