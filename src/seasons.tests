import tasks
import test_tabs { css, open_blank_tab }
import server/scenarios { TestClient, wait }
import ./account { sign_in_by_form, signed_in }
import ./agenda
import ./boards
import ./boards { Board }
import ./fixtures
import ./helpers { add_bare_crews, refusal, set_up_four_crews, spring_cup, start_season }
import ./main { play }
import ./people { invited }
import ./season_boards

with scenarios

// The page of each match that isn't over, soonest first.
fn open_boards(client: TestClient) -> List<Board> {
  client.send(Server.fixtures.upcoming()).map(it => client.send(Server.boards.show(it.id)))
}

test "four crews that meet once have six matches, each at its home crew's park" {
  play(() => {
    wanted = spring_cup(add_bare_crews(4), [])
    _ = start_season(wanted)
    boards = open_boards(signed_in("admin"))
    expect boards.map(it => it.plan.starts_at)
      == [0, 0, 1, 1, 2, 2].map(round => wanted.starts[round])
    expect boards.all(
      it => it.terms == wanted.terms and it.plan.venue == "{it.summary.crews.home.name} Park"
    )
    hosted = wanted.crew_ids.map(id => boards.count(it => it.summary.crews.home.id == id))
    expect hosted.sorted() == [1, 1, 2, 2]
  })
}

test "twenty crews that meet twice have 38 rounds, and with no referees make 380 duties"
    with test_tabs {
  play(() => {
    (id, admin) = (start_season(spring_cup(add_bare_crews(20), [], :twice)), signed_in("admin"))
    rounds = admin.send(Server.season_boards.show(id)).rounds
    expect rounds.map(it => (it.number, it.matches.size)) == List.filled_by(38, i => (i + 1, 10))
    expect rounds[19].matches.map(it => (it.crews.home, it.crews.away))
      == rounds[0].matches.map(it => (it.crews.away, it.crews.home))

    tab = admin.open_tab("/")
    expect tab.count(css(".duties li")) == 5 and tab.is_visible("380 duties are waiting for you")
  })
}

test "a season that breaks a rule is refused, and schedules nothing" {
  play(() => {
    (league, admin, (_, sue_id)) = (set_up_four_crews(), signed_in("admin"), invited("sue"))
    admin.send(Server.people.set_disabled(sue_id, true))
    (ids, good) = (league.ids(), spring_cup(league.ids(), [league.rex_id]))
    [first, second, third] = good.starts else panic("four crews have three rounds")
    cases: List<(NewSeason, Str)> = [
      (NewSeason { ..good, crew_ids: [ids[0]] }, "Choose from 2 to 20 crews."),
      (NewSeason { ..good, crew_ids: ids + add_bare_crews(17) }, "Choose from 2 to 20 crews."),
      (NewSeason { ..good, crew_ids: [ids[0], ids[1], ids[0]] }, "Choose Ravens only once."),
      (NewSeason { ..good, crew_ids: [ids[0], ids[1], "nobody"] }, "There's no such crew."),
      (
        NewSeason { ..good, starts: [Clock.now(), second, third] },
        "Round 1's start has already passed.",
      ),
      (
        NewSeason { ..good, starts: [first, second, second] },
        "Round 3 has to start later than round 2.",
      ),
      (
        NewSeason { ..good, starts: [second, first, third] },
        "Round 2 has to start later than round 1.",
      ),
      (
        NewSeason { ..good, starts: [first, second] },
        "Give a start for each round. This season has 3.",
      ),
      (
        NewSeason { ..good, starts: good.starts + [third + 1h] },
        "Give a start for each round. This season has 3.",
      ),
      (
        NewSeason { ..good, referee_ids: [league.rex_id, sue_id] },
        "Choose someone who has an active account.",
      ),
    ]

    for (wanted, reason) in cases {
      expect refusal(admin, Server.seasons.start(wanted)) == reason
    }

    expect league.ravens.captain.send(Server.seasons.start(good)) fails e and e.kind is :forbidden
    expect admin.send(Server.fixtures.upcoming()).is_empty()

    _ = start_season(good)
    expect refusal(admin, Server.seasons.start(NewSeason { ..good, name: "Summer Cup" }))
      == "Spring Cup is still running, and only one season runs at a time."
    expect admin.send(Server.fixtures.upcoming()).size == 6
  })
}

test "of two seasons that are started at once, just one is scheduled" {
  play(() => {
    (wanted, admin) = (spring_cup(add_bare_crews(3), []), signed_in("admin"))
    statuses = simulate(only: [], () => tasks.map_index(2, i => {
      admin.post_call(Server.seasons.start(NewSeason { ..wanted, name: "Cup {i}" })).status()
    }))

    expect statuses.sorted() == [200, 400] and admin.send(Server.fixtures.upcoming()).size == 3
  })
}

test "three referees get two matches each, in different rounds" {
  play(() => {
    (league, (_, sue_id), (_, tom_id)) = (set_up_four_crews(), invited("sue"), invited("tom"))
    _ = start_season(spring_cup(league.ids(), [league.rex_id, sue_id, tom_id]))
    expect open_boards(league.rex).map(it => it.referee else "")
      == ["rex", "sue", "tom", "rex", "sue", "tom"]
  })
}

test "a captain referees only the other crews' matches, and organizers are asked about the rest" {
  play(() => {
    (league, admin) = (set_up_four_crews(), signed_in("admin"))
    _ = start_season(spring_cup(league.ids(), [league.ravens.captain_id]))
    ravens_ids = admin.send(Server.fixtures.of_crew(league.ravens.id)).map(it => it.id).reversed()
    for board in open_boards(admin) {
      expect board.referee == if ravens_ids.has(board.summary.id) { none } else { "ann" }
    }

    duties = admin.send(Server.agenda.mine()).duties
    expect duties.map(it => it.summary.id) == ravens_ids
    expect duties.map(it => it.job) == [:appoint_referee, :appoint_referee, :appoint_referee]
  })
}

// ## Through the page

test "the form offers the rounds weekly by the organizer's clock, even as it changes"
    with test_tabs {
  play(() => {
    (league, tab) = (set_up_four_crews(), open_blank_tab())
    tab.set_time_zone("Europe/Berlin")
    tab.visit("/crews")
    sign_in_by_form(tab, "admin", "a-password")
    tab.click("Start a season")
    tab.type("Name", "Spring Cup")
    tab.type("Round 1 starts", "2027-03-20T10:00")
    for name in ["Ravens", "Wolves", "Owls", "Foxes"] {
      tab.type("Crews", name[..2])
      tab.click(name)
    }

    tab.type("Referees", "rex")
    tab.click("rex (rex@example.com)")
    expect tab.value("Round 2 starts") == "2027-03-27T10:00"
    expect tab.value("Round 3 starts") == "2027-04-03T10:00"
      and not tab.is_visible("Round 4 starts")
    tab.click("Start the season")
    expect tab.is_visible("4 crews · 3 rounds")

    boards = open_boards(league.rex)
    expect boards.chunks(2).map(round => Text("{round[1].plan.starts_at}"[..16]))
      == ["2027-03-20T09:00", "2027-03-27T09:00", "2027-04-03T08:00"]
    expect boards.all(it => it.terms == Terms {}) and boards.count(it => it.referee == "rex") == 3
    tab.click("Standings")
    expect not tab.is_visible("Start a season")
  })
}

test "a round that the organizer has changed stays so, and a refusal keeps the form"
    with test_tabs {
  play(() => {
    (league, tab) = (set_up_four_crews(), signed_in("admin").open_tab("/new-season"))
    tab.type("Name", "Spring Cup")
    tab.type("Round 1 starts", "2027-03-06T10:00")
    tab.click("Start the season")
    expect tab.has_text(css("form"), "Choose from 2 to 20 crews.")

    for name in ["Ravens", "Wolves", "Owls"] {
      tab.type("Crews", name[..2])
      tab.click(name)
    }

    tab.type("Round 2 starts", "2027-03-07T09:00")
    tab.type("Round 1 starts", "2027-03-07T11:00")
    tab.type("Each pair meets", "Twice, home and away")
    tab.type("Duels", "7")
    tab.type("Margin", "15")
    tab.click("Start the season")
    expect tab.has_text(css("form"), "Round 2 has to start later than round 1.")
    tab.type("Round 2 starts", "2027-03-07T15:00")
    tab.click("Start the season")

    boards = open_boards(league.rex)
    expect boards.map(it => Text("{it.plan.starts_at}"[5..13]))
      == ["03-07T11", "03-07T15", "03-21T11", "03-28T11", "04-04T11", "04-11T11"]
    expect boards.all(it => it.terms == Terms { spots: 7, margin: 15 })
    expect not league.rex.open_tab("/new-season", browser: "rex").is_visible("Start the season")
  })
}
