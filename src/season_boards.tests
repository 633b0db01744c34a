import test_tabs { css }
import server/scenarios { wait }
import ./account { joined, signed_in }
import ./helpers {
  add_bare_crews, match_ids, move_to, play_out, refusal, schedule, set_up_four_crews, spring_cup,
  start_season, table_on,
}
import ./main { play }

with scenarios

test "five crews that meet once have five rounds, and each hosts two and rests once"
    with test_tabs {
  play(() => {
    id = start_season(spring_cup(add_bare_crews(5), []))
    tab = joined("fan").open_tab("/crews")
    tab.click("Matches by round")
    expect tab.address() == "/seasons/{id}" and tab.is_visible("5 crews · 5 rounds")
    expect tab.texts(css("section h2")) == List.filled_by(5, i => "Round {i + 1}")
    names = List.filled_by(5, i => "Crew {i + 1}")
    expect tab.texts(css(".resting a")) == names
    hosts = tab.texts(css(".side strong")).chunks(2).map(pair => copy pair[0])
    expect hosts.sorted() == (names + names).sorted()
    for round, resting in names {
      playing = tab.texts(css("#round-{round + 1} .side strong"))
      expect playing.sorted() == names.filter(name => name != resting)
    }
  })
}

test "a match's page names its season and round, even once it's moved" with test_tabs {
  play(() => {
    league = set_up_four_crews()
    friendly_id = schedule(league.ravens, league.wolves, none, 1h)
    id = start_season(spring_cup(league.ids(), []))
    ids = match_ids(id)
    move_to(signed_in("admin"), ids[4], Clock.now() + 2h)
    expect match_ids(id) == ids

    tab = league.rex.open_tab("/matches/{friendly_id}")
    expect tab.texts(css("#competition")) == ["Friendly"]
    tab.visit("/matches/{ids[4]}")
    tab.click("Spring Cup, round 3")
    expect tab.count(css("#round-3 .match")) == 2 and tab.count(css(".match")) == 6
    expect tab.count(css(".resting")) == 0
    tab.visit("/seasons/none")
    expect tab.is_visible("There's no such season.")
  })
}

test "a season's table has its own crews and matches, and all time has them all" with test_tabs {
  play(() => {
    league = set_up_four_crews()
    (_, id) = league.play_spring_cup()
    tab = league.rex.open_tab("/")
    expect tab.texts(css("#leaders-of")) == ["Spring Cup"]
    expect tab.texts(css(".leaders .crew-link")) == ["Wolves", "Ravens", "Owls"]

    tab.click("Standings")
    expect tab.value("Season") == id
    expect table_on(tab) == ["1 Wolves 4–2 3", "2 Ravens 3–3 3", "3 Owls 2–4 3"]
    expect tab.texts(css("abbr")) == ["L", "W", "W", "L", "L", "W"]
    tab.type("Season", "All time")
    expect table_on(tab) == ["1 Ravens 6–3 6", "2 Wolves 4–5 3", "3 Owls 2–4 3", "4 Foxes 0–0 0"]
    tab.type("Season", "Spring Cup")
    tab.click("Matches by round")
    expect table_on(tab) == ["1 Wolves 4–2 3", "2 Ravens 3–3 3", "3 Owls 2–4 3"]
  })
}

test "a friendly holds up a season's match and counts for its margin, but not in its table" {
  play(() => {
    league = set_up_four_crews()
    (ravens, wolves, ann) = (league.ravens, league.wolves, league.ravens.captain)
    friendly_id = schedule(ravens, wolves, league.rex_id, 24h)
    var wanted = spring_cup([ravens.id, wolves.id], [league.rex_id])
    wanted.terms.margin = 10
    wanted.starts = [Clock.now() + 168h]
    id = start_season(wanted)
    match_id = match_ids(id)[0]
    expect refusal(ann, ravens.sealing(match_id, [0, 1]))
      == "You can't seal until your crew's earlier match is over: Ravens v Wolves, 2027-03-02 09:00 UTC."

    league.win(friendly_id, ravens, wolves, 1)
    lines = ann.send(Server.season_boards.show(id)).table.lines
    expect lines.size == 2 and lines.all(line => line == Standing { crew: line.crew, rank: 1 })
    expect refusal(ann, ravens.sealing(match_id, [1, 0])).contains("can't go below")
    ravens.seal(match_id, [0, 1])
  })
}
