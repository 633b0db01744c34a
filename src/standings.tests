import test_tabs { BoundingBox, BrowserTab, css }
import server/scenarios { wait }
import ./account { signed_in }
import ./athletes
import ./helpers {
  add_bare_crews, add_crew, calling_off, closing, match_ids, new_fixture, play_out, schedule,
  seen_by, set_up_derby, set_up_four_crews, set_up_revealed_derby, spring_cup, start_season,
}
import ./main { play }
import ./refereeing
import ./scheduling

// Each result is a home crew, its score, the away score and the away crew.
fn table_of(names: [Str], scores: [(Str, Int, Int, Str)]) -> List<Standing> {
  results = scores.map(((home, scored, conceded, away)) => Result {
    crew_ids: Sides { home: Text(home), away: Text(away) },
    score: Sides { home: scored, away: conceded },
  })

  ranked(names.map(name => standing_of(CrewTag { id: name, name, color: :red }, results)))
}

fn order(lines: [Standing]) -> Text { lines.map(it => "{it.rank}{it.crew.name}").join(" ") }

test "points come first, then duel difference, then duels won" {
  // A has two narrow wins, and B one that's huge.
  expect order(table_of(["B", "A"], [("A", 3, 2, "X"), ("X", 2, 3, "A"), ("B", 9, 0, "X")]))
    == "1A 2B"
  expect order(table_of(["B", "A"], [("A", 3, 0, "X"), ("B", 5, 4, "X")])) == "1A 2B"
  expect order(table_of(["B", "A"], [("A", 3, 2, "X"), ("B", 2, 1, "X")])) == "1A 2B"
}

test "crews that are level share a rank, and the next rank is skipped" {
  expect order(table_of(["A", "B", "C"], [("C", 2, 2, "B")])) == "1B 1C 3A"
}

test "form is the last five outcomes" {
  scores = [(0, 1), (1, 0), (1, 1), (0, 1), (1, 0), (1, 0)].map(
    ((own, other)) => ("A"[..], own, other, "X"[..])
  )
  line = table_of(["A"], scores)[0]
  expect line.form.map(outcome => outcome.letter).join("") == "WDLWW"
  expect (line.played, line.won, line.drawn, line.lost, line.points) == (6, 3, 1, 2, 10)
}

test "the table counts results and walkovers, and no other match" with scenarios, test_tabs {
  play(() => {
    (derby, admin) = (set_up_revealed_derby(), signed_in("admin"))
    (rex, ravens, wolves) = (derby.rex, derby.ravens, derby.wolves)
    apes = add_crew("Apes", "cy", ["Cat"])
    play_out(rex, derby.id, [:home, :away, :home])

    walkover_id = admin.send(Server.scheduling.add(new_fixture(apes, wolves, derby.rex_id)))
    wolves.seal(walkover_id, [0])
    wait(25h)
    rex.send(Server.refereeing.award_walkover(walkover_id))

    // One match is under way, and another was called off partway through.
    ids = [24h, 23h].map(delay => {
      id = schedule(apes, ravens, derby.rex_id, delay)
      for crew in [apes, ravens] { crew.seal(id, [0]) }
      rex.send(Server.refereeing.record(seen_by(rex, id), :home))
      id
    })

    admin.send(calling_off(ids[0]))

    tab = rex.open_tab("/crews")
    rows = tab.texts(css("tbody td")).chunks(9).map(cells => cells[..8].join(" "))
    expect rows == ["1 Wolves 2 1 0 1 4–2 3", "2 Ravens 1 1 0 0 2–1 3", "3 Apes 1 0 0 1 0–3 0"]
    expect tab.texts(css("abbr")) == ["L", "W", "W", "L"]

    // Cat beat Ada in both of the matches that don't count.
    expect rex.send(Server.athletes.profile(apes.ids[0])).athlete.rating == 1000

    tab.click("Matches")
    expect tab.texts(css("#upcoming .score")) == ["1", "0"]
    expect tab.texts(css("#results .badge")) == ["Walkover", "Final"]
    expect tab.texts(css("#called-off .badge")) == ["Called off"]
    expect tab.texts(css("#results .score")) == ["0", "3", "2", "1"]
    expect tab.texts(css("#results .beaten strong")) == ["Apes", "Wolves"]
  })
}

test "a phone shows the duels that rank level crews, without scrolling sideways"
    with scenarios, test_tabs {
  set_time_limit(2m)
  play(() => {
    four = set_up_four_crews()
    (ravens, wolves, owls) = (four.ravens, four.wolves, four.owls)
    season_id = start_season(spring_cup([owls.id, ravens.id, wolves.id], [four.rex_id]))
    ids = match_ids(season_id)
    four.win(ids[0], ravens, wolves, 3)
    four.win(ids[1], wolves, owls, 2)
    four.win(ids[2], owls, ravens, 2)
    owls.rename(each("Owls", "Meadowbank Calisthenics Collective North", "W".repeat(40)))

    tab = four.rex.open_tab(each("/crews", "/seasons/{season_id}"))
    tab.resize(390, 800)
    expect tab.texts(css("tbody td:nth-child(7)")) == ["4–2", "3–3", "2–4"]
    expect tab.texts(css("tbody td:nth-child(8)")) == ["3", "3", "3"]
    for duels in ["4–2", "3–3", "2–4"] { expect tab.is_visible(duels) }
    expect not tab.overflows_horizontally(css("html, .standings, .standings :has(table)"))
  })
}

// The style sheets hide these by position, so this fails if a column is added or moved without
// them.
test "on a phone, each table leaves out just the columns that it should" with scenarios, test_tabs {
  play(() => {
    derby = set_up_derby()
    (ann, roster) = (derby.ravens.captain, "/crews/{derby.ravens.id}")
    tables: List<(Text, Str, Str)> = [
      (
        "/crews",
        "# Crew Played Won Drawn Lost Duels Points Last five",
        "# Crew Played Duels Points",
      ),
      ("/athletes", "# Athlete Crew Won Lost Rating", "# Athlete Rating"),
      (roster, "Athlete Rating Won Lost Actions", "Athlete Rating Actions"),
    ]

    tab = ann.open_tab("/")
    for (address, on_desktop, on_phone) in tables {
      tab.visit(address)
      for (width, headings) in [(1200, on_desktop), (390, on_phone)] {
        tab.resize(width, 800)
        expect tab.texts(css("thead th"))
            .filter(it => tab.is_visible(css("th", text: it)))
            .join(" ")
          == headings
      }
    }
  })
}

fn box_of(tab: BrowserTab, name: Str) -> BoundingBox {
  tab.bounding_box(css(".standings .crew-link", text: name))
}

// No name is shorter than one line, and one that has been split takes two.
fn is_on_one_line(tab: BrowserTab, name: Str) -> Bool { box_of(tab, name).height < 32.0 }

fn expect_five_columns(tab: BrowserTab) {
  for heading in ["#", "Crew", "Played", "Duels", "Points"] { expect tab.is_visible(heading) }
  expect not tab.overflows_horizontally(css("html, .standings, .standings :has(table)"))
}

test "a narrow phone breaks a crew's name only between words" with scenarios, test_tabs {
  set_time_limit(2m)
  play(() => {
    four = set_up_four_crews()
    (_, season_id) = four.play_spring_cup()
    (collective, longest_word) = ("Northside Calisthenics Collective", "Calisthenics")
    for (crew, name) in [
      (four.wolves, "Bartendaz"),
      (four.owls, collective),
      (four.foxes, longest_word),
    ] {
      crew.rename(name)
    }

    tab = four.rex.open_tab("/")
    for width in [390, 360, 320] {
      tab.resize(width, 800)
      tab.visit("/crews?season=all-time")
      expect is_on_one_line(tab, longest_word)
      needed = box_of(tab, longest_word).width
      for address in ["/crews", "/seasons/{season_id}"] {
        tab.visit(address)
        expect is_on_one_line(tab, "Ravens") and is_on_one_line(tab, "Bartendaz")
        expect box_of(tab, collective).width >= needed
        expect_five_columns(tab)
      }
    }
  })
}

test "a word of twelve letters fits at every width, beside large figures and however it's sorted"
    with scenarios, test_tabs {
  set_time_limit(3m)
  play(() => {
    (four, admin, _) = (set_up_four_crews(), signed_in("admin"), add_bare_crews(16))
    for _ in 0..12 {
      for winner in [four.ravens, four.wolves] {
        var wanted = new_fixture(four.ravens, four.wolves, four.rex_id)
        wanted.terms.spots = 9
        wanted.plan.starts_at = Clock.now() + 1s
        id = admin.send(Server.scheduling.add(wanted))
        winner.seal(id, [0])
        wait(1s)
        four.rex.send(Server.refereeing.award_walkover(id))
      }
    }

    // The last is too long to fit, and mustn't squeeze the others.
    words = ["Calisthenics", "Meadowlarks", "Bartendaz"]
    for at, crew in [four.ravens, four.wolves, four.owls] { crew.rename(words[at]) }
    four.foxes.rename("W".repeat(40))
    tab = four.rex.open_tab("/crews")
    for heading in ["#", "Duels", "Points"] {
      tab.click(heading)
      for width in 320..=700 by 10 {
        tab.resize(width, 800)
        for word in words { expect is_on_one_line(tab, word) }
        expect tab.is_visible("108–108")
        expect_five_columns(tab)
      }
    }
  })
}

test "a crew's name isn't split in its heading, on a scoreboard or as champions"
    with scenarios, test_tabs {
  set_time_limit(2m)
  play(() => {
    four = set_up_four_crews()
    (played_id, season_id) = four.play_spring_cup()
    open_id = schedule(four.wolves, four.ravens, none, 24h)
    four.wolves.rename("Calisthenics")
    signed_in("admin").send(closing(season_id))

    // On a wide screen, each is one line high.
    tab = four.rex.open_tab("/")
    for (address, target) in [
      ("/crews/{four.wolves.id}", "h1"),
      ("/matches/{played_id}", ".scoreboard .crew-link"),
      ("/matches/{open_id}", ".scoreboard .crew-link"),
      ("/seasons/{season_id}", ".champions .crew-link"),
    ] {
      tab.visit(address)
      name = css(target, text: "Calisthenics")
      tab.resize(600, 800)
      one_line = tab.bounding_box(name).height
      for width in 320..=400 by 10 {
        tab.resize(width, 800)
        expect tab.bounding_box(name).height <= one_line
        expect not tab.overflows_horizontally(css("html"))
      }
    }
  })
}
