import calls { Edit }
import test_tabs { BrowserTab, css }
import server/scenarios { becomes_true, TestClient, wait }
import ../share/lineup { Terms }
import ./account { signed_in }
import ./boards { lineups_seen }
import ./helpers {
  add_crew, closing, match_ids, new_fixture, play_out, refusal, seen_by, spring_cup, start_season,
  TestCrew,
}
import ./main { play }
import ./people { invited }
import ./refereeing
import ./rosters
import ./scheduling
import ./seasons { NewSeason }

with scenarios

const usual_terms = Terms { spots: 3, margin: 50 }

// Ann captains the Ravens, and Bo the Wolves.
data League { ravens: TestCrew, wolves: TestCrew, rex: TestClient, rex_id: Text }

fn set_up_league() -> League {
  (rex, rex_id) = invited("rex")
  League {
    ravens: add_crew("Ravens", "ann", ["Ada", "Abe", "Ali", "Amy", "Art"]),
    wolves: add_crew("Wolves", "bo", ["Bea", "Ben", "Bix", "Bud"]),
    rex,
    rex_id,
  }
}

fn League.schedule(
  self,
  home: TestCrew,
  away: TestCrew,
  delay: Duration,
  terms: Terms = usual_terms,
) -> Text {
  var wanted = new_fixture(home, away, @rex_id)
  wanted.terms = terms
  wanted.plan.starts_at = Clock.now() + delay
  signed_in("admin").send(Server.scheduling.add(wanted))
}

fn League.schedule_opener(self) -> Text { @schedule(@ravens, @wolves, 24h) }

// The crews swap ends, so a lineup that was looked up by its side would be the wrong one.
fn League.schedule_rematch(self, terms: Terms = usual_terms) -> Text {
  @schedule(@wolves, @ravens, 168h, terms: terms)
}

// The lineups are Amy, Ada, Abe and Art, and Bix, Bea, Ben and Bud.
fn League.seal_opener(self, id: Str) {
  @ravens.seal(id, [3, 0, 1, 4])
  @wolves.seal(id, [2, 0, 1, 3])
}

// Amy, Bea and Abe win. Returns the match's id.
fn League.play_opener(self) -> Text {
  id = @schedule_opener()
  @seal_opener(id)
  play_out(@rex, id, [:home, :away, :home])
  id
}

fn lineup_page(captain: TestClient, id: Str) -> BrowserTab {
  captain.open_tab("/matches/{id}/lineup")
}

// Each row of the draft, as its place, its name and its rating.
fn draft_on(tab: BrowserTab) -> Text {
  tab.texts(css(".pick :is(.place, strong, .number)")).chunks(3).map(it => it.join(" ")).join(", ")
}

fn is_own_from(tab: BrowserTab, id: Str) -> Bool {
  tab.attribute(css("#last-lineup a"), "href") == "/matches/{id}"
}

const openers_draft = "1 Amy 1020, 2 Ada 980, 3 Abe 1020, R1 Art 1000"

test "a crew's first match has no earlier lineup" with test_tabs {
  play(() => {
    league = set_up_league()
    tab = lineup_page(league.ravens.captain, league.schedule_opener())
    expect tab.texts(css("#last-lineup p")) == ["No earlier lineup"]
    expect not tab.is_visible("Use last lineup")
  })
}

fn League.reuse_and_seal(self, captain: TestClient, opener: Str, rematch: Str) {
  tab = lineup_page(captain, rematch)
  expect draft_on(tab) == "1 Abe 1020, 2 Amy 1020, 3 Ali 1000, R1 Art 1000, R2 Ada 980"
  expect tab.texts(css("#last-lineup p"))
    == ["Your last lineup: Ravens v Wolves · Mar 2, 2027, 9:00 AM"]
  expect is_own_from(tab, opener)
  tab.click("Use last lineup")
  expect draft_on(tab) == openers_draft and tab.texts(css("#left-out li div")) == ["Ali"]

  tab.click("Seal lineup")
  expect lineups_seen(captain, rematch) == ["?", "?"]
  tab.click("Seal it")
  expect tab.texts(css("#envelope-away .name")) == ["Amy", "Ada", "Abe", "Art"]
}

test "the button brings back the last order, which is sealed only once it's confirmed"
    with test_tabs {
  play(() => {
    league = set_up_league()
    league.reuse_and_seal(league.ravens.captain, league.play_opener(), league.schedule_rematch())
  })
}

test "a last lineup outlasts its season and its captain" with test_tabs {
  play(() => {
    (league, (eve, eve_id)) = (set_up_league(), invited("eve"))
    cup = spring_cup([league.wolves.id, league.ravens.id], [league.rex_id])  // Ravens at home
    season_id = start_season(NewSeason { ..cup, terms: usual_terms })
    opener = copy match_ids(season_id)[0]
    league.seal_opener(opener)
    play_out(league.rex, opener, [:home, :away, :home])
    signed_in("admin").send(closing(season_id))
    league.ravens.appoint(eve_id)
    league.reuse_and_seal(eve, opener, league.schedule_rematch())
  })
}

test "this match's terms apply, and an order that breaks its margin isn't repaired" with test_tabs {
  play(() => {
    league = set_up_league()
    (ravens, _) = (league.ravens, league.play_opener())
    rematch = league.schedule_rematch(terms: Terms { spots: 4, margin: 30 })
    tab = lineup_page(ravens.captain, rematch)
    tab.click("Use last lineup")
    expect draft_on(tab) == "1 Amy 1020, 2 Ada 980, 3 Abe 1020, 4 Art 1000"
    warning = "Abe can't go below Ada, who is rated 40 lower. The margin is 30."
    expect tab.is_visible(warning) and tab.is_disabled("Seal lineup")
    expect refusal(ravens.captain, ravens.sealing(rematch, [3, 0, 1, 4])) == warning

    for step in ["Leave out Ada", "Pick Ada", "Seal lineup", "Seal it"] { tab.click(step) }
    expect tab.texts(css("#envelope-away .name")) == ["Amy", "Abe", "Art", "Ada"]
  })
}

test "whoever has retired is left out and named, and the rest have today's names" with test_tabs {
  play(() => {
    league = set_up_league()
    (ravens, wolves, _) = (league.ravens, league.wolves, league.play_opener())
    for crew in [ravens, wolves] {
      crew.captain.send(Server.rosters.set_retired(crew.ids[0], true))
    }

    _ = signed_in("admin").send(Server.rosters.rename(ravens.ids[4], Edit.of("Art", "Arthur")))
    tab = lineup_page(ravens.captain, league.schedule_rematch())
    tab.click("Use last lineup")
    expect draft_on(tab) == "1 Amy 1020, 2 Abe 1020, 3 Arthur 1000"
    expect tab.is_visible("Ada has retired, and is left out.")

    // She was never in the draft, so coming back doesn't put her there.
    ravens.captain.send(Server.rosters.set_retired(ravens.ids[0], false))
    expect becomes_true(15s, () => tab.texts(css("#left-out li div")) == ["Ali", "Ada"])
    expect not tab.has_text(css("#last-lineup"), "retired")

    for at in [0, 1, 3, 4] {
      ravens.captain.send(Server.rosters.set_retired(ravens.ids[at], true))
    }

    tab.reload()
    tab.click("Use last lineup")
    expect tab.is_visible("Amy, Ada, Abe and Arthur have retired, and are left out.")
    expect draft_on(tab) == "" and tab.is_disabled("Seal lineup")
  })
}

test "a waiting captain gets the lineups as they were sealed, whoever was absent" with test_tabs {
  play(() => {
    league = set_up_league()
    opener = league.schedule_opener()
    league.seal_opener(opener)
    league.rex.send(Server.refereeing.set_absent(opener, league.wolves.ids[2], true))
    league.rex.send(Server.refereeing.record(seen_by(league.rex, opener), :home))
    tab = lineup_page(league.ravens.captain, league.schedule_rematch())
    expect tab.has_text(css("#waiting"), "Your crew is waiting for Ravens v Wolves")
    tab.click("Use last lineup")
    expect draft_on(tab) == "1 Amy 1000, 2 Ada 1000, 3 Abe 1000, R1 Art 1000"
    expect tab.is_disabled("Seal lineup")
  })
}
