import calls { Edit }
import test_tabs { BrowserTab, css }
import server/scenarios { becomes_true, TestClient, wait }
import ../share/lineup { Terms }
import ./account { signed_in }
import ./boards { lineups_seen }
import ./helpers {
  add_crew, calling_off, closing, match_ids, new_fixture, play_out, refusal, schedule, seen_by,
  spring_cup, start_season, TestCrew,
}
import ./main { play }
import ./people { invited }
import ./refereeing
import ./rosters
import ./scheduling
import ./seasons { NewSeason }

with scenarios

const usual_terms = Terms { spots: 3, margin: 50 }

// Ann captains the Ravens, and Bo the Wolves.
data League { ravens: TestCrew, wolves: TestCrew, rex: TestClient, rex_id: Text }

fn set_up_league() -> League {
  (rex, rex_id) = invited("rex")
  League {
    ravens: add_crew("Ravens", "ann", ["Ada", "Abe", "Ali", "Amy", "Art"]),
    wolves: add_crew("Wolves", "bo", ["Bea", "Ben", "Bix", "Bud"]),
    rex,
    rex_id,
  }
}

fn League.schedule(
  self,
  home: TestCrew,
  away: TestCrew,
  delay: Duration,
  terms: Terms = usual_terms,
) -> Text {
  var wanted = new_fixture(home, away, @rex_id)
  wanted.terms = terms
  wanted.plan.starts_at = Clock.now() + delay
  signed_in("admin").send(Server.scheduling.add(wanted))
}

fn League.schedule_opener(self) -> Text { @schedule(@ravens, @wolves, 24h) }

// The crews swap ends, so a lineup that was looked up by its side would be the wrong one.
fn League.schedule_rematch(self, terms: Terms = usual_terms) -> Text {
  @schedule(@wolves, @ravens, 168h, terms: terms)
}

// The lineups are Amy, Ada, Abe and Art, and Bix, Bea, Ben and Bud.
fn League.seal_opener(self, id: Str) {
  @ravens.seal(id, [3, 0, 1, 4])
  @wolves.seal(id, [2, 0, 1, 3])
}

// Amy, Bea and Abe win. Returns the match's id.
fn League.play_opener(self) -> Text {
  id = @schedule_opener()
  @seal_opener(id)
  play_out(@rex, id, [:home, :away, :home])
  id
}

fn lineup_page(captain: TestClient, id: Str) -> BrowserTab {
  captain.open_tab("/matches/{id}/lineup")
}

// Each row of the draft, as its place, its name and its rating.
fn draft_on(tab: BrowserTab) -> Text {
  tab.texts(css(".pick :is(.place, strong, .number)")).chunks(3).map(it => it.join(" ")).join(", ")
}

fn is_own_from(tab: BrowserTab, id: Str) -> Bool {
  tab.attribute(css("#last-lineup a"), "href") == "/matches/{id}"
}

fn are_marks_from(tab: BrowserTab, id: Str) -> Bool {
  tab.attribute(css("#rivals a"), "href") == "/matches/{id}"
}

// Each rival's name, followed by their mark if they have one.
fn rivals_on(tab: BrowserTab) -> Text { tab.texts(css("#rivals li > :is(div, .place)")).join(" ") }

const openers_marks = "Bea 2 Bud R1 Ben 3 Bix 1"
const openers_draft = "1 Amy 1020, 2 Ada 980, 3 Abe 1020, R1 Art 1000"

test "a crew's first match has no earlier lineup" with test_tabs {
  play(() => {
    league = set_up_league()
    tab = lineup_page(league.ravens.captain, league.schedule_opener())
    expect tab.texts(css(".source")) == ["No earlier lineup", "No earlier lineup"]
    expect not tab.is_visible("Use last lineup") and rivals_on(tab) == "Bea Ben Bix Bud"
  })
}

fn League.reuse_and_seal(self, captain: TestClient, opener: Str, rematch: Str) {
  tab = lineup_page(captain, rematch)
  expect draft_on(tab) == "1 Abe 1020, 2 Amy 1020, 3 Ali 1000, R1 Art 1000, R2 Ada 980"
  link = "Ravens v Wolves · Mar 2, 2027, 9:00 AM"
  expect tab.texts(css(".source"))
    == ["Your last lineup: {link}", "Places in their last lineup: {link}"]
  expect is_own_from(tab, opener) and are_marks_from(tab, opener)
  expect rivals_on(tab) == openers_marks
  tab.click("Use last lineup")
  expect draft_on(tab) == openers_draft and tab.texts(css("#left-out li div")) == ["Ali"]

  tab.click("Seal lineup")
  expect lineups_seen(captain, rematch) == ["?", "?"]
  tab.click("Seal it")
  expect tab.texts(css("#envelope-away .name")) == ["Amy", "Ada", "Abe", "Art"]
}

test "the button brings back the last order, which is sealed only once it's confirmed"
    with test_tabs {
  play(() => {
    league = set_up_league()
    league.reuse_and_seal(league.ravens.captain, league.play_opener(), league.schedule_rematch())
  })
}

test "a last lineup outlasts its season and its captain" with test_tabs {
  play(() => {
    (league, (eve, eve_id)) = (set_up_league(), invited("eve"))
    cup = spring_cup([league.wolves.id, league.ravens.id], [league.rex_id])  // Ravens at home
    season_id = start_season(NewSeason { ..cup, terms: usual_terms })
    opener = copy match_ids(season_id)[0]
    league.seal_opener(opener)
    play_out(league.rex, opener, [:home, :away, :home])
    signed_in("admin").send(closing(season_id))
    league.ravens.appoint(eve_id)
    league.reuse_and_seal(eve, opener, league.schedule_rematch())
  })
}

test "this match's terms apply, and an order that breaks its margin isn't repaired" with test_tabs {
  play(() => {
    league = set_up_league()
    (ravens, _) = (league.ravens, league.play_opener())
    rematch = league.schedule_rematch(terms: Terms { spots: 4, margin: 30 })
    tab = lineup_page(ravens.captain, rematch)
    tab.click("Use last lineup")
    expect draft_on(tab) == "1 Amy 1020, 2 Ada 980, 3 Abe 1020, 4 Art 1000"
    expect rivals_on(tab) == openers_marks
    warning = "Abe can't go below Ada, who is rated 40 lower. The margin is 30."
    expect tab.is_visible(warning) and tab.is_disabled("Seal lineup")
    expect refusal(ravens.captain, ravens.sealing(rematch, [3, 0, 1, 4])) == warning

    for step in ["Leave out Ada", "Pick Ada", "Seal lineup", "Seal it"] { tab.click(step) }
    expect tab.texts(css("#envelope-away .name")) == ["Amy", "Abe", "Art", "Ada"]
  })
}

test "whoever has retired is left out and named, and the rest have today's names" with test_tabs {
  play(() => {
    league = set_up_league()
    (ravens, wolves, _) = (league.ravens, league.wolves, league.play_opener())
    for crew in [ravens, wolves] {
      crew.captain.send(Server.rosters.set_retired(crew.ids[0], true))
    }

    _ = signed_in("admin").send(Server.rosters.rename(ravens.ids[4], Edit.of("Art", "Arthur")))
    tab = lineup_page(ravens.captain, league.schedule_rematch())
    tab.click("Use last lineup")
    expect draft_on(tab) == "1 Amy 1020, 2 Abe 1020, 3 Arthur 1000"
    expect tab.is_visible("Ada has retired, and is left out.")
    expect rivals_on(tab) == "Bud R1 Ben 3 Bix 1"

    // She was never in the draft, so coming back doesn't put her there.
    ravens.captain.send(Server.rosters.set_retired(ravens.ids[0], false))
    expect becomes_true(15s, () => tab.texts(css("#left-out li div")) == ["Ali", "Ada"])
    expect not tab.has_text(css("#last-lineup"), "retired")

    for at in [0, 1, 3, 4] {
      ravens.captain.send(Server.rosters.set_retired(ravens.ids[at], true))
    }

    tab.reload()
    tab.click("Use last lineup")
    expect tab.is_visible("Amy, Ada, Abe and Arthur have retired, and are left out.")
    expect draft_on(tab) == "" and tab.is_disabled("Seal lineup")
  })
}

test "a waiting captain gets the lineups as they were sealed, whoever was absent" with test_tabs {
  play(() => {
    league = set_up_league()
    opener = league.schedule_opener()
    league.seal_opener(opener)
    league.rex.send(Server.refereeing.set_absent(opener, league.wolves.ids[2], true))
    league.rex.send(Server.refereeing.record(seen_by(league.rex, opener), :home))
    tab = lineup_page(league.ravens.captain, league.schedule_rematch())
    expect tab.has_text(css("#waiting"), "Your crew is waiting for Ravens v Wolves")
    expect rivals_on(tab) == "Bea 2 Ben 3 Bix 1 Bud R1"
    tab.click("Use last lineup")
    expect draft_on(tab) == "1 Amy 1000, 2 Ada 1000, 3 Abe 1000, R1 Art 1000"
    expect tab.is_disabled("Seal lineup")
  })
}

test "each crew has its own last match, and one with no lineup is passed over" with test_tabs {
  play(() => {
    (league, owls) = (set_up_league(), add_crew("Owls", "cy", ["Cat", "Cal", "Col"]))
    (opener, rematch) = (league.play_opener(), league.schedule_rematch())
    played = league.schedule(owls, league.wolves, 48h)
    owls.seal(played, [0, 1, 2])
    league.wolves.seal(played, [1, 3, 0])
    play_out(league.rex, played, [:away, :home, :away])
    signed_in("admin").send(calling_off(league.schedule(league.wolves, owls, 72h)))

    tab = lineup_page(league.ravens.captain, rematch)
    expect rivals_on(tab) == "Bea 3 Ben 1 Bix Bud 2" and are_marks_from(tab, played)
    tab.click("Use last lineup")
    expect draft_on(tab) == openers_draft and is_own_from(tab, opener)
  })
}

type Ending = left_open | called_off | walkover

test "a lineup that was never revealed is a last lineup only to whoever sealed it" with test_tabs {
  play(() => {
    (league, owls) = (set_up_league(), add_crew("Owls", "cy", ["Cat"]))
    (wolves, opener, rematch) = (league.wolves, league.play_opener(), league.schedule_rematch())
    secret = league.schedule(wolves, owls, 25h)
    wolves.seal(secret, [1, 3])
    wait(26h)
    match each(Ending.left_open, Ending.called_off, Ending.walkover) {
      :left_open => {}
      :called_off => signed_in("admin").send(calling_off(secret))
      :walkover => league.rex.send(Server.refereeing.award_walkover(secret))
    }

    anns = lineup_page(league.ravens.captain, rematch)
    expect rivals_on(anns) == openers_marks and are_marks_from(anns, opener)

    bos = lineup_page(wolves.captain, rematch)
    bos.click("Use last lineup")
    expect draft_on(bos) == "1 Ben 980, 2 Bud 1000" and is_own_from(bos, secret)

    (eve, eve_id) = invited("eve")
    wolves.appoint(eve_id)
    eves = lineup_page(eve, rematch)
    eves.click("Use last lineup")
    expect draft_on(eves) == "1 Bix 980, 2 Bea 1020, 3 Ben 980, R1 Bud 1000"
    expect is_own_from(eves, opener)
  })
}

test "an open page follows a reveal, and leaves the draft alone" with test_tabs {
  play(() => {
    league = set_up_league()
    opener = league.schedule_opener()
    tab = lineup_page(league.ravens.captain, league.schedule_rematch())
    tab.click("Leave out Amy")
    league.seal_opener(opener)
    expect becomes_true(15s, () => rivals_on(tab) == "Bea 2 Ben 3 Bix 1 Bud R1")
    expect tab.texts(css(".pick strong")) == ["Abe", "Ada", "Ali", "Art"]
    tab.click("Use last lineup")
    expect tab.texts(css(".pick strong")) == ["Amy", "Ada", "Abe", "Art"]
  })
}
