import calls { Edit }
import test_tabs { BrowserTab, css }
import server/scenarios { becomes_true, TestClient, wait }
import ../share/lineup { Terms }
import ./account { signed_in }
import ./boards { lineups_seen }
import ./helpers {
  add_crew, add_ravens, add_wolves, calling_off, closing, Derby, match_ids, play_out, refusal,
  schedule, seen_by, set_up_derby, spring_cup, start_season,
}
import ./main { play }
import ./people { invited }
import ./refereeing
import ./rosters
import ./seasons { NewSeason }

with scenarios

// The derby is the opener, and these tests look at the lineup page of a rematch.
const wide_terms = Terms { spots: 3, margin: 50 }

// The crews swap ends, so a lineup that was looked up by its side would be the wrong one.
fn schedule_rematch(derby: Derby, terms: Terms = wide_terms) -> Text {
  schedule(derby.wolves, derby.ravens, derby.rex_id, 168h, terms: terms)
}

// The lineups are Amy, Ada, Abe and Art, and Bix, Bea, Ben and Bud.
fn seal_opener(derby: Derby) {
  derby.ravens.seal(derby.id, [3, 0, 1, 4])
  derby.wolves.seal(derby.id, [2, 0, 1, 3])
}

// Amy, Bea and Abe win.
fn play_opener(derby: Derby) {
  seal_opener(derby)
  play_out(derby.rex, derby.id, [:home, :away, :home])
}

fn set_up_played_derby() -> Derby {
  derby = set_up_derby(terms: wide_terms)
  play_opener(derby)
  derby
}

fn lineup_page(captain: TestClient, id: Str) -> BrowserTab {
  captain.open_tab("/matches/{id}/lineup")
}

// Each row of the draft, as its place, its name and its rating.
fn draft_on(tab: BrowserTab) -> Text {
  tab.texts(css(".pick :is(.place, strong, .number)")).chunks(3).map(it => it.join(" ")).join(", ")
}

fn is_own_from(tab: BrowserTab, id: Str) -> Bool {
  tab.attribute(css("#last-lineup a"), "href") == "/matches/{id}"
}

fn are_marks_from(tab: BrowserTab, id: Str) -> Bool {
  tab.attribute(css("#rivals a"), "href") == "/matches/{id}"
}

// Each rival's name, followed by their mark if they have one.
fn rivals_on(tab: BrowserTab) -> Text { tab.texts(css("#rivals li > :is(div, .place)")).join(" ") }

const openers_marks = "Bea 2 Bud R1 Ben 3 Bix 1"
const openers_draft = "1 Amy 1020, 2 Ada 980, 3 Abe 1020, R1 Art 1000"

test "a crew's first match has no earlier lineup" with test_tabs {
  play(() => {
    derby = set_up_derby(terms: wide_terms)
    tab = lineup_page(derby.ravens.captain, derby.id)
    expect tab.texts(css(".source")) == ["No earlier lineup", "No earlier lineup"]
    expect not tab.is_visible("Use last lineup") and rivals_on(tab) == "Bea Ben Bix Bud"
  })
}

fn reuse_and_seal(derby: Derby, captain: TestClient) {
  rematch = schedule_rematch(derby)
  tab = lineup_page(captain, rematch)
  expect draft_on(tab) == "1 Abe 1020, 2 Amy 1020, 3 Ali 1000, R1 Art 1000, R2 Ada 980"
  link = "Ravens v Wolves · Mar 2, 2027, 9:00 AM"
  expect tab.texts(css(".source"))
    == ["Your last lineup: {link}", "Places in their last lineup: {link}"]
  expect is_own_from(tab, derby.id) and are_marks_from(tab, derby.id)
  expect rivals_on(tab) == openers_marks
  tab.click("Use last lineup")
  expect draft_on(tab) == openers_draft and tab.texts(css("#left-out li div")) == ["Ali"]

  tab.click("Seal lineup")
  expect lineups_seen(captain, rematch) == ["?", "?"]
  tab.click("Seal it")
  expect tab.texts(css("#envelope-away .name")) == ["Amy", "Ada", "Abe", "Art"]
}

test "the button brings back the last order, which is sealed only once it's confirmed"
    with test_tabs {
  play(() => {
    derby = set_up_played_derby()
    reuse_and_seal(derby, derby.ravens.captain)
  })
}

test "a last lineup outlasts its season and its captain" with test_tabs {
  play(() => {
    (ravens, wolves) = (add_ravens(), add_wolves())
    ((rex, rex_id), (eve, eve_id)) = (invited("rex"), invited("eve"))
    cup = spring_cup([wolves.id, ravens.id], [rex_id])  // Ravens at home
    season_id = start_season(NewSeason { ..cup, terms: wide_terms })
    derby = Derby { id: match_ids(season_id)[0], ravens, wolves, rex, rex_id }
    play_opener(derby)
    signed_in("admin").send(closing(season_id))
    derby.ravens.appoint(eve_id)
    reuse_and_seal(derby, eve)
  })
}

test "this match's terms apply, and an order that breaks its margin isn't repaired" with test_tabs {
  play(() => {
    derby = set_up_played_derby()
    ravens = derby.ravens
    rematch = schedule_rematch(derby, terms: Terms { spots: 4, margin: 30 })
    tab = lineup_page(ravens.captain, rematch)
    tab.click("Use last lineup")
    expect draft_on(tab) == "1 Amy 1020, 2 Ada 980, 3 Abe 1020, 4 Art 1000"
    expect rivals_on(tab) == openers_marks
    warning = "Abe can't go below Ada, who is rated 40 lower. The margin is 30."
    expect tab.is_visible(warning) and tab.is_disabled("Seal lineup")
    expect refusal(ravens.captain, ravens.sealing(rematch, [3, 0, 1, 4])) == warning

    for step in ["Leave out Ada", "Pick Ada", "Seal lineup", "Seal it"] { tab.click(step) }
    expect tab.texts(css("#envelope-away .name")) == ["Amy", "Abe", "Art", "Ada"]
  })
}

test "whoever has retired is left out and named, and the rest have today's names" with test_tabs {
  play(() => {
    derby = set_up_played_derby()
    (ravens, wolves) = (derby.ravens, derby.wolves)
    for crew in [ravens, wolves] {
      crew.captain.send(Server.rosters.set_retired(crew.ids[0], true))
    }

    _ = signed_in("admin").send(Server.rosters.rename(ravens.ids[4], Edit.of("Art", "Arthur")))
    tab = lineup_page(ravens.captain, schedule_rematch(derby))
    tab.click("Use last lineup")
    expect draft_on(tab) == "1 Amy 1020, 2 Abe 1020, 3 Arthur 1000"
    expect tab.is_visible("Ada has retired, and is left out.")
    expect rivals_on(tab) == "Bud R1 Ben 3 Bix 1"

    // She was never in the draft, so coming back doesn't put her there.
    ravens.captain.send(Server.rosters.set_retired(ravens.ids[0], false))
    expect becomes_true(15s, () => tab.texts(css("#left-out li div")) == ["Ali", "Ada"])
    expect not tab.has_text(css("#last-lineup"), "retired")

    for at in [0, 1, 3, 4] {
      ravens.captain.send(Server.rosters.set_retired(ravens.ids[at], true))
    }

    tab.reload()
    tab.click("Use last lineup")
    expect tab.is_visible("Amy, Ada, Abe and Arthur have retired, and are left out.")
    expect draft_on(tab) == "" and tab.is_disabled("Seal lineup")
  })
}

test "a waiting captain gets the lineups as they were sealed, whoever was absent" with test_tabs {
  play(() => {
    derby = set_up_derby(terms: wide_terms)
    seal_opener(derby)
    derby.rex.send(Server.refereeing.set_absent(derby.id, derby.wolves.ids[2], true))
    derby.rex.send(Server.refereeing.record(seen_by(derby.rex, derby.id), :home))
    tab = lineup_page(derby.ravens.captain, schedule_rematch(derby))
    expect tab.has_text(css("#waiting"), "Your crew is waiting for Ravens v Wolves")
    expect rivals_on(tab) == "Bea 2 Ben 3 Bix 1 Bud R1"
    tab.click("Use last lineup")
    expect draft_on(tab) == "1 Amy 1000, 2 Ada 1000, 3 Abe 1000, R1 Art 1000"
    expect tab.is_disabled("Seal lineup")
  })
}

test "each crew has its own last match, and one with no lineup is passed over" with test_tabs {
  play(() => {
    (derby, owls) = (set_up_played_derby(), add_crew("Owls", "cy", ["Cat", "Cal", "Col"]))
    rematch = schedule_rematch(derby)
    played = schedule(owls, derby.wolves, derby.rex_id, 48h, terms: wide_terms)
    owls.seal(played, [0, 1, 2])
    derby.wolves.seal(played, [1, 3, 0])
    play_out(derby.rex, played, [:away, :home, :away])
    signed_in("admin").send(calling_off(schedule(derby.wolves, owls, derby.rex_id, 72h)))

    tab = lineup_page(derby.ravens.captain, rematch)
    expect rivals_on(tab) == "Bea 3 Ben 1 Bix Bud 2" and are_marks_from(tab, played)
    tab.click("Use last lineup")
    expect draft_on(tab) == openers_draft and is_own_from(tab, derby.id)
  })
}

type Ending = left_open | called_off | walkover

test "a lineup that was never revealed is a last lineup only to whoever sealed it" with test_tabs {
  play(() => {
    (derby, owls) = (set_up_played_derby(), add_crew("Owls", "cy", ["Cat"]))
    (wolves, rematch) = (derby.wolves, schedule_rematch(derby))
    secret = schedule(wolves, owls, derby.rex_id, 25h, terms: wide_terms)
    wolves.seal(secret, [1, 3])
    wait(26h)
    match each(Ending.left_open, Ending.called_off, Ending.walkover) {
      :left_open => {}
      :called_off => signed_in("admin").send(calling_off(secret))
      :walkover => derby.rex.send(Server.refereeing.award_walkover(secret))
    }

    anns = lineup_page(derby.ravens.captain, rematch)
    expect rivals_on(anns) == openers_marks and are_marks_from(anns, derby.id)

    bos = lineup_page(wolves.captain, rematch)
    bos.click("Use last lineup")
    expect draft_on(bos) == "1 Ben 980, 2 Bud 1000" and is_own_from(bos, secret)

    (eve, eve_id) = invited("eve")
    wolves.appoint(eve_id)
    eves = lineup_page(eve, rematch)
    eves.click("Use last lineup")
    expect draft_on(eves) == "1 Bix 980, 2 Bea 1020, 3 Ben 980, R1 Bud 1000"
    expect is_own_from(eves, derby.id)
  })
}

test "an open page follows a reveal, and leaves the draft alone" with test_tabs {
  play(() => {
    derby = set_up_derby(terms: wide_terms)
    tab = lineup_page(derby.ravens.captain, schedule_rematch(derby))
    tab.click("Leave out Amy")
    seal_opener(derby)
    expect becomes_true(15s, () => rivals_on(tab) == "Bea 2 Ben 3 Bix 1 Bud R1")
    expect tab.texts(css(".pick strong")) == ["Abe", "Ada", "Ali", "Art"]
    tab.click("Use last lineup")
    expect tab.texts(css(".pick strong")) == ["Amy", "Ada", "Abe", "Art"]
  })
}
