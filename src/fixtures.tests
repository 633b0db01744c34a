import test_tabs { BrowserTab, css }
import server/scenarios
import ./account { signed_in }
import ./helpers {
  add_bare_crews, add_ravens, add_wolves, calling_off, FourCrews, match_ids, play_out, reopening,
  schedule, set_up_four_crews, spring_cup, start_season,
}
import ./main { play }
import ./people { invited }

with scenarios

// The Owls drop out of a season with this many crews, which meet twice, and the Ravens then beat
// the Wolves 2–1 in round 1. Returns the ids of the Owls' matches, latest first.
fn drop_out(four: FourCrews, crew_count: Int) -> List<Text> {
  admin = signed_in("admin")
  var crew_ids = [four.owls.id, four.ravens.id] + add_bare_crews(crew_count - 3)
  crew_ids.insert((crew_count - 1) / 2 * 2, four.wolves.id)  // opposite the Ravens in the draw
  _ = start_season(spring_cup(crew_ids, [four.rex_id], :twice))
  dropped_ids = admin.send(Server.fixtures.of_crew(four.owls.id)).map(it => it.id)
  for id in dropped_ids { admin.send(calling_off(id)) }
  first = admin.send(Server.fixtures.of_crew(four.ravens.id)).last() else panic("they have matches")
  four.win(first.id, four.ravens, four.wolves, 2)
  dropped_ids
}

// The ids of the matches in a section of the screen.
fn listed_ids(tab: BrowserTab, section: Str) -> List<Text> {
  List.filled_by(tab.count(css("{section} .match")), i => {
    address = tab.attribute(css("{section} li:nth-child({i + 1}) .match"), "href") else ""
    address.replace("/matches/", "")
  })
}

fn expect_the_result_alone(tab: BrowserTab, section: Str) {
  expect tab.texts(css("{section} .badge")) == ["Final"]
  expect tab.texts(css("{section} .beaten strong")) == ["Wolves"]
  expect tab.texts(css("{section} .side:not(.beaten) > :is(strong, b)")) == ["Ravens", "2"]
}

test "called-off matches have a list of their own, and leave it when they're reopened"
    with test_tabs {
  play(() => {
    (four, admin) = (set_up_four_crews(), signed_in("admin"))
    dropped_ids = drop_out(four, 3)
    tab = four.rex.open_tab("/")
    expect_the_result_alone(tab, "[aria-label='Latest results']")
    tab.click("All results")
    expect_the_result_alone(tab, "#results")
    expect dropped_ids.size == 4 and listed_ids(tab, "#called-off") == dropped_ids

    admin.send(reopening(dropped_ids[0]))
    tab.reload()
    expect listed_ids(tab, "#called-off") == dropped_ids[1..]
    expect listed_ids(tab, "#upcoming").has(dropped_ids[0])
  })
}

test "38 called-off matches don't bury the one result, and each can be reached" with test_tabs {
  set_time_limit(2m)
  play(() => {
    four = set_up_four_crews()
    dropped_ids = drop_out(four, 20)
    tab = four.rex.open_tab("/")
    expect_the_result_alone(tab, "[aria-label='Latest results']")
    tab.click("All results")
    expect_the_result_alone(tab, "#results")
    expect dropped_ids.size == 38 and listed_ids(tab, "#called-off") == dropped_ids[..30]
    tab.click("Older called-off matches")
    expect listed_ids(tab, "#called-off") == dropped_ids[30..]
    expect tab.count(css(".match")) == 8 and not tab.is_visible("Older called-off matches")
  })
}

fn expect_lists(tab: BrowserTab, headings: [Text], cards: Int) {
  expect tab.texts(css("main h2")) == headings and tab.count(css(".match")) == cards
}

test "an older page of called-off matches is shown by itself, and leads back" with test_tabs {
  play(() => {
    (ravens, wolves, admin) = (add_ravens(), add_wolves(), signed_in("admin"))
    for _ in 0..31 { admin.send(calling_off(schedule(ravens, wolves, none, 24h))) }
    tab = ravens.captain.open_tab("/matches")
    expect_lists(tab, ["Coming up", "Results", "Called off"], 30)
    expect not tab.is_visible("Latest called-off matches")
    tab.click("Older called-off matches")
    expect_lists(tab, ["Called off"], 1)
    tab.click("Latest called-off matches")
    expect_lists(tab, ["Coming up", "Results", "Called off"], 30)
  })
}

test "a match says that lineups are due only while a crew may seal" with test_tabs {
  play(() => {
    (four, (sue, sue_id)) = (set_up_four_crews(), invited("sue"))
    season_id = start_season(spring_cup(four.ids(), [four.rex_id, sue_id]))
    (ids, tab) = (match_ids(season_id), four.rex.open_tab("/seasons/{season_id}"))
    (due, later, badges) = ("Lineups due", "Scheduled", css(".match .badge"))
    expect tab.texts(badges) == [due, due, later, later, later, later]
    tab.visit("/matches/{ids[2]}")
    expect tab.texts(css(".scoreboard .badge")) == [later]
    expect tab.is_visible("Both lineups appear here the moment that the second one is sealed.")

    // In round 2, the Wolves meet the Foxes and the Owls meet the Ravens.
    four.win(ids[0], four.wolves, four.owls, 2)
    tab.visit("/matches")
    expect tab.texts(badges) == [due, due, due, later, later, "Final"]
    four.wolves.seal(ids[2], [0])
    tab.visit("/seasons/{season_id}")
    expect tab.texts(badges) == ["Final", due, later, due, later, later]
    for crew in [four.ravens, four.foxes] { crew.seal(ids[1], [0, 1, 2]) }
    play_out(sue, ids[1], [:home, :home, :home])
    tab.reload()
    expect tab.texts(badges) == ["Final", "Final", due, due, later, later]
  })
}
