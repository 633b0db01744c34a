import test_tabs { BrowserTab, css }
import server/scenarios { becomes_true, wait }
import ./account { signed_in }
import ./boards
import ./helpers {
  Derby, play_out, refusal, reopening, schedule, seen_by, set_up_revealed_derby, set_up_small_derby,
}
import ./main { play }
import ./refereeing
import ./rosters

with scenarios

// Plays the derby, which leaves Ada, Ben and Ali on 1020, and Bea, Abe and Bix on 980. Returns it,
// and the id of a rematch that's still to be picked for.
fn set_up_rematch() -> (Derby, Text) {
  derby = set_up_revealed_derby()
  play_out(derby.rex, derby.id, [:home, :away, :home])
  wait(48h)
  (derby, schedule(derby.wolves, derby.ravens, derby.rex_id, 24h))
}

// Bea upsets Ada for 22 points, and Ali beats Ben, an equal, for 20. Amy and Bud don't duel.
fn play_rematch(derby: Derby, id: Str) {
  derby.ravens.seal(id, [2, 3, 0])
  derby.wolves.seal(id, [1, 3, 0])
  derby.rex.send(Server.refereeing.set_absent(id, derby.ravens.ids[3], true))
  play_out(derby.rex, id, [:away, :home, :home])
}

test "a result decides who can't be hidden low in the next lineup, or on its bench" {
  play(() => {
    (derby, id) = set_up_rematch()
    (ravens, ann) = (derby.ravens, derby.ravens.captain)
    reason = "Ada can't go below Abe, who is rated 40 lower. The margin is 30."
    expect refusal(ann, ravens.sealing(id, [1, 0, 3])) == reason
    expect refusal(ann, ravens.sealing(id, [1, 3, 0])) == reason
    expect refusal(ann, ravens.sealing(id, [3, 4, 1, 0])) == reason
    ravens.seal(id, [3, 0, 2, 1, 4])
  })
}

test "the page warns a captain who hides an athlete, and can put that right" with test_tabs {
  play(() => {
    (derby, id) = set_up_rematch()
    tab = derby.ravens.captain.open_tab("/matches/{id}/lineup")
    expect tab.texts(css(".pick .number")) == ["1020", "1020", "1000", "1000", "980"]
    tab.click("Leave out Ada")
    tab.click("Pick Ada")
    expect tab.is_visible("Ada can't go below Abe, who is rated 40 lower. The margin is 30.")
    expect tab.texts(css(".pick small")) == ["Too strong to go below Abe"]
    expect tab.is_disabled("Seal lineup")
    tab.click("Strongest first")
    expect tab.texts(css(".pick strong")) == ["Ada", "Ali", "Amy", "Art", "Abe"]
    expect tab.is_enabled("Seal lineup")
  })
}

test "the ratings, a roster and an athlete's history follow the results" with test_tabs {
  play(() => {
    (derby, id) = set_up_rematch()
    play_rematch(derby, id)
    derby.ravens.captain.send(Server.rosters.set_retired(derby.ravens.ids[4], true))
    tab = derby.rex.open_tab("/athletes")
    expect tab.texts(css("tbody td")).chunks(6).map(cells => cells.join(" ")) == [
      "1 Ali Ravens 2 0 1040",
      "2 Bea Wolves 1 1 1002",
      "3 Amy Ravens 0 0 1000",
      "3 Ben Wolves 1 1 1000",
      "3 Bud Wolves 0 0 1000",
      "6 Ada Ravens 1 1 998",
      "7 Abe Ravens 0 1 980",
      "7 Bix Wolves 0 1 980",
    ]

    tab.click("Ada")
    expect tab.texts(css(".stats dd")) == ["998", "1020", "1", "1"]
    expect tab.texts(css("tbody td")).chunks(5).map(cells => cells.join(" "))
      == ["Bea Mar 4, 2027 3 Lost −22 998", "Bea Mar 2, 2027 1 Won +20 1020"]
    expect tab.texts(css(".chart text")) == ["1000", "1020", "998"]
    heights = [1, 2, 3].map(n => tab.attribute(css("circle:nth-of-type({n})"), "cy") else "")
    expect heights == ["90%", "0%", "100%"]

    tab.click("Ravens")
    expect tab.texts(css("tbody td")).chunks(4).map(cells => cells.join(" "))
      == ["Ali 1040 2 0", "Amy 1000 0 0", "Ada 998 1 1", "Abe 980 0 1"]
    expect tab.texts(css(".match .score")) == ["2", "1", "2", "1"]
    expect tab.texts(css(".match .beaten strong")) == ["Ravens", "Wolves"]

    // The first match keeps the ratings that it was sealed with, and the points that it moved.
    tab.visit("/matches/{derby.id}")
    expect tab.texts(css("#lineup-home .rating")) == ["1000", "1000", "1000", "1000", "1000"]
    tab.visit("/matches/{id}")
    expect tab.texts(css(".outcome small")) == ["−20", "+20", "+22", "−22"]
  })
}

test "results count in the order of their starts, and not of their scheduling or declaring" {
  play(() => {
    derby = set_up_revealed_derby()
    sooner_id = schedule(derby.ravens, derby.wolves, derby.rex_id, 1h)
    for crew in [derby.ravens, derby.wolves] { crew.seal(sooner_id, [0, 1, 2]) }
    play_out(derby.rex, derby.id, [:home, :home, :home])
    play_out(derby.rex, sooner_id, [:away, :home, :home])
    ada = derby.rex.send(Server.athletes.profile(derby.ravens.ids[0]))
    expect ada.duels.map(duel => duel.rating) == [980, 1002]
  })
}

test "correcting an old result corrects the ratings that came after it" {
  play(() => {
    (derby, id) = set_up_rematch()
    play_rematch(derby, id)
    (admin, rex) = (signed_in("admin"), derby.rex)
    ada = Server.athletes.profile(derby.ravens.ids[0])
    admin.send(reopening(derby.id))
    expect rex.send(ada).duels.map(duel => duel.rating) == [980]

    for _ in 0..3 { rex.send(Server.refereeing.undo(seen_by(rex, derby.id))) }
    play_out(rex, derby.id, [:away, :away, :home])
    expect rex.send(ada).duels.map(duel => duel.rating) == [980, 962]
    expect rex.send(ada).athlete.rating == 962
  })
}

fn names_ranked(tab: BrowserTab) -> List<Text> { tab.texts(css("tbody .name-link")) }

test "an athlete who retires after the seal still duels and is rated, but isn't ranked"
    with test_tabs {
  play(() => {
    derby = set_up_small_derby()
    (ravens, ada_id) = (derby.ravens, derby.ravens.ids[0])
    ravens.seal(derby.id, [0, 1, 2])
    ravens.captain.send(Server.rosters.set_retired(ada_id, true))
    derby.wolves.seal(derby.id, [0, 1, 2])
    expect derby.rex.send(Server.boards.show(derby.id)).duels[0].slots.home.entry?.name == "Ada"
    play_out(derby.rex, derby.id, [:home, :home, :home])

    tab = derby.rex.open_tab("/athletes/{ada_id}")
    expect tab.is_visible("Retired") and tab.texts(css(".stats dd"))[0] == "1020"
    tab.click("Ratings")
    expect names_ranked(tab) == ["Abe", "Ali", "Bea", "Ben", "Bix"]
  })
}

test "a search of the ratings looks at names and crews, and not at figures" with test_tabs {
  play(() => {
    tab = set_up_small_derby().rex.open_tab("/athletes")
    cases: List<(Str, List<Text>)> = [
      ("bi", ["Bix"]),
      ("wolves", ["Bea", "Ben", "Bix"]),
      ("1000", []),
    ]

    for (typed, found) in cases {
      tab.type(css("input[type=search]"), typed)
      expect becomes_true(2s, () => names_ranked(tab) == found)
    }
  })
}
