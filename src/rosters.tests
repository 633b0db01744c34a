import tasks
import test_tabs { css }
import server/saved_state
import server/scenarios { wait }
import ./account { signed_in }
import ./helpers { add_crew, Derby, refusal, save_as_earlier_release, set_up_derby }
import ./main { play }
import ./lineups

with scenarios

test "a captain adds, renames, retires and brings back an athlete" with test_tabs {
  play(() => {
    ravens = add_crew("Ravens", "ann", [])
    tab = ravens.captain.open_tab("/crews/{ravens.id}")
    expect tab.is_visible("No athletes yet.") and not tab.is_visible("Edit crew")
    for name in ["Ada", "Abbe"] {
      tab.type("New athlete", name)
      tab.click("Add")
    }

    tab.click("Rename Abbe")
    tab.type("Name", "Abe")
    tab.click("Save")
    tab.click("Retire Ada")
    expect tab.texts(css("tbody td:first-child")) == ["Abe"]
    expect tab.texts(css(".retired li div")) == ["Ada"]
    tab.click("Bring back Ada")
    expect tab.texts(css("tbody td:first-child")) == ["Abe", "Ada"]
    expect tab.texts(css("tbody strong")) == ["1000", "1000"]
  })
}

test "a name is on a roster once, even after its athlete retires" {
  play(() => {
    ravens = add_crew("Ravens", "ann", ["Ada", "Abe"])
    ann = ravens.captain
    expect refusal(ann, Server.rosters.add(ravens.id, "ada ")) == "Ada is already on this roster."
    expect refusal(ann, Server.rosters.rename(ravens.ids[1], Edit.of("Abe", "Ada")))
      == "Ada is already on this roster."
    ann.send(Server.rosters.set_retired(ravens.ids[0], true))
    expect refusal(ann, Server.rosters.add(ravens.id, "Ada"))
      == "Ada is retired from this crew. Bring them back instead."
    _ = add_crew("Wolves", "bo", ["Ada"])
  })
}

test "a rival captain can read a roster, but not change it" with test_tabs {
  play(() => {
    (ravens, bo) = (add_crew("Ravens", "ann", ["Ada"]), add_crew("Wolves", "bo", []).captain)
    tab = bo.open_tab("/crews/{ravens.id}")
    expect tab.is_visible("Ada") and not tab.is_visible("Add") and not tab.is_visible("Retire Ada")

    reason = "Only this crew's captain can change its roster."
    expect refusal(bo, Server.rosters.add(ravens.id, "Mole")) == reason
    expect refusal(bo, Server.rosters.rename(ravens.ids[0], Edit.of("Ada", "Mole"))) == reason
    expect refusal(bo, Server.rosters.set_retired(ravens.ids[0], true)) == reason
  })
}

// ## The size of a roster

const is_full = "A crew can have at most 200 active athletes. Retire someone to make room."

test "a crew has at most 200 active athletes" {
  play(() => {
    (ravens, admin) = (add_crew("Ravens", "ann", ["Ada", "Abe"]), signed_in("admin"))
    (ann, abe_id) = (ravens.captain, ravens.ids[1])
    ann.send(Server.rosters.set_retired(ravens.ids[0], true))
    for number in 2..=200 { _ = ann.send(Server.rosters.add(ravens.id, "No. {number}")) }
    adding = Server.rosters.add(ravens.id, "Axl")
    bringing_back = Server.rosters.set_retired(ravens.ids[0], false)
    for keeper in [copy ann, admin] {
      expect refusal(keeper, adding) == is_full and refusal(keeper, bringing_back) == is_full
    }

    // Another crew has its own room, and someone who is already active needs none.
    _ = add_crew("Wolves", "bo", ["Bea"])
    ann.send(Server.rosters.set_retired(abe_id, false))

    ann.send(Server.rosters.set_retired(abe_id, true))
    if each(true, false) {
      _ = ann.send(adding)
      expect refusal(ann, bringing_back) == is_full
    } else {
      ann.send(bringing_back)
      expect refusal(ann, adding) == is_full
    }
  })
}

// Returns the derby, with enough saved athletes to make the Ravens this many.
fn derby_with_ravens(size: Int) -> Derby {
  var derby = set_up_derby()
  (crew_id, captain_id) = (copy derby.ravens.id, copy derby.ravens.captain_id)
  ids = List.filled_by(size - derby.ravens.ids.size, number => "No. {number}")
  save_as_earlier_release((db, tx) => {
    saved_state.act_as(edit tx, captain_id)
    for id in ids {
      db.athletes.insert(id, Athlete { crew_id, name: id, added_at: tx.now })
    }
  })

  derby.ravens.ids += ids
  derby
}

test "when a captain and an organizer race for the last place, one of them gets it" {
  play(() => {
    (ravens, admin) = (derby_with_ravens(200).ravens, signed_in("admin"))
    admin.send(Server.rosters.set_retired(ravens.ids[0], true))
    racers = [
      ravens.captain.new_call(Server.rosters.add(ravens.id, "Axl")),
      admin.new_call(Server.rosters.set_retired(ravens.ids[0], false)),
    ]

    replies = simulate(only: [], () => tasks.map(racers, call => call.send()))
    expect replies.map(reply => reply.status()).sorted() == [200, 400]
  })
}

test "a saved roster that's too large can be picked from and mended, but not added to"
    with test_tabs {
  play(() => {
    derby = derby_with_ravens(203)
    (ravens, ann) = (derby.ravens, derby.ravens.captain)
    _ = ann.send(Server.rosters.rename(ravens.ids[0], Edit.of("Ada", "Adah")))
    ann.send(Server.rosters.set_retired(ravens.ids[0], true))
    expect ann.send(Server.lineups.choices(derby.id)).own.size == 202
    ann.send(Server.lineups.seal(derby.id, ravens.ids[1..]))

    tab = ann.open_tab("/crews/{ravens.id}")
    tab.type("New athlete", "Axl")
    tab.click(each("Add", "Bring back Adah"))
    expect tab.has_text(css("body"), is_full)
  })
}
