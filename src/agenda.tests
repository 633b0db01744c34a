import calls { Edit }
import test_tabs { css }
import server/scenarios { becomes_true, TestClient, wait }
import ./account { joined, signed_in }
import ./helpers {
  add_crew, move_to, new_fixture, play_out, promote_as_earlier_release, schedule, set_up_derby,
  set_up_revealed_derby,
}
import ./main { play }
import ./people { invited }
import ./refereeing
import ./scheduling
import ./state { Plan }
import ./boards

with scenarios

fn jobs(client: TestClient) -> List<Job> {
  client.send(Server.agenda.mine()).duties.map(it => it.job)
}

test "each person is shown what's waiting for them, until they've done it" {
  play(() => {
    (derby, admin) = (set_up_derby(), signed_in("admin"))
    derby.ravens.seal(derby.id, [0, 1, 2])
    expect jobs(derby.ravens.captain) == [] and jobs(derby.wolves.captain) == [:seal]
    expect jobs(derby.rex) == [:referee] and jobs(admin) == []

    derby.wolves.seal(derby.id, [0, 1, 2])
    play_out(derby.rex, derby.id, [:home, :home, :home])
    _ = admin.send(Server.scheduling.add(new_fixture(derby.wolves, derby.ravens, none)))
    expect jobs(derby.rex) == [] and jobs(admin) == [:appoint_referee]
  })
}

test "a match needs another referee if its own is made a captain" {
  play(() => {
    derby = set_up_derby()
    derby.wolves.appoint(derby.rex_id)
    expect jobs(derby.rex) == [:seal] and jobs(signed_in("admin")) == [:appoint_referee]
  })
}

test "a match needs another referee if its own is disabled" with test_tabs {
  play(() => {
    (derby, admin) = (set_up_revealed_derby(), signed_in("admin"))
    tab = admin.open_tab("/")
    admin.send(Server.people.set_disabled(derby.rex_id, true))
    expect jobs(admin) == [:appoint_referee]
    expect becomes_true(15s, () => tab.is_visible("This match needs a referee"))
  })
}

type Turn = disable | enable | make_captain | replace_captain | promote | sack

test "organizers are asked for a referee just when the match's own can't record" (
  turns: [Turn; 3],
) {
  play(() => {
    (derby, admin) = (set_up_revealed_derby(), signed_in("admin"))
    (rex_id, wolves) = (derby.rex_id, derby.wolves)
    var is_disabled = false, is_organizer = false
    for turn in turns {
      plan = admin.send(Server.boards.show(derby.id)).plan
      if turn is :disable | :enable { is_disabled = turn == :disable }
      match turn {
        :disable | :enable => admin.send(Server.people.set_disabled(rex_id, is_disabled))
        :make_captain => if not is_disabled {
          admin.send(Server.people.set_role(rex_id, :member))
          wolves.appoint(rex_id)
          if is_organizer { promote_as_earlier_release(rex_id) }
        }
        :replace_captain => wolves.appoint(none)
        :promote => {
          promote_as_earlier_release(rex_id)
          is_organizer = true
        }
        :sack => _ = admin.send(Server.scheduling.replan(derby.id, Edit.of(plan, Plan {
          ..plan,
          referee_id: none,
        })))
      }

      rex = if is_disabled { copy derby.rex } else { signed_in("rex") }
      marking = Server.refereeing.set_absent(derby.id, wolves.ids[0], true)
      can_record = rex.post_call(marking).status() == 200
      expect jobs(admin).has(:appoint_referee) != can_record
    }
  })
}

test "a forgotten match is on the organizers' duties until it's called off" with test_tabs {
  play(() => {
    (derby, (olga, _)) = (set_up_derby(), invited("olga", :organizer))
    wait(24h - 1m)
    expect jobs(olga) == []
    wait(1m)
    expect jobs(signed_in("admin")) == [:move_or_call_off]
    expect jobs(derby.rex) == [:referee] and jobs(derby.ravens.captain) == [:seal]

    tab = olga.open_tab("/")
    expect tab.texts(css(".duties strong")) == ["This match started with no lineups"]
    expect tab.texts(css(".duties small")) == ["Ravens v Wolves · Mar 2, 2027, 9:00 AM"]
    for label in ["Move it or call it off", "Call off", "Call it off"] { tab.click(label) }
    tab.visit("/")
    expect tab.count(css(".duties")) == 0
  })
}

test "a match is no longer forgotten once it's moved, or either crew seals" {
  play(() => {
    (derby, admin) = (set_up_derby(), signed_in("admin"))
    wait(25h)
    match each(0..3) {
      0 => derby.ravens.seal(derby.id, [0])
      1 => derby.wolves.seal(derby.id, [0])
      else => move_to(admin, derby.id, Clock.now() + 1h)
    }

    expect jobs(admin) == []
  })
}

test "a forgotten match isn't hidden by another duty, and doesn't hide one" with test_tabs {
  play(() => {
    (derby, (olga, olga_id)) = (set_up_derby(), invited("olga", :organizer))
    _ = schedule(derby.ravens, derby.wolves, olga_id, 1h)
    _ = schedule(derby.ravens, derby.wolves, none, 2h)
    wait(3h)
    expect olga.open_tab("/").texts(css(".duties a"))
      == ["Open the match", "Move it or call it off", "Move it or call it off", "Appoint one"]
  })
}

test "the first screen shows five duties: a lineup that's due, and then the soonest"
    with test_tabs {
  play(() => {
    (derby, owls) = (set_up_derby(), add_crew("Owls", "cy", []))
    (ann, ann_id) = (derby.ravens.captain, derby.ravens.captain_id)
    ids = [4h, 2h, 3h, 1h].map(delay => schedule(derby.wolves, owls, ann_id, delay))
    tab = ann.open_tab("/")
    expect tab.count(css(".duties li")) == 5 and not tab.is_visible("Show all")

    last_id = schedule(derby.wolves, owls, ann_id, 5h)
    expect ann.send(Server.agenda.mine()).duties.map(it => it.summary.id)
      == [derby.id, ids[3], ids[1], ids[2], ids[0], last_id]
    expect becomes_true(15s, () => tab.is_visible("6 duties are waiting for you"))
    expect tab.texts(css(".duties a"))
      == List<Text>.filled_by(5, i => if i == 0 { "Pick your lineup" } else { "Open the match" })
    tab.click("Show all")
    expect tab.count(css(".duties li")) == 6
    tab.click("Show fewer")
    expect tab.count(css(".duties li")) == 5
  })
}

test "the first screen has the leaders, and takes a captain to their lineup" with test_tabs {
  play(() => {
    derby = set_up_revealed_derby()
    play_out(derby.rex, derby.id, [:away, :home, :away])
    id = signed_in("admin")
      .send(Server.scheduling.add(new_fixture(derby.wolves, derby.ravens, none)))
    derby.wolves.seal(id, [0])
    tab = derby.ravens.captain.open_tab("/")
    expect tab.texts(css(".leaders a")) == ["Wolves", "Ravens", "Abe", "Bea", "Bix", "Amy", "Art"]
    expect tab.texts(css(".leaders .number"))
      == ["3 pts", "0 pts", "1020", "1020", "1020", "1000", "1000"]
    expect tab.texts(css(".match .badge")) == ["Lineups due", "Final"]
    expect tab.texts(css(".side:has(.seal) strong")) == ["Wolves"]
    tab.click("Pick your lineup")
    expect tab.address() == "/matches/{id}/lineup"
  })
}

test "a new league says what to do, and each of its screens has something to show" with test_tabs {
  play(() => {
    expect signed_in("admin").open_tab("/", browser: "admin").is_visible("Add the crews")
    tab = joined("fan").open_tab("/")
    expect tab.is_visible("The bars are empty") and not tab.is_visible("Add the crews")
    for (link, words) in [
      ("Matches", "Nothing is scheduled."),
      ("Standings", "No crews yet."),
      ("Ratings", "No athletes yet."),
      ("Rules", "a 1000 who beats an 1100 takes 25."),
    ] {
      tab.click(link)
      expect tab.has_text(css("main"), words)
    }

    tab.visit("/matches/none")
    expect tab.is_visible("There's no such match.")
  })
}

test "each link in the top bar leads to its screen" with test_tabs {
  play(() => {
    tab = signed_in("admin").open_tab("/account")
    addresses = tab.texts(css("nav a")).map(label => {
      tab.click(label)
      tab.address()
    })

    expect addresses == ["/", "/matches", "/crews", "/athletes", "/rules", "/people"]
  })
}
