import tasks
import test_tabs { css }
import server/scenarios { start }
import ./account { signed_in }
import ./agenda
import ./boards { lineups_seen }
import ./crews { crew_named }
import ./helpers { promote_as_earlier_release, refusal, schedule, set_up_derby }
import ./main { play }
import ./people { id_of, invited }

with scenarios

pub const cannot_captain = "An organizer or an admin can't be a captain. Choose a member."

const cannot_promote =
  "They captain Ravens, and a captain can't be an organizer or an admin. Replace them there first."

test "neither an organizer nor an admin is appointed captain" {
  play(() => {
    (derby, (olga, olga_id)) = (set_up_derby(), invited("olga", :organizer))
    for id in [olga_id, id_of(olga, "admin")] {
      expect refusal(olga, derby.wolves.appointing(id)) == cannot_captain
      expect refusal(olga, Server.crews.add(crew_named("Owls", id))) == cannot_captain
    }
  })
}

test "a captain isn't made an organizer or an admin" {
  play(() => {
    (ravens, admin) = (set_up_derby().ravens, signed_in("admin"))
    for role in [Role.organizer, Role.admin] {
      expect refusal(admin, Server.people.set_role(ravens.captain_id, role)) == cannot_promote
    }
  })
}

test "a captain who hasn't accepted isn't promoted by a second invitation" {
  play(() => {
    admin = signed_in("admin")
    admin.send(Server.people.invite("Di", "di@example.com", :member))
    _ = admin.send(Server.crews.add(crew_named("Ravens", id_of(admin, "di"))))
    for (email, role) in [("di@example.com", Role.organizer), ("DI@Example.com", Role.admin)] {
      expect refusal(admin, Server.people.invite("Di", email, role)) == cannot_promote
    }

    expect admin.send(Server.people.list()).map(it => it.role) == [:admin, :member]
    admin.send(Server.people.invite("Di", "di@example.com", :member))
  })
}

test "a captain isn't made an admin by the server's settings" {
  play(() => {
    (_, admin) = (set_up_derby(), signed_in("admin"))
    admin.send(Server.people.invite("Di", "di@example.com", :member))
    _ = admin.send(Server.crews.add(crew_named("Owls", id_of(admin, "di"))))
    start(["ADMIN_EMAIL={each("ann", "di")}@example.com"])
    expect admin.send(Server.people.list()).count(it => it.role != :member) == 1
  })
}

test "when an appointment races a promotion, just one of them counts" {
  play(() => {
    (admin, (_, di_id)) = (signed_in("admin"), invited("di"))
    racers = [
      admin.new_call(Server.crews.add(crew_named("Owls", di_id))),
      admin.new_call(Server.people.set_role(di_id, :organizer)),
    ]

    replies = simulate(only: [], () => tasks.map(racers, call => call.send()))
    expect replies.map(reply => reply.status()).sorted() == [200, 400]
  })
}

test "organizers are offered as referees and not as captains, and are told why" with test_tabs {
  play(() => {
    (derby, _) = (set_up_derby(), invited("olga", :organizer))
    tab = signed_in("admin").open_tab("/crews")
    tab.click("New crew")
    tab.type("Captain", "example")
    members = ["ann", "bo", "rex"].map(name => "{name} ({name}@example.com)")
    expect tab.texts(css("[role=option]")) == members

    tab.visit("/matches/{derby.id}")
    tab.click("Edit match")
    tab.type("Referee", "olga")
    expect tab.texts(css("[role=option]")) == ["olga (olga@example.com)"]

    tab.visit("/people")
    tab.click("Make ann@example.com organizer")
    expect tab.has_text(css("body"), cannot_promote)
  })
}

// ## Someone whom an earlier release saved as both

const has_both = "You can't seal while you're both a captain and an organizer or admin. Ask an admin to make you a member, or another organizer to replace you as captain."

test "someone who is already both can't seal until they've lost a title" with test_tabs {
  play(() => {
    (derby, admin) = (set_up_derby(), signed_in("admin"))
    (ravens, ann) = (derby.ravens, derby.ravens.captain)
    promote_as_earlier_release(ravens.captain_id, role: each(Role.organizer, Role.admin))
    expect refusal(ann, ravens.sealing(derby.id, [0])) == has_both
    mine = ann.send(Server.agenda.mine())
    expect mine.crew?.id == ravens.id and mine.duties.is_empty()
    tab = ann.open_tab("/matches/{derby.id}")
    tab.click("Your lineup")
    expect tab.is_visible(has_both)
      and tab.is_visible("People")
      and not tab.is_visible("Seal lineup")

    admin.send(Server.people.set_role(ravens.captain_id, :member))
    ravens.seal(derby.id, [0])
  })
}

test "someone who is already both can still try out an order while their crew waits"
    with test_tabs {
  play(() => {
    derby = set_up_derby()
    id = schedule(derby.wolves, derby.ravens, none, 168h)
    promote_as_earlier_release(derby.ravens.captain_id)
    tab = derby.ravens.captain.open_tab("/matches/{id}/lineup")
    expect tab.is_visible(has_both) and tab.count(css("#waiting")) == 1
    expect tab.is_visible("Leave out Ada") and tab.is_disabled("Seal lineup")
  })
}

test "someone who is already both keeps what they sealed, and their crew can be edited" {
  play(() => {
    (derby, admin) = (set_up_derby(), signed_in("admin"))
    (ravens, ann_id) = (derby.ravens, derby.ravens.captain_id)
    ravens.seal(derby.id, [1, 0])
    promote_as_earlier_release(ann_id)
    expect refusal(admin, Server.people.set_role(ann_id, :admin)) == cannot_promote
    _ = admin.send(ravens.editing(it => { it = crew_named("Crows", ann_id) }))
    derby.wolves.seal(derby.id, [0])
    expect lineups_seen(derby.rex, derby.id) == ["Abe Ada", "Bea"]
  })
}
