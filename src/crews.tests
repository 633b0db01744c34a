import test_tabs { css }
import server/scenarios { anonymous }
import ./account { joined, signed_in }
import ./main { play }
import ./people { invited }

with scenarios

pub fn crew_named(name: Str, captain_id: Text? = none) -> Details {
  Details { name, park: "{name} Park", captain_id }
}

test "an organizer adds a crew with a captain, and edits it" with test_tabs {
  play(() => {
    (_, tab) = (joined("ann"), signed_in("admin").open_tab("/crews"))
    tab.click("New crew")
    tab.type("Name", "Ravens")
    tab.type("Home park", "Leith Links")
    tab.type("Captain", "an")
    tab.click("ann (ann@example.com)")
    tab.click("Add crew")
    expect tab.is_visible("Leith Links · Captained by ann")

    tab.click("Edit crew")
    tab.type("Name", "Iron Ravens")
    tab.type("Captain", "")
    tab.click("Save")
    expect tab.texts(css("h1")) == ["Iron Ravens"]
      and tab.is_visible("Leith Links · No captain yet")
  })
}

test "crews don't share a name or a captain, and a captain has an active account" {
  play(() => {
    (admin, (_, ann_id), (_, bo_id)) = (signed_in("admin"), invited("ann"), invited("bo"))
    _ = admin.send(Server.crews.add(crew_named("Ravens", ann_id)))
    expect admin.send(Server.crews.add(crew_named(" RAVENS"))) fails e
      and e.message == "Another crew has that name."
    expect admin.send(Server.crews.add(crew_named("Wolves", ann_id))) fails e
      and e.message == "They already captain Ravens."

    admin.send(Server.people.set_disabled(bo_id, true))
    for id in [bo_id, "nobody"] {
      expect admin.send(Server.crews.add(crew_named("Wolves", id))) fails e
        and e.message == "Choose someone who has an active account."
    }
  })
}

test "a captain can't add or edit a crew, and a visitor can't list them" {
  play(() => {
    (ann, ann_id) = invited("ann")
    ravens = crew_named("Ravens", ann_id)
    id = signed_in("admin").send(Server.crews.add(ravens))
    expect ann.send(Server.crews.add(crew_named("Wolves"))) fails e and e.kind is :forbidden
    expect ann.send(Server.crews.update(id, Edit.of(ravens, crew_named("Crows")))) fails e
      and e.kind is :forbidden
    expect anonymous().send(Server.crews.list()) fails e and e.kind is :signed_out
  })
}
