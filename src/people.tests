import test_tabs { open_tab }
import server/scenarios { TestClient, anonymous, checkpoint }
import ./account { mailed_code, signed_in }
import ./crews { crew_named }
import ./helpers { add_crew, new_fixture, refusal }
import ./main { play }
import ./people
import ./reset
import ./roles { Role }
import ./scheduling

// Returns someone whom the admin has invited, and their account's id.
pub fn invited(name: Str, role: Role = :member) -> (TestClient, Text) {
  (admin, since) = (signed_in("admin"), checkpoint())
  admin.send(Server.people.invite(name, "{name}@example.com", role))
  anonymous().send(Server.reset.set_password(mailed_code(name, since), "a-password"))
  (signed_in(name), id_of(admin, name))
}

pub fn id_of(staff: TestClient, name: Str) -> Text {
  everyone = staff.send(Server.people.list())
  copy (everyone.first_where(it => it.email == "{name}@example.com") else panic("not listed")).id
}

test "an admin invites someone as an organizer, demotes them, and disables them"
    with scenarios, test_tabs {
  play(() => {
    (office, since) = (signed_in("admin").open_tab("/"), checkpoint())
    office.click("People")
    office.type("Their name", "ann")
    office.type("Their email", "ann@example.com")
    office.type("Their role", "organizer")
    office.click("Invite")
    anonymous().send(Server.reset.set_password(mailed_code("ann", since), "a-password"))

    ann = signed_in("ann")
    expect ann.send(Server.people.list()).size == 2
    office.click("Make ann@example.com member")
    expect ann.send(Server.people.list()) fails e and e.kind is :forbidden
    office.click("Disable ann@example.com")
    expect ann.send(Server.people.list()) fails e and e.kind is :signed_out
  })
}

test "an organizer can't give a role, or change their equals or an admin" with scenarios {
  play(() => {
    ((ann, _), _) = (invited("ann", :organizer), invited("bo", :organizer))
    inviting = Server.people.invite("cy", "cy@example.com", :organizer)
    expect ann.send(inviting) fails e and e.kind is :forbidden
    for person in ann.send(Server.people.list()) {
      expect ann.send(Server.people.set_disabled(person.id, true)) fails e and e.kind is :forbidden
    }
  })
}

test "each rank is offered just the accounts that it may change" with scenarios {
  play(() => {
    ((ann, _), (bo, _)) = (invited("ann", :admin), invited("bo", :organizer))
    (_, (_, di_id)) = (invited("cy", :organizer), invited("di"))
    for (staff, offered) in [(copy ann, "Admin bo cy di"), (copy bo, "di")] {
      listed = staff.send(Server.people.list()).filter(it => it.may_change)
      expect listed.map(it => it.name).sorted().join(" ") == offered
    }

    expect ann.send(Server.account.is_admin()) and not bo.send(Server.account.is_admin())
    expect refusal(bo, Server.people.set_role(di_id, :member)) == "You aren't allowed to do that."
  })
}

test "an admin can disable another, even the first, but not themselves" with scenarios {
  play(() => {
    ((ann, ann_id), first) = (invited("ann", :admin), signed_in("admin"))
    ann.send(Server.people.set_disabled(id_of(ann, "admin"), true))
    expect first.send(Server.people.list()) fails e and e.kind is :signed_out
    expect ann.send(Server.people.set_disabled(ann_id, true)) fails e and e.kind is :forbidden
  })
}

test "an invitation isn't withdrawn while a crew or a match names its person" with scenarios {
  play(() => {
    admin = signed_in("admin")
    ids = ["cy", "di", "ed"].map(name => {
      admin.send(Server.people.invite(name, "{name}@example.com", :member))
      id_of(admin, name)
    })

    _ = admin.send(Server.crews.add(crew_named("Apes", ids[0])))
    derby = new_fixture(add_crew("Ravens", "ann", []), add_crew("Wolves", "bo", []), ids[1])
    _ = admin.send(Server.scheduling.add(derby))
    for id in ids[..2] {
      expect refusal(admin, Server.people.withdraw(id))
        == "They're named as a captain or a referee. Replace them there, or disable them."
    }

    admin.send(Server.people.withdraw(ids[2]))
  })
}
