import calls { Edit }
import server/scenarios
import ./account { signed_in }
import ./crews { crew_named }
import ./helpers { refusal, set_up_derby }
import ./main { play }
import ./people { id_of, invited }

with scenarios

const cannot_captain = "An organizer or an admin can't be a captain. Choose a member."

const cannot_promote =
  "They captain Ravens, and a captain can't be an organizer or an admin. Replace them there first."

test "neither an organizer nor an admin is appointed captain" {
  play(() => {
    (derby, (olga, olga_id)) = (set_up_derby(), invited("olga", :organizer))
    was = crew_named("Wolves", derby.wolves.captain_id)
    for id in [olga_id, id_of(olga, "admin")] {
      takeover = Server.crews.update(derby.wolves.id, Edit.of(was, crew_named("Wolves", id)))
      expect refusal(olga, takeover) == cannot_captain
      expect refusal(olga, Server.crews.add(crew_named("Owls", id))) == cannot_captain
    }
  })
}

test "a captain isn't made an organizer or an admin" {
  play(() => {
    (ravens, admin) = (set_up_derby().ravens, signed_in("admin"))
    for role in [Role.organizer, Role.admin] {
      expect refusal(admin, Server.people.set_role(ravens.captain_id, role)) == cannot_promote
    }
  })
}

test "a captain who hasn't accepted isn't promoted by a second invitation" {
  play(() => {
    admin = signed_in("admin")
    admin.send(Server.people.invite("Di", "di@example.com", :member))
    _ = admin.send(Server.crews.add(crew_named("Ravens", id_of(admin, "di"))))
    for (email, role) in [("di@example.com", Role.organizer), ("DI@Example.com", Role.admin)] {
      expect refusal(admin, Server.people.invite("Di", email, role)) == cannot_promote
    }

    expect admin.send(Server.people.list()).map(it => it.role) == [:admin, :member]
    admin.send(Server.people.invite("Di", "di@example.com", :member))
  })
}
