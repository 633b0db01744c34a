import calls { Edit }
import test_tabs { css }
import server/scenarios { TestClient, becomes_true, kill, start }
import ./account { signed_in }
import ./helpers { refusal, schedule, set_up_derby, TestCrew }
import ./main { play }
import ./refereeing
import ./rosters

with scenarios

// The names in each lineup that the client is sent, or "?" if they aren't sent it.
pub fn lineups_seen(client: TestClient, id: Str) -> List<Text> {
  corners = client.send(Server.boards.show(id)).corners
  Side.all.map(
    side => corners.on(side).lineup.map(all => all.map(it => it.name).join(" ")) else "?"
  )
}

test "a lineup is its captain's secret until both are sealed, through a restart too" {
  play(() => {
    derby = set_up_derby()
    others = [derby.ravens.captain, derby.rex, signed_in("admin")]
    derby.wolves.seal(derby.id, [2, 0, 1, 3])
    kill()
    start([])
    expect lineups_seen(derby.wolves.captain, derby.id) == ["?", "Bix Bea Ben Bud"]
    for other in others { expect lineups_seen(other, derby.id) == ["?", "?"] }

    // Retiring an athlete is no way to change the lineup.
    derby.wolves.captain.send(Server.rosters.set_retired(derby.wolves.ids[2], true))
    derby.ravens.seal(derby.id, [4, 3])
    for other in others {
      expect lineups_seen(other, derby.id) == ["Art Amy", "Bix Bea Ben Bud"]
    }
  })
}

// Swaps the names of the crew's first two athletes, by way of a third name.
fn swap_names(client: TestClient, crew: TestCrew, first: Str, second: Str) {
  _ = client.send(Server.rosters.rename(crew.ids[0], Edit.of(first, "Spare")))
  _ = client.send(Server.rosters.rename(crew.ids[1], Edit.of(second, first)))
  _ = client.send(Server.rosters.rename(crew.ids[0], Edit.of("Spare", second)))
}

test "a match keeps the names that were sealed, and only a later lineup has the new ones" {
  play(() => {
    (derby, admin) = (set_up_derby(), signed_in("admin"))
    (ravens, wolves, rex) = (derby.ravens, derby.wolves, derby.rex)

    // One swap comes before the reveal, and one after it.
    ravens.seal(derby.id, [0, 1])
    swap_names(admin, ravens, "Ada", "Abe")
    wolves.seal(derby.id, [0, 1])
    swap_names(admin, wolves, "Bea", "Ben")
    other_id = schedule(ravens, wolves, derby.rex_id, 1h)
    for crew in [ravens, wolves] { crew.seal(other_id, [0, 1]) }
    kill()
    start([])
    expect lineups_seen(rex, derby.id) == ["Ada Abe", "Bea Ben"]
    expect lineups_seen(rex, other_id) == ["Abe Ada", "Ben Bea"]

    rex.send(Server.refereeing.set_absent(derby.id, ravens.ids[0], true))
    top = rex.send(Server.boards.show(derby.id)).duels[0].slots
    expect top.home.replaces == "Ada" and top.away.entry?.name == "Bea"
  })
}

test "a captain who changes crews can't seal against the lineup that they wrote" {
  play(() => {
    derby = set_up_derby()
    (ravens, wolves) = (derby.ravens, derby.wolves)
    ravens.seal(derby.id, [0, 1, 2])
    ravens.appoint(none)
    wolves.appoint(ravens.captain_id)
    ravens.appoint(wolves.captain_id)
    expect refusal(ravens.captain, wolves.sealing(derby.id, [0]))
      == "You sealed the other crew's lineup, so someone else has to seal this one."
    expect ravens.captain.send(Server.boards.show(derby.id)).side_to_seal is none
    expect lineups_seen(wolves.captain, derby.id) == ["?", "?"]
  })
}

test "a captain who is watching sees both lineups appear when the other seals" with test_tabs {
  play(() => {
    derby = set_up_derby()
    derby.ravens.seal(derby.id, [2, 0, 1, 4])
    address = "/matches/{derby.id}"
    ann = derby.ravens.captain.open_tab(address, browser: "ann")
    expect ann.texts(css("#envelope-home .name")) == ["Ali", "Ada", "Abe", "Art"]
    expect ann.texts(css("#envelope-home .place")) == ["1", "2", "3", "R1"]
    expect ann.has_text(css("#envelope-away"), "Waiting for their captain")
    expect ann.is_visible("3 duels, margin 30") and ann.is_visible("Refereed by rex")

    bo = derby.wolves.captain.open_tab(address, browser: "bo")
    expect bo.has_text(css("#envelope-home"), "Sealed by ann") and bo.is_visible("Pick your lineup")
    expect not bo.received_text().contains("Ali")

    derby.wolves.seal(derby.id, [3, 1])
    for tab in [ann, bo] {
      expect becomes_true(15s, () => tab.is_visible("Revealed"))
      expect tab.texts(css(".duel .home strong")) == ["Ali", "Ada", "Abe"]
      expect tab.texts(css(".duel .away .who > :first-child")) == ["Bud", "Ben", "Nobody"]
      expect tab.texts(css("#lineup-home .name")) == ["Ali", "Ada", "Abe", "Art"]
    }
  })
}
