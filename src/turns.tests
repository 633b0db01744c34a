import calls { Seen }
import server/scenarios
import ./account { signed_in }
import ./boards
import ./helpers { new_fixture, play_out, refusal, set_up_derby, set_up_revealed_derby }
import ./main { play }
import ./scheduling

with scenarios

const after_derby =
  "You can't seal until your crew's earlier match is over: Ravens v Wolves, 2027-03-02 09:00 UTC."

test "a captain can't seal ahead, while everyone is still at 1000" {
  play(() => {
    derby = set_up_derby()
    var wanted = new_fixture(derby.wolves, derby.ravens, derby.rex_id)
    wanted.plan.starts_at = Clock.now() + 336h
    id = signed_in("admin").send(Server.scheduling.add(wanted))
    expect refusal(derby.ravens.captain, derby.ravens.sealing(id, [1, 0])) == after_derby
  })
}

test "a strong athlete can't be hidden while their result is reopened" {
  play(() => {
    (derby, admin) = (set_up_revealed_derby(), signed_in("admin"))
    (ravens, ann) = (derby.ravens, derby.ravens.captain)
    play_out(derby.rex, derby.id, [:home, :away, :home])
    var wanted = new_fixture(derby.wolves, ravens, derby.rex_id)
    wanted.terms.margin = 10
    wanted.plan.starts_at = Clock.now() + 168h
    id = admin.send(Server.scheduling.add(wanted))

    admin.send(Server.scheduling.reopen(Seen.of(admin.send(Server.boards.show(derby.id)).summary)))
    for order in [[1, 0], [0, 1]] {
      expect refusal(ann, ravens.sealing(id, order)) == after_derby
    }

    play_out(derby.rex, derby.id, [])
    expect refusal(ann, ravens.sealing(id, [1, 0]))
      == "Ada can't go below Abe, who is rated 40 lower. The margin is 10."
    ravens.seal(id, [0, 1])
  })
}
