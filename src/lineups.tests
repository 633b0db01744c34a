import tasks
import server/scenarios
import ./account { signed_in }
import ./fixtures { Stage }
import ./helpers { Derby, refusal, set_up_derby }
import ./main { play }
import ./rosters

with scenarios

fn stage(derby: Derby) -> Stage { derby.rex.send(Server.fixtures.upcoming())[0].stage }

const already_sealed = "Your crew's lineup is already sealed, and can't be changed."

test "the second seal reveals the match, and neither captain can seal again" {
  play(() => {
    derby = set_up_derby()
    (ravens, wolves) = (derby.ravens, derby.wolves)
    ravens.seal(derby.id, [0, 1, 2])
    expect stage(derby) == :sealing
    expect refusal(ravens.captain, ravens.sealing(derby.id, [2, 1, 0])) == already_sealed
    wolves.seal(derby.id, [0, 1, 2])
    expect stage(derby) == :revealed
    expect refusal(ravens.captain, ravens.sealing(derby.id, [2, 1, 0])) == already_sealed
    expect refusal(wolves.captain, wolves.sealing(derby.id, [2, 1, 0])) == already_sealed
  })
}

test "a lineup has only the crew's active athletes, once each, and a refusal doesn't seal it" {
  play(() => {
    derby = set_up_derby()
    (ravens, ann) = (derby.ravens, derby.ravens.captain)
    expect refusal(ann, ravens.sealing(derby.id, [])) == "Pick at least one athlete."
    expect refusal(ann, ravens.sealing(derby.id, [0, 1, 0])) == "Ada is in the lineup twice."
    expect refusal(ann, ravens.sealing(derby.id, [0, 1, 2, 3, 1])) == "Abe is in the lineup twice."
    expect refusal(ann, derby.wolves.sealing(derby.id, [0]))
      == "You can only pick from your own roster."
    expect refusal(ann, Server.lineups.seal(derby.id, ["nobody"])) == "There's no such athlete."
    ann.send(Server.rosters.set_retired(ravens.ids[4], true))
    expect refusal(ann, ravens.sealing(derby.id, [4])) == "Art has retired, and can't be picked."
    ravens.seal(derby.id, [0, 1, 2, 3])
  })
}

test "neither the referee nor an admin can seal for a crew" {
  play(() => {
    derby = set_up_derby()
    for outsider in [derby.rex, signed_in("admin")] {
      expect refusal(outsider, derby.ravens.sealing(derby.id, [0]))
        == "Only the two crews' captains can seal a lineup."
      expect refusal(outsider, Server.lineups.choices(derby.id))
        == "Only the two crews' captains can pick a lineup."
    }
  })
}

test "when both captains seal from two devices at once, one lineup of each is kept" {
  play(() => {
    derby = set_up_derby()
    crews = [derby.ravens, derby.wolves, derby.ravens, derby.wolves]
    replies = simulate(only: [], () => {
      tasks.map_index(4, i => crews[i].captain.post_call(crews[i].sealing(derby.id, [i])))
    })

    is_kept = replies.map(reply => reply.status() == 200)
    expect is_kept[0] != is_kept[2] and is_kept[1] != is_kept[3]
    expect stage(derby) == :revealed
  })
}
