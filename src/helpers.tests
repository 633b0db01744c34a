// The people and the set-up that the scenes share.
import calls { ExportCall }
import server/scenarios { TestClient }
import ./account { signed_in }
import ./crews { crew_named }
import ./people { invited }
import ./rosters

// A crew and its captain. `ids` has its athletes, in the order that they were named.
pub data TestCrew { id: Text, captain: TestClient, captain_id: Text, ids: List<Text> }

pub fn add_crew(name: Str, captain_name: Str, athletes: [Str]) -> TestCrew {
  (captain, captain_id) = invited(captain_name)
  id = signed_in("admin").send(Server.crews.add(crew_named(name, captain_id)))
  ids = athletes.map(athlete => captain.send(Server.rosters.add(id, athlete)))
  TestCrew { id, captain, captain_id, ids }
}

// Returns the words that a call is refused with.
pub fn refusal<T: Owned>(client: TestClient, call: ExportCall<T>) -> Text {
  _ = client.send(call) catch error { return error.message }
  "(It wasn't refused.)"
}
