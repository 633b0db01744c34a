// Who may see and do what. Queries and mutations get their rows from these functions, and don't
// test the user themselves.
import calls
import ./state { Crew, State }

// Everyone who is signed in may see every crew.
pub fn crew(db: State, id: Str) -> Crew {
  db.crews.get(id) else fail calls.not_found("There's no such crew.")
}
