// Each crew's athletes, whom its captain adds, renames and retires.
import calls { Edit }
import server/backend { Tx, User }
import ./access
import ./athletes
import ./athletes { RatedAthlete }
import ./crews
import ./crews { ListedCrew }
import ./spelling
import ./state { Athlete, max_active_athletes, Name, State }

// The athletes are strongest first. `refusal` tells an organizer why they may not edit it.
pub data Roster {
  crew: ListedCrew,
  athletes: List<RatedAthlete>,
  may_edit: Bool,
  refusal: Text?,
  renamable_ids: List<Text>,
}

export query of_crew(user: User, db: State, crew_id: Text) -> Roster {
  crew = crews.listed(db, crew_id)
  refusal = access.refusal(() => access.check_keeps_roster(db, user, crew_id))
  Roster {
    crew,
    athletes: athletes.of_crew(db, db.ratings(), crew_id),
    may_edit: refusal is none,
    refusal: if access.is_organizer(user) { refusal } else { none },
    renamable_ids: access.renamable_ids(db, user, crew_id),
  }
}

export mutation add(user: User, edit db: State, edit tx: Tx, crew_id: Text, name: Name) -> Text {
  access.check_keeps_roster(db, user, crew_id)
  id = tx.new_id()
  spelling.check_new(name, key => clash(db, crew_id, id, key))
  check_has_room(db, crew_id)
  db.athletes.insert(id, Athlete { crew_id, name, added_at: tx.now })
  id
}

export mutation rename(user: User, edit db: State, id: Text, change: Edit<Name>) -> Name {
  saved = access.athlete_to_rename(db, user, id)
  name = change.over(saved.name)
  if name != saved.name {
    spelling.check_new(name, key => clash(db, saved.crew_id, id, key))
  }

  db.athletes.put(id, renamed(saved, name, db.sealed_fixture_ids(saved.crew_id)))
  name
}

// The matches that are already sealed go on showing the name that they had.
fn renamed(athlete: Athlete, name: Name, sealed_ids: [Text]) -> Athlete {
  claim every id in sealed_ids { result.name_in(id) == athlete.name_in(id) }
  claim result == Athlete { ..athlete, name, sealed_names: result.sealed_names }

  var sealed_names = Map<Text, Name>()
  for id in sealed_ids { sealed_names[id] = athlete.name_in(id) }
  Athlete { ..athlete, name, sealed_names }
}

export mutation set_retired(user: User, edit db: State, id: Text, is_retired: Bool) {
  saved = access.athlete_to_edit(db, user, id)
  if saved.is_retired and not is_retired { check_has_room(db, saved.crew_id) }
  db.athletes.put(id, Athlete { ..saved, is_retired })
}

fn check_has_room(db: State, crew_id: Str) {
  if db.athletes.count_by(it => it.active, crew_id) >= max_active_athletes {
    fail calls.invalid(
      "A crew can have at most {max_active_athletes} active athletes. Retire someone to make room."
    )
  }
}

// A retired athlete keeps their name, so adding them again doesn't reset their rating.
fn clash(db: State, crew_id: Str, id: Str, key: Text) -> Text? {
  namesakes = db.athletes.all_with_key(it => it.spelling, (Text(crew_id), key)).to_list()
  (_, other) = try namesakes.first_where(((other_id, _)) => other_id != id)
  if other.is_retired {
    "{other.name} is retired from this crew. Bring them back instead."
  } else {
    "{other.name} is already on this roster."
  }
}
