// The league's crews. Organizers add them and appoint their captains.
import calls { Edit }
import server/backend { Staff, Tx, User }
import ../share/colors { Color }
import ./access
import ./account
import ./people
import ./spelling
import ./state { Crew, Fixture, Fixtures, Name, Place, Season, State }

// Enough to name a crew and link to it.
pub data CrewTag { key id: Text, name: Text, color: Color }

// What an organizer fills in.
pub data Details { name: Name, park: Place, color: Color = :red, captain_id: Text? }

pub data ListedCrew { tag: CrewTag, details: Details, captain: Text? }

pub fn tag(db: State, id: Str) -> CrewTag {
  crew = db.crews.get(id) else panic("a crew is never removed")
  CrewTag { id, name: crew.name, color: crew.color }
}

// A closed season shows its crews as they were then.
pub fn tag_in(db: State, season: Season, id: Str) -> CrewTag {
  :closed(badges) = season.status else return tag(db, id)
  badge = badges.get(id) else panic("closing keeps a badge for each of the season's crews")
  CrewTag { id, name: badge.name, color: badge.color }
}

fn details_of(crew: Crew) -> Details {
  Details { name: crew.name, park: crew.park, color: crew.color, captain_id: crew.captain_id }
}

pub fn listed(db: State, id: Str) -> ListedCrew {
  crew = access.crew(db, id)
  captain = crew.captain_id.map(captain_id => account.name_of(db, captain_id))
  ListedCrew { tag: tag(db, id), details: details_of(crew), captain }
}

export query list(_user: User, db: State) -> List<ListedCrew> {
  db.crews.all_by(it => it.name).keys().map(id => listed(db, id))
}

export mutation add(_staff: Staff, edit db: State, edit tx: Tx, details: Details) -> Text {
  id = tx.new_id()
  if details.captain_id is some(captain_id) { people.check_may_captain(tx, captain_id) }
  db.crews.insert(id, checked_crew(db, id, details))
  id
}

export mutation update(
  _staff: Staff,
  edit db: State,
  edit tx: Tx,
  id: Text,
  change: Edit<Details>,
) -> Details {
  saved = access.crew(db, id)
  details = change.over(details_of(saved))
  if details.captain_id != saved.captain_id {
    if details.captain_id is some(captain_id) { people.check_may_captain(tx, captain_id) }
    access.check_may_change_captain(db, tx.user_id, id)
  }

  db.crews.put(id, checked_crew(db, id, details))
  if saved.captain_id is some(leaver_id) and details.captain_id != leaver_id {
    remember_captain(edit db.fixtures, id, leaver_id)
  }

  details
}

// Otherwise an organizer could stand down for a minute, and judge their own crew's matches.
fn remember_captain(edit fixtures: Fixtures, crew_id: Str, captain_id: Str) {
  claim every id: Text {
    was = (old fixtures).row(id)
    is_theirs = was?.crew_ids.home == crew_id or was?.crew_ids.away == crew_id
    remembers(was, fixtures.row(id), if is_theirs { captain_id } else { none })
  }

  ids = fixtures.all_with_key(it => it.crew, crew_id).keys()
  for done, next_id in ids {
    invariant every id: Text {
      was = (old fixtures).row(id)
      remembers(was, fixtures.row(id), if ids[..done].has(id) { captain_id } else { none })
    }

    _ = fixtures.update(next_id, fixture => {
      if not fixture.past_captain_ids.has(captain_id) { fixture.past_captain_ids.push(captain_id) }
    })
  }
}

// Whether all that has changed is that `added_id`, if there is one, is now a past captain.
spec fn remembers(before: Fixture?, after: Fixture?, added_id: Str?) -> Bool {
  (some(was), some(fixture)) = (before, after) else return before is none and after is none
  identical(fixture, Fixture { ..was, past_captain_ids: fixture.past_captain_ids })
    and every id: Text {
      fixture.past_captain_ids.has(id) == (was.past_captain_ids.has(id) or added_id == id)
    }
}

fn checked_crew(db: State, id: Str, details: Details) -> Crew {
  claim if succeeds {
    db.crews.row(id)?.name == result.name or spelling.flaw(result.name) is none
  }

  Details { name, park, color, captain_id } = details
  if db.crews.get(id)?.name != name {
    spelling.check_new(name, key => clash(db, id, key), field: "name")
  }

  if captain_id is some(user_id)
      and db.crews.find(it => it.captain, user_id) is some((other_id, other))
      and other_id != id {
    fail calls.invalid("They already captain {other.name}.", field: "captain_id")
  }

  Crew { name, park, color, captain_id }
}

fn clash(db: State, id: Str, key: Str) -> Text? {
  namesake_ids = db.crews.all_with_key(it => it.spelling, key).keys()
  if namesake_ids.any(other_id => other_id != id) { "Another crew has that name." } else { none }
}
