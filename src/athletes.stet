// Athletes as everyone sees them, with their ratings.
import fields
import unicode
import ./crews
import ./crews { CrewTag }
import ./ratings { Ratings }
import ./state { Athlete, Name, State }

pub data RatedAthlete {
  key id: Text,
  name: Name,
  crew: CrewTag,
  rating: Int,
  wins: Int,
  losses: Int,
  is_retired: Bool,
}

pub RatedAthlete is fields.Fields

fn rated(db: State, ratings: Ratings, id: Str, athlete: Athlete) -> RatedAthlete {
  tally = ratings.tally(id)
  RatedAthlete {
    id,
    name: athlete.name,
    crew: crews.tag(db, athlete.crew_id),
    rating: ratings.rating(id),
    wins: tally.wins,
    losses: tally.losses,
    is_retired: athlete.is_retired,
  }
}

fn strongest_first(athletes: [RatedAthlete]) -> List<RatedAthlete> {
  athletes.sorted_by(athlete => (-athlete.rating, unicode.name_key(athlete.name)))
}

pub fn of_crew(db: State, ratings: Ratings, crew_id: Str) -> List<RatedAthlete> {
  rows = db.athletes.all_with_key(it => it.crew, crew_id)
  strongest_first(rows.map(row => rated(db, ratings, row.key(), row.value())))
}

pub fn active_in(db: State, ratings: Ratings, crew_id: Str) -> List<RatedAthlete> {
  of_crew(db, ratings, crew_id).filter(athlete => not athlete.is_retired)
}
