// Athletes as everyone sees them, with their ratings.
import fields
import unicode
import server/backend { User }
import ../share/points { starting_rating }
import ./access
import ./crews
import ./crews { CrewTag }
import ./ratings { Ratings }
import ./state { Athlete, Name, State }

pub data RatedAthlete {
  key id: Text,
  name: Name,
  crew: CrewTag,
  rating: Int,
  wins: Int,
  losses: Int,
  is_retired: Bool,
}

pub RatedAthlete is fields.Fields

// Athletes who are rated alike share a rank.
pub data Ranked { rank: Int, athlete: RatedAthlete }
pub Ranked is fields.Fields

// One of an athlete's duels. `change` is what it did to their rating, and `rating` where it left
// it.
pub data PastDuel {
  key fixture_id: Text,
  played_at: Moment,
  spot: Int,
  opponent: RatedAthlete,
  change: Int,
  rating: Int,
}

pub PastDuel is fields.Fields

// The duels are oldest first.
pub data Profile { athlete: RatedAthlete, duels: List<PastDuel> }

// The league's active athletes, strongest first.
export query ranking(_user: User, db: State) -> List<Ranked> {
  ratings = db.ratings()
  everyone = db.athletes.all().map(row => rated(db, ratings, row.key(), row.value()))
  active = strongest_first(everyone.filter(athlete => not athlete.is_retired))
  active.map(athlete => {
    Ranked { rank: 1 + active.partition_point(other => other.rating > athlete.rating), athlete }
  })
}

export query profile(_user: User, db: State, id: Text) -> Profile {
  ratings = db.ratings()
  athlete = rated(db, ratings, id, access.athlete(db, id))
  var duels = List<PastDuel>(), rating = starting_rating
  for bout in ratings.bouts.filter(it => it.winner_id == id or it.loser_id == id) {
    (opponent_id, change) = if bout.winner_id == id {
      (bout.loser_id, bout.points)
    } else {
      (bout.winner_id, -bout.points)
    }

    rating += change
    duels.push(PastDuel {
      fixture_id: bout.fixture_id,
      played_at: access.fixture(db, bout.fixture_id).plan.starts_at,
      spot: bout.spot,
      opponent: rated(db, ratings, opponent_id, access.athlete(db, opponent_id)),
      change,
      rating,
    })
  }

  Profile { athlete, duels }
}

fn rated(db: State, ratings: Ratings, id: Str, athlete: Athlete) -> RatedAthlete {
  tally = ratings.tally(id)
  RatedAthlete {
    id,
    name: athlete.name,
    crew: crews.tag(db, athlete.crew_id),
    rating: ratings.rating(id),
    wins: tally.wins,
    losses: tally.losses,
    is_retired: athlete.is_retired,
  }
}

fn strongest_first(athletes: [RatedAthlete]) -> List<RatedAthlete> {
  athletes.sorted_by(athlete => (-athlete.rating, unicode.name_key(athlete.name)))
}

pub fn of_crew(db: State, ratings: Ratings, crew_id: Str) -> List<RatedAthlete> {
  rows = db.athletes.all_with_key(it => it.crew, crew_id)
  strongest_first(rows.map(row => rated(db, ratings, row.key(), row.value())))
}

pub fn active_in(db: State, ratings: Ratings, crew_id: Str) -> List<RatedAthlete> {
  of_crew(db, ratings, crew_id).filter(athlete => not athlete.is_retired)
}
