// A crew's *last lineup* is the one from the latest of its earlier matches that has one to show.
// Which those are is up to `access.lineup`, so a match whose lineup is a secret is passed over.
import server/backend { User }
import ../share/lineup { Lineup, Spots }
import ../share/sides { Side }
import ./access
import ./fixtures
import ./fixtures { Summary }
import ./state { Fixture, State }
import ./turns

// `summary` and `spots` are those of the match that it comes from.
pub data LastLineup {
  summary: Summary,
  spots: Spots,
  sealed_ids: List<Text>,     // from the top spot down to the last reserve
  active_ids: List<Text>,     // those of them who can still be picked, in that order
  retired_names: List<Text>,  // the others, by today's names
}

pub fn find(db: State, user: User, crew_id: Str, id: Str, fixture: Fixture) -> LastLineup? {
  earlier = turns.earlier_matches(db.fixtures, crew_id, id, fixture)
  (last_id, last) = try earlier.last_where(
    ((other_id, other)) => shown(db, user, crew_id, other_id, other) is not none
  )
  lineup = shown(db, user, crew_id, last_id, last) else panic("it has one to show")
  sealed_ids = lineup.picks.map(pick => pick.athlete_id)
  retired = sealed_ids.filter_map(it => db.athletes.get(it)).filter(athlete => athlete.is_retired)
  LastLineup {
    summary: fixtures.summary(db, last_id, last),
    spots: lineup.terms.spots,
    sealed_ids,
    active_ids: sealed_ids.filter(athlete_id => is_pickable(db, crew_id, athlete_id)),
    retired_names: retired.map(athlete => Text(athlete.name)),
  }
}

fn shown(db: State, user: User, crew_id: Str, id: Str, fixture: Fixture) -> Lineup? {
  side = if fixture.crew_ids.home == crew_id { Side.home } else { Side.away }
  access.lineup(db, user, id, side)
}

fn is_pickable(db: State, crew_id: Str, id: Str) -> Bool {
  db.athletes.get(id) is some(athlete) and athlete.crew_id == crew_id and not athlete.is_retired
}
