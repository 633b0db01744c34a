// A crew's *last lineup* is the one from the latest of its earlier matches that has one to show.
// Which those are is up to `access.lineup`, so a match whose lineup is a secret is passed over.
import server/backend { User }
import ../share/lineup { Lineup, Spots }
import ../share/sides { Side }
import ./access
import ./fixtures
import ./fixtures { Summary }
import ./lineups { is_active_in }
import ./state { Fixture, State }
import ./turns

// `summary` and `spots` are those of the match that it comes from.
pub data LastLineup {
  summary: Summary,
  spots: Spots,
  sealed_ids: List<Text>,     // from the top spot down to the last reserve
  active_ids: List<Text>,     // those of them who can still be picked, in that order
  retired_names: List<Text>,  // the others, by today's names
}

pub fn find(db: State, user: User, crew_id: Str, id: Str, fixture: Fixture) -> LastLineup? {
  claim is_last(db, user, crew_id, id, fixture, result)
  claim if result is some(found) {
    found.active_ids == found.sealed_ids.filter(it => is_active_in(db, crew_id, it))
  }

  earlier = turns.earlier_matches(db.fixtures, crew_id, id, fixture)
  (last_id, last) = try earlier.last_where(
    ((other_id, other)) => shown(db, user, crew_id, other_id, other) is not none
  )
  lineup = shown(db, user, crew_id, last_id, last) else panic("it has one to show")
  sealed_ids = lineup.picks.map(pick => pick.athlete_id)
  retired = sealed_ids.filter_map(it => db.athletes.get(it)).filter(athlete => athlete.is_retired)
  LastLineup {
    summary: fixtures.summary(db, last_id, last),
    spots: lineup.terms.spots,
    sealed_ids,
    active_ids: sealed_ids.filter(athlete_id => is_pickable(db, crew_id, athlete_id)),
    retired_names: retired.map(athlete => Text(athlete.name)),
  }
}

fn shown(db: State, user: User, crew_id: Str, id: Str, fixture: Fixture) -> Lineup? {
  side = if fixture.crew_ids.home == crew_id { Side.home } else { Side.away }
  access.lineup(db, user, id, side)
}

fn is_pickable(db: State, crew_id: Str, id: Str) -> Bool {
  claim result == is_active_in(db, crew_id, id)

  db.athletes.get(id) is some(athlete) and athlete.crew_id == crew_id and not athlete.is_retired
}

// ## Which lineup is the last

pub spec fn is_last(
  db: State,
  user: User,
  crew_id: Str,
  id: Str,
  fixture: Fixture,
  sent: LastLineup?,
) -> Bool {
  found = sent
    else return every other_id: Text { not is_candidate(db, user, crew_id, other_id, id, fixture) }

  last_id = found.summary.id
  is_candidate(db, user, crew_id, last_id, id, fixture)
    and db.sealed_lineup(crew_id, last_id) is some(sealed)
    and found.sealed_ids == sealed.picks.map(pick => pick.athlete_id)
    and found.spots == sealed.terms.spots
    and db.fixtures.row(last_id) is some(last)
    and every other_id: Text {
      if other_id != last_id and is_candidate(db, user, crew_id, other_id, id, fixture) {
        turns.comes_before(db.fixtures, crew_id, other_id, last_id, last)
      }
    }
}

// Whether `other_id` is an earlier match, with a lineup of the crew's that's no secret from the
// user.
spec fn is_candidate(
  db: State,
  user: User,
  crew_id: Str,
  other_id: Str,
  id: Str,
  fixture: Fixture,
) -> Bool {
  turns.comes_before(db.fixtures, crew_id, other_id, id, fixture)
    and db.fixtures.row(other_id) is some(other)
    and db.seal(crew_id, other_id) is some(seal)
    and (seal.sealer_id == user.id or db.revealed_lineups(other_id, other) is not none)
}
