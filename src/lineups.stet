// Picking a lineup and sealing it.
import calls
import server/backend { Tx, User }
import ../share/lineup { find_fault, Lineup, Pick, Terms }
import ../share/sides { Side }
import ./access
import ./athletes
import ./athletes { RatedAthlete }
import ./fixtures
import ./fixtures { Summary }
import ./state { Seal, State }

// What a captain chooses from. `rivals` is the other crew's whole roster, and not its lineup.
pub data Choices {
  summary: Summary,
  terms: Terms,
  side: Side,
  own: List<RatedAthlete>,
  rivals: List<RatedAthlete>,
  is_rival_sealed: Bool,
  refusal: Text?,  // why the captain can't seal a lineup now
}

export query choices(user: User, db: State, fixture_id: Text) -> Choices {
  fixture = access.fixture(db, fixture_id)
  side = access.captained_side(db, user, fixture)
    else fail calls.forbidden("Only the two crews' captains can pick a lineup.")
  ratings = db.ratings()
  Choices {
    summary: fixtures.summary(db, fixture_id, fixture),
    terms: fixture.terms,
    side,
    own: athletes.active_in(db, ratings, fixture.crew_ids.on(side)),
    rivals: athletes.active_in(db, ratings, fixture.crew_ids.on(side.other())),
    is_rival_sealed: db.seal_on(fixture_id, fixture, side.other()) is not none,
    refusal: access.refusal(() => access.side_to_seal(db, user, fixture_id)),
  }
}

// The ids go from the top spot down to the last reserve. The ratings are the server's, as of now.
export mutation seal(
  user: User,
  edit db: State,
  edit tx: Tx,
  fixture_id: Text,
  athlete_ids: List<Text>,
) {
  side = access.side_to_seal(db, user, fixture_id)
  fixture = access.fixture(db, fixture_id)
  crew_id = fixture.crew_ids.on(side)
  lineup = checked_lineup(db, crew_id, fixture.terms, athlete_ids)
  db.add_envelope(crew_id, fixture_id, Seal { sealer_id: user.id, sealed_at: tx.now }, lineup)
}

fn checked_lineup(db: State, crew_id: Str, terms: Terms, athlete_ids: [Text]) -> Lineup {
  names = athlete_ids.map(id => name_on_roster(db, crew_id, id))
  ratings = db.ratings()
  picks = athlete_ids.map(id => Pick { athlete_id: id, rating: ratings.rating(id) })
  if find_fault(picks, terms.margin) is some(fault) {
    fail calls.invalid(fault.explain(picks, names, terms.margin))
  }

  Lineup { terms, picks }
}

fn name_on_roster(db: State, crew_id: Str, id: Str) -> Text {
  athlete = access.athlete(db, id)
  if athlete.crew_id != crew_id {
    fail calls.invalid("You can only pick from your own roster.")
  }

  if athlete.is_retired {
    fail calls.invalid("{athlete.name} has retired, and can't be picked.")
  }

  athlete.name
}
