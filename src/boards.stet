// One match in full. A lineup only gets here through `access.lineup`.
import server/backend { User }
import ../share/lineup { Lineup, Pick, Terms }
import ../share/sides { both, Side, Sides }
import ./access
import ./account
import ./fixtures
import ./fixtures { Summary }
import ./refereeing
import ./refereeing { Progress }
import ./reserves
import ./scorecard { Scorecard }
import ./season_boards
import ./season_boards { SeasonTag }
import ./state { Fixture, Plan, State }

// An athlete in a lineup, at the rating that they were sealed with.
pub data Entry { key id: Text, name: Text, rating: Int, is_absent: Bool, has_dueled: Bool }

pub data Seal { by: Text, at: Moment }

// One crew's part. It has a `seal` but no `lineup` while that's a secret from the viewer.
// `awaited` is the earlier match that has to be over before the crew can seal.
pub data Corner { seal: Seal?, lineup: List<Entry>?, awaited: Summary? }

// Who takes a spot, or none for a forfeit. If that isn't its starter, `replaces` names them.
pub data Slot { entry: Entry?, replaces: Text? }

// `points` is what the duel moved, once the result has been declared.
pub data DuelRow {
  key spot: Int,
  slots: Sides<Slot>,
  is_decided: Bool,
  winner: Side?,
  points: Int?,
}

// What the viewer can do now, if they're the referee. A walkover also has to wait for the start.
pub type RefereeJob = wait | walkover(Side) | score(Progress) | refused(Text)

pub data RoundTag { season: SeasonTag, number: Int }

// `duels` is empty until the reveal. `side_to_seal` is the one that the viewer can seal now, and
// `own_side` the one that they captain.
pub data Board {
  summary: Summary,
  round: RoundTag?,  // A friendly has none.
  terms: Terms,
  plan: Plan,
  referee: Text?,
  corners: Sides<Corner>,
  duels: List<DuelRow>,
  side_to_seal: Side?,
  own_side: Side?,
  referee_job: RefereeJob?,
  may_rearrange: Bool,
  may_reopen: Bool,
}

export query show(user: User, db: State, id: Text) -> Board {
  claim if succeeds {
    db.fixtures.row(id) is some(found)
      and every side: Side { result.corners.on(side) == corner(db, user, id, found, side) }
  }

  fixture = access.fixture(db, id)
  Board {
    summary: fixtures.summary(db, id, fixture),
    round: fixture.round.map(it => RoundTag {
      season: season_boards.tag(db, it.season_id),
      number: it.number,
    }),
    terms: fixture.terms,
    plan: fixture.plan,
    referee: referee_name(db, fixture),
    corners: both(side => corner(db, user, id, fixture, side)),
    duels: if access.lineups(db, user, id) is some(lineups) {
      duel_rows(db, id, fixture.card, lineups)
    } else {
      []
    },
    side_to_seal: some(access.side_to_seal(db, user, id)) catch _ { none },
    own_side: access.captained_side(db, user, fixture),
    referee_job: referee_job(db, user, id, fixture),
    may_rearrange: access.refusal(() => access.fixture_to_rearrange(db, user, id)) is none,
    may_reopen: access.refusal(() => access.fixture_to_reopen(db, user, id)) is none,
  }
}

// A cancelled season's match can name someone whose invitation has since been withdrawn.
fn referee_name(db: State, fixture: Fixture) -> Text? {
  Text(try db.names.get(try fixture.plan.referee_id))
}

fn referee_job(db: State, user: User, id: Str, fixture: Fixture) -> RefereeJob? {
  if not access.is_referee(user, fixture) or fixture.status != :open { return none }
  if access.refusal(() => access.fixture_to_referee(db, user, id)) is some(reason) {
    return :refused(reason)
  }

  if access.lineups(db, user, id) is some(lineups) {
    return :score(refereeing.progress(id, fixture.card, lineups))
  }

  winner = refereeing.walkover_winner(db, id, fixture) catch _ { return :wait }
  :walkover(winner)
}

fn corner(db: State, user: User, id: Str, fixture: Fixture, side: Side) -> Corner {
  // A lineup is sent in the order, at the ratings and under the names that it was sealed with.
  claim (result.lineup is none) == (access.lineup(db, user, id, side) is none)
  claim if result.lineup is some(entries) and access.lineup(db, user, id, side) is some(sealed) {
    entries.size == sealed.picks.size and every i in 0..entries.size {
      entries[i].id == sealed.picks[i].athlete_id
        and entries[i].rating == sealed.picks[i].rating
        and db.athletes.row(entries[i].id) is some(athlete)
        and entries[i].name == athlete.name_in(id)
    }
  }

  seal = db.seal_on(id, fixture, side).map(it => {
    Seal { by: account.name_of(db, it.sealer_id), at: it.sealed_at }
  })

  visible = access.lineup(db, user, id, side)
  Corner {
    seal,
    lineup: visible.map(it => it.picks.map(pick => entry(db, id, fixture.card, pick))),
    awaited: fixtures.awaited_by(db, id, fixture, side),
  }
}

fn entry(db: State, fixture_id: Str, card: Scorecard, pick: Pick) -> Entry {
  id = pick.athlete_id
  Entry {
    id,
    name: db.athlete_name(id, fixture_id),
    rating: pick.rating,
    is_absent: card.absent.has(id),
    has_dueled: card.has_dueled(id),
  }
}

fn duel_rows(db: State, id: Str, card: Scorecard, lineups: Sides<Lineup>) -> List<DuelRow> {
  bouts = db.ratings().bouts.filter(bout => bout.fixture_id == id)
  var rows = List<DuelRow>()
  for index, pairing in card.duels.map(duel => duel.pairing) + card.pairings_to_come(lineups) {
    spot = index + 1
    rows.push(DuelRow {
      spot,
      slots: both(side => {
        slot(db, id, card, reserves.starters(lineups.on(side)).get(index), pairing.on(side))
      }),
      is_decided: index < card.duels.size,
      winner: card.duels.get(index)?.winner,
      points: bouts.first_where(bout => bout.spot == spot)?.points,
    })
  }

  rows
}

fn slot(db: State, fixture_id: Str, card: Scorecard, starter: Pick?, taken_by: Pick?) -> Slot {
  replaced = if taken_by == starter { none } else { starter }
  Slot {
    entry: taken_by.map(pick => entry(db, fixture_id, card, pick)),
    replaces: replaced.map(pick => db.athlete_name(pick.athlete_id, fixture_id)),
  }
}
