// What the server saves. Rows are held in memory, and each change is synced to a log on disk before
// the reply is sent. rules.stet spells out what every change has to obey, harms.stet what that
// prevents, and envelopes.stet keeps the sealed lineups.
part envelopes
part harms
part rules

import unicode
import server/members
import server/private_rows
import server/private_rows { Private, Reader }
import server/saved_state
import server/store
import ../share/colors { Color }
import ../share/lineup { Lineup, Terms }
import ../share/rounds { Meetings }
import ../share/sides { Side, Sides }
import ./ratings { Ratings, Win, wins_of, wins_on }
import ./roles { Role }
import ./scorecard { are_fair, Scorecard }
import ./spelling

// A form shows the message that follows each `where`.
pub type UserName = Text
  where not it.is_blank() and it.char_count() <= 100, "Enter a name of up to 100 characters."

pub type Name = Text
  where not it.is_blank() and it.char_count() <= 40, "Enter a name of up to 40 characters."

pub type Place = Text
  where not it.is_blank() and it.char_count() <= 80, "Enter a place of up to 80 characters."

pub data Crew { name: Name, park: Place, color: Color, captain_id: Text? }

pub data CrewIndexes {
  // This is unique, but ignores only case and outer spaces. The list of crews is in its order.
  name: store.Index<Text>,

  // This finds the names that a new one reads like. It can't be unique, here, for athletes or for
  // seasons, or the server wouldn't start on older names that read alike.
  spelling: store.Index<Text>,
  captain: store.Index<Text>,  // unique
}

pub CrewIndexes is store.Indexes<Text, Crew> {
  fn add_keys(edit self, _id: Text, crew: Crew) {
    @name.add_unique(unicode.name_key(crew.name))
    @spelling.add(spelling.key(crew.name))
    if crew.captain_id is some(captain_id) { @captain.add_unique(captain_id) }
  }
}

// An athlete needs no account. One who leaves is retired, and keeps their results and rating.
pub data Athlete {
  crew_id: Text,
  name: Name,
  added_at: Moment,
  is_retired: Bool = false,

  // By fixture: their name when the crew sealed its lineup, if they've been renamed since. It's
  // kept whether or not they were picked, so it gives nothing away.
  sealed_names: Map<Text, Name> = Map(),
}

// The name that a match knows them by. If that could change, so could the lineup that people see.
pub fn Athlete.name_in(self, fixture_id: Str) -> Name { @sealed_names.get(fixture_id) else @name }

// Everyone's first screen loads the league's active athletes.
pub const max_active_athletes = 200

pub data AthleteIndexes {
  crew: store.Index<Text>,
  active: store.Index<Text>,  // by crew

  // Nothing reads this, but it's unique within a crew. It refuses a rare pair of names that
  // `spelling` tells apart (see spelling.tests), on which an earlier release wouldn't start.
  name: store.Index<(Text, Text)>,
  spelling: store.Index<(Text, Text)>,  // by crew, and not unique
}

pub AthleteIndexes is store.Indexes<Text, Athlete> {
  fn add_keys(edit self, _id: Text, athlete: Athlete) {
    @crew.add(athlete.crew_id)
    if not athlete.is_retired { @active.add(athlete.crew_id) }
    @name.add_unique((athlete.crew_id, unicode.name_key(athlete.name)))
    @spelling.add((athlete.crew_id, spelling.key(athlete.name)))
  }
}

// The part of a match that an organizer can still change once it's scheduled.
pub data Plan { starts_at: Moment, venue: Place, referee_id: Text? }

// A walkover has the side that it was awarded to.
pub type Status = open | declared | walkover(Side) | called_off

// A match's place in a season. The first round is 1.
pub data Round { season_id: Text, number: Int }

// People say "match", but that's a keyword, so the code says "fixture".
pub data Fixture {
  crew_ids: Sides<Text>,
  terms: Terms,
  plan: Plan,
  status: Status = :open,
  card: Scorecard = Scorecard {},

  // Whoever has stopped captaining either crew since it was scheduled. They keep their stake in it.
  past_captain_ids: List<Text> = [],
  round: Round? = none,  // A friendly has none.
} where crew_ids.home != crew_ids.away

pub data FixtureIndexes {
  start: store.Index<Moment>,
  crew: store.Index<Text>,
  season: store.Index<Text>,
  turn: store.Index<(Text, Moment)>,  // the open ones, by crew and start, for turns.stet
}

pub FixtureIndexes is store.Indexes<Text, Fixture> {
  fn add_keys(edit self, _id: Text, fixture: Fixture) {
    @start.add(fixture.plan.starts_at)
    @crew.add(fixture.crew_ids.home)
    @crew.add(fixture.crew_ids.away)
    if fixture.round is some(round) { @season.add(round.season_id) }
    if fixture.status == :open {
      @turn.add((fixture.crew_ids.home, fixture.plan.starts_at))
      @turn.add((fixture.crew_ids.away, fixture.plan.starts_at))
    }
  }
}

pub type Fixtures = store.Table<Text, Fixture, store.InMemory, FixtureIndexes>

// How a crew looked when a season closed.
pub data Badge { name: Name, color: Color }

// A closed season has its crews' badges, by id.
pub type SeasonStatus = running | cancelled | closed(Map<Text, Badge>)

// Its matches are the ones whose `round` names it.
pub data Season {
  name: Name,
  crew_ids: List<Text>,
  meetings: Meetings,
  status: SeasonStatus = :running,
}

// A season that's running takes this key, so there can't be two.
const running_key = 0

pub data SeasonIndexes { spelling: store.Index<Text>, running: store.Index<Int> }

pub SeasonIndexes is store.Indexes<Text, Season> {
  fn add_keys(edit self, _id: Text, season: Season) {
    if season.status is not :cancelled { @spelling.add(spelling.key(season.name)) }
    if season.status is :running { @running.add_unique(running_key) }
  }
}

pub type State {
  // By user id. Show these to others, and not email addresses.
  pub names: store.Table<Text, UserName> = store.Table(),
  pub crews: store.Table<Text, Crew, store.InMemory, CrewIndexes> = store.Table(),
  pub athletes: store.Table<Text, Athlete, store.InMemory, AthleteIndexes> = store.Table(),
  pub fixtures: Fixtures = store.Table(),
  pub seasons: store.Table<Text, Season, store.InMemory, SeasonIndexes> = store.Table(),

  // By crew and fixture. Keep this private, since `==` on a row would confirm a guess at a lineup.
  envelopes: store.Table<(Text, Text), Envelope> = store.Table(),
}

pub State is store.Tables

pub fn State.athlete_name(self, id: Str, fixture_id: Str) -> Text {
  athlete = @athletes.get(id) else panic("an athlete is never removed")
  athlete.name_in(fixture_id)
}

pub fn State.running_season(self) -> (Text, Season)? {
  @seasons.find(it => it.running, running_key)
}

// A friendly has none.
pub fn State.season_of(self, fixture: Fixture) -> Season? {
  @seasons.get((try fixture.round).season_id)
}

// Such a match is kept, as every match is, but it's in no list.
pub fn State.is_cancelled(self, fixture: Fixture) -> Bool {
  fixture.status == :called_off and @season_of(fixture)?.status is some(:cancelled)
}

// A season's matches with their ids, in the order that they were scheduled.
pub fn State.season_fixtures(self, season_id: Str) -> List<(Text, Fixture)> {
  claim every row in result {
    @fixtures.row(row.0) == row.1 and row.1.round?.season_id == season_id
  }

  claim every id: Text {
    if @fixtures.row(id) is some(fixture) and fixture.round?.season_id == season_id {
      result.has((id, fixture))
    }
  }

  @fixtures.all_with_key(it => it.season, season_id).to_list()
}

// Every match once, with its id, soonest first. Those that start together go by id.
pub fn by_start(fixtures: Fixtures) -> List<(Text, Fixture)> {
  claim is_permutation(result, fixtures.entries())
  claim every i in 1..result.size { result[i - 1].1.plan.starts_at <= result[i].1.plan.starts_at }

  // A proof can't tell that the index `start` has each row just once.
  var rows = fixtures.all().to_list()
  rows.sort_by(row => row.1.plan.starts_at)
  rows
}

// Results count in the order that their matches were played, whenever they were declared.
pub fn State.ratings(self) -> Ratings {
  claim wins_of(result.bouts) == declared_wins(by_start(@fixtures))

  var ratings = Ratings()
  played = by_start(@fixtures)
  for at, (id, fixture) in played {
    invariant wins_of(ratings.bouts) == declared_wins(played[..at])

    if fixture.status == :declared { ratings.add_result(id, fixture.card) }
  }

  ratings
}

spec fn declared_wins(fixtures: [(Text, Fixture)]) -> [Win] {
  fixtures.flat_map(((id, it)) => if it.status is :declared {
    wins_on(id, it.card.duels)
  } else {
    []
  })
}

pub const database = saved_state.Database<State>.new()

// Users sign in with an email address that they've shown is theirs. Their session is in a cookie.
pub const store_options: saved_state.Options = saved_state.Options {
  members: members.Options {
    token_transport: :cookie,
    names: :confirmed_emails,
    // So that an admin who leaves can be removed by another. Any admin can then demote or disable
    // the rest, so say that in your README.
    top_role: Role.admin.rank(),
  },
}

pub State is saved_state.Stored {
  keeps_members = true
  keeps_jobs = true
  staff_role = Role.organizer.rank()  // The lowest rank for an export that takes `Staff`.

  // This runs after every change. If a rule is broken, nothing is saved.
  fn rules(before: State, after: State, edit tx: saved_state.Tx) {
    // A new table won't compile until it's listed here.
    State { names: _, crews: _, athletes: _, fixtures: _, seasons: _, envelopes: _ } = after

    check_crew_rules(before, after, edit tx)
    check_roster_rules(before, after, edit tx)
    check_spelling_rules(before, after, edit tx)
    check_season_rules(before, after, edit tx)
    check_lineup_rules(before, after, edit tx)
    check_match_rules(before, after, edit tx)

    // The harm that those rules are there to prevent, and the way round them.
    if not tx.skips_proof {
      proved require contests_untouched_by(tx.user_id, before, after)
      proved require people_untouched_by(tx.user_id, before, after)
      proved require no_stake_lost(before, after)
      proved require no_result_missed(before, after)
      proved require no_season_rewritten(before, after)
    }
  }

  // A start tests every row that another release saved, when `before` is empty. From there on, it's
  // proved that no change can make a card unfair.
  fn invariants(before: State, after: State, edit checks: saved_state.Checks) {
    is_audited = before.fixtures.size() > 0 or after.audit_cards()
    checks.guard_rule("every scorecard is fair", is_audited)

    // The prover doesn't get `is_audited` from `have_passed` at a start, so this names both.
    proved require if before.has_fair_cards() and is_audited and checks.have_passed() {
      after.has_fair_cards()
    }
  }
}

pub proof fn new_state_has_fair_cards() { claim State {}.has_fair_cards() }
