// Seasons as everyone sees them: each one's table, and its matches by round.
import server/backend { User }
import ../share/sides { both, Side }
import ./access
import ./crews
import ./crews { CrewTag }
import ./fixtures
import ./fixtures { Summary }
import ./standings
import ./standings { Standing }
import ./state { Season, State }

pub type SeasonStage = running | cancelled | closed

// Enough to name a season and link to it.
pub data SeasonTag { key id: Text, name: Text, stage: SeasonStage }

// `current` is the season that's running, else the last one closed, else all time.
pub type Scope = current | all_time | season(Text)

// The table for all time has no season, and only a closed season's has `champions`.
pub data Table { season: SeasonTag?, lines: List<Standing>, champions: List<CrewTag>? = none }

pub data RoundBoard { key number: Int, matches: List<Summary>, resting: CrewTag? }

// Why the viewer can't end the season in each way, or none if they can. Closing it now would crown
// the `leaders`.
pub data Endings { cancel_refusal: Text?, close_refusal: Text?, leaders: List<CrewTag> }

// Only an organizer gets `endings`, and only while it's running.
pub data SeasonBoard { tag: SeasonTag, table: Table, rounds: List<RoundBoard>, endings: Endings? }

pub fn tag(db: State, id: Str) -> SeasonTag {
  season = db.seasons.get(id) else panic("a season is never removed")
  stage: SeasonStage = match season.status {
    :running => :running
    :cancelled => :cancelled
    :closed(_) => :closed
  }

  SeasonTag { id, name: season.name, stage }
}

// The latest is first.
export query list(_user: User, db: State) -> List<SeasonTag> {
  listed_ids(db).map(id => tag(db, id))
}

// Ids go in the order of starting, and a season only starts once the one before has ended.
fn listed_ids(db: State) -> List<Text> {
  db.seasons.all()
    .reversed()
    .to_list()
    .filter(((_, it)) => it.status is not :cancelled)
    .map(((id, _)) => id)
}

export query table_for(user: User, db: State, scope: Scope) -> Table {
  chosen_id: Text? = match scope {
    :current => listed_ids(db).first()
    :all_time => none
    :season(id) => id
  }

  id = chosen_id else return Table { season: none, lines: standings.all(user, db) }
  table_of(db, id, access.season(db, id))
}

fn table_of(db: State, id: Str, season: Season) -> Table {
  lines = standings.season_table(db, id, season)
  champions = if season.status is :closed(_) { some(standings.leaders(lines)) } else { none }
  Table { season: tag(db, id), lines, champions }
}

export query show(user: User, db: State, id: Text) -> SeasonBoard {
  season = access.season(db, id)
  table = table_of(db, id, season)
  endings: Endings? = if season.status is :running and access.is_organizer(user) {
    Endings {
      cancel_refusal: access.refusal(() => access.season_to_cancel(db, user, id)),
      close_refusal: access.refusal(() => access.season_to_close(db, user, id)),
      leaders: standings.leaders(table.lines),
    }
  } else {
    none
  }

  SeasonBoard { tag: tag(db, id), table, rounds: rounds_of(db, id, season), endings }
}

fn rounds_of(db: State, season_id: Str, season: Season) -> List<RoundBoard> {
  var by_number = Map<Int, List<Summary>>()
  for (id, fixture) in db.season_fixtures(season_id) {
    round = fixture.round else panic("it's in a season")
    var summary = fixtures.summary(db, id, fixture)
    summary.crews = both(side => crews.tag_in(db, season, fixture.crew_ids.on(side)))
    by_number.get_or_insert(round.number, []).push(summary)
  }

  by_number.map((number, matches) => {
    resting_id = season.crew_ids.first_where(id => not matches.any(it => is_in(id, it)))
    RoundBoard { number, matches, resting: resting_id.map(id => crews.tag_in(db, season, id)) }
  })
}

fn is_in(crew_id: Str, summary: Summary) -> Bool {
  Side.all.any(side => summary.crews.on(side).id == crew_id)
}
