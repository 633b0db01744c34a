// These tests break each rule in `State.rules` on purpose. The mutations never do, so nothing else
// would notice if a rule were weakened or removed.

import ../share/duel { Duel }
import ../share/lineup { Margin, Pick }

// Ann captains the Ravens, and Bo the Wolves. Olga is an organizer.
fn sample_state() -> State {
  var sample = State {}
  sample.crews.insert("ravens", crew_of("Ravens", "ann"))
  sample.crews.insert("wolves", crew_of("Wolves", "bo"))
  sample.athletes.insert("ada", athlete_of("ravens", "Ada"))
  sample.athletes.insert("bea", athlete_of("wolves", "Bea"))
  sample.fixtures.insert("derby", derby())
  sample
}

// The Ravens are at home to the Wolves, over three duels, and Rex is the referee.
fn derby() -> Fixture {
  Fixture {
    crew_ids: Sides { home: "ravens", away: "wolves" },
    terms: Terms { spots: 3 },
    plan: Plan { starts_at: Moment.epoch(), venue: "The park", referee_id: "rex" },
  }
}

fn edit_derby(edit db: State, change: fn(edit Fixture)) { _ = db.fixtures.update("derby", change) }

fn athlete_of(crew_id: Str, name: Name) -> Athlete {
  Athlete { crew_id, name, added_at: Moment.epoch() }
}

fn crew_of(name: Name, captain_id: Str) -> Crew {
  Crew { name, park: "The park", color: :red, captain_id: Text(captain_id) }
}

// Puts one athlete in a crew's envelope for the derby, with none of the mutation's checks.
fn force_seal(
  edit db: State,
  owner: Str,
  crew_id: Str,
  id: Str,
  rating: Int = 1000,
  margin: Margin = 50,
) {
  lineup = Lineup { terms: Terms { spots: 3, margin }, picks: [Pick { athlete_id: id, rating }] }
  envelope = Envelope { sealed_at: Moment.epoch(), lineup: Private(owner, lineup) }
  db.envelopes.put((Text(crew_id), "derby"), envelope)
}

fn half_sealed() -> State {
  var sample = sample_state()
  force_seal(edit sample, "ann", "ravens", "ada")
  sample
}

fn revealed() -> State {
  var sample = half_sealed()
  force_seal(edit sample, "bo", "wolves", "bea")
  sample
}

fn won_by_ada(opponent_id: Str) -> Duel {
  home = Pick { athlete_id: "ada", rating: 1000 }
  Duel {
    pairing: Sides { home, away: Pick { athlete_id: opponent_id, rating: 1000 } },
    winner: :home,
  }
}

fn with_derby(take db: State, change: fn(edit Fixture)) -> State {
  edit_derby(edit db, change)
  db
}

fn may_edit_derby(before: State, user_id: Str, change: fn(edit Fixture)) -> Bool {
  may_edit(before, user_id, db => edit_derby(edit db, change))
}

// Whether the rules let `user_id` make this edit to `before`.
fn may_edit(before: State, user_id: Str, make_edit: fn(edit State)) -> Bool {
  role = if user_id == "olga" { Role.organizer } else { Role.member }
  var after = copy before, tx = saved_state.fake_tx(user_id, Moment.epoch(), role.rank())
  make_edit(edit after)
  saved_state.run_rules(before, after, edit tx)
  tx.broken_rule is none
}

fn is_allowed(user_id: Str, make_edit: fn(edit State)) -> Bool {
  may_edit(sample_state(), user_id, make_edit)
}

test "only an organizer can set someone else's name" {
  expect is_allowed(each("ann", "olga"), db => db.names.put("ann", "Ann"))
  expect not is_allowed("bo", db => db.names.put("ann", "Ann"))
}

test "only an organizer changes a crew, and none is removed" {
  expect is_allowed("olga", db => db.crews.put("ravens", crew_of("Ravens", "cy")))
  expect not is_allowed(each("ann", "cy"), db => db.crews.put("ravens", crew_of("Ravens", "cy")))
  expect not is_allowed("olga", db => db.crews.remove("ravens"))
}

// Gives the Wolves, Abe of the Ravens or a new season this name.
fn with_name(take db: State, which: Int, name: Name) -> State {
  match which {
    0 => db.crews.put("wolves", crew_of(name, "bo"))
    1 => db.athletes.put("abe", athlete_of("ravens", name))
    else =>
      db.seasons.put("next", Season { name, crew_ids: [], meetings: :once, status: :closed(Map()) })
  }

  db
}

test "a new name can be read, and reads like no other" {
  (which, taken) = each((0, "Ravens"), (1, "Ada"), (2, "Cup"))
  for (name, is_legible, is_free) in [
    ("Bea", true, true),
    ("\u{202e}aeB", false, true),
    ("\u{3164}", false, true),
    ("{taken}\u{2800}", true, false),
  ] {
    after = with_name(with_cup(), which, name)
    expect legible_spelling_kept(with_cup(), after) == is_legible
    expect unique_spelling_kept(with_cup(), after) == is_free
    expect legible_spelling_kept(after, after) and unique_spelling_kept(after, after)
  }
}

test "nobody becomes both a captain and an organizer or admin" {
  role = each(Role.member, Role.organizer, Role.admin)
  var tx = saved_state.fake_tx("olga", Moment.epoch(), Role.admin.rank())
  id = members.add_account(edit tx, "cy", members.no_password(), database).id
  var appointed = sample_state()
  appointed.crews.put(each("ravens", "owls"), crew_of("Owls", id))
  members.set_role(edit tx, id, role.rank(), members.allowed_by_app(), database)
  expect appointments_kept(sample_state(), appointed, tx) == (role == :member)
  expect promotions_kept(appointed, tx) == (role == :member)
  expect appointments_kept(appointed, appointed, tx) and promotions_kept(sample_state(), tx)
}

test "no organizer seals a lineup, even as its captain" {
  var before = sample_state()
  before.crews.put("ravens", crew_of("Ravens", "olga"))
  expect not may_edit(before, "olga", db => force_seal(edit db, "olga", "ravens", "ada"))
}

test "only its captain or an organizer changes a roster, and no athlete leaves one" {
  id = each("ada", "new")
  expect is_allowed(each("ann", "olga"), db => db.athletes.put(id, athlete_of("ravens", "Abe")))
  expect not is_allowed("bo", db => db.athletes.put(id, athlete_of("ravens", "Abe")))
  expect not is_allowed("olga", db => db.athletes.put("ada", athlete_of("wolves", "Ada")))
  expect not is_allowed("olga", db => db.athletes.remove("ada"))
}

test "nobody with a stake in an open match changes its captains, or a roster that isn't theirs" {
  stood_down = with_derby(sample_state(), it => it.past_captain_ids.push("olga"))
  over = with_derby(copy stood_down, it => { it.status = :called_off })
  (crew_id, name, id) = each(("ravens", "Ravens", "ada"), ("wolves", "Wolves", "bea"))
  retired = Athlete { ..athlete_of(crew_id, "Axl"), is_retired: true }
  for (before, is_kept) in [(sample_state(), true), (stood_down, false), (over, true)] {
    expect may_edit(before, "olga", db => db.crews.put(crew_id, crew_of(name, "rex"))) == is_kept
    expect may_edit(before, "olga", db => db.athletes.put(id, retired)) == is_kept
    expect may_edit(before, "olga", db => db.athletes.put("new", retired)) == is_kept
  }

  var as_captain = sample_state()
  as_captain.crews.put("ravens", crew_of("Ravens", "olga"))
  expect may_edit(as_captain, "olga", db => db.athletes.put(id, retired)) == (crew_id == "ravens")
  expect not may_edit(as_captain, "olga", db => db.crews.put(crew_id, crew_of(name, "rex")))
}

// The Ravens have 203 athletes, and this many of them are active.
fn with_active(take db: State, count: Int) -> State {
  for number in 2..=203 {
    db.athletes.put("{number}", Athlete {
      ..athlete_of("ravens", "{number}"),
      is_retired: number > count,
    })
  }

  db
}

test "no roster grows beyond its limit" {
  for (was, size, is_kept) in [
    (199, 200, true), (200, 201, false), (202, 203, false), (203, 202, true),
  ] {
    before = with_active(sample_state(), was)
    expect sizes_kept(before, with_active(copy before, size)) == is_kept
  }
}

fn ada_renamed() -> Athlete {
  var athlete = athlete_of("ravens", "Ringer")
  athlete.sealed_names["derby"] = "Ada"
  athlete
}

test "a match keeps the names that its athletes had when their crew sealed" {
  var before = half_sealed()
  expect not may_edit(before, "olga", db => db.athletes.put("ada", athlete_of("ravens", "Ringer")))
  expect may_edit(before, "olga", db => db.athletes.put("bea", athlete_of("wolves", "Ringer")))

  before.athletes.put("ada", ada_renamed())
  expect not may_edit(before, "olga", db => db.athletes.put("ada", athlete_of("ravens", "Ringer")))
}

test "nobody with a stake renames an athlete who could be in a sealed lineup" {
  renamed = ada_renamed()
  expect may_edit(half_sealed(), "olga", db => db.athletes.put("ada", renamed))
  expect not may_edit(half_sealed(), "ann", db => db.athletes.put("ada", renamed))

  // Olga captains the other crew, or has stood down since she sealed this one's lineup.
  var as_rival = half_sealed(), as_sealer = sample_state()
  as_rival.crews.put("wolves", crew_of("Wolves", "olga"))
  force_seal(edit as_sealer, "olga", "ravens", "ada")
  expect not may_edit(as_rival, "olga", db => db.athletes.put("ada", renamed))
  expect not may_edit(as_sealer, "olga", db => db.athletes.put("ada", renamed))

  as_new = Athlete { ..athlete_of("ravens", "Ada"), added_at: Moment.epoch() + 1h }
  expect not may_edit(half_sealed(), "ann", db => db.athletes.put("ada", as_new))
}

test "only an organizer schedules a match, and its crews and terms never change" {
  expect is_allowed("olga", db => db.fixtures.put("rematch", derby()))
  expect not is_allowed("ann", db => db.fixtures.put("rematch", derby()))
  won = Fixture { ..derby(), status: :walkover(:home) }
  expect not is_allowed("olga", db => db.fixtures.put("rematch", won))

  expect is_allowed("olga", db => edit_derby(edit db, it => { it.plan.referee_id = "cy" }))
  expect not is_allowed("rex", db => edit_derby(edit db, it => { it.plan.referee_id = "cy" }))
  expect not is_allowed("olga", db => edit_derby(edit db, it => { it.terms.margin = 500 }))
  expect not may_edit_derby(sample_state(), "ann", it => it.past_captain_ids.push("rex"))
  swapped = Fixture { ..derby(), crew_ids: Sides { home: "wolves", away: "ravens" } }
  expect not is_allowed("olga", db => db.fixtures.put("derby", swapped))
  expect not is_allowed("olga", db => db.fixtures.remove("derby"))
}

test "a sealed lineup is never changed or withdrawn" {
  var before = half_sealed()
  before.athletes.insert("abe", athlete_of("ravens", "Abe"))
  expect not may_edit(before, "ann", db => force_seal(edit db, "ann", "ravens", "abe"))
  expect not may_edit(before, each("ann", "olga"), db => db.envelopes.remove(("ravens", "derby")))
}

test "only its captain seals a crew's lineup, and nobody seals both" {
  expect is_allowed("ann", db => force_seal(edit db, "ann", "ravens", "ada"))
  expect not is_allowed("ann", db => force_seal(edit db, "bo", "ravens", "ada"))
  other = each("bo", "olga", "rex")
  expect not is_allowed(other, db => force_seal(edit db, other, "ravens", "ada"))

  var before = half_sealed()
  expect may_edit(before, "bo", db => force_seal(edit db, "bo", "wolves", "bea"))
  before.crews.put("ravens", crew_of("Ravens", "cy"))
  before.crews.put("wolves", crew_of("Wolves", "ann"))
  expect not may_edit(before, "ann", db => force_seal(edit db, "ann", "wolves", "bea"))
}

// Adds a match between the Owls and another crew, which starts this long after the derby.
fn with_match(take db: State, id: Str, crew_id: Str, delay: Duration, status: Status) -> State {
  var other = Fixture { ..derby(), crew_ids: Sides { home: "owls", away: Text(crew_id) }, status }
  other.plan.starts_at += delay
  db.fixtures.insert(id, other)
  db
}

test "a crew neither seals nor loses by walkover while it has an earlier match that isn't over" {
  // By their ids, "a" was scheduled before the derby, and "z" after it.
  cases: List<(Str, Str, Duration, Status, Bool)> = [
    ("z", "wolves", -1ms, :open, false),
    ("a", "wolves", 0ms, :open, false),
    ("z", "wolves", 0ms, :open, true),
    ("a", "wolves", 1ms, :open, true),
    ("a", "ravens", -1ms, :open, true),
    ("a", "wolves", -1ms, :declared, true),
    ("a", "wolves", -1ms, :walkover(:home), true),
    ("a", "wolves", -1ms, :called_off, true),
  ]

  for (id, crew_id, delay, status, is_their_turn) in cases {
    before = with_match(half_sealed(), id, crew_id, delay, status)
    expect may_edit(before, "bo", db => force_seal(edit db, "bo", "wolves", "bea")) == is_their_turn
    expect may_edit_derby(before, "rex", it => { it.status = :walkover(:home) }) == is_their_turn
  }
}

test "a lineup has its match's terms, and its crew's active athletes at their real ratings" {
  expect not is_allowed("ann", db => force_seal(edit db, "ann", "ravens", each("bea", "nobody")))
  expect not is_allowed("ann", db => force_seal(edit db, "ann", "ravens", "ada", rating: 999))
  expect not is_allowed("ann", db => force_seal(edit db, "ann", "ravens", "ada", margin: 500))

  var before = sample_state()
  before.athletes.put("ada", Athlete { ..athlete_of("ravens", "Ada"), is_retired: true })
  expect not may_edit(before, "ann", db => force_seal(edit db, "ann", "ravens", "ada"))
}

test "only a neutral referee marks the card, between the reveal and the result" {
  expect may_edit_derby(revealed(), "rex", it => it.card.absent.push("ada"))
  expect not may_edit_derby(revealed(), each("ann", "olga"), it => it.card.absent.push("ada"))
  expect not may_edit_derby(half_sealed(), "rex", it => it.card.absent.push("ada"))
  declared = with_derby(revealed(), it => { it.status = :declared })
  expect not may_edit_derby(declared, "rex", it => it.card.absent.push("ada"))

  // Rex now captains the Wolves, and Bo, who no longer does, sealed their lineup.
  var biased = revealed()
  biased.crews.put("wolves", crew_of("Wolves", "rex"))
  expect not may_edit_derby(biased, "rex", it => it.card.absent.push("ada"))
  edit_derby(edit biased, it => { it.plan.referee_id = "bo" })
  expect not may_edit_derby(biased, "bo", it => it.card.absent.push("ada"))
}

test "duels are decided from the top down, between the athletes whose turn it is" {
  expect may_edit_derby(revealed(), "rex", it => it.card.duels.push(won_by_ada("bea")))
  expect not may_edit_derby(revealed(), "rex", it => it.card.duels.push(won_by_ada("ringer")))

  begun = with_derby(revealed(), it => it.card.duels.push(won_by_ada("bea")))
  expect may_edit_derby(begun, "rex", it => it.card.duels.clear())
  expect not may_edit_derby(begun, "rex", it => it.card.duels.push(won_by_ada("bea")))
  expect not may_edit_derby(begun, "rex", it => { it.card.duels = [won_by_ada("ringer")] })
}

// Whether a server would start on these rows, which some other release saved.
fn may_start_on(saved: State) -> Bool { saved.audit_cards() }

test "every scorecard is fair" {
  expect may_start_on(revealed())
  expect may_start_on(with_derby(revealed(), it => it.card.duels.push(won_by_ada("bea"))))
  expect not may_start_on(with_derby(half_sealed(), it => it.card.duels.push(won_by_ada("bea"))))
  expect not may_start_on(with_derby(revealed(), it => it.card.duels.push(won_by_ada("ringer"))))
  twice = with_derby(revealed(), it => { it.card.duels = List.filled(2, won_by_ada("bea")) })
  expect not may_start_on(twice)
}

test "only the referee declares a result, once every duel is decided" {
  played = with_derby(revealed(), it => { it.card.duels = List.filled(3, won_by_ada("bea")) })
  expect may_edit_derby(played, "rex", it => { it.status = :declared })
  expect not may_edit_derby(played, each("ann", "olga"), it => { it.status = :declared })
  expect not may_edit_derby(revealed(), "rex", it => { it.status = :declared })
}

test "a walkover goes to the only crew that sealed, and not before the start" {
  expect may_edit_derby(half_sealed(), "rex", it => { it.status = :walkover(:home) })
  expect not may_edit_derby(half_sealed(), "olga", it => { it.status = :walkover(:home) })
  expect not may_edit_derby(half_sealed(), "rex", it => { it.status = :walkover(:away) })
  early = with_derby(half_sealed(), it => { it.plan.starts_at = Moment.epoch() + 1ms })
  for before in [early, sample_state(), revealed()] {
    expect not may_edit_derby(before, "rex", it => { it.status = :walkover(:home) })
  }
}

test "only a neutral organizer rearranges a match that a crew has sealed for, or reopens one" {
  declared = with_derby(revealed(), it => { it.status = :declared })
  expect may_edit_derby(revealed(), "olga", it => { it.status = :called_off })
  expect may_edit_derby(declared, "olga", it => { it.status = :open })
  expect not may_edit_derby(revealed(), "rex", it => { it.status = :called_off })
  expect not may_edit_derby(declared, "rex", it => { it.status = :open })
  expect not may_edit_derby(declared, "olga", it => { it.status = :called_off })
  expect not may_edit_derby(declared, "olga", it => { it.plan.venue = "Elsewhere" })

  var biased = each(half_sealed(), revealed())
  biased.crews.put("wolves", crew_of("Wolves", "olga"))
  expect not may_edit_derby(biased, "olga", it => { it.status = :called_off })
  expect not may_edit_derby(biased, "olga", it => { it.plan.referee_id = "cy" })
  edit_derby(edit biased, it => { it.status = :declared })
  expect not may_edit_derby(biased, "olga", it => { it.status = :open })
  stood_down = with_derby(declared, it => it.past_captain_ids.push("olga"))
  expect not may_edit_derby(stood_down, "olga", it => { it.status = :open })
}

test "an athlete joins, and a lineup is sealed, at the time of the change" {
  later = Moment.epoch() + 1h
  newcomer = Athlete { ..athlete_of("ravens", "Abe"), added_at: later }
  expect not is_allowed("ann", db => db.athletes.put("abe", newcomer))
  expect not is_allowed("ann", db => {
    force_seal(edit db, "ann", "ravens", "ada")
    _ = db.envelopes.update(("ravens", "derby"), it => { it.sealed_at = later })
  })
}

// Adds the Cup, in which each of `games` is a round's number, a home crew and an away crew.
fn add_cup(edit db: State, meetings: Meetings, games: [(Int, Str, Str)]) {
  db.seasons.put("cup", Season { name: "Cup", crew_ids: ["ravens", "wolves", "owls"], meetings })
  for at, (number, home, away) in games {
    db.fixtures.put("cup-{at}", Fixture {
      ..derby(),
      crew_ids: Sides { home: Text(home), away: Text(away) },
      round: Round { season_id: "cup", number },
    })
  }
}

fn fair_draw() -> List<(Int, Str, Str)> {
  [(1, "ravens", "wolves"), (2, "wolves", "owls"), (3, "owls", "ravens")]
}

fn with_cup() -> State {
  var sample = sample_state()
  add_cup(edit sample, :once, fair_draw())
  sample
}

fn may_edit_cup(before: State, user_id: Str, change: fn(edit Season)) -> Bool {
  may_edit(before, user_id, db => { _ = db.seasons.update("cup", change) })
}

test "only an organizer starts or ends a season, and its name and crews never change" {
  expect is_allowed("olga", db => add_cup(edit db, :once, fair_draw()))
  expect not is_allowed("ann", db => add_cup(edit db, :once, fair_draw()))
  expect not may_edit_cup(with_cup(), "olga", it => { it.name = "Shield" })
  expect not may_edit_cup(with_cup(), "olga", it => it.crew_ids.push("foxes"))
  expect not may_edit(with_cup(), "olga", db => db.seasons.remove("cup"))
}

test "a match joins a season only as that starts, and never leaves its round" {
  round = Round { season_id: each("cup", "nothing"), number: 4 }
  expect not may_edit(with_cup(), "olga", db => db.fixtures.put("extra", Fixture {
    ..derby(),
    round,
  }))

  expect not may_edit_derby(with_cup(), "olga", it => { it.round = round })
  for moved in [some(round), none] {
    expect not may_edit(with_cup(), "olga", db => {
      _ = db.fixtures.update("cup-0", it => { it.round = moved })
    })
  }
}

test "a season starts with a match for each meeting, and no crew twice in a round" {
  two = fair_draw()[..2].map(it => it)
  expect not is_allowed("olga", db => add_cup(edit db, :once, two))
  wrong: List<(Int, Str, Str)> = [
    (3, "wolves", "ravens"), (2, "owls", "ravens"), (3, "owls", "foxes"),
  ]
  for third in wrong {
    expect not is_allowed("olga", db => add_cup(edit db, :once, two + [third]))
  }

  swapped = fair_draw().map(((round, home, away)) => (round + 3, away, home))
  repeated = fair_draw().map(((round, home, away)) => (round + 3, home, away))
  expect is_allowed("olga", db => add_cup(edit db, :twice, fair_draw() + swapped))
  expect not is_allowed("olga", db => add_cup(edit db, :twice, fair_draw() + repeated))
}

// Gives each of the Cup's matches this status.
fn cup_matches(take db: State, status: Status) -> State {
  for at in 0..3 {
    _ = db.fixtures.update("cup-{at}", it => { it.status = status })
  }

  db
}

fn cup_ended(take db: State, status: SeasonStatus) -> State {
  _ = db.seasons.update("cup", it => { it.status = status })
  db
}

test "a season is cancelled once, with no match left open, and not after a seal" {
  var off = cup_matches(with_cup(), :called_off)
  expect may_edit_cup(off, "olga", it => { it.status = :cancelled })
  expect not may_edit_cup(off, "ann", it => { it.status = :cancelled })
  expect not may_edit_cup(with_cup(), "olga", it => { it.status = :cancelled })
  expect not may_edit_cup(cup_ended(copy off, :cancelled), "olga", it => { it.status = :running })

  envelope = half_sealed().envelopes.get(("ravens", "derby")) else panic("Ann has sealed")
  off.envelopes.put((each("ravens", "wolves"), "cup-0"), envelope)
  expect not may_edit_cup(off, "olga", it => { it.status = :cancelled })
}

test "a season is closed once, with no match left open, by an organizer with no stake in any" {
  (closed, over) = (SeasonStatus.closed(Map()), cup_matches(with_cup(), :declared))
  expect may_edit_cup(over, "olga", it => { it.status = closed })
  expect not may_edit_cup(over, "rex", it => { it.status = closed })
  for status in [SeasonStatus.running, SeasonStatus.cancelled] {
    expect not may_edit_cup(cup_ended(copy over, closed), "olga", it => { it.status = status })
  }

  var unfinished = copy over, biased = copy over
  _ = unfinished.fixtures.update("cup-2", it => { it.status = :open })
  _ = biased.fixtures.update("cup-2", it => it.past_captain_ids.push("olga"))
  expect not may_edit_cup(each(unfinished, biased), "olga", it => { it.status = closed })
}

test "a match that's over stays as it is once its season has ended" {
  off = cup_matches(with_cup(), :called_off)
  ended = cup_ended(copy off, each(SeasonStatus.cancelled, SeasonStatus.closed(Map())))
  for (before, is_kept) in [(off, true), (ended, false)] {
    expect may_edit(before, "olga", db => {
      _ = db.fixtures.update("cup-0", it => { it.status = :open })
    }) == is_kept
  }
}
