// These tests break each rule in `State.rules` on purpose. The mutations never do, so nothing else
// would notice if a rule were weakened or removed.

import ../share/lineup { Margin, Pick }

// Ann captains the Ravens, and Bo the Wolves. Olga is an organizer.
fn sample_state() -> State {
  var sample = State {}
  sample.crews.insert("ravens", crew_of("Ravens", "ann"))
  sample.crews.insert("wolves", crew_of("Wolves", "bo"))
  sample.athletes.insert("ada", athlete_of("ravens", "Ada"))
  sample.athletes.insert("bea", athlete_of("wolves", "Bea"))
  sample.fixtures.insert("derby", derby())
  sample
}

// The Ravens are at home to the Wolves, over three duels, and Rex is the referee.
fn derby() -> Fixture {
  Fixture {
    crew_ids: Sides { home: "ravens", away: "wolves" },
    terms: Terms { spots: 3 },
    plan: Plan { starts_at: Moment.epoch(), venue: "The park", referee_id: "rex" },
  }
}

fn edit_derby(edit db: State, change: fn(edit Fixture)) { _ = db.fixtures.update("derby", change) }

fn athlete_of(crew_id: Str, name: Name) -> Athlete {
  Athlete { crew_id, name, added_at: Moment.epoch() }
}

fn crew_of(name: Name, captain_id: Str) -> Crew {
  Crew { name, park: "The park", color: :red, captain_id: Text(captain_id) }
}

// Puts one athlete in a crew's envelope for the derby, with none of the mutation's checks.
fn force_seal(
  edit db: State,
  owner: Str,
  crew_id: Str,
  id: Str,
  rating: Int = 1000,
  margin: Margin = 50,
) {
  lineup = Lineup { terms: Terms { spots: 3, margin }, picks: [Pick { athlete_id: id, rating }] }
  envelope = Envelope { sealed_at: Moment.epoch(), lineup: Private(owner, lineup) }
  db.envelopes.put((Text(crew_id), "derby"), envelope)
}

fn half_sealed() -> State {
  var sample = sample_state()
  force_seal(edit sample, "ann", "ravens", "ada")
  sample
}

// Whether the rules let `user_id` make this edit to `before`.
fn may_edit(before: State, user_id: Str, make_edit: fn(edit State)) -> Bool {
  role = if user_id == "olga" { Role.organizer } else { Role.member }
  var after = copy before, tx = saved_state.fake_tx(user_id, Moment.epoch(), role.rank())
  make_edit(edit after)
  saved_state.run_rules(before, after, edit tx)
  tx.broken_rule is none
}

fn is_allowed(user_id: Str, make_edit: fn(edit State)) -> Bool {
  may_edit(sample_state(), user_id, make_edit)
}

test "only an organizer can set someone else's name" {
  expect is_allowed(each("ann", "olga"), db => db.names.put("ann", "Ann"))
  expect not is_allowed("bo", db => db.names.put("ann", "Ann"))
}

test "only an organizer changes a crew, and none is removed" {
  expect is_allowed("olga", db => db.crews.put("ravens", crew_of("Ravens", "cy")))
  expect not is_allowed(each("ann", "cy"), db => db.crews.put("ravens", crew_of("Ravens", "cy")))
  expect not is_allowed("olga", db => db.crews.remove("ravens"))
}

test "only its captain or an organizer changes a roster, and no athlete leaves one" {
  id = each("ada", "new")
  expect is_allowed(each("ann", "olga"), db => db.athletes.put(id, athlete_of("ravens", "Abe")))
  expect not is_allowed("bo", db => db.athletes.put(id, athlete_of("ravens", "Abe")))
  expect not is_allowed("olga", db => db.athletes.put("ada", athlete_of("wolves", "Ada")))
  expect not is_allowed("olga", db => db.athletes.remove("ada"))
}

test "only an organizer schedules a match, and its crews and terms never change" {
  expect is_allowed("olga", db => db.fixtures.put("rematch", derby()))
  expect not is_allowed("ann", db => db.fixtures.put("rematch", derby()))
  won = Fixture { ..derby(), status: :walkover(:home) }
  expect not is_allowed("olga", db => db.fixtures.put("rematch", won))

  expect is_allowed("olga", db => edit_derby(edit db, it => { it.plan.referee_id = "cy" }))
  expect not is_allowed("rex", db => edit_derby(edit db, it => { it.plan.referee_id = "cy" }))
  expect not is_allowed("olga", db => edit_derby(edit db, it => { it.terms.margin = 500 }))
  swapped = Fixture { ..derby(), crew_ids: Sides { home: "wolves", away: "ravens" } }
  expect not is_allowed("olga", db => db.fixtures.put("derby", swapped))
  expect not is_allowed("olga", db => db.fixtures.remove("derby"))
}

test "a sealed lineup is never changed or withdrawn" {
  var before = half_sealed()
  before.athletes.insert("abe", athlete_of("ravens", "Abe"))
  expect not may_edit(before, "ann", db => force_seal(edit db, "ann", "ravens", "abe"))
  expect not may_edit(before, each("ann", "olga"), db => db.envelopes.remove(("ravens", "derby")))
}

test "only its captain seals a crew's lineup, and nobody seals both" {
  expect is_allowed("ann", db => force_seal(edit db, "ann", "ravens", "ada"))
  expect not is_allowed("ann", db => force_seal(edit db, "bo", "ravens", "ada"))
  other = each("bo", "olga", "rex")
  expect not is_allowed(other, db => force_seal(edit db, other, "ravens", "ada"))

  var before = half_sealed()
  expect may_edit(before, "bo", db => force_seal(edit db, "bo", "wolves", "bea"))
  before.crews.put("ravens", crew_of("Ravens", "cy"))
  before.crews.put("wolves", crew_of("Wolves", "ann"))
  expect not may_edit(before, "ann", db => force_seal(edit db, "ann", "wolves", "bea"))
}

test "a lineup has its match's terms, and its crew's active athletes at their real ratings" {
  expect not is_allowed("ann", db => force_seal(edit db, "ann", "ravens", each("bea", "nobody")))
  expect not is_allowed("ann", db => force_seal(edit db, "ann", "ravens", "ada", rating: 999))
  expect not is_allowed("ann", db => force_seal(edit db, "ann", "ravens", "ada", margin: 500))

  var before = sample_state()
  before.athletes.put("ada", Athlete { ..athlete_of("ravens", "Ada"), is_retired: true })
  expect not may_edit(before, "ann", db => force_seal(edit db, "ann", "ravens", "ada"))
}
