import calls { Edit }
import test_tabs { css }
import unicode
import server/scenarios
import ./account { signed_in }
import ./boards { lineups_seen }
import ./crews { crew_named }
import ./helpers {
  add_bare_crews, add_crew, calling_off, closing, match_ids, refusal, save_as_earlier_release,
  schedule, spring_cup, start_season,
}
import ./main { play }
import ./people { invited }
import ./rosters
import ./season_boards
import ./seasons { NewSeason }
import ./state { Fixture, Name, Round, Season }

with scenarios

const has_nothing = "That name has nothing visible in it."

const has_direction =
  "That name has an invisible character that sets the direction of text. Type it again without it."

// ## Names that read alike

test "an extra space or an invisible character doesn't make a name another athlete's" {
  play(() => {
    ravens = add_crew("Ravens", "ann", ["Al Roy"])
    for name in ["Al  Roy", "Al\u{a0}Roy", "Al Roy\u{200b}"] {
      expect refusal(ravens.captain, Server.rosters.add(ravens.id, name))
        == "Al Roy is already on this roster."
    }
  })
}

// Ways to type a name that a reader can't tell from the plain one, apart from its case.
table Gap        | typed: Str {
  plain          | " "
  double         | "  "
  tab            | "\t"
  line_break     | "\r\n"
  no_break       | "\u{a0}"
  blank_cell     | "\u{2800}"
  thin           | "\u{2009}"
  around_nothing | " \u{200b} "
}

table Unseen      | typed: Str {
  nothing         | ""
  zero_width      | "\u{200b}"
  joiner          | "\u{200d}"
  soft_hyphen     | "\u{ad}"
  word_joiner     | "\u{2060}"
  variation       | "\u{fe0f}"
  grapheme_joiner | "\u{34f}"
  null            | "\u{0}"
}

data Typing { unseen: [Unseen; 3], gap: Gap, is_padded: Bool, is_lower: Bool, is_composed: Bool }

fn Typing.zoe_roy(self) -> Text {
  [a, b, c] = @unseen
  padding = if @is_padded { @gap.typed } else { "" }
  z = if @is_lower { "z" } else { "Z" }
  e = if @is_composed { "\u{eb}{b.typed}" } else { "e{b.typed}\u{308}" }
  "{a.typed}{padding}{z}o{e}{@gap.typed}Roy{padding}{c.typed}"
}

test "no two crews or teammates read alike, however their names are typed" (
  first: Typing,
  second: Typing,
) {
  play(() => {
    (taken, again, admin) = (first.zoe_roy(), second.zoe_roy(), signed_in("admin"))
    crew_id = admin.send(Server.crews.add(crew_named(taken)))
    _ = admin.send(Server.rosters.add(crew_id, taken))

    // A name that reads differently is still free.
    other = crew_named("ZoëRoy")
    other_crew_id = admin.send(Server.crews.add(other))
    other_id = admin.send(Server.rosters.add(crew_id, "Zoe Roy"))

    (on_roster, in_league) = ("{taken} is already on this roster.", "Another crew has that name.")
    expect refusal(admin, Server.rosters.add(crew_id, again)) == on_roster
    expect refusal(admin, Server.rosters.rename(other_id, Edit.of("Zoe Roy", again))) == on_roster
    expect refusal(admin, Server.crews.add(crew_named(again))) == in_league
    expect refusal(admin, Server.crews.update(other_crew_id, Edit.of(other, crew_named(again))))
      == in_league
  })
}

test "a roster doesn't show a name twice, or one that can't be seen" {
  play(() => {
    ravens = add_crew("Ravens", "ann", ["Ada", "Abe", "Ali", "Dee"])
    ann = ravens.captain
    for (name, reason) in [
      ("Ada\u{2800}", "Ada is already on this roster."),
      ("\u{202e}eeD", has_direction),
      ("\u{2800}", has_nothing),
      ("\u{3164}", has_nothing),
    ] {
      expect refusal(ann, Server.rosters.add(ravens.id, name)) == reason
      expect refusal(ann, Server.rosters.rename(ravens.ids[2], Edit.of("Ali", name))) == reason
    }

    for name in ["Zoë", "דנה", "علي"] { _ = ann.send(Server.rosters.add(ravens.id, name)) }
  })
}

test "nor do the lists of crews and seasons" {
  play(() => {
    (ravens, admin) = (add_crew("Ravens", "ann", []), signed_in("admin"))
    expect refusal(admin, Server.crews.add(crew_named("Ravens\u{2800}")))
      == "Another crew has that name."
    wanted = NewSeason { ..spring_cup(add_bare_crews(2), []), name: "\u{202e}puC" }
    expect refusal(admin, Server.seasons.start(wanted)) == has_direction
    for name in ["Zoë", "דנה", "علي"] {
      ravens.rename(name)
      admin.send(Server.seasons.cancel(start_season(NewSeason { ..wanted, name })))
    }
  })
}

// The first has an iota that's written under its alpha. This is why the athletes' index `name`
// stays.
test "names that are equal but for case are refused, even if their keys differ" {
  (taken, again) = ("α\u{345}\u{200b}\u{301}", "αι\u{200b}\u{301}")
  expect key(taken) != key(again)
  play(() => {
    crew = add_crew(taken, "ann", [taken])
    expect crew.captain.post_call(Server.rosters.add(crew.id, again)).status() == 409
    expect signed_in("admin").post_call(Server.crews.add(crew_named(again))).status() == 409
  })
}

// ## Names that can't be read

// Every character that Unicode gives this property.
fn chars_with(property: Str) -> List<Char> {
  ranges = unicode.property_ranges(property) else panic("there's no such property")
  var found = List<Char>()
  for range in ranges.chunks(2) {
    for code in range[0]..=range[1] { found.push(Char(code)) }
  }

  found
}

test "every invisible character is ignored or refused, and every blank one is a space" {
  controls = chars_with("Bidi_Control")
  expect controls.size == 12 and controls.all(it => flaw("A{it}da") == has_direction)
  for letter in chars_with("Default_Ignorable_Code_Point").filter(it => not controls.has(it)) {
    expect key("A{letter}da") == "ada" and flaw("A{letter}da") is none
    expect flaw("{letter}") == has_nothing
  }

  for letter in chars_with("White_Space") + ['\u{2800}'] {
    expect key("{letter}Al{letter} Roy{letter}") == "al roy" and flaw("{letter}") == has_nothing
  }
}

table Piece  | typed: Str {
  latin      | "Zoë"
  hebrew     | "דנה"
  arabic     | "علي"
  no_break   | "\u{a0}"
  blank_cell | "\u{2800}"
  filler     | "\u{3164}"
  joiner     | "\u{200d}"
  mark       | "\u{200e}"
  override   | "\u{202e}"
  isolate    | "\u{2067}"
}

test "each call that takes a name accepts it just if it can be read" (pieces: [Piece; 2]) {
  expected = if pieces.any(it => it is :mark | :override | :isolate) {
    has_direction
  } else if pieces.any(it => it is :latin | :hebrew | :arabic) {
    "(It wasn't refused.)"
  } else {
    has_nothing
  }

  // A name that's only white space can't be sent at all. The next test types one.
  typed = pieces.map(it => it.typed).join("")
  name = Name.of(typed) else {
    expect expected == has_nothing
    return
  }

  play(() => {
    (crew, admin) = (add_crew("Ravens", "ann", ["Ada"]), signed_in("admin"))
    was = crew_named("Ravens", crew.captain_id)
    wanted = NewSeason { ..spring_cup(add_bare_crews(2), []), name }
    refusals: List<Text> = if each(true, false) {
      [
        refusal(admin, Server.rosters.add(crew.id, name)),
        refusal(admin, Server.crews.add(crew_named(name))),
        refusal(admin, Server.seasons.start(wanted)),
      ]
    } else {
      [
        refusal(admin, Server.rosters.rename(crew.ids[0], Edit.of("Ada", name))),
        refusal(admin, Server.crews.update(crew.id, Edit.of(was, crew_named(name)))),
      ]
    }

    for found in refusals { expect found == expected }
  })
}

test "each form says why a name is refused" with test_tabs {
  play(() => {
    ravens = add_crew("Ravens", "ann", ["Ada"])
    tab = signed_in("admin").open_tab("/crews/{ravens.id}")
    for (name, reason) in [
      ("\u{200d}\u{a0}", "Enter a name of up to 40 characters."),
      ("\u{2800}", has_nothing),
    ] {
      tab.type("New athlete", name)
      tab.click("Add")
      expect tab.is_visible(reason)
    }

    tab.click(each("Rename Ada", "Edit crew"))
    tab.type("Name", "\u{202e}eeD")
    tab.click("Save")
    expect tab.has_text(css("dialog"), has_direction)
  })
}

// ## Names that are already saved

test "names that an earlier release saved stay, and block no other change" with test_tabs {
  play(() => {
    (ravens, twins) = (add_crew("Ravens", "ann", ["Ada", "Dee"]), add_crew("Twins", "bo", ["Bea"]))
    (admin, ann, dee_id) = (signed_in("admin"), ravens.captain, copy ravens.ids[1])
    (name, twin) = each(("Ravens", "Ravens\u{2800}"), ("Iron Bar", "Iron  Bar"))
    (ravens_id, twins_id) = (copy ravens.id, copy twins.id)
    save_as_earlier_release((db, _) => {
      _ = db.crews.update(ravens_id, it => { it.name = name })
      _ = db.crews.update(twins_id, it => { it.name = twin })
      _ = db.athletes.update(dee_id, it => { it.name = "\u{202e}eeD" })
    })

    _ = ann.send(Server.rosters.rename(dee_id, Edit.of("\u{202e}eeD", "\u{202e}eeD")))
    for is_retired in [true, false] { ann.send(Server.rosters.set_retired(dee_id, is_retired)) }
    id = schedule(ravens, twins, none, 24h)
    ravens.seal(id, [1, 0])
    expect lineups_seen(ann, id) == ["\u{202e}eeD Ada", "?"]

    ravens.appoint(invited("cy").1)
    _ = invited("di")
    tab = admin.open_tab("/crews/{twins.id}")
    tab.click("Edit crew")
    tab.type("Captain", "di@")
    tab.click("di (di@example.com)")
    tab.click("Save")
    expect admin.send(Server.crews.list()).map(it => "{it.tag.name}: {it.captain else ""}").sorted()
      == ["{name}: cy", "{twin}: di"].sorted()
  })
}

test "two saved seasons whose names read alike both open, and the later can end" {
  play(() => {
    (admin, wanted) = (signed_in("admin"), spring_cup(add_bare_crews(2), []))
    first_id = start_season(wanted)
    (crew_ids, match_id) = (copy wanted.crew_ids, copy match_ids(first_id)[0])
    admin.send(calling_off(match_id))
    admin.send(closing(first_id))
    save_as_earlier_release((db, tx) => {
      (id, played) = (tx.new_id(), db.fixtures.get(match_id) else panic("it was saved"))
      db.seasons.insert(id, Season { name: "Spring Cup\u{2800}", crew_ids, meetings: :once })
      round = Round { season_id: id, number: 1 }
      db.fixtures.insert(tx.new_id(), Fixture { ..played, status: :open, round })
    })

    listed = admin.send(Server.season_boards.list())
    expect listed.map(it => it.name) == ["Spring Cup\u{2800}", "Spring Cup"]
    admin.send(Server.seasons.cancel(listed[0].id))
    expect refusal(admin, Server.seasons.start(NewSeason { ..wanted, name: "Spring\u{2800}Cup" }))
      == "Another season has that name."
  })
}
