import server/access_test { Customer }
import server/scenarios { anonymous, TestClient, wait }
import server/two_worlds
import ./account { joined, signed_in }
import ./crews { crew_named }
import ./helpers {
  add_crew, calling_off, closing, match_ids, new_fixture, schedule, seen_by, set_up_derby,
  spring_cup, start_season,
}
import ./lineups
import ./main { play }
import ./people { invited }
import ./scheduling
import ./refereeing
import ./rosters
import ./season_boards
import ./seasons { NewSeason }

// This fails if a user can see or change what's another's, or use what's only for organizers. It
// finds each export by itself, so what the league shares with everyone is listed here.
test "each route keeps users apart" with scenarios {
  set_time_limit(5m)
  access_test.run(play, set_up_users, [
    :shared("/_calls/account/join"),
    :shared("/_calls/reset/*"),
    :shared("/_calls/athletes/*"),
    :shared("/_calls/boards/show"),
    :shared("/_calls/crews/list"),
    :shared("/_calls/fixtures/*"),
    :shared("/_calls/rosters/of_crew"),
    :shared("/_calls/season_boards/*"),
    :shared("/_calls/standings/all"),
  ])
}

// The test above lets a `:shared` route send anything. This one plays a scene twice, changing only
// a secret, and fails if any route then sends an outsider something different.
test "only organizers can tell what a member's email address is" with scenarios {
  set_time_limit(5m)
  two_worlds.run(play, worlds => {
    (admin, (bo, _)) = (signed_in("admin"), invited("bo"))
    _ = worlds.secretly_either(
      owner: admin,
      outsiders: [bo, anonymous()],
      () => admin.post_call(Server.people.invite("Ann", "ann@example.com", :member)),
      () => admin.post_call(Server.people.invite("Ann", "amy@example.com", :member)),
    )
  })
}

test "nobody else can tell what's in a sealed lineup, even by becoming its captain" with scenarios {
  set_time_limit(5m)
  two_worlds.run(
    play,
    worlds => {
      (derby, admin, (cy, cy_id)) = (set_up_derby(), signed_in("admin"), invited("cy"))
      (ravens, ann) = (derby.ravens, derby.ravens.captain)
      _ = worlds.secretly_either(
        owner: ann,
        outsiders: [derby.rex, copy admin, cy, anonymous(), derby.wolves.captain],
        () => ann.post_call(ravens.sealing(derby.id, [0, 1, 2, 3])),
        () => ann.post_call(ravens.sealing(derby.id, [4, 2])),
      )
      admin.send(Server.rosters.set_retired(ravens.ids[0], true))
      ravens.appoint(cy_id)
    },
    except: ["POST /_calls/lineups/seal"],
  )  // The other captain's seal is meant to reveal it.
}

test "a season's table, rounds and refusals give nothing away about a sealed lineup"
    with scenarios {
  set_time_limit(5m)
  two_worlds.run(play, worlds => {
    (ravens, wolves) =
      (add_crew("Ravens", "ann", ["Ada", "Abe"]), add_crew("Wolves", "bo", ["Bea"]))
    (admin, ann) = (signed_in("admin"), ravens.captain)
    id = admin.send(Server.seasons.start(spring_cup([ravens.id, wolves.id], [])))
    match_id = copy match_ids(id)[0]
    _ = worlds.secretly_either(
      owner: ann,
      outsiders: [copy admin, wolves.captain],
      () => ann.post_call(ravens.sealing(match_id, [0, 1])),
      () => ann.post_call(ravens.sealing(match_id, [1])),
    )
    admin.send(calling_off(match_id))
    admin.send(closing(id))
  })
}

test "a later match's lineup page gives nothing away about a sealed lineup" with scenarios {
  set_time_limit(5m)
  two_worlds.run(
    play,
    worlds => {
      (ravens, wolves) =
        (add_crew("Ravens", "ann", ["Ada", "Abe"]), add_crew("Wolves", "bo", ["Bea"]))
      (ann, (cy, cy_id)) = (ravens.captain, invited("cy"))
      (id, later_id) = (schedule(ravens, wolves, none, 24h), schedule(wolves, ravens, none, 168h))
      _ = worlds.secretly_either(
        owner: ann,
        outsiders: [copy cy, wolves.captain],
        () => ann.post_call(ravens.sealing(id, [0, 1])),
        () => ann.post_call(ravens.sealing(id, [1])),
      )
      ravens.appoint(cy_id)
      for captain in [cy, wolves.captain] { _ = captain.send(Server.lineups.choices(later_id)) }
    },
    except: ["POST /_calls/lineups/seal"],
  )
}

// List what a lower role may use after `except`, so that a route that's added later is refused too.
const only_for_admins = """
  /_calls/people/* except /_calls/people/list /_calls/people/invite /_calls/people/withdraw
  /_calls/people/set_disabled
  """

// The league's routes are `:shared`, which on its own would let one be opened to visitors too.
const needs_an_account = """
  /_calls/* except /_calls/account/join /_calls/account/sign_in /_calls/reset/* /_calls/sign_out
  """

// This is called for each of two users, on one server. If the test can't make an export work, it
// prints a line to add here, and a release waits for that.
fn set_up_users(name: Str) -> Customer {
  (signed_out, admin) = (joined("old-{name}"), signed_in("admin"))
  expect signed_out.post("/_calls/sign_out", "").status() == 204
  ((clerk, _), (leaver, leaver_id)) =
    (invited("clerk-{name}", :organizer), invited("left-{name}", :organizer))
  people = set_up_matches(name, admin)
  set_up_seasons(name, admin)
  Customer {
    people,
    staff: [copy admin, copy clerk],  // They may see every user's data.
    staff_only: [
      "/_calls/people/*", "/_calls/crews/add", "/_calls/crews/update", "/_calls/scheduling/*",
      "/_calls/seasons/*",
    ],
    refused: [
      (anonymous(), needs_an_account),
      (signed_out, "/_calls/account/my_name"),
      (clerk, only_for_admins),
    ],
    leavers: [(leaver, admin.new_call(Server.people.set_disabled(leaver_id, true)))],
  }
}

// Returns two captains and a referee, who have a match at each stage between them.
fn set_up_matches(name: Str, admin: TestClient) -> List<TestClient> {
  crew = add_crew(name, name, ["{name}'s starter", "{name}'s reserve"])
  rival = add_crew("{name}'s rival", "rival-{name}", ["{name}'s opponent"])
  (referee, referee_id) = invited("referee-{name}")
  var wanted = new_fixture(crew, rival, referee_id)
  wanted.terms.spots = 1
  wanted.plan.starts_at = Clock.now() + 10s
  for stage in reverse 1..=3 {
    id = admin.send(Server.scheduling.add(wanted))
    crew.seal(id, [0, 1])
    if stage >= 2 { rival.seal(id, [0]) }
    if stage == 3 {
      referee.send(Server.refereeing.record(seen_by(referee, id), :home))
    }

    wanted.plan.starts_at -= 1s  // so that the next match doesn't wait for this one
  }

  // The rival isn't in this one, so it can still seal the last, or lose that by walkover.
  wanted.away_id = admin.send(Server.crews.add(crew_named("{name}'s guest")))
  _ = admin.send(Server.scheduling.add(wanted))
  wait(10s)
  _ = crew.captain.send(Server.rosters.add(crew.id, "{name}'s newcomer"))
  [crew.captain, rival.captain, referee]
}

// One is cancelled, and one is closed.
fn set_up_seasons(name: Str, admin: TestClient) {
  crew_ids =
    ["hosts", "visitors"].map(it => admin.send(Server.crews.add(crew_named("{name}'s {it}"))))
  wanted = NewSeason { ..spring_cup(crew_ids, []), name: "{name}'s cup" }
  admin.send(Server.seasons.cancel(start_season(wanted)))
  id = start_season(wanted)
  admin.send(calling_off(match_ids(id)[0]))
  admin.send(closing(id))
  _ = admin.send(Server.season_boards.table_for(:season(id)))
}
