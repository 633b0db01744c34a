// Scenes run the real main on a simulated network, disk and clock.
import test_tabs { BrowserTab, css, open_tab }
import server/scenarios { checkpoint }
import ./account { joined, mailed_code, sign_in_by_form }  // `joined` is for stet eval.
import ./helpers { table_on }

// Starts the server and runs a scene. Put any settings that the server needs here, as in "LIMIT=5".
pub fn play(scene: fn()) {
  settings: [Str] = [
    "ADMIN_EMAIL=admin@example.com",
    "ADMIN_PASSWORD=a-password",
    "SMTP={scenarios.mail_relay_address("smtp")}",
    "MAIL_FROM=app@example.com",
    "SITE_URL=https://app.example",
  ]

  scenarios.run(main, settings: settings, scene)
}

// ## The example in README.md

fn click_each(tab: BrowserTab, labels: [Str]) {
  for label in labels { tab.click(label) }
}

fn fill_in(tab: BrowserTab, fields: [(Str, Str)]) {
  for (label, text) in fields { tab.type(label, text) }
}

test "an empty league gets to its first result as README.md says" with scenarios, test_tabs {
  set_time_limit(2m)
  play(() => {
    (tab, since) = (open_tab("/"), checkpoint())
    crews: List<(Str, Str, Str, List<Text>)> = [
      ("Ravens", "Ann", "ann", ["Abe", "Ada", "Ali"]),
      ("Wolves", "Bo", "bo", ["Bea", "Ben", "Bix"]),
    ]

    sign_in_by_form(tab, "admin", "a-password")
    for (crew, captain, login, _) in crews {
      tab.click("People")
      fill_in(tab, [("Their name", captain), ("Their email", "{login}@example.com")])
      click_each(tab, ["Invite", "Standings", "New crew"])
      fill_in(tab, [("Name", crew), ("Home park", "Leith Links"), ("Captain", login)])
      click_each(tab, ["{captain} ({login}@example.com)", "Add crew"])
    }

    click_each(tab, ["Matches", "Schedule a match"])
    fill_in(tab, [("Home crew", "Ravens"), ("Away crew", "Wolves"), ("Where", "Leith Links")])
    fill_in(tab, [("Starts", "2027-03-02T18:00"), ("Duels", "3"), ("Referee", "Admin")])
    click_each(tab, ["Admin (admin@example.com)", "Schedule"])

    for (_, _, login, athletes) in crews {
      tab.visit("/reset#{mailed_code(login, since)}")
      tab.type("Password", "{login}s-long-password")
      click_each(tab, ["Set password", "Sign in with it"])
      sign_in_by_form(tab, login, "{login}s-long-password")
      tab.click("Your roster")
      for name in athletes {
        tab.type("New athlete", name)
        tab.click("Add")
      }

      click_each(tab, ["Home", "Pick your lineup", "Seal lineup", "Seal it"])
    }

    tab.click("Sign out")
    sign_in_by_form(tab, "admin", "a-password")
    click_each(tab, ["Home", "Open the match"])
    click_each(tab, ["Abe wins for Ravens", "Ben wins for Wolves", "Ali wins for Ravens"])
    click_each(tab, ["Declare the result", "Declare it", "Standings"])
    expect table_on(tab) == ["1 Ravens 2–1 3", "2 Wolves 1–2 0"]
    tab.click("Ratings")
    expect tab.texts(css("tbody :is(.name-link, strong)")).join(" ")
      == "Abe 1020 Ali 1020 Ben 1020 Ada 980 Bea 980 Bix 980"
  })
}
