# Top Spot

A league for outdoor workout crews, whose matches are rows of pull-up duels. Each captain seals a lineup in secret, and both appear once both are in. A lineup that hides a strong athlete low in the order is refused, and so that the ratings are up to date, a crew can't seal until its earlier matches are over. A captain can start from the crew's last lineup, and sees the places that their rivals last had. A referee records winners and absences from their phone, reserves step in by themselves, and the standings and ratings follow. A season schedules every pairing at once, has a table of its own, and crowns its champions when it's closed. NOTES.md has the rules, and the questions that the brief left open.

    ADMIN_EMAIL=you@example.com ADMIN_PASSWORD=a-long-password stet run --watch

Open http://127.0.0.1:8081 and sign in as that admin. Invite two captains and a referee under People, add their crews under Standings, and start a season there, or schedule a friendly under Matches. `stet run` prints each mail in place of sending it. It needs Node 22.15 or later.

Anyone can join and follow the league, unless share/joining.stet says otherwise. Admins make people organizers, and can demote or disable each other. Organizers are trusted with every roster and appointment, apart from those in an open match that they have a stake in. They can't be captains or read a sealed lineup. Whoever can read the server's disk can.

A crew can have at most 200 active athletes. The app doesn't try to recognize an athlete who returns under another name, so they start again at 1000. Names that differ only in case, spacing or invisible characters count as the same. Other look-alikes aren't caught, such as "Ada" with a Cyrillic А, so a roster can still seem to show a name twice. So can one whose names were saved by an earlier release.

## What's proved
`stet prove` shows the rules below for every input, taking Stet's store and sign-in on trust. A rule that says "nobody" or "never" holds for every call that saves anything, including one that's added later. These limits apply throughout:

- **The proofs end at what the server sends.** They don't cover the page, the wording of a refusal, or a call that panics.
- **Most say what can't happen.** That an allowed call goes through is only tested, except for sealing.
- **The margin goes by the ratings at sealing.** A lineup stands if an earlier match is then scheduled, moved or reopened, so it can break the margin at today's ratings.
- **Data from an earlier release isn't checked,** apart from its scorecards, which are checked when the server starts.

### Lineups
| Rule | Where | Where the proof stops |
|-|-|-|
| Until both lineups are sealed, only the person who sealed one can see it. Then everyone can, just as it was sealed. | `access.lineup` | |
| Only six calls can read a lineup: the match page's, the lineup page's and the referee's four. No other can even compare one with a guess. | main.stet, package.stet, envelopes.stet | The compiler checks this. A function that's added to state.stet, envelopes.stet or rules.stet could still compare one. |
| Until the reveal, those six give anyone else the same reply or refusal, whoever was picked. | secrecy.stet | A longer lineup makes the reply slightly slower, by about 20 µs for 200 athletes. |
| Sealing saves the picks nowhere but in the sealed lineup. No other call can seal, even in a copy of the data. | `lineups.seal`, main.stet | It doesn't cover the log, or the replies that Stet keeps for a retry. |
| Only its captain seals a crew's lineup, and nobody seals both of a match. A sealed lineup is never changed or withdrawn, and nor are the names that its match shows. | state.stet, rules.stet, `boards.corner` | That it starts with the latest names, and the names in the rows of duels, are only tested. |
| A lineup is refused if it's empty, has someone who isn't active on the roster, uses someone twice, or puts anyone below a teammate who is weaker by more than the margin. Any other is sealed as it was sent, if its captain may seal. | lineups.stet, `access.side_to_seal`, share/lineup.stet | |
| A lineup is never saved unless it's legal at its match's margin and its athletes' real ratings. | share/lineup.stet, rules.stet | |
| A crew never seals, or loses by walkover, while it's waiting for an earlier match to be over. It isn't made to wait otherwise, and the match that it waits for is the earliest. | `turns_kept` and `no_result_missed` in rules.stet, turns.stet, `access.side_to_seal` | What the pages and duties say of a wait is only tested. |
| A match is marked as having a lineup due exactly when it's open, and a crew that hasn't sealed isn't waiting. | `fixtures.is_lineup_due` | Telling it which crews have sealed, and turning its answer into the badge, are only tested. |
| A crew's last lineup is the order that it sealed for its latest earlier match, among those whose lineup the viewer may see. It has none only if there's no such match. | `lineups.choices`, last_lineups.stet, `turns.earlier_matches` | The rivals' marks and the links are only tested. |
| "Use last lineup" is given that order without whoever has retired, and never another crew's athlete. | `lineups.choices`, last_lineups.stet | What the button does to the draft, and naming those who have retired, are only tested. |

### Results
| Rule | Where | Where the proof stops |
|-|-|-|
| Nobody but a match's neutral referee records its duels and absences, and only between the reveal and the result. A walkover goes only to the one crew that sealed, and not before the start. | rules.stet | |
| A starter who is there keeps their spot. Otherwise it goes to the first eligible reserve, and is forfeited only if there's none. A duel is never recorded between anyone else, or out of turn. | reserves.stet, scorecard.stet, rules.stet | The forecast of duels to come is only tested. |
| Nobody duels twice in a match, from outside their crew's lineup, or below a teammate who is weaker by more than the margin. | `State.invariants` | |
| A duel is saved between the athletes whom the referee saw, with the winner that they named. An absence changes only that athlete, and the result that's declared is the one that they saw. | refereeing.stet | |
| Ratings come from declared matches alone, each counted once, in the order of their starts. Each duel that was fought moves the points that NOTES.md gives from its loser to its winner, and changes nobody else's rating. | `State.ratings`, ratings.stet, share/points.stet | The order of matches that start together isn't proved. Putting the ratings into rosters, the ranking, an athlete's history and the rows of duels is only tested. |
| The table for all time has a line for each crew, which adds up its declared results and walkovers. A season's table does that for its own crews and matches alone. Lines are ranked by points, duel difference and duels won. | standings.stet, `fixtures.final_score` | "Last five", the order of crews that are level, and which table a screen is sent are only tested. |
| A page of results has nothing but declared results and walkovers. | `fixtures.results` | That it misses none, their order, and the list of called-off matches are only tested. |

### Who may do what
Someone has a *stake* in a match if they've captained either crew since it was scheduled. Anyone else is *neutral*.

| Rule | Where | Where the proof stops |
|-|-|-|
| Nobody but an organizer changes a crew, or schedules, moves, calls off or reopens a match. Nobody but its captain or an organizer changes a roster. A match's crews, duels and margin never change. | rules.stet | |
| An organizer or admin is never made a captain, and never seals. A captain is never promoted under People. | rules.stet, `people.give_role`, main.stet | That a captain isn't promoted any other way is checked on every change, and for ADMIN_EMAIL is only tested. Someone whom an earlier release saved as both keeps an organizer's other powers. |
| Nobody with a stake in a match reopens it. Once either crew has sealed, they don't change its time, place, referee, scorecard or result. | rules.stet | Before the first seal, an organizer with a stake may still move it, change its referee or call it off. |
| While a match is open, nobody with a stake in it changes either captain, gives its referee or anyone else a stake, or changes a roster in it that they don't captain. | `crews_in_play_kept` and `people_untouched_by` in rules.stet | What was changed while the match was over still stands if it's reopened. |
| Nor do they disable either captain or the referee. | `people.set_disabled`, main.stet | That an invitation isn't withdrawn from a captain or a referee is only tested. |
| Nobody with a stake in a match renames an athlete who had joined by the time that their crew sealed for it. | rules.stet | It goes by the server's clock, so it can be wrong if that's set back by over a minute. |
| Nobody ever loses a stake, even by being replaced as captain. | `no_stake_lost` in rules.stet | A captain who stood down under an earlier release, without having sealed, isn't remembered. |
| Nobody gives an athlete, a crew or a season a name that has nothing visible, or has a character that sets the direction of text. | `legible_spelling_kept` in rules.stet | Which characters those are is only tested, against Unicode's tables. That a new name reads like no other is checked on every change. |
| A crew never grows beyond 200 active athletes, and one that's already larger never grows. | `sizes_kept` in rules.stet | |

### Seasons
The rules above hold for a season's matches too.

| Rule | Where | Where the proof stops |
|-|-|-|
| A season's draw has each pair exactly once, or exactly once at each home, in as few rounds as possible, and no crew twice in a round. | draw.stet, share/rounds.stet | That the saved matches have those pairs, and no crew twice in a round, is checked whenever a season starts. Their times, venues and referees are only tested. So are the balance of home and away and the order of the second half, for all 38 possible draws. |
| Nobody but an organizer starts or ends a season. Its name and crews never change, no match joins it later, and none changes its season or round. | `seasons_kept` and `rounds_kept` in rules.stet | That only one runs, and that a new one doesn't take another's name, are checked on every change. |
| An organizer may cancel a running season exactly when none of its lineups is sealed. They may close it exactly when its matches are all over and they have no stake in any. It never ends otherwise. | `access.season_to_cancel`, `access.season_to_close`, `endings_kept` in rules.stet | Closing is also refused if the table has changed since they saw it. That's only tested, and so is that a cancelled season leaves the lists. |
| Once a season has ended, it never changes, and its matches are never reopened, moved or rescored. A closed table has the crews' names as they were at closing. The champions are the crews with nobody ahead of them, or none if no match counted. | `no_season_rewritten` in rules.stet, `seasons.close`, standings.stet | The table is worked out afresh from those matches, so a release that changes the scoring has to keep the old one for closed seasons. That the page is sent these champions is only tested. |

As a second line of defense, the server checks the rules in rules.stet on every change, apart from those that are marked `spec`, which are only proved.

## What's only tested
Besides what's named above: that a visitor sees nothing, that only an admin gives roles, that nobody captains two crews, which names read alike, that a very long lineup is checked quickly, accounts, the lists of matches and duties, and all of the page. `stet test --thorough --scripts` plays each person's part in a browser, mostly a simulated one, with races, stale screens, lost replies and crashes. One test seals two different lineups and checks that no route sends anybody else anything different. Others play generated matches on the server and on plain models, and compare the duels, ratings and standings, who is waiting, each crew's last lineup, the lists of matches, and when a season can end.

## Finding your way
- share/ has what the page and the server both use, such as the lineup check.
- src/ is the server. Start at state.stet for the data, envelopes.stet for the sealed lineups, rules.stet for how it may change, turns.stet for when a crew has to wait, last_lineups.stet for what it last fielded, and access.stet for who may do what. seasons.stet starts and ends a season, with draw.stet for its pairings and rota.stet for its referees. `match` is a keyword, so the code calls a match a *fixture*.
- site/src/ is the page, with a file for each screen. It uses Stet's look, data tables, sortable list, combobox, dialogs, toasts and icons. It leaves out tabs and menus, since no screen has enough to hide and a plain select holds any number of seasons, tooltips, since a referee is on a phone, and relative times, since people need a match's exact time. Stet has no chart, so the one for ratings is plain SVG.

Ratings and standings are worked out afresh for each query. With 1,000 matches played, the slowest query took about 11 ms. Finding who is waiting reads all of a crew's matches, and with 5,000 open matches between two crews, their match page took about 20 ms, the list of them all 25 ms, and an organizer's change to a roster 10 ms. With full rosters and 1,000 of those revealed, the lineup page, which also looks through them for last lineups, took about 40 ms. The largest season, of 380 matches, took about 10 ms to start, and while they're all open, the first screen is sent about 130 KB of them, or 260 KB for an organizer who has them all as duties.

## Putting it online
Stet's pages are experimental. Once a season has been started, a release from before seasons won't open the data.

For a hosting service, run `stet release --verify --target x86_64-linux-gnu` and then `stet deploy docker`, which adds a Dockerfile and out/backup. Ship everything in out/, and give it these settings. `stet doc DEPLOY BACKUPS` has the rest.
- HOST=0.0.0.0 serves other machines, and PORT is 8080 by default. HOSTS lists the names that people call it by, separated by commas, such as notes.example.com or a router's nas.lan or nas.fritz.box. The server refuses any other, apart from an address or a local name such as localhost.
- STET_BEHIND_PROXY=https says that a proxy in front of it handles TLS. With no proxy, as on a local network, set it to `none`. Passwords and cookies then travel unencrypted.
- DATA is the folder that it saves in, which has to be on a disk that lasts. After the first start, set DATA_THERE=1, so that it won't start empty if that disk is missing. Back it up with `out/backup --from FOLDER --to NEW_FOLDER`, and never with cp.
- ADMIN_EMAIL and ADMIN_PASSWORD add an admin. Use an address that's yours, since its mail can reset the password. If no admin can sign in, a new address adds another.
- SMTP is the mail relay's HOST:PORT, and SMTP_LOGIN is user:password@HOST if it needs a login. MAIL_FROM is the sender's address, and SITE_URL is where a mail's links lead.
