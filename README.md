# Top Spot

A league for outdoor workout crews, whose matches are rows of pull-up duels. Each captain seals a lineup in secret, and both appear once both are in. A lineup that hides a strong athlete low in the order is refused, and so that the ratings are up to date, a crew can't seal until its earlier matches are over. A captain can start from the crew's last lineup, and sees the places that their rivals last had. A referee records winners and absences from their phone, reserves step in by themselves, and the standings and ratings follow. A season schedules every pairing at once, has a table of its own, and crowns its champions when it's closed. NOTES.md has the rules, and the questions that the brief left open.

    ADMIN_EMAIL=you@example.com ADMIN_PASSWORD=a-long-password stet run --watch

Open http://127.0.0.1:8081 and sign in as that admin. Invite two captains and a referee under People, add their crews under Standings, and start a season there, or schedule a friendly under Matches. `stet run` prints each mail in place of sending it. It needs Node 22.15 or later.

Anyone can join and follow the league, unless share/joining.stet says otherwise. Admins make people organizers, and can demote or disable each other. Organizers are trusted with every roster and appointment, but can't be captains or read a sealed lineup. Whoever can read the server's disk can.

A crew can have at most 200 active athletes. The app doesn't try to recognize an athlete who returns under another name, so they start again at 1000.

## What's proved
`stet prove` shows these for every input, taking Stet's store and sign-in on trust. They say nothing of a call that panics, and they end at what the server sends, so none covers the page. "No mutation" includes any that's added later.

| Rule | Where | Where the proof stops |
|-|-|-|
| A lineup is handed out only to the person who sealed it until both are sealed, and then to everyone, just as it was sealed. | `access.lineup` | |
| Only the match page, the lineup page and the referee's four calls are handed a lineup. Other code can't reach an envelope, even to compare it with a guess. | main.stet, package.stet, envelopes.stet | The compiler checks this. state.stet and its two parts hold the envelopes, so a function that's added there could still compare one. |
| Sealing saves nothing about the picks outside the envelope, and no other call can seal, even in a copy of the data. | `lineups.seal`, main.stet | It doesn't cover the log, or the replies that Stet keeps for a retry. |
| Until the reveal, what those six send to anyone else, refusals included, is the same whatever was sealed. | secrecy.stet | It doesn't cover how long a reply takes, which was about 1.5 µs more for a lineup of 12 than for one of 1. |
| The lineup page is sent each crew's order as it was sealed, from the latest of its earlier matches in which that was revealed or was sealed by the viewer, and none only if there's no such match. "Use last lineup" is given that order without whoever has retired, and never an athlete from a crew that the viewer doesn't captain. | `lineups.choices`, last_lineups.stet, `turns.earlier_matches` | What the button then does to the draft, the names of those who have retired, the rivals' marks and the links are only tested. |
| No mutation changes or withdraws a sealed lineup, or changes the name that its match shows for an athlete. Only its captain seals one, and nobody seals both of a match. | state.stet, rules.stet, `boards.corner` | That a newly sealed lineup shows the latest names, and the names in the rows of duels, are only tested. |
| A captain who may seal is refused exactly when their list is empty, has someone who isn't active on their roster, uses someone twice, or has anyone below a teammate who is weaker by more than the margin. Otherwise it's sealed as they sent it. | lineups.stet, `access.side_to_seal`, share/lineup.stet | |
| No mutation saves an illegal lineup, or one that doesn't have its match's margin and its athletes' real ratings at that moment. | share/lineup.stet, rules.stet | |
| No mutation seals a lineup for a crew that has an earlier match that isn't over, or awards a walkover against one. A captain is never told to wait otherwise, and the match that's found for them is the earliest. | `turns_kept` and `no_result_missed` in rules.stet, turns.stet, `access.side_to_seal` | A lineup stands if an earlier match is scheduled, moved or reopened after it was sealed, so its ratings can miss that result. The words of the refusals, and what the pages and duties say of a wait, are only tested. |
| No mutation makes an organizer or an admin a captain, or lets one seal. The one function that changes a role gives a captain none but member. | rules.stet, `people.give_role`, main.stet | That no change leaves someone newly promoted as a captain is checked on every change. That ADMIN_EMAIL doesn't promote one is only tested. Someone whom an earlier release saved as both keeps an organizer's other powers. |
| No mutation takes a crew beyond 200 active athletes, or adds to a larger roster. | `sizes_kept` in rules.stet | That there's room until then is only tested. |
| A starter who is there keeps their spot. Otherwise it goes to the first eligible reserve, and is forfeited only if there's none. No mutation records a duel between anyone else, or out of turn. | reserves.stet, scorecard.stet, rules.stet | The forecast of duels to come is only tested. |
| No saved scorecard has anyone twice, from outside their crew's lineup, or below a teammate who is weaker by more than the margin. | `State.invariants` | Rows that another release saved are checked when the server starts. |
| No mutation lets anyone but a match's neutral referee mark its card, and only between the reveal and the result. A walkover goes only to the one crew that sealed, and not before the start. | rules.stet | |
| A duel is saved between the athletes whom the referee saw, with the winner that they named. An absence changes only that athlete, and the result that's declared is the one that they saw. | refereeing.stet | That their calls are accepted is only tested. |
| No mutation lets anyone but an organizer change a crew, or schedule, move, call off or reopen a match, or anyone but its captain or an organizer change a roster. A match's crews, duels and margin never change. | rules.stet | That an allowed call is accepted is only tested. |
| No mutation lets someone with a stake in a match reopen it, or change its time, place, referee, card or outcome once either crew has sealed, or rename an athlete who could be in one of its sealed lineups. | rules.stet | "Could be" goes by the server's clock at joining and at sealing, so it can be wrong if that's set back by over a minute. |
| No mutation takes away anyone's stake in a match, even by replacing them as captain. | `stakes_kept` in rules.stet | A captain who stood down under an earlier release, without having sealed, isn't remembered. |
| Ratings come from the declared matches alone, each counted once, in the order of their starts. Each duel that was fought moves the points that NOTES.md gives from its loser to the winner on the card, and none from anyone else. | `State.ratings`, ratings.stet, share/points.stet | The ranking, an athlete's history and the points beside a duel are made from these by code that's only tested. |
| Each crew has one line in the table for all time, which adds up its declared results and walkovers and no other match. A season's table has a line for each of its own crews, and adds up its own matches alone. The lines are ranked by points, duel difference and duels won. | standings.stet, `fixtures.final_score` | The form column, the order of crews that are level, and which table a screen is sent are only tested. |
| A season's draw has each pair exactly once, or exactly once at each home, in as few rounds as possible, and no crew twice in a round. | draw.stet, share/rounds.stet | That the saved matches have each meeting once, and no crew twice in a round, is checked on every start of a season. The balance of home and away, and the order of the second half, are tested for all 38 draws. Starts, venues and referees are only tested. |
| No mutation lets anyone but an organizer start or end a season, changes its name or crews, adds a match to it later, or changes a match's season or round. The other rules here hold for its matches as for any. | `seasons_kept` and `rounds_kept` in rules.stet | That only one runs, and that no two share a name, are checked by the store on every change. |
| An organizer is allowed to cancel a running season exactly when none of its lineups is sealed, and to close it exactly when its matches are all over and they have no stake in any. No mutation ends one otherwise. | `access.season_to_cancel`, `access.season_to_close`, `endings_kept` in rules.stet | Closing is also refused if the table has changed since they saw it. That, the words of the refusals, and that a cancelled season leaves the lists are only tested. |
| Once a season has ended, no mutation changes it, or reopens, moves or rescores any of its matches. A closed table has the crews' names as they were at closing. The champions are the crews with nobody ahead of them, or none if no match counted. | `history_kept` in rules.stet, `seasons.close`, standings.stet | The table isn't saved, but worked out from those matches, so a release that changes the scoring has to keep the old one for closed seasons. That the page is sent these champions is only tested. |

The server also checks the rules in rules.stet on every change, apart from its four `spec` ones about stakes, missed results and ended seasons, which are only proved. Apart from the scorecards, nothing checks rows that an earlier release saved.

## What's only tested
Whatever the last column leaves out, that a visitor sees nothing, that only an admin gives roles, that nobody captains two crews, that no two crews or teammates have names that read alike, that a very long lineup is checked quickly, accounts, the lists of matches and duties, and all of the page. `stet test --thorough --scripts` plays each person's part in a browser, with races, stale screens, lost replies and crashes. One test seals two different lineups and checks that no route sends anybody else anything different. Others play generated matches on the server and on plain models, and compare the duels, ratings and standings, who is waiting, each crew's last lineup, and when a season can end.

## Finding your way
- share/ has what the page and the server both use, such as the lineup check.
- src/ is the server. Start at state.stet for the data, envelopes.stet for the sealed lineups, rules.stet for how it may change, turns.stet for when a crew has to wait, last_lineups.stet for what it last fielded, and access.stet for who may do what. seasons.stet starts and ends a season, with draw.stet for its pairings and rota.stet for its referees. `match` is a keyword, so the code calls a match a *fixture*.
- site/src/ is the page, with a file for each screen. It uses Stet's look, data tables, sortable list, combobox, dialogs, toasts and icons. It leaves out tabs and menus, since no screen has enough to hide and a plain select holds any number of seasons, tooltips, since a referee is on a phone, and relative times, since people need a match's exact time. Stet has no chart, so the one for ratings is plain SVG.

Ratings and standings are worked out afresh for each query. With 1,000 matches played, the slowest query took about 11 ms. Finding who is waiting reads all of a crew's matches, and with 5,000 open matches between two crews, their match page took about 20 ms. With full rosters and 1,000 of those revealed, the lineup page, which also looks through them for last lineups, took about 40 ms. The largest season, of 380 matches, took about 10 ms to start, and while they're all open, the first screen is sent about 120 KB of them, or 250 KB for an organizer who has them all as duties.

## Putting it online
Stet's pages are experimental. Once a season has been started, a release from before seasons won't open the data.

For a hosting service, run `stet release --verify --target x86_64-linux-gnu` and then `stet deploy docker`, which adds a Dockerfile and out/backup. Ship everything in out/, and give it these settings. `stet doc DEPLOY BACKUPS` has the rest.
- HOST=0.0.0.0 serves other machines, and PORT is 8080 by default. HOSTS lists the names that people call it by, separated by commas, such as notes.example.com or a router's nas.lan or nas.fritz.box. The server refuses any other, apart from an address or a local name such as localhost.
- STET_BEHIND_PROXY=https says that a proxy in front of it handles TLS. With no proxy, as on a local network, set it to `none`. Passwords and cookies then travel unencrypted.
- DATA is the folder that it saves in, which has to be on a disk that lasts. After the first start, set DATA_THERE=1, so that it won't start empty if that disk is missing. Back it up with `out/backup --from FOLDER --to NEW_FOLDER`, and never with cp.
- ADMIN_EMAIL and ADMIN_PASSWORD add an admin. Use an address that's yours, since its mail can reset the password. If no admin can sign in, a new address adds another.
- SMTP is the mail relay's HOST:PORT, and SMTP_LOGIN is user:password@HOST if it needs a login. MAIL_FROM is the sender's address, and SITE_URL is where a mail's links lead.
