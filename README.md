# Top Spot

A league for outdoor workout crews, whose matches are rows of pull-up duels. Each captain seals a lineup in secret, and both appear once both are in. A lineup that hides a strong athlete low in the order is refused. A referee records winners and absences from their phone, reserves step in by themselves, and the standings and ratings follow. NOTES.md has the rules, and the questions that the brief left open.

    ADMIN_EMAIL=you@example.com ADMIN_PASSWORD=a-long-password stet run --watch

Open http://127.0.0.1:8081 and sign in as that admin. Invite two captains and a referee under People, add their crews under Standings, and schedule a match. `stet run` prints each mail in place of sending it. It needs Node 22.15 or later.

Anyone can join and follow the league, unless share/joining.stet says otherwise. Admins make people organizers, and can demote or disable each other. Organizers are trusted with every roster and appointment, but can't read a sealed lineup. Whoever can read the server's disk can.

## What's proved
`stet prove` shows these for every input, taking Stet's store on trust.

| Rule | Where |
|-|-|
| A lineup is handed out only to the person who sealed it until both are sealed, and then to everyone, just as it was sealed. No other query code can look inside one. | `access.lineup`, main.stet |
| No mutation changes or withdraws a sealed lineup. Only its captain seals one, and nobody seals both of a match. | rules.stet, state.stet |
| The lineup check refuses a list of picks exactly when it's empty, uses someone twice, or has anyone below a teammate who is weaker by more than the margin. No lineup that fails it can be saved. | share/lineup.stet |
| A starter who is there keeps their spot. Otherwise it goes to the first eligible reserve, and is forfeited only if there's none. Filling spots that way never uses anyone twice or breaks the margin. | reserves.stet |
| No mutation lets anyone but a match's neutral referee mark its card, and only between the reveal and the result. A walkover goes only to the one crew that sealed, and not before the start. | rules.stet |
| No mutation lets anyone but an organizer change a crew, or schedule, move, call off or reopen a match, or anyone but its captain or an organizer change a roster. A match's crews, duels and margin never change. | rules.stet |
| A duel moves 1 to 39 rating points from its loser to its winner, and none from anyone else. | ratings.stet, share/points.stet |

The server checks three more on every change, though they aren't proved: a lineup has its match's margin and its crew's active athletes at their real ratings, each duel is between the athletes whose turn it is, and a captain doesn't rename an athlete who could be in a sealed lineup.

## What's only tested
Everything else, including the standings, which results feed the ratings, with which winners and in what order, that a scorecard gives the reserve rule the right athletes, that an allowed call succeeds, and all of the page. `stet test --thorough --scripts` plays each person's part in a browser, with races, stale screens, lost replies and crashes. One test seals two different lineups and checks that nobody else is sent anything different.

## Finding your way
- share/ has what the page and the server both use, such as the lineup check.
- src/ is the server. Start at state.stet for the data, rules.stet for how it may change, and access.stet for who may do what. `match` is a keyword, so the code calls a match a *fixture*.
- site/src/ is the page, with a file for each screen. It uses Stet's look, data tables, sortable list, combobox, dialogs, toasts and icons. It leaves out tabs and menus, since no screen has enough to hide, tooltips, since a referee is on a phone, and relative times, since people need a match's exact time. Stet has no chart, so the one for ratings is plain SVG.

Ratings and standings are worked out afresh for each query. With 1,000 matches played, the slowest query took about 11 ms.

## Putting it online
Stet's pages are experimental.

For a hosting service, run `stet release --verify --target x86_64-linux-gnu` and then `stet deploy docker`, which adds a Dockerfile and out/backup. Ship everything in out/, and give it these settings. `stet doc DEPLOY BACKUPS` has the rest.
- HOST=0.0.0.0 serves other machines, and PORT is 8080 by default. HOSTS lists the names that people call it by, separated by commas, such as notes.example.com or a router's nas.lan or nas.fritz.box. The server refuses any other, apart from an address or a local name such as localhost.
- STET_BEHIND_PROXY=https says that a proxy in front of it handles TLS. With no proxy, as on a local network, set it to `none`. Passwords and cookies then travel unencrypted.
- DATA is the folder that it saves in, which has to be on a disk that lasts. After the first start, set DATA_THERE=1, so that it won't start empty if that disk is missing. Back it up with `out/backup --from FOLDER --to NEW_FOLDER`, and never with cp.
- ADMIN_EMAIL and ADMIN_PASSWORD add an admin. Use an address that's yours, since its mail can reset the password. If no admin can sign in, a new address adds another.
- SMTP is the mail relay's HOST:PORT, and SMTP_LOGIN is user:password@HOST if it needs a login. MAIL_FROM is the sender's address, and SITE_URL is where a mail's links lead.
