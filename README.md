# Top Spot

Top Spot runs a league for outdoor workout crews. A match is a row of pull-up duels, from the top spot down. Each captain seals a lineup in secret, and both appear once both are in. A lineup is refused if it hides a strong athlete below a teammate who is rated weaker by more than the match's *margin*. A referee records the winners and absences, reserves step in by themselves, and the app works out the standings and the athletes' ratings. Organizers schedule single matches, or whole seasons that end with champions.

SPEC.md is the owner's brief, and NOTES.md has the rules in full.

## Play a first match
You need Stet, and Node 22.15 or later. Start the server from this folder:

    ADMIN_EMAIL=you@example.com ADMIN_PASSWORD=a-long-password stet run

1. Open http://127.0.0.1:8080, and sign in with that address and password.
2. Under **People**, invite Ann at ann@example.com and Bo at bo@example.com, both as members.
3. Under **Standings**, press **New crew**, and add the Ravens, with any park. Type "ann" as the captain, and choose her from the list. Add the Wolves in the same way, with Bo.
4. Under **Matches**, press **Schedule a match**. Put the Ravens at home to the Wolves, at any place and any time tomorrow. Choose Admin as the referee, make it 3 duels, and press **Schedule**.
5. An invited person gets a password by a mailed link. `stet run` prints mail in place of sending it, so find the mail to Ann in the terminal, and open its link, which starts with `http://127.0.0.1:8080/reset#`. Type a password such as `anns-long-password`, and press **Set password** and then **Sign in with it**.
6. Sign in as Ann, press **Your roster**, and add Abe, Ada and Ali. Go **Home**, and press **Pick your lineup**, **Seal lineup** and **Seal it**. Only Ann can see that lineup.
7. Do steps 5 and 6 for Bo, with Bea, Ben and Bix. Once he has sealed, both lineups appear.
8. Sign out, and sign in as the admin. Go **Home**, and press **Open the match**. Give the duels to Abe, Ben and Ali, and press **Declare the result** and **Declare it**.

The Ravens have won 2–1, and have 3 points under **Standings**. Under **Ratings**, the three winners are at 1020, and the others at 980. The league is saved in data/, so stop the server and delete that folder to start again.

## What's proved
`stet prove --thorough` shows that the following hold for every input. A rule that says "nobody" or "never" covers every call that saves anything, including one that's added later. NOTES.md explains *stake*, *neutral* and *waiting*.

**Lineups stay secret.** Until both are sealed, only the person who sealed one can see it, and then everyone sees it just as it was sealed. Sealing saves the picks nowhere else. Only six calls can read a lineup, and before the reveal they give anyone else the same reply, whoever was picked.

**Lineups are fair and final.** Only its captain seals a crew's lineup, no organizer does, and nobody seals both. A lineup is refused if it's empty, has someone who isn't active on the roster, uses someone twice or breaks the margin. Any other is sealed as it was sent, if its captain may seal. It's never changed afterward, and nor are the names that its match shows. A crew never seals or loses by walkover while it's waiting, and isn't made to wait otherwise. An open match is marked as having a lineup due just when a crew that hasn't sealed isn't waiting. A crew's last lineup is the latest earlier one that the viewer may see, and "Use last lineup" is never given a retired athlete or another crew's.

**Results follow the referee.** Nobody but a match's neutral referee records a duel or an absence, and only between the reveal and the result. Each duel is saved in its turn, between the athletes whom the referee saw, with the winner that they named, and the result that's declared is the one that they saw. An absent starter's spot goes to the first eligible reserve, and nobody duels twice or breaks the margin. A walkover goes only to the one crew that sealed, and not before the start. The ratings count each declared match once, in the order of their starts, and each duel moves the points that NOTES.md gives. Each table adds up its own results and walkovers, and is ranked by the rules. A page of results has nothing else on it.

**Nobody oversteps.** Nobody but an organizer changes a crew, schedules, moves, calls off or reopens a match, or starts or ends a season. Nobody but its captain or an organizer changes a roster. A match's crews, duels and margin never change. An organizer is never made a captain, and a captain is never promoted under People. Nobody loses a stake, or does what NOTES.md says that it bars. No new name is invisible or sets the direction of text, and no roster grows beyond 200 active athletes.

**Seasons are complete, and end once.** The draw has each pair exactly once, or exactly once at each home, in as few rounds as possible, and no crew twice in a round. An organizer may cancel a running season exactly when no lineup is sealed, and close it exactly when its matches are over and they have no stake in any. After that, it and its matches never change. Its champions are the crews with nobody ahead of them, or none if no match counted.

### Where the proofs stop
- They take Stet's store and sign-in on trust, and end at what the server sends. They don't cover the page, the wording of a refusal, or a call that panics.
- Most say what can't happen. That an allowed call goes through is only tested, except for sealing.
- Whoever can read the server's disk can read a sealed lineup. The proofs don't cover the log, or the replies that Stet keeps for a retry, and a longer lineup makes a reply very slightly slower. A function that's added to state.stet or one of its parts could compare a lineup with a guess.
- The margin goes by the ratings at sealing, so a sealed lineup can break it at today's ratings.
- What was changed while a match was over still stands if it's reopened.
- The bar on renaming goes by the server's clock, so it can be wrong if that's set back by over a minute.
- Data from an earlier release isn't checked, apart from its scorecards, which are checked when the server starts. A captain who stood down back then, without having sealed, has no stake.
- A closed season's table is worked out afresh from its matches, so a release that changes the scoring has to keep the old one for closed seasons.

Some rules aren't proved, but are checked on every change. A new name reads like no other, a captain isn't promoted in any other way, only one season runs, and a season's saved matches have the pairs and rounds that a draw must have.

## What's only tested
Everything else is only tested, by `stet test --thorough --scripts`. That includes:
- All of the page, accounts and invitations, that a visitor sees nothing, that only an admin gives roles, that ADMIN_EMAIL doesn't promote a captain, and that nobody captains two crews.
- Putting what's proved on a screen, such as the ratings in rosters and histories, the names in rows of duels, the badges, the rivals' marks, and which table and champions are sent.
- The lists of matches and duties, the forecast of duels to come, "Last five", and the order of crews that are level or of matches that start together.
- That a lineup is sealed under the latest names, which names read alike, and which characters are invisible.
- A season's times, venues and referees, its balance of home and away, and that closing is refused if the table has changed.

The tests play each person's part in a browser, with races, stale screens, lost replies and crashes. Some play generated matches on both the server and a plain model, and compare them. Others seal two different lineups, and check that nobody else is sent anything different.

## Putting it online
Run `stet release --verify --target x86_64-linux-gnu` and then `stet deploy docker`, which adds a Dockerfile and out/backup. Both use tools that some copies of Stet leave out. Ship everything in out/, and give it these settings:
- HOST=0.0.0.0 serves other machines, and PORT is 8080 by default. HOSTS lists the names that people call it by, such as league.example.com, separated by commas. The server refuses any other, apart from an address or a local name such as localhost.
- STET_BEHIND_PROXY=https says that a proxy in front of it handles TLS. With no proxy, as on a local network, set it to `none`. Passwords and cookies then travel unencrypted.
- DATA is the folder that it saves in, which has to be on a disk that lasts. After the first start, set DATA_THERE=1, so that it won't start empty if that disk is missing. Back it up with `out/backup --from FOLDER --to NEW_FOLDER`, and never with cp.
- ADMIN_EMAIL and ADMIN_PASSWORD add an admin. Use an address that's yours, since its mail can reset the password. If no admin can sign in, a new address adds another.
- SMTP is the mail relay's HOST:PORT, and SMTP_LOGIN is user:password@HOST if it needs a login. MAIL_FROM is the sender's address, and SITE_URL is where a mail's links lead.

Before you invite people, you should know these things:
- Anyone can join and follow the league, unless you turn that off in share/joining.stet.
- Admins can demote or disable each other. Organizers are trusted with every roster and appointment that a stake doesn't bar them from. If none is neutral in a match, an admin has to make another.
- The app doesn't recognize an athlete who returns under another name, even "Ada" with a Cyrillic А, so they start again at 1000.
- Two organizers who change the same referee or captain at once may be shown an account's id in place of a name.
- Ratings and standings are worked out afresh for each query. That took about 11 ms with 1,000 matches played.
- Stet's pages are experimental. Once a season has been started, a release from before seasons won't open the data.

## Changing it
The server is in src/, the page is in site/src/, and share/ has what both use. AGENTS.md says where to start. `stet run --watch` serves the page at http://127.0.0.1:8081, and takes each edit as you make it.

The page uses Stet's look, data tables, sortable list, combobox, dialogs, toasts and icons. It leaves out tabs and menus, since no screen has enough to hide, tooltips, since a referee is on a phone, and relative times, since people need a match's exact time. Stet has no chart, so the one for ratings is plain SVG.
