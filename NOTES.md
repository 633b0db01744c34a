# Notes

## Open questions
There are none.

## Rules that must always hold

### Who may see and do what
- A visitor who isn't signed in sees nothing of the league.
- Anyone who is signed in sees the crews, rosters, matches, seasons, standings and ratings, and every lineup that has been revealed.
- A **captain** keeps their own crew's roster and seals its lineups. Nobody captains two crews.
- No athlete is added or brought back to a crew that has 200 active ones. A saved roster that's already larger still opens, and can be picked from.
- A match's **referee** records its absences and winners, and declares its result. Nobody else does.
- An **organizer** adds crews, appoints captains and referees, schedules matches and calls them off, starts and ends seasons, and can mend a roster or reopen a result. Only an **admin** makes someone an organizer.
- Nobody becomes both a captain and an organizer or admin, by any means, and no organizer or admin seals a lineup. A former captain may become an organizer, and keeps every stake. An organizer may referee.
- Nobody referees or reopens a match that they have a stake in, or once either crew has sealed moves it, changes its referee or calls it off. Nor do they rename an athlete who could be in one of its sealed lineups. Whoever has captained either crew since the match was scheduled has a stake, and never loses it.
- While a match is open, sealed or not, nobody with a stake in it changes or disables its captains, or disables its referee or gives them a stake. Nor do they add, retire, bring back or rename an athlete of either crew, unless they captain that crew. That binds admins too, and anyone saved as both a captain and an organizer. Before anyone has sealed, an organizer with a stake may call the match off. It then no longer binds them, and only a neutral organizer can reopen it.

### Lineups
- Until both lineups are sealed, nobody sees a lineup but the person who sealed it: not the other captain, the referee, an organizer or an admin.
- Both lineups appear to everyone at the moment that the second is sealed.
- A sealed lineup is never changed or withdrawn, and nor are the names in it. A match shows each athlete under the name that they had when their crew sealed.
- A crew is **waiting** in a match while it has an earlier one that isn't over: declared, awarded as a walkover or called off, and not reopened since. "Earlier" goes by start time, and then by which was scheduled first. A crew that's waiting never seals, and no walkover is awarded against it. Each crew is judged alone.
- A sealed lineup stands whatever is later scheduled, moved, reopened or corrected, and its match is revealed and refereed as usual.
- One person never seals both lineups of a match.
- No lineup puts an athlete below a teammate who is rated weaker by more than the match's margin.
- No lineup uses anyone twice.
- A lineup has only the crew's own active athletes, at the ratings that they had when it was sealed.
- A match's crews, number of duels and margin never change.
- "Use last lineup" changes only the draft, and never puts a retired athlete or another crew's in it. Sealing takes the same confirmation and checks as for any draft.
- A last lineup is no way around secrecy. It never comes from a lineup that the viewer may not see.

### Results
- Nothing is recorded until both lineups are revealed, and duels are decided from the top spot down.
- An absent athlete's spot goes to the first eligible reserve. If there's none, the duel is forfeited.
- Nobody duels twice in a match, or below a teammate who is weaker by more than the margin, whoever steps in.
- A declared result doesn't change unless an organizer reopens it.
- Standings and ratings come from declared results alone. Nobody can type one in.
- A called-off match never pushes a result out of a list of results.
- The winner of a duel gains just what the loser loses. A forfeit or a walkover moves no rating.

### Seasons
- Only one season runs at a time. All of its matches are scheduled when it starts, or none is.
- A season has 2 to 20 crews. It schedules each pair exactly once, or exactly once at each home, and no crew twice in a round.
- A match's season and round never change, even if it's moved. One that's scheduled singly, or was saved before seasons, is a **friendly**, and is in no season.
- Seasons give no way around the rules on secrecy, the margin, waiting or stakes. Friendlies and season matches count alike for ratings and for waiting, and ratings carry over.
- A season's table has only its own crews, and counts its own matches alone. "All time" counts every match.
- A season is **cancelled** only if none of its lineups has ever been sealed. Its matches are then called off for good.
- A season is **closed** only once all of its matches are over, by an organizer with no stake in any of them. From then on its results, table and champions never change, and nobody reopens its matches.
- A season that's cancelled or closed stays so.

### Saved data
- Everything that an earlier release saved still opens, with the same names, standings and ratings.

## Other rules that a user would notice
- A sealed lineup belongs to the person who sealed it. If the crew changes captain, the new one can't read it until the reveal. If the match ends in a walkover or is called off first, it stays secret.
- Someone whom an earlier release saved as both a captain and an organizer or admin keeps both titles, and what they've sealed stands. They can't seal until they've lost one, and the lineup page tells them so. While the crew has an open match, it takes another organizer to replace them as captain. Their crew can still be edited, and their invitation sent again, but the only new role that they can be given is member.
- When a stake bars a change to a captain, a roster or an account, the refusal names the earliest open match that it comes from, and says that another organizer has to do it. A crew's page says that in place of the roster's controls. The organizer can still change the crew's name, park and color, and enable an account.
- The list of possible captains leaves out organizers and admins, apart from one who already captains that crew.
- A captain can correct an athlete's name only until the crew next seals a lineup. After that it takes an organizer with no stake in any match that the crew has sealed for since the athlete joined.
- Two crews can't share a name, and nor can two athletes of one crew, retired or not, or two seasons, unless one was cancelled. Case, extra spaces and invisible characters are ignored, and a blank Braille cell (U+2800) counts as a space.
- A new or changed name for an athlete, a crew or a season is refused, with the reason, if it has nothing visible, or has an invisible character that sets the direction of text. That includes the marks, such as U+200F. A name that's already saved stays, and blocks no other change.
- Retiring an athlete doesn't take them out of a lineup that's already sealed. The referee marks them absent.
- A waiting crew's refusal names the earliest match that it waits for, by its crews and its start in UTC. The match page tells everyone when a crew that hasn't sealed is waiting, and links to that match. So does its captain's lineup page, where they can still try out an order. A captain's duties ask only for a lineup that they can seal now.
- An open match that isn't revealed says "Lineups due" if a crew that hasn't sealed isn't waiting, and otherwise "Scheduled".
- A match can't be scheduled for, or moved to, a time that has passed.
- The referee can record as soon as the lineups are revealed, even before the start time.
- An absent athlete who turns up can be marked present again, and gets their spot back unless it has been decided.
- Organizers are asked for a referee for any open match that has none, or whose own is disabled or has a stake.
- An open match whose start has passed with neither lineup sealed is on the duties of each organizer who may move it or call it off, beside any other duty that they have in it. A screen that was already open shows it after the league's next change, or a reload.
- The first screen shows five duties. If there are more, it says how many there are, and has a button for the rest. A lineup that's due comes first, and then the soonest.
- "Latest results" and the results under Matches have only declared results and walkovers. Called-off matches have a list of their own under Matches. Each list has the latest start first, and Matches shows 30 at a time.
- The referee's "wins" buttons name the athlete and their crew.
- An invitation can't be withdrawn while a crew or a match names that person, unless the match's season was cancelled. They can be disabled instead.
- A match has 1 to 9 duels and a margin of 0 to 1,000 points, which are 5 and 50 unless its organizer says otherwise.
- A lineup can have any number of reserves. One with too few starters forfeits the lowest duels, and a spot that both crews leave empty scores for neither.
- A won match earns 3 points and a draw 1. Ties go by duel difference and then by duels won, and crews that are still level share a rank. A walkover counts as winning every duel.
- A duel moves 20 rating points between equals, and one more or fewer for each full 20 that the loser was above or below the winner, from 1 to 39.
- Results count toward ratings in the order of their matches' start times, and then of when they were scheduled. Correcting one changes the ratings after it, but not a lineup that's already sealed.
- On a phone, a table of standings has the rank, the crew, the matches played, the duels and the points. From 320 pixels up, it doesn't scroll sideways, and a name breaks only between words, unless one is too long to fit. Under 360 pixels it leaves out the crests.

### Last lineups
- A crew's **last lineup** comes from the latest of its matches that are earlier than this one, passing over any that has no lineup that the viewer may see. "Earlier" is as for waiting. Friendlies and every season count, whether or not the result is in, and so does a match that was called off after the reveal. It's the order that was sealed, reserves included, whoever was absent.
- On the lineup page, "Use last lineup" replaces the draft with the crew's own, at today's names and ratings. Anyone who has retired is left out, and is named beside the button by today's name. The others move up, and this match's number of duels decides who starts. An order that now breaks the margin isn't repaired.
- "Who you might face" marks each of today's rivals with the place that they had in their crew's last lineup, such as 2 or R1. That goes by the earlier match's number of duels, and nobody moves up for a retirement.
- Each of the two links to the match that it comes from, or says "No earlier lineup" and has no button or marks. A waiting captain gets both.

### In a season
- There are as few rounds as possible, so with an odd number of crews, one rests in each. Meeting once, a crew's home and away matches differ by one at most. Meeting twice, the second half repeats the first with home and away swapped. The draw goes by the order in which the crews were chosen.
- A match's venue is its home crew's park, as it was when the season started.
- Each round has to start in the future, and later than the one before. The form offers them weekly from the first, at the same time on the organizer's clock. One that they've changed stays as it is if they then change the first. A reload empties the form.
- Referees need active accounts. Round by round, each match gets whichever has the fewest of the season's so far, among those with no stake in it and no other match in that round, or else none. A tie goes to the one who was chosen first, and choosing someone twice counts once.
- Standings and the first screen open on the running season, else the last one closed, else all time.
- Cancelling and closing both ask first. A season's page tells an organizer why they can't do either.
- A cancelled season and its matches are in no list. An old link to the season says that it was cancelled, and one to a match shows it as called off.
- A closed season's champions are all the crews that are ranked first, or none if no match counted.
- A closed season's table, champions and rounds show the crews' names and colors as they were at closing. A match's own page, and the other lists, have today's.

### Decided by the owner
- The margin covers reserves. They count as below every starter, in their order, so a strong athlete can't be hidden on the bench.
- A reserve is "eligible" if they're present, haven't taken a higher spot, and fit this spot: they're within the margin of everyone who dueled above it and of every starter listed below it. So a weak reserve can't stand in at the top, and that duel is forfeited. That holds even if the starters below are absent too, since they may turn up.
- If a captain never seals, the referee can award a walkover to the crew that did, once the start time has passed and the late crew isn't waiting. Until the referee does, a late lineup is still accepted. If a match that was called off is reopened after its start, the walkover is due at once, unless an organizer moves it.
- A newcomer is rated 1000, whoever they are, so the margin only bites once there are results. The app doesn't try to recognize an athlete who returns under another name, even one that only has a look-alike letter from another alphabet, and athletes can't move between crews.
- A corrected name doesn't show in a match that's already sealed, since swapping two names would change its lineup. The roster and the ratings have the new name.
- An organizer with a stake in a match may rearrange it only until either crew seals. After that it takes another organizer, even to move it for rain or to appoint a late referee.
- A captain who stands down keeps a stake, for good, in every match that the crew had by then. That goes for someone who was appointed by mistake too. If no organizer is left neutral, an admin has to make another.
- A captain's unsealed draft stays in that browser tab, and is gone after a reload.
- An organizer with a stake may make a crew wait. Stakes go match by match, so a former captain who can't touch a half-sealed match can still schedule another before it, and no walkover is awarded against that crew until the new one is over. Any other organizer can call it off.
- A captain gets no extra time to seal once a wait ends. If the start has passed, the walkover is due the moment that the earlier match is over, unless an organizer moves the later one.
- There's no limit on retired athletes. They aren't sent to the first screen, but a captain who adds and retires thousands makes their own crew's page that large, for whoever opens it.
- A stake in one of a season's matches reaches the others only for closing it. So a former captain who is now an organizer can call off or reopen a match between their crew's rivals, and so change who leads. A neutral organizer can put that right before closing, but not after.
- A season may be closed with matches that were never played, since one that's called off is over. Crews can then be ranked on different numbers of matches, and one result is enough for a title.
- A lineup that was never revealed is a last lineup only for its sealer. So after winning by walkover, a captain's button gives the order that they sealed for it, while their rivals and any later captain get the one before.
- A sealed lineup gets no warning when ratings later move.
- A reply's timing may hint at a sealed lineup's length, and a server's clock that's set back may let a captain rename an athlete who could be in one. README.md gives both limits.
- Two organizers who change the same referee or captain at once may be shown an account's id in place of a name.
