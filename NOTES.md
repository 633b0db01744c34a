# Notes

## Open questions
There are none.

## Rules that must always hold

### Who may see and do what
- A visitor who isn't signed in sees nothing of the league. Anyone who is signed in sees all of it, apart from the lineups that are still secret.
- A **captain** keeps their crew's roster and seals its lineups. Nobody captains two crews, and nobody seals both lineups of a match.
- Only a match's **referee** records its absences and winners, and declares its result.
- An **organizer** adds crews, appoints captains and referees, schedules matches and calls them off, starts and ends seasons, and can mend a roster or reopen a match. An organizer may referee. Only an **admin** gives roles.
- Nobody becomes both a captain and an organizer or admin, by any means, and no organizer or admin seals a lineup. A former captain may become an organizer.

### Stakes
Whoever has captained either crew since a match was scheduled has a **stake** in it, for good, even if they were appointed by mistake or are now an admin. Anyone else is **neutral**. Someone with a stake never does any of these:
- Referee the match, reopen it, or close its season.
- Move it, change its referee or call it off, once either crew has sealed. Before anyone has sealed, an organizer with a stake may do those. If they call it off, it no longer binds them as an open match does, and only a neutral organizer can reopen it.
- While it's open, change or disable its captains, disable its referee or give them a stake, or change a roster in it that they don't captain.
- Rename an athlete who had joined by the time that their crew sealed for it. A captain counts as having a stake in every lineup that their crew has sealed.

### Lineups
- Until both lineups are sealed, nobody sees one but the person who sealed it: not an organizer, an admin or even the crew's next captain, and not as a last lineup. Both appear to everyone at the moment that the second is sealed. If the match ends first, the one that was sealed stays secret.
- A sealed lineup is never changed or withdrawn, and its match keeps the names that the athletes had at sealing. It stands, with no warning, whatever is later scheduled, moved, reopened or corrected. An athlete who retires stays in it, and duels unless the referee marks them absent.
- A lineup has only its crew's active athletes, once each, at their ratings when it's sealed. Nobody is below a teammate who is weaker by more than the match's margin. Reserves count as below every starter, in their order.
- A crew is **waiting** in a match while it has an earlier one that isn't over. A match is **over** once it's declared, awarded as a walkover or called off, until it's reopened. "Earlier" goes by start time, and then by which was scheduled first. A crew that's waiting never seals or loses by walkover. Each crew is judged alone.
- A match's crews, number of duels and margin never change.

### Results
- Nothing is recorded until both lineups are revealed, and duels are decided from the top spot down.
- An absent athlete's spot goes to the first **eligible** reserve, or else is forfeited. That's one who is present, hasn't taken a higher spot, and is within the margin of everyone who dueled above this spot and of every starter listed below it, absent or not. So nobody duels twice in a match, or below a teammate who is weaker by more than the margin.
- Standings and ratings come from declared results and walkovers alone, and nobody can type one in. A result doesn't change unless an organizer reopens it.
- The winner of a duel gains just what the loser loses. A forfeit or a walkover moves no rating.
- A list of results has only declared results and walkovers, so a called-off match never pushes one out.

### Seasons
- Only one season runs at a time, with 2 to 20 crews. All of its matches are scheduled when it starts, or none is. Each pair meets exactly once, or exactly once at each home, and no crew plays twice in a round.
- A match's season and round never change, even if it's moved. One that's in no season is a **friendly**. Both kinds obey the same rules, and count alike for ratings and for waiting. Ratings carry over between seasons.
- A season's table has only its own crews and matches. "All time" counts every match.
- A season is **cancelled** only if none of its lineups has ever been sealed, and its matches are then called off. It's **closed** only once all of its matches are over, played or not. Either is final: nobody reopens its matches, and its results, table and champions never change.

### Saved data
- No athlete is added or brought back to a crew that has 200 active ones. There's no limit on retired athletes.
- Everything that an earlier release saved still opens, with the same names, standings and ratings. A saved roster that's too large can still be picked from, and a saved name that would now be refused blocks no other change.

## Other rules that a user would notice

### People
- A stake bars nothing but what's listed above. So an organizer with one can still change a crew's name, park and color, enable an account, make a crew wait by scheduling an earlier match, and call off or reopen its rivals' other matches.
- When a stake bars a change to a captain, a roster or an account, the refusal names the earliest open match that it comes from. A crew's page shows that in place of the roster's controls.
- Someone whom an earlier release saved as both a captain and an organizer or admin keeps both titles, and what they've sealed stands. They can't seal until they've lost one, and the lineup page tells them so. Their crew can still be edited and their invitation sent again, but their only new role can be member.
- The list of possible captains leaves out organizers and admins, apart from one who already captains that crew.
- An invitation can't be withdrawn while a crew or a match names that person, unless the match's season was cancelled. They can be disabled instead.

### Names
- Two crews can't share a name, and nor can two athletes of one crew, retired or not, or two seasons, unless one was cancelled. Case, extra spaces and invisible characters are ignored, and a blank Braille cell (U+2800) counts as a space.
- A new or changed name is refused, with the reason, if it has nothing visible, or has an invisible character that sets the direction of text, even a mark such as U+200F.

### Matches
- A match has 1 to 9 duels and a margin of 0 to 1,000 points, which are 5 and 50 unless its organizer says otherwise. It can't be scheduled for, or moved to, a time that has passed.
- A lineup can have any number of reserves. One with too few starters forfeits the lowest duels, and a spot that both crews leave empty scores for neither.
- A captain's unsealed draft stays in that browser tab, and is gone after a reload.
- A waiting crew's refusal names the earliest match that it waits for, by its crews and its start in UTC. Until the crew has sealed, the match page links to that match, and so does the lineup page, where its captain can still try out an order.
- An open match that isn't revealed says "Lineups due" if a crew that hasn't sealed isn't waiting, and otherwise "Scheduled".
- If just one crew has sealed by the start, the referee can award it a walkover, which counts as winning every duel. A late lineup is accepted until then. There's no extra time when a wait ends or a match is reopened, unless an organizer moves it.
- The referee can record as soon as the lineups are revealed, even before the start. The "wins" buttons name the athlete and their crew.
- An absent athlete who turns up can be marked present again, and gets their spot back unless it has been decided.
- Called-off matches have a list of their own under Matches. It and the results have the latest start first, and show 30 at a time.

### Standings and ratings
- A won match earns 3 points and a draw 1. Ties go by duel difference and then by duels won, and crews that are still level share a rank.
- A newcomer is rated 1000, and athletes can't move between crews. A duel moves 20 points between equals, and one more or fewer for each full 20 that the loser was above or below the winner, from 1 to 39.
- Results count toward ratings with the earlier match first, so correcting one changes the ratings after it.
- The ranking leaves out retired athletes, who keep their own pages. Its search looks at the names of athletes and crews.
- On a phone, a table of standings has the rank, the crew, the matches played, the duels and the points. From 320 pixels up, it doesn't scroll sideways, and a name breaks only between words, unless one is too long to fit. Under 360 pixels it leaves out the crests.

### Duties
- The first screen shows five duties. If there are more, it says how many, and has a button for the rest. A lineup that the captain can seal now comes first, and then the soonest.
- Organizers are asked for a referee for any open match that has none, or whose own is disabled or has a stake.
- An open match whose start has passed with neither lineup sealed is a duty for each organizer who may move it or call it off, beside any other that they have in it. A screen that was already open shows it after the league's next change, or a reload.

### Last lineups
- A crew's **last lineup** comes from the latest of its earlier matches that has a lineup that the viewer may see, in any season or none, and whether or not that match is over. It's the order that was sealed, reserves included, whoever was absent.
- "Use last lineup" replaces the draft with the crew's own, at today's names and ratings, and sealing then takes the usual checks. Anyone who has retired is left out, and is named beside the button. The others move up, and this match's number of duels decides who starts. An order that now breaks the margin isn't repaired.
- "Who you might face" marks each of today's rivals with the place that they had in their crew's last lineup, such as 2 or R1. That goes by the earlier match's number of duels, and nobody moves up for a retirement.
- Each of the two links to the match that it comes from, or says "No earlier lineup" and has no button or marks. A waiting captain gets both.

### In a season
- There are as few rounds as possible, so with an odd number of crews, one rests in each. Meeting once, a crew's home and away matches differ by one at most. Meeting twice, the second half repeats the first with home and away swapped. The draw goes by the order in which the crews were chosen.
- A match's venue is its home crew's park, as it was when the season started.
- Each round has to start in the future, and later than the one before. The form offers them weekly from the first, at the same time on the organizer's clock. One that they've changed stays as it is if they then change the first. A reload empties the form.
- Referees need active accounts. Round by round, each match gets whichever has the fewest of the season's so far, among those who are neutral and have no other match in that round, or else none. A tie goes to the one who was chosen first, and choosing someone twice counts once.
- Standings and the first screen open on the running season, else the last one closed, else all time.
- Cancelling and closing both ask first. A season's page tells an organizer why they can't do either.
- A cancelled season and its matches are in no list. An old link to the season says that it was cancelled, and one to a match shows it as called off.
- A closed season's champions are all the crews that are ranked first, however few matches they played, or none if no match counted.
- A closed season's table, champions and rounds show the crews' names and colors as they were at closing. A match's own page, and the other lists, have today's.
