# Reviews

## 2027-01-09, of e0afad8
**No bug found.**

### What I tried
- **The largest season, on the built server:** 20 crews of 200 athletes, and 380 matches of 9 duels, with lineups of 6 to 200 and absences that came and went. Every reserve, forfeit, last lineup and rating, and the final table, agreed with a model that I wrote from NOTES.md. No call took over 15 ms.
- **Strangers, repeats, races and restarts,** in that season: a visitor, an outsider who seals, both captains sealing twice at once, and killing the server between the two seals and after closing. Nothing was lost, and no sealed lineup was in anyone else's match page or named in the log.
- **Accounts:** an invited captain who joins by the form instead, and ADMIN_EMAIL set to a captain's, an invited and a new address.
- **The page:** double presses, a lost reply, Back and a retirement while the seal is being confirmed, a referee who is typed but not chosen, reloading the season form, a start in the hour that the clocks repeat, the years 9999 and 20277, reusing and reordering a lineup of 200, and 11 screens at 390 pixels with names of 40 characters.

I didn't try data that an earlier release saved.

### For the owner to decide
These come from gaps that README.md or NOTES.md names. I saw each of them, and the worst is first.

1. **An organizer with a stake can still win a match by walkover.** Ann seals for the Ravens, stands down and is made an organizer. She edits the Wolves to have no captain, so Bo can't seal, and that's on nobody's duties. After the start the referee awards the Ravens a 3–0 walkover. She's also allowed to disable Bo, or retire his athletes. Should a stake bar those while the match is open?
2. **She can also unseat the referee of a match that her crew has lost.** With the card at 0–3, she makes the referee the Ravens' captain, and then removes him again. He now has a stake for good, and can't declare the result. It waits until a neutral organizer appoints someone else. NOTES.md says that she can't change the referee, but README.md trusts her with every appointment.
3. **Sealing early can leave a strong athlete low in the order.** With a margin of 30, Ann seals Ada, Abe, Ali, all at 1000. An earlier match is then scheduled and played, which leaves Ada at 980 and Abe at 1020. Her lineup stands, and shows 1000 for each with no warning, while Bo is refused for the same gap of 40. Should the match's page say that a lineup's ratings are out of date?
4. **One invisible character gets past the check on names.** "Ada" followed by U+2800, a blank Braille cell, is accepted on Ada's roster, as a new athlete. NOTES.md says that invisible characters are ignored, but also accepts look-alikes.
5. **A reply's time hints at a sealed lineup's length.** Over 3,000 calls each on the same machine, an outsider's match page took a median of 326 µs for a lineup of 1, and 344 µs for one of 200. I wouldn't act on this.
6. **If the server's clock is set back, a captain can rename a sealed athlete.** After an hour's setback, Ann sealed and then renamed Ada, who had just joined. The match still showed "Ada". I wouldn't act on this either.

## 2027-01-09, of 058ed60
**One minor bug, on the first screen.** I found no lost data or leaked lineup, and no wrong score or rating.

### The bug
**Once a crew drops out of a season, "Latest results" doesn't show the latest results.**
- **Input:** Start a season of the Owls, Ravens and Wolves, chosen in that order, meeting twice, weekly from January 9. The Owls drop out, so an organizer calls off their four matches. The Ravens then beat the Wolves 2–1 in round 1, and that's declared. Open the first screen.
- **Right answer:** "Latest results" has Ravens 2, Wolves 1. It's the league's only result, and the last match to have ended. SPEC.md and NOTES.md don't define this list, so I go by its heading.
- **What it did:** It showed four matches marked "Called off", dated February 13, February 6, January 23 and January 16, and no result. In a season of four crews, two rounds were played after one dropped out, and neither showed. Matches has the result, below those that were called off.

### What I tried
All of it was on the built server, with the page in real Chromium.
- **Data from earlier releases:** I saved a league with each of b1db414, a0c2b09, 17fd97e, a78be22 and 7841030, and upgraded it, once through all five. It had a walkover, a half-scored and a half-sealed match, a renamed athlete and a pending invitation, and where the release allowed, look-alike names and a captain who was an organizer. Five people's replies changed only as the newer rules say, secrets stayed secret, and play went on. A release from before seasons refused data that had them.
- **Races, 15 to 200 times each:** two admins demoting each other, a promotion against an appointment as captain, cancelling against sealing, closing against reopening, and a walkover against a late seal. Just one won each time.
- **Mail and the server:** a relay that refuses some addresses, a restart with mail unsent, inviting an existing member or a pending admin, and a second server on the same data.
- **The page:** dragging by mouse and by touch, a retirement in mid-drag, the referee's double taps, tapping while offline, a screen left open through a 40-second outage, Back and a second tab after signing out, two organizers editing one match, a season's rounds across the spring clock change, sorting and searching the tables, paging through 70 results, and bad addresses.
- **Seven of the largest seasons in a row,** with 2,660 matches played and 4,000 athletes. A restart took 0.1 s, and the slowest of eight screens 1.2 s, with the browser's CPU slowed four times.

I didn't try backups, a damaged data file or a TLS proxy.

### For the owner to decide
The six gaps above are still open. I saw each of these too, and all are small.

1. **The standings split crews' names on a phone that's narrower than the ticket's 390 pixels.** At 360, "Wolves" reads "Wolv / es", and at 320 it takes five lines. Should narrower phones be supported?
2. **When two organizers change one match's referee, the second is shown an id.** The form says "This changed to “m0664994b…” while you were editing", and offers "Keep mine" or "Use theirs". Nothing is overwritten, but they can't tell whom the other chose.
3. **Another invisible character gets past the check on names,** as in gap 4 above. U+202E, which reverses text, followed by "eeD" is accepted on Dee's roster, and shows there as a second "Dee".
4. **Two crews that an early release saved as "Iron Bar" and "Iron&nbsp;&nbsp;Bar", with two spaces, can't be edited until one is renamed.** Appointing a captain is refused with "Another crew has that name."
