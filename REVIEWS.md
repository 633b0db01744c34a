# Reviews

## 2027-01-09, of e0afad8
**No bug found.**

### What I tried
- **The largest season, on the built server:** 20 crews of 200 athletes, and 380 matches of 9 duels, with lineups of 6 to 200 and absences that came and went. Every reserve, forfeit, last lineup and rating, and the final table, agreed with a model that I wrote from NOTES.md. No call took over 15 ms.
- **Strangers, repeats, races and restarts,** in that season: a visitor, an outsider who seals, both captains sealing twice at once, and killing the server between the two seals and after closing. Nothing was lost, and no sealed lineup was in anyone else's match page or named in the log.
- **Accounts:** an invited captain who joins by the form instead, and ADMIN_EMAIL set to a captain's, an invited and a new address.
- **The page:** double presses, a lost reply, Back and a retirement while the seal is being confirmed, a referee who is typed but not chosen, reloading the season form, a start in the hour that the clocks repeat, the years 9999 and 20277, reusing and reordering a lineup of 200, and 11 screens at 390 pixels with names of 40 characters.

I didn't try data that an earlier release saved.

### For the owner to decide
These come from gaps that README.md or NOTES.md names. I saw each of them, and the worst is first.

1. **An organizer with a stake can still win a match by walkover.** Ann seals for the Ravens, stands down and is made an organizer. She edits the Wolves to have no captain, so Bo can't seal, and that's on nobody's duties. After the start the referee awards the Ravens a 3–0 walkover. She's also allowed to disable Bo, or retire his athletes. Should a stake bar those while the match is open?
2. **She can also unseat the referee of a match that her crew has lost.** With the card at 0–3, she makes the referee the Ravens' captain, and then removes him again. He now has a stake for good, and can't declare the result. It waits until a neutral organizer appoints someone else. NOTES.md says that she can't change the referee, but README.md trusts her with every appointment.
3. **Sealing early can leave a strong athlete low in the order.** With a margin of 30, Ann seals Ada, Abe, Ali, all at 1000. An earlier match is then scheduled and played, which leaves Ada at 980 and Abe at 1020. Her lineup stands, and shows 1000 for each with no warning, while Bo is refused for the same gap of 40. Should the match's page say that a lineup's ratings are out of date?
4. **One invisible character gets past the check on names.** "Ada" followed by U+2800, a blank Braille cell, is accepted on Ada's roster, as a new athlete. NOTES.md says that invisible characters are ignored, but also accepts look-alikes.
5. **A reply's time hints at a sealed lineup's length.** Over 3,000 calls each on the same machine, an outsider's match page took a median of 326 µs for a lineup of 1, and 344 µs for one of 200. I wouldn't act on this.
6. **If the server's clock is set back, a captain can rename a sealed athlete.** After an hour's setback, Ann sealed and then renamed Ada, who had just joined. The match still showed "Ada". I wouldn't act on this either.
