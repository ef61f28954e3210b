# Reviews

## 2027-01-08, after the gaff (bbd3b89)
**No bug found.**

### What I tried
- The built game on a terminal, with and without color: sinking and gaffing fish, G in the briefing,
  in a pause and in a window that's too small, and the final tally. The clock kept real time, to within
  a second in 36, at three sizes up to 480 by 130, with and without a key held.
- Keys that arrive together: G up to four times, and G just before and after P, T, C and a new morning.
- 150 whole mornings of random pushes, calls and gaffs (47,405 pushes, 375 fish gaffed), against my
  own record of what fell in when. G took the fish that NOTES.md says, lifted just its charge and
  changed no other fish. Every fish came out at rest on a mark. None jumped, and none was found in a
  curb or a cart, or at rest in another fish.
- 444 window sizes from 80 by 24 to 200 by 60. The pause never hid a cart's time, and the briefing
  and the final tally showed down to their last lines.
- The ticket's slip, in a copy: throwing the new glaze away between the parts of a step. The proof
  now fails, as it should.

### For the owner to decide
README.md or NOTES.md gives each of these, but they can cost a player something.
1. **A buyer's last fish can never be gaffed.** Deliver seven of buyer 5's fish, and let the eighth
   fall in with three minutes left. The truck leaves in that same hundredth of a second, so with three
   gaffs in hand you still lose the fish, the charge and the tip. That's the loss that the ticket
   complains of. Should a truck wait while one of its fish could be gaffed?
2. **G then spends a gaff on a different fish.** In that case, if a fish for buyer 1 fell in earlier,
   G brings that one back and leaves two gaffs. The ticket says that G takes the fish that fell in
   last. The news names buyer 1, but doesn't say that a fish was passed over.
3. **It's easy to miss how many gaffs are left.** Only the news of G says, and the next splash, bruise
   or delivery replaces it. In the random mornings, it was gone within 0.4 seconds after 32 of the 375
   gaffs. There's no way to look it up without using one.
4. **Two limits of the keys.** Three taps 0.12 seconds apart move you five paces. Esc with D straight
   after it doesn't pause, so the clocks run on.
