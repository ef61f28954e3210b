# Reviews

## 2027-01-08, after the gaff (bbd3b89)
**No bug found.**

### What I tried
- The built game on a terminal, with and without color: sinking and gaffing fish, G in the briefing,
  in a pause and in a window that's too small, and the final tally. The clock kept real time, to within
  a second in 36, at three sizes up to 480 by 130, with and without a key held.
- Keys that arrive together: G up to four times, and G just before and after P, T, C and a new morning.
- 150 whole mornings of random pushes, calls and gaffs (47,405 pushes, 375 fish gaffed), against my
  own record of what fell in when. G took the fish that NOTES.md says, lifted just its charge and
  changed no other fish. Every fish came out at rest on a mark. None jumped, and none was found in a
  curb or a cart, or at rest in another fish.
- 444 window sizes from 80 by 24 to 200 by 60. The pause never hid a cart's time, and the briefing
  and the final tally showed down to their last lines.
- The ticket's slip, in a copy: throwing the new glaze away between the parts of a step. The proof
  now fails, as it should.

### For the owner to decide
README.md or NOTES.md gives each of these, but they can cost a player something.
1. **A buyer's last fish can never be gaffed.** Deliver seven of buyer 5's fish, and let the eighth
   fall in with three minutes left. The truck leaves in that same hundredth of a second, so with three
   gaffs in hand you still lose the fish, the charge and the tip. That's the loss that the ticket
   complains of. Should a truck wait while one of its fish could be gaffed?
2. **G then spends a gaff on a different fish.** In that case, if a fish for buyer 1 fell in earlier,
   G brings that one back and leaves two gaffs. The ticket says that G takes the fish that fell in
   last. The news names buyer 1, but doesn't say that a fish was passed over.
3. **It's easy to miss how many gaffs are left.** Only the news of G says, and the next splash, bruise
   or delivery replaces it. In the random mornings, it was gone within 0.4 seconds after 32 of the 375
   gaffs. There's no way to look it up without using one.
4. **Two limits of the keys.** Three taps 0.12 seconds apart move you five paces. Esc with D straight
   after it doesn't pause, so the clocks run on.

## 2027-01-08, a second look (0a8abcb)
**One bug found.** It's rare, and in the player's favor.

### Bug: a hard knock near a corner can leave no bruise
Each input starts with `App.new(SEED)` and Enter. I typed it into a `ui.Session` at 80 by 24, with
0.2 seconds after each tap. The speeds are how fast the two skins close as they first touch, which I
worked out from the drawn outlines, apart from the game's code.

**On a cart.** With seed 167, tap S six times, to stand at (8, 28) by a fish of 107 kg for bay 2.
Choose a strength and press Space. The fish slides nose first into the west side of cart 5, at its
corner.

| Strength | The knock, in paces a second | Right answer | The top line shows |
|-|-|-|-|
| 7 | 11.3 | Bruised 1 | Bruised 1 |
| 8 | 18.5 | Bruised 1 | **Bruised 0** |
| 9 | 25.2 | Bruised 1 | Bruised 1 |

At strength 8 the cart does turn the fish, but hardly slows it, from 18.6 paces a second to 17.0.

**Between fish.** With seed 37, tap D five times and W eleven times, to stand at (13, 11) by a fish
of 96 kg for bay 1. Press 9 and Space. It clips the fish on the middle mark at 18.9 paces a second,
and moves and turns it. Both should be bruised, but the top line shows **Bruised 0**. So it does at
strengths 7 and 8, where the knocks are 12.4 and 15.5.

**Why it's wrong.** Rule 9 of NOTES.md says that a hard knock leaves a bruise wherever it happens, and
README.md puts the limit at ten paces a second. On the cart, the very same shot bruises when it's
weaker. The tally misses a bruise, and such a fish would earn its full price and not half.

**How often.** I tried each first push at a fish's middle, at strengths 4 to 9, on seeds 0 to 59. In
53,782 of them the first knock was at 15 paces a second or more, and 25 of those bruised nothing. I
found no gentle knock that left a bruise.

### What else I tried
- A whole idle morning of the built game, in real time. Each truck left within 0.2 seconds of its
  time, and memory stayed at 3 MB.
- Ctrl-Z with `fg` and `bg`, a resize while suspended, SIGSTOP and Ctrl-C. The clocks waited, and the
  screen and the terminal came back. Also eight settings of TERM, LANG and NO_COLOR, and pipes in
  place of the terminal.
- 48 mornings with Space held down, herding up to 31 fish into the corners and against the carts. No
  fish got into a curb or a cart, none rested more than 0.12 paces into another, and no beat took
  over 3 ms, apart from drawing.
- The tests' careful player on 300 other catches (seeds 1000 to 1299). It delivered all forty on 299.
  On seed 1091 it spent three minutes on one fish and left it beside cart 5, where one push north
  frees it, so I don't count that against rules 6 and 11.
- A pause in the middle of a run. The porter goes two more paces once work resumes, with no key
  pressed, much as when a held key is let go.
