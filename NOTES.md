# Notes

## Open questions
None.

## Rules that must always hold
1. A delivery counts only when my whole fish is at rest in the bay with its number, and until
   its truck has left, it then always counts.
2. No fish counts twice, and a delivery is never taken away from me.
3. All forty fish are accounted for: each is delivered, in the harbor, left behind or still to go.
4. The same push on the same fish and floor always does the same thing. A heavier fish goes less
   far, a push at the middle doesn't spin it, and a push across the tail does.
5. A fish leaves glaze where it travels, and glaze never slows a later fish.
6. A fish never passes through a curb or a cart, or stops where my pole can't get it out.
7. Once a truck has left, nothing changes its buyer's fish or pay.
8. I run only from the third quick press in a row of one direction, and until then each press is
   exactly one pace. Another direction, or a longer gap, starts the count afresh. So does any wait,
   which also ends a run, so that I don't move until I press a direction. The game waits in a pause,
   in a window that's too small, and when it's suspended or held up for a quarter of a second.
9. A knock at over ten paces a second leaves a bruise, on both if it's between fish, and one at ten
   or less doesn't. That holds wherever and whenever it lands, whether the fish is sliding or
   spinning. Its speed is how fast two skins, or a skin and a curb or a cart, close as they first
   touch, and each separate place where they touch is a knock of its own. Skins that are touching
   already are judged by how fast they're driven together, so a hard knock carries through a pile.
10. My pay is always exactly what the rules of pay give. No fish or tip is paid or charged twice.
11. Careful play can deliver all forty, whatever the timetable.
12. A gaff brings back just one fish, with its number and weight. It changes no other fish, no glaze
    and no clock.
13. I never gaff more than three times in a morning, and nothing else takes a fish out of the harbor.
14. The screen always shows the true number of gaffs left, from "Gaffs 3" down to "Gaffs 0", beside
    the pay and the call, during work and in a pause. At 80 by 24, with or without color, it hides
    neither of those, nor a cart's time.

## Other rules
These are the ones that neither SPEC.md nor README.md gives.

### The fish
- The order of the fish and their weights, from 80 to 240 kg, are new each morning. Only those, each
  fish's tilt as it comes out and the timetable are left to chance.
- Fish come out on three marks at the west end. A mark gets its next fish once the last is well
  clear, and no fish is moving at the west end or toward it.
- A slide doesn't feel its own trail, even on a rebound. A slide lasts until the fish stops or the
  pole strikes it again.
- A delivered fish leaves the floor at once, with a coat of glaze where it lay.
- A bruised fish is tallied as bruised, and also under the heading for wherever it ends up.
- A fish that's left behind on the dock is hauled off at once, moving or not, with a coat of glaze
  where it had got to.
- A gaffed fish is to go again, and comes out facing east however it fell in.

### The screen
- The briefing says that a fish fits a bay only lengthwise, and that fish for bays 1 and 2 need a
  spin. It explains the timetable, C, G and the pay. The pause lists C and G.
- The pay, the call, the tally and the number left behind always show during work.
- A cart's time stands out from 0:30 on. The main clock counts down to the next truck due. Clocks
  round up to a whole second.
- Once a bay has gone with its truck, a fish that lies there is no longer "in the wrong bay".
- The news names each truck that has left in the last two seconds, with its tip or how many fish it
  left behind. The latest news of a fish or of G follows that, if both fit in 80 columns.
- The news of G names the fish's buyer and how many gaffs are left, or says why nothing was gaffed.
  If there's neither a gaff nor a fish, it says that no gaff is left.
- However many fish G passes over, its news says that it skipped a fish. That fits beside the news
  of one truck.
- The final tally has a row for each buyer. Its best morning includes the one just ended, and can be
  below zero.
