# Notes

## Open questions
None.

## Rules that must always hold
1. A delivery counts only when my whole fish is at rest in the bay with its number, and until
   its truck has left, it then always counts.
2. No fish counts twice, and a delivery is never taken away from me.
3. All forty fish are accounted for: each is delivered, in the harbor, left behind or still to go.
4. The same push on the same fish and floor always does the same thing. A heavier fish goes less
   far, a push at the middle doesn't spin it, and a push across the tail does.
5. A fish leaves glaze where it travels, and glaze never slows a later fish.
6. A fish never passes through a curb or a cart, or stops where my pole can't get it out.
7. Once a truck has left, nothing changes its buyer's fish or pay.
8. One or two presses of a direction, from standing, never move me more than a pace each.
9. A hard knock leaves a bruise wherever and whenever it lands, whether the fish is sliding or
   spinning, and a gentle one doesn't.
10. My pay is always exactly what the rules of pay give. No fish or tip is paid or charged twice.
11. Careful play can deliver all forty, whatever the timetable.
12. A gaff brings back just one fish, with its number and weight. It changes no other fish, no glaze
    and no clock.
13. I never gaff more than three times in a morning, and nothing else takes a fish out of the harbor.
14. The screen always shows the true number of gaffs left during work.
15. After the game has waited, I don't move until I press a direction.

## Other rules
- The player chooses a strength from 1 to 9.
- A bruised fish that's delivered counts, under both headings.
- A slide doesn't feel its own trail, even on a rebound. A slide lasts until the fish stops or the
  pole strikes it again.
- The gray shape doesn't allow for curbs, carts or other fish.
- A run starts only at the third quick press in a row of one direction, and until then each press
  is exactly one pace. Another direction, or a longer gap, starts the count afresh.
- A pause, or a window that's too small, ends a run and starts that count afresh. So does being
  suspended or held up for a quarter of a second, as by Ctrl-Z.
- The whole fish stands out from dry concrete, from every thickness of glaze and from the gray
  shape, and a bruised one looks bruised.
- The briefing shows whole at 80 by 24. It says that a fish fits a bay only lengthwise, and that
  fish for bays 1 and 2 need a spin. It explains the timetable, C, G and the pay. The pause lists C
  and G, and leaves the carts' times in view.
- Each of the five buyers has eight fish. Their order and weights, from 80 to 240 kg, are new each
  morning, and so is which truck has which time. Nothing else is left to chance.
- Fish come out on three marks at the west end. A mark gets its next fish once the last is well clear,
  and no fish is moving at the west end or toward it.
- A delivered fish leaves the floor at once, with a coat of glaze where it lay. One in the wrong bay
  stays there, with no penalty.
- A fish falls into the harbor when its middle passes the edge.
- A knock's speed is how fast two skins, or a skin and a curb or a cart, close as they first touch.
  Over ten paces a second bruises, and between fish it bruises both. Ten or less doesn't.
- Each separate place where they touch is a knock of its own. Skins that are touching already are
  judged by how fast they're driven together, so a hard knock carries through a pile of fish.
- A fish is tallied as bruised once, however often it's knocked. The pole never bruises.
- Each pass adds a coat of glaze, up to eight, where a push goes about five times as far. Glaze never
  melts.
- The pole goes to the nearest middle or the nearest tail, so Tab can move it to another fish.
- A moving fish can be pushed, to steer or stop it.
- The porter steps over fish, and can't fall in.
- The game waits while the window is too small. Nothing is saved between runs.

### The timetable
- The trucks are due out after 4, 6, 8, 10 and 12 minutes of work. Each leaves at its time, or as
  soon as all eight of its fish are delivered or in the harbor. A fish that's delivered or falls in
  during its last hundredth of a second is counted first.
- Its other fish are left behind for good. Those on the dock are hauled off at once, moving or not.
  They leave a coat of glaze where they'd got to, and keep their bruises.
- The cart and the bay's lines go with the truck, so a fish that lies there is no longer "in the
  wrong bay". The curbs, the rim and the glaze stay.
- The morning ends when every truck has left. T, during a pause, sends off all that remain.

### The call
- It starts each morning at "any". During work, C moves it to the next higher buyer with fish in the
  hall, and from the highest back to "any".
- Only a called buyer's fish come out, in the auction's order. The call returns to "any" as soon as
  they have none in the hall.
- Whether a mark has room is judged the same way whatever the call, for the fish that would come out.

### The gaff
- During work, G gaffs the fish that fell in last, of those whose trucks haven't left, wherever the
  porter stands. Of two that fell in during the same hundredth of a second, it takes the later in the
  auction's order. Outside work, G does nothing.
- G passes over a fish whose truck has left. A truck doesn't wait for a gaff, so a buyer's last fish
  to go can't be gaffed if it falls in.
- A gaffed fish is bruised, and goes back to its old place in the hall. It's to go again, and its charge is
  lifted. It comes out like any other, at rest, and faces east however it fell in. The call doesn't
  change.
- Each morning has three gaffs, and unused ones don't carry over. With none left, or no fish to get
  back, G changes nothing and uses none.

### Pay
- A delivered fish earns a coin a kilo, or half that, rounded down, if it's bruised. One in the harbor
  costs a coin a kilo. Any other earns and costs nothing.
- A truck that leaves with all eight, bruised or not, tips two coins for each whole second it's early.
- Pay starts at nothing each morning, and can go below zero. So can the best, which is that of any
  morning finished in this run, including the one just ended.

### The screen
- Each cart shows its truck's time left, which stands out from 0:30 on. The main clock counts down to
  the next truck due. Clocks round up to a whole second.
- The pay, the call, the tally and the number left behind always show during work.
- "Gaffs 3", down to "Gaffs 0", shows beside the pay and the call, during work and in a pause. At 80
  by 24, with or without color, it hides none of those, nor a cart's time.
- The news names each truck that has left in the last two seconds, with its tip or how many fish it
  left behind. The latest news of a fish or of G follows that, if both fit in 80 columns.
- The news of G names the fish's buyer and how many gaffs are left, or says why nothing was gaffed.
  If there's neither a gaff nor a fish, it says that no gaff is left.
- Whenever G passes over a later fish to take an earlier one, its news also says that it skipped a
  fish, however many there were. That fits beside the news of one truck.
- The final tally has a row for each buyer, the total pay and the best.
