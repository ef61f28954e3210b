# Notes

## Open questions
None.

## Rules that must always hold
1. A delivery counts only when my whole fish is at rest in the bay with its number, and then it
   always counts.
2. No fish counts twice, and a delivery is never taken away from me.
3. All forty fish are accounted for: each is delivered, in the harbor or still to go.
4. The same push on the same fish and floor always does the same thing. A heavier fish goes less
   far, a push at the middle doesn't spin it, and a push across the tail does.
5. A fish leaves glaze where it travels, and glaze never slows a later fish.
6. A fish never passes through a curb or a cart, or stops where my pole can't get it out.
7. Once the trucks have left, the tally doesn't change.
8. One or two presses of a direction, from standing, never move me more than a pace each.
9. A hard knock leaves a bruise wherever it happens, whether the fish is sliding or spinning, and a
   gentle one doesn't.

## Other rules
- The player chooses a strength from 1 to 9.
- A bruised fish that's delivered counts, under both headings.
- The trucks leave after twelve minutes.
- A slide doesn't feel its own trail, even on a rebound. A slide lasts until the fish stops or the
  pole strikes it again.
- The gray shape doesn't allow for curbs, carts or other fish.
- A run starts only at the third quick press in a row of one direction, and until then each press
  is exactly one pace. Another direction, or a longer gap, starts the count afresh. So does a
  pause, or a window that's too small.
- The whole fish stands out from dry concrete, from every thickness of glaze and from the gray
  shape, and a bruised one looks bruised.
- The briefing shows whole at 80 by 24. It says that a fish fits a bay only lengthwise, and that
  fish for bays 1 and 2 need a spin.
- Each of the five buyers has eight fish. Their order and weights, from 80 to 240 kg, are new each
  morning. Nothing else is left to chance.
- Fish come out on three marks at the west end. A mark gets its next fish once the last is well clear,
  and no fish is moving at the west end or toward it.
- A delivered fish leaves the floor at once, with a coat of glaze where it lay. One in the wrong bay
  stays there, with no penalty.
- A fish falls into the harbor when its middle passes the edge, and it can't be got back.
- A fish is tallied as bruised once, however often it's knocked. The pole never bruises.
- Each pass adds a coat of glaze, up to eight, where a push goes about five times as far. Glaze never
  melts.
- The pole goes to the nearest middle or the nearest tail, so Tab can move it to another fish.
- A moving fish can be pushed, to steer or stop it.
- The porter steps over fish, and can't fall in.
- The trucks leave early once no fish is left. A fish that's still moving when they leave doesn't count.
- The game waits while the window is too small. Nothing is saved between runs.
