# Notes

## Open questions
- **May the player choose how hard to push?** The spec names weight, the point of the push and the
  glaze. With just one strength, a fish on thick glaze couldn't be nudged into a bay, so the player
  picks a strength from 1 to 9.
- **Does a bruised fish still count when it's delivered?** The spec doesn't say. Here it does, and
  the tally lists it under both headings.
- **When do the trucks leave?** The spec gives no time. Here it's after twelve minutes.

## Rules that must always hold
1. A delivery counts only when my whole fish is at rest in the bay with its number, and then it
   always counts.
2. No fish counts twice, and a delivery is never taken away from me.
3. All forty fish are accounted for: each is delivered, in the harbor or still to go.
4. The same push on the same fish and floor always does the same thing. A heavier fish goes less
   far, a push at the middle doesn't spin it, and a push across the tail does.
5. A fish leaves glaze where it travels, and glaze never slows a later fish.
6. A fish never passes through a curb or a cart, or stops where my pole can't get it out.
7. Once the trucks have left, the tally doesn't change.

## Other rules
