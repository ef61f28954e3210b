# Notes

## Open questions
- **May the player choose how hard to push?** The spec names weight, the point of the push and the
  glaze. With just one strength, a fish on thick glaze couldn't be nudged into a bay, so the player
  picks a strength from 1 to 9.
- **Does a bruised fish still count when it's delivered?** The spec doesn't say. Here it does, and
  the tally lists it under both headings.
- **When do the trucks leave?** The spec gives no time. Here it's after twelve minutes.
- **Should a fish that rebounds feel the glaze that it has just laid?** The spec says that the glaze
  beneath a fish decides its slide, but also that trails are lanes for later fish. Here it doesn't
  feel it until its next slide, though the trail is drawn at once.
- **Should the gray shape allow for curbs, carts and other fish?** Here it's drawn through them, so
  it's no guide to a push that a cart is meant to stop. It could bounce, which would be easier to play.
- **Should two quick taps be two paces?** A terminal can't tell them from a held key. Here a second
  tap within about a seventh of a second starts a run, and the two go four paces. Waiting for a
  third would make lining up surer, and running slower to start.

## Rules that must always hold
1. A delivery counts only when my whole fish is at rest in the bay with its number, and then it
   always counts.
2. No fish counts twice, and a delivery is never taken away from me.
3. All forty fish are accounted for: each is delivered, in the harbor or still to go.
4. The same push on the same fish and floor always does the same thing. A heavier fish goes less
   far, a push at the middle doesn't spin it, and a push across the tail does.
5. A fish leaves glaze where it travels, and glaze never slows a later fish.
6. A fish never passes through a curb or a cart, or stops where my pole can't get it out.
7. Once the trucks have left, the tally doesn't change.

## Other rules
- Each of the five buyers has eight fish. Their order and weights, from 80 to 240 kg, are new each
  morning. Nothing else is left to chance.
- Fish come out on three marks at the west end. A mark gets its next fish once the last is well clear,
  and no fish is moving at the west end or toward it.
- A delivered fish leaves the floor at once, with a coat of glaze where it lay. One in the wrong bay
  stays there, with no penalty.
- A fish falls into the harbor when its middle passes the edge, and it can't be got back.
- A fish is tallied as bruised once, however often it's knocked. The pole never bruises.
- Each pass adds a coat of glaze, up to eight, where a push goes about five times as far. Glaze never
  melts, and doesn't speed up the slide that lays it, even on a rebound. A slide lasts until the
  fish stops or the pole strikes it again.
- The pole goes to the nearest middle or the nearest tail, so Tab can move it to another fish.
- A moving fish can be pushed, to steer or stop it.
- The porter steps over fish, and can't fall in.
- The trucks leave early once no fish is left. A fish that's still moving when they leave doesn't count.
- The game waits while the window is too small. Nothing is saved between runs.
