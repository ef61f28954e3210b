# Tuna on the Dock

A game for the terminal. The auction is over, and you have to shove and spin forty frozen tuna into
their buyers' bays before the trucks leave. Each fish glazes the floor as it goes, so your best lanes
get quicker all morning, and the harbor is just past the carts.

    stet build
    tmp/main

It needs 80 columns and 24 rows, and looks better with more. With fewer than 256 colors, or with
NO_COLOR set, it draws in plain characters.

| Key | What it does |
|-|-|
| Arrows or WASD | Tap to step, or hold to run |
| Space | Push the nearest middle or tail, straight away from you |
| Tab | Aim at its middle to slide it, or at its tail to spin it |
| 1 to 9 | Choose how hard to push |
| C | Call the next buyer who has fish in the hall, so that only theirs come out. After the last, call any |
| G | Gaff the last fish that fell into the harbor, up to three times a morning |
| P, Q or Esc | Pause. Then Enter resumes, T sends the trucks off early, and Q quits |

One or two taps are a pace each. A terminal can't tell taps from a held key, so three very quick
taps of one direction, each within about a seventh of a second of the last, are taken for a held key
and start a run. A pause, a window that's too small or Ctrl-Z ends a run, so you then stand still until
you press a direction.

Esc with another key just after it is read as Alt with that key, and may not pause. Use P instead.

A fish counts when all of it comes to rest in the bay with its number. It only fits lengthwise, so
for bays 1 and 2, stand beside the tail and spin it first. The gray shape shows where a push would
end on dry concrete, with nothing in its way. The whiter the ice, the farther past that the fish
will go. A cart stops a slow fish safely, but a hard knock on a cart, a curb or another fish leaves
a bruise, which turns its blue back purple.

A knock is hard if the two close at over ten paces a second as they first touch, and between fish it
bruises both. A graze that's over within a hundredth of a second, without moving or turning any fish,
may go unnoticed.

The five trucks are due out after 4, 6, 8, 10 and 12 minutes, in a new order each morning, and each
cart shows its truck's time left. A truck goes sooner once all eight of its fish are delivered or in
the harbor. Any others are left behind for good. Its cart and bay go too, so there's open water where
cart 4 or 5 stood.

A delivered fish earns a coin a kilo, or half that, rounded down, if it's bruised. One in the harbor
costs a coin a kilo. A truck that leaves with all eight tips two coins for each whole second that it's
early. The final tally gives your best morning since you started the game.

G gaffs the fish that fell in last, wherever you stand. That lifts its charge but bruises it, and it
goes back to its old place in the hall, to come out like any other. You have three gaffs each morning,
and the number left shows beside the pay and the call. A fish whose truck has left can't be got back, so
G passes over it, and the news says so. Take care with a buyer's last fish, since the truck leaves the
moment that it falls in.

## What's proved
The proofs are about the game's rules. That each key does its own job and nothing more, and that the
screen and the news show what happened, are only tested.

**The tally**
- A fish counts as delivered only if it's neither sliding nor spinning, and every corner of its
  outline is in its own bay. Until its truck has left, such a fish is never left on the dock uncounted,
  or left behind. Working out the outline is only tested.
- A fish is in the harbor only if its middle passed the edge, and no such fish stays on the dock.
- A fish that's delivered or left behind stays so for the rest of the morning, and only the gaff takes
  one out of the harbor. No fish changes its number or its weight, or loses a bruise. The pole touches
  one fish, and never bruises it.
- The tally counts each fish that's delivered, bruised, in the harbor or left behind once, and none
  of those counts ever drops, except the harbor's by one for each gaff. Those delivered, in the harbor,
  left behind and still to go add up to forty. The counts in each buyer's row are only tested.
- A knock on a curb or a cart bruises if its speed is over ten paces a second, and otherwise doesn't,
  wherever it happens. Finding knocks, working out their speed, giving the bruise to the right fish,
  and knocks between fish, are only tested.

**The trucks and the call**
- A truck leaves by itself just when its clock runs out, or all its fish are delivered or in the
  harbor. A fish that stops in its bay or falls in during that last hundredth of a second is counted
  first. The times that the clocks start from, and how fast they run, are only tested.
- A fish is left behind only once its truck has left, and then none of that buyer's are still to go.
- Once a truck has left, nothing changes its buyer's fish, tip or pay until the next morning.
- The morning ends just when every truck has left. Sending them off leaves none waiting.
- The call never stays on a buyer who has no fish in the hall, and calling does nothing outside work.
- The next call is the next higher buyer with fish in the hall, or "any" if there's none. The next fish
  out is the first in the hall that the call allows. That both go by the call that's now in force,
  and that the fish comes out whenever a mark has room, are only tested.

**The gaff**
- A gaff brings back just one fish, with its number and weight, into the hall, bruised and at rest. It
  changes no other fish, no glaze, no clock and not the call, and it never lowers the pay.
- That fish is the last to fall in of those whose trucks haven't left. Of two that fell in during the
  same hundredth of a second, it's the later in the auction's order.
- A gaff reports that it passed over a fish just if one that fell in later is still in the harbor.
  Putting that in the news is only tested.
- Each morning starts with three gaffs. Each fish that's brought back uses one, and nothing else uses
  one or gives one back.
- The gaff fails only if none is left or there's no such fish, and then changes nothing but the news.
  It does nothing outside work. How the fish comes out again is only tested.

**Pay**
- Pay starts at nothing. It's always what the rules give for each of the forty fish and each of the
  five tips, counted once. A buyer's pay is that of their own fish and tip, and is never below zero
  unless one is in the harbor.
- Your best morning is the highest pay of those that you've finished since you started the game.

**Slide and spin**

These are about one push, or one step of a hundredth of a second, for places and speeds up to far
beyond those seen in play. That the steps add up to a whole slide, with its collisions, is only
tested. So is turning the porter's place, aim and strength into a push.
- The same push on a fish with the same weight, place, heading and motion does the same thing. Only
  those and the glaze beneath it decide how it slides on. That each step slides it once, on the
  glaze that's really there, and that only collisions move or stop it otherwise, are only tested.
- A push at the middle adds no spin. It starts a resting fish along the line of the push, and starts
  a heavier one slower.
- A push whose line misses the middle, by a hundredth of a pace or more, spins a resting fish the
  way that it's struck. How fast it spins, and that a heavier fish spins less, are only tested.
- More glaze beneath a fish never means more friction. Less friction never leaves it with less speed
  or, apart from rounding, less spin. Friction never adds to either. That each coat makes a lane
  quicker is only tested.

**The floor**
- Glaze never gets thinner anywhere during a morning.
- Each square that a fish's belly uncovers gets thicker, up to eight coats, whether the fish slides,
  is knocked, sinks, is delivered or is hauled off. That holds for each whole hundredth of a second
  of work, even if a fish both moves and is hauled off in it, and for sending the trucks off. Which
  squares those are, and that they get just one coat and the rest get none, are only tested.
- Each coat is recorded as it's laid, so that a slide can leave out its own trail. That a fish really
  is sped by earlier trails, and not by the one that it's laying, is only tested.

**The porter**
- The porter never steps beyond the rim, a pace outside the floor.
- If no direction has been pressed for four beats of play (0.16 seconds), neither of the next two
  presses moves the porter more than a pace, however they're timed. That each does take its pace,
  when a run starts and stops, and taps just after a pause, are only tested.
- A pause ends a run where the porter stands, and then neither going back to work nor any time that
  goes by moves them. That a window that's too small, or Ctrl-Z, does the same is only tested.

## What's only tested
- Collisions. No part of a fish's skin is left in a curb or a cart, and a fish that's
  wedged against one can be pushed out. Two fish meet just when their drawn skins do, and nothing
  that isn't drawn knocks a fish, so a cart that has left doesn't.
- That a hard knock bruises and a gentle one doesn't, on random knocks at every curb and cart and
  between fish, whether they're sliding or spinning, near corners too, and at any time in a step. A
  few examples cover a knock that follows another within a hundredth of a second.
- The screen. Each heading of the tally shows its own count. The carts and their numbers, the bay
  lines, the edge, each thickness of glaze and the fish are drawn where they're judged. All of a
  fish stands out from the concrete, the glaze and the gray shape. The clocks, the news of each
  truck, the briefing and the final tally show at 80 by 24. A pause leaves the carts' times in view.
  The number of gaffs shown is the true one, at work and in a pause.
- That no fish is set down in the way of a moving one, and which fish the pole goes to.
- The catch of eight fish for each buyer, the drawing of the timetable and the keys.
- Whole mornings: played carefully, with one catch on each of the 120 timetables, to show that all
  forty can be delivered in time, and wildly, to show that fish stay out of the curbs and carts, and
  come to rest apart, in reach of the pole.

## What's checked as it runs
A push is only ever given to a fish that's on the dock, and no truck's clock runs below zero.
