# Tuna on the Dock

Tuna on the Dock is a game for the terminal. The morning auction is over, and you're the porter who
has to shove and spin forty frozen tuna into their buyers' bays before the trucks leave. Each fish
glazes the floor as it goes, so your best lanes get quicker all morning, and the harbor is just past
the carts.

## Build it and push a fish
You need the Stet toolchain, and a terminal of at least 80 columns and 24 rows. Run these two
commands in this folder:

    stet build
    tmp/main

The game opens with a briefing. The catch is different each morning, but these steps always work:

1. Press **Enter** to start work. Three fish come out at the west end, on the left, and your pole is
   on the one in front of you. The line under the dock gives its weight and its bay, and a gray
   shape shows where a push would leave it.
2. Press **Space** to push it. It slides east, stops on the gray shape and leaves a trail of ice.
   The line under the dock now ends "No fish at the end of your pole."
3. Press **Q** to pause, and **Q** again to quit.

## Playing a morning
### Delivering a fish
There are five buyers, and each has eight fish, a numbered bay and a cart behind that bay. A fish is
delivered when all of it comes to rest in the bay with its number. One that stops in the wrong bay
just stays there, with no penalty. One whose middle passes the east or south edge falls into the
harbor.

Your pole reaches ten paces, and pushes a fish straight away from you. A push at the middle slides
it, and a push across the tail spins it. A fish fits a bay only lengthwise, so for bays 1 and 2,
stand beside the tail and spin it first. You can also push a moving fish, to steer or stop it. You
step over fish, and you can't fall in.

| Key | What it does |
|-|-|
| Enter | Starts work, resumes it after a pause, or starts another morning after the final tally |
| Arrows or WASD | Take a pace with each tap, or run if you hold one |
| Space | Pushes the nearest middle or the nearest tail, whichever you're aiming at |
| Tab | Switches your aim between middle and tail, which can move the pole to another fish |
| 1 to 9 | Choose how hard to push |
| C | Calls the next buyer |
| G | Gaffs a fish back out of the harbor |
| P, Q or Esc | Pause during work. Then T sends the remaining trucks off, and Q quits |

### Ice and bruises
The gray shape shows where a push would end on dry concrete, with nothing in its way. The whiter the
ice, the farther past that the fish will go. Each fish that passes adds a coat, and the ice never
melts. At eight coats, which is the most, a push goes about five times as far.

A cart stops a slow fish safely, but a hard knock on a cart, a curb or another fish leaves a bruise,
which turns its blue back purple. A knock is hard if the two close at over ten paces a second as
they first touch, and between fish it bruises both.

### The trucks and the call
The five trucks are due out after 4, 6, 8, 10 and 12 minutes of work, in a new order each morning,
and each cart shows its truck's time left. A truck goes sooner once all eight of its fish are
delivered or in the harbor. Any others are left behind for good. Its cart and bay go too, so there's
open water where cart 4 or 5 stood. The morning ends when every truck has left.

Fish come out of the hall in the auction's order, as you make room for them. To serve one truck
first, press C to call its buyer, and then only their fish come out. The call starts each morning at
"any". Each press moves it to the next higher buyer who has fish in the hall, and from the last back
to "any". It also returns to "any" as soon as that buyer has none in the hall.

### Pay
A delivered fish earns a coin a kilo, or half that, rounded down, if it's bruised. One in the harbor
costs a coin a kilo, so your pay can go below zero. Any other fish earns and costs nothing. A truck
that leaves with all eight, bruised or not, tips two coins for each whole second that it's early.

The final tally gives your pay, and your best morning since you started the game. Nothing is saved
when you quit.

### The gaff
G gaffs the fish that fell in last, wherever you stand. That lifts its charge but bruises it, and it
goes back to its old place in the hall, to come out like any other. You have three gaffs each
morning, and the number left shows beside the pay and the call.

A fish whose truck has left can't be got back, so G passes over it, and the news says so. Take care
with a buyer's last fish, since the truck leaves the moment that it falls in.

### Quirks and limits
- A terminal can't tell taps from a held key. One or two taps are a pace each, but three very quick
  taps of one direction, each within about a seventh of a second of the last, start a run.
- A pause, a window that's too small or Ctrl-Z makes the game wait, and ends a run. You then stand
  still until you press a direction.
- Esc with another key just after it is read as Alt with that key, and may not pause. Use P instead.
- The game looks better in a larger window. With fewer than 256 colors, or with NO_COLOR set, it
  draws in plain characters.
- A graze that's over within a hundredth of a second, without moving or turning any fish, may go
  unnoticed, and so leave no bruise.

## What's proved, and what's only tested
What's proved holds for every input, within the limits given here. What's only tested holds for the
examples and the random inputs that the tests try. The proofs are about the game's rules, and none
is about the keys or the screen. These commands check both kinds:

    stet prove --thorough
    stet test --thorough --scripts

### The tally
**Proved**
- A fish counts as delivered only if it's neither sliding nor spinning, and every corner of its
  outline is in its own bay. Until its truck has left, such a fish is never left on the dock
  uncounted, or left behind.
- A fish is in the harbor only if its middle passed the edge, and no such fish stays on the dock.
- A fish that's delivered or left behind stays so for the rest of the morning, and only the gaff
  takes one out of the harbor. No fish changes its number or its weight, or loses a bruise.
- The tally counts each fish that's delivered, bruised, in the harbor or left behind once, and none
  of those counts ever drops, except the harbor's by one for each gaff. Those delivered, in the
  harbor, left behind and still to go add up to forty.

**Only tested**
- A fish's outline is worked out rightly.
- The counts in each buyer's row are right, and the catch has eight fish for each buyer.

### Slide and spin
These proofs are about one push, or one step of a hundredth of a second, for places and speeds up to
far beyond those seen in play.

**Proved**
- The same push on a fish with the same weight, place, heading and motion does the same thing. Only
  those and the glaze beneath it decide how it slides on.
- A push at the middle adds no spin. It starts a resting fish along the line of the push, and starts
  a heavier one slower.
- A push whose line misses the middle, by a hundredth of a pace or more, spins a resting fish the
  way that it's struck.
- More glaze beneath a fish never means more friction. Less friction never leaves it with less speed
  or, apart from rounding, less spin. Friction never adds to either.

**Only tested**
- The porter's place, aim and strength give the right push, and the pole goes to the right fish.
- The steps add up to a whole slide, with its collisions. Each step slides a fish once, on the glaze
  that's really there, and only collisions move or stop it otherwise.
- A fish spins as fast as it should, and a heavier one spins less.
- Each coat makes a lane quicker.

### The floor
**Proved**
- Glaze never gets thinner anywhere during a morning.
- Each square that a fish's belly uncovers gets thicker, up to eight coats, whether the fish slides,
  is knocked, sinks, is delivered or is hauled off. That holds for each whole hundredth of a second
  of work, even if a fish both moves and is hauled off in it, and for sending the trucks off.
- Each coat is recorded as it's laid, so that a slide can leave out its own trail.

**Only tested**
- The right squares are taken to be under the belly. They get just one coat, and the rest get none.
- A fish really is sped by earlier trails, and not by the one that it's laying.

### Knocks and bruises
**Proved**
- Once a knock on a curb or a cart has been found and its speed worked out, it bruises if that's
  over ten paces a second, and otherwise doesn't, wherever it happens.
- The pole touches one fish, and never bruises it.

**Only tested**
- Knocks are found, their speed is right and the bruise goes to the right fish. Knocks between fish
  follow the same rule. The tests try random knocks at every curb and cart and between fish, sliding
  or spinning, near corners too, and at any time in a step. Just a few examples cover a knock that
  follows another within a hundredth of a second.
- No part of a fish's skin is left in a curb or a cart, and a fish that's wedged against one can be
  pushed out.
- Two fish meet just when their drawn skins do. Nothing that isn't drawn knocks a fish, so a cart
  that has left doesn't.

### The trucks and the call
**Proved**
- A truck leaves by itself just when its clock runs out, or all its fish are delivered or in the
  harbor. A fish that stops in its bay or falls in during that last hundredth of a second is counted
  first.
- A fish is left behind only once its truck has left, and then none of that buyer's are still to go.
- Once a truck has left, nothing changes its buyer's fish, tip or pay until the next morning.
- The morning ends just when every truck has left. Sending them off leaves none waiting.
- The call never stays on a buyer who has no fish in the hall, and calling does nothing outside
  work.
- Given a call, the next is the next higher buyer with fish in the hall, or "any" if there's none.
  The next fish out is the first in the hall that the given call allows.

**Only tested**
- The timetable is drawn rightly, and the clocks start from its times and run at the right speed.
- The next call and the next fish both go by the call that's now in force.
- A fish comes out whenever a mark has room, and none is set down in the way of a moving one.

### The gaff
**Proved**
- A gaff brings back just one fish, with its number and weight, into the hall, bruised and at rest.
  It changes no other fish, no glaze, no clock and not the call, and it never lowers the pay.
- That fish is the last to fall in of those whose trucks haven't left. Of two that fell in during
  the same hundredth of a second, it's the later in the auction's order.
- A gaff reports that it passed over a fish just if one that fell in later is still in the harbor.
- Each morning starts with three gaffs. Each fish that's brought back uses one, and nothing else
  uses one or gives one back.
- The gaff fails only if none is left or there's no such fish, and then changes nothing but the
  news. It does nothing outside work.

**Only tested**
- The news says what the gaff reported.
- The fish comes out again like any other.

### Pay
**Proved**
- Pay starts at nothing. It's always what the rules give for each of the forty fish and each of the
  five tips, counted once.
- A buyer's pay is that of their own fish and tip, and is never below zero unless one is in the
  harbor.
- Your best morning is the highest pay of those that you've finished since you started the game.

### The porter
**Proved**
- The porter never steps beyond the rim, a pace outside the floor.
- If no direction has been pressed for four beats of play (0.16 seconds), neither of the next two
  presses moves the porter more than a pace, however they're timed.
- A pause ends a run where the porter stands, and then neither going back to work nor any time that
  goes by moves them.

**Only tested**
- Each tap does take its pace, even just after a pause, and a run starts and stops when it should.
- A window that's too small, or Ctrl-Z, ends a run as a pause does.

### The keys, the screen and whole mornings
**Only tested**
- Each key does its own job and nothing more, and the screen and the news show what happened.
- Each heading of the tally shows its own count. The number of gaffs shown is the true one, at work
  and in a pause.
- The carts and their numbers, the bay lines, the edge, each thickness of glaze and the fish are
  drawn where they're judged. All of a fish stands out from the concrete, from each thickness of
  glaze and from the gray shape.
- The clocks, the news of each truck, the briefing and the final tally show whole at 80 by 24. A
  pause leaves the carts' times in view.
- Careful play delivers all forty in time, with one catch on each of the 120 timetables.
- In wild play, fish stay out of the curbs and carts, and come to rest apart, in reach of the pole.

### Checked as the game runs
Two rules are checked each time that they matter. A push is only ever given to a fish that's on the
dock, and no truck's clock runs below zero.

## Changing the game
AGENTS.md has a map of the files. NOTES.md has the rules that must always hold, and the smaller ones
that this page leaves out.
