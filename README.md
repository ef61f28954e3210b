# Tuna on the Dock

A game for the terminal. The auction is over, and you have twelve minutes to shove and spin forty
frozen tuna into their buyers' bays. Each fish glazes the floor as it goes, so your best lanes get
quicker all morning, and the harbor is just past the carts.

    stet build
    tmp/main

It needs 80 columns and 24 rows, and looks better with more. With fewer than 256 colors, or with
NO_COLOR set, it draws in plain characters.

| Key | What it does |
|-|-|
| Arrows or WASD | Tap to step, or hold to run |
| Space | Push the nearest fish, straight away from you |
| Tab | Aim at its middle to slide it, or at its tail to spin it |
| 1 to 9 | Choose how hard to push |
| P, Q or Esc | Pause. Then Enter resumes, T sends the trucks off early, and Q quits |

A fish counts when all of it comes to rest in the bay with its number. It only fits lengthwise, so
for bays 1 and 2, stand beside the tail and spin it first. The gray shape shows where a push would
end on dry concrete. The whiter the ice, the farther past that the fish will go. A cart stops a slow
fish safely, but a hard knock on a cart, a curb or another fish leaves a bruise.

## What's proved
- A fish counts as delivered only if it's neither sliding nor spinning, and every corner of its
  outline is in its own bay. While there's time, such a fish is never left on the dock uncounted.
  Working out the outline is only tested.
- A fish that's delivered or in the harbor stays so for the rest of the morning. No fish changes its
  number or loses a bruise.
- The tally counts each delivered fish once, and those delivered, in the harbor and still to go add
  up to forty. Showing the tally is only tested.
- Once the time is up, nothing happens to any fish.

## What's only tested
Sliding, spinning, glaze, collisions, bruising, falling into the harbor, the clock, the keys and the
screen. Tests also play whole mornings: carefully, to show that all forty can be delivered in time,
and wildly, to show that fish stay out of the curbs and carts and come to rest.
