// The morning's catch, and how it comes out of the auction hall.
import random
import vectors { vec2 }
import ./body { Body }
import ./collisions
import ./dock { Bay, Rect, Vector }
import ./tuna { Tuna }

pub const catch_size = 40
pub const fish_per_buyer = catch_size / Bay.all.size

// Fish are set down here, each mark in front of its own door.
pub const marks: [Vector; 3] = [vec2(16.0, 13.0), vec2(16.0, 22.0), vec2(16.0, 31.0)]

// The most that a fish is set down askew, in radians.
const max_tilt = 0.5

// Returns the fish in the order that they'll come out. Every buyer has bought the same number.
pub fn sell_catch(seed: u64) -> List<Tuna> {
  claim result.size == catch_size
  claim every fish in result { fish.status is :waiting and not fish.is_bruised }

  var rng = random.new(seed)
  var bays = List.filled_by(catch_size, lot => Bay.all[lot % Bay.all.size])
  rng.shuffle(edit bays)

  var sold = List<Tuna>()
  for bay in bays {
    kilos = rng.between(body.min_kilos, body.max_kilos)
    heading = (rng.float() * 2.0 - 1.0) * max_tilt
    sold.push(Tuna { bay, body: Body { kilos, middle: marks[0], heading } })
  }

  sold
}

// It loses its motion and its heading, so that it comes out like any other fish.
pub fn back_in_hall(fish: Tuna) -> Tuna {
  Tuna { ..fish, body: Body { kilos: fish.body.kilos, middle: marks[0] }, status: :waiting }
}

pub fn has_fish_in_hall(lots: [Tuna], buyer: Bay) -> Bool {
  lots.any(fish => fish.bay == buyer and fish.status is :waiting)
}

// A call is the buyer whose fish are to come out, or none for any buyer's.
pub fn next_call(lots: [Tuna], call: Bay?) -> Bay? {
  // It moves up to a buyer with fish in the hall, and passes over none.
  spec from = call?.number else 0
  claim if result is some(bay) { bay.number > from and has_fish_in_hall(lots, bay) }
  claim every fish in lots {
    if fish.status is :waiting and fish.bay.number > from {
      result is some(bay) and bay.number <= fish.bay.number
    }
  }

  Bay.all.first_where(bay => bay.number > (call?.number else 0) and has_fish_in_hall(lots, bay))
}

// A call returns to "any" as soon as its buyer has no fish in the hall.
pub fn standing_call(lots: [Tuna], call: Bay?) -> Bay? {
  if call is some(bay) and has_fish_in_hall(lots, bay) { call } else { none }
}

fn answers_call(fish: Tuna, call: Bay?) -> Bool {
  fish.status is :waiting and (call is none or call == fish.bay)
}

// Sets the first fish that answers the call down, if there's a mark with room for it.
pub fn bring_out_next(edit lots: [Tuna], call: Bay?) {
  // Only a called buyer's fish comes out, and it passes only other buyers' fish.
  claim every lot, fish in lots {
    if fish.status != (old lots)[lot].status {
      (call is none or call == fish.bay) and every earlier in (old lots)[..lot] {
        if earlier.status is :waiting { call is not none and earlier.bay != fish.bay }
      }
    }
  }

  next = lots.find_where(fish => answers_call(fish, call)) else return
  mark =
    marks.first_where(spot => has_room(lots, Body { ..lots[next].body, middle: spot })) else return
  lots[next].body.middle = mark
  lots[next].status = :on_dock
}

// The last fish has to be well clear, so that a new one doesn't land where the porter is working.
fn has_room(lots: [Tuna], newcomer: Body) -> Bool {
  mark = newcomer.middle
  apron = Rect(dock.floor.left, mark.y - 4.5, mark.x + 14.0, mark.y + 4.5)
  not lots.any(fish => {
    fish.status is :on_dock
      and (apron.has(fish.body.middle)
        or collisions.are_touching(fish.body, newcomer)
        or may_sweep(fish.body, apron))
  })
}

// With its tail swinging and the curbs to turn it, a moving fish could get anywhere in the west
// end.
fn may_sweep(fish: Body, apron: Rect) -> Bool {
  not fish.is_at_rest() and (fish.middle.x <= apron.right or fish.velocity.x < 0.0)
}
