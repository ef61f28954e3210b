// When each buyer's truck is due out.
import random
import ./steps { steps_per_second }

// A truck's clock stops when it leaves, so `steps_left` then says how early it was.
pub data Truck { steps_left: Size, has_left: Bool = false }

pub fn Truck.seconds_left(self) -> Int { @steps_left.ceil_div(steps_per_second) }

pub fn Truck.clock(self) -> Text {
  seconds = @seconds_left()
  "{seconds / 60}:{(seconds % 60).zero_pad(2)}"
}

fn due_after(minutes: Size) -> Truck { Truck { steps_left: minutes * 60 * steps_per_second } }

// Returns the trucks in the order of their bays.
pub fn draw(seed: u64) -> [Truck; 5] {
  // The auction has the same seed, and this stream is independent of the one that it uses.
  var rng = random.stream(seed, 1)
  var trucks = [due_after(4), due_after(6), due_after(8), due_after(10), due_after(12)]
  rng.shuffle(edit trucks)
  trucks
}

test "the trucks are due out after 4, 6, 8, 10 and 12 minutes" (seed: u64) {
  expect draw(seed).map(truck => truck.seconds_left()).sorted() == [240, 360, 480, 600, 720]
}

test "one morning after another, the buyers come in every order" {
  orders = List.filled_by(2000, seed => draw(u64(seed)).map(truck => truck.steps_left))
  expect Set.of(orders).size == 120
}
