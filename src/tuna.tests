import vectors { vec2 }

// A fish at rest on the dock, for the tests of any module.
pub fn lying(bay: Bay, x: F64, y: F64, heading: F64 = 0.0, kilos: body.Kilos = 160) -> Tuna {
  Tuna { bay, body: Body { kilos, middle: vec2(x, y), heading }, status: :on_dock }
}

// This fish is 10 paces long and 4 wide. Bay 3 runs from (56, 6) to (72, 14).
fn at(x: F64, y: F64) -> Body { Body { kilos: 200, middle: vec2(x, y) } }

fn verdict(bay: Bay, placed: Body) -> Status {
  var fish = Tuna { bay, body: placed, status: :on_dock }
  fish.settle()
  fish.status
}

test "a fish at rest is delivered only in the bay with its number" {
  bay = each(Bay.all)
  expect verdict(bay, at(64.0, 10.0)) == if bay.number == 3 { :delivered } else { :on_dock }
}

test "a fish that's still sliding or spinning in its bay isn't delivered" {
  expect verdict(:three, Body { ..at(64.0, 10.0), velocity: vec2(0.01, 0.0) }) == :on_dock
  expect verdict(:three, Body { ..at(64.0, 10.0), velocity: vec2(0.0, -0.01) }) == :on_dock
  expect verdict(:three, Body { ..at(64.0, 10.0), spin: 0.01 }) == :on_dock
}

test "a tail on the line is in, and one over it is out" {
  expect verdict(:three, at(61.0, 10.0)) == :delivered
  expect verdict(:three, at(60.99, 10.0)) == :on_dock
}

test "a fish may overhang the water until its middle passes the edge" {
  expect verdict(:three, at(74.0, 20.0)) == :on_dock
  expect verdict(:three, at(74.1, 20.0)) == :sunk
  expect verdict(:three, at(20.0, 38.0)) == :on_dock
  expect verdict(:three, at(20.0, 38.1)) == :sunk
}

test "only a hard knock bruises, and the bruise stays" {
  var fish = Tuna { bay: :one, body: at(20.0, 20.0) }
  fish.take_knock(10.0)
  expect not fish.is_bruised
  fish.take_knock(10.1)
  fish.take_knock(0.0)
  expect fish.is_bruised
}
