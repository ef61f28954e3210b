// Paints the dock, the fish and the porter.
import vectors { vec2 }
import ./auction
import ./body { Body }
import ./dock { Bay, Rect, Vector, floor, quay }
import ./glaze { Coats, Glaze }
import ./news { Event }
import ./picture { Ink, Picture }
import ./porter { Porter }
import ./shift { Push, Shift }
import ./timetable { Truck }
import ./tuna { Tuna }

const whole_scene = Rect(0.0, 0.0, F64(dock.width), F64(dock.height))

const ripple_beats = 14

// A cart's sign stands out with this many seconds left.
const urgent_seconds = 30

// In a smaller picture, an eye would take up the whole head.
const min_scale_for_eyes = 1.3

// Where the eye is on the spine, as a fraction of the fish's length.
const eye_along = 0.33

table bay_ink(bay: Bay) -> Ink {
  :one   => :bay_1
  :two   => :bay_2
  :three => :bay_3
  :four  => :bay_4
  :five  => :bay_5
}

table floor_ink(coats: Coats) -> Ink {
  0 => :concrete
  1 => :glaze_1
  2 => :glaze_2
  3 => :glaze_3
  4 => :glaze_4
  5 => :glaze_5
  6 => :glaze_6
  7 => :glaze_7
  8 => :glaze_8
}

pub fn paint(edit canvas: Picture, morning: Shift, player: Porter) {
  // The waves move with the clock.
  seconds = morning.next_due().map(bay => morning.truck(bay).seconds_left()) else 0
  canvas.shade(whole_scene, point => ground_ink(point, morning.glaze, seconds))
  for bay in morning.open_bays() {
    paint_bay(edit canvas, bay)
    paint_cart(edit canvas, bay, morning.account(bay).delivered)
    paint_sign(edit canvas, bay, morning.truck(bay))
  }

  push = player.line_up(morning.lots)
  if push is some(planned) {
    paint_guide(edit canvas, morning.lots[planned.lot].body, planned)
  }

  for fish in morning.lots {
    if fish.status is :on_dock { paint_fish(edit canvas, fish) }
  }

  paint_porter(edit canvas, player.position, push?.point)
}

// A ring that spreads from where something has just happened to a fish.
pub fn paint_ripple(edit canvas: Picture, event: Event) {
  if event.age >= ripple_beats { return }
  (ink, place) = match event.kind {
    :delivered(fish) => (bay_ink(fish.bay), fish.body.middle)
    :bruised(fish) => (Ink.bruise, fish.body.middle)
    :sunk(fish) => (Ink.splash, fish.body.middle)
    :gaff(_) | :truck_left(_, _) => return
  }

  radius = 2.0 + F64(event.age) * 0.4
  canvas.shade(square_around(place, radius), point => {
    if radius - 0.8 < (point - place).length() < radius { ink } else { none }
  })
}

fn square_around(center: Vector, radius: F64) -> Rect {
  Rect(center.x - radius, center.y - radius, center.x + radius, center.y + radius)
}

fn ground_ink(point: Vector, ice: Glaze, seconds: Int) -> Ink {
  (x, y) = (point.x.to_int_clamped(), point.y.to_int_clamped())
  if floor.has(point) { return floor_ink(ice.coats_at(point)) }
  if point.x > quay.right or point.y > quay.bottom {
    return if (x + y * y * 3 + seconds) % 13 < 2 { :wave } else { :water }
  }

  if point.x < quay.left {
    return if auction.marks.any(mark => (mark.y - point.y).abs() < 3.0) { :door } else { :street }
  }

  if point.y < quay.top { return :street }
  if dock.is_past_edge(point) {
    return if (x + y) % 4 < 2 { :stripe } else { :street }
  }

  :timber
}

// The line is painted just outside the bay, so a fish that covers any of it isn't in.
fn paint_bay(edit canvas: Picture, bay: Bay) {
  Rect { left, top, right, bottom } = bay.area
  line = 1.0 / canvas.scale
  canvas.shade(Rect(left - line, top - line, right + line, bottom + line), point => {
    if floor.has(point) and not bay.area.has(point) { bay_ink(bay) } else { none }
  })
}

// A cart is as many paces wide as its buyer has fish, so it fills from one side to the other.
fn paint_cart(edit canvas: Picture, bay: Bay, load: Size) {
  canvas.fill(bay.cart, bay_ink(bay))
  canvas.fill(Rect { ..bay.cart, right: bay.cart.left + F64(load) }, :load)
  for x in [bay.cart.left - 1.0, bay.cart.right] {
    canvas.fill(Rect(x, bay.cart.top + 1.0, x + 1.0, bay.cart.bottom - 1.0), :wheel)
  }
}

fn paint_sign(edit canvas: Picture, bay: Bay, truck: Truck) {
  is_urgent = truck.seconds_left() <= urgent_seconds
  sign = if is_urgent {
    "! No.{bay.number} {truck.clock()} !"
  } else {
    "No.{bay.number} {truck.clock().pad_start(5)}"
  }

  canvas.label(bay.cart.center(), sign, bay_ink(bay), is_urgent)
}

// Gives `ink_at` each place on the fish, in the terms of `Body.place_over`.
fn paint_shape(edit canvas: Picture, shape: Body, ink_at: fn(Vector) -> Ink) {
  canvas.shade(square_around(shape.middle, shape.length() * 0.6), point => {
    shape.place_over(point).map(place => ink_at(place))
  })
}

// Shows the line of a push, and where it would end on dry concrete. Allowing for the glaze is the
// player's job.
fn paint_guide(edit canvas: Picture, fish: Body, push: Push) {
  for paces in 0..dock.width by 3 {
    point = fish.middle + push.direction * F64(paces)
    if floor.has(point) { canvas.dot(point, :sight) }
  }

  pushed = fish.after_push(push.point, push.direction, push.speed)
  paint_shape(edit canvas, pushed.coasted(glaze.dry_friction), _ => :ghost)
}

fn paint_fish(edit canvas: Picture, fish: Tuna) {
  paint_shape(edit canvas, fish.body, place => skin_ink(fish, place))
  if canvas.scale >= min_scale_for_eyes { canvas.dot(fish.body.spine(eye_along), :eye) }
  canvas.label(fish.body.middle, "{fish.bay.number}", bay_ink(fish.bay))
}

// The tail has the color of the fish's bay.
fn skin_ink(fish: Tuna, place: Vector) -> Ink {
  if body.is_on_tail_fin(place) { return bay_ink(fish.bay) }
  if place.y > 0.0 { :belly } else if fish.is_bruised { :bruise } else { :back }
}

// With no fish in reach, the pole is carried on the shoulder.
fn paint_porter(edit canvas: Picture, position: Vector, pole_tip: Vector?) {
  canvas.line(position, pole_tip else (position + vec2(3.0, -3.0)), :pole)
  canvas.fill(square_around(position, 1.0), :porter)
  canvas.fill(Rect(position.x - 1.0, position.y - 2.0, position.x + 1.0, position.y - 1.0), :face)
  canvas.fill(Rect(position.x - 1.0, position.y - 3.0, position.x + 1.0, position.y - 2.0), :cap)
}
