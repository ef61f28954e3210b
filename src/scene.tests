import colors
import random
import vectors { Vec3, vec3 }
import extra/tui
import ./collisions
import ./players

fn opening() -> Shift {
  var morning = Shift.new(1)
  for _ in 0..3 { morning.step() }
  morning
}

// The scene in glyphs, at one column to a pace.
fn drawn(morning: Shift, player: Porter = Porter.new()) -> Text {
  var canvas = Picture.new(80, 21, :street)
  paint(edit canvas, morning, player)
  canvas.to_frame(false).text()
}

fn glyph_at(screen: Str, x: Int, y: Int) -> Char { screen.lines()[y / 2].char_list()[x] }

test "every cart and every fish on the dock shows its number" {
  morning = opening()
  screen = drawn(morning)
  expect Bay.all.all(bay => screen.contains("No.{bay.number}"))
  for lot, y in [13, 22, 31] {
    expect "{glyph_at(screen, 16, y)}" == "{morning.lots[lot].bay.number}"
  }
}

test "the porter holds the pole to the nearest fish" {
  screen = drawn(opening())
  expect glyph_at(screen, 8, 22) == '@' and glyph_at(screen, 13, 22) == 'x'
}

test "a fish's trail can be seen" {
  // The porter stands back, so that the guide doesn't cover the trail.
  var morning = opening(), player = Porter.new()
  for direction in [porter.Direction.west, :north, :west, :south, :west] { player.steer(direction) }
  expect glyph_at(drawn(morning, player), 23, 22) != '.'
  morning.push(shift.Push {
    lot: 1,
    point: vec2(16.0, 22.0),
    direction: vec2(1.0, 0.0),
    speed: 27.0,
  })

  for _ in 0..300 { morning.step() }
  expect glyph_at(drawn(morning, player), 23, 22) == '.'
}

test "on dry concrete, the fish stops on its ghost" {
  var morning = opening(), player = Porter.new()
  player.strength = each(5..=9)
  before = drawn(morning, player)
  morning.push(player.line_up(morning.lots) else panic("the porter starts at a fish"))
  for _ in 0..300 { morning.step() }

  x = morning.lots[1].body.middle.x.to_int_clamped()
  expect [x - 2, x, x + 2].all(column => glyph_at(before, column, 22) == '░')
  expect [x - 6, x + 6].all(column => glyph_at(before, column, 22) != '░')
}

// A pixel as the terminal gets it, and the place on the dock that's at its center.
data Pixel { center: Vector, color: tui.Color }

fn Pixel.shows(self, ink: Ink) -> Bool { @color == :numbered(ink.color) }

// The smallest picture, one at twice its size, and two whose pixels don't line up with the paces.
fn each_canvas() -> Picture {
  (columns, rows) = each((80, 21), (160, 42), (100, 30), (237, 58))
  Picture.new(columns, rows, :street)
}

fn pixels_of(canvas: Picture) -> List<Pixel> {
  var pixels = List<Pixel>()
  for row, runs in canvas.to_frame(true).runs() {
    for column, style in runs.flat_map(run => List.filled(run.text.char_count(), run.style)) {
      for half, color in [style.color, style.background] {
        center = (vec2(F64(column), F64(row * 2 + half)) + 0.5) / canvas.scale
        pixels.push(Pixel { center, color })
      }
    }
  }

  pixels
}

test "each cart is behind its own bay, and shows that bay's number and its truck's time" {
  index = each(0..5)
  bay = Bay.all[index]
  expect bay.number == index + 1 and bay.cart.center().x == bay.area.center().x
  expect bay.cart.bottom == bay.area.top or bay.cart.top == bay.area.bottom

  screen = drawn(opening())
  (x, y) = (bay.cart.left.to_int_clamped(), bay.cart.center().y.to_int_clamped())
  shown = List.filled_by(10, column => "{glyph_at(screen, x - 1 + column, y)}").join("")
  turn = players.order_due(1).find(bay.number) else panic("every buyer has a truck")
  expect shown == "No.{bay.number} " + [" 4:00", " 6:00", " 8:00", "10:00", "12:00"][turn]
}

fn sign_of(morning: Shift, bay: Bay, take canvas: Picture, has_color: Bool) -> tui.Run {
  paint(edit canvas, morning, Porter.new())
  runs = canvas.to_frame(has_color).runs().flat_map(row => copy row)
  runs.first_where(run => run.text.contains("No.{bay.number}")) else panic("the cart has no sign")
}

test "a cart's time stands out for its last thirty seconds, with color or without" {
  (canvas, has_color) = (each_canvas(), each(false, true))
  var morning = Shift.new(1)
  due = morning.next_due() else panic("no truck has left")
  for _ in 0..20_999 { morning.step() }
  calm = Bay.all.map(bay => sign_of(morning, bay, canvas, has_color))
  expect calm[Int(due)].text == "No.{due.number}  0:31"

  for (steps, time) in [(1, "0:30"), (2999, "0:01")] {
    for _ in 0..steps { morning.step() }
    signs = Bay.all.map(bay => sign_of(morning, bay, canvas, has_color))
    urgent =
      signs.filter(sign => sign.text.contains("!") or calm.all(other => other.style != sign.style))
    expect urgent.map(sign => sign.text) == ["! No.{due.number} {time} !"]
    expect calm.all(other => other.style != urgent[0].style)
    if has_color {
      expect Bay.all.all(bay => stands_out(urgent[0].style.background, from: bay_ink(bay)))
    }
  }
}

// The centers of the pixel that's at `point` and of its eight neighbors.
fn centers_around(point: Vector, scale: F64) -> List<Vector> {
  corner = (point * scale).map(pixels => pixels.floor())
  [-0.5, 0.5, 1.5].flat_map(x => [-0.5, 0.5, 1.5].map(y => (corner + vec2(x, y)) / scale))
}

test "a bay's line is on just the pixels of the floor that border the area that's judged" {
  var canvas = each_canvas()
  paint(edit canvas, Shift.new(1), Porter.new())
  on_floor = pixels_of(canvas).filter(pixel => floor.has(pixel.center))
  for index, ink in [Ink.bay_1, :bay_2, :bay_3, :bay_4, :bay_5] {
    (area, cart) = (Bay.all[index].area, Bay.all[index].cart)
    for pixel in on_floor {
      is_near = centers_around(pixel.center, canvas.scale).any(center => area.has(center))

      // A center that's exactly on the cart's edge is both on the floor and in the cart.
      expect pixel.shows(ink)
        == ((is_near and not area.has(pixel.center)) or cart.has(pixel.center))
    }
  }
}

test "the concrete ends at the curbs and the edge, and no water is drawn where a fish is safe" {
  var canvas = each_canvas()
  paint(edit canvas, Shift.new(1), Porter.new())
  surroundings = [Ink.street, :water, :wave, :timber, :stripe, :wheel]
  for pixel in pixels_of(canvas) {
    if 5.0 <= pixel.center.x <= 74.0 and 6.0 <= pixel.center.y <= 38.0 {
      expect not surroundings.any(ink => pixel.shows(ink))
    } else {
      expect not pixel.shows(:concrete)
    }
  }
}

// The striped rim is only paint, except where it caps the end of a curb. The south carts run off
// the picture.
fn looks_solid(point: Vector, ice: Glaze, open_bays: [Bay]) -> Bool {
  is_behind_a_curb = point.x <= floor.left or point.y <= floor.top
  open_bays.any(bay => bay.cart.has(vec2(point.x, min(point.y, whole_scene.bottom))))
    or (is_behind_a_curb and ground_ink(point, ice, 0) is not :water | :wave)
}

fn points_on_skin(fish: Body) -> List<Vector> {
  outline = fish.outline()
  List.filled_by(outline.size * 100, index => {
    side = index / 100
    outline[side].mix(outline[(side + 1) % outline.size], F64(index % 100) / 100.0)
  })
}

test "wherever a fish lies, it's only knocked by what's drawn there" (
  kilos: body.Kilos,
  seed: u64,
) {
  var rng = random.new(seed)
  open_bays = each(copy Bay.all[..], Bay.all.filter(_ => rng.chance(0.5)))
  (ice, heading) = (Glaze.new(), F64(rng.below(360)).to_radians())
  for x in 5..74 by 2 {
    for y in 7..38 by 2 {
      fish = Body { kilos, middle: vec2(F64(x) + rng.float(), F64(y) + rng.float()), heading }
      var bounced = copy fish
      collisions.bounce_off_solids(edit bounced, open_bays)

      // A lighter graze could fall between two of the points.
      if (bounced.middle - fish.middle).length() > 0.05 {
        expect points_on_skin(fish).any(point => looks_solid(point, ice, open_bays))
      }
    }
  }
}

const inks_by_coats = [
  Ink.concrete,
  :glaze_1,
  :glaze_2,
  :glaze_3,
  :glaze_4,
  :glaze_5,
  :glaze_6,
  :glaze_7,
  :glaze_8,
]

test "no two thicknesses of glaze, and no two bays, look alike with color or without" {
  inks = inks_by_coats + Bay.all.map(bay => bay_ink(bay))
  expect Set.of(inks.map(ink => ink.color)).size == 14
  expect Set.of(inks.map(ink => "{ink.glyph}")).size == 14
}

test "after a morning's work, the floor shows each thickness of glaze where it lies" {
  set_time_limit(120s)
  var game = players.started(1), canvas = Picture.new(160, 42, :street), seen = Set<Int>()
  players.play_carefully(edit game)

  // This porter stands at the west end, out of the way.
  paint(edit canvas, game.shift, Porter.new())
  for pixel in pixels_of(canvas) {
    if floor.has(pixel.center) and pixel.center.x > 12.0 {
      coats = game.shift.glaze.coats_at(pixel.center)
      expect pixel.shows(inks_by_coats[coats])
      seen.add(coats)
    }
  }

  expect seen.size == 9
}

test "a fish is drawn out to the outline that's judged, and no farther" (
  kilos: body.Kilos,
  turn: u8,
) {
  fish = Tuna { bay: :one, body: Body { kilos, middle: vec2(30.3, 20.6), heading: F64(turn) } }
  var canvas = Picture.new(240, 63, :street)
  paint_fish(edit canvas, fish)
  painted = pixels_of(canvas).filter(pixel => not pixel.shows(:street)).map(pixel => pixel.center)
  for direction in porter.Direction.all {
    shortfall = reach(fish.body.outline(), direction.pace) - reach(painted, direction.pace)

    // A tip of the tail is too thin to cover the centers of its last two pixels.
    expect -1e-9 <= shortfall < 2.0 / canvas.scale
  }
}

fn reach(points: [Vector], direction: Vector) -> F64 {
  points.map(point => point.dot(direction)).max() else panic("there are no points")
}

test "a fish has the color of its own bay, and looks bruised only if it is" {
  shape = Body { kilos: 80, middle: vec2(30.0, 20.0) }
  fish = Tuna { bay: each(Bay.all), body: shape, is_bruised: each(false, true) }
  var canvas = Picture.new(80, 21, :street)
  paint_fish(edit canvas, fish)
  pixels = pixels_of(canvas)
  expect Bay.all.filter(bay => pixels.any(pixel => pixel.shows(bay_ink(bay)))) == [fish.bay]
  expect pixels.any(pixel => pixel.shows(:bruise)) == fish.is_bruised
}

// One of the terminal's cube of colors or its grays, in Oklab, where distance is how different two
// colors look. Black and white are 1 apart.
fn look_of(color: tui.Color) -> Vec3<F64> {
  :numbered(number) = color else panic("the picture only has numbered colors")
  levels: [u8; 6] = [0, 95, 135, 175, 215, 255]
  rgb = if number >= 232 {
    gray = 8 + 10 * (number - 232)
    colors.rgb(gray, gray, gray)
  } else {
    cube = number - 16
    colors.rgb(levels[cube / 36], levels[cube / 6 % 6], levels[cube % 6])
  }

  (lightness, a, b) = rgb.to_oklab()
  vec3(lightness, a, b)
}

fn stands_out(color: tui.Color, from: Ink) -> Bool {
  (look_of(color) - look_of(:numbered(from.color))).length() > 0.2
}

test "all of a fish stands out from concrete, from each thickness of glaze and from the gray shape" {
  shape = Body { kilos: 160, middle: vec2(30.0, 20.0) }
  var canvas = Picture.new(160, 42, :street)
  paint_fish(edit canvas, Tuna { bay: each(Bay.all), body: shape, is_bruised: each(false, true) })
  on_fish = pixels_of(canvas).filter(pixel => shape.place_over(pixel.center) is not none)
  expect on_fish.size > 80
  for ground in inks_by_coats[..] + [Ink.ghost] {
    for pixel in on_fish { expect stands_out(pixel.color, from: ground) }
  }
}

test "a bruise stands out from the rest of the fish, with color or without" {
  skin = each(Ink.back, Ink.belly)
  expect stands_out(:numbered(Ink.bruise.color), from: skin) and Ink.bruise.glyph != skin.glyph
}

test "without color, no part of a fish is hidden by what it lies on" (turn: u8, bay: Bay) {
  shape = Body { kilos: 160, middle: vec2(30.3, 20.6), heading: F64(turn) }
  for is_bruised in [false, true] {
    screens = (inks_by_coats[..] + [Ink.ghost, :sight]).map(ground => {
      var canvas = Picture.new(80, 21, ground)
      paint_fish(edit canvas, Tuna { bay, body: shape, is_bruised })
      screen = canvas.to_frame(false).text().replace(ground.glyph, " ")
      screen.trim_end().lines().map(line => "{line.trim_end()}")
    })

    expect screens.all(screen => screen == screens[0])
  }
}

test "a cart holds one fish for each of its buyer's deliveries" {
  morning = players.mixed_morning().shift
  var canvas = Picture.new(80, 21, :street)
  paint(edit canvas, morning, Porter.new())
  loaded = pixels_of(canvas).filter(pixel => pixel.shows(:load))
  for bay in Bay.all {
    // The cart's number hides its lower half.
    strip = Rect { ..bay.cart, top: bay.cart.top + 1.0, bottom: bay.cart.top + 2.0 }
    expect loaded.count(pixel => strip.has(pixel.center))
      == morning.lots.count(fish => fish.bay == bay and fish.status is :delivered)
  }
}

test "a cart and its bay's lines go with the truck, and leave the curb or open water" {
  var morning = Shift.new(1)
  for gone in 1..=5 {
    while morning.open_bays().size > 5 - gone { morning.step() }
    var canvas = Picture.new(80, 21, :street)
    paint(edit canvas, morning, Porter.new())
    pixels = pixels_of(canvas)
    for bay in Bay.all {
      has_left = morning.truck(bay).has_left
      expect pixels.any(pixel => pixel.shows(bay_ink(bay))) != has_left
      with_wheels = Rect { ..bay.cart, left: bay.cart.left - 1.0, right: bay.cart.right + 1.0 }
      is_bare = pixels.filter(pixel => with_wheels.has(pixel.center)).all(pixel => {
        match pixel.center.y.to_int_clamped() {
          0..=4 => pixel.shows(:street)
          5 => pixel.shows(:timber)
          38 => pixel.shows(:stripe) or pixel.shows(:street)
          else => pixel.shows(:water) or pixel.shows(:wave)
        }
      })

      expect is_bare == has_left
    }
  }
}
