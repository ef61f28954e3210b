// Tells whether any of a fish is in a curb, a cart or another fish. It goes by the shape that's
// drawn, and shares nothing with the code that bounces fish.
import vectors { vec2 }
import ./body { Body }
import ./dock { Bay, Rect, Vector }

const samples_per_side = 80

// These end where the water starts.
pub const curbs = [Rect(0.0, 0.0, 75.0, 6.0), Rect(0.0, 0.0, 5.0, 39.0)]

pub fn is_clear_of_solids(fish: Body, open_bays: [Bay] = Bay.all) -> Bool {
  not curbs.any(curb => overlaps(fish, curb)) and not open_bays.any(bay => overlaps(fish, bay.cart))
}

fn overlaps(fish: Body, solid: Rect) -> Bool {
  Rect { left, top, right, bottom } = solid
  nearest = fish.middle.max(vec2(left, top)).min(vec2(right, bottom))
  if (nearest - fish.middle).length() > 6.0 { return false }  // No fish reaches that far.
  if fish.outline().any(corner => solid.has(corner)) { return true }

  corners = [vec2(left, top), vec2(right, top), vec2(right, bottom), vec2(left, bottom)]
  for side, start in corners {
    for sample in 0..samples_per_side {
      point = start.mix(corners[(side + 1) % 4], F64(sample) / F64(samples_per_side))
      if fish.place_over(point) is not none { return true }
    }
  }

  false
}

// The least room between a corner of one fish and the skin of the other. It's negative if that
// corner is inside.
pub fn gap_between(a: Body, b: Body) -> F64 {
  gaps = a.outline().map(corner => gap_to(b, corner)) + b.outline().map(corner => gap_to(a, corner))
  gaps.min() else panic("a fish has corners")
}

fn gap_to(fish: Body, point: Vector) -> F64 {
  outline = fish.outline()
  var least = F64.infinity()
  for index, from in outline {
    stretch = outline[(index + 1) % outline.size] - from
    share = ((point - from).dot(stretch) / stretch.length_squared()).clamp(0.0, 1.0)
    least = min(least, (from + stretch * share - point).length())
  }

  if fish.place_over(point) is none { least } else { -least }
}
