// The plan of the dock, seen from above. x runs east and y runs south, in paces. On a terminal of
// 80 by 24, a pace is one column wide and half a row high.
import vectors { Vec2, vec2 }

pub type Vector = Vec2<F64>

pub data Rect { left: F64, top: F64, right: F64, bottom: F64 }

pub fn Rect.new(left: F64, top: F64, right: F64, bottom: F64) -> Rect {
  Rect { left, top, right, bottom }
}

// A point on the edge counts as inside.
pub fn Rect.has(self, point: Vector) -> Bool {
  @left <= point.x <= @right and @top <= point.y <= @bottom
}

pub fn Rect.center(self) -> Vector { vec2((@left + @right) / 2.0, (@top + @bottom) / 2.0) }

pub fn Rect.corners(self) -> [Vector; 4] {
  [vec2(@left, @top), vec2(@right, @top), vec2(@right, @bottom), vec2(@left, @bottom)]
}

pub fn Rect.nearest(self, point: Vector) -> Vector {
  point.max(vec2(@left, @top)).min(vec2(@right, @bottom))
}

// The size of the whole scene, with the water.
pub const width = 80
pub const height = 42

// Where fish slide. It has curbs to the north and west, and open water to the east and south.
pub const floor = Rect(5.0, 6.0, 74.0, 38.0)

// The floor and the rim around it, which is a pace wide. The water starts beyond that.
pub const quay = Rect(floor.left - 1.0, floor.top - 1.0, floor.right + 1.0, floor.bottom + 1.0)

// Each buyer has a bay painted on the floor, and a cart just behind it.
pub table Bay | number: Int | area: Rect                   | cart: Rect {
  one         | 1           | Rect(29.0, 6.0, 37.0, 20.0)  | Rect(29.0, 2.0, 37.0, 6.0)
  two         | 2           | Rect(43.0, 6.0, 51.0, 20.0)  | Rect(43.0, 2.0, 51.0, 6.0)
  three       | 3           | Rect(56.0, 6.0, 72.0, 14.0)  | Rect(60.0, 2.0, 68.0, 6.0)
  four        | 4           | Rect(55.0, 30.0, 71.0, 38.0) | Rect(59.0, 38.0, 67.0, 42.0)
  five        | 5           | Rect(31.0, 30.0, 47.0, 38.0) | Rect(35.0, 38.0, 43.0, 42.0)
}

pub fn is_past_edge(point: Vector) -> Bool { point.x > floor.right or point.y > floor.bottom }

test "every bay is on the floor, and no two overlap" {
  bay = each(Bay.all)
  other = each(Bay.all)
  (a, b) = (bay.area, other.area)
  expect floor.has(vec2(a.left, a.top)) and floor.has(vec2(a.right, a.bottom))
  expect bay == other
    or a.right < b.left
    or b.right < a.left
    or a.bottom < b.top
    or b.bottom < a.top
}
