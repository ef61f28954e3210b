// One straight stretch of an outline.
import ./dock { Vector }

pub data Side { from: Vector, to: Vector }

// The side that starts at the corner of this index. The corners have to be in the order that
// `Body.outline` gives.
pub fn Side.new(outline: [Vector], index: Size) -> Side {
  Side { from: outline[index], to: outline[(index + 1) % outline.size] }
}

// The unit vector that points out of the shape.
pub fn Side.outward(self) -> Vector { (@to - @from).perpendicular() / (@to - @from).length() }

// How far a point is outside the line that the side lies on. It's negative if it's inside.
pub fn Side.gap_to(self, point: Vector) -> F64 { (point - @from).dot(@outward()) }

// The corner that's farthest inside that line, or least far outside it.
pub fn Side.deepest(self, corners: [Vector]) -> Vector? {
  outward = @outward()
  corners.min_by(corner => corner.dot(outward))
}

pub fn Side.nearest(self, point: Vector) -> Vector {
  share = (point - @from).dot(@to - @from) / (@to - @from).length_squared()
  @from.mix(@to, share.clamp(0.0, 1.0))
}

pub fn Side.distance_to(self, point: Vector) -> F64 { (@nearest(point) - point).length() }
