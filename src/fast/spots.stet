// Positions in 8 bytes. A Spot keeps the low 32 bits of each coordinate, which is enough to tell
// apart the points in an area of 4,000 km, and to restore one of them from any other.
import /src/prediction { Step, point_after }
import /src/survey { Point }

// This is x + y * 2^32, modulo 2^64. So the difference of two Spots is the Spot of the step between
// them, which is called a Stride.
pub type Spot = Int
pub type Stride = Int

pub const origin = Point { x: 0, y: 0 }

pub inline fn spot_of(point: Point) -> Spot { stride_of(point.x, point.y) }

pub inline fn stride_of(x: Int, y: Int) -> Stride { x +% (y <<% 32) }

pub inline fn x_of(stride: Stride) -> i32 { i32.wrap(stride) }

pub inline fn y_of(stride: Stride) -> i32 { i32((stride +% (1 << 31)) >> 32) }

pub inline fn step_of(stride: Stride) -> Step { Step { x: x_of(stride), y: y_of(stride) } }

// Returns the point that has this Spot and is within 2,147 km of `near`, on each axis.
pub inline fn point_near(near: Point, spot: Spot) -> Point {
  claim never panics
  claim spot_of(result) == spot by bits

  stride = spot -% spot_of(near)
  point_after(near, Step { x: x_of(stride), y: y_of(stride) })
}

// Whether both parts of the step between two points are in -reach..reach. `reach` has to be a power
// of two.
pub inline fn is_near(reach: Int, from: Point, to: Point) -> Bool {
  require 0 < reach <= 1 << 61
  claim if reach.is_power_of_two() { result == is_within(reach, from, to) }

  u64.wrap((to.x -% (from.x -% reach)) | (to.y -% (from.y -% reach))) < 2 * reach
}

pub spec fn is_within(reach: Int, from: Point, to: Point) -> Bool {
  -reach <= to.x -% from.x < reach and -reach <= to.y -% from.y < reach
}

// Cutting a point to 32 bits loses nothing, so long as it's restored from one within 2,147 km.
pub proof fn spot_is_restored(near: Point, point: Point) {
  require is_within(1 << 31, near, point)
  claim point_near(near, spot_of(point)) == point
}

pub proof fn stride_has_parts(stride: Stride) {
  claim stride_of(x_of(stride), y_of(stride)) == stride
}

pub proof fn stride_is_restored(x: Int, y: Int) {
  require -(1 << 31) <= x < 1 << 31, -(1 << 31) <= y < 1 << 31
  claim x_of(stride_of(x, y)) == x and y_of(stride_of(x, y)) == y
}

test "a point is restored from its spot and any point near it" (near: Point, x: i32, y: i32) {
  point = point_after(near, Step { x, y })
  expect point_near(near, spot_of(point)) == point
}

test "the ends of a reach" {
  (x, y) = (each(-9, -8, 0, 7, 8, Int.min_value()), each(-9, -8, 7, 8, Int.max_value()))
  expect is_near(8, origin, Point { x, y }) == (-8 <= x < 8 and -8 <= y < 8)
}
