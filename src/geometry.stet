// Shapes in unbounded space, as the claims speak of them. None of this is compiled.
part proofs/geometry

// A shape can be given by the face that each cube is on, which is 6 * cube + direction for some
// earlier cube. The first cube is on none, so its entry means nothing.
pub spec fn is_attached(faces: [Int], cubes: Int) -> Bool {
  1 <= cubes <= faces.size and every cube in 1..cubes { 0 <= faces[cube] < 6 * cube }
}

pub spec data Point { x: Int, y: Int, z: Int }

pub spec fn zero() -> Point { Point { x: 0, y: 0, z: 0 } }

pub spec fn Point.plus(self, other: Point) -> Point {
  Point { x: @x + other.x, y: @y + other.y, z: @z + other.z }
}

pub spec fn Point.minus(self, other: Point) -> Point {
  Point { x: @x - other.x, y: @y - other.y, z: @z - other.z }
}

// How far it lies in a direction. Direction 2 * axis leads up that axis, and the next leads down.
pub spec fn Point.along(self, direction: Int) -> Int {
  match direction {
    0 => @x
    1 => -@x
    2 => @y
    3 => -@y
    4 => @z
    else => -@z
  }
}

// How many steps it is from zero.
pub spec fn Point.steps(self) -> Int { max(@x, -@x) + max(@y, -@y) + max(@z, -@z) }

pub spec fn Point.is_within(self, limit: Int) -> Bool {
  -limit <= @x <= limit and -limit <= @y <= limit and -limit <= @z <= limit
}

pub spec fn step(direction: Int) -> Point {
  Point {
    x: Int(direction == 0) - Int(direction == 1),
    y: Int(direction == 2) - Int(direction == 3),
    z: Int(direction == 4) - Int(direction == 5),
  }
}

pub spec fn Point.touches(self, other: Point) -> Bool { @minus(other).steps() == 1 }

pub spec fn are_distinct(points: [Point]) -> Bool {
  every later in 0..points.size {
    every earlier in 0..later { points[earlier] != points[later] }
  }
}

// A polycube's cubes can be listed so that each after the first touches an earlier one.
pub spec fn is_polycube(points: [Point]) -> Bool {
  are_distinct(points) and every cube in 1..points.size { touches_earlier(points, cube) }
}

pub spec fn touches_earlier(points: [Point], cube: Int) -> Bool {
  cube < points.size and any earlier in 0..cube { points[cube].touches(points[earlier]) }
}

// Where a cube is, if the first is at zero.
pub spec fn place_of(faces: [Int], cube: Int) -> Point {
  decreases cube
  claim result.is_within(max(cube, 0))

  if not (1 <= cube < faces.size and 0 <= faces[cube] < 6 * cube) { return zero() }
  place_of(faces, faces[cube] / 6).plus(step(faces[cube] % 6))
}

pub spec fn shape_of(faces: [Int], cubes: Int) -> [Point] {
  opaque

  claim result.size == max(cubes, 0)
    and every cube in 0..cubes { result[cube] == place_of(faces, cube) }

  range_list(0, cubes).map(cube => place_of(faces, cube))
}

// Whether those are the shape's least and greatest coordinates along an axis.
pub spec fn spans(points: [Point], axis: Int, low: Int, high: Int) -> Bool {
  opaque

  (every point in points { low <= point.along(2 * axis) <= high })
    and (any point in points { point.along(2 * axis) == low })
    and (any point in points { point.along(2 * axis) == high })
}

// Takes three directions to x, y and z, and then adds a shift.
pub spec data Motion { x: Int, y: Int, z: Int, shift: Point }

// Whether the directions are along three axes. That allows 24 rotations and 24 reflections.
pub spec fn Motion.is_isometry(self) -> Bool {
  0 <= @x < 6 and 0 <= @y < 6 and 0 <= @z < 6 and @x / 2 != @y / 2 and @x / 2 + @y / 2 + @z / 2 == 3
}

// Whether the directions make a right-handed frame. That allows 24 rotations, and no reflection.
pub spec fn Motion.is_rigid(self) -> Bool {
  claim if result { @is_isometry() }

  (a, b) = (step(@x), step(@y))
  cross = Point { x: a.y * b.z - a.z * b.y, y: a.z * b.x - a.x * b.z, z: a.x * b.y - a.y * b.x }
  0 <= @x < 6 and 0 <= @y < 6 and 0 <= @z < 6 and cross == step(@z)
}

pub spec fn Motion.turn(self, point: Point) -> Point {
  Point { x: point.along(@x), y: point.along(@y), z: point.along(@z) }
}

pub spec fn Motion.apply(self, point: Point) -> Point {
  opaque

  @turn(point).plus(@shift)
}

// The direction that's taken to this one.
pub spec fn Motion.source(self, direction: Int) -> Int {
  up = if direction < 2 { @x } else if direction < 4 { @y } else { @z }
  if direction % 2 == 0 { up } else { up + 1 - 2 * (up % 2) }
}

// Whether it takes one shape onto the other, whatever order their cubes are listed in.
pub spec fn Motion.takes(self, from: [Point], to: [Point]) -> Bool {
  @is_rigid() and is_permutation(to, from.map(point => @apply(point)))
}

// The same, but it may be a reflection.
pub spec fn Motion.matches(self, from: [Point], to: [Point]) -> Bool {
  @is_isometry() and is_permutation(to, from.map(point => @apply(point)))
}

// Whether it takes the shape onto itself by some rotation other than none at all, or with `mirror`
// by a reflection.
pub spec fn Motion.is_symmetry(self, points: [Point], mirror: Bool) -> Bool {
  @matches(points, points) and (mirror or @is_rigid()) and (@x != 0 or @y != 2 or @z != 4)
}

pub spec fn has_symmetry(points: [Point], mirror: Bool) -> Bool {
  any motion: Motion { motion.is_symmetry(points, mirror) }
}
