// What a rigid motion leaves as it was.
part of geometry

pub proof fn a_rotation_permutes_the_axes(motion: Motion) {
  require motion.is_rigid()
  claim motion.x / 2 != motion.y / 2 and motion.x / 2 + motion.y / 2 + motion.z / 2 == 3
}

pub proof fn a_motion_turns_offsets(motion: Motion, a: Point, b: Point) {
  require motion.is_isometry()
  claim motion.apply(a).minus(motion.apply(b)) == motion.turn(a.minus(b))
  claim motion.turn(a.minus(b)).steps() == a.minus(b).steps()
  claim (motion.apply(a) == motion.apply(b)) == (a == b)
}

pub proof fn a_motion_turns_steps(motion: Motion, point: Point, direction: Int) {
  require motion.is_isometry(), 0 <= direction < 6

  spec source = motion.source(direction)
  claim 0 <= source < 6
  claim motion.apply(point.plus(step(source))) == motion.apply(point).plus(step(direction))
  claim motion.apply(point).along(direction) == point.along(source) + motion.shift.along(direction)

  prove motion.turn(step(source)) == step(direction)
}

// A sum over a shape is the same after a motion, if each cube's term is.
pub proof fn a_motion_keeps_sums(
  motion: Motion,
  from: [Point],
  to: [Point],
  before: fn(Point) -> Int,
  after: fn(Point) -> Int,
) {
  require motion.matches(from, to),
    every point in from { after(motion.apply(point)) == before(point) }
  claim to.size == from.size and to.sum(after) == from.sum(before)
}

pub proof fn a_motion_matches_cubes(motion: Motion, from: [Point], to: [Point]) {
  require motion.matches(from, to)
  claim to.size == from.size
  claim every point in from { to.has(motion.apply(point)) }
  claim every moved in to {
    any point in from { motion.apply(point) == moved }
  }
}

// An earlier cube that this one touches.
pub spec fn support_of(points: [Point], cube: Int) -> Int {
  opaque

  require touches_earlier(points, cube)
  claim 0 <= result < cube and points[cube].touches(points[result])

  points[..cube].find_where(point => points[cube].touches(point)) else 0
}

pub spec fn Motion.inverse(self) -> Motion {
  opaque

  turning = Motion { x: @target(0), y: @target(2), z: @target(4), shift: zero() }
  Motion { ..turning, shift: zero().minus(turning.turn(@shift)) }
}

// Where the direction up an axis is taken to.
spec fn Motion.target(self, up: Int) -> Int {
  if @x / 2 == up / 2 { @x % 2 } else if @y / 2 == up / 2 { 2 + @y % 2 } else { 4 + @z % 2 }
}

proof fn the_inverse_takes_a_point_back(motion: Motion, point: Point) {
  require motion.is_rigid()
  claim motion.inverse().is_rigid() and motion.inverse().apply(motion.apply(point)) == point
}

pub proof fn a_motion_can_be_undone(motion: Motion, from: [Point], to: [Point]) {
  require motion.takes(from, to)
  claim motion.inverse().takes(to, from)

  (back, moved) = (motion.inverse(), from.map(point => motion.apply(point)))
  the_inverse_takes_a_point_back(motion, zero())
  prove every point in from { back.apply(motion.apply(point)) == point }
}

pub proof fn turning_keeps_a_polycube(motion: Motion, points: [Point]) {
  require motion.is_isometry(), is_polycube(points)

  spec moved = points.map(point => motion.apply(point))
  claim is_polycube(moved)

  prove every a in 0..points.size {
    every b in 0..a {
      (moved[a] == moved[b]) == (points[a] == points[b])
        and moved[a].touches(moved[b]) == points[a].touches(points[b])
    }
  } by {
    a_motion_turns_offsets(motion, points[a], points[b])
  }
}
