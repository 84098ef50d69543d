// What a rigid motion leaves as it was.
part of geometry

pub proof fn a_rotation_permutes_the_axes(motion: Motion) {
  require motion.is_rigid()
  claim motion.x / 2 != motion.y / 2 and motion.x / 2 + motion.y / 2 + motion.z / 2 == 3

  cases motion.x, motion.y
}

pub proof fn a_motion_turns_offsets(motion: Motion, a: Point, b: Point) {
  require motion.is_rigid()
  claim motion.apply(a).minus(motion.apply(b)) == motion.turn(a.minus(b))
  claim motion.turn(a.minus(b)).steps() == a.minus(b).steps()
  claim (motion.apply(a) == motion.apply(b)) == (a == b)

  a_rotation_permutes_the_axes(motion)
  unfold motion.apply(a)
  unfold motion.apply(b)
  cases motion.x, motion.y
}

pub proof fn a_motion_turns_steps(motion: Motion, point: Point, direction: Int) {
  require motion.is_rigid(), 0 <= direction < 6

  spec source = motion.source(direction)
  claim 0 <= source < 6
  claim motion.apply(point.plus(step(source))) == motion.apply(point).plus(step(direction))
  claim motion.apply(point).along(direction) == point.along(source) + motion.shift.along(direction)

  a_rotation_permutes_the_axes(motion)
  a_motion_turns_offsets(motion, point.plus(step(source)), point)
  prove motion.turn(step(source)) == step(direction) by { cases motion.x, motion.y, direction }
  unfold motion.apply(point)
  cases direction
}

// A sum over a shape is the same after a motion, if each cube's term is.
pub proof fn a_motion_keeps_sums(
  motion: Motion,
  from: [Point],
  to: [Point],
  before: fn(Point) -> Int,
  after: fn(Point) -> Int,
) {
  require motion.takes(from, to),
    every point in from { after(motion.apply(point)) == before(point) }
  claim to.size == from.size and to.sum(after) == from.sum(before)

  moved = from.map(point => motion.apply(point))
  permutation_size(to, moved)
  permutation_sum(to, moved, after)
  prove moved.sum(after) == from.sum(before)
}

pub proof fn a_motion_matches_cubes(motion: Motion, from: [Point], to: [Point]) {
  require motion.takes(from, to)
  claim to.size == from.size
  claim every point in from { to.has(motion.apply(point)) }
  claim every moved in to {
    any point in from { motion.apply(point) == moved }
  }

  all_moved = from.map(point => motion.apply(point))
  permutation_size(to, all_moved)
  prove every i in 0..from.size { to.has(all_moved[i]) }
  prove every moved in to { all_moved.has(moved) }
}

// An earlier cube that this one touches.
pub spec fn support_of(points: [Point], cube: Int) -> Int {
  opaque

  require touches_earlier(points, cube)
  claim 0 <= result < cube and points[cube].touches(points[result])

  points[..cube].find_where(point => points[cube].touches(point)) else 0
}
