// The rule for which children are made, worked out on a whole child. The survey is proved to follow
// it. None of this is compiled.
import ./geometry { Motion, Point }

pub spec fn weight_of(difference: Int) -> Int {
  opaque

  claim result >= 0

  [0, 37, 151, 94, 203, 18, 171, 120, 229, 120, 171, 18, 203, 94, 151, 37][max(
    difference,
    -difference,
  ) % 16]
}

pub spec fn weight(offset: Point) -> Int {
  weight_of(offset.x) + weight_of(offset.y) + weight_of(offset.z)
}

pub spec fn score(points: [Point], of: Point) -> u8 {
  opaque

  u8.wrap(points.sum(point => weight(of.minus(point))))
}

pub proof fn a_motion_keeps_scores(motion: Motion, from: [Point], to: [Point], of: Point) {
  require motion.takes(from, to)
  claim score(to, motion.apply(of)) == score(from, of)

  moved = motion.apply(of)
  prove every point in from {
    weight(moved.minus(motion.apply(point))) == weight(of.minus(point))
  } by {
    geometry.a_motion_turns_offsets(motion, of, point)
    turning_keeps_weights(motion, of.minus(point))
  }

  geometry.a_motion_keeps_sums(
    motion,
    from,
    to,
    point => weight(of.minus(point)),
    point => weight(moved.minus(point)),
  )
}

proof fn turning_keeps_weights(motion: Motion, offset: Point) {
  require motion.is_rigid()
  claim weight(motion.turn(offset)) == weight(offset)

  geometry.a_rotation_permutes_the_axes(motion)
  prove every length in [offset.x, offset.y, offset.z] { weight_of(-length) == weight_of(length) }
  prove weight_of(-offset.x) == weight_of(offset.x)
  prove weight_of(-offset.y) == weight_of(offset.y)
  prove weight_of(-offset.z) == weight_of(offset.z)
  cases motion.x, motion.y
}
