// Steps in the proofs about the rule for skipping.
part of skipping

pub proof fn a_motion_keeps_scores(motion: Motion, from: [Point], to: [Point], of: Point) {
  require motion.matches(from, to)
  claim score(to, motion.apply(of)) == score(from, of)

  moved = motion.apply(of)
  prove every point in from {
    weight(moved.minus(motion.apply(point))) == weight(of.minus(point))
  } by {
    turning_keeps_weights(motion, of.minus(point))
  }
}

proof fn turning_keeps_weights(motion: Motion, offset: Point) {
  require motion.is_isometry()
  claim weight(motion.turn(offset)) == weight(offset)

  prove every length in [offset.x, offset.y, offset.z] { weight_of(-length) == weight_of(length) }
}

proof fn a_motion_keeps_neighbors(motion: Motion, from: [Point], to: [Point], of: Point) {
  require motion.matches(from, to)
  claim neighbors(to, motion.apply(of)) == neighbors(from, of)

  moved = motion.apply(of)
  prove every point in from { moved.touches(motion.apply(point)) == of.touches(point) } by {
    geometry.a_motion_turns_offsets(motion, of, point)
  }
}

// The tip with the top score, among the first cubes.
spec fn top_tip(points: [Point], count: Int) -> Int? {
  require 0 <= count <= points.size
  claim if result is some(top) { 0 <= top < count and is_tip(points, points[top]) }
  claim every cube in 0..count {
    if is_tip(points, points[cube]) {
      result is some(top) and score(points, points[cube]) <= score(points, points[top])
    }
  }

  if count == 0 { return none }
  (best, last) = (top_tip(points, count - 1), points[count - 1])
  if not is_tip(points, last) { return best }
  if best is some(top) and score(points, points[top]) >= score(points, last) {
    best
  } else {
    count - 1
  }
}

pub proof fn two_neighbors_make_no_tip(points: [Point], of: Point, a: Int, b: Int) {
  require 0 <= a < b < points.size
  claim if of.touches(points[a]) and of.touches(points[b]) { neighbors(points, of) >= 2 }
}

proof fn taking_a_tip_leaves_a_polycube(points: [Point], gone: Int) {
  require is_polycube(points), 0 <= gone < points.size
  require gone == points.size - 1 or is_tip(points, points[gone])
  claim is_polycube(points.without(gone))

  rest = points.without(gone)
  prove every cube in 1..rest.size { touches_earlier(rest, cube) } by {
    no_cube_rests_on_a_tip(points, gone, cube)
  }
}

proof fn no_cube_rests_on_a_tip(points: [Point], gone: Int, cube: Int) {
  require is_polycube(points), 0 <= gone < points.size, 1 <= cube < points.size - 1
  require gone == points.size - 1 or is_tip(points, points[gone])
  claim touches_earlier(points.without(gone), cube)

  was = if cube < gone { cube } else { cube + 1 }
  support = geometry.support_of(points, was)
  if support == gone {
    // The tip would also touch its own support, or the second cube if it's the first.
    prove geometry.support_of(points, 1) == 0
    two_neighbors_make_no_tip(
      points,
      points[gone],
      if gone == 0 { 1 } else { geometry.support_of(points, gone) },
      was,
    )
  }
}
