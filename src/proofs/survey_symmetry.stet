// Why a parent with a symmetry always has two pairs of equal digests, or one for a reflection.
part of survey

spec fn mark(points: [Point], of: Point, direction: Int) -> u8 {
  total_gain(points, points.size, of, direction) ^ tally(points, points.size, of).score
}

spec fn digest(points: [Point], count: Int, direction: Int) -> u8 {
  if not (0 < count <= points.size) { return 0 }
  digest(points, count - 1, direction) +% mark(points, points[count - 1], direction)
}

spec fn digests_of(points: [Point]) -> [u8] {
  opaque

  claim result.size == 6 and every d in 0..6 { result[d] == digest(points, points.size, d) }

  range_list(0, 6).map(direction => digest(points, points.size, direction))
}

spec fn bytes_in(rows: Around, lane: Int) -> [u8] {
  opaque

  require 0 <= lane < byte_lanes
  claim result.size == 6 and every direction in 0..6 { result[direction] == rows[direction][lane] }

  range_list(0, 6).map(direction => rows[direction][lane])
}

spec fn Survey.are_digests(self, row: ByteRow, direction: Int, count: Int) -> Bool {
  every k in 0..byte_lanes { row[k] == digest(@parent(k), count, direction) }
}

// Counts the pairs that come before (a, b).
spec fn equal_pairs_before(digests: [u8], a: Int, b: Int) -> Int {
  require digests.size == 6, 0 <= a <= 6, 0 <= b <= 6
  decreases 7 * a + b
  claim 0 <= result <= 6 * a + b

  if b > 0 {
    return equal_pairs_before(digests, a, b - 1) + Int(a < b - 1 and digests[a] == digests[b - 1])
  }

  if a > 0 { equal_pairs_before(digests, a - 1, 6) } else { 0 }
}

pub spec fn looks_asymmetric(points: [Point], mirror: Bool) -> Bool {
  equal_pairs_before(digests_of(points), 6, 0) < if mirror { 1 } else { 2 }
}

spec fn equal_pairs(d: [u8]) -> Int {
  require d.size == 6

  equal_on(d, 0)
    + equal_on(d, 1)
    + equal_on(d, 2)
    + equal_across(d, 0, 1)
    + equal_across(d, 0, 2)
    + equal_across(d, 1, 2)
}

spec fn equal_on(d: [u8], axis: Int) -> Int {
  opaque

  require d.size == 6, 0 <= axis < 3

  Int(d[2 * axis] == d[2 * axis + 1])
}

spec fn equal_across(d: [u8], axis: Int, other: Int) -> Int {
  opaque

  require d.size == 6, 0 <= axis < 3, 0 <= other < 3

  (up, down, other_up, other_down) = (d[2 * axis], d[2 * axis + 1], d[2 * other], d[2 * other + 1])
  Int(up == other_up) + Int(up == other_down) + Int(down == other_up) + Int(down == other_down)
}

proof fn all_pairs_are_counted(d: [u8]) {
  require d.size == 6
  claim equal_pairs_before(d, 6, 0) == equal_pairs(d)
}

proof fn tallies_give_scores(points: [Point], count: Int, of: Point, direction: Int) {
  require 0 <= count <= points.size
  decreases count
  claim tally(points, count, of).score
    == u8.wrap(points[..count].sum(point => skipping.weight(of.minus(point))))
  claim total_gain(points, count, of, direction)
    == tally(points, count, of.plus(step(direction))).score -% tally(points, count, of).score

  if count == 0 { return }
  tallies_give_scores(points, count - 1, of, direction)
  offset = of.minus(points[count - 1])
  prove of.plus(step(direction)).minus(points[count - 1]) == offset.plus(step(direction))
  unfold gain(offset, direction)
}

proof fn a_gain_leads_to_the_next_score(points: [Point], of: Point, direction: Int) {
  claim tally(points, points.size, of).score == skipping.score(points, of)
  claim total_gain(points, points.size, of, direction)
    == skipping.score(points, of.plus(step(direction))) -% skipping.score(points, of)

  tallies_give_scores(points, points.size, of, direction)
  tallies_give_scores(points, points.size, of.plus(step(direction)), direction)
}

proof fn a_digest_is_a_sum(points: [Point], count: Int, direction: Int) {
  require 0 <= count <= points.size
  decreases count
  claim digest(points, count, direction)
    == u8.wrap(points[..count].sum(point => Int(mark(points, point, direction))))

  if count > 0 { a_digest_is_a_sum(points, count - 1, direction) }
}

proof fn marks_turn_with_the_shape(
  motion: Motion,
  from: [Point],
  to: [Point],
  of: Point,
  direction: Int,
) {
  require motion.matches(from, to), 0 <= direction < 6

  spec source = motion.source(direction)
  claim mark(to, motion.apply(of), direction) == mark(from, of, source)

  geometry.a_motion_turns_steps(motion, of, direction)
  a_gain_leads_to_the_next_score(from, of, source)
  a_gain_leads_to_the_next_score(to, motion.apply(of), direction)
  skipping.a_motion_keeps_scores(motion, from, to, of.plus(step(source)))
}

proof fn digests_turn_with_the_shape(motion: Motion, from: [Point], to: [Point], direction: Int) {
  require motion.matches(from, to), 0 <= direction < 6

  spec source = motion.source(direction)
  claim 0 <= source < 6 and digests_of(to)[direction] == digests_of(from)[source]

  prove every point in from {
    mark(to, motion.apply(point), direction) == mark(from, point, source)
  } by {
    marks_turn_with_the_shape(motion, from, to, point, direction)
  }

  geometry.a_motion_keeps_sums(
    motion,
    from,
    to,
    point => Int(mark(from, point, source)),
    point => Int(mark(to, point, direction)),
  )
  a_digest_is_a_sum(from, from.size, source)
}

spec fn are_turned(motion: Motion, from: [u8], to: [u8]) -> Bool {
  motion.is_isometry()
    and from.size == 6
    and to.size == 6
    and to[0] == from[motion.source(0)]
    and to[1] == from[motion.source(1)]
    and to[2] == from[motion.source(2)]
    and to[3] == from[motion.source(3)]
    and to[4] == from[motion.source(4)]
    and to[5] == from[motion.source(5)]
}

proof fn all_digests_turn(motion: Motion, from: [Point], to: [Point]) {
  require motion.matches(from, to)
  claim are_turned(motion, digests_of(from), digests_of(to))

  prove every direction in 0..6 {
    digests_of(to)[direction] == digests_of(from)[motion.source(direction)]
  } by {
    digests_turn_with_the_shape(motion, from, to, direction)
  }
}

proof fn axes_keep_their_pairs(motion: Motion, a: [u8], b: [u8], axis: Int, other: Int) {
  require are_turned(motion, a, b), 0 <= axis < 3, 0 <= other < 3

  spec source = motion.source(2 * axis)
  spec other_source = motion.source(2 * other)
  claim equal_on(b, axis) == equal_on(a, source / 2)
  claim equal_across(b, axis, other) == equal_across(a, source / 2, other_source / 2)
  claim equal_across(b, axis, other) == equal_across(a, other_source / 2, source / 2)
}

proof fn turning_keeps_equal_pairs(motion: Motion, a: [u8], b: [u8]) {
  require are_turned(motion, a, b)
  claim equal_pairs(b) == equal_pairs(a)

  axes_keep_their_pairs(motion, a, b, 0, 1)
  axes_keep_their_pairs(motion, a, b, 0, 2)
  axes_keep_their_pairs(motion, a, b, 1, 2)
}

pub proof fn no_symmetry_is_missed(points: [Point], mirror: Bool) {
  claim if has_symmetry(points, mirror) { not looks_asymmetric(points, mirror) }

  all_pairs_are_counted(digests_of(points))
  prove every motion: Motion {
    if motion.is_symmetry(points, mirror) { not looks_asymmetric(points, mirror) }
  } by {
    all_digests_turn(motion, points, points)
  }
}

// Nor does the answer depend on how the parent lies.
pub proof fn a_motion_keeps_the_look(motion: Motion, from: [Point], to: [Point], mirror: Bool) {
  require motion.matches(from, to)
  claim looks_asymmetric(to, mirror) == looks_asymmetric(from, mirror)

  all_digests_turn(motion, from, to)
  turning_keeps_equal_pairs(motion, digests_of(from), digests_of(to))
}
