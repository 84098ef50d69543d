// Why every copy of a shape picks the same rotations.
part of canonical

type Powers = (i16, i16, i16)

spec fn Sums.in_lane(self, lane: Int) -> Powers {
  require 0 <= lane < cell_lanes

  (@firsts[lane], @seconds[lane], @thirds[lane])
}

spec fn with_powers(sums: Powers, along: i16) -> Powers {
  (sums.0 +% along, sums.1 +% along *% along, sums.2 +% along *% along *% along)
}

spec fn powers_of(cells: [Cell], direction: Int, count: Int) -> Powers {
  if not (0 < count <= cells.size) { return (0, 0, 0) }
  with_powers(
    powers_of(cells, direction, count - 1),
    i16.wrap(shape.point_at(cells[count - 1]).along(direction)),
  )
}

spec fn Sums.are_of(self, cells: CellRows, cubes: Cubes, direction: Int, count: Int) -> Bool {
  every k in 0..cell_lanes {
    @in_lane(k) == powers_of(cells_in(cells, cubes, k), direction, count)
  }
}

spec fn scores_for(sums: Powers, cubes: Int) -> (i32, i32) {
  opaque

  axis_scores(i32.wrap(cubes), sums.0, sums.1, sums.2)
}

spec fn score_of(cells: [Cell], direction: Int) -> i32 {
  both = scores_for(powers_of(cells, direction - direction % 2, cells.size), cells.size)
  if direction % 2 == 0 { both.0 } else { both.1 }
}

spec fn scores_of(cells: [Cell]) -> [i32] {
  opaque

  claim result.size == 6
    and every direction in 0..6 { result[direction] == score_of(cells, direction) }

  range_list(0, 6).map(direction => score_of(cells, direction))
}

spec fn is_best(scores: [i32], rotation: Rotation) -> Bool {
  opaque

  is_best_pair(scores, motion_of(rotation).x, motion_of(rotation).y)
}

spec fn is_best_pair(scores: [i32], x: Int, y: Int) -> Bool {
  scores.size == 6 and 0 <= x < 6 and 0 <= y < 6 and every other in 0..6 {
    scores[other] <= scores[x] and (other / 2 == x / 2 or scores[other] <= scores[y])
  }
}

spec fn are_best_before(set: RotationSet, scores: [i32], first: Int) -> Bool {
  set < 1 << rotations and every rotation in 0..rotations {
    has_bit32(set, rotation) == (rotation < 4 * first and is_best(scores, rotation))
  }
}

spec fn best_turns_of(s: [i32], first: Int) -> u32 {
  require s.size == 6, 0 <= first < 6

  best_turns(
    s[first],
    s[first ^ 1],
    s[across[first][0]],
    s[across[first][1]],
    s[across[first][2]],
    s[across[first][3]],
  )
}

proof fn a_turn_is_best_by_its_scores(scores: [i32], first: Int, turn: Int) {
  require scores.size == 6, 0 <= first < 6, 0 <= turn < 4
  claim best_turns_of(scores, first) < 16
  claim has_bit32(best_turns_of(scores, first), turn) == is_best(scores, 4 * first + turn)

  (a, b, c, d) = (
    scores[across[first][0]],
    scores[across[first][1]],
    scores[across[first][2]],
    scores[across[first][3]],
  )
  top = max(max(a, b), max(c, d))
  is_top = scores[first] >= max(top, scores[first ^ 1]) and scores[across[first][turn]] == top
  prove has_bit32(best_turns_of(scores, first), turn) == is_top
}

proof fn four_more_rotations(set: RotationSet, scores: [i32], first: Int) {
  require scores.size == 6, 0 <= first < 6, are_best_before(set, scores, first)

  spec more = set | (best_turns_of(scores, first) <<% (4 * first))
  claim are_best_before(more, scores, first + 1)

  a_turn_is_best_by_its_scores(scores, first, 0)
  prove every rotation in 0..rotations {
    has_bit32(more, rotation) == (rotation < 4 * first + 4 and is_best(scores, rotation))
  } by {
    a_turn_is_best_by_its_scores(scores, first, rotation % 4)
  }
}

// The same sums, exactly.
spec data Moments { first: Int, second: Int, third: Int }

spec fn square(n: Int) -> Int { n * n }
spec fn cubed(n: Int) -> Int { n * n * n }

spec fn moments_of(lengths: [Int]) -> Moments {
  Moments {
    first: lengths.sum(),
    second: lengths.sum(n => square(n)),
    third: lengths.sum(n => cubed(n)),
  }
}

spec fn lengths_along(cells: [Cell], direction: Int) -> [Int] {
  shape.points_at(cells).map(point => point.along(direction))
}

spec fn Moments.spread(self, n: Int) -> Int { n * @second - @first * @first }

spec fn Moments.skew(self, n: Int) -> Int {
  n * n * @third - 3 * n * @first * @second + 2 * @first * @first * @first
}

spec fn Moments.score(self, n: Int) -> i32 {
  opaque

  i32.wrap(@spread(n) + 4096 * @skew(n))
}

spec fn Moments.shifted(self, n: Int, shift: Int) -> Moments {
  Moments {
    first: @first + n * shift,
    second: @second + 2 * shift * @first + n * shift * shift,
    third: @third + 3 * shift * @second + 3 * shift * shift * @first + n * shift * shift * shift,
  }
}

// Whether the cells are a polycube's, with its first cube at the origin.
pub spec fn is_centered(cells: [Cell]) -> Bool {
  2 <= cells.size <= max_cubes and cells[0] == origin and is_polycube(shape.points_at(cells))
}

proof fn each_cube_is_near_the_origin(cells: [Cell], cube: Int) {
  require is_centered(cells), 0 <= cube < cells.size
  decreases cube
  claim shape.point_at(cells[cube]).is_within(cube)

  if cube == 0 {} else {
    each_cube_is_near_the_origin(cells, geometry.support_of(shape.points_at(cells), cube))
  }
}

// The sums of the first cubes' third powers, in a rod.
const rod_sums: [Int; 19] = [
  0, 0, 1, 9, 36, 100, 225, 441, 784, 1296, 2025, 3025, 4356, 6084, 8281, 11_025, 14_400, 18_496,
  23_409,
]

proof fn small_powers_do_not_wrap(length: Int, cube: Int) {
  require 0 <= cube < max_cubes, -cube <= length <= cube

  spec short = i16.wrap(length)
  spec most = rod_sums[cube + 1] - rod_sums[cube]
  claim short == length
    and short *% short == square(length)
    and short *% short *% short == cubed(length)

  claim 0 <= square(length) <= 289 and -most <= cubed(length) <= most
}

proof fn the_sums_do_not_wrap(cells: [Cell], direction: Int, count: Int) {
  require is_centered(cells), 0 <= count <= cells.size
  decreases count

  spec exact = moments_of(lengths_along(cells, direction)[..count])
  spec sums = powers_of(cells, direction, count)
  claim sums.0 == exact.first and sums.1 == exact.second and sums.2 == exact.third
  claim -17 * count <= sums.0 <= 17 * count and 0 <= sums.1 <= 289 * count
  claim -rod_sums[count] <= sums.2 <= rod_sums[count]

  if count == 0 { return }
  lengths = lengths_along(cells, direction)
  the_sums_do_not_wrap(cells, direction, count - 1)
  each_cube_is_near_the_origin(cells, count - 1)
  prove lengths[count - 1] == shape.point_at(cells[count - 1]).along(direction)
  prove lengths[..count] == lengths[..count - 1] + [lengths[count - 1]]
  small_powers_do_not_wrap(lengths[count - 1], count - 1)
}

proof fn axis_scores_are_exact(n: i32, s1: i32, s2: i32, s3: i32) {
  require 0 <= n <= 18, -306 <= s1 <= 306, 0 <= s2 <= 5202, -23_409 <= s3 <= 23_409

  spec up = Moments { first: s1, second: s2, third: s3 }
  spec down = Moments { first: -Int(s1), second: s2, third: -Int(s3) }
  claim axis_scores(n, s1, s2, s3) == (up.score(n), down.score(n))
}

proof fn moments_follow_their_lengths(lengths: [Int], shift: Int) {
  decreases lengths.size

  spec own = moments_of(lengths)
  claim moments_of(lengths.map(n => -n))
    == Moments { first: -own.first, second: own.second, third: -own.third }
  claim moments_of(lengths.map(n => n + shift)) == own.shifted(lengths.size, shift)

  if lengths.size == 0 { return }
  (others, last) = (lengths[..lengths.size - 1], lengths[lengths.size - 1])
  moments_follow_their_lengths(others, shift)
  prove lengths == others + [last]
  prove lengths.map(n => -n) == others.map(n => -n) + [-last]
  prove lengths.map(n => n + shift) == others.map(n => n + shift) + [last + shift]
  one_more_length(others, last)
  one_more_length(others.map(n => -n), -last)
  one_more_length(others.map(n => n + shift), last + shift)
  shifting_one_more(moments_of(others), others.size, last, shift)
}

spec fn Moments.plus(self, length: Int) -> Moments {
  Moments {
    first: @first + length,
    second: @second + square(length),
    third: @third + cubed(length),
  }
}

proof fn one_more_length(lengths: [Int], last: Int) {
  claim moments_of(lengths + [last]) == moments_of(lengths).plus(last)
}

proof fn shifting_one_more(moments: Moments, n: Int, last: Int, shift: Int) {
  claim moments.shifted(n, shift).plus(last + shift) == moments.plus(last).shifted(n + 1, shift)
}

proof fn a_score_is_about_the_center(moments: Moments, n: Int, shift: Int) {
  claim moments.shifted(n, shift).score(n) == moments.score(n)
}

proof fn a_score_is_exact(cells: [Cell], direction: Int) {
  require is_centered(cells), 0 <= direction < 6
  claim scores_of(cells)[direction] == moments_of(lengths_along(cells, direction)).score(cells.size)

  up = direction - direction % 2
  (sums, lengths) = (powers_of(cells, up, cells.size), lengths_along(cells, up))
  the_sums_do_not_wrap(cells, up, cells.size)
  prove lengths[..cells.size] == lengths
  axis_scores_are_exact(i32(cells.size), sums.0, sums.1, sums.2)
  unfold scores_for(sums, cells.size)
  moments_follow_their_lengths(lengths, 0)
  prove lengths_along(cells, up + 1) == lengths.map(n => -n)
}

proof fn scores_turn_with_the_shape(motion: Motion, from: [Cell], to: [Cell], direction: Int) {
  require is_centered(from), is_centered(to), 0 <= direction < 6
  require motion.takes(shape.points_at(from), shape.points_at(to))

  spec source = motion.source(direction)
  claim 0 <= source < 6 and scores_of(to)[direction] == scores_of(from)[source]

  moved = shape.points_at(from).map(point => motion.apply(point))
  shift = motion.shift.along(direction)
  shifted = lengths_along(from, source).map(n => n + shift)
  prove every point in shape.points_at(from) {
    motion.apply(point).along(direction) == point.along(source) + shift
  }

  prove moved.map(point => point.along(direction)) == shifted
  moments_follow_their_lengths(lengths_along(from, source), shift)
  a_score_is_about_the_center(moments_of(lengths_along(from, source)), from.size, shift)
  a_score_is_exact(from, source)
  a_score_is_exact(to, direction)
}
