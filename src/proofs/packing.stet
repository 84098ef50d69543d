// Why packing loses nothing.
part of packing

proof fn counts_add_up(cube: Int, face: Int) {
  require 1 <= cube < 17, 0 <= face < 256
  claim ways_before(0, face) == 1
  claim ways_before(cube, face + 1)
    == ways_before(cube, face) + if face < 6 * cube { ways_before(cube - 1, face) } else { 0 }

  prove ways_before(cube, face) == earlier[cube][face]
}

proof fn counts_rise(cube: Int, low: Int, high: Int) {
  require 1 <= cube < 17, 0 <= low <= high <= 256
  decreases high
  claim ways_before(cube, low) <= ways_before(cube, high)

  if low < high {
    counts_rise(cube, low, high - 1)
    counts_add_up(cube, high - 1)
  }
}

// The trees that end before some face have the first ranks.
proof fn rank_is_below(faces: [Int], last: Int, face: Int) {
  require 0 <= last < 17, is_tree(faces, last + 1), 0 <= face < 256, last == 0 or faces[last] < face
  decreases last
  claim rank_of(faces, last + 1) < ways_before(last, face)

  if last == 0 {} else {
    rank_is_below(faces, last - 1, faces[last])
    counts_add_up(last, faces[last])
    counts_rise(last, faces[last] + 1, face)
  }
}

pub proof fn no_key_is_too_large(faces: [Int]) {
  require is_packable(faces)
  claim 0 <= key_for(faces) <= largest_key(faces.size)

  body = faces.size - 1
  rank_is_below(faces, body - 1, 6 * (body - 1))
}

pub proof fn equal_keys_have_equal_faces(a: [Int], b: [Int]) {
  require is_packable(a), is_packable(b), a.size == b.size, key_for(a) == key_for(b)
  claim every cube in 1..a.size { a[cube] == b[cube] }

  body = a.size - 1
  index_splits(rank_of(a, body), a[body], 6 * body)
  index_splits(rank_of(b, body), b[body], 6 * body)
  equal_ranks_have_equal_faces(a, b, body - 1)
}

proof fn equal_ranks_have_equal_faces(a: [Int], b: [Int], last: Int) {
  require 0 <= last < 17, is_tree(a, last + 1), is_tree(b, last + 1)
  require rank_of(a, last + 1) == rank_of(b, last + 1)
  decreases last
  claim every cube in 1..last + 1 { a[cube] == b[cube] }

  if last == 0 { return }
  if a[last] < b[last] { rank_is_below(a, last, b[last]) }
  if b[last] < a[last] { rank_is_below(b, last, a[last]) }
  equal_ranks_have_equal_faces(a, b, last - 1)
}

proof fn the_reciprocal_is_near(key: ShapeKey, divisor: u64) {
  require divisor > 0
  claim is_near_quotient(key.mul_high(u64.max_value() / divisor), key, divisor)

  reciprocal = Int(u64.max_value() / divisor)
  quotient = Int(key) * reciprocal / (1 << 64)
  mul_monotonic(reciprocal * divisor, 1 << 64, key)
  mul_monotonic((1 << 64) - divisor, reciprocal * divisor, key)
  mul_monotonic(key * reciprocal, (quotient + 1) * (1 << 64), divisor)
  mul_monotonic(key, (1 << 64) - 1, divisor)
}

proof fn magnitudes_rise(low: u64, high: u64) {
  require low <= high
  claim magnitude(low) <= magnitude(high)

  a_magnitude_is_a_float(low)
  a_magnitude_is_a_float(high)
  shifting_keeps_order(low, high, exponent(low))
}

spec fn exponent(rank: u64) -> Int { 59 - (rank | 16).leading_zeros() }

proof fn a_magnitude_is_a_float(rank: u64) {
  claim 0 <= exponent(rank) < 60
  claim magnitude(rank) == 16 * exponent(rank) + (rank >> exponent(rank))
  claim rank >> exponent(rank) < 32 and (exponent(rank) == 0 or rank >> exponent(rank) >= 16)
}

proof fn shifting_keeps_order(low: u64, high: u64, count: Int) {
  require low <= high, 0 <= count < 64
  claim low >> count <= high >> count
}

proof fn the_guess_leads_to_the_face(faces: [Int], cube: Int, rank: u64) {
  require 1 <= cube < 17, is_tree(faces, cube + 1), rank == rank_of(faces, cube + 1)
  claim face_for(earlier[cube], guesses[cube], magnitude(rank), rank) == faces[cube]
  claim rank - earlier[cube][faces[cube]] == rank_of(faces, cube)

  face = faces[cube]
  rank_lies_between(faces, cube)
  prove are_guesses_close(guesses[cube], face, earlier[cube][face], earlier[cube][face + 1])
  magnitudes_rise(earlier[cube][face], rank)
  magnitudes_rise(rank, earlier[cube][face + 1] - 1)
  prove face - 1 <= guesses[cube][magnitude(rank)] <= face
}

proof fn rank_lies_between(faces: [Int], cube: Int) {
  require 1 <= cube < 17, is_tree(faces, cube + 1)
  claim rank_of(faces, cube + 1) == earlier[cube][faces[cube]] + rank_of(faces, cube)
  claim rank_of(faces, cube + 1) < earlier[cube][faces[cube] + 1]

  rank_is_below(faces, cube, faces[cube] + 1)
}

proof fn the_table_has_the_faces(faces: [Int], last: Int, rank: Int) {
  require 0 <= last <= tabled_cubes, is_tree(faces, last + 1)
  require rank == rank_of(faces, last + 1), rank < tabled_trees
  decreases last
  claim every cube in 1..last + 1 { tabled_face(first_faces[last][rank], cube) == faces[cube] }

  if last == 0 { return }
  rank_lies_between(faces, last)
  rest = rank - Int(earlier[last][faces[last]])
  prove extends(first_faces[last][rank], first_faces[last - 1][rest], last, faces[last])
  the_table_has_the_faces(faces, last - 1, rest)
}

spec fn is_unpacked(bodies: Trees, last: ByteRow, lane: Int, faces: [Int], cubes: Int) -> Bool {
  faces.size == cubes
    and is_packable(faces)
    and has_faces(bodies, lane, faces, 1, cubes - 1)
    and last[lane] == faces[cubes - 1]
}

// What `insert_cube` holds in one lane when it comes to a cube.
spec fn is_sorted_up_to(faces: [Int], cube: Int, carried: Int, first_moved: Int) -> Bool {
  opaque

  if not (1 <= cube < faces.size) { return true }
  at = number_of_last(faces, faces.size - 1)
  first_moved == 6 * min(cube, at)
    and carried == faces[if cube <= at { faces.size - 1 } else { cube - 1 }]
}

proof fn the_last_cube_has_its_place(faces: [Int], cubes: Int) {
  require is_packable(faces), 1 <= cubes < faces.size
  decreases cubes
  claim every cube in 1..cubes {
    (faces[cube] < faces[faces.size - 1]) == (cube < number_of_last(faces, cubes))
  }

  if cubes > 1 { the_last_cube_has_its_place(faces, cubes - 1) }
}

proof fn a_step_sorts_one_more(
  faces: [Int],
  cube: Int,
  own: u8,
  last: u8,
  carried: u8,
  first_moved: u8,
) {
  require is_packable(faces),
    1 <= cube < faces.size,
    is_sorted_up_to(faces, cube, carried, first_moved)
  require last == faces[faces.size - 1],
    own == if cube == faces.size - 1 { 255 } else { faces[cube] }

  spec next = sort_step(own, last, carried, first_moved)
  claim next.0 == whole_face(faces, cube) and is_sorted_up_to(faces, cube + 1, next.1, next.2)

  the_last_cube_has_its_place(faces, faces.size - 1)
}

// Sorting the last cube in gives a tree, and renumbers the cubes without moving any.
pub proof fn the_whole_tree_has_the_same_cubes(faces: [Int], whole: [Int]) {
  spec cubes = faces.size

  require is_packable(faces), every cube in 1..cubes - 1 { faces[cube] != faces[cubes - 1] }
  require whole.size >= cubes, every cube in 1..cubes { whole[cube] == whole_face(faces, cube) }

  spec at = number_of_last(faces, cubes - 1)
  spec points = shape_of(faces, cubes)
  claim is_tree(whole, cubes)
  claim shape_of(whole, cubes) == points[..at] + [points[cubes - 1]] + points[at..cubes - 1]

  the_last_cube_has_its_place(faces, cubes - 1)
  the_body_stays_in_place(faces, whole, cubes - 1)

  // The last cube has a new number, but it hasn't moved either.
  prove place_of(whole, at) == place_of(faces, cubes - 1)
}

proof fn the_body_stays_in_place(faces: [Int], whole: [Int], count: Int) {
  require is_packable(faces), 1 <= count < faces.size <= whole.size
  require every cube in 1..faces.size { whole[cube] == whole_face(faces, cube) }
  decreases count

  spec at = number_of_last(faces, faces.size - 1)
  claim every cube in 0..count {
    place_of(faces, cube) == place_of(whole, if cube < at { cube } else { cube + 1 })
  }

  if count == 1 { return }
  the_body_stays_in_place(faces, whole, count - 1)
}

pub proof fn equal_faces_have_equal_ranks(a: [Int], b: [Int], cubes: Int) {
  require cubes <= a.size, cubes <= b.size, every cube in 1..cubes { a[cube] == b[cube] }
  decreases cubes
  claim rank_of(a, cubes) == rank_of(b, cubes)

  if cubes > 1 { equal_faces_have_equal_ranks(a, b, cubes - 1) }
}
