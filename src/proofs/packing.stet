// Why packing loses nothing.
part of packing

proof fn counts_add_up(cube: Int, face: Int) {
  require 1 <= cube < 17, 0 <= face < 256
  claim ways_before(0, face) == 1
  claim ways_before(cube, face + 1)
    == ways_before(cube, face) + if face < 6 * cube { ways_before(cube - 1, face) } else { 0 }

  prove ways_before(cube, face) == earlier[cube][face]
  prove ways_before(cube, face + 1) == earlier[cube][face + 1]
  prove ways_before(cube - 1, face) == earlier[cube - 1][face]
}

proof fn counts_rise(cube: Int, low: Int, high: Int) {
  require 1 <= cube < 17, 0 <= low <= high <= 256
  decreases high
  claim ways_before(cube, low) <= ways_before(cube, high)

  if low < high {
    counts_rise(cube, low, high - 1)
    counts_add_up(cube, high - 1)
  }
}

// The trees that end before some face have the first ranks.
proof fn rank_is_below(faces: [Int], last: Int, face: Int) {
  require 0 <= last < 17, is_tree(faces, last + 1), 0 <= face < 256, last == 0 or faces[last] < face
  decreases last
  claim rank_of(faces, last + 1) < ways_before(last, face)

  if last == 0 {
    counts_add_up(1, face)
  } else {
    rank_is_below(faces, last - 1, faces[last])
    counts_add_up(last, faces[last])
    counts_rise(last, faces[last] + 1, face)
  }
}

pub proof fn no_key_is_too_large(faces: [Int]) {
  require is_packable(faces)
  claim 0 <= key_for(faces) <= largest_key(faces.size)

  body = faces.size - 1
  rank_is_below(faces, body - 1, 6 * (body - 1))
  prove largest_key(faces.size) + 1 == ways_before(body - 1, 6 * (body - 1)) * (6 * body)
  mul_monotonic(rank_of(faces, body) + 1, ways_before(body - 1, 6 * (body - 1)), 6 * body)
}

pub proof fn equal_keys_have_equal_faces(a: [Int], b: [Int]) {
  require is_packable(a), is_packable(b), a.size == b.size, key_for(a) == key_for(b)
  claim every cube in 1..a.size { a[cube] == b[cube] }

  body = a.size - 1
  index_splits(rank_of(a, body), a[body], 6 * body)
  index_splits(rank_of(b, body), b[body], 6 * body)
  equal_ranks_have_equal_faces(a, b, body - 1)
}

proof fn equal_ranks_have_equal_faces(a: [Int], b: [Int], last: Int) {
  require 0 <= last < 17, is_tree(a, last + 1), is_tree(b, last + 1)
  require rank_of(a, last + 1) == rank_of(b, last + 1)
  decreases last
  claim every cube in 1..last + 1 { a[cube] == b[cube] }

  if last == 0 { return }
  if a[last] < b[last] { rank_is_below(a, last, b[last]) }
  if b[last] < a[last] { rank_is_below(b, last, a[last]) }
  equal_ranks_have_equal_faces(a, b, last - 1)
}
