// Packs a shape into at most 64 bits, and unpacks it. Nothing is lost, so equal keys mean equal
// shapes.
//
// A shape is described by a tree, whose cubes are numbered breadth first. Each cube after the first
// is on some face of an earlier one, which is face number 6 * cube + direction, and those numbers
// rise. So a tree is a rising list of faces, and its rank is its place among all such lists.
//
// A key has the rank of a tree, which is the shape's body, and the face that one more cube is on.
// That may be any face of the body, so the shapes that are grown from one body share its rank.
part proofs/packing

import ./geometry { is_attached, place_of, shape_of }
import ./shape { Cubes, directions, max_cubes }

pub type ShapeKey = u64

pub const one_cube_key: ShapeKey = 0

// Vector code has one shape in each lane. A 64-byte vector has this many lanes for faces or
// coordinates, which take a byte each. Cells take two, and so have just `shape.cell_lanes`.
pub const byte_lanes = 64
pub type ByteRow = [u8; byte_lanes]
pub const zeros: ByteRow = [0; byte_lanes]

// Trees of one size, side by side. Row i has the face that cube i is on, and row 0 isn't used.
pub type Trees = [ByteRow; max_cubes]

// There are at most 102 faces. Tables have room for any byte, and one more.
const face_slots = 257

// earlier[i][face] is the number of ways to place cubes 1 to i so that the last comes before that
// face. A tree's rank is the sum of those for its own faces.
const earlier: TreeCounts = count_trees()

// Each table's type says what the proofs need of it, and the build checks that.
type TreeCounts = [[u64; face_slots]; max_cubes - 1]
  where every cube in 1..max_cubes - 1 {
    every face in 0..face_slots - 1 {
      it[0][face] == 1
        and it[cube][face + 1]
          == it[cube][face] + if face < 6 * cube { it[cube - 1][face] } else { 0 }
    }
  }

fn count_trees() -> [[u64; face_slots]; max_cubes - 1] {
  var ways = [[u64(0); face_slots]; max_cubes - 1]
  ways[0] = [1; face_slots]
  for cube in 1..max_cubes - 1 {
    for face in 1..face_slots {
      on_previous = if face <= directions * cube { ways[cube - 1][face - 1] } else { 0 }
      ways[cube][face] = ways[cube][face - 1] + on_previous
    }
  }

  ways
}

// A rank's magnitude is its width and its top five bits, as in a float. No two faces of a cube have
// counts that are so close that they share one.
const magnitudes = 1024

type Magnitude = u64 where it < magnitudes

inline fn magnitude(rank: u64) -> Magnitude {
  shift = u64.wrap(59 - (rank | 16).leading_zeros())
  ((shift <<% 4) +% (rank >> Int(shift & 63))) % magnitudes
}

// guesses[i][m] is cube i's face in the least rank of magnitude m. In others it may be the next.
const guesses: Guesses = guess_faces()

type Guesses = [[u8; magnitudes]; max_cubes - 1]
  where every cube in 1..max_cubes - 1 {
    every face in 0..directions * cube {
      are_guesses_close(it[cube], face, earlier[cube][face], earlier[cube][face + 1])
    }
  }

// Whether every rank from `first` up to `end` is guessed to have that face, or the one before.
fn are_guesses_close(guessed: [u8; magnitudes], face: Int, first: u64, end: u64) -> Bool {
  end <= first or every m in Int(magnitude(first))..Int(magnitude(end - 1)) + 1 {
    Int(guessed[m]) == face or Int(guessed[m]) + 1 == face
  }
}

fn guess_faces() -> [[u8; magnitudes]; max_cubes - 1] {
  var faces = [[u8(0); magnitudes]; max_cubes - 1]
  for cube in 1..max_cubes - 1 {
    var face = 0
    for m in 0..=Int(magnitude(earlier[cube][face_slots - 1])) {
      shift = max(m / 16 - 1, 0)
      least = u64(m - 16 * shift) << shift
      while face + 1 < directions * cube and earlier[cube][face + 1] <= least { face += 1 }
      faces[cube][m] = u8(face)
    }
  }

  faces
}

// The first few cubes have few enough trees to list. first_faces[n][rank] has a byte for the face
// of each of cubes 1 to n.
const tabled_cubes = 4
const tabled_trees = 5481
const first_faces: FirstFaces = list_trees()

type FirstFaces = [[u32; tabled_trees]; tabled_cubes + 1]
  where every cube in 1..tabled_cubes + 1 {
    every face in 0..directions * cube {
      every rank in 0..tabled_trees {
        not (earlier[cube][face] <= rank < earlier[cube][face + 1])
          or extends(it[cube][rank], it[cube - 1][rank - Int(earlier[cube][face])], cube, face)
      }
    }
  }

// Whether an entry has that face for its last cube, and the shorter one's faces before it.
fn extends(entry: u32, shorter: u32, last: Int, face: Int) -> Bool {
  require 1 <= last <= tabled_cubes

  Int(tabled_face(entry, last)) == face
    and every cube in 1..last { tabled_face(entry, cube) == tabled_face(shorter, cube) }
}

inline fn tabled_face(entry: u32, cube: Int) -> u8 {
  require 1 <= cube <= tabled_cubes

  u8.wrap(entry >> (8 * (cube - 1)))
}

fn list_trees() -> [[u32; tabled_trees]; tabled_cubes + 1] {
  var trees = [[u32(0); tabled_trees]; tabled_cubes + 1]
  for cube in 1..=tabled_cubes {
    for face in 0..directions * cube {
      for rest in 0..Int(earlier[cube - 1][face]) {
        trees[cube][Int(earlier[cube][face]) + rest] =
          trees[cube - 1][rest] | (u32(face) << (8 * (cube - 1)))
      }
    }
  }

  trees
}

// Whether the first cubes make a tree.
pub spec fn is_tree(faces: [Int], cubes: Int) -> Bool {
  is_attached(faces, cubes) and every later in 2..cubes {
    every cube in 1..later { faces[cube] < faces[later] }
  }
}

// Whether the faces are a body's and one more.
pub spec fn is_packable(faces: [Int]) -> Bool {
  2 <= faces.size <= 18 and is_attached(faces, faces.size) and is_tree(faces, faces.size - 1)
}

spec fn ways_before(cube: Int, face: Int) -> Int {
  opaque

  claim result >= 0

  if 0 <= cube < 17 and 0 <= face < face_slots { Int(earlier[cube][face]) } else { 0 }
}

pub spec fn rank_of(faces: [Int], cubes: Int) -> Int {
  claim result >= 0

  if cubes <= 1 or cubes > faces.size { return 0 }
  rank_of(faces, cubes - 1) + ways_before(cubes - 1, faces[cubes - 1])
}

pub spec fn key_for(faces: [Int]) -> Int {
  last = faces.size - 1
  if last < 1 { 0 } else { rank_of(faces, last) * (6 * last) + faces[last] }
}

pub spec fn describes(key: ShapeKey, faces: [Int], cubes: Int) -> Bool {
  faces.size == cubes and is_packable(faces) and key == key_for(faces)
}

// The faces in one lane.
pub spec fn tree_in(trees: Trees, lane: Int) -> [Int] {
  opaque

  require 0 <= lane < byte_lanes
  claim result.size == 18 and every cube in 0..18 { result[cube] == trees[cube][lane] }

  range_list(0, 18).map(cube => Int(trees[cube][lane]))
}

// The number that the last cube gets when it's sorted in among the body's first cubes.
pub spec fn number_of_last(faces: [Int], cubes: Int) -> Int {
  claim 1 <= result <= max(cubes, 1)

  if cubes <= 1 or cubes > faces.size { return 1 }
  number_of_last(faces, cubes - 1) + Int(faces[cubes - 1] < faces[faces.size - 1])
}

// A cube's face in the whole tree.
pub spec fn whole_face(faces: [Int], cube: Int) -> Int {
  if not (1 <= cube < faces.size) { return 0 }
  at = number_of_last(faces, faces.size - 1)
  face = if cube < at {
    faces[cube]
  } else if cube == at {
    faces[faces.size - 1]
  } else {
    faces[cube - 1]
  }

  if face >= 6 * at { face + 6 } else { face }
}

pub fn largest_key(cubes: Cubes) -> ShapeKey {
  if cubes == 1 { return one_cube_key }
  bodies = earlier[cubes - 2][directions * (cubes - 2)]
  bodies * u64(directions * (cubes - 1)) - 1
}

// Returns the key of a tree of at least two cubes, given the face that each is on.
pub inline fn pack(cubes: Cubes, face_of: fn(Int) -> Int) -> ShapeKey {
  claim every faces: List<Int> {
    if cubes >= 2
        and faces.size == cubes
        and every cube in 1..cubes { faces[cube] == face_of(cube) } {
      result == key_for(faces)
    }
  }

  var rank: u64 = 0
  for cube in 1..cubes - 1 {
    invariant every faces: List<Int> {
      if faces.size == cubes and every each in 1..cubes { faces[each] == face_of(each) } {
        rank == rank_of(faces, cube)
      }
    }

    rank += earlier[cube][face_of(cube)]
  }

  rank * u64(directions * (cubes - 1)) + u64(face_of(cubes - 1))
}

// Only a spare lane's rank can wrap.
pub spec fn wrapped_rank(trees: Trees, lane: Int, cubes: Int) -> u64 {
  require 0 <= lane < byte_lanes

  u64(rank_of(tree_in(trees, lane), cubes) % (1 << 64))
}

// Returns, for each body, the key of the shape that has one more cube on face 0. Adding a face's
// number to that gives the key for that face.
pub simd fn body_keys(bodies: Trees, body_cubes: Cubes) -> [ShapeKey; byte_lanes] {
  require body_cubes < max_cubes
  claim every k in 0..byte_lanes {
    result[k] == wrapped_rank(bodies, k, body_cubes) *% u64(directions * body_cubes)
  }

  var keys = [u64(0); byte_lanes]
  for group in 0..byte_lanes / 4 {
    invariant every k in 0..4 * group {
      keys[k] == wrapped_rank(bodies, k, body_cubes) *% u64(directions * body_cubes)
    }

    first = 4 * group
    var a: u64 = 0, b: u64 = 0, c: u64 = 0, d: u64 = 0
    for cube in 1..body_cubes {
      invariant a == wrapped_rank(bodies, first, cube), b == wrapped_rank(bodies, first + 1, cube)
      invariant c == wrapped_rank(bodies, first + 2, cube),
        d == wrapped_rank(bodies, first + 3, cube)

      (counts, faces) = (earlier[cube][..], bodies[cube][first..first + 4])
      (a, b) = (a +% counts[faces[0]], b +% counts[faces[1]])
      (c, d) = (c +% counts[faces[2]], d +% counts[faces[3]])
    }

    for k, rank in [a, b, c, d] { keys[first + k] = rank *% u64(directions * body_cubes) }
  }

  keys
}

// Writes each shape's whole tree, in which its last cube has been given its place among the others.
// The lanes past the last key are left with faces that mean nothing.
pub simd fn unpack(packed: [ShapeKey], cubes: Cubes, edit trees: Trees) {
  require packed.size <= byte_lanes
  claim every k, key in packed {
    every faces: List<Int> {
      if describes(key, faces, cubes) {
        every cube in 1..cubes { trees[cube][k] == whole_face(faces, cube) }
      }
    }
  }

  if cubes == 1 { return }

  last = unpack_bodies(packed, cubes, edit trees)
  insert_cube(edit trees, cubes, last)
}

// Writes each shape's body, and returns the face that its last cube is on.
inline fn unpack_bodies(packed: [ShapeKey], cubes: Cubes, edit trees: Trees) -> ByteRow {
  require packed.size <= byte_lanes, cubes >= 2
  claim every k, key in packed {
    every faces: List<Int> {
      if describes(key, faces, cubes) {
        result[k] == faces[cubes - 1] and has_faces(trees, k, faces, 1, cubes - 1)
      }
    }
  }

  used = packed.size
  var keys = [u64(0); byte_lanes]
  keys[..used].copy_from(packed)
  var ranks = [u64(0); byte_lanes]
  last = divide(keys, u64(directions * (cubes - 1)), edit ranks)

  for cube in reverse tabled_cubes + 1..cubes - 1 {
    invariant every k, key in packed {
      every faces: List<Int> {
        if describes(key, faces, cubes) {
          ranks[k] == rank_of(faces, min(cube, cubes - 1))
            and has_faces(trees, k, faces, cube, cubes - 1)
        }
      }
    }

    prove every k, key in packed {
      every faces: List<Int> {
        if describes(key, faces, cubes) {
          face_for(earlier[cube], guesses[cube], magnitude(ranks[k]), ranks[k]) == faces[cube]
            and ranks[k] - earlier[cube][faces[cube]] == rank_of(faces, cube)
        }
      }
    } by {
      the_guess_leads_to_the_face(faces, cube, ranks[k])
    }

    var sizes: [Magnitude; byte_lanes] = [0; byte_lanes]
    for k in 0..byte_lanes { sizes[k] = magnitude(ranks[k]) }
    take_faces(
      earlier[cube],
      guesses[cube],
      sizes[..used],
      edit ranks[..used],
      edit trees[cube][..used],
    )
  }

  tabled = min(cubes - 2, tabled_cubes)
  look_up_first_faces(tabled, ranks, edit trees)
  prove every k, key in packed {
    every faces: List<Int> {
      if describes(key, faces, cubes) { has_faces(trees, k, faces, 1, tabled + 1) }
    }
  } by {
    the_table_has_the_faces(faces, tabled, ranks[k])
  }

  last
}

spec fn has_faces(trees: Trees, lane: Int, faces: [Int], first: Int, end: Int) -> Bool {
  0 <= lane < byte_lanes
    and first >= 0
    and end <= min(faces.size, 18)
    and every cube in first..end { trees[cube][lane] == faces[cube] }
}

// Writes the quotients, and returns the remainders.
inline fn divide(
  keys: [ShapeKey; byte_lanes],
  divisor: u64,
  edit quotients: [u64; byte_lanes],
) -> ByteRow {
  proved require 0 < divisor < 128
  claim every k in 0..byte_lanes {
    quotients[k] == keys[k] / divisor and result[k] == keys[k] % divisor
  }

  // Multiplying by the reciprocal gives a quotient that's right or one short.
  reciprocal = u64.max_value() / divisor
  for k, key in keys { quotients[k] = key.mul_high(reciprocal) }
  prove every k in 0..byte_lanes { is_near_quotient(quotients[k], keys[k], divisor) } by {
    the_reciprocal_is_near(keys[k], divisor)
  }

  var remainders = zeros
  for k in 0..byte_lanes {
    (quotients[k], remainders[k]) = correct(quotients[k], keys[k], divisor)
  }

  remainders
}

spec fn is_near_quotient(quotient: Int, key: Int, divisor: Int) -> Bool {
  0 <= key - quotient * divisor < 2 * divisor
}

inline fn correct(quotient: u64, key: ShapeKey, divisor: u64) -> (u64, u8) {
  proved require 0 < divisor < 128
  claim if is_near_quotient(quotient, key, divisor) {
    result.0 == key / divisor and result.1 == key % divisor
  }

  rest = u8.wrap(key -% quotient *% divisor)
  is_short = rest >= u8(divisor)

  (quotient +% if is_short { 1 } else { 0 }, if is_short { rest -% u8(divisor) } else { rest })
}

inline fn look_up_first_faces(tabled: Int, ranks: [u64; byte_lanes], edit trees: Trees) {
  require 0 <= tabled <= tabled_cubes
  claim every k in 0..byte_lanes {
    ranks[k] < tabled_trees and every cube in 1..tabled_cubes + 1 {
      trees[cube][k] == tabled_face(first_faces[tabled][ranks[k]], cube)
    }
  }

  claim every cube in tabled_cubes + 1..max_cubes { trees[cube] == (old trees)[cube] }

  var firsts = [u32(0); byte_lanes]
  for k in 0..byte_lanes { firsts[k] = first_faces[tabled][ranks[k]] }
  for cube in 1..tabled_cubes + 1 {
    for k in 0..byte_lanes { trees[cube][k] = tabled_face(firsts[k], cube) }
  }
}

// Finds one cube's face in each lane, and takes its share out of the rank.
fn take_faces(
  counts: [u64; face_slots],
  guessed: [u8; magnitudes],
  sizes: [Magnitude],
  edit ranks: [u64],
  edit faces: [u8],
) {
  require ranks.size == sizes.size, faces.size == sizes.size
  claim every k, size in sizes {
    face = face_for(counts, guessed, size, (old ranks)[k])
    faces[k] == u8.wrap(face) and ranks[k] == (old ranks)[k] -% counts[face]
  }

  for k, size in sizes {
    face = face_for(counts, guessed, size, ranks[k])
    ranks[k] -%= counts[face]
    faces[k] = u8.wrap(face)
  }
}

inline fn face_for(
  counts: [u64; face_slots],
  guessed: [u8; magnitudes],
  size: Magnitude,
  rank: u64,
) -> Int {
  guess = Int(guessed[size])
  guess + Int(counts[guess + 1] <= rank)
}

// Sorts the last cube's face in among the others. The cubes after it move up by one, and so do the
// numbers of their faces.
inline fn insert_cube(edit trees: Trees, cubes: Cubes, last: ByteRow) {
  claim every k in 0..byte_lanes {
    every faces: List<Int> {
      if is_unpacked(old trees, last, k, faces, cubes) {
        every cube in 1..cubes { trees[cube][k] == whole_face(faces, cube) }
      }
    }
  }

  var carried = last, first_moved = [u8(directions); byte_lanes]
  trees[cubes - 1] = [u8.max_value(); byte_lanes]
  for cube in 1..cubes {
    invariant every later in cube..cubes - 1 { trees[later] == (old trees)[later] }
    invariant cube == cubes or every k in 0..byte_lanes { trees[cubes - 1][k] == 255 }
    invariant every k in 0..byte_lanes {
      every faces: List<Int> {
        if is_unpacked(old trees, last, k, faces, cubes) {
          (every done in 1..cube { trees[done][k] == whole_face(faces, done) })
            and is_sorted_up_to(faces, cube, carried[k], first_moved[k])
        }
      }
    }

    spec (was_carried, was_moved) = (carried, first_moved)
    row = trees[cube]
    var placed = zeros
    for k in 0..byte_lanes {
      invariant every j in 0..k {
        (placed[j], carried[j], first_moved[j])
          == sort_step(row[j], last[j], was_carried[j], was_moved[j])
      }

      (placed[k], carried[k], first_moved[k]) =
        sort_step(row[k], last[k], carried[k], first_moved[k])
    }

    prove every k in 0..byte_lanes {
      every faces: List<Int> {
        if is_unpacked(old trees, last, k, faces, cubes) {
          placed[k] == whole_face(faces, cube)
            and is_sorted_up_to(faces, cube + 1, carried[k], first_moved[k])
        }
      }
    } by {
      a_step_sorts_one_more(faces, cube, row[k], last[k], was_carried[k], was_moved[k])
    }

    trees[cube] = placed
  }
}

// Returns the next cube's face, the face to carry on with, and the first face that's renumbered.
inline fn sort_step(own: u8, last: u8, carried: u8, first_moved: u8) -> (u8, u8, u8) {
  moved = first_moved +% if own < last { directions } else { 0 }
  face = min(own, carried)
  (if face >= moved { face +% directions } else { face }, max(own, carried), moved)
}
