// Packs a shape into at most 64 bits, and unpacks it. Nothing is lost, so equal keys mean equal
// shapes.
//
// A shape is described by a tree, whose cubes are numbered breadth first. Each cube after the first
// is on some face of an earlier one, which is face number 6 * cube + direction, and those numbers
// rise. So a tree is a rising list of faces, and its rank is its place among all such lists.
//
// A key has the rank of a tree, which is the shape's body, and the face that one more cube is on.
// That may be any face of the body, so the shapes that are grown from one body share its rank.
part proofs/packing

import ./geometry { is_attached }
import ./shape { Cubes, directions, max_cubes }

pub type ShapeKey = u64

pub const one_cube_key: ShapeKey = 0

// Vector code works on this many shapes at once, with a byte of each in a row.
pub const row_lanes = 64
pub type Row = [u8; row_lanes]
pub const zeros: Row = [0; row_lanes]

// Trees of one size, side by side. Row i has the face that cube i is on, and row 0 isn't used.
pub type Trees = [Row; max_cubes]

// There are at most 102 faces. Tables have room for any byte, and one more.
const face_slots = 257

// earlier[i][face] is the number of ways to place cubes 1 to i so that the last comes before that
// face. A tree's rank is the sum of those for its own faces.
const earlier: TreeCounts = count_trees()

// Each table's type says what the proofs need of it, and the build checks that.
type TreeCounts = [[u64; face_slots]; max_cubes - 1]
  where every cube in 1..max_cubes - 1 {
    every face in 0..face_slots - 1 {
      it[0][face] == 1
        and it[cube][face + 1]
          == it[cube][face] + if face < 6 * cube { it[cube - 1][face] } else { 0 }
    }
  }

fn count_trees() -> [[u64; face_slots]; max_cubes - 1] {
  var ways = [[u64(0); face_slots]; max_cubes - 1]
  ways[0] = [1; face_slots]
  for cube in 1..max_cubes - 1 {
    for face in 1..face_slots {
      on_previous = if face <= directions * cube { ways[cube - 1][face - 1] } else { 0 }
      ways[cube][face] = ways[cube][face - 1] + on_previous
    }
  }

  ways
}

// A rank's magnitude is its width and its top five bits, as in a float. No two faces of a cube have
// counts that are so close that they share one.
const magnitudes = 1024

type Magnitude = u64 where it < magnitudes

inline fn magnitude(rank: u64) -> Magnitude {
  shift = u64.wrap(59 - (rank | 16).leading_zeros())
  ((shift <<% 4) +% (rank >> Int(shift & 63))) % magnitudes
}

// guesses[i][m] is cube i's face in the least rank of magnitude m. In others it may be the next.
const guesses = guess_faces()

fn guess_faces() -> [[u8; magnitudes]; max_cubes - 1] {
  var faces = [[u8(0); magnitudes]; max_cubes - 1]
  for cube in 1..max_cubes - 1 {
    var face = 0
    for m in 0..=Int(magnitude(earlier[cube][face_slots - 1])) {
      shift = max(m / 16 - 1, 0)
      least = u64(m - 16 * shift) << shift
      while face + 1 < directions * cube and earlier[cube][face + 1] <= least { face += 1 }
      faces[cube][m] = u8(face)
    }
  }

  faces
}

// The first few cubes have few enough trees to list. first_faces[n][rank] has a byte for the face
// of each of cubes 1 to n.
const tabled_cubes = 4
const tabled_trees = 5481
const first_faces = list_trees()

fn list_trees() -> [[u32; tabled_trees]; tabled_cubes + 1] {
  var trees = [[u32(0); tabled_trees]; tabled_cubes + 1]
  for cube in 1..=tabled_cubes {
    for face in 0..directions * cube {
      for rest in 0..Int(earlier[cube - 1][face]) {
        trees[cube][Int(earlier[cube][face]) + rest] =
          trees[cube - 1][rest] | (u32(face) << (8 * (cube - 1)))
      }
    }
  }

  trees
}

// Whether the first cubes make a tree.
pub spec fn is_tree(faces: [Int], cubes: Int) -> Bool {
  is_attached(faces, cubes) and every later in 2..cubes {
    every cube in 1..later { faces[cube] < faces[later] }
  }
}

// Whether the faces are a body's and one more.
pub spec fn is_packable(faces: [Int]) -> Bool {
  2 <= faces.size <= 18 and is_attached(faces, faces.size) and is_tree(faces, faces.size - 1)
}

spec fn ways_before(cube: Int, face: Int) -> Int {
  opaque

  claim result >= 0

  if 0 <= cube < 17 and 0 <= face < face_slots { Int(earlier[cube][face]) } else { 0 }
}

pub spec fn rank_of(faces: [Int], cubes: Int) -> Int {
  claim result >= 0

  if cubes <= 1 or cubes > faces.size { return 0 }
  rank_of(faces, cubes - 1) + ways_before(cubes - 1, faces[cubes - 1])
}

pub spec fn key_for(faces: [Int]) -> Int {
  last = faces.size - 1
  if last < 1 { 0 } else { rank_of(faces, last) * (6 * last) + faces[last] }
}

pub fn largest_key(cubes: Cubes) -> ShapeKey {
  if cubes == 1 { return one_cube_key }
  bodies = earlier[cubes - 2][directions * (cubes - 2)]
  bodies * u64(directions * (cubes - 1)) - 1
}

// Returns the key of a tree of at least two cubes, given the face that each is on.
pub inline fn pack(cubes: Cubes, face_of: fn(Int) -> Int) -> ShapeKey {
  claim every faces: List<Int> {
    if cubes >= 2
        and faces.size == cubes
        and every cube in 1..cubes { faces[cube] == face_of(cube) } {
      result == key_for(faces)
    }
  }

  var rank: u64 = 0
  for cube in 1..cubes - 1 {
    invariant every faces: List<Int> {
      if faces.size == cubes and every each in 1..cubes { faces[each] == face_of(each) } {
        rank == rank_of(faces, cube)
      }
    }

    rank += earlier[cube][face_of(cube)]
  }

  rank * u64(directions * (cubes - 1)) + u64(face_of(cubes - 1))
}

// Returns, for each body, the key of the shape that has one more cube on face 0. Adding a face's
// number to that gives the key for that face.
pub simd fn body_keys(bodies: Trees, body_cubes: Cubes) -> [ShapeKey; row_lanes] {
  require body_cubes < max_cubes

  var keys = [u64(0); row_lanes]
  for first in 0..row_lanes by 4 {
    var a: u64 = 0, b: u64 = 0, c: u64 = 0, d: u64 = 0
    for cube in 1..body_cubes {
      (counts, faces) = (earlier[cube][..], bodies[cube][first..first + 4])
      (a, b) = (a +% counts[faces[0]], b +% counts[faces[1]])
      (c, d) = (c +% counts[faces[2]], d +% counts[faces[3]])
    }

    for k, rank in [a, b, c, d] { keys[first + k] = rank *% u64(directions * body_cubes) }
  }

  keys
}

// Writes each shape's whole tree, in which its last cube has been given its place among the others.
// The lanes past the last key are left with faces that mean nothing.
pub simd fn unpack(packed: [ShapeKey], cubes: Cubes, edit trees: Trees) {
  require packed.size <= row_lanes

  if cubes == 1 { return }

  used = packed.size
  var keys = [u64(0); row_lanes]
  keys[..used].copy_from(packed)
  body_faces = u64(directions * (cubes - 1))
  var ranks = [u64(0); row_lanes], last = zeros

  // Multiplying by the reciprocal gives a quotient that's right or one short.
  reciprocal = u64.max_value() / body_faces
  for k, key in keys { ranks[k] = key.mul_high(reciprocal) }
  for k in 0..row_lanes {
    rest = u8.wrap(keys[k] -% ranks[k] *% body_faces)
    is_short = rest >= u8(body_faces)
    ranks[k] +%= if is_short { 1 } else { 0 }
    last[k] = if is_short { rest -% u8(body_faces) } else { rest }
  }

  for cube in reverse tabled_cubes + 1..cubes - 1 {
    var sizes: [Magnitude; row_lanes] = [0; row_lanes]
    for k in 0..row_lanes { sizes[k] = magnitude(ranks[k]) }
    take_faces(
      earlier[cube],
      guesses[cube],
      sizes[..used],
      edit ranks[..used],
      edit trees[cube][..used],
    )
  }

  var firsts = [u32(0); row_lanes]
  for k in 0..row_lanes {
    firsts[k] = first_faces[min(cubes - 2, tabled_cubes)][ranks[k]]
  }

  for cube in 1..=tabled_cubes {
    for k in 0..row_lanes { trees[cube][k] = u8.wrap(firsts[k] >> (8 * (cube - 1))) }
  }

  insert_cube(edit trees, cubes, last)
}

// Finds one cube's face in each lane, and takes its share out of the rank.
fn take_faces(
  counts: [u64; face_slots],
  guessed: [u8; magnitudes],
  sizes: [Magnitude],
  edit ranks: [u64],
  edit faces: [u8],
) {
  require ranks.size == sizes.size, faces.size == sizes.size

  for k, size in sizes {
    guess = Int(guessed[size])
    face = guess + Int(counts[guess + 1] <= ranks[k])
    ranks[k] -%= counts[face]
    faces[k] = u8.wrap(face)
  }
}

// Sorts the last cube's face in among the others. The cubes after it move up by one, and so do the
// numbers of their faces.
inline fn insert_cube(edit trees: Trees, cubes: Cubes, last: Row) {
  var carried = last, first_moved = [u8(directions); row_lanes]
  trees[cubes - 1] = [u8.max_value(); row_lanes]
  for cube in 1..cubes {
    row = trees[cube]
    var placed = zeros
    for k in 0..row_lanes {
      first_moved[k] +%= if row[k] < last[k] { directions } else { 0 }
      face = min(row[k], carried[k])
      carried[k] = max(row[k], carried[k])
      placed[k] = if face >= first_moved[k] { face +% directions } else { face }
    }

    trees[cube] = placed
  }
}
