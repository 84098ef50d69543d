// Gives a shape the same key however it's turned or moved.
//
// Packing all 24 rotations and keeping the least key would do. It's far cheaper to score each
// direction by how the shape's mass lies along it, and pack only the rotations whose first two axes
// score best. Scores turn with the shape, so every copy of it picks the same ones. There's usually
// just one.
//
// Shapes are handled in batches, with one in each lane of a vector.
part proofs/canonical_scores

import masks
import ./geometry { Motion, Point, is_polycube, zero }
import ./packing { ShapeKey }
import ./shape { Cell, Cubes, Rows, coordinates, directions, lanes, max_cubes, origin, steps }
import ./walk { cells_in }

// Rotation number 4 * first + turn takes direction `first` to x, and across[first][turn] to y.
const rotations = 24
type Rotation = Int where 0 <= it < rotations

// A set of rotations, with a bit for each.
type RotationSet = u32

const across: [[Int; 4]; directions] = [
  [2, 3, 4, 5],
  [2, 3, 4, 5],
  [0, 1, 4, 5],
  [0, 1, 4, 5],
  [0, 1, 2, 3],
  [0, 1, 2, 3],
]

// The direction that goes to z, which makes a right-handed frame with the other two. That's what
// keeps mirror images apart.
const third: [[Int; 4]; directions] = [
  [4, 5, 3, 2],
  [5, 4, 2, 3],
  [5, 4, 0, 1],
  [4, 5, 1, 0],
  [2, 3, 1, 0],
  [3, 2, 0, 1],
]

spec fn motion_of(rotation: Rotation) -> Motion {
  opaque

  (first, turn) = (rotation / 4, rotation % 4)
  Motion { x: first, y: across[first][turn], z: third[first][turn], shift: zero() }
}

// In each rotation, a step along x, y or z becomes a step of this many cells.
const strides = rotated_strides()

fn rotated_strides() -> [[i16; 3]; rotations] {
  var all = [[i16(0); 3]; rotations]
  for rotation in 0..rotations {
    (first, turn) = (rotation / 4, rotation % 4)
    for axis, direction in [first, across[first][turn], third[first][turn]] {
      all[rotation][direction / 2] = i16(steps[2 * axis + direction % 2])
    }
  }

  all
}

// A batch is large enough that few lanes go to waste, and small enough for the L1 cache.
pub const batch_capacity = 512

// Shapes of one size that are waiting for their keys. Row i has cube i of each, and the spare
// lanes at its end let it be written a whole vector at a time.
pub type Batch {
  cubes: Cubes,
  rows: [[Cell; batch_capacity + lanes]; max_cubes] = [[origin; batch_capacity + lanes]; max_cubes],
  pub readonly size: Size = 0,
} where size <= batch_capacity

pub fn Batch.new(cubes: Cubes) -> Batch { Batch { cubes } }

// Adds a shape, given the cell of each of its parent's cubes, and that of the new one.
pub inline fn Batch.add(edit self, parent_cell: fn(Int) -> Cell, new_cell: Cell) {
  require @size < batch_capacity

  at = @size
  for cube in 0..@cubes - 1 { @rows[cube][at] = parent_cell(cube) }
  @rows[@cubes - 1][at] = new_cell
  @size = at + 1
}

// Returns the shapes' keys, in order, and empties the batch.
pub fn Batch.take_keys(edit self) -> List<ShapeKey> {
  var keys = List.filled(@size, u64.max_value()), group = Trials {}, ties = Trials {}
  for first in 0..@size by lanes {
    for cube in 0..@cubes {
      group.cells[cube].copy_from(@rows[cube][first..first + lanes])
    }

    group.size = min(lanes, @size - first)

    // A shape's first rotation is tried where it lies. Its others are gathered from many groups.
    best = best_rotations(group.cells, @cubes)
    for k in 0..group.size {
      (group.rotations[k], group.owners[k]) = (best[k].trailing_zeros(), first + k)
      var others = masks.clear_first_set_bit(best[k])
      while others != 0 {
        ties.add(group, k, @cubes, masks.first_set_bit(others))
        if ties.size == lanes { ties.run(@cubes, edit keys) }
        others = masks.clear_first_set_bit(others)
      }
    }

    group.run(@cubes, edit keys)
  }

  ties.run(@cubes, edit keys)
  @size = 0
  keys
}

// Shapes that are each to be packed in one rotation. An owner is the shape's place in its batch.
type Trials {
  cells: Rows = [[origin; lanes]; max_cubes],
  rotations: [Rotation; lanes] = [0; lanes],
  owners: [Size; lanes] = [0; lanes],
  size: Size = 0,
} where size <= lanes

inline fn Trials.add(edit self, source: Trials, lane: Size, cubes: Cubes, rotation: Rotation) {
  require @size < lanes, lane < lanes

  for cube in 0..cubes { @cells[cube][@size] = source.cells[cube][lane] }
  (@rotations[@size], @owners[@size]) = (rotation, source.owners[lane])
  @size += 1
}

// Uses up the trials, and leaves each owner with the least key that it has had.
simd fn Trials.run(edit self, cubes: Cubes, edit keys: [ShapeKey]) {
  var per_x = [i16(0); lanes], per_y = [i16(0); lanes], per_z = [i16(0); lanes]
  for k in 0..lanes {
    stride = strides[@rotations[k]]
    (per_x[k], per_y[k], per_z[k]) = (stride[0], stride[1], stride[2])
  }

  for cube in 0..cubes {
    var row = @cells[cube]
    for k in 0..lanes {
      (x, y, z) = coordinates(row[k])
      row[k] = origin +% u16.wrap(x *% per_x[k] +% y *% per_y[k] +% z *% per_z[k])
    }

    @cells[cube] = row
  }

  faces = walk.find_faces(edit @cells, cubes)
  for k in 0..@size {
    key = packing.pack(cubes, cube => faces[cube][k])
    keys[@owners[k]] = min(keys[@owners[k]], key)
  }

  @size = 0
}

// Returns, for each shape, the rotations that take a direction with the top score to x, and one
// with the top score of those across it to y.
simd fn best_rotations(cells: Rows, cubes: Cubes) -> [RotationSet; lanes] {
  claim every k in 0..lanes {
    result[k] < 1 << rotations and every rotation in 0..rotations {
      has_bit32(result[k], rotation) == is_best(scores_of(cells_in(cells, cubes, k)), rotation)
    }
  }

  scores = score_directions(cells, cubes)
  var best = [u32(0); lanes]
  for first in 0..directions {
    invariant every k in 0..lanes {
      are_best_before(best[k], scores_of(cells_in(cells, cubes, k)), first)
    }

    spec before = best
    (a, b, c, d) = (across[first][0], across[first][1], across[first][2], across[first][3])
    for k in 0..lanes {
      turns = best_turns(
        scores[first][k],
        scores[first ^ 1][k],
        scores[a][k],
        scores[b][k],
        scores[c][k],
        scores[d][k],
      )
      best[k] |= turns <<% (4 * first)
    }

    prove every k in 0..lanes {
      are_best_before(best[k], scores_of(cells_in(cells, cubes, k)), first + 1)
    } by {
      four_more_rotations(before[k], scores_of(cells_in(cells, cubes, k)), first)
    }
  }

  best
}

// Given the scores of a direction, its opposite and the four across it, has a bit for each of those
// four that goes with it.
inline fn best_turns(first: i32, opposite: i32, a: i32, b: i32, c: i32, d: i32) -> u32 {
  top = max(max(a, b), max(c, d))
  turns = bit_if(a == top, 0) | bit_if(b == top, 1) | bit_if(c == top, 2) | bit_if(d == top, 3)
  if first >= max(top, opposite) { turns } else { 0 }
}

inline fn bit_if(is_set: Bool, bit: Rotation) -> RotationSet {
  if is_set { 1 << bit } else { 0 }
}

// Scores each direction by the shape's skew along it, and then by its spread. Both are taken about
// the center of mass, so they don't depend on where the shape is. A score may wrap, since all that
// matters is that every copy of the shape gets the same one.
inline fn score_directions(cells: Rows, cubes: Cubes) -> [[i32; lanes]; directions] {
  claim every direction in 0..directions {
    every k in 0..lanes {
      result[direction][k] == scores_of(cells_in(cells, cubes, k))[direction]
    }
  }

  var x_sums = no_sums, y_sums = no_sums, z_sums = no_sums
  for cube in 0..cubes {
    invariant x_sums.are_of(cells, cubes, 0, cube)
      and y_sums.are_of(cells, cubes, 2, cube)
      and z_sums.are_of(cells, cubes, 4, cube)

    var x = [i16(0); lanes], y = [i16(0); lanes], z = [i16(0); lanes]
    for k in 0..lanes { (x[k], y[k], z[k]) = coordinates(cells[cube][k]) }
    prove every k in 0..lanes {
      Point { x: x[k], y: y[k], z: z[k] } == shape.point_at(cells_in(cells, cubes, k)[cube])
    }

    x_sums.add(x)
    y_sums.add(y)
    z_sums.add(z)
  }

  (x_up, x_down) = x_sums.scores(cubes)
  (y_up, y_down) = y_sums.scores(cubes)
  (z_up, z_down) = z_sums.scores(cubes)
  [x_up, x_down, y_up, y_down, z_up, z_down]
}

// These add up one coordinate's first three powers. A rod has the most, 23,409, so none wraps.
type Sums { firsts: [i16; lanes], seconds: [i16; lanes], thirds: [i16; lanes] }

const no_sums = Sums { firsts: [0; lanes], seconds: [0; lanes], thirds: [0; lanes] }

inline fn Sums.add(edit self, along: [i16; lanes]) {
  claim every k in 0..lanes { @in_lane(k) == with_powers((old self).in_lane(k), along[k]) }

  for k in 0..lanes {
    @firsts[k] +%= along[k]
    @seconds[k] +%= along[k] *% along[k]
    @thirds[k] +%= along[k] *% along[k] *% along[k]
  }
}

// Returns the scores for up the axis, and down it.
inline fn Sums.scores(self, cubes: Cubes) -> ([i32; lanes], [i32; lanes]) {
  claim every k in 0..lanes { (result.0[k], result.1[k]) == scores_for(@in_lane(k), cubes) }

  var up = [i32(0); lanes], down = [i32(0); lanes]
  for k in 0..lanes {
    (up[k], down[k]) = axis_scores(i32(cubes), @firsts[k], @seconds[k], @thirds[k])
  }

  (up, down)
}

inline fn axis_scores(n: i32, s1: i32, s2: i32, s3: i32) -> (i32, i32) {
  spread = n *% s2 -% s1 *% s1
  skew = n *% n *% s3 -% 3 *% n *% s1 *% s2 +% 2 *% s1 *% s1 *% s1
  (spread +% 4096 *% skew, spread -% 4096 *% skew)
}
