// Gives a shape the same key however it's turned or moved.
//
// Packing all 24 rotations and keeping the least key would do. It's far cheaper to score each
// direction by how the shape's mass lies along it, and pack only the rotations whose first two axes
// score best. Scores turn with the shape, so every copy of it picks the same ones. There's usually
// just one.
//
// If mirror images are one shape, it gets the lesser of its own key and its mirror image's.
//
// Shapes are handled in batches, with one in each lane of a vector.
part proofs/canonical_scores, proofs/canonical_trials, proofs/canonical_keys
part proofs/canonical_mirror

import ./geometry { Motion, Point, is_polycube, zero }
import ./packing { ShapeKey }
import ./shape {
  Cell, Cubes, CellRows, coordinates, directions, cell_lanes, max_cubes, origin, steps,
}
import ./walk { Walk, cells_in }

// Rotation number 4 * first + turn takes direction `first` to x, and across[first][turn] to y.
pub const rotations = 24
pub type Rotation = Int where 0 <= it < rotations

// A set of rotations, with a bit for each.
type RotationSet = u32

inline fn without_first(set: RotationSet) -> RotationSet { set & (set -% 1) }

const across: [[Int; 4]; directions] = [
  [2, 3, 4, 5],
  [2, 3, 4, 5],
  [0, 1, 4, 5],
  [0, 1, 4, 5],
  [0, 1, 2, 3],
  [0, 1, 2, 3],
]

// The direction that goes to z, which makes a right-handed frame with the other two. That's what
// keeps mirror images apart.
const third: [[Int; 4]; directions] = [
  [4, 5, 3, 2],
  [5, 4, 2, 3],
  [5, 4, 0, 1],
  [4, 5, 1, 0],
  [2, 3, 1, 0],
  [3, 2, 0, 1],
]

// The directions that a rotation takes to x, y and z.
pub fn frame(rotation: Rotation) -> (Int, Int, Int) {
  (first, turn) = (rotation / 4, rotation % 4)
  (first, across[first][turn], third[first][turn])
}

spec fn motion_of(rotation: Rotation) -> Motion {
  opaque

  (first, turn) = (rotation / 4, rotation % 4)
  Motion { x: first, y: across[first][turn], z: third[first][turn], shift: zero() }
}

// In each rotation, a step along x, y or z becomes a step of this many cells.
const strides = rotated_strides()

fn rotated_strides() -> [[i16; 3]; rotations] {
  var all = [[i16(0); 3]; rotations]
  for rotation in 0..rotations {
    (x, y, z) = frame(rotation)
    for axis, direction in [x, y, z] {
      all[rotation][direction / 2] = i16(steps[2 * axis + direction % 2])
    }
  }

  all
}

// A batch is large enough that few lanes go to waste, and small enough for the L1 cache.
pub const batch_capacity = 512

// Shapes of one size that are waiting for their keys. Row i has cube i of each, and the spare
// lanes at its end let it be written a whole vector at a time.
pub type Batch {
  cubes: Cubes,
  mirror: Bool,  // whether a shape and its mirror image get one key
  rows: [[Cell; batch_capacity + cell_lanes]; max_cubes] =
    [[origin; batch_capacity + cell_lanes]; max_cubes],
  pub readonly size: Size = 0,
} where size <= batch_capacity and cubes >= 2

pub spec fn Batch.shapes(self) -> [List<Cell>] {
  opaque

  claim result.size == @size and every i in 0..@size {
    result[i].size == @cubes and every cube in 0..@cubes { result[i][cube] == @rows[cube][i] }
  }

  range_list(0, @size).map(i => range_list(0, @cubes).map(cube => @rows[cube][i]))
}

// Whether it's the least of the shape's keys in its best rotations.
pub spec fn is_canonical_key(key: ShapeKey, cells: [Cell]) -> Bool {
  is_tried_key(key, cells) and every rotation in 0..rotations {
    if is_best(scores_of(cells), rotation) { is_no_greater(key, cells, rotation) }
  }
}

spec fn reflected(cells: [Cell]) -> [Cell] {
  opaque

  claim result.size == cells.size
    and every i, cell in cells { result[i] == shape.reflected_cell(cell) }

  cells.map(cell => shape.reflected_cell(cell))
}

// Whether it's the lesser of the shape's canonical key and its mirror image's.
pub spec fn is_pair_key(key: ShapeKey, cells: [Cell]) -> Bool {
  any own: ShapeKey {
    any other: ShapeKey {
      is_canonical_key(own, cells)
        and is_canonical_key(other, reflected(cells))
        and key == min(own, other)
    }
  }
}

pub fn Batch.new(cubes: Cubes, mirror: Bool = false) -> Batch { Batch { cubes, mirror } }

// Adds a shape, given the cell of each of its parent's cubes, and that of the new one.
pub inline fn Batch.add(edit self, parent_cell: fn(Int) -> Cell, new_cell: Cell) {
  require @size < batch_capacity
  claim @cubes == old @cubes and @size == old @size + 1
  claim every i, earlier in (old self).shapes() { @shapes()[i] == earlier }
  claim every cube, cell in @shapes()[old @size] {
    cell == if cube < @cubes - 1 { parent_cell(cube) } else { new_cell }
  }

  at = @size
  for cube in 0..@cubes - 1 { @rows[cube][at] = parent_cell(cube) }
  @rows[@cubes - 1][at] = new_cell
  @size = at + 1
}

// Returns the shapes' keys, in order, and empties the batch.
pub fn Batch.take_keys(edit self) -> List<ShapeKey> {
  spec shapes = (old self).shapes()
  claim @size == 0
    and @cubes == old @cubes
    and @mirror == old @mirror
    and result.size == shapes.size
  claim every i, key in result {
    if @mirror { is_pair_key(key, shapes[i]) } else { is_canonical_key(key, shapes[i]) }
  }

  var keys = @rotation_keys()
  if @mirror {
    @reflect()
    for i, key in @rotation_keys() { keys[i] = min(keys[i], key) }
  }

  @size = 0
  keys
}

// Takes every cube to the other side of the origin, which is a reflection and a half turn.
simd fn Batch.reflect(edit self) {
  claim @size == old @size and @cubes == old @cubes and @mirror == old @mirror
  claim every i, cells in (old self).shapes() { @shapes()[i] == reflected(cells) }

  for cube in 0..@cubes {
    invariant every done in 0..cube {
      every i in 0..@size { @rows[done][i] == shape.reflected_cell((old @rows)[done][i]) }
    }

    reflect_row(edit @rows[cube][..@size])
  }
}

inline fn reflect_row(edit cells: [Cell]) {
  claim every i, cell in old cells { cells[i] == shape.reflected_cell(cell) }

  for edit cell in cells { cell = shape.reflected_cell(cell) }
}

// Returns keys that keep mirror images apart.
fn Batch.rotation_keys(self) -> List<ShapeKey> {
  spec shapes = @shapes()
  claim result.size == shapes.size
  claim every i, key in result { is_canonical_key(key, shapes[i]) }

  var keys = List.filled(@size, u64.max_value()), group = Trials {}, ties = Trials {}
  var first: Size = 0
  while first < @size {
    invariant ties.are_of(shapes, @cubes) and ties.cover(keys, shapes, first)

    @load(first, edit group)
    group.try_best_rotations(first, @cubes, edit ties, edit keys, proof_only(shapes))
    first = min(first + cell_lanes, @size)
  }

  ties.run(@cubes, edit keys, proof_only(shapes))
  keys
}

// Copies the shapes from `first` on to a group's lanes.
inline fn Batch.load(self, first: Size, edit group: Trials) {
  proved require first < @size
  claim group.size == min(cell_lanes, @size - first)
  claim every k in 0..group.size { cells_in(group.cells, @cubes, k) == @shapes()[first + k] }

  for cube in 0..@cubes {
    group.cells[cube].copy_from(@rows[cube][first..first + cell_lanes])
  }

  group.size = min(cell_lanes, @size - first)
}

// A batch's shapes, for the proofs.
type Shapes = ProofOnly<List<List<Cell>>>

// Shapes that are each to be packed in one rotation. An owner is the shape's place in its batch.
type Trials {
  cells: CellRows = [[origin; cell_lanes]; max_cubes],
  rotations: [Rotation; cell_lanes] = [0; cell_lanes],
  owners: [Size; cell_lanes] = [0; cell_lanes],
  size: Size = 0,
} where size <= cell_lanes

// A shape's first rotation is tried where it lies. Its others are gathered from many groups.
inline fn Trials.try_best_rotations(
  edit self,
  first: Size,
  cubes: Cubes,
  edit ties: Trials,
  edit keys: [ShapeKey],
  shapes: Shapes,
) {
  proved require first + @size <= shapes.size and are_tried_keys(keys, shapes)
  proved require every k in 0..@size { cells_in(@cells, cubes, k) == shapes[first + k] }
  proved require ties.are_of(shapes, cubes) and ties.cover(keys, shapes, first)
  claim are_tried_keys(keys, shapes)
  claim ties.are_of(shapes, cubes) and ties.cover(keys, shapes, first + old @size)

  best = best_rotations(@cells, cubes)
  for k in 0..@size {
    rotation: Rotation = best[k].trailing_zeros()
    proof the_first_bit_is_taken(best[k])
    (@rotations[k], @owners[k]) = (rotation, first + k)
    ties.add_all(@cells, k, first + k, without_first(best[k]), cubes, edit keys, shapes)
  }

  spec (group, before) = (self, keys)
  @run(cubes, edit keys, shapes)
  proof a_group_is_covered(group, ties, before, keys, shapes, first)
}

// Adds a trial of one lane's shape for each rotation in a set, and runs them when the lanes fill.
inline fn Trials.add_all(
  edit self,
  source: CellRows,
  lane: Size,
  owner: Size,
  set: RotationSet,
  cubes: Cubes,
  edit keys: [ShapeKey],
  shapes: Shapes,
) {
  proved require lane < cell_lanes
    and owner < shapes.size
    and cells_in(source, cubes, lane) == shapes[owner]
  proved require every rotation in 0..rotations {
    if has_bit32(set, rotation) { is_best(scores_of(shapes[owner]), rotation) }
  }

  proved require are_tried_keys(keys, shapes) and @are_of(shapes, cubes)
  claim are_tried_keys(keys, shapes) and @are_of(shapes, cubes)
  claim loses_no_trial(old self, old keys, self, keys, shapes)
  claim every rotation in 0..rotations {
    if has_bit32(set, rotation) { @account_for(keys, shapes, owner, rotation) }
  }

  var left = set
  while left != 0 {
    invariant are_tried_keys(keys, shapes) and @are_of(shapes, cubes)
    invariant every each in 0..rotations {
      if has_bit32(left, each) {
        has_bit32(set, each)
      } else {
        not has_bit32(set, each) or @account_for(keys, shapes, owner, each)
      }
    }

    rotation: Rotation = left.trailing_zeros()
    spec before = self
    @add(source, lane, owner, cubes, rotation)
    proof a_trial_is_added(before, self, keys, shapes, cubes)
    if @size == cell_lanes { @run(cubes, edit keys, shapes) }
    left = without_first(left)
  }
}

inline fn Trials.add(
  edit self,
  source: CellRows,
  lane: Size,
  owner: Size,
  cubes: Cubes,
  rotation: Rotation,
) {
  require @size < cell_lanes, lane < cell_lanes
  spec at = old @size
  claim has_one_more(old self, self, cubes) and @rotations[at] == rotation and @owners[at] == owner
  claim cells_in(@cells, cubes, at) == cells_in(source, cubes, lane)

  for cube in 0..cubes { @cells[cube][@size] = source[cube][lane] }

  (@rotations[@size], @owners[@size]) = (rotation, owner)
  @size += 1
}

// Uses up the trials, and leaves each owner with the least key that it has had.
simd fn Trials.run(edit self, cubes: Cubes, edit keys: [ShapeKey], shapes: Shapes) {
  proved require are_tried_keys(keys, shapes) and @are_of(shapes, cubes)
  claim @size == 0 and are_tried_keys(keys, shapes) and have_not_risen(old keys, keys)
  claim (old self).have_run(keys, shapes, old @size)
  claim loses_no_trial(old self, old keys, self, keys, shapes)

  turn_lanes(edit @cells, cubes, @rotations)
  faces = walk.find_faces(edit @cells, cubes)
  for k in 0..@size {
    key = packing.pack(cubes, cube => faces[cube][k])
    spec found = walk.walk_in(@cells, faces, cubes, k)
    prove found.covers(turned(shapes[@owners[k]], @rotations[k]))
    proof one_more_has_run(old self, keys, shapes, cubes, k, key)
    keys[@owners[k]] = min(keys[@owners[k]], key)
  }

  @size = 0
}

inline fn turn_lanes(edit cells: CellRows, cubes: Cubes, turns: [Rotation; cell_lanes]) {
  claim every k in 0..cell_lanes {
    cells_in(cells, cubes, k) == turned(cells_in(old cells, cubes, k), turns[k])
  }

  var per_x = [i16(0); cell_lanes], per_y = [i16(0); cell_lanes], per_z = [i16(0); cell_lanes]
  for k in 0..cell_lanes {
    stride = strides[turns[k]]
    (per_x[k], per_y[k], per_z[k]) = (stride[0], stride[1], stride[2])
  }

  for cube in 0..cubes {
    invariant every done in 0..cube {
      every k in 0..cell_lanes {
        cells[done][k] == turned_cell((old cells)[done][k], turns[k])
      }
    }

    var row = cells[cube]
    for k in 0..cell_lanes { row[k] = with_strides(row[k], per_x[k], per_y[k], per_z[k]) }
    prove every k in 0..cell_lanes { row[k] == turned_cell(cells[cube][k], turns[k]) } by {
      the_strides_turn_a_cell(cells[cube][k], turns[k])
    }

    cells[cube] = row
  }
}

inline fn with_strides(cell: Cell, per_x: i16, per_y: i16, per_z: i16) -> Cell {
  (x, y, z) = coordinates(cell)
  origin +% u16.wrap(x *% per_x +% y *% per_y +% z *% per_z)
}

// Returns, for each shape, the rotations that take a direction with the top score to x, and one
// with the top score of those across it to y.
simd fn best_rotations(cells: CellRows, cubes: Cubes) -> [RotationSet; cell_lanes] {
  claim every k in 0..cell_lanes {
    result[k] < 1 << rotations and every rotation in 0..rotations {
      has_bit32(result[k], rotation) == is_best(scores_of(cells_in(cells, cubes, k)), rotation)
    }
  }

  scores = score_directions(cells, cubes)
  var best = [u32(0); cell_lanes]
  for first in 0..directions {
    invariant every k in 0..cell_lanes {
      are_best_before(best[k], scores_of(cells_in(cells, cubes, k)), first)
    }

    spec before = best
    (a, b, c, d) = (across[first][0], across[first][1], across[first][2], across[first][3])
    for k in 0..cell_lanes {
      turns = best_turns(
        scores[first][k],
        scores[first ^ 1][k],
        scores[a][k],
        scores[b][k],
        scores[c][k],
        scores[d][k],
      )
      best[k] |= turns <<% (4 * first)
    }

    prove every k in 0..cell_lanes {
      are_best_before(best[k], scores_of(cells_in(cells, cubes, k)), first + 1)
    } by {
      four_more_rotations(before[k], scores_of(cells_in(cells, cubes, k)), first)
    }
  }

  best
}

// Given the scores of a direction, its opposite and the four across it, has a bit for each of those
// four that goes with it.
inline fn best_turns(first: i32, opposite: i32, a: i32, b: i32, c: i32, d: i32) -> u32 {
  top = max(max(a, b), max(c, d))
  turns = bit_if(a == top, 0) | bit_if(b == top, 1) | bit_if(c == top, 2) | bit_if(d == top, 3)
  if first >= max(top, opposite) { turns } else { 0 }
}

inline fn bit_if(is_set: Bool, bit: Rotation) -> RotationSet {
  if is_set { 1 << bit } else { 0 }
}

// Scores each direction by the shape's skew along it, and then by its spread. Both are taken about
// the center of mass, so they don't depend on where the shape is. A score may wrap, since all that
// matters is that every copy of the shape gets the same one.
inline fn score_directions(cells: CellRows, cubes: Cubes) -> [[i32; cell_lanes]; directions] {
  claim every direction in 0..directions {
    every k in 0..cell_lanes {
      result[direction][k] == scores_of(cells_in(cells, cubes, k))[direction]
    }
  }

  var x_sums = no_sums, y_sums = no_sums, z_sums = no_sums
  for cube in 0..cubes {
    invariant x_sums.are_of(cells, cubes, 0, cube)
      and y_sums.are_of(cells, cubes, 2, cube)
      and z_sums.are_of(cells, cubes, 4, cube)

    var x = [i16(0); cell_lanes], y = [i16(0); cell_lanes], z = [i16(0); cell_lanes]
    for k in 0..cell_lanes { (x[k], y[k], z[k]) = coordinates(cells[cube][k]) }
    prove every k in 0..cell_lanes {
      Point { x: x[k], y: y[k], z: z[k] } == shape.point_at(cells_in(cells, cubes, k)[cube])
    }

    x_sums.add(x)
    y_sums.add(y)
    z_sums.add(z)
  }

  (x_up, x_down) = x_sums.scores(cubes)
  (y_up, y_down) = y_sums.scores(cubes)
  (z_up, z_down) = z_sums.scores(cubes)
  [x_up, x_down, y_up, y_down, z_up, z_down]
}

// These add up one coordinate's first three powers. A rod has the most, 23,409, so none wraps.
type Sums { firsts: [i16; cell_lanes], seconds: [i16; cell_lanes], thirds: [i16; cell_lanes] }

const no_sums = Sums { firsts: [0; cell_lanes], seconds: [0; cell_lanes], thirds: [0; cell_lanes] }

inline fn Sums.add(edit self, along: [i16; cell_lanes]) {
  claim every k in 0..cell_lanes { @in_lane(k) == with_powers((old self).in_lane(k), along[k]) }

  for k in 0..cell_lanes {
    @firsts[k] +%= along[k]
    @seconds[k] +%= along[k] *% along[k]
    @thirds[k] +%= along[k] *% along[k] *% along[k]
  }
}

// Returns the scores for up the axis, and down it.
inline fn Sums.scores(self, cubes: Cubes) -> ([i32; cell_lanes], [i32; cell_lanes]) {
  claim every k in 0..cell_lanes { (result.0[k], result.1[k]) == scores_for(@in_lane(k), cubes) }

  var up = [i32(0); cell_lanes], down = [i32(0); cell_lanes]
  for k in 0..cell_lanes {
    (up[k], down[k]) = axis_scores(i32(cubes), @firsts[k], @seconds[k], @thirds[k])
  }

  (up, down)
}

inline fn axis_scores(n: i32, s1: i32, s2: i32, s3: i32) -> (i32, i32) {
  spread = n *% s2 -% s1 *% s1
  skew = n *% n *% s3 -% 3 *% n *% s1 *% s2 +% 2 *% s1 *% s1 *% s1
  (spread +% 4096 *% skew, spread -% 4096 *% skew)
}
