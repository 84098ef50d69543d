// Grows shapes by one cube, on the faces that a survey chooses, and gives each child the key of its
// canonical form.
//
// Most shapes have one top tip, and what's left without it has no symmetry. Such a shape's
// canonical form is that of what's left, with the tip put back. Its parent is already in that form,
// so the child needs no turning, and its key is the parent's rank and the tip's face. Any other
// shape can be reached in several ways, so it's turned and walked afresh, which gives them all one
// key.
import masks
import ./canonical { Batch, batch_capacity }
import ./packing { ShapeKey, Trees, row_lanes, zeros }
import ./shape { Cell, Cubes, directions, max_cubes, neighbor, origin, x_stride, y_stride }
import ./survey { Survey }

// Keys are passed on in long runs, so that the survey and the scatter take turns in the L1 cache.
const keys_at_once = 4096

// This also has room for a child on every face of a row of parents, and a vector more.
type KeyBuffer = [ShapeKey; key_room]
const key_room = keys_at_once + row_lanes * directions * max_cubes + 8

// The directions in each set of a cube's faces, and then zeros.
const members = list_members()

fn list_members() -> [[u8; 8]; 1 << directions] {
  var lists = [[u8(0); 8]; 1 << directions]
  for set in 0..1 << directions {
    for direction in 0..directions {
      if (set >> direction) & 1 == 1 {
        lists[set][(set % (1 << direction)).count_ones()] = u8(direction)
      }
    }
  }

  lists
}

// One thread's working space for growing shapes of one size.
pub type Grower {
  parent_cubes: Cubes,
  survey: Box<Survey>,
  // The parents' cells, a row for each cube.
  cells: Box<[[Cell; row_lanes]; max_cubes]>,
  to_turn: Box<Batch>,
  keys: Box<KeyBuffer>,
}

pub fn Grower.new(parent_cubes: Cubes) -> Grower {
  require parent_cubes < max_cubes

  Grower {
    parent_cubes,
    survey: Box.of(Survey.new(parent_cubes)),
    cells: Box.of([[origin; row_lanes]; max_cubes]),
    to_turn: Box.of(Batch.new(parent_cubes + 1)),
    keys: Box.of([u64(0); key_room]),
  }
}

// Passes on keys of shapes that are one of the parents with one more cube. Given one key for
// each shape of the parents' size, that's one key for each shape of the next, though some come more
// than once.
pub fn Grower.grow<E>(edit self, parents: [ShapeKey], visit: fn([ShapeKey]) fails E) {
  var trees: Trees = [zeros; max_cubes], count: Size = 0
  for group in parents.chunks(row_lanes) {
    packing.unpack(group, @parent_cubes, edit trees)
    @survey.run(trees)
    used_lanes = u64.max_value() >> (row_lanes - group.size)
    count = @list_sole_children(packing.body_keys(trees, @parent_cubes), used_lanes, count)
    if count >= keys_at_once { visit(@keys[..replace(edit count, 0)]) }
    @add_to_batch(used_lanes, visit)
  }

  visit(@keys[..count])
  if @to_turn.size > 0 { visit(@to_turn.take_keys()) }
}

// Writes the keys of the children that need no turning from `first` on, and returns where they end.
// All of a cube's keys are written as one vector, whose spare lanes the next cube's overwrite.
simd fn Grower.list_sole_children(
  edit self,
  bodies: [ShapeKey; row_lanes],
  used_lanes: u64,
  first: Size,
) -> Size {
  var count = first
  edit keys = @keys[..]
  for cube in 0..@parent_cubes {
    sole = @survey.sole[cube]
    each_bit(used_lanes & masks.bitmask_x64(k => sole[k] != 0), lane => {
      (faces, first_key) = (sole[lane] % 64, bodies[lane] +% u64(directions * cube))
      edit vector = keys[count..count + 8]
      for k in 0..8 { vector[k] = first_key +% u64(members[faces][k]) }
      count += faces.count_ones()
    })
  }

  count
}

// Adds the children that have to be turned, for the parents in some lanes.
simd fn Grower.add_to_batch<E>(edit self, used_lanes: u64, visit: fn([ShapeKey]) fails E) {
  edit cells = @cells[..]
  for cube in 1..@parent_cubes {
    [x, y, z] = @survey.places[cube]
    for k in 0..row_lanes { cells[cube][k] = cell_at(x[k], y[k], z[k]) }
  }

  for cube in 0..@parent_cubes {
    repeated = @survey.repeated[cube]
    each_bit(used_lanes & masks.bitmask_x64(k => repeated[k] != 0), lane => {
      if @to_turn.size + directions > batch_capacity { visit(@to_turn.take_keys()) }
      each_bit(repeated[lane], direction => {
        @to_turn.add(old_cube => cells[old_cube][lane], neighbor(cells[cube][lane], direction))
      })
    })
  }
}

inline fn cell_at(x: u8, y: u8, z: u8) -> Cell {
  origin +% u16.wrap(signed(x) *% x_stride +% signed(y) *% y_stride +% signed(z))
}

inline fn signed(coordinate: u8) -> i16 { i16(i8.wrap(coordinate)) }

inline fn each_bit<E>(bits: u64, visit: fn(masks.Lane64) fails E) {
  var left = bits
  while left != 0 {
    visit(masks.first_set_bit(left))
    left = masks.clear_first_set_bit(left)
  }
}
