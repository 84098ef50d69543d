// Grows shapes by one cube, on the faces that a survey chooses, and gives each child the key of its
// canonical form.
//
// Most shapes have one top tip, and what's left without it has no symmetry. Such a shape's
// canonical form is that of what's left, with the tip put back. Its parent is already in that form,
// so the child needs no turning, and its key is the parent's rank and the tip's face. Any other
// shape can be reached in several ways, so it's turned and walked afresh, which gives them all one
// key. If mirror images are one shape, a reflection counts as a symmetry too.
part proofs/growth

import masks
import ./geometry
import ./canonical { Batch, batch_capacity }
import ./fitting { Sides }
import ./packing { ByteRow, ShapeKey, Trees, byte_lanes, zeros }
import ./shape { Cell, Cubes, directions, max_cubes, neighbor, origin, x_stride, y_stride }
import ./survey { FaceSets, Survey, has_face }

// Keys are passed on in long runs, so that the survey and the scatter take turns in the L1 cache.
const keys_at_once = 4096

// This also has room for a child on every face of a row of parents, and a vector more.
type KeyBuffer = [ShapeKey; key_room]
const key_room = keys_at_once + byte_lanes * directions * max_cubes + 8

// The directions in each set of a cube's faces, and then zeros.
const members: Members = list_members()

type Members = [[u8; 8]; 1 << directions]
  where every set in 0..64 { lists_members(it[set], u8(set)) }

fn lists_members(list: [u8; 8], set: u8) -> Bool {
  count = set.count_ones()
  (every k in 0..count { list[k] < 6 }) and every direction in 0..6 {
    ((set >> direction) & 1 == 1) == any k in 0..count { Int(list[k]) == direction }
  }
}

fn list_members() -> [[u8; 8]; 1 << directions] {
  var lists = [[u8(0); 8]; 1 << directions]
  for set in 0..1 << directions {
    for direction in 0..directions {
      if (set >> direction) & 1 == 1 {
        lists[set][(set % (1 << direction)).count_ones()] = u8(direction)
      }
    }
  }

  lists
}

// One thread's working space for growing shapes of one size.
pub type Grower {
  parent_cubes: Cubes,
  box: Sides?,
  survey: Box<Survey>,
  // The parents' cells, a row for each cube.
  cells: Box<[[Cell; byte_lanes]; max_cubes]>,
  to_turn: Box<Batch>,
  keys: Box<KeyBuffer>,
}

pub fn Grower.new(parent_cubes: Cubes, box: Sides? = none, mirror: Bool = false) -> Grower {
  require parent_cubes < max_cubes

  Grower {
    parent_cubes,
    box,
    survey: Box.of(Survey.new(parent_cubes, mirror)),
    cells: Box.of([[origin; byte_lanes]; max_cubes]),
    to_turn: Box.of(Batch.new(parent_cubes + 1, mirror)),
    keys: Box.of([u64(0); key_room]),
  }
}

// Passes on keys of shapes that are one of the parents with one more cube. Given one key for
// each shape of the parents' size, that's one key for each shape of the next, though some come more
// than once. With a box, that goes for the shapes that fit it.
pub fn Grower.grow<E>(edit self, parents: [ShapeKey], visit: fn([ShapeKey]) fails E) {
  var trees: Trees = [zeros; max_cubes], count: Size = 0
  for group in parents.chunks(byte_lanes) {
    packing.unpack(group, @parent_cubes, edit trees)
    @survey.run(trees)
    if @box is some(sides) {
      @survey.keep_only(fitting.faces_that_fit(@survey.layout, sides))
    }

    used_lanes = u64.max_value() >> (byte_lanes - group.size)
    bodies = packing.body_keys(trees, @parent_cubes)
    count = list_sole_children(@survey, bodies, used_lanes, edit @keys, count)
    if count >= keys_at_once { visit(@keys[..replace(edit count, 0)]) }
    @add_to_batch(used_lanes, visit)
  }

  visit(@keys[..count])
  if @to_turn.size > 0 { visit(@to_turn.take_keys()) }
}

type Bodies = [ShapeKey; byte_lanes]

// Whether it's the key of a child on one of a cube's chosen faces, in one of those lanes.
spec fn is_child_key(
  key: ShapeKey,
  chosen: ByteRow,
  cube: Int,
  bodies: Bodies,
  lanes: u64,
) -> Bool {
  opaque

  any lane in 0..byte_lanes {
    has_bit(lanes, lane) and is_on_a_face(key, bodies[lane] +% u64.wrap(6 * cube), chosen[lane])
  }
}

spec fn is_on_a_face(key: ShapeKey, first_key: ShapeKey, faces: u8) -> Bool {
  opaque

  key -% first_key < 6 and has_face(faces, Int(key -% first_key))
}

// Writes the keys of the children that need no turning from `first` on, and returns where they end.
simd fn list_sole_children(
  surveyed: Survey,
  bodies: Bodies,
  used_lanes: u64,
  edit keys: KeyBuffer,
  first: Size,
) -> Size {
  require first <= key_room
  claim result <= key_room

  // No child is left out, no earlier key is overwritten, and no other key is added.
  claim every key: ShapeKey {
    keys[..result].has(key)
      == ((old keys)[..first].has(key) or any cube in 0..surveyed.layout.cubes {
        is_child_key(key, surveyed.sole[cube], cube, bodies, used_lanes)
      })
  }

  var count = first
  for cube in 0..surveyed.layout.cubes {
    count = list_on_cube(surveyed.sole[cube], cube, bodies, used_lanes, edit keys, count)
  }

  count
}

inline fn list_on_cube(
  sole: ByteRow,
  cube: Int,
  bodies: Bodies,
  used_lanes: u64,
  edit keys: [ShapeKey],
  first: Size,
) -> Size {
  proved require first <= keys.size and 0 <= cube < max_cubes
  claim result <= keys.size
  claim every key: ShapeKey {
    keys[..result].has(key)
      == ((old keys)[..first].has(key) or is_child_key(key, sole, cube, bodies, used_lanes))
  }

  var count = first, left = used_lanes & masks.bitmask_x64(k => sole[k] != 0)
  while left != 0 {
    invariant every key: ShapeKey {
      keys[..count].has(key)
        == ((old keys)[..first].has(key)
          or is_child_key(key, sole, cube, bodies, used_lanes & ~left))
    }

    lane = masks.first_set_bit(left)
    count = list_on_faces(bodies[lane] +% u64(directions * cube), sole[lane], edit keys, count)
    proof one_more_lane(sole, cube, bodies, used_lanes, left)
    left = masks.clear_first_set_bit(left)
  }

  count
}

// All of a cube's keys are written as one vector, whose spare lanes the next cube's overwrite.
inline fn list_on_faces(
  first_key: ShapeKey,
  chosen: u8,
  edit keys: [ShapeKey],
  first: Size,
) -> Size {
  claim first <= result <= keys.size
  claim every key: ShapeKey {
    keys[..result].has(key)
      == ((old keys)[..first].has(key) or is_on_a_face(key, first_key, chosen))
  }

  faces = chosen % 64
  edit vector = keys[first..first + 8]
  for k in 0..8 { vector[k] = first_key +% u64(members[faces][k]) }
  end = first + faces.count_ones()
  proof the_members_are_the_faces(first_key, chosen, keys[first..end])
  end
}

// Adds the children that have to be turned, for the parents in some lanes.
simd fn Grower.add_to_batch<E>(edit self, used_lanes: u64, visit: fn([ShapeKey]) fails E) {
  edit cells = @cells[..]
  for cube in 1..@parent_cubes {
    [x, y, z] = @survey.layout.places[cube]
    for k in 0..byte_lanes { cells[cube][k] = cell_at(x[k], y[k], z[k]) }
  }

  for cube in 0..@parent_cubes {
    repeated = @survey.repeated[cube]
    each_bit(used_lanes & masks.bitmask_x64(k => repeated[k] != 0), lane => {
      if @to_turn.size + directions > batch_capacity { visit(@to_turn.take_keys()) }
      each_bit(repeated[lane], direction => {
        @to_turn.add(old_cube => cells[old_cube][lane], neighbor(cells[cube][lane], direction))
      })
    })
  }
}

inline fn cell_at(x: u8, y: u8, z: u8) -> Cell {
  origin +% u16.wrap(signed(x) *% x_stride +% signed(y) *% y_stride +% signed(z))
}

inline fn signed(coordinate: u8) -> i16 { i16(i8.wrap(coordinate)) }

inline fn each_bit<E>(bits: u64, visit: fn(masks.Lane64) fails E) {
  var left = bits
  while left != 0 {
    visit(masks.first_set_bit(left))
    left = masks.clear_first_set_bit(left)
  }
}
