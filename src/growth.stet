// Grows shapes by one cube, on the faces that a survey chooses.
import masks
import ./canonical { Batch, batch_capacity }
import ./packing { ShapeKey, Trees, row_lanes, zeros }
import ./shape { Cell, Cubes, directions, max_cubes, neighbor, origin, x_stride, y_stride }
import ./survey { Survey }

// One thread's working space for growing shapes of one size.
pub type Grower { parent_cubes: Cubes, survey: Box<Survey>, children: Box<Batch> }

pub fn Grower.new(parent_cubes: Cubes) -> Grower {
  require parent_cubes < max_cubes

  Grower {
    parent_cubes,
    survey: Box.of(Survey.new(parent_cubes)),
    children: Box.of(Batch.new(parent_cubes + 1)),
  }
}

// Passes on keys of shapes that are one of the parents with one more cube. Given every shape of
// the parents' size, that's every shape of the next size, though some come more than once.
pub fn Grower.grow<E>(edit self, parents: [ShapeKey], visit: fn([ShapeKey]) fails E) {
  var trees: Trees = [zeros; max_cubes]
  for group in parents.chunks(row_lanes) {
    var keys = [group[0]; row_lanes]
    keys[..group.size].copy_from(group)
    packing.unpack(keys, @parent_cubes, edit trees)
    @survey.run(trees)
    @add_to_batch(u64.max_value() >> (row_lanes - group.size), visit)
  }

  if @children.size > 0 { visit(@children.take_keys()) }
}

// Adds the chosen children of the parents in some lanes.
simd fn Grower.add_to_batch<E>(edit self, used_lanes: u64, visit: fn([ShapeKey]) fails E) {
  var cells = [[origin; row_lanes]; max_cubes]
  for cube in 1..@parent_cubes {
    [x, y, z] = @survey.places[cube]
    for k in 0..row_lanes { cells[cube][k] = cell_at(x[k], y[k], z[k]) }
  }

  for cube in 0..@parent_cubes {
    chosen = @survey.chosen[cube]
    each_bit(used_lanes & masks.bitmask_x64(k => chosen[k] != 0), lane => {
      if @children.size + directions > batch_capacity { visit(@children.take_keys()) }
      each_bit(chosen[lane], direction => {
        @children.add(old_cube => cells[old_cube][lane], neighbor(cells[cube][lane], direction))
      })
    })
  }
}

inline fn cell_at(x: u8, y: u8, z: u8) -> Cell {
  origin +% u16.wrap(signed(x) *% x_stride +% signed(y) *% y_stride +% signed(z))
}

inline fn signed(coordinate: u8) -> i16 { i16(i8.wrap(coordinate)) }

inline fn each_bit<E>(bits: u64, visit: fn(masks.Lane64) fails E) {
  var left = bits
  while left != 0 {
    visit(masks.first_set_bit(left))
    left = masks.clear_first_set_bit(left)
  }
}
