// Why each of a shape's best rotations is tried, whichever lane and group it falls in.
part of canonical

spec fn turned_cell(cell: Cell, rotation: Rotation) -> Cell {
  opaque

  u16.wrap(shape.number_of(motion_of(rotation).turn(shape.point_at(cell))))
}

spec fn turned(cells: [Cell], rotation: Rotation) -> [Cell] {
  cells.map(cell => turned_cell(cell, rotation))
}

proof fn the_strides_turn_a_cell(cell: Cell, rotation: Rotation) {
  spec stride = strides[rotation]
  claim with_strides(cell, stride[0], stride[1], stride[2]) == turned_cell(cell, rotation)

  (x, y, z) = coordinates(cell)
  the_strides_turn_a_point(shape.point_at(cell), rotation)
  wrapping_can_wait(x, y, z, stride[0], stride[1], stride[2])
}

proof fn the_strides_turn_a_point(point: Point, rotation: Rotation) {
  spec stride = strides[rotation]
  claim shape.number_of(motion_of(rotation).turn(point))
    == Int(origin) + point.x * stride[0] + point.y * stride[1] + point.z * stride[2]
}

proof fn wrapping_can_wait(x: i16, y: i16, z: i16, a: i16, b: i16, c: i16) {
  claim origin +% u16.wrap(x *% a +% y *% b +% z *% c)
    == u16.wrap(Int(origin) + Int(x) * a + Int(y) * b + Int(z) * c)
}

spec fn is_key_in(key: ShapeKey, cells: [Cell], rotation: Rotation) -> Bool {
  opaque

  any found: Walk {
    found.covers(turned(cells, rotation)) and key == packing.key_for(found.faces)
  }
}

spec fn is_no_greater(key: ShapeKey, cells: [Cell], rotation: Rotation) -> Bool {
  opaque

  any other: ShapeKey { key <= other and is_key_in(other, cells, rotation) }
}

// A shape has the greatest number until it has been tried.
spec fn is_tried_key(key: ShapeKey, cells: [Cell]) -> Bool {
  opaque

  claim result or key != u64.max_value()

  key == u64.max_value() or any rotation in 0..rotations {
    is_best(scores_of(cells), rotation) and is_key_in(key, cells, rotation)
  }
}

spec fn are_tried_keys(keys: [ShapeKey], shapes: [List<Cell>]) -> Bool {
  keys.size == shapes.size and every i, key in keys { is_tried_key(key, shapes[i]) }
}

spec fn have_not_risen(before: [ShapeKey], after: [ShapeKey]) -> Bool {
  after.size == before.size and every i, key in after { key <= before[i] }
}

spec fn Trials.are_of(self, shapes: [List<Cell>], cubes: Cubes) -> Bool {
  cubes >= 2 and every k in 0..@size {
    @owners[k] < shapes.size
      and cells_in(@cells, cubes, k) == shapes[@owners[k]]
      and is_best(scores_of(shapes[@owners[k]]), @rotations[k])
  }
}

// Whether a shape's key allows for that rotation, or will once these have been run.
spec fn Trials.account_for(
  self,
  keys: [ShapeKey],
  shapes: [List<Cell>],
  owner: Int,
  rotation: Rotation,
) -> Bool {
  opaque

  0 <= owner < min(keys.size, shapes.size)
    and (is_no_greater(keys[owner], shapes[owner], rotation)
      or any k in 0..@size { @owners[k] == owner and @rotations[k] == rotation })
}

spec fn Trials.cover_others(
  self,
  keys: [ShapeKey],
  shapes: [List<Cell>],
  owner: Int,
  left_out: Int,
) -> Bool {
  0 <= owner < shapes.size and every rotation in 0..rotations {
    if rotation != left_out and is_best(scores_of(shapes[owner]), rotation) {
      @account_for(keys, shapes, owner, rotation)
    }
  }
}

spec fn Trials.cover(self, keys: [ShapeKey], shapes: [List<Cell>], count: Int) -> Bool {
  every owner in 0..count { @cover_others(keys, shapes, owner, -1) }
}

spec fn loses_no_trial(
  before: Trials,
  old_keys: [ShapeKey],
  after: Trials,
  keys: [ShapeKey],
  shapes: [List<Cell>],
) -> Bool {
  every owner in 0..shapes.size {
    every rotation in 0..rotations {
      if before.account_for(old_keys, shapes, owner, rotation) {
        after.account_for(keys, shapes, owner, rotation)
      }
    }
  }
}

spec fn has_one_more(before: Trials, after: Trials, cubes: Cubes) -> Bool {
  after.size == before.size + 1 and every k in 0..before.size {
    after.owners[k] == before.owners[k]
      and after.rotations[k] == before.rotations[k]
      and cells_in(after.cells, cubes, k) == cells_in(before.cells, cubes, k)
  }
}

proof fn a_trial_is_added(
  before: Trials,
  after: Trials,
  keys: [ShapeKey],
  shapes: [List<Cell>],
  cubes: Cubes,
) {
  require has_one_more(before, after, cubes),
    after.owners[before.size] < min(keys.size, shapes.size)
  claim loses_no_trial(before, keys, after, keys, shapes)
  claim after.account_for(keys, shapes, after.owners[before.size], after.rotations[before.size])
}

proof fn the_first_bit_is_taken(set: RotationSet) {
  require set != 0

  spec first = set.trailing_zeros()
  claim first < 32 and has_bit32(set, first)
  claim every bit in 0..32 {
    has_bit32(without_first(set), bit) == (has_bit32(set, bit) and bit != first)
  }
}

spec fn Trials.have_run(self, keys: [ShapeKey], shapes: [List<Cell>], count: Int) -> Bool {
  count <= cell_lanes and every k in 0..count {
    @owners[k] < min(keys.size, shapes.size)
      and is_no_greater(keys[@owners[k]], shapes[@owners[k]], @rotations[k])
  }
}

proof fn one_more_has_run(
  trials: Trials,
  keys: [ShapeKey],
  shapes: [List<Cell>],
  cubes: Cubes,
  lane: Int,
  key: ShapeKey,
) {
  require 0 <= lane < trials.size, trials.are_of(shapes, cubes), are_tried_keys(keys, shapes)

  spec owner = trials.owners[lane]

  require trials.have_run(keys, shapes, lane), is_key_in(key, shapes[owner], trials.rotations[lane])

  spec after = keys.with_item_at(owner, min(keys[owner], key))
  claim are_tried_keys(after, shapes) and trials.have_run(after, shapes, lane + 1)
}

proof fn all_have_run(
  before: Trials,
  old_keys: [ShapeKey],
  after: Trials,
  keys: [ShapeKey],
  shapes: [List<Cell>],
) {
  require have_not_risen(old_keys, keys),
    before == after or before.have_run(keys, shapes, before.size)
  claim loses_no_trial(before, old_keys, after, keys, shapes)
}

proof fn a_group_is_covered(
  group: Trials,
  ties: Trials,
  before: [ShapeKey],
  after: [ShapeKey],
  shapes: [List<Cell>],
  first: Size,
) {
  require have_not_risen(before, after),
    ties.cover(before, shapes, first),
    group.have_run(after, shapes, group.size)
  require every k in 0..group.size {
    group.owners[k] == first + k
      and ties.cover_others(before, shapes, first + k, group.rotations[k])
  }

  claim ties.cover(after, shapes, first + group.size)

  all_have_run(ties, before, ties, after, shapes)
}
