// Why two shapes get one key exactly when a rotation takes one onto the other.
part of canonical

// It doesn't matter how a shape is turned or moved, or which order its cubes come in.
pub proof fn every_rotation_has_the_same_key(
  motion: Motion,
  a: [Cell],
  a_key: ShapeKey,
  b: [Cell],
  b_key: ShapeKey,
) {
  require is_centered(a), is_centered(b), motion.takes(shape.points_at(a), shape.points_at(b))
  require is_canonical_key(a_key, a), is_canonical_key(b_key, b)
  claim a_key == b_key

  a_moved_key_is_no_less(motion, a, a_key, b, b_key)
  geometry.a_motion_can_be_undone(motion, shape.points_at(a), shape.points_at(b))
  a_moved_key_is_no_less(motion.inverse(), b, b_key, a, a_key)
}

// The key is that of a tree whose cubes are the shape's, after some rotation.
pub proof fn a_key_describes_its_shape(key: ShapeKey, cells: [Cell]) {
  require is_centered(cells), is_canonical_key(key, cells)
  claim is_key_of_a_copy(key, cells) and key <= packing.largest_key(cells.size)

  prove every rotation in 0..rotations {
    every other: ShapeKey {
      if is_key_in(other, cells, rotation) {
        is_key_of_a_copy(other, cells) and other <= packing.largest_key(cells.size)
      }
    }
  } by {
    a_tried_key_describes_its_shape(other, cells, rotation)
  }
}

pub spec fn is_key_of_a_copy(key: ShapeKey, cells: [Cell]) -> Bool {
  opaque

  any tree: Walk {
    faces = tree.faces
    packing.describes(key, faces, cells.size)
      and packing.is_tree(faces, cells.size)
      and any motion: Motion {
        motion.takes(shape.points_at(cells), geometry.shape_of(faces, cells.size))
      }
  }
}

// The rotation that takes one direction to x, and another to y.
spec fn rotation_for(x: Int, y: Int) -> Rotation {
  opaque

  require 0 <= x < 6, 0 <= y < 6, x / 2 != y / 2
  claim motion_of(result).x == x and motion_of(result).y == y by { cases x, y }

  4 * x + if y < x { y } else { y - 2 }
}

proof fn a_rotation_is_rigid(rotation: Rotation) {
  claim motion_of(rotation).is_rigid() and motion_of(rotation).shift == zero()
}

proof fn a_turned_cell_is_on_the_grid(cell: Cell, rotation: Rotation) {
  require shape.point_at(cell).is_within(17)

  spec point = shape.point_at(turned_cell(cell, rotation))
  claim point == motion_of(rotation).apply(shape.point_at(cell)) and point.is_within(17)

  moved = motion_of(rotation).turn(shape.point_at(cell))
  prove moved.is_within(17)
  prove shape.number_of(point) == shape.number_of(moved)
}

proof fn a_turned_shape_can_be_walked(cells: [Cell], rotation: Rotation) {
  require is_centered(cells)

  spec motion = motion_of(rotation)
  spec moved = turned(cells, rotation)
  claim motion.is_rigid() and walk.is_walkable(moved)
  claim every i, cell in cells {
    shape.point_at(moved[i]) == motion.apply(shape.point_at(cell))
  }

  prove every i in 0..cells.size {
    shape.point_at(moved[i]) == motion.apply(shape.point_at(cells[i]))
      and shape.point_at(moved[i]).is_within(17)
  } by {
    each_cube_is_near_the_origin(cells, i)
    a_turned_cell_is_on_the_grid(cells[i], rotation)
  }

  geometry.turning_keeps_a_polycube(motion, shape.points_at(cells))
}

proof fn a_tried_key_describes_its_shape(key: ShapeKey, cells: [Cell], rotation: Rotation) {
  require is_centered(cells), is_key_in(key, cells, rotation)
  claim is_key_of_a_copy(key, cells) and key <= packing.largest_key(cells.size)

  prove every found: Walk {
    if found.covers(turned(cells, rotation)) and key == packing.key_for(found.faces) {
      is_key_of_a_copy(key, cells) and key <= packing.largest_key(cells.size)
    }
  } by {
    a_walk_is_of_a_copy(key, cells, rotation, found)
  }
}

proof fn a_walk_is_of_a_copy(key: ShapeKey, cells: [Cell], rotation: Rotation, found: Walk) {
  require is_centered(cells),
    found.covers(turned(cells, rotation)),
    key == packing.key_for(found.faces)
  claim is_key_of_a_copy(key, cells) and key <= packing.largest_key(cells.size)

  moved = turned(cells, rotation)
  a_turned_shape_can_be_walked(cells, rotation)
  walk.a_walk_describes_its_shape(found, moved)
  packing.no_key_is_too_large(found.faces)
  start = shape.point_at(found.order[0])
  motion = Motion { ..motion_of(rotation), shift: motion_of(rotation).shift.minus(start) }
  prove every cell in cells {
    motion.apply(shape.point_at(cell))
      == motion_of(rotation).apply(shape.point_at(cell)).minus(start)
  }

  prove moved.map(cell => shape.point_at(cell).minus(start))
    == shape.points_at(cells).map(point => motion.apply(point))
  prove found.order.map(cell => shape.point_at(cell).minus(start))
    == geometry.shape_of(found.faces, cells.size)
  permutation_map(found.order, moved, cell => shape.point_at(cell).minus(start))
}

proof fn a_moved_key_is_no_less(
  motion: Motion,
  a: [Cell],
  a_key: ShapeKey,
  b: [Cell],
  b_key: ShapeKey,
) {
  require is_centered(a), is_centered(b), motion.takes(shape.points_at(a), shape.points_at(b))
  require is_canonical_key(a_key, a), is_tried_key(b_key, b)
  claim a_key <= b_key

  prove every rotation in 0..rotations {
    if is_best(scores_of(b), rotation) and is_key_in(b_key, b, rotation) { a_key <= b_key }
  } by {
    own = rotation_after(motion, rotation)
    a_best_rotation_stays_best(motion, a, b, rotation)
    prove every other: ShapeKey {
      if is_key_in(other, a, own) { other == b_key }
    } by {
      matching_rotations_give_one_key(motion, a, other, b, b_key, rotation)
    }
  }
}

// The rotation that does the work of a motion and then another rotation.
spec fn rotation_after(motion: Motion, rotation: Rotation) -> Rotation {
  opaque

  (x, y) = (motion.source(motion_of(rotation).x), motion.source(motion_of(rotation).y))
  if 0 <= x < 6 and 0 <= y < 6 and x / 2 != y / 2 { rotation_for(x, y) } else { 0 }
}

proof fn sources_keep_their_axes(motion: Motion, a: Int, b: Int) {
  require motion.is_rigid(), 0 <= a < 6, 0 <= b < 6
  claim 0 <= motion.source(a) < 6 and 0 <= motion.source(b) < 6
  claim (motion.source(a) / 2 == motion.source(b) / 2) == (a / 2 == b / 2)
  claim any direction in 0..6 { motion.source(direction) == a }

  geometry.a_rotation_permutes_the_axes(motion)
  prove [
    motion.source(0),
    motion.source(1),
    motion.source(2),
    motion.source(3),
    motion.source(4),
    motion.source(5),
  ].has(a)
}

proof fn two_rotations_make_one(first: Motion, second: Motion, both: Motion) {
  require first.is_rigid(), second.is_rigid(), both.is_rigid()
  require both.x == first.source(second.x), both.y == first.source(second.y)
  claim both.z == first.source(second.z)

  the_third_direction_follows(first)
  the_third_direction_follows(second)
  the_third_direction_follows(both)
}

proof fn the_third_direction_follows(motion: Motion) {
  require motion.is_rigid()
  claim motion.x / 2 != motion.y / 2 and motion.x / 2 + motion.y / 2 + motion.z / 2 == 3
  claim ((motion.x + motion.y + motion.z) % 2 == 0) == ((motion.x / 2 + 1) % 3 == motion.y / 2)
}

proof fn rotations_compose(motion: Motion, rotation: Rotation) {
  require motion.is_rigid()

  spec second = motion_of(rotation)
  spec both = motion_of(rotation_after(motion, rotation))
  claim both.x == motion.source(second.x)
    and both.y == motion.source(second.y)
    and both.z == motion.source(second.z)

  a_rotation_is_rigid(rotation)
  sources_keep_their_axes(motion, second.x, second.y)
  two_rotations_make_one(motion, second, both)
}

proof fn a_best_rotation_stays_best(motion: Motion, a: [Cell], b: [Cell], rotation: Rotation) {
  require is_centered(a), is_centered(b), motion.takes(shape.points_at(a), shape.points_at(b))
  require is_best(scores_of(b), rotation)
  claim is_best(scores_of(a), rotation_after(motion, rotation))

  rotations_compose(motion, rotation)
  prove every direction in 0..6 {
    0 <= motion.source(direction) < 6
      and scores_of(b)[direction] == scores_of(a)[motion.source(direction)]
  } by {
    scores_turn_with_the_shape(motion, a, b, direction)
  }

  a_best_pair_stays_best(
    motion,
    scores_of(a),
    scores_of(b),
    motion_of(rotation).x,
    motion_of(rotation).y,
  )
}

proof fn a_best_pair_stays_best(motion: Motion, a: [i32], b: [i32], x: Int, y: Int) {
  require motion.is_rigid(), a.size == 6, is_best_pair(b, x, y)
  require every direction in 0..6 {
    0 <= motion.source(direction) < 6 and b[direction] == a[motion.source(direction)]
  }

  claim is_best_pair(a, motion.source(x), motion.source(y))
}

// How far apart matching rotations leave two copies of a shape, in cells.
spec fn shift_between(motion: Motion, rotation: Rotation) -> Int {
  shape.number_of(motion_of(rotation).turn(motion.shift)) - Int(origin)
}

proof fn a_point_is_shifted(motion: Motion, rotation: Rotation, point: Point) {
  require motion.is_rigid()

  spec second = motion_of(rotation)
  spec both = motion_of(rotation_after(motion, rotation))
  claim shape.number_of(second.apply(motion.apply(point)))
    == shape.number_of(both.apply(point)) + shift_between(motion, rotation)

  rotations_compose(motion, rotation)
  geometry.a_motion_turns_steps(motion, point, second.x)
  geometry.a_motion_turns_steps(motion, point, second.y)
  geometry.a_motion_turns_steps(motion, point, second.z)
}

proof fn matching_rotations_only_shift(motion: Motion, a: [Cell], b: [Cell], rotation: Rotation) {
  require is_centered(a), is_centered(b), motion.takes(shape.points_at(a), shape.points_at(b))

  spec a_moved = turned(a, rotation_after(motion, rotation))
  spec b_moved = turned(b, rotation)
  spec shift = shift_between(motion, rotation)
  claim walk.is_walkable(a_moved)
    and walk.is_walkable(b_moved)
    and walk.are_shifted(a_moved, b_moved, shift)

  (a_points, b_points) = (shape.points_at(a), shape.points_at(b))
  a_turned_shape_can_be_walked(a, rotation_after(motion, rotation))
  a_turned_shape_can_be_walked(b, rotation)
  geometry.a_motion_matches_cubes(motion, a_points, b_points)
  prove every i in 0..a.size {
    every j in 0..b.size {
      if motion.apply(a_points[i]) == b_points[j] { b_moved[j] == a_moved[i] + shift }
    }
  } by {
    a_point_is_shifted(motion, rotation, a_points[i])
  }

  prove every i in 0..a.size {
    any j in 0..b.size { b_moved[j] == a_moved[i] + shift }
  } by {
    prove b_points.has(motion.apply(a_points[i]))
  }

  prove every j in 0..b.size {
    any i in 0..a.size { b_moved[j] == a_moved[i] + shift }
  } by {
    prove any point in a_points { motion.apply(point) == b_points[j] }
  }
}

proof fn matching_rotations_give_one_key(
  motion: Motion,
  a: [Cell],
  a_key: ShapeKey,
  b: [Cell],
  b_key: ShapeKey,
  rotation: Rotation,
) {
  require is_centered(a), is_centered(b), motion.takes(shape.points_at(a), shape.points_at(b))

  spec own = rotation_after(motion, rotation)

  require is_key_in(a_key, a, own), is_key_in(b_key, b, rotation)

  claim a_key == b_key

  matching_rotations_only_shift(motion, a, b, rotation)
  prove every a_walk: Walk {
    every b_walk: Walk {
      if a_walk.covers(turned(a, own)) and b_walk.covers(turned(b, rotation)) {
        packing.key_for(a_walk.faces) == packing.key_for(b_walk.faces)
      }
    }
  } by {
    walk.a_moved_shape_has_the_same_faces(
      a_walk,
      turned(a, own),
      b_walk,
      turned(b, rotation),
      shift_between(motion, rotation),
    )
  }
}
