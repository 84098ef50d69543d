// Why two shapes get one pair key exactly when a rotation or a reflection takes one onto the other.
part of canonical

pub proof fn every_mirror_image_has_the_same_key(
  motion: Motion,
  a: [Cell],
  a_key: ShapeKey,
  b: [Cell],
  b_key: ShapeKey,
) {
  require is_centered(a), is_centered(b), motion.matches(shape.points_at(a), shape.points_at(b))
  require is_pair_key(a_key, a), is_pair_key(b_key, b)
  claim a_key == b_key

  reflecting_takes_each_cube_across(a)
  reflecting_takes_each_cube_across(b)
  (from, to) = (shape.points_at(a), shape.points_at(b))
  either_side_can_be_reflected(motion, from, to)
  either_side_can_be_reflected(flipped(motion), opposites(from), to)
  just_one_is_a_rotation(motion)
  if motion.is_rigid() {
    rotated_copies_agree(motion, a, b)
    rotated_copies_agree(negated(flipped(motion)), reflected(a), reflected(b))
  } else {
    rotated_copies_agree(flipped(motion), reflected(a), b)
    rotated_copies_agree(negated(motion), a, reflected(b))
  }
}

// The key is that of a rotated copy of the shape or of its mirror image.
pub proof fn a_pair_key_describes_one_of_the_pair(key: ShapeKey, cells: [Cell]) {
  require is_centered(cells), is_pair_key(key, cells)
  claim shape.points_at(reflected(cells)) == opposites(shape.points_at(cells))
  claim is_key_of_a_copy(key, cells) or is_key_of_a_copy(key, reflected(cells))
  claim key <= packing.largest_key(cells.size)

  reflecting_takes_each_cube_across(cells)
  a_key_describes_its_shape(
    key,
    if is_canonical_key(key, cells) { cells } else { reflected(cells) },
  )
}

spec fn opposites(points: [Point]) -> [Point] { points.map(point => zero().minus(point)) }

// Takes a point across the origin before the motion.
spec fn flipped(motion: Motion) -> Motion {
  Motion { ..motion, x: motion.source(1), y: motion.source(3), z: motion.source(5) }
}

// Takes it across after the motion.
spec fn negated(motion: Motion) -> Motion {
  Motion { ..flipped(motion), shift: zero().minus(motion.shift) }
}

proof fn just_one_is_a_rotation(motion: Motion) {
  require motion.is_isometry()
  claim flipped(motion).is_isometry() and flipped(motion).is_rigid() != motion.is_rigid()
  claim flipped(flipped(motion)) == motion
}

proof fn a_point_goes_across(motion: Motion, point: Point) {
  require motion.is_isometry()
  claim flipped(motion).apply(zero().minus(point)) == motion.apply(point)
  claim negated(motion).apply(point) == zero().minus(motion.apply(point))
}

proof fn either_side_can_be_reflected(motion: Motion, from: [Point], to: [Point]) {
  require motion.matches(from, to)
  claim flipped(motion).matches(opposites(from), to)
  claim negated(motion).matches(from, opposites(to))

  moved = from.map(point => motion.apply(point))
  prove every point in from {
    flipped(motion).apply(zero().minus(point)) == motion.apply(point)
      and negated(motion).apply(point) == zero().minus(motion.apply(point))
  } by {
    a_point_goes_across(motion, point)
  }

  // Going across twice before the motion changes nothing.
  prove opposites(from).map(point => flipped(motion).apply(point)) == moved

  // Going across after it gives the mirror image of what it gave.
  prove from.map(point => negated(motion).apply(point)) == opposites(moved)
}

proof fn reflecting_takes_each_cube_across(cells: [Cell]) {
  require is_centered(cells)
  claim shape.points_at(reflected(cells)) == opposites(shape.points_at(cells))
  claim is_centered(reflected(cells))

  through_origin = Motion { x: 1, y: 3, z: 5, shift: zero() }
  prove every i in 0..cells.size {
    shape.point_at(reflected(cells)[i]) == zero().minus(shape.point_at(cells[i]))
  } by {
    each_cube_is_near_the_origin(cells, i)
  }

  prove shape.points_at(reflected(cells))
    == shape.points_at(cells).map(point => through_origin.apply(point))

  // Going across the origin is a motion, so the cubes stay joined.
  geometry.turning_keeps_a_polycube(through_origin, shape.points_at(cells))
}

proof fn rotated_copies_agree(motion: Motion, a: [Cell], b: [Cell]) {
  require is_centered(a), is_centered(b), motion.takes(shape.points_at(a), shape.points_at(b))
  claim every a_key: ShapeKey {
    every b_key: ShapeKey {
      if is_canonical_key(a_key, a) and is_canonical_key(b_key, b) { a_key == b_key }
    }
  } by {
    every_rotation_has_the_same_key(motion, a, a_key, b, b_key)
  }
}
