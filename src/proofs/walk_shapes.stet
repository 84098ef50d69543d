// Why a walk's faces describe its shape, and don't depend on where that is.
part of walk

// Whether the cells are a polycube's, and clear of the grid's edges.
pub spec fn is_walkable(cells: [Cell]) -> Bool {
  is_polycube(shape.points_at(cells)) and every cell in cells { point_at(cell).is_within(17) }
}

pub proof fn a_walk_describes_its_shape(walk: Walk, cells: [Cell]) {
  require walk.covers(cells), is_walkable(cells)
  claim cells.size >= 1 and walk.faces.size == cells.size and walk.order.size == cells.size
  claim is_permutation(walk.order, cells) and packing.is_tree(walk.faces, cells.size)
  claim every cube, cell in walk.order {
    place_of(walk.faces, cube) == point_at(cell).minus(point_at(walk.order[0]))
  }

  the_first_cubes_make_a_tree(walk, cells, cells.size)
}

pub proof fn a_moved_shape_has_the_same_faces(
  a: Walk,
  a_cells: [Cell],
  b: Walk,
  b_cells: [Cell],
  shift: Int,
) {
  require a.covers(a_cells), is_walkable(a_cells), b.covers(b_cells), is_walkable(b_cells)
  require are_shifted(a_cells, b_cells, shift)
  claim a.faces.size == b.faces.size
    and every cube in 1..a.faces.size { a.faces[cube] == b.faces[cube] }

  unfold b.covers(b_cells)
  a_walk_has_each_cell_once(a, a_cells)
  prove every cube in 1..a_cells.size { a.faces[cube] < 1000 } by {
    the_next_cube_is_seen(a, a_cells, cube)
  }

  walks_keep_in_step(a, b, shift, a_cells.size)
}

pub spec fn are_shifted(a: [Cell], b: [Cell], shift: Int) -> Bool {
  a.size == b.size
    and (every cell in a { 0 <= cell + shift < 65_536 and b.has(u16.wrap(cell + shift)) })
    and every cell in b { 0 <= cell - shift < 65_536 and a.has(u16.wrap(cell - shift)) }
}

spec fn are_different(cells: [Cell]) -> Bool {
  every later in 0..cells.size {
    every earlier in 0..later { cells[earlier] != cells[later] }
  }
}

proof fn a_walk_has_each_cell_once(walk: Walk, cells: [Cell]) {
  require walk.has_begun(cells), is_walkable(cells)
  claim are_different(walk.order)
  claim every cell in walk.order { cells.has(cell) and point_at(cell).is_within(17) }
  claim every cell in cells { walk.order.has(cell) }
}

proof fn a_cell_is_seen_from_its_neighbor(order: [Cell], count: Int, cell: Cell) {
  require 0 <= count <= order.size
  decreases count

  spec face = seen_on(order, count, cell)
  claim face == 1000
    or (face < 6 * count and direction_of(i16.wrap(cell -% order[face / 6])) == face % 6)
  claim every cube in 0..count {
    face <= 6 * cube + direction_of(i16.wrap(cell -% order[cube]))
  }

  if count > 0 { a_cell_is_seen_from_its_neighbor(order, count - 1, cell) }
}

proof fn a_face_has_one_cell(order: [Cell], count: Int, a: Cell, b: Cell) {
  require 0 <= count <= order.size

  spec face = seen_on(order, count, a)
  claim if face < 1000 and face == seen_on(order, count, b) { a == b }

  a_cell_is_seen_from_its_neighbor(order, count, a)
  a_cell_is_seen_from_its_neighbor(order, count, b)
}

proof fn the_grid_has_true_neighbors(from: Cell, to: Cell) {
  require point_at(from).is_within(17), point_at(to).is_within(17)

  spec direction = direction_of(i16.wrap(to -% from))
  claim if point_at(to).touches(point_at(from)) { direction < 6 }
  claim if direction < 6 {
    point_at(to) == point_at(from).plus(geometry.step(direction))
  }
}

// If the first cubes touch none of the rest, then they have all of a polycube or none of it.
proof fn a_polycube_has_one_piece(cells: [Cell], found: [Cell], count: Int) {
  require is_polycube(shape.points_at(cells)), 1 <= count <= cells.size
  require every cell in cells {
    every other in found {
      found.has(cell) or not point_at(cell).touches(point_at(other))
    }
  }

  decreases count
  claim every cube in 0..count { found.has(cells[cube]) == found.has(cells[0]) }

  if count == 1 { return }
  a_polycube_has_one_piece(cells, found, count - 1)
}

proof fn the_next_cube_is_seen(walk: Walk, cells: [Cell], cube: Int) {
  require walk.has_begun(cells), is_walkable(cells), 1 <= cube < cells.size, walk.has_found(cube)
  claim walk.faces[cube] < 1000

  (order, found) = (walk.order, walk.order[..cube])
  if walk.faces[cube] < 1000 { return }
  prove every later in cube..order.size {
    every earlier in 0..cube { not point_at(order[later]).touches(point_at(order[earlier])) }
  } by {
    a_cell_is_seen_from_its_neighbor(order, cube, order[later])
  }

  a_polycube_has_one_piece(cells, found, cells.size)
  prove found.has(order[0])
    and not found.has(order[cube])
    and cells.has(order[0])
    and cells.has(order[cube])
}

proof fn the_first_cubes_make_a_tree(walk: Walk, cells: [Cell], count: Int) {
  require walk.has_begun(cells), is_walkable(cells), 1 <= count <= cells.size
  require every cube in 1..count { walk.has_found(cube) }
  decreases count
  claim packing.is_tree(walk.faces, count)
  claim every cube in 0..count {
    place_of(walk.faces, cube) == point_at(walk.order[cube]).minus(point_at(walk.order[0]))
  }

  if count == 1 { return }
  (order, last) = (walk.order, count - 1)
  the_first_cubes_make_a_tree(walk, cells, last)
  a_walk_has_each_cell_once(walk, cells)
  the_next_cube_is_seen(walk, cells, last)
  a_cell_is_seen_from_its_neighbor(order, last, order[last])
  the_grid_has_true_neighbors(order[walk.faces[last] / 6], order[last])
  if last > 1 {
    a_face_has_one_cell(order, last - 1, order[last - 1], order[last])
  }
}

spec fn Walk.is_sound(self) -> Bool {
  @order.size == @faces.size
    and are_different(@order)
    and (every cell in @order { @order[0] <= cell })
    and every cube in 1..@order.size { @has_found(cube) }
}

proof fn walks_keep_in_step(a: Walk, b: Walk, shift: Int, count: Int) {
  require a.is_sound(),
    b.is_sound(),
    are_shifted(a.order, b.order, shift),
    1 <= count <= a.order.size
  require every cube in 1..count { a.faces[cube] < 1000 }
  decreases count
  claim every cube in 0..count { b.order[cube] == a.order[cube] + shift }
  claim every cube in 1..count { a.faces[cube] == b.faces[cube] }

  last = count - 1
  (in_b, in_a) = (u16.wrap(a.order[last] + shift), u16.wrap(b.order[last] - shift))
  if count == 1 { return }
  walks_keep_in_step(a, b, shift, last)
  shifting_keeps_what_is_seen(a.order, b.order, shift, last, a.order[last], in_b)
  shifting_keeps_what_is_seen(a.order, b.order, shift, last, in_a, b.order[last])
  a_face_has_one_cell(a.order, last, a.order[last], in_a)
}

proof fn shifting_keeps_what_is_seen(
  a: [Cell],
  b: [Cell],
  shift: Int,
  count: Int,
  in_a: Cell,
  in_b: Cell,
) {
  require 0 <= count <= a.size, a.size == b.size, in_b == in_a + shift
  require every cube in 0..count { b[cube] == a[cube] + shift }
  decreases count
  claim seen_on(a, count, in_a) == seen_on(b, count, in_b)

  if count == 0 { return }
  shifting_keeps_what_is_seen(a, b, shift, count - 1, in_a, in_b)
}
