// Why the selection sort is a breadth-first walk, a step at a time.
part of walk

spec fn is_lowest_first(order: [Cell], cells: [Cell], count: Int) -> Bool {
  1 <= count <= order.size
    and is_permutation(order, cells)
    and every i in 0..count { order[0] <= order[i] }
}

proof fn the_lower_goes_first(before: [Cell], after: [Cell], cells: [Cell], at: Int) {
  require is_lowest_first(before, cells, at), at < before.size, after.size == before.size
  require after[0] == min(before[0], before[at]), after[at] == max(before[0], before[at])
  require every i in 1..after.size { i == at or after[i] == before[i] }
  claim is_lowest_first(after, cells, at + 1)

  if before[0] <= before[at] {} else { a_swap_keeps_the_cells(before, after, cells, 0, at) }
}

proof fn a_swap_keeps_the_cells(before: [Cell], after: [Cell], cells: [Cell], a: Int, b: Int) {
  require is_permutation(before, cells), 0 <= a < b < before.size, after.size == before.size
  require after[a] == before[b], after[b] == before[a]
  require every i in 0..after.size { i == a or i == b or after[i] == before[i] }
  claim is_permutation(after, cells)

  prove after == before.with_item_at(a, before[b]).with_item_at(b, before[a])
}

spec fn Walk.with_cube(self, cube: Int, cell: Cell, face: Int) -> Walk {
  require 0 <= cube < min(@order.size, @faces.size)

  Walk { order: @order.with_item_at(cube, cell), faces: @faces.with_item_at(cube, face) }
}

// Whether it's choosing that cube, and has tried the candidates before `waiting`.
spec fn Walk.is_at(self, cells: [Cell], cube: Int, waiting: Int) -> Bool {
  opaque

  claim if result {
    every left in cube..@faces.size { left >= 0 and @faces[left] <= 1000 }
  }

  @has_begun(cells)
    and 1 <= cube <= waiting <= cells.size
    and (every done in 1..cube { @has_found(done) })
    and (every tried in cube..waiting {
      @faces[tried] == seen_on(@order, cube, @order[tried]) and @faces[cube] <= @faces[tried]
    })
    and every left in waiting..cells.size {
      @faces[left] == seen_on(@order, cube - 1, @order[left])
    }
}

proof fn a_cube_is_found(walk: Walk, cells: [Cell], cube: Int) {
  require cube < cells.size, walk.is_at(cells, cube, cells.size)
  claim walk.is_at(cells, cube + 1, cube + 1)
}

spec fn Walk.shown(self, cube: Int, waiting: Int) -> Int {
  require 1 <= cube <= waiting < min(@order.size, @faces.size)

  min(@faces[waiting], face_toward(@order[cube - 1], @order[waiting], 6 * (cube - 1)))
}

proof fn the_earlier_goes_next(before: Walk, after: Walk, cells: [Cell], cube: Int, waiting: Int) {
  spec cubes = cells.size

  require before.order.size == cubes,
    before.faces.size == cubes,
    after.order.size == cubes,
    after.faces.size == cubes
  require 1 <= cube < waiting < cubes, before.is_at(cells, cube, waiting)

  spec seen = before.shown(cube, waiting)
  spec is_swapped = seen < before.faces[cube]

  require after.faces[cube] == min(seen, before.faces[cube]),
    after.faces[waiting] == max(seen, before.faces[cube])
  require after.order[cube] == before.order[if is_swapped { waiting } else { cube }]
  require after.order[waiting] == before.order[if is_swapped { cube } else { waiting }]
  require every i in 0..cubes {
    i == cube
      or i == waiting
      or (after.order[i] == before.order[i] and after.faces[i] == before.faces[i])
  }

  claim after.is_at(cells, cube, waiting + 1)

  if is_swapped {
    a_swap_keeps_the_cells(before.order, after.order, cells, cube, waiting)
  }

  only_the_first_cubes_are_seen(before.order, after.order, cube)
}

proof fn only_the_first_cubes_are_seen(a: [Cell], b: [Cell], most: Int) {
  require 0 <= most <= a.size, a.size == b.size, every i in 0..most { a[i] == b[i] }
  decreases most
  claim every count in 0..most + 1 {
    every cell: Cell { seen_on(a, count, cell) == seen_on(b, count, cell) }
  }

  if most > 0 { only_the_first_cubes_are_seen(a, b, most - 1) }
}
