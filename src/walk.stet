// Finds a shape's tree, by a breadth-first walk from its lowest cell.
part proofs/walk, proofs/walk_shapes

import ./geometry { Point, is_polycube, place_of }
import ./packing
import ./shape {
  Cell, CellRow, Cubes, CellRows, directions, cell_lanes, max_cubes, point_at, x_stride, y_stride,
}

// This is above every face.
const unseen: i16 = 1000

// Row i has the face that cube i was found on, for each lane's shape.
pub type Faces = [[i16; cell_lanes]; max_cubes]

// The cells in the order that they're found, and the face that each is found on.
pub spec data Walk { order: List<Cell>, faces: List<Int> }

pub spec fn Walk.covers(self, cells: [Cell]) -> Bool {
  opaque

  @has_begun(cells) and every cube in 1..@order.size { @has_found(cube) }
}

spec fn Walk.has_begun(self, cells: [Cell]) -> Bool {
  1 <= cells.size <= max_cubes
    and @order.size == cells.size
    and @faces.size == cells.size
    and is_permutation(@order, cells)
    and every cell in @order { @order[0] <= cell }
}

// Whether the cube is on the earliest face of the cubes before it that has any cube left.
spec fn Walk.has_found(self, cube: Int) -> Bool {
  0 <= cube < min(@order.size, @faces.size)
    and @faces[cube] == seen_on(@order, cube, @order[cube])
    and every later in cube..@order.size { @faces[cube] <= seen_on(@order, cube, @order[later]) }
}

// The earliest face of the first cubes that the cell is on.
spec fn seen_on(order: [Cell], count: Int, cell: Cell) -> Int {
  claim 0 <= result <= 1000

  if not (0 < count <= order.size) { return 1000 }
  min(seen_on(order, count - 1, cell), face_toward(order[count - 1], cell, 6 * (count - 1)))
}

spec fn face_toward(from: Cell, to: Cell, first_face: Int) -> Int {
  min(first_face + direction_of(i16.wrap(to -% from)), 1000)
}

spec fn direction_of(step: Int) -> Int {
  opaque

  claim 0 <= result < 6 or result == 1000

  match step {
    1600 => 0
    -1600 => 1
    40 => 2
    -40 => 3
    1 => 4
    -1 => 5
    else => 1000
  }
}

pub spec fn cells_in(rows: CellRows, cubes: Cubes, lane: Int) -> [Cell] {
  opaque

  require 0 <= lane < cell_lanes
  claim result.size == cubes and every cube in 0..cubes { result[cube] == rows[cube][lane] }

  range_list(0, cubes).map(cube => rows[cube][lane])
}

pub spec fn walk_in(rows: CellRows, faces: Faces, cubes: Cubes, lane: Int) -> Walk {
  opaque

  require 0 <= lane < cell_lanes
  claim result.order == cells_in(rows, cubes, lane) and result.faces.size == cubes
  claim every cube in 0..cubes { result.faces[cube] == faces[cube][lane] }

  Walk {
    order: cells_in(rows, cubes, lane),
    faces: range_list(0, cubes).map(cube => Int(faces[cube][lane])),
  }
}

// A queue would differ from lane to lane. So the walk is a selection sort instead: each waiting
// cube keeps the earliest face that it's been seen on, and the earliest of those goes next.
pub inline fn find_faces(edit cells: CellRows, cubes: Cubes) -> Faces {
  claim every k in 0..cell_lanes {
    walk_in(cells, result, cubes, k).covers(cells_in(old cells, cubes, k))
  }

  put_lowest_first(edit cells, cubes)
  var faces = [[unseen; cell_lanes]; max_cubes]

  for cube in 1..cubes {
    find_next(edit cells, edit faces, cubes, cube, proof_only(old cells))
  }

  // No cube is waiting now, so each walk is of its whole shape.
  prove every k in 0..cell_lanes {
    walk_in(cells, faces, cubes, k).covers(cells_in(old cells, cubes, k))
  }

  faces
}

inline fn put_lowest_first(edit cells: CellRows, cubes: Cubes) {
  claim every k in 0..cell_lanes {
    is_lowest_first(cells_in(cells, cubes, k), cells_in(old cells, cubes, k), cubes)
  }

  var lowest = copy cells[0]

  for waiting in 1..cubes {
    invariant every k in 0..cell_lanes {
      is_lowest_first(
        cells_in(cells, cubes, k).with_item_at(0, lowest[k]),
        cells_in(old cells, cubes, k),
        waiting,
      )
    }

    spec (was, was_lowest) = (cells, lowest)
    row = cells[waiting]
    var higher = copy row
    for k in 0..cell_lanes { higher[k] = max(row[k], lowest[k]) }
    for k in 0..cell_lanes { lowest[k] = min(row[k], lowest[k]) }
    cells[waiting] = higher
    prove every k in 0..cell_lanes {
      is_lowest_first(
        cells_in(cells, cubes, k).with_item_at(0, lowest[k]),
        cells_in(old cells, cubes, k),
        waiting + 1,
      )
    } by {
      the_lower_goes_first(
        cells_in(was, cubes, k).with_item_at(0, was_lowest[k]),
        cells_in(cells, cubes, k).with_item_at(0, lowest[k]),
        cells_in(old cells, cubes, k),
        waiting,
      )
    }
  }

  cells[0] = lowest
}

// Shows the waiting cubes the faces of the one before, and moves the earliest to this place.
inline fn find_next(
  edit cells: CellRows,
  edit faces: Faces,
  cubes: Cubes,
  cube: Int,
  given: ProofOnly<CellRows>,
) {
  proved require 1 <= cube < cubes
  proved require every k in 0..cell_lanes {
    walk_in(cells, faces, cubes, k).is_at(cells_in(given, cubes, k), cube, cube)
  }

  claim every k in 0..cell_lanes {
    walk_in(cells, faces, cubes, k).is_at(cells_in(given, cubes, k), cube + 1, cube + 1)
  }

  (current, first_face) = (cells[cube - 1], i16(directions * (cube - 1)))
  var next = cells[cube], next_face = faces[cube]
  for k in 0..cell_lanes {
    next_face[k] = look(current[k], next[k], first_face, next_face[k])
  }

  for waiting in cube + 1..cubes {
    invariant cells[cube - 1] == current
    invariant every k in 0..cell_lanes {
      walk_in(cells, faces, cubes, k)
        .with_cube(cube, next[k], next_face[k])
        .is_at(cells_in(given, cubes, k), cube, waiting)
    }

    spec (was, was_faces, was_next, was_face) = (cells, faces, next, next_face)
    var cell = cells[waiting], face = faces[waiting]
    keep_earlier(current, first_face, edit next, edit next_face, edit cell, edit face)
    (cells[waiting], faces[waiting]) = (cell, face)
    prove every k in 0..cell_lanes {
      walk_in(cells, faces, cubes, k)
        .with_cube(cube, next[k], next_face[k])
        .is_at(cells_in(given, cubes, k), cube, waiting + 1)
    } by {
      the_earlier_goes_next(
        walk_in(was, was_faces, cubes, k).with_cube(cube, was_next[k], was_face[k]),
        walk_in(cells, faces, cubes, k).with_cube(cube, next[k], next_face[k]),
        cells_in(given, cubes, k),
        cube,
        waiting,
      )
    }
  }

  spec (last, last_faces) = (cells, faces)
  (cells[cube], faces[cube]) = (next, next_face)
  prove every k in 0..cell_lanes {
    walk_in(cells, faces, cubes, k).is_at(cells_in(given, cubes, k), cube + 1, cube + 1)
  } by {
    found = walk_in(last, last_faces, cubes, k).with_cube(cube, next[k], next_face[k])
    prove found.order == walk_in(cells, faces, cubes, k).order
      and found.faces == walk_in(cells, faces, cubes, k).faces
    a_cube_is_found(found, cells_in(given, cubes, k), cube)
  }
}

type FaceRow = [i16; cell_lanes]

inline fn keep_earlier(
  current: CellRow,
  first_face: i16,
  edit next: CellRow,
  edit next_face: FaceRow,
  edit cell: CellRow,
  edit face: FaceRow,
) {
  proved require 0 <= first_face < 6 * max_cubes
  claim every k in 0..cell_lanes {
    seen = look(current[k], (old cell)[k], first_face, (old face)[k])
    (next[k], next_face[k], cell[k], face[k])
      == in_order((old next)[k], (old next_face)[k], (old cell)[k], seen)
  }

  for k in 0..cell_lanes {
    seen = look(current[k], cell[k], first_face, face[k])
    (next[k], next_face[k], cell[k], face[k]) = in_order(next[k], next_face[k], cell[k], seen)
  }
}

// Returns two cubes and their faces, with the earlier first.
inline fn in_order(a: Cell, a_face: i16, b: Cell, b_face: i16) -> (Cell, i16, Cell, i16) {
  is_swapped = b_face < a_face
  (
    if is_swapped { b } else { a },
    min(a_face, b_face),
    if is_swapped { a } else { b },
    max(a_face, b_face),
  )
}

// Returns the earliest face that a cell has been seen on, once another cube's have been tried.
inline fn look(from: Cell, to: Cell, first_face: i16, earliest: i16) -> i16 {
  proved require 0 <= first_face < 6 * max_cubes
  claim if earliest <= unseen { result == min(earliest, face_toward(from, to, first_face)) }

  min(earliest, first_face +% direction_between(from, to))
}

// Returns at least `unseen` if the cells don't share a face.
inline fn direction_between(from: Cell, to: Cell) -> i16 {
  claim min(result, unseen) == direction_of(i16.wrap(to -% from)) and result <= unseen + 1

  step = i16.wrap(to -% from)
  length = max(step, 0 -% step)
  along_x: i16 = if length == x_stride { 0 } else { unseen }
  along_y: i16 = if length == y_stride { 2 } else { unseen }
  along_z: i16 = if length == 1 { 4 } else { unseen }
  min(along_x, min(along_y, along_z)) -% (step >> 15)
}
