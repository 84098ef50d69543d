// Packs a shape into 64 bits, and unpacks it. Nothing is lost, so equal keys mean equal shapes.
//
// A breadth-first walk numbers the cubes. Each cube after the first is found on some face of an
// earlier one, which is face number 6 * cube + direction. The walk meets those faces in rising
// order, so a shape of n cubes is a choice of n - 1 faces out of 6 * (n - 1). Its key is that
// choice's rank in the combinatorial number system, which takes under 4 bits a cube.
import ./shape {
  Cubes, Rows, Shape, directions, lanes, max_cubes, neighbor, origin, x_stride, y_stride,
}

// A key is the rank plus one, which leaves 0 for an empty slot in a hash table.
pub type ShapeKey = u64

pub const one_cube_key: ShapeKey = 1

const max_faces = directions * (max_cubes - 1)

// This is above every face, so looking it up panics, as it would for a shape that's in pieces.
const unseen: i16 = 1000

// binomials[k][n] is the number of ways to choose k things out of n.
const binomials = pascals_triangle()

fn pascals_triangle() -> [[u64; max_faces + 1]; max_cubes] {
  var ways = [[u64(0); max_faces + 1]; max_cubes]
  ways[0] = [1; max_faces + 1]
  for k in 1..max_cubes {
    for n in 1..=max_faces { ways[k][n] = ways[k][n - 1] + ways[k - 1][n - 1] }
  }

  ways
}

// Writes the keys of the shapes in the first keys.size lanes, walking each from its lowest cell.
//
// A queue would differ from lane to lane. So the walk is a selection sort instead: each waiting
// cube keeps the earliest face that it's been seen on, and the earliest of those goes next.
pub inline fn pack(edit cells: Rows, size: Cubes, edit keys: [ShapeKey]) {
  require keys.size <= lanes

  var current = copy cells[0]
  for waiting in 1..size {
    row = cells[waiting]
    for k in 0..lanes { cells[waiting][k] = max(row[k], current[k]) }
    for k in 0..lanes { current[k] = min(row[k], current[k]) }
  }

  var faces = [[unseen; lanes]; max_cubes]
  for cube in 1..size {
    first_face = i16(directions * (cube - 1))
    var next = cells[cube], next_face = faces[cube]
    for k in 0..lanes {
      next_face[k] = min(next_face[k], first_face +% direction_between(current[k], next[k]))
    }

    for waiting in cube + 1..size {
      var cell = cells[waiting], face = faces[waiting]
      for k in 0..lanes {
        seen_on = min(face[k], first_face +% direction_between(current[k], cell[k]))
        is_earlier = seen_on < next_face[k]
        (next[k], cell[k]) =
          (if is_earlier { cell[k] } else { next[k] }, if is_earlier { next[k] } else { cell[k] })
        (next_face[k], face[k]) = (min(seen_on, next_face[k]), max(seen_on, next_face[k]))
      }

      (cells[waiting], faces[waiting]) = (cell, face)
    }

    (current, faces[cube]) = (next, next_face)
  }

  for k, edit key in keys {
    var rank: u64 = 0
    for cube in 1..size { rank += binomials[cube][faces[cube][k]] }
    key = rank + 1
  }
}

// Returns at least `unseen` if the cells don't share a face.
inline fn direction_between(from: shape.Cell, to: shape.Cell) -> i16 {
  step = i16.wrap(to -% from)
  length = max(step, 0 -% step)
  along_x: i16 = if length == x_stride { 0 } else { unseen }
  along_y: i16 = if length == y_stride { 2 } else { unseen }
  along_z: i16 = if length == 1 { 4 } else { unseen }
  min(along_x, min(along_y, along_z)) -% (step >> 15)
}

// Returns the shape that `pack` was given, with the walk's first cube at the origin.
pub fn unpack(key: ShapeKey, size: Cubes) -> Shape {
  var faces = [0; max_cubes], rank = key - 1, face = directions * (size - 1)
  for cube in reverse 1..size {
    face -= 1
    while binomials[cube][face] > rank { face -= 1 }
    rank -= binomials[cube][face]
    faces[cube] = face
  }

  var cells = [origin; max_cubes]
  for cube in 1..size {
    cells[cube] = neighbor(cells[faces[cube] / directions], faces[cube] % directions)
  }

  Shape { cells, size }
}
