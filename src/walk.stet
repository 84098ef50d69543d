// Finds a shape's tree, by a breadth-first walk from its lowest cell.
import ./shape { Cell, Cubes, Rows, directions, lanes, max_cubes, x_stride, y_stride }

// This is above every face.
const unseen: i16 = 1000

// Row i has the face that cube i was found on, for each lane's shape.
pub type Faces = [[i16; lanes]; max_cubes]

// A queue would differ from lane to lane. So the walk is a selection sort instead: each waiting
// cube keeps the earliest face that it's been seen on, and the earliest of those goes next.
pub inline fn find_faces(edit cells: Rows, size: Cubes) -> Faces {
  var current = copy cells[0]
  for waiting in 1..size {
    row = cells[waiting]
    for k in 0..lanes { cells[waiting][k] = max(row[k], current[k]) }
    for k in 0..lanes { current[k] = min(row[k], current[k]) }
  }

  var faces = [[unseen; lanes]; max_cubes]
  for cube in 1..size {
    first_face = i16(directions * (cube - 1))
    var next = cells[cube], next_face = faces[cube]
    for k in 0..lanes {
      next_face[k] = min(next_face[k], first_face +% direction_between(current[k], next[k]))
    }

    for waiting in cube + 1..size {
      var cell = cells[waiting], face = faces[waiting]
      for k in 0..lanes {
        seen_on = min(face[k], first_face +% direction_between(current[k], cell[k]))
        is_earlier = seen_on < next_face[k]
        (next[k], cell[k]) =
          (if is_earlier { cell[k] } else { next[k] }, if is_earlier { next[k] } else { cell[k] })
        (next_face[k], face[k]) = (min(seen_on, next_face[k]), max(seen_on, next_face[k]))
      }

      (cells[waiting], faces[waiting]) = (cell, face)
    }

    (current, faces[cube]) = (next, next_face)
  }

  faces
}

// Returns at least `unseen` if the cells don't share a face.
inline fn direction_between(from: Cell, to: Cell) -> i16 {
  step = i16.wrap(to -% from)
  length = max(step, 0 -% step)
  along_x: i16 = if length == x_stride { 0 } else { unseen }
  along_y: i16 = if length == y_stride { 2 } else { unseen }
  along_z: i16 = if length == 1 { 4 } else { unseen }
  min(along_x, min(along_y, along_z)) -% (step >> 15)
}
