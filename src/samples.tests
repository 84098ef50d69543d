// Shapes that many tests try, and the keys that the program gives them.
import ./canonical { Batch }
import ./packing { ShapeKey }
import ./plain { Point }

// A straight line, which has the largest coordinates and the most free faces.
pub fn rod(cubes: Size) -> List<Point> { List.filled_by(cubes, i => (i, 0, 0)) }

// The first cubes of a solid 2x3x3 block, which has no tips.
pub fn block(cubes: Size) -> List<Point> { List.filled_by(cubes, i => (i / 9, i / 3 % 3, i % 3)) }

// A cube with another on each face, so all of its tips and directions tie.
pub fn star() -> List<Point> { plain.neighbors((0, 0, 0)) + [(0, 0, 0)] }

// The shapes have to be of one size, have at least two cubes, and fit in one batch.
pub fn keys_of(shapes: [List<Point>], mirror: Bool = false) -> List<ShapeKey> {
  cubes = shapes[0].size
  var batch = Batch.new(cubes, mirror)
  for points in shapes {
    cells = plain.to_cells(points)
    batch.add(cube => cells[cube], cells[cubes - 1])
  }

  batch.take_keys()
}

// Returns a key that describes the shape, and is the same for all of its rotations.
pub fn key(points: [Point]) -> ShapeKey {
  if points.size == 1 { packing.one_cube_key } else { keys_of([copy points])[0] }
}
