// Gives a shape the same key however it's turned or moved.
//
// Packing all 24 rotations and keeping the least key would do. It's far cheaper to score each
// direction by how the shape's mass lies along it, and pack only the rotations whose first two axes
// score best. Scores turn with the shape, so every copy of it picks the same ones. There's usually
// just one.
import masks
import ./packing { ShapeKey }
import ./shape { Grid, Shape, coordinates, directions, lanes, origin, steps, x_stride, y_stride }

// A set of directions, with a bit for each.
type Directions = u64

const all_directions: Directions = (1 << directions) - 1

// cross[a][b] is the direction that makes a right-handed frame with a and b. Taking the third axis
// from here is what keeps mirror images apart. Parallel pairs aren't used.
const cross: [[u8; directions]; directions] = [
  [0, 0, 4, 5, 3, 2],
  [0, 0, 5, 4, 2, 3],
  [5, 4, 0, 0, 0, 1],
  [4, 5, 0, 0, 1, 0],
  [2, 3, 1, 0, 0, 0],
  [3, 2, 0, 1, 0, 0],
]

pub simd fn key_of(given: Shape, edit grid: Grid) -> ShapeKey {
  var axes = [[i16(0); lanes]; 3]
  for i in 0..lanes {
    (axes[0][i], axes[1][i], axes[2][i]) = coordinates(given.cells[i])
  }

  var scores = [0; directions]
  for axis in 0..3 {
    (scores[2 * axis], scores[2 * axis + 1]) = score(axes[axis], given.size)
  }

  var least = u64.max_value()
  each_best(scores, all_directions, first => {
    each_best(scores, across(first), second => {
      least = min(least, rotated_key(axes, given.size, first, second, edit grid))
    })
  })

  least
}

// Scores the two directions of an axis, by skew and then by spread. Both are taken about the center
// of mass, so they don't depend on where the shape is.
inline fn score(along: [i16; lanes], size: shape.Cubes) -> (Int, Int) {
  // A rod has the largest sums, and its cubes add up to 23,409, so nothing wraps.
  var sum = i16(0), squares = i16(0), cubes = i16(0)
  for i in 0..lanes {
    sum +%= along[i]
    squares +%= along[i] *% along[i]
    cubes +%= along[i] *% along[i] *% along[i]
  }

  (s1, s2, s3) = (Int(sum), Int(squares), Int(cubes))
  spread = size * s2 - s1 * s1
  skew = size * size * s3 - 3 * size * s1 * s2 + 2 * s1 * s1 * s1
  (skew * 65_536 + spread, -skew * 65_536 + spread)
}

// Returns the four directions that are at right angles to this one.
inline fn across(direction: Int) -> Directions { all_directions & ~(u64(0b11) << (direction & 6)) }

// Visits each of the allowed directions that has the highest score among them.
inline fn each_best(scores: [Int; directions], allowed: Directions, visit: fn(Int)) {
  var highest = Int.min_value()
  for direction in 0..directions {
    is_allowed = (allowed >> direction) & 1 == 1
    highest = max(highest, if is_allowed { scores[direction] } else { Int.min_value() })
  }

  var best: Directions = 0
  for direction in 0..directions { best |= u64(Int(scores[direction] == highest)) << direction }

  best &= allowed
  while best != 0 {
    visit(masks.first_set_bit(best))
    best = masks.clear_first_set_bit(best)
  }
}

// Turns `first` to x and `second` to y, and packs the shape from its lowest cell.
inline fn rotated_key(
  axes: [[i16; lanes]; 3],
  size: shape.Cubes,
  first: Int,
  second: Int,
  edit grid: Grid,
) -> ShapeKey {
  // A step along each old axis becomes a step of this many cells.
  var strides = [i16(0); 3]
  for axis, direction in [first, second, Int(cross[first][second])] {
    strides[direction >> 1] = i16(steps[2 * axis + (direction & 1)])
  }

  var cells = [origin; lanes], lowest = origin
  for i in 0..lanes {
    offset = axes[0][i] *% strides[0] +% axes[1][i] *% strides[1] +% axes[2][i] *% strides[2]
    cells[i] = origin +% u16.wrap(offset)
    lowest = min(lowest, cells[i])
  }

  packing.pack(cells, size, lowest, edit grid)
}
