import ./plain { Point }
import ./shape { Cubes, max_cubes }

const screw: List<Point> = [(0, 0, 0), (1, 0, 0), (1, 1, 0), (1, 1, 1)]

fn key(points: [Point]) -> ShapeKey {
  var grid = shape.empty_grid()
  key_of(plain.to_shape(points), edit grid)
}

// Together these say that two shapes get one key exactly when one is a rotation of the other.
fn check_key(points: [Point], first: Int) {
  expected = key(points)
  for turned in plain.rotations(points) {
    // Starting from another cube moves the shape in the grid.
    var reordered = copy turned
    reordered.swap(0, first % points.size)
    expect key(reordered) == expected
  }

  unpacked = plain.to_points(packing.unpack(expected, points.size))
  expect plain.canonical(unpacked) == plain.canonical(points)
}

test "the plain version has 24 rotations, and no reflection" {
  turned = plain.rotations([(1, 2, 3)]).map(points => points[0])
  expect Set.of(turned).size == 24 and not turned.has((-1, 2, 3))
}

test "every rotation has one key, which describes the shape" (
  choices: List<u8>,
  cubes: Cubes,
  first: u8,
) {
  check_key(plain.built_from(choices, cubes), first)
}

test "so do shapes that have ties between their directions, or the largest coordinates" {
  rod = List.filled_by(max_cubes, i => (i, 0, 0))
  hook = rod[..max_cubes - 1] + [(0, 1, 0)]
  cube = List.filled_by(8, i => (i / 4, i / 2 % 2, i % 2))
  block = List.filled_by(18, i => (i / 9, i / 3 % 3, i % 3))
  star = plain.neighbors((0, 0, 0)) + [(0, 0, 0)]
  points = [rod, hook, cube, block, star, screw][each(0..6)]
  check_key(points, each(0, points.size - 2, points.size - 1))
}

test "a screw and its mirror image are two shapes" {
  expect key(screw) != key(plain.mirrored(screw))
}
