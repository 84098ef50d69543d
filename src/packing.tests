import ./plain { Point }

fn keys_of(shapes: [List<Point>]) -> List<ShapeKey> {
  var rows: Rows = [[origin; lanes]; max_cubes], keys = List.filled(shapes.size, u64(0))
  for k, points in shapes {
    for cube, cell in plain.to_shape(points).cells { rows[cube][k] = cell }
  }

  pack(edit rows, shapes[0].size, edit keys)
  keys
}

fn key_of(points: [Point]) -> ShapeKey { keys_of([copy points])[0] }

fn comes_back(points: [Point]) -> Bool {
  plain.to_points(unpack(key_of(points), points.size)).sorted() == plain.normalized(points)
}

test "a key gives back the shape that was packed" (choices: List<u8>, cubes: Cubes) {
  expect comes_back(plain.built_from(choices, cubes))
}

test "a shape's key doesn't depend on its lane, or on the other lanes" (
  choices: List<u8>,
  cubes: Cubes,
) {
  shapes = List.filled_by(lanes, k => plain.built_from(choices + [u8(5 * k)], cubes))
  expect keys_of(shapes) == shapes.map(points => key_of(points))
}

test "the longest rods fit, in each direction" {
  (x, y, z) = plain.neighbors((0, 0, 0))[each(0..6)]
  expect comes_back(List.filled_by(max_cubes, i => (i * x, i * y, i * z)))
}

test "a solid block comes back, though the walk meets its cubes many times" {
  expect comes_back(List.filled_by(18, i => (i / 9, i / 3 % 3, i % 3)))
}

test "the first key is that of one cube" { expect key_of([(0, 0, 0)]) == one_cube_key }

// No key is above the number of ways to choose the faces.
test "the largest key fits in 64 bits" {
  expect binomials[max_cubes - 1][max_faces] == 9_595_194_602_380_819_740
}
