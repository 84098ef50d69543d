import ./plain { Point }

type ParentCubes = Int where 1 <= it < max_cubes

fn children(parent_key: ShapeKey, size: Cubes) -> List<ShapeKey> {
  var grid = shape.empty_grid(), keys = List<ShapeKey>()
  each_child(parent_key, size, edit grid, key => keys.push(key))
  keys
}

fn key(points: [Point]) -> ShapeKey {
  var grid = shape.empty_grid()
  canonical.key_of(plain.to_shape(points), edit grid)
}

test "growing finds each shape of the plain enumeration under exactly one key" {
  var keys = Set.of([packing.one_cube_key])
  for i, expected in plain.enumerate(6) {
    size = i + 1
    found = keys.map(each => plain.canonical(plain.to_points(packing.unpack(each, size))))
    expect found.size == expected.size and Set.of(found) == expected
    keys = Set.of(keys.keys().flat_map(each => children(each, size)))
  }
}

test "a shape's children are that shape with a cube on a free face" (
  choices: List<u8>,
  cubes: ParentCubes,
) {
  points = plain.built_from(choices, cubes)
  possible = Set.of(plain.free_cells(points).map(cell => key(points + [cell])))
  expect Set.of(children(key(points), cubes)) == possible
}

test "the longest rod, which has the most free faces, grows into the longest shape" {
  rod = List.filled_by(max_cubes, i => (i, 0, 0))
  expect children(key(rod[1..]), max_cubes - 1).has(key(rod))
}
