import ./plain { Point }

type ParentCubes = Int where 1 <= it < max_cubes

fn children(parents: [ShapeKey], size: Cubes) -> List<ShapeKey> {
  var grower = Grower.new(size), keys = List<ShapeKey>()
  grower.grow(parents, grown => keys.extend(grown))
  keys
}

fn key(points: [Point]) -> ShapeKey {
  if points.size == 1 { return packing.one_cube_key }
  cells = plain.to_shape(points).cells
  var batch = Batch.new(points.size)
  batch.add_children(Shape { cells, size: points.size - 1 }, [cells[points.size - 1]])
  batch.take_keys()[0]
}

test "growing finds each shape of the plain enumeration under exactly one key" {
  var keys = Set.of([packing.one_cube_key])
  for i, expected in plain.enumerate(6) {
    size = i + 1
    found = keys.map(each => plain.canonical(plain.points_of_key(each, size)))
    expect found.size == expected.size and Set.of(found) == expected
    keys = Set.of(children(keys.keys(), size))
  }
}

// The rule for skipping, in exact arithmetic. The last point is the new cube.
fn is_skipped(points: [Point]) -> Bool {
  tips = points.filter(point => plain.neighbors(point).count(next => points.has(next)) == 1)
  added = points[points.size - 1]
  tips.any(tip => not tips.has(added) or remoteness(points, tip) > remoteness(points, added))
}

// A point's distance from the center of mass, times the number of cubes, squared.
fn remoteness(points: [Point], of: Point) -> Int {
  x = points.sum(point => of.0 - point.0)
  y = points.sum(point => of.1 - point.1)
  z = points.sum(point => of.2 - point.2)
  x * x + y * y + z * z
}

fn check_children(points: [Point]) {
  expected = plain.free_cells(points)
    .filter(cell => not is_skipped(points + [cell]))
    .map(cell => key(points + [cell]))
  expect children([key(points)], points.size).sorted() == expected.sorted()
}

// Whatever the rule skips, taking some cube away has to leave a parent that makes the shape.
fn check_is_grown(points: [Point]) {
  parents =
    points.map(gone => points.filter(point => point != gone)).filter(rest => plain.is_joined(rest))
  expect parents.any(parent => children([key(parent)], parent.size).has(key(points)))
}

test "a shape's children have a cube on a free face, unless the rule skips them" (
  choices: List<u8>,
  cubes: ParentCubes,
) {
  check_children(plain.built_from(choices, cubes))
}

test "no shape is skipped by all of its parents" (choices: List<u8>, cubes: ParentCubes) {
  check_is_grown(plain.built_from(choices, cubes + 1))
}

test "nor is one that has no tips, or tips that tie, or the largest reaches" {
  block = List.filled_by(18, i => (i / 9, i / 3 % 3, i % 3))
  ring = block[..9].filter(point => point != (0, 1, 1))
  star = plain.neighbors((0, 0, 0)) + [(0, 0, 0)]
  rod = List.filled_by(max_cubes, i => (i, 0, 0))
  hook = [(0, 1, 0)] + rod[..max_cubes - 1]
  points = [block, ring, star, rod, hook][each(0..5)]
  check_is_grown(points)
  check_children(points[..min(points.size, max_cubes - 1)])
}

test "the longest rod, which has the most free faces, grows into the longest shape" {
  rod = List.filled_by(max_cubes, i => (i, 0, 0))
  expect children([key(rod[1..])], max_cubes - 1).has(key(rod))
}
