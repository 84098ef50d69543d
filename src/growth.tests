import ./plain { Point }
import ./samples { block, key, keys_of, rod, star }

type ParentCubes = Int where 1 <= it < max_cubes

fn children(
  parents: [ShapeKey],
  cubes: Cubes,
  box: Sides? = none,
  mirror: Bool = false,
) -> List<ShapeKey> {
  var grower = Grower.new(cubes, box, mirror), keys = List<ShapeKey>()
  grower.grow(parents, grown => keys.extend(grown))
  keys
}

// Eight cubes are the fewest that make a ring with a hole, so at nine it has been a parent too.
test "growing finds each shape of the plain enumeration under exactly one key" {
  set_time_limit(120s)
  var keys = Set.of([packing.one_cube_key])
  for i, expected in plain.enumerate(9) {
    cubes = i + 1
    found = keys.map(each => plain.canonical(plain.points_of_key(each, cubes)))
    expect found.size == expected.size and Set.of(found) == expected
    keys = Set.of(children(keys.keys(), cubes))
  }
}

// A parent with no tips makes a child once for each face that the new cube covers.
fn check_children(points: [Point]) {
  has_tips = points.any(point => plain.touches(points, point) == 1)
  expected = plain.free_cells(points)
    .filter(cell => not plain.is_skipped(points + [cell]))
    .flat_map(
      cell => List.filled(
        if has_tips { 1 } else { plain.touches(points, cell) },
        key(points + [cell]),
      )
    )
  found = children([key(points)], points.size)
  expect found.map(child => key(plain.points_of_key(child, points.size + 1))).sorted()
    == expected.sorted()
}

// Whatever the rule skips, the shape's parents have to make it, and agree on its key.
fn check_is_grown(points: [Point]) {
  parents =
    points.map(gone => points.filter(point => point != gone)).filter(rest => plain.is_joined(rest))
  grown = children(Set.of(parents.map(parent => key(parent))).keys(), points.size - 1)
  var found = Set<ShapeKey>()
  wanted = key(points)
  for some_grown in grown.chunks(batch_capacity) {
    for i, turned in keys_of(some_grown.map(child => plain.points_of_key(child, points.size))) {
      if turned == wanted { found.add(some_grown[i]) }
    }
  }

  expect found.size == 1
}

test "a shape's children have a cube on a free face, unless the rule skips them" (
  choices: List<u8>,
  cubes: ParentCubes,
) {
  check_children(plain.built_from(choices, cubes))
}

test "no shape is skipped by all of its parents, or gets two keys from them" (
  choices: List<u8>,
  cubes: ParentCubes,
) {
  check_is_grown(plain.built_from(choices, cubes + 1))
}

test "a shape with no tips, tied tips or the largest distances is grown, under one key" {
  ring = block(9).filter(point => point != (0, 1, 1))
  hook = [(0, 1, 0)] + rod(max_cubes - 1)
  points = [block(18), ring, star(), rod(max_cubes), hook][each(0..5)]
  check_is_grown(points)
  check_children(points[..min(points.size, max_cubes - 1)])
}

test "the longest rod, which has the most free faces, grows into the longest shape" {
  expect children([key(rod(max_cubes - 1))], max_cubes - 1).has(key(rod(max_cubes)))
}

// Each rotation is one of a kind: a half turn about an axis or a diagonal, or a third of a turn.
fn turn(kind: Int, point: Point) -> Point {
  (x, y, z) = point
  [(-x, -y, z), (1 - x, -y, z), (y, x, -z), (y, z, x)][kind]
}

test "a symmetric parent gives one key to the children on its matching faces" (choices: List<u8>) {
  kind = each(0..4)
  arm = plain.built_from(choices, each(3, 6))
  turned = arm.map(point => turn(kind, point))
  parent = Set.of(arm + turned + turned.map(point => turn(kind, point))).keys()
  keys = Set.of(children([key(parent)], parent.size))
  expect Set.of(keys.map(child => key(plain.points_of_key(child, parent.size + 1)))) == keys
}

test "parents have the same children together as they do alone" (
  choices: List<u8>,
  cubes: ParentCubes,
) {
  parents = List.filled_by(byte_lanes + 3, i => key(plain.built_from(choices + [u8(i)], cubes)))
  alone = parents[..3].flat_map(parent => children([parent], cubes))
  expect children(parents, cubes).sorted() == (alone + children(parents[3..], cubes)).sorted()
}

test "a cube that closes a ring leaves no tips, so it's never skipped" {
  ring = List.filled_by(9, i => (i / 3, i % 3, 0)).filter(point => point != (1, 1, 0))
  tail: List<Point> = each([], [(0, 0, 1)], [(0, 0, 1), (0, 1, 1)])
  gap = ring[each(0..8)]
  parent = ring.filter(point => point != gap) + tail
  if plain.is_joined(parent) { check_children(parent) }
}

test "no key is lost when they're passed on in several runs" {
  parent = key(plain.built_from([3, 200, 41], 13))
  alone = children([parent], 13)
  copies = 2 * keys_at_once / alone.size + 1
  expect children(List.filled(copies, parent), 13).sorted() == alone.repeat(copies).sorted()
}

// Tries each box that's as tight as can be along some of the parent's axes, and a cube longer along
// the others.
fn check_boxes(points: [Point]) {
  (parent, cubes) = (key(points), points.size)
  var (x, y, z) = (0, 0, 0)
  for (a, b, c) in plain.cornered(points) { (x, y, z) = (max(x, a), max(y, b), max(z, c)) }
  for spare in 0..8 {
    box = Sides { x: y + 1 + spare % 2, y: x + 1 + spare / 2 % 2, z: z + 1 + spare / 4 }
    expected = children([parent], cubes)
      .filter(child => plain.fits(plain.points_of_key(child, cubes + 1), (box.x, box.y, box.z)))
    expect children([parent], cubes, box).sorted() == expected.sorted()
  }
}

test "a box leaves just the children that fit it" (choices: List<u8>, cubes: ParentCubes) {
  check_boxes(plain.built_from(choices, cubes))
}

test "a box leaves the fitting children of one cube, the longest rod and a block with a gap" {
  check_boxes(rod(1))
  check_boxes(block(17))
  check_boxes(rod(17))
}

test "with mirror images as one, growing finds each pair under exactly one key" {
  set_time_limit(120s)
  var keys = Set.of([packing.one_cube_key])
  for i, shapes in plain.enumerate(8) {
    expected = Set.of(shapes.map(points => plain.free_form(points)))
    found = keys.map(each => plain.free_form(plain.points_of_key(each, i + 1)))
    expect found.size == expected.size and Set.of(found) == expected
    keys = Set.of(children(keys.keys(), i + 1, mirror: true))
  }
}

// Whichever of a mirror pair is the parent, each pair of children has to come under one key.
fn check_mirror_children(points: [Point]) {
  expected = Set.of(
    plain.free_cells(points)
      .filter(cell => not plain.is_skipped(points + [cell]))
      .map(cell => plain.free_form(points + [cell]))
  )
  for parent in [key(points), key(plain.mirrored(points))] {
    found = Set.of(children([parent], points.size, mirror: true))
      .map(child => plain.free_form(plain.points_of_key(child, points.size + 1)))
    expect found.sorted() == expected.keys().sorted()
  }
}

test "a parent and its mirror image have the same pairs of children" (
  choices: List<u8>,
  cubes: ParentCubes,
) {
  check_mirror_children(plain.built_from(choices, cubes))
}

// The mirror goes through cubes, between them or along a diagonal, or it's a point.
fn reflect(kind: Int, point: Point) -> Point {
  (x, y, z) = point
  [(-x, y, z), (1 - x, y, z), (y, x, z), (-x, -y, -z)][kind]
}

test "a parent that's its own mirror image gives one key to each pair of children" (
  choices: List<u8>,
) {
  kind = each(0..4)
  half = plain.built_from(choices, each(4, 8))
  check_mirror_children(Set.of(half + half.map(point => reflect(kind, point))).keys())
}
