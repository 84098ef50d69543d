import ./plain
import ./samples { block, key, keys_of, rod, star }

type ChildCubes = Int where 2 <= it <= max_cubes

const screw: List<plain.Point> = [(0, 0, 0), (1, 0, 0), (1, 1, 0), (1, 1, 1)]

// Together these say that two shapes get one key exactly when one is a rotation of the other.
fn check_key(points: [plain.Point], first: Int) {
  // Starting from another cube moves the shape in the grid.
  var turned = plain.rotations(points)
  for edit each in turned { each.swap(0, first % points.size) }
  expected = key(points)
  expect keys_of(turned) == List.filled(24, expected)

  unpacked = plain.points_of_key(expected, points.size)
  expect plain.canonical(unpacked) == plain.canonical(points)

  // With mirror images as one, the same goes for all 48 copies.
  shared_keys = keys_of(turned + turned.map(each => plain.mirrored(each)), true)
  expect shared_keys == List.filled(48, shared_keys[0])
  expect plain.free_form(plain.points_of_key(shared_keys[0], points.size))
    == plain.free_form(points)
}

test "the plain version has 24 rotations, and no reflection" {
  turned = plain.rotations([(1, 2, 3)]).map(points => points[0])
  expect Set.of(turned).size == 24 and not turned.has((-1, 2, 3))
}

test "every rotation has one key, which describes the shape" (
  choices: List<u8>,
  cubes: ChildCubes,
  first: u8,
) {
  check_key(plain.built_from(choices, cubes), first)
}

test "a shape with tied directions, or the largest coordinates, has one key in every rotation" {
  hook = rod(max_cubes - 1) + [(0, 1, 0)]
  cube = List.filled_by(8, i => (i / 4, i / 2 % 2, i % 2))
  points = [rod(max_cubes), hook, cube, block(18), star(), screw][each(0..6)]
  check_key(points, each(0, points.size - 2, points.size - 1))
}

test "a screw and its mirror image are two shapes" {
  expect key(screw) != key(plain.mirrored(screw))
}

test "a full batch gives each shape the key that it would get alone" {
  kinds = List.filled_by(37, i => plain.built_from([u8(i), u8(i / 5)], 7))
  alone = kinds.map(points => key(points))
  expect keys_of(List.filled_by(batch_capacity, i => copy kinds[i % 37]))
    == List.filled_by(batch_capacity, i => alone[i % 37])
}
