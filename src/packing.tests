import ./plain

type ChildCubes = Int where 2 <= it <= max_cubes

fn key_of(faces: [Int]) -> ShapeKey { pack(faces.size + 1, cube => faces[cube - 1]) }

fn unpacked(keys: [ShapeKey], cubes: Cubes) -> List<List<Int>> {
  var trees: Trees = [zeros; max_cubes]
  unpack(keys, cubes, edit trees)
  List.filled_by(keys.size, k => trees[1..cubes].map(faces => Int(faces[k])))
}

// Builds a body from generated numbers, and puts the last cube on any of its free faces.
fn any_faces(choices: [u8], cubes: Cubes) -> List<Int> {
  var faces = List<Int>()
  for cube in 1..cubes {
    first = if cube == cubes - 1 { 0 } else { (faces.last() else -1) + 1 }
    free =
      List.filled_by(directions * cube, face => face)[first..].filter(face => not faces.has(face))
    choice = if choices.is_empty() { 0 } else { Int(choices[cube % choices.size]) }
    faces.push(free[choice % free.size])
  }

  faces
}

// Unpacking renumbers the cubes, so that their faces rise, but doesn't move any.
fn check_unpacked(faces: [Int], whole: [Int]) {
  expect whole.is_sorted() and Set.of(whole).size == whole.size
  expect plain.points_of_tree(whole).sorted() == plain.points_of_tree(faces).sorted()
}

test "keys give back the trees that were packed, in any lane" (
  choices: List<u8>,
  cubes: ChildCubes,
) {
  trees = List.filled_by(byte_lanes, k => any_faces(choices + [u8(k)], cubes))
  keys = trees.map(faces => key_of(faces))
  for k, whole in unpacked(keys, cubes) {
    expect plain.faces_of_key(keys[k], cubes) == trees[k]
    check_unpacked(trees[k], whole)
  }
}

test "a guess is right or one short, for the least and the greatest rank of every face" {
  for cube in 1..max_cubes - 1 {
    for face in cube - 1..directions * cube {
      for rank in [earlier[cube][face], earlier[cube][face + 1] - 1] {
        expect face - Int(guesses[cube][magnitude(rank)]) is 0 | 1
      }
    }
  }
}

test "the first key is that of one cube" { expect unpacked([one_cube_key], 1) == [[]] }

test "the largest key fits in 64 bits, and comes back" {
  faces = List.filled_by(max_cubes - 1, i => directions * i + 5)
  expect key_of(faces) == 11_380_347_086_544_693_179 and key_of(faces) == largest_key(max_cubes)
  expect unpacked([key_of(faces)], max_cubes) == [faces]
}

test "the first, middle and last keys of seven cubes unpack as in the plain version" {
  expect earlier[tabled_cubes][directions * tabled_cubes] == tabled_trees
  first = u64(each(0..3)) * (largest_key(7) - 63) / 2
  keys = List.filled_by(byte_lanes, k => first + u64(k))
  for k, whole in unpacked(keys, 7) {
    faces = plain.faces_of_key(keys[k], 7)
    if Set.of(faces).size == faces.size { check_unpacked(faces, whole) }
  }
}

test "a body's key is that of its child on face 0" (choices: List<u8>, cubes: ChildCubes) {
  trees = List.filled_by(byte_lanes, k => any_faces(choices + [u8(k)], cubes))
  var bodies: Trees = [zeros; max_cubes]
  for k, faces in trees {
    for i, face in faces { bodies[i + 1][k] = u8(face) }
  }

  for k, key in body_keys(bodies, cubes - 1) {
    expect key + u64(trees[k][cubes - 2]) == key_of(trees[k])
  }
}
