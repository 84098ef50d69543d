import ./plain
import ./samples { block, rod }

fn trees_of(shapes: [List<plain.Point>]) -> List<List<Int>> {
  var rows: CellRows = [[shape.origin; cell_lanes]; max_cubes]
  for k, points in shapes {
    for cube, cell in plain.to_cells(points) { rows[cube][k] = cell }
  }

  cubes = shapes[0].size
  faces = find_faces(edit rows, cubes)
  List.filled_by(shapes.size, k => faces[1..cubes].map(row => Int(row[k])))
}

fn tree_of(points: [plain.Point]) -> List<Int> { trees_of([copy points])[0] }

fn comes_back(points: [plain.Point]) -> Bool {
  faces = tree_of(points)
  faces.is_sorted() and plain.points_of_tree(faces).sorted() == plain.normalized(points)
}

test "a tree gives back the shape that was walked" (choices: List<u8>, cubes: Cubes) {
  expect comes_back(plain.built_from(choices, cubes))
}

test "a shape's tree doesn't depend on its lane, or on the other lanes" (
  choices: List<u8>,
  cubes: Cubes,
) {
  shapes = List.filled_by(cell_lanes, k => plain.built_from(choices + [u8(5 * k)], cubes))
  expect trees_of(shapes) == shapes.map(points => tree_of(points))
}

test "the longest rods fit, in each direction" {
  (x, y, z) = plain.neighbors((0, 0, 0))[each(0..6)]
  expect comes_back(rod(max_cubes).map(((i, _, _)) => (i * x, i * y, i * z)))
}

test "a solid block comes back, though the walk meets its cubes many times" {
  expect comes_back(block(18))
}
