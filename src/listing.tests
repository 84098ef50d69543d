import ./plain { Point }
import ./samples { block, key, rod }

fn check_lines(shapes: [List<Point>]) {
  for mirror in [false, true] {
    expect lines(shapes.map(points => key(points)), shapes[0].size, mirror)
      == shapes.map(points => plain.line(points, mirror) + "\n").join("")
  }
}

test "a shape's line is the plain version's" (choices: List<u8>, cubes: Cubes) {
  check_lines([plain.built_from(choices, cubes)])
}

test "a shape with symmetries, or the largest coordinates, gets the plain version's line" {
  check_lines([rod(18), block(18), rod(17) + [(0, 1, 0)], rod(16) + [(0, 1, 0), (15, 0, 1)]])
}

test "shapes keep their own lines when there are more of them than lanes" {
  check_lines(List.filled_by(2 * byte_lanes + 3, i => plain.built_from([u8(i), u8(i / 5)], 7)))
}

test "one cube has a line, and no shapes have none" {
  expect lines([packing.one_cube_key], 1, false) == "0,0,0\n"
  expect lines([], 5, true) == ""
}

// As text, the other way round would be less, since it ends with 0,1,10.
test "lines are compared by their numbers" {
  points = rod(13) + [(10, 1, 0)]
  expect lines([key(points)], 14, false).ends_with(" 0,0,9 0,0,10 0,0,11 0,0,12 0,1,2\n")
}
