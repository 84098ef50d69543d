// Why a shape's three lengths say whether it fits, and which new cubes change them.
part of fitting

spec fn has_corners(points: [Point], low: Point, high: Point) -> Bool {
  spans(points, 0, low.x, high.x)
    and spans(points, 1, low.y, high.y)
    and spans(points, 2, low.z, high.z)
}

// Whether the box holds a diagonal, with its axes in some order.
spec fn holds_in_some_order(box: Sides, diagonal: Point) -> Bool {
  opaque

  Point { x, y, z } = diagonal
  box.holds(diagonal)
    or box.holds(Point { x, y: z, z: y })
    or box.holds(Point { x: y, y: x, z })
    or box.holds(Point { x: y, y: z, z: x })
    or box.holds(Point { x: z, y: x, z: y })
    or box.holds(Point { x: z, y, z: x })
}

proof fn a_side_limits_a_span(
  points: [Point],
  low: Point,
  high: Point,
  direction: Int,
  shift: Int,
  side: Int,
) {
  require has_corners(points, low, high), 0 <= direction < 6
  require every point in points { 0 <= point.along(direction) + shift < side }
  claim 0 <= high.minus(low).along(direction / 2 * 2) < side
}

proof fn what_goes_inside_is_short_enough(
  motion: Motion,
  points: [Point],
  low: Point,
  high: Point,
  box: Sides,
) {
  require has_corners(points, low, high), motion.is_isometry(), goes_inside(motion, points, box)
  claim holds_in_some_order(box, high.minus(low))

  // Each of the box's sides limits the length that the motion lays along it.
  proof {
    a_side_limits_a_span(points, low, high, motion.x, motion.shift.x, box.x)
    a_side_limits_a_span(points, low, high, motion.y, motion.shift.y, box.y)
    a_side_limits_a_span(points, low, high, motion.z, motion.shift.z, box.z)
  }
}

// The rotation takes those directions to x, y and z.
proof fn a_rotation_puts_it_inside(
  points: [Point],
  low: Point,
  high: Point,
  box: Sides,
  x: Int,
  y: Int,
  z: Int,
) {
  spec shift = Point { x: -low.along(x), y: -low.along(y), z: -min(low.along(z), high.along(z)) }
  spec motion = Motion { x, y, z, shift }

  require has_corners(points, low, high), motion.is_rigid(), x % 2 == 0, y % 2 == 0

  spec is_short = box.holds(Motion { ..motion, z: z / 2 * 2 }.turn(high.minus(low)))
  claim if is_short { fits(points, box) }
}

proof fn the_lengths_decide(points: [Point], low: Point, high: Point, box: Sides) {
  require has_corners(points, low, high)
  claim fits(points, box) == holds_in_some_order(box, high.minus(low))

  prove every motion: Motion {
    if motion.is_rigid() and goes_inside(motion, points, box) {
      holds_in_some_order(box, high.minus(low))
    }
  } by {
    what_goes_inside_is_short_enough(motion, points, low, high, box)
  }

  // Swapping two axes would be a reflection, so those orders turn z over too.
  a_rotation_puts_it_inside(points, low, high, box, 0, 2, 4)
  a_rotation_puts_it_inside(points, low, high, box, 0, 4, 3)
  a_rotation_puts_it_inside(points, low, high, box, 2, 0, 5)
  a_rotation_puts_it_inside(points, low, high, box, 2, 4, 0)
  a_rotation_puts_it_inside(points, low, high, box, 4, 0, 2)
  a_rotation_puts_it_inside(points, low, high, box, 4, 2, 1)
}

spec fn rising_sides_of(box: Sides) -> (u8, u8, u8) { rising(u8(box.x), u8(box.y), u8(box.z)) }

proof fn sorting_finds_the_order(box: Sides, a: u8, b: u8, c: u8) {
  require a > 0, b > 0, c > 0
  claim has_room(rising_sides_of(box), a, b, c)
    == holds_in_some_order(box, Point { x: Int(a) - 1, y: Int(b) - 1, z: Int(c) - 1 })
}

// Whether a new cube on that face stays between the corners, or there's room for one more.
spec fn has_space(box: Sides, low: Point, high: Point, cube: Point, direction: Int) -> Bool {
  cube.along(direction) != (if direction % 2 == 0 { high } else { low }).along(direction)
    or holds_in_some_order(box, high.minus(low).plus(step(direction / 2 * 2)))
}

proof fn a_child_fits_if_it_has_space(
  parent: [Point],
  low: Point,
  high: Point,
  cube: Point,
  direction: Int,
  box: Sides,
) {
  require has_corners(parent, low, high), fits(parent, box), parent.has(cube), 0 <= direction < 6

  spec added = cube.plus(step(direction))
  claim fits(parent + [added], box) == has_space(box, low, high, cube, direction)

  // The parent fits, so a child with the same corners does too.
  the_lengths_decide(parent, low, high, box)

  lower = Point { x: min(low.x, added.x), y: min(low.y, added.y), z: min(low.z, added.z) }
  higher = Point { x: max(high.x, added.x), y: max(high.y, added.y), z: max(high.z, added.z) }
  the_lengths_decide(parent + [added], lower, higher, box)
}

spec fn faces_in_lane(
  place: Places,
  box: Sides,
  x: Bounds,
  y: Bounds,
  z: Bounds,
  k: masks.Lane64,
) -> u8 {
  opaque

  roomy_faces(rising_sides_of(box), x.length(k), y.length(k), z.length(k))
    | inner_faces(place, x, y, z, k)
}

spec fn corner(x: ByteRow, y: ByteRow, z: ByteRow, k: masks.Lane64) -> Point {
  Point { x: signed(x[k]), y: signed(y[k]), z: signed(z[k]) }
}

proof fn each_bit_is_one_test(
  place: Places,
  box: Sides,
  x: Bounds,
  y: Bounds,
  z: Bounds,
  k: masks.Lane64,
) {
  spec faces = faces_in_lane(place, box, x, y, z, k)
  spec along_x = has_room(rising_sides_of(box), x.length(k) +% 1, y.length(k), z.length(k))
  spec along_y = has_room(rising_sides_of(box), x.length(k), y.length(k) +% 1, z.length(k))
  spec along_z = has_room(rising_sides_of(box), x.length(k), y.length(k), z.length(k) +% 1)
  claim has_face(faces, 0) == (along_x or place[0][k] != x.highs[k])
    and has_face(faces, 1) == (along_x or place[0][k] != x.lows[k])
  claim has_face(faces, 2) == (along_y or place[1][k] != y.highs[k])
    and has_face(faces, 3) == (along_y or place[1][k] != y.lows[k])
  claim has_face(faces, 4) == (along_z or place[2][k] != z.highs[k])
    and has_face(faces, 5) == (along_z or place[2][k] != z.lows[k])
}

proof fn the_bits_say_which_have_space(
  place: Places,
  box: Sides,
  x: Bounds,
  y: Bounds,
  z: Bounds,
  k: masks.Lane64,
  direction: Int,
) {
  spec low = corner(x.lows, y.lows, z.lows, k)
  spec high = corner(x.highs, y.highs, z.highs, k)

  require holds_in_some_order(box, high.minus(low)), 0 <= direction < 6

  claim has_face(faces_in_lane(place, box, x, y, z, k), direction)
    == has_space(box, low, high, corner(place[0], place[1], place[2], k), direction)

  (a, b, c) = (x.length(k), y.length(k), z.length(k))
  prove high.minus(low) == Point { x: Int(a) - 1, y: Int(b) - 1, z: Int(c) - 1 }
    and 1 <= a <= 18
    and 1 <= b <= 18
    and 1 <= c <= 18
  each_bit_is_one_test(place, box, x, y, z, k)

  // The parent may get longer along any of the three axes.
  proof {
    sorting_finds_the_order(box, a +% 1, b, c)
    sorting_finds_the_order(box, a, b +% 1, c)
    sorting_finds_the_order(box, a, b, c +% 1)
  }
}

proof fn a_row_fits(
  row: ByteRow,
  parents: Layout,
  cube: Int,
  box: Sides,
  x: Bounds,
  y: Bounds,
  z: Bounds,
) {
  require 0 <= cube < parents.cubes
  require every k in 0..byte_lanes {
    parent = parents.shape(k)
    x.are_of(parent, 0, k) and y.are_of(parent, 1, k) and z.are_of(parent, 2, k)
  }

  require every k in 0..byte_lanes {
    row[k] == faces_in_lane(parents.places[cube], box, x, y, z, k)
  }

  claim is_fitting_row(row, parents, cube, box)

  prove every k in 0..byte_lanes {
    every direction in 0..6 {
      if fits(parents.shape(k), box) {
        has_face(row[k], direction)
          == fits(parents.shape(k) + [parents.shape(k)[cube].plus(step(direction))], box)
      }
    }
  } by {
    parent = parents.shape(k)
    (low, high) = (corner(x.lows, y.lows, z.lows, k), corner(x.highs, y.highs, z.highs, k))
    the_lengths_decide(parent, low, high, box)
    the_bits_say_which_have_space(parents.places[cube], box, x, y, z, k, direction)
    a_child_fits_if_it_has_space(parent, low, high, parent[cube], direction, box)
  }
}
