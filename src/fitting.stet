// Decides which children fit in a box.
//
// What's left of a shape that fits, when a cube is taken away, fits too. So a child that doesn't
// fit is never made, and no shape that does fit is lost with it.
part proofs/fitting

import masks
import ./geometry { Motion, Point, spans, step }
import ./layout { Bounds, Layout, Places, signed }
import ./packing { ByteRow, byte_lanes, zeros }
import ./shape { Cubes, max_cubes }
import ./survey { FaceSets, has_face }

// A box's sides, in cubes.
pub data Sides { x: Cubes, y: Cubes, z: Cubes }

// Reads sides such as "3x2x3".
pub fn Sides.parse(text: Str) -> Sides? {
  [x, y, z] = text.split('x').list() else return none
  Sides { x: try parse_side(x), y: try parse_side(y), z: try parse_side(z) }
}

fn parse_side(digits: Str) -> Cubes? { Cubes.of(try digits.parse_digits(10)) }

spec fn Sides.holds(self, point: Point) -> Bool {
  0 <= point.x < @x and 0 <= point.y < @y and 0 <= point.z < @z
}

spec fn goes_inside(motion: Motion, points: [Point], box: Sides) -> Bool {
  every point in points { box.holds(motion.apply(point)) }
}

// Whether the shape can be turned and moved so that all of it is in the box.
pub spec fn fits(points: [Point], box: Sides) -> Bool {
  opaque

  any motion: Motion { motion.is_rigid() and goes_inside(motion, points, box) }
}

pub proof fn a_shape_that_fits_has_parents_that_fit(points: [Point], cube: Size, box: Sides) {
  require fits(points, box), cube < points.size
  claim fits(points.without(cube), box)
}

// Whether they're just the cube's faces where a new one leaves a shape that fits.
pub spec fn are_fitting_faces(faces: u8, parent: [Point], cube: Point, box: Sides) -> Bool {
  opaque

  every direction in 0..6 {
    has_face(faces, direction) == fits(parent + [cube.plus(step(direction))], box)
  }
}

// Returns the faces where a new cube leaves a shape that fits, for parents that fit.
pub simd fn faces_that_fit(parents: Layout, box: Sides) -> FaceSets {
  claim every cube in 0..parents.cubes { is_fitting_row(result[cube], parents, cube, box) }

  (x, y, z) = (parents.bounds(0), parents.bounds(1), parents.bounds(2))
  sides = rising(u8(box.x), u8(box.y), u8(box.z))
  var roomy = zeros
  for k in 0..byte_lanes {
    roomy[k] = roomy_faces(sides, x.length(k), y.length(k), z.length(k))
  }

  var faces: FaceSets = [zeros; max_cubes]
  for cube in 0..parents.cubes {
    invariant every done in 0..cube { is_fitting_row(faces[done], parents, done, box) }

    var row = zeros
    for k in 0..byte_lanes {
      row[k] = roomy[k] | inner_faces(parents.places[cube], x, y, z, k)
    }

    proof a_row_fits(row, parents, cube, box, x, y, z)
    faces[cube] = row
  }

  faces
}

spec fn is_fitting_row(row: ByteRow, parents: Layout, cube: Int, box: Sides) -> Bool {
  opaque

  0 <= cube < parents.cubes and every k in 0..byte_lanes {
    parent = parents.shape(k)
    if fits(parent, box) { are_fitting_faces(row[k], parent, parent[cube], box) }
  }
}

// A parent that has room to get longer along an axis can take a cube on any face along it.
inline fn roomy_faces(rising_sides: (u8, u8, u8), a: u8, b: u8, c: u8) -> u8 {
  faces_if(has_room(rising_sides, a +% 1, b, c), 0b000011)
    | faces_if(has_room(rising_sides, a, b +% 1, c), 0b001100)
    | faces_if(has_room(rising_sides, a, b, c +% 1), 0b110000)
}

// A new cube on one of these faces stays within the parent's bounds.
inline fn inner_faces(place: Places, x: Bounds, y: Bounds, z: Bounds, k: masks.Lane64) -> u8 {
  faces_if(place[0][k] != x.highs[k], 0b000001)
    | faces_if(place[0][k] != x.lows[k], 0b000010)
    | faces_if(place[1][k] != y.highs[k], 0b000100)
    | faces_if(place[1][k] != y.lows[k], 0b001000)
    | faces_if(place[2][k] != z.highs[k], 0b010000)
    | faces_if(place[2][k] != z.lows[k], 0b100000)
}

inline fn faces_if(is_allowed: Bool, faces: u8) -> u8 {
  if is_allowed { faces } else { 0 }
}

// A shape can be turned to put its lengths in any order, so they're matched shortest to shortest.
inline fn has_room(rising_sides: (u8, u8, u8), a: u8, b: u8, c: u8) -> Bool {
  (short, middle, long) = rising(a, b, c)
  (short <= rising_sides.0) & (middle <= rising_sides.1) & (long <= rising_sides.2)
}

inline fn rising(a: u8, b: u8, c: u8) -> (u8, u8, u8) {
  (low, high) = (min(a, b), max(a, b))
  (min(low, c), max(low, min(high, c)), max(high, c))
}
