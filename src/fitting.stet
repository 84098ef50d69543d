// Decides which children fit in a box.
//
// What's left of a shape that fits, when a cube is taken away, fits too. So a child that doesn't
// fit is never made, and no shape that does fit is lost with it.
import ./packing { Row, row_lanes, zeros }
import ./shape { Cubes, max_cubes }
import ./survey { FaceSets, Survey }

// A box's sides, in cubes.
pub data Sides { x: Cubes, y: Cubes, z: Cubes }

// Reads sides such as "3x2x3".
pub fn Sides.parse(text: Str) -> Sides? {
  [x, y, z] = text.split('x').list() else return none
  Sides { x: try parse_side(x), y: try parse_side(y), z: try parse_side(z) }
}

fn parse_side(digits: Str) -> Cubes? { Cubes.of(try digits.parse_digits(10)) }

// Returns the faces where a new cube leaves a shape that fits, for parents that fit.
pub simd fn faces_that_fit(surveyed: Survey, box: Sides) -> FaceSets {
  (x, y, z) = (surveyed.bounds(0), surveyed.bounds(1), surveyed.bounds(2))
  sides = rising(u8(box.x), u8(box.y), u8(box.z))

  // A parent that has room to get longer along an axis can take a cube on any face along it.
  var roomy = zeros
  for k in 0..row_lanes {
    (a, b, c) = (x.length(k), y.length(k), z.length(k))
    roomy[k] = faces_if(has_room(sides, a +% 1, b, c), 0b000011)
      | faces_if(has_room(sides, a, b +% 1, c), 0b001100)
      | faces_if(has_room(sides, a, b, c +% 1), 0b110000)
  }

  // Otherwise the new cube has to stay within the parent's bounds.
  var faces: FaceSets = [zeros; max_cubes]
  for cube in 0..surveyed.cubes {
    place = surveyed.places[cube]
    var row = zeros
    for k in 0..row_lanes {
      row[k] = roomy[k]
        | faces_if(place[0][k] != x.highs[k], 0b000001)
        | faces_if(place[0][k] != x.lows[k], 0b000010)
        | faces_if(place[1][k] != y.highs[k], 0b000100)
        | faces_if(place[1][k] != y.lows[k], 0b001000)
        | faces_if(place[2][k] != z.highs[k], 0b010000)
        | faces_if(place[2][k] != z.lows[k], 0b100000)
    }

    faces[cube] = row
  }

  faces
}

inline fn faces_if(is_allowed: Bool, faces: u8) -> u8 {
  if is_allowed { faces } else { 0 }
}

// A shape can be turned to put its lengths in any order, so they're matched shortest to shortest.
inline fn has_room(rising_sides: (u8, u8, u8), a: u8, b: u8, c: u8) -> Bool {
  (short, middle, long) = rising(a, b, c)
  (short <= rising_sides.0) & (middle <= rising_sides.1) & (long <= rising_sides.2)
}

inline fn rising(a: u8, b: u8, c: u8) -> (u8, u8, u8) {
  (low, high) = (min(a, b), max(a, b))
  (min(low, c), max(low, min(high, c)), max(high, c))
}
