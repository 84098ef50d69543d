// Gives each shape its line in the list, for 64 shapes at once.
//
// A key describes a shape in whichever way growth left it, but its line has the least of all the
// ways that it can lie. So each of those is tried, and its cubes are sorted.
import masks
import ./canonical
import ./layout { Layout }
import ./packing { ByteRow, ShapeKey, Trees, byte_lanes, zeros }
import ./shape { Cubes, directions, max_cubes }

// A cube's x, y and z, in five bits each. So spots are in order of x, then y, then z.
type Spot = u16

type SpotRow = [Spot; byte_lanes]

// Row i has cube i of each lane's shape.
type Spots = [SpotRow; max_cubes]

// This comes after any shape.
const no_spots: Spots = [[u16.max_value(); byte_lanes]; max_cubes]

// For each direction, how far each cube is ahead of its shape's hindmost.
type Depths = [[ByteRow; max_cubes]; directions]

// Returns a line for each key, in order.
pub fn lines(keys: [ShapeKey], cubes: Cubes, mirror: Bool) -> Text {
  var text = "", trees: Trees = [zeros; max_cubes], shapes = Layout.new(cubes)
  for group in keys.chunks(byte_lanes) {
    packing.unpack(group, cubes, edit trees)
    shapes.lay_out(trees)
    least = least_spots(measure_depths(shapes), cubes, mirror)
    for lane in 0..group.size { add_line(edit text, least, cubes, lane) }
  }

  text
}

simd fn measure_depths(shapes: Layout) -> Depths {
  var depths: Depths = [[zeros; max_cubes]; directions]
  for axis in 0..3 {
    bounds = shapes.bounds(axis)
    for cube in 0..shapes.cubes {
      depths[2 * axis][cube] = layout.subtract(shapes.places[cube][axis], bounds.lows)
      depths[2 * axis + 1][cube] = layout.subtract(bounds.highs, shapes.places[cube][axis])
    }
  }

  depths
}

fn least_spots(depths: Depths, cubes: Cubes, mirror: Bool) -> Spots {
  var least = no_spots
  for rotation in 0..canonical.rotations {
    (x, y, z) = canonical.frame(rotation)
    keep_lesser(edit least, sorted_spots(depths[x], depths[y], depths[z], cubes), cubes)
    if mirror {
      keep_lesser(edit least, sorted_spots(depths[x], depths[y], depths[z ^ 1], cubes), cubes)
    }
  }

  least
}

// An insertion sort takes the same steps in every lane, if it never stops early.
simd fn sorted_spots(
  x: [ByteRow; max_cubes],
  y: [ByteRow; max_cubes],
  z: [ByteRow; max_cubes],
  cubes: Cubes,
) -> Spots {
  var spots = no_spots
  for cube in 0..cubes {
    var carried: SpotRow = [0; byte_lanes]
    for k in 0..byte_lanes { carried[k] = spot_at(x[cube][k], y[cube][k], z[cube][k]) }
    for earlier in 0..cube { put_in_order(edit spots[earlier], edit carried) }
    spots[cube] = carried
  }

  spots
}

inline fn spot_at(x: u8, y: u8, z: u8) -> Spot { 1024 *% u16(x) +% 32 *% u16(y) +% u16(z) }

inline fn put_in_order(edit lower: SpotRow, edit higher: SpotRow) {
  for k in 0..byte_lanes {
    (lower[k], higher[k]) = (min(lower[k], higher[k]), max(lower[k], higher[k]))
  }
}

// In each lane, the first cube that differs decides.
simd fn keep_lesser(edit least: Spots, other: Spots, cubes: Cubes) {
  var is_less: SpotRow = [0; byte_lanes]
  for cube in reverse 0..cubes {
    for k in 0..byte_lanes {
      (a, b) = (other[cube][k], least[cube][k])
      is_less[k] = if a == b { is_less[k] } else { u16(a < b) }
    }
  }

  for cube in 0..cubes {
    for k in 0..byte_lanes {
      least[cube][k] = if is_less[k] != 0 { other[cube][k] } else { least[cube][k] }
    }
  }
}

fn add_line(edit text: Text, spots: Spots, cubes: Cubes, lane: masks.Lane64) {
  for cube in 0..cubes {
    spot = spots[cube][lane]
    text.add("{spot / 1024},{spot / 32 % 32},{spot % 32}")
    text.push(if cube + 1 < cubes { ' ' } else { '\n' })
  }
}
