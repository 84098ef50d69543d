// A polycube, as cells of a grid that's large enough for any shape that a key can describe.
import ./geometry { Point }

// The most cubes whose key fits in 64 bits (see packing.stet).
pub const max_cubes = 18

pub type Cubes = Int where 1 <= it <= max_cubes

// A cell's number is x * x_stride + y * y_stride + z, so a step to a neighbor is one addition.
pub type Cell = u16

pub const y_stride = 40
pub const x_stride = y_stride * y_stride

// Every shape has a cube in the middle of the grid, so neither it nor its neighbors reach an edge.
pub const middle = y_stride / 2
pub const origin: Cell = middle * x_stride + middle * y_stride + middle

// Direction 2 * axis leads up that axis, and 2 * axis + 1 leads down it.
pub const directions = 6
pub const steps: [Int; directions] = [x_stride, -x_stride, y_stride, -y_stride, 1, -1]

// Vector code has one shape in each lane. A cell takes two bytes, so a 64-byte vector has this many
// lanes for cells, which is half of `packing.byte_lanes`.
pub const cell_lanes = 32
pub type CellRow = [Cell; cell_lanes]

// Shapes of one size, side by side. Row i has cube i of each, and lane k of every row is one shape.
pub type CellRows = [CellRow; max_cubes]

// The edges are out of reach, so this never wraps.
pub inline fn neighbor(cell: Cell, direction: Int) -> Cell {
  require 0 <= direction < directions

  cell +% u16.wrap(steps[direction])
}

// The cell that's as far from the origin, on the other side.
pub inline fn reflected_cell(cell: Cell) -> Cell { origin -% (cell -% origin) }

// Returns x, y and z, measured from the origin.
pub inline fn coordinates(cell: Cell) -> (i16, i16, i16) {
  claim Point { x: result.0, y: result.1, z: result.2 } == point_at(cell)

  x = cell / x_stride
  row = cell / y_stride
  y = row -% x *% y_stride
  z = cell -% row *% y_stride
  (i16.wrap(x) -% middle, i16.wrap(y) -% middle, i16.wrap(z) -% middle)
}

pub spec fn point_at(cell: Cell) -> Point {
  opaque

  claim number_of(result) == cell
    and -20 <= result.x <= 20
    and -20 <= result.y < 20
    and -20 <= result.z < 20

  Point { x: Int(cell) / 1600 - 20, y: Int(cell) / 40 % 40 - 20, z: Int(cell) % 40 - 20 }
}

pub spec fn number_of(point: Point) -> Int {
  1600 * (point.x + 20) + 40 * (point.y + 20) + point.z + 20
}

pub spec fn points_at(cells: [Cell]) -> [Point] { cells.map(cell => point_at(cell)) }
