// Packs a shape into 64 bits, and unpacks it. Nothing is lost, so equal keys mean equal shapes.
//
// A breadth-first walk numbers the cubes. Each cube after the first is found on some face of an
// earlier one, which is face number 6 * cube + direction. The walk meets those faces in rising
// order, so a shape of n cubes is a choice of n - 1 faces out of 6 * (n - 1). Its key is that
// choice's rank in the combinatorial number system, which takes under 4 bits a cube.
import ./shape { Cell, Cubes, Grid, Shape, directions, lanes, max_cubes, neighbor, origin }

// A key is the rank plus one, which leaves 0 for an empty slot in a hash table.
pub type ShapeKey = u64

pub const one_cube_key: ShapeKey = 1

const max_faces = directions * (max_cubes - 1)

// binomials[k][n] is the number of ways to choose k things out of n.
const binomials = pascals_triangle()

fn pascals_triangle() -> [[u64; max_faces + 1]; max_cubes] {
  var ways = [[u64(0); max_faces + 1]; max_cubes]
  ways[0] = [1; max_faces + 1]
  for k in 1..max_cubes {
    for n in 1..=max_faces { ways[k][n] = ways[k][n - 1] + ways[k - 1][n - 1] }
  }

  ways
}

// Returns the key of the cubes in cells[..size], walking from the one at `start`.
pub inline fn pack(cells: [Cell; lanes], size: Cubes, start: Cell, edit grid: Grid) -> ShapeKey {
  for i in 0..size { grid[cells[i]] = 1 }
  grid[start] = 0

  // Each entry has a face in its high half, and that face's cell in its low half. Every neighbor
  // is written, and only a new cube is kept, because a branch here couldn't be predicted.
  var queue = [u32(start); lanes], found = 1
  for cube in 0..size - 1 {
    cell = u16.wrap(queue[cube])
    for direction in 0..directions {
      next = neighbor(cell, direction)
      queue[found] = (u32(directions * cube + direction) << 16) | u32(next)
      found += grid[next]
      grid[next] = 0
    }
  }

  if found != size { panic("a shape's cubes are distinct and joined") }

  var key = one_cube_key
  for cube in 1..size { key += binomials[cube][queue[cube] >> 16] }
  key
}

// Returns the shape that `pack` was given, with the walk's first cube at the origin.
pub fn unpack(key: ShapeKey, size: Cubes) -> Shape {
  var faces = [0; max_cubes], rank = key - 1, face = directions * (size - 1)
  for cube in reverse 1..size {
    face -= 1
    while binomials[cube][face] > rank { face -= 1 }
    rank -= binomials[cube][face]
    faces[cube] = face
  }

  var cells = [origin; lanes]
  for cube in 1..size {
    cells[cube] = neighbor(cells[faces[cube] / directions], faces[cube] % directions)
  }

  Shape { cells, size }
}
