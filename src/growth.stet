// Grows a shape by one cube.
import ./canonical
import ./packing { ShapeKey }
import ./shape { Cell, Cubes, Grid, Shape, directions, max_cubes, neighbor, origin }

// A shape of n cubes has at most 4 * n + 2 free faces, and a parent has at most 17 cubes.
const max_spots = 80

// The empty cells that share a face with a shape.
type Spots { cells: [Cell; max_spots], size: Size }

// Passes on the key of each shape that's the parent with one more cube. A key may come many times.
pub inline fn each_child<E>(
  parent_key: ShapeKey,
  size: Cubes,
  edit grid: Grid,
  visit: fn(ShapeKey) fails E,
) {
  require size < max_cubes

  parent = packing.unpack(parent_key, size)
  spots = find_spots(parent, edit grid)
  for cell in spots.cells[..spots.size] {
    var child = copy parent
    child.add(cell)
    visit(canonical.key_of(child, edit grid))
  }
}

fn find_spots(parent: Shape, edit grid: Grid) -> Spots {
  cubes = parent.cells[..parent.size]
  for cell in cubes { grid[cell] = 1 }

  var cells = [origin; max_spots], size = 0
  for cell in cubes {
    for direction in 0..directions {
      next = neighbor(cell, direction)
      cells[size] = next
      size += Int(grid[next] == 0)
      grid[next] = 1
    }
  }

  for cell in cubes { grid[cell] = 0 }
  for cell in cells[..size] { grid[cell] = 0 }
  Spots { cells, size }
}
