// polycubes CUBES
//
// Prints how many shapes can be made of 1, 2 and so on up to CUBES cubes.
import cli
import ./growth
import ./packing { ShapeKey }
import ./shape

type Cubes = Int where 1 <= it <= shape.max_cubes, "has to be from 1 to 18"

// Counts the shapes that can be made by gluing cubes face to face, for each size up to CUBES.
data Options { cubes: Cubes }

Options is cli.Cli { cubes as "CUBES" }

fn main() -> u8 {
  options = cli.read<Options>("polycubes") catch e { return cli.report(e) }
  var keys = Set.of([packing.one_cube_key]), grid = shape.empty_grid()
  for size in 1..=options.cubes {
    Console.print("{size} {keys.size}")
    if size == options.cubes { break }
    var larger = Set<ShapeKey>()
    for key in keys {
      growth.each_child(key, size, edit grid, child => { larger.add(child) })
    }

    keys = larger
  }

  0
}
