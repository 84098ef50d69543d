// Grows a shape by one cube.
//
// A shape can be grown from several smaller ones, and each copy would cost a key, a place in a
// partition and perhaps a trip to the disk. So most copies are never made. Call a cube that touches
// just one other a tip. Taking a tip away leaves a shape in one piece, so a shape that has tips can
// always be made by adding the tip that's farthest from its center of mass, and every other way to
// make it is skipped. Duplicates still come from ties, symmetric parents and shapes with no tips.
import masks
import ./canonical { Batch, batch_capacity }
import ./packing { ShapeKey, Trees, row_lanes }
import ./shape { Cell, Cubes, Shape, coordinates, directions, lanes, max_cubes, neighbor, origin }

// A shape of n cubes has at most 4 * n + 2 free faces, and a parent has at most 17 cubes.
const max_spots = 80
const zeros = [i16(0); lanes]

// A byte for each cell, as scratch space. It's all zeros between surveys.
type Grid = [u8; 1 << 16]

// What a new cube has to be compared with.
type Survey {
  // The empty cells that share a face with the parent, and how many of its cubes each one touches.
  spots: [Cell; max_spots] = [origin; max_spots],
  touches: [u8; max_spots] = [0; max_spots],
  spot_count: Size = 0,
  tips: [Cell; max_cubes] = [origin; max_cubes],
  tip_count: Size = 0,
}

// One thread's working space for growing shapes of one size.
pub type Grower { parent_cubes: Cubes, grid: Box<Grid>, children: Box<Batch> }

pub fn Grower.new(parent_cubes: Cubes) -> Grower {
  require parent_cubes < max_cubes

  Grower {
    parent_cubes,
    grid: Box.of([u8(0); 1 << 16]),
    children: Box.of(Batch.new(parent_cubes + 1)),
  }
}

// Passes on keys of shapes that are one of the parents with one more cube. Given every shape of
// the parents' size, that's every shape of the next size, though some come more than once.
pub fn Grower.grow<E>(edit self, parents: [ShapeKey], visit: fn([ShapeKey]) fails E) {
  var cells = [origin; max_spots], trees: Trees = [packing.zeros; max_cubes]
  for group in parents.chunks(row_lanes) {
    var keys = [group[0]; row_lanes]
    keys[..group.size].copy_from(group)
    packing.unpack(keys, @parent_cubes, edit trees)
    for lane in 0..group.size {
      parent = lay_out(trees, lane, @parent_cubes)
      count = choose_spots(parent, edit @grid, edit cells)
      if @children.size + count > batch_capacity { visit(@children.take_keys()) }
      @children.add_children(parent, cells[..count])
    }
  }

  if @children.size > 0 { visit(@children.take_keys()) }
}

fn lay_out(trees: Trees, lane: Size, size: Cubes) -> Shape {
  var cells = [origin; max_cubes]
  for cube in 1..size {
    face = Int(trees[cube][lane])
    cells[cube] = neighbor(cells[face / directions], face % directions)
  }

  Shape { cells, size }
}

// Lists the cells where a new cube wouldn't lose to one of the parent's tips, and returns how many.
simd fn choose_spots(parent: Shape, edit grid: Grid, edit chosen: [Cell; max_spots]) -> Size {
  found = survey(parent, edit grid)
  var sum_x = i16(0), sum_y = i16(0), sum_z = i16(0)
  for cell in parent.cells[..parent.size] {
    (x, y, z) = coordinates(cell)
    (sum_x, sum_y, sum_z) = (sum_x +% x, sum_y +% y, sum_z +% z)
  }

  var count: Size = 0
  for first in 0..found.spot_count by lanes {
    var winners = u64(find_winners(found, first, i16(parent.size + 1), (sum_x, sum_y, sum_z)))
    winners &= (1 << min(found.spot_count - first, lanes)) - 1
    while winners != 0 {
      chosen[count] = found.spots[first + masks.first_set_bit(winners)]
      count += 1
      winners = masks.clear_first_set_bit(winners)
    }
  }

  count
}

// Returns a bit for each of 16 spots, which is set unless a tip of the parent beats a cube there.
//
// In a child of n cubes whose positions add up to s, a cube at p is farther from the center of mass
// the greater its reach is, which is n * p·p - 2 * p·s. Here s is the parent's sum plus the spot.
// Coordinates are below 18 and their sums below 154, so no reach is beyond 12,000 and none wraps.
inline fn find_winners(found: Survey, first: Size, n: i16, sum: (i16, i16, i16)) -> u16 {
  require first + lanes <= max_spots

  var xs = zeros, ys = zeros, zs = zeros, squares = zeros, reaches = zeros, lost = zeros
  for k in 0..lanes {
    spot = coordinates(found.spots[first + k])
    (xs[k], ys[k], zs[k]) = spot
    squares[k] = dot(spot, spot)
    reach = (n -% 2) *% squares[k] -% 2 *% dot(spot, sum)

    // A cube that touches several isn't a tip, so any tip beats it.
    reaches[k] = if found.touches[first + k] == 1 { reach } else { i16.min_value() }
  }

  for cell in found.tips[..found.tip_count] {
    tip = coordinates(cell)
    square = dot(tip, tip)
    reach_in_parent = n *% square -% 2 *% dot(tip, sum)
    for k in 0..lanes {
      overlap = 2 *% dot(tip, (xs[k], ys[k], zs[k]))

      // That's its distance from the spot, squared.
      is_still_tip = square +% squares[k] -% overlap != 1
      lost[k] |= if is_still_tip & (reach_in_parent -% overlap > reaches[k]) { 1 } else { 0 }
    }
  }

  masks.bitmask_x16(k => lost[k] == 0)
}

inline fn dot(a: (i16, i16, i16), b: (i16, i16, i16)) -> i16 {
  a.0 *% b.0 +% a.1 *% b.1 +% a.2 *% b.2
}

inline fn survey(parent: Shape, edit grid: Grid) -> Survey {
  // Each cell counts the cubes beside it. A cube's own count starts above any empty cell's.
  cube_mark: u8 = directions + 1
  cubes = parent.cells[..parent.size]
  for cell in cubes { grid[cell] = cube_mark }

  var found = Survey {}, spot_count: Size = 0, tip_count: Size = 0
  for cell in cubes {
    for direction in 0..directions {
      next = neighbor(cell, direction)
      found.spots[spot_count] = next
      spot_count += Int(grid[next] == 0)
      grid[next] += 1
    }
  }

  for cell in cubes {
    found.tips[tip_count] = cell
    tip_count += Int(grid[cell] == cube_mark + 1)
    grid[cell] = 0
  }

  for i in 0..spot_count { found.touches[i] = replace(edit grid[found.spots[i]], 0) }

  (found.spot_count, found.tip_count) = (spot_count, tip_count)
  found
}
