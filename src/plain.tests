// Polycubes done the slow and obvious way, for tests to compare with. It shares no logic with the
// program.

pub type Point = (Int, Int, Int)

pub fn neighbors(point: Point) -> List<Point> {
  (x, y, z) = point
  [(x + 1, y, z), (x - 1, y, z), (x, y + 1, z), (x, y - 1, z), (x, y, z + 1), (x, y, z - 1)]
}

// Returns the empty cells that share a face with the shape.
pub fn free_cells(points: [Point]) -> List<Point> {
  var free = List<Point>()
  for point in points {
    for next in neighbors(point) {
      if not points.has(next) { free.push_unique(next) }
    }
  }

  free
}

pub fn is_joined(points: [Point]) -> Bool {
  var reached: List<Point> = [points[0]], at = 0
  while at < reached.size {
    for next in neighbors(reached[at]) {
      if points.has(next) { reached.push_unique(next) }
    }

    at += 1
  }

  reached.size == points.size
}

// Sorts the points, and moves them so that the first is at (0, 0, 0).
pub fn normalized(points: [Point]) -> List<Point> {
  sorted = points.sorted()
  (x0, y0, z0) = sorted[0]
  sorted.map(((x, y, z)) => (x - x0, y - y0, z - z0))
}

// Returns the shape in all 24 orientations: each of six faces on top, turned four ways.
pub fn rotations(points: [Point]) -> List<List<Point>> {
  var all = List<List<Point>>(), turned = copy points
  for face in 0..6 {
    for _ in 0..4 {
      turned = turned.map(((x, y, z)) => (-y, x, z))
      all.push(turned)
    }

    turned = if face % 2 == 0 {
      turned.map(((x, y, z)) => (x, -z, y))
    } else {
      turned.map(((x, y, z)) => (z, y, -x))
    }
  }

  all
}

pub fn canonical(points: [Point]) -> List<Point> {
  rotations(points).map(turned => normalized(turned)).min() else panic("there are 24")
}

pub fn mirrored(points: [Point]) -> List<Point> { points.map(((x, y, z)) => (-x, y, z)) }

// The form that a shape shares with its mirror image.
pub fn free_form(points: [Point]) -> List<Point> {
  min(canonical(points), canonical(mirrored(points)))
}

// Moves the shape so that its least x, y and z are 0.
pub fn cornered(points: [Point]) -> List<Point> {
  var (x0, y0, z0) = points[0]
  for (x, y, z) in points { (x0, y0, z0) = (min(x0, x), min(y0, y), min(z0, z)) }
  points.map(((x, y, z)) => (x - x0, y - y0, z - z0))
}

pub fn fits(points: [Point], box: Point) -> Bool {
  rotations(points)
    .any(turned => cornered(turned).all(((x, y, z)) => x < box.0 and y < box.1 and z < box.2))
}

// The shape's line in a list, without its newline.
pub fn line(points: [Point], mirror: Bool) -> Text {
  var copies = rotations(points)
  if mirror { copies.append(rotations(mirrored(points))) }
  least = copies.map(turned => cornered(turned).sorted()).min() else panic("there are 24 or 48")
  least.map(((x, y, z)) => "{x},{y},{z}").join(" ")
}

// The simple in-memory enumeration. Returns the shapes of each size from 1 to `cubes`.
pub fn enumerate(cubes: Int) -> List<Set<List<Point>>> {
  var by_size: List<Set<List<Point>>> = [Set.of([canonical([(0, 0, 0)])])]
  for size in 1..cubes {
    var larger = Set<List<Point>>()
    for points in by_size[size - 1] {
      for cell in free_cells(points) { larger.add(canonical(points + [cell])) }
    }

    by_size.push(larger)
  }

  by_size
}

// Builds a shape from generated numbers, each of which picks where the next cube goes.
pub fn built_from(choices: [u8], cubes: Int) -> List<Point> {
  var points: List<Point> = [(0, 0, 0)]
  for i in 1..cubes {
    free = free_cells(points)
    choice = if choices.is_empty() { 0 } else { Int(choices[i % choices.size]) }
    points.push(free[free.size - 1 - choice % free.size])
  }

  points
}

// The shape is placed so that its first point is at the origin.
pub fn to_cells(points: [Point]) -> List<u16> {
  (x0, y0, z0) = points[0]
  points.map(((x, y, z)) => u16((x - x0 + 20) * 1600 + (y - y0 + 20) * 40 + z - z0 + 20))
}

// Returns the points of a tree, given the face that each cube after the first is on.
pub fn points_of_tree(faces: [Int]) -> List<Point> {
  var points: List<Point> = [(0, 0, 0)]
  for face in faces { points.push(neighbors(points[face / 6])[face % 6]) }
  points
}

// tree_counts[cubes][face] is how many rising lists of that many faces end before that face, where
// the first is below 6, the second below 12 and so on.
const tree_counts = count_lists()

fn count_lists() -> List<List<Int>> {
  var counts: List<List<Int>> = [List.filled(103, 1)]
  for cubes in 1..17 {
    counts.push(List.filled_by(103, end => counts[cubes - 1][..min(end, 6 * cubes)].sum()))
  }

  counts
}

// Returns the faces in a key, with the last cube's at the end.
pub fn faces_of_key(key: u64, cubes: Int) -> List<Int> {
  if cubes == 1 { return [] }
  body_faces = u64(6 * (cubes - 1))
  var rank = Int(key / body_faces), faces: List<Int> = [Int(key % body_faces)]
  for cube in reverse 1..cubes - 1 {
    face = tree_counts[cube].find_last_where(count => count <= rank) else panic("the first is 0")
    rank -= tree_counts[cube][face]
    faces.push(face)
  }

  faces.reversed()
}

pub fn points_of_key(key: u64, cubes: Int) -> List<Point> {
  points_of_tree(faces_of_key(key, cubes))
}

// The rule for skipping, worked out on the whole child. The last point is the new cube.
pub fn is_skipped(points: [Point]) -> Bool {
  tips = points.filter(point => touches(points, point) == 1)
  added = points[points.size - 1]
  tips.any(tip => not tips.has(added) or score(points, tip) > score(points, added))
}

pub fn touches(points: [Point], point: Point) -> Int {
  neighbors(point).count(next => points.has(next))
}

fn score(points: [Point], of: Point) -> Int {
  points.sum(((x, y, z)) => weight(of.0 - x) + weight(of.1 - y) + weight(of.2 - z)) % 256
}

fn weight(difference: Int) -> Int {
  [0, 37, 151, 94, 203, 18, 171, 120, 229, 120, 171, 18, 203, 94, 151, 37, 0, 37][difference.abs()]
}
