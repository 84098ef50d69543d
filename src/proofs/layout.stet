// What a layout's rows hold for one lane, in terms of points.
part of layout

pub spec fn signed(byte: u8) -> Int {
  if byte < 128 { Int(byte) } else { Int(byte) - 256 }
}

spec fn point_of(x: u8, y: u8, z: u8) -> Point {
  Point { x: signed(x), y: signed(y), z: signed(z) }
}

pub spec fn point_in(place: Places, lane: Int) -> Point {
  require 0 <= lane < byte_lanes

  point_of(place[0][lane], place[1][lane], place[2][lane])
}

pub spec fn shape_in(places: [Places; max_cubes], cubes: Cubes, lane: Int) -> [Point] {
  opaque

  require 0 <= lane < byte_lanes
  claim result.size == cubes
    and every cube in 0..cubes { result[cube] == point_in(places[cube], lane) }

  range_list(0, cubes).map(cube => point_in(places[cube], lane))
}

pub spec fn Layout.shape(self, lane: Int) -> [Point] {
  require 0 <= lane < byte_lanes

  shape_in(@places, @cubes, lane)
}

pub spec fn is_within(place: Places, limit: Int) -> Bool {
  every k in 0..byte_lanes { point_in(place, k).is_within(limit) }
}

// Whether the cube is one step from the cube whose face it's on. A spare lane's may be on none.
spec fn is_placed(places: [Places; max_cubes], cube: Int, lane: Int, face: Int) -> Bool {
  require 0 <= cube < max_cubes, 0 <= lane < byte_lanes, face >= 0

  face >= 6 * cube
    or point_in(places[cube], lane) == point_in(places[face / 6], lane).plus(step(face % 6))
}

proof fn placed_cubes_make_the_shape(
  places: [Places; max_cubes],
  trees: Trees,
  lane: Int,
  cubes: Int,
) {
  require 0 <= lane < byte_lanes, 1 <= cubes <= max_cubes, point_in(places[0], lane) == zero()

  spec faces = tree_in(trees, lane)

  require is_attached(faces, cubes),
    every cube in 1..cubes { is_placed(places, cube, lane, trees[cube][lane]) }
  decreases cubes

  claim every cube in 0..cubes { point_in(places[cube], lane) == place_of(faces, cube) }

  if cubes > 1 { placed_cubes_make_the_shape(places, trees, lane, cubes - 1) }
}
