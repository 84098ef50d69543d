// What comparing pairs of cubes works out, for one parent.
part of survey

// The faces of a cube that look toward one that's within two steps, at minus that offset.
spec fn near_faces(offset: Point) -> u8 {
  opaque

  claim result < 64

  if offset.steps() > 2 { return 0 }
  u8(faces_along(offset.x) + 4 * faces_along(offset.y) + 16 * faces_along(offset.z))
}

spec fn faces_along(offset: Int) -> Int { Int(offset < 0) + 2 * Int(offset > 0) }

spec fn weight_byte(offset: Point) -> u8 {
  opaque

  u8.wrap(skipping.weight(offset))
}

spec fn gain(offset: Point, direction: Int) -> u8 {
  opaque

  weight_byte(offset.plus(step(direction))) -% weight_byte(offset)
}

spec data Tally { covered: u8, crowded: u8, score: u8 }

spec fn Tally.plus(self, offset: Point) -> Tally {
  Tally {
    covered: if offset.steps() == 1 { @covered +% near_faces(offset) } else { @covered },
    crowded: @crowded | near_faces(offset),
    score: @score +% weight_byte(offset),
  }
}

// These two count the first cubes of the shape.
spec fn tally(points: [Point], count: Int, of: Point) -> Tally {
  if not (0 < count <= points.size) { return Tally { covered: 0, crowded: 0, score: 0 } }
  tally(points, count - 1, of).plus(of.minus(points[count - 1]))
}

spec fn total_gain(points: [Point], count: Int, of: Point, direction: Int) -> u8 {
  if not (0 < count <= points.size) { return 0 }
  total_gain(points, count - 1, of, direction) +% gain(of.minus(points[count - 1]), direction)
}

spec fn tally_in(covered: ByteRow, crowded: ByteRow, scores: ByteRow, lane: Int) -> Tally {
  require 0 <= lane < byte_lanes

  Tally { covered: covered[lane], crowded: crowded[lane], score: scores[lane] }
}

spec fn are_tallies(
  covered: ByteRow,
  crowded: ByteRow,
  scores: ByteRow,
  places: [Places; max_cubes],
  cubes: Cubes,
  cube: Int,
  count: Int,
) -> Bool {
  0 <= cube < cubes and every k in 0..byte_lanes {
    points = shape_in(places, cubes, k)
    tally_in(covered, crowded, scores, k) == tally(points, count, points[cube])
  }
}

spec fn are_gains(
  rows: Around,
  start: u8,
  places: [Places; max_cubes],
  cubes: Cubes,
  cube: Int,
  count: Int,
) -> Bool {
  0 <= cube < cubes and every direction in 0..directions {
    every k in 0..byte_lanes {
      points = shape_in(places, cubes, k)
      rows[direction][k] == start +% total_gain(points, count, points[cube], direction)
    }
  }
}

spec fn Survey.has_counted(self, cube: Int, count: Int) -> Bool {
  0 <= cube < @layout.cubes
    and are_tallies(
      @covered[cube],
      @crowded[cube],
      @scores[cube],
      @layout.places,
      @layout.cubes,
      cube,
      count,
    )
    and are_gains(@gains[cube], 0, @layout.places, @layout.cubes, cube, count)
}

spec fn Survey.has_compared(self) -> Bool {
  every cube in 0..@layout.cubes {
    is_within(@layout.places[cube], 17) and @has_counted(cube, @layout.cubes)
  }
}

// Whether a pair's gains have been added for just the first directions.
spec fn have_gained(
  apart: Places,
  before: Around,
  after: Around,
  other_before: Around,
  other_after: Around,
  done: Int,
) -> Bool {
  every direction in 0..directions {
    every k in 0..byte_lanes {
      offset = point_in(apart, k)
      if direction < done {
        after[direction][k] == before[direction][k] +% gain(offset, direction)
          and other_after[direction][k]
            == other_before[direction][k] +% gain(zero().minus(offset), direction)
      } else {
        after[direction][k] == before[direction][k]
          and other_after[direction][k] == other_before[direction][k]
      }
    }
  }
}

spec fn measures_faces(apart: Places, k: masks.Lane64) -> Bool {
  offset = point_in(apart, k)
  distance(apart, k) == offset.steps()
    and near_faces(offset) == (if offset.steps() <= 2 { faces_toward(apart, k) } else { 0 })
    and near_faces(zero().minus(offset)) == opposite_faces(near_faces(offset))
}

proof fn the_tables_give_the_faces(apart: Places, k: masks.Lane64) {
  require point_in(apart, k).is_within(34)
  claim measures_faces(apart, k)

  one_axis_has_its_faces(apart[0][k])
  one_axis_has_its_faces(apart[1][k])
  one_axis_has_its_faces(apart[2][k])
  offset = point_in(apart, k)
  prove distance(apart, k) == offset.steps()
  prove if offset.steps() <= 2 { near_faces(offset) == faces_toward(apart, k) } by {
    cases faces_along(offset.x), faces_along(offset.y), faces_along(offset.z)
  }

  prove near_faces(zero().minus(offset)) == opposite_faces(near_faces(offset))
}

proof fn one_axis_has_its_faces(offset: u8) {
  require -34 <= signed(offset) <= 34

  spec faces = faces_along(signed(offset))
  claim length(offset) == max(signed(offset), -signed(offset))
  claim if -2 <= signed(offset) <= 2 {
    facing_x.at(offset) == faces
      and facing_y.at(offset) == 4 * faces
      and facing_z.at(offset) == 16 * faces
  }
}

spec fn measures_weight(apart: Places, k: masks.Lane64) -> Bool {
  weight(apart, k) == weight_byte(point_in(apart, k))
    and weight(apart, k) == weight_byte(zero().minus(point_in(apart, k)))
}

proof fn the_tables_give_the_weight(apart: Places, k: masks.Lane64) {
  claim measures_weight(apart, k)

  one_axis_has_its_weight(apart[0][k])
  one_axis_has_its_weight(apart[1][k])
  one_axis_has_its_weight(apart[2][k])
}

spec fn measures_gains(apart: Places, k: masks.Lane64, axis: Int) -> Bool {
  require 0 <= axis < 3

  (offset, back) = (point_in(apart, k), zero().minus(point_in(apart, k)))
  (up, down) = (gains_up.at(apart[axis][k]), gains_down.at(apart[axis][k]))
  gain(offset, 2 * axis) == up
    and gain(offset, 2 * axis + 1) == down
    and gain(back, 2 * axis) == down
    and gain(back, 2 * axis + 1) == up
}

proof fn the_tables_give_the_gains(apart: Places, k: masks.Lane64, axis: Int) {
  require 0 <= axis < 3
  claim measures_gains(apart, k, axis)

  offset = point_in(apart, k)
  one_axis_has_its_weight(apart[axis][k])
  a_gain_is_along_one_axis(offset, 2 * axis)
  a_gain_is_along_one_axis(zero().minus(offset), 2 * axis)
  a_gain_is_along_one_axis(zero().minus(offset), 2 * axis + 1)
}

spec fn gain_of(difference: Int) -> u8 {
  u8.wrap(skipping.weight_of(difference + 1)) -% u8.wrap(skipping.weight_of(difference))
}

proof fn a_gain_is_along_one_axis(offset: Point, direction: Int) {
  require 0 <= direction < directions
  claim gain(offset, direction) == gain_of(offset.along(direction))
}

proof fn one_axis_has_its_weight(offset: u8) {
  spec difference = signed(offset)
  claim weights.at(offset) == skipping.weight_of(difference)
  claim weights.at(offset) == skipping.weight_of(-difference)
  claim gains_up.at(offset) == gain_of(difference) and gains_down.at(offset) == gain_of(-difference)

  entry = Int(offset % 16)
  the_weights_match(difference, entry)
  the_weights_match(difference + 1, (entry + 1) % 16)
  the_weights_match(difference - 1, (entry + 15) % 16)
  prove gains_up.entries[entry] == weights.entries[(entry + 1) % 16] -% weights.entries[entry]

  prove gains_down.entries[entry] == weights.entries[(entry + 15) % 16] -% weights.entries[entry]
}

proof fn the_weights_match(difference: Int, entry: Int) {
  require 0 <= entry < 16, (difference - entry) % 16 == 0
  claim skipping.weight_of(difference) == weights.entries[entry]
  claim skipping.weight_of(-difference) == weights.entries[entry]
}

proof fn a_cube_counts_for_itself() {
  claim near_faces(zero()) == 0 and weight_byte(zero()) == 0
  claim every direction in 0..directions { gain(zero(), direction) == 37 }
}
