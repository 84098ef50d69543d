// Works out where the cubes of 64 shapes lie, from their trees, and measures their bounds.
part proofs/layout

import masks
import ./geometry { Point, is_attached, place_of, shape_of, step, zero }
import ./packing { ByteRow, Trees, byte_lanes, tree_in, zeros }
import ./shape { Cubes, directions, max_cubes }

// A place in each lane, measured from that lane's first cube. Negative coordinates wrap.
pub type Places = [ByteRow; 3]

// What a step in each direction adds to x, y and z.
const x_steps: [u8; 8] = [1, 255, 0, 0, 0, 0, 0, 0]
const y_steps: [u8; 8] = [0, 0, 1, 255, 0, 0, 0, 0]
const z_steps: [u8; 8] = [0, 0, 0, 0, 1, 255, 0, 0]

// Shapes of one size, with one in each lane.
pub type Layout {
  pub readonly cubes: Cubes,
  pub readonly places: [Places; max_cubes] = [[zeros; 3]; max_cubes],
}
  claim is_within(@places[0], 0)

pub fn Layout.new(cubes: Cubes) -> Layout { Layout { cubes } }

// Each lane's cube is on a different earlier one, so all of those are tried, and the last whose
// faces don't begin after this one is kept.
pub simd fn Layout.lay_out(edit self, trees: Trees) {
  claim every cube in 0..@cubes { is_within(@places[cube], cube) }
  claim every k in 0..byte_lanes {
    if is_attached(tree_in(trees, k), @cubes) { @shape(k) == shape_of(tree_in(trees, k), @cubes) }
  }

  for cube in 1..@cubes {
    invariant every done in 1..cube {
      every k in 0..byte_lanes { is_placed(@places, done, k, trees[done][k]) }
    }

    @places[cube] = next_place(@places, cube, trees[cube])
  }

  prove every k in 0..byte_lanes {
    if is_attached(tree_in(trees, k), @cubes) { @shape(k) == shape_of(tree_in(trees, k), @cubes) }
  } by {
    placed_cubes_make_the_shape(@places, trees, k, @cubes)
  }
}

inline fn next_place(places: [Places; max_cubes], cube: Int, face: ByteRow) -> Places {
  proved require 1 <= cube < max_cubes and every done in 0..cube { is_within(places[done], done) }
  claim is_within(result, cube)
  claim every k in 0..byte_lanes {
    face[k] >= 6 * cube
      or point_in(result, k) == point_in(places[face[k] / 6], k).plus(step(face[k] % 6))
  }

  var x = zeros, y = zeros, z = zeros, first_face = zeros
  for owner in 1..cube {
    invariant every k in 0..byte_lanes {
      found = min(Int(face[k]) / 6, owner - 1)
      first_face[k] == 6 * found and point_of(x[k], y[k], z[k]) == point_in(places[found], k)
    }

    [owner_x, owner_y, owner_z] = places[owner]
    first = u8(directions * owner)
    for k in 0..byte_lanes {
      is_reached = face[k] >= first
      x[k] = if is_reached { owner_x[k] } else { x[k] }
      y[k] = if is_reached { owner_y[k] } else { y[k] }
      z[k] = if is_reached { owner_z[k] } else { z[k] }
      first_face[k] = if is_reached { first } else { first_face[k] }
    }
  }

  for k in 0..byte_lanes {
    direction = (face[k] -% first_face[k]) & 7
    x[k] +%= x_steps[direction]
    y[k] +%= y_steps[direction]
    z[k] +%= z_steps[direction]
  }

  [x, y, z]
}

// Each lane's least and greatest coordinate along one axis. Negative ones wrap.
pub data Bounds { lows: ByteRow, highs: ByteRow }

pub inline fn Bounds.length(self, lane: masks.Lane64) -> u8 { @highs[lane] -% @lows[lane] +% 1 }

pub spec fn Bounds.are_of(self, points: [Point], axis: Int, lane: masks.Lane64) -> Bool {
  geometry.spans(points, axis, signed(@lows[lane]), signed(@highs[lane]))
}

inline fn Bounds.widen(edit self, place: ByteRow) {
  claim every k in 0..byte_lanes {
    signed(@lows[k]) == min(signed((old @lows)[k]), signed(place[k]))
      and signed(@highs[k]) == max(signed((old @highs)[k]), signed(place[k]))
  }

  for k in 0..byte_lanes {
    @lows[k] = u8.wrap(min(i8.wrap(@lows[k]), i8.wrap(place[k])))
    @highs[k] = u8.wrap(max(i8.wrap(@highs[k]), i8.wrap(place[k])))
  }
}

pub inline fn Layout.bounds(self, axis: Int) -> Bounds {
  require 0 <= axis < 3
  claim every k in 0..byte_lanes { result.are_of(@shape(k), axis, k) }

  var bounds = Bounds { lows: zeros, highs: zeros }
  for cube in 1..@cubes {
    invariant every k in 0..byte_lanes { bounds.are_of(@shape(k)[..cube], axis, k) }

    bounds.widen(@places[cube][axis])
  }

  bounds
}

pub inline fn difference(a: Places, b: Places) -> Places {
  claim every k in 0..byte_lanes {
    if point_in(a, k).is_within(17) and point_in(b, k).is_within(17) {
      point_in(result, k) == point_in(a, k).minus(point_in(b, k))
    }
  }

  [subtract(a[0], b[0]), subtract(a[1], b[1]), subtract(a[2], b[2])]
}

pub inline fn subtract(a: ByteRow, b: ByteRow) -> ByteRow {
  claim every k in 0..byte_lanes {
    if -128 <= signed(a[k]) - signed(b[k]) < 128 {
      signed(result[k]) == signed(a[k]) - signed(b[k])
    }
  }

  var apart = zeros
  for k in 0..byte_lanes { apart[k] = a[k] -% b[k] }
  apart
}
