// The rule for which children are made, worked out on a whole child. The survey is proved to follow
// it. None of this is compiled.
part proofs/skipping

import ./geometry { Motion, Point, is_polycube, touches_earlier }

pub spec fn weight_of(difference: Int) -> Int {
  opaque

  claim result >= 0

  [0, 37, 151, 94, 203, 18, 171, 120, 229, 120, 171, 18, 203, 94, 151, 37][max(
    difference,
    -difference,
  ) % 16]
}

pub spec fn weight(offset: Point) -> Int {
  weight_of(offset.x) + weight_of(offset.y) + weight_of(offset.z)
}

pub spec fn score(points: [Point], of: Point) -> u8 {
  opaque

  u8.wrap(points.sum(point => weight(of.minus(point))))
}

pub spec fn neighbors(points: [Point], of: Point) -> Int {
  opaque

  points.count(point => of.touches(point))
}

pub spec fn is_tip(points: [Point], point: Point) -> Bool { neighbors(points, point) == 1 }

// Whether the child is to be made by adding that cube. Either it has no tips, or no other tip
// outscores the new one.
pub spec fn is_kept(child: [Point], added: Point) -> Bool {
  every point in child {
    if is_tip(child, point) {
      is_tip(child, added) and score(child, point) <= score(child, added)
    }
  }
}

// A score of 0 counts as a tie, even with no other tip.
pub spec fn is_only_top_tip(child: [Point], added: Point) -> Bool {
  is_tip(child, added) and score(child, added) > 0 and every point in child {
    if point != added and is_tip(child, point) { score(child, point) < score(child, added) }
  }
}

// Every polycube can be made from a smaller one, in a way that isn't skipped.
pub proof fn skipping_misses_no_shape(points: [Point]) {
  require is_polycube(points), points.size >= 2
  claim any cube in 0..points.size {
    is_polycube(points.without(cube)) and is_kept(points, points[cube])
  }

  // Take away the top tip, or the last cube if there are no tips.
  cube = top_tip(points, points.size) else points.size - 1
  taking_a_tip_leaves_a_polycube(points, cube)
}

// A shape with one top tip is made by adding that cube, and no other.
pub proof fn an_only_top_tip_has_no_rival(child: [Point], top: Point, other: Point) {
  require child.has(top), child.has(other), is_only_top_tip(child, top), is_kept(child, other)
  claim other == top
}

// The rule doesn't depend on how a shape lies, even in a mirror, or on the order of its cubes.
pub proof fn a_motion_keeps_the_rule(motion: Motion, from: [Point], to: [Point], added: Point) {
  require motion.matches(from, to)
  claim is_kept(to, motion.apply(added)) == is_kept(from, added)
  claim is_only_top_tip(to, motion.apply(added)) == is_only_top_tip(from, added)

  geometry.a_motion_matches_cubes(motion, from, to)
  a_motion_keeps_scores(motion, from, to, added)
  a_motion_keeps_neighbors(motion, from, to, added)
  prove every point in from {
    moved = motion.apply(point)
    score(to, moved) == score(from, point)
      and neighbors(to, moved) == neighbors(from, point)
      and (moved == motion.apply(added)) == (point == added)
  }
}
