// The rule for which children are made, worked out on a whole child. The survey is proved to follow
// it. None of this is compiled.
import ./geometry { Point }

pub spec fn weight_of(difference: Int) -> Int {
  opaque

  claim result >= 0

  [0, 37, 151, 94, 203, 18, 171, 120, 229, 120, 171, 18, 203, 94, 151, 37][max(
    difference,
    -difference,
  ) % 16]
}

pub spec fn weight(offset: Point) -> Int {
  weight_of(offset.x) + weight_of(offset.y) + weight_of(offset.z)
}

pub spec fn score(points: [Point], of: Point) -> u8 {
  opaque

  u8.wrap(points.sum(point => weight(of.minus(point))))
}
