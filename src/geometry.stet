// Shapes in unbounded space, as the claims speak of them. None of this is compiled.

// A shape can be given by the face that each cube is on, which is 6 * cube + direction for some
// earlier cube. The first cube is on none, so its entry means nothing.
pub spec fn is_attached(faces: [Int], cubes: Int) -> Bool {
  1 <= cubes <= faces.size and every cube in 1..cubes { 0 <= faces[cube] < 6 * cube }
}
