// What listing the tips and choosing the faces work out, for one parent.
part of survey

spec fn has_one_cover(points: [Point], of: Point) -> Bool {
  is_one_face(tally(points, points.size, of).covered)
}

spec fn tips_among(points: [Point], count: Int) -> [Point] {
  claim result.size <= max(count, 0)

  if not (0 < count <= points.size) { return [] }
  last = points[count - 1]
  tips_among(points, count - 1) + if has_one_cover(points, last) { [last] } else { [] }
}

spec fn tips_of(points: [Point]) -> [Point] { tips_among(points, points.size) }

spec fn tip_number(points: [Point], cube: Int) -> Int {
  require 0 <= cube < points.size

  if has_one_cover(points, points[cube]) { tips_among(points, cube).size } else { 255 }
}

spec fn Survey.has_numbered(self, cube: Int) -> Bool {
  0 <= cube < @layout.cubes
    and every k in 0..byte_lanes { @tip_numbers[cube][k] == tip_number(@parent(k), cube) }
}

spec fn Survey.has_counted_tips(self) -> Bool {
  every k in 0..byte_lanes {
    @tip_counts[k] == tips_of(@parent(k)).size and @tip_counts[k] <= @most_tips
  }
}

// Whether the rows have that tip, in each lane where it's one of the first cubes.
spec fn Survey.is_tip_row(self, place: Places, scores: ByteRow, tip: Int, count: Int) -> Bool {
  every k in 0..byte_lanes {
    tips = tips_among(@parent(k), count)
    if 0 <= tip < tips.size {
      point_in(place, k) == tips[tip]
        and point_in(place, k).is_within(17)
        and scores[k] == tally(@parent(k), @layout.cubes, tips[tip]).score
    }
  }
}

spec fn Survey.has_listed_tips(self) -> Bool {
  @has_counted_tips()
    and (every cube in 0..@layout.cubes { @has_numbered(cube) })
    and every tip in 0..@most_tips {
      @is_tip_row(@tip_places[tip], @tip_scores[tip], tip, @layout.cubes)
    }
}

// A tip's score once there's a new cube, one step on from a cube that's at this offset from it.
spec fn rival_score(score: u8, offset: Point, direction: Int) -> u8 {
  score +% weight_byte(offset) +% gain(offset, direction)
}

spec fn score_of_rival(points: [Point], tip: Point, cube: Int, direction: Int) -> u8 {
  opaque

  require 0 <= cube < points.size

  rival_score(tally(points, points.size, tip).score, points[cube].minus(tip), direction)
}

spec fn top_rival(points: [Point], cube: Int, direction: Int, count: Int) -> u8 {
  require 0 <= cube < points.size

  top_of_first(points, cube, direction, min(count, tips_of(points).size))
}

spec fn top_of_first(points: [Point], cube: Int, direction: Int, count: Int) -> u8 {
  require 0 <= cube < points.size, count <= tips_of(points).size

  if count <= 0 { return 0 }
  score = score_of_rival(points, tips_of(points)[count - 1], cube, direction)
  max_if(
    count - 1 != tip_number(points, cube),
    top_of_first(points, cube, direction, count - 1),
    score,
  )
}

proof fn one_more_rival(points: [Point], cube: Int, direction: Int, tip: Int) {
  require 0 <= cube < points.size, tip >= 0

  spec before = top_rival(points, cube, direction, tip)
  claim top_rival(points, cube, direction, tip + 1)
    == if tip < tips_of(points).size and tip != tip_number(points, cube) {
      max(before, score_of_rival(points, tips_of(points)[tip], cube, direction))
    } else {
      before
    }
}

spec fn Survey.are_rivals(self, rivals: Around, cube: Int, count: Int) -> Bool {
  0 <= cube < @layout.cubes and every direction in 0..directions {
    every k in 0..byte_lanes {
      rivals[direction][k] == top_rival(@parent(k), cube, direction, count)
    }
  }
}

// By how much a new tip on that face would outscore the other tips.
spec fn lead(points: [Point], cube: Int, direction: Int) -> Int {
  require 0 <= cube < points.size

  score = tally(points, points.size, points[cube]).score
    +% total_gain(points, points.size, points[cube], direction)
  Int(score) - Int(top_rival(points, cube, direction, max_cubes))
}

spec fn lead_in(scores: ByteRow, gains: Around, rivals: Around, direction: Int, lane: Int) -> Int {
  require 0 <= direction < directions, 0 <= lane < byte_lanes

  Int(scores[lane] +% gains[direction][lane]) - Int(rivals[direction][lane])
}

spec fn are_ranked(
  unbeaten: ByteRow,
  ahead: ByteRow,
  scores: ByteRow,
  gains: Around,
  rivals: Around,
  done: Int,
) -> Bool {
  every k in 0..byte_lanes {
    unbeaten[k] < 64 and every direction in 0..directions {
      margin = lead_in(scores, gains, rivals, direction, k)
      has_face(unbeaten[k], direction) == (direction < done and margin >= 0)
        and has_face(ahead[k], direction) == (direction < done and margin > 0)
    }
  }
}

spec fn is_unbeaten_face(points: [Point], cube: Int, direction: Int) -> Bool {
  0 <= cube < points.size
    and not has_face(tally(points, points.size, points[cube]).crowded, direction)
    and lead(points, cube, direction) >= 0
}

spec fn is_sole_face(points: [Point], cube: Int, direction: Int, mirror: Bool) -> Bool {
  is_unbeaten_face(points, cube, direction)
    and lead(points, cube, direction) > 0
    and looks_asymmetric(points, mirror)
}

spec fn faces_by_tips(tips: [Point], count: Int) -> u8 {
  claim result < 64

  if not (1 < count <= tips.size) { return all_faces }
  offset = tips[0].minus(tips[count - 1])
  faces_by_tips(tips, count - 1) & if offset.steps() == 2 { near_faces(offset) } else { 0 }
}

spec fn tipless_faces(points: [Point], cube: Int) -> u8 {
  require 0 <= cube < points.size

  (tips, own) = (tips_of(points), tally(points, points.size, points[cube]))
  if tips.size > 0 and tip_number(points, cube) != 0 { return 0 }
  closing_faces(own.crowded, own.covered, faces_by_tips(tips, tips.size))
}

spec fn are_sole_faces(faces: u8, points: [Point], cube: Int, mirror: Bool) -> Bool {
  opaque

  faces < 64 and every direction in 0..directions {
    has_face(faces, direction) == is_sole_face(points, cube, direction, mirror)
  }
}

spec fn are_repeated_faces(
  faces: u8,
  points: [Point],
  cube: Int,
  with_tipless: Bool,
  mirror: Bool,
) -> Bool {
  opaque

  faces < 64 and 0 <= cube < points.size and every direction in 0..directions {
    is_tied = is_unbeaten_face(points, cube, direction)
      and not is_sole_face(points, cube, direction, mirror)
    has_face(faces, direction)
      == (is_tied or (with_tipless and has_face(tipless_faces(points, cube), direction)))
  }
}

spec fn Survey.has_chosen_sole(self, cube: Int) -> Bool {
  0 <= cube < @layout.cubes
    and every k in 0..byte_lanes { are_sole_faces(@sole[cube][k], @parent(k), cube, @mirror) }
}

spec fn Survey.has_chosen_repeated(self, cube: Int, with_tipless: Bool) -> Bool {
  0 <= cube < @layout.cubes and every k in 0..byte_lanes {
    are_repeated_faces(@repeated[cube][k], @parent(k), cube, with_tipless, @mirror)
  }
}

proof fn faces_are_a_set(a: u8, b: u8) {
  claim every direction in 0..directions {
    has_face(a & b, direction) == (has_face(a, direction) and has_face(b, direction))
      and has_face(a & ~b, direction) == (has_face(a, direction) and not has_face(b, direction))
      and has_face(a | b, direction) == (has_face(a, direction) or has_face(b, direction))
      and has_face(all_faces, direction)
  }
}

proof fn the_choice_follows_the_leads(
  points: [Point],
  cube: Int,
  unbeaten: u8,
  ahead: u8,
  crowded: u8,
  unmatched: u8,
  mirror: Bool,
) {
  require 0 <= cube < points.size, crowded == tally(points, points.size, points[cube]).crowded
  require unmatched == (if looks_asymmetric(points, mirror) { all_faces } else { 0 }), unbeaten < 64
  require every direction in 0..directions {
    has_face(unbeaten, direction) == (lead(points, cube, direction) >= 0)
      and has_face(ahead, direction) == (lead(points, cube, direction) > 0)
  }

  spec choice = choose(unbeaten, ahead, crowded, unmatched)
  claim are_sole_faces(choice.0, points, cube, mirror)
    and are_repeated_faces(choice.1, points, cube, false, mirror)

  chosen = unbeaten & ~crowded
  faces_are_a_set(unbeaten, crowded)
  faces_are_a_set(chosen, ahead)
}

proof fn closing_faces_are_added(points: [Point], cube: Int, faces: u8, mirror: Bool) {
  require 0 <= cube < points.size, are_repeated_faces(faces, points, cube, false, mirror)
  claim are_repeated_faces(faces | tipless_faces(points, cube), points, cube, true, mirror)

  faces_are_a_set(faces, tipless_faces(points, cube))
}
