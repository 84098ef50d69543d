// Why the faces that the survey works out are the ones that the rule for skipping asks for.
part of survey

spec fn face_count(faces: u8) -> Int {
  opaque

  Int(faces.count_ones())
}

// The direction of one step.
spec fn direction_of(offset: Point) -> Int {
  opaque

  claim 0 <= result < 6 and if offset.steps() == 1 { step(result) == offset }

  if offset.x != 0 {
    Int(offset.x < 0)
  } else if offset.y != 0 {
    2 + Int(offset.y < 0)
  } else {
    4 + Int(offset.z < 0)
  }
}

proof fn near_faces_lead_next_door(offset: Point) {
  claim every direction in 0..directions {
    has_face(near_faces(offset), direction)
      == (offset != zero() and offset.plus(step(direction)).steps() <= 1)
  }
}

proof fn a_neighbor_covers_one_face(of: Point, other: Point) {
  require of.touches(other)

  spec toward = direction_of(other.minus(of))
  claim near_faces(of.minus(other)) == u8(1) <<% toward
  claim every direction in 0..directions {
    (of.plus(step(direction)) == other) == (direction == toward)
  }
}

proof fn adding_sets_a_free_bit(faces: u8, added: Int) {
  require faces < 64, 0 <= added < directions, not has_face(faces, added)

  spec more = faces +% (u8(1) <<% added)
  claim more < 64 and face_count(more) == face_count(faces) + 1
  claim every direction in 0..directions {
    has_face(more, direction) == (has_face(faces, direction) or direction == added)
  }
}

proof fn covered_faces_have_cubes(points: [Point], count: Int, of: Point) {
  require geometry.are_distinct(points), 0 <= count <= points.size
  decreases count

  spec covered = tally(points, count, of).covered
  claim covered < 64 and face_count(covered) == points[..count].count(point => of.touches(point))
  claim every direction in 0..directions {
    has_face(covered, direction) == points[..count].has(of.plus(step(direction)))
  }

  if count == 0 { return }
  covered_faces_have_cubes(points, count - 1, of)
  last = points[count - 1]
  if of.touches(last) {
    a_neighbor_covers_one_face(of, last)
    adding_sets_a_free_bit(tally(points, count - 1, of).covered, direction_of(last.minus(of)))
  }
}

proof fn one_cover_makes_a_tip(points: [Point], of: Point) {
  require geometry.are_distinct(points)
  claim has_one_cover(points, of) == skipping.is_tip(points, of)

  covered_faces_have_cubes(points, points.size, of)
}

proof fn crowded_faces_have_cubes_near(points: [Point], count: Int, of: Point, direction: Int) {
  require 0 <= count <= points.size, 0 <= direction < directions
  decreases count
  claim has_face(tally(points, count, of).crowded, direction) == any other in 0..count {
    points[other] != of and is_near(points[other], of.plus(step(direction)))
  }

  if count == 0 { return }
  crowded_faces_have_cubes_near(points, count - 1, of, direction)
  last = points[count - 1]
  near_faces_lead_next_door(of.minus(last))
  faces_are_a_set(tally(points, count - 1, of).crowded, near_faces(of.minus(last)))
}

spec fn is_near(a: Point, b: Point) -> Bool {
  opaque

  claim result == (a == b or is_beside(a, b))

  a.minus(b).steps() <= 1
}

// This keeps the arithmetic of `touches` out of the larger proofs.
spec fn is_beside(a: Point, b: Point) -> Bool {
  opaque

  a.touches(b)
}

proof fn the_list_has_the_tips(points: [Point], count: Int) {
  require 0 <= count <= points.size
  decreases count

  spec tips = tips_among(points, count)
  claim every cube in 0..count {
    if has_one_cover(points, points[cube]) {
      tip_number(points, cube) < tips.size and tips[tip_number(points, cube)] == points[cube]
    }
  }

  claim every tip in 0..tips.size {
    cube = cube_of_tip(points, count, tip)
    0 <= cube < count
      and has_one_cover(points, points[cube])
      and tip_number(points, cube) == tip
      and tips[tip] == points[cube]
  }

  if count > 0 { the_list_has_the_tips(points, count - 1) }
}

spec fn cube_of_tip(points: [Point], count: Int, tip: Int) -> Int {
  if count > 0 and tip < tips_among(points, count - 1).size {
    cube_of_tip(points, count - 1, tip)
  } else {
    count - 1
  }
}

proof fn a_new_cube_counts_once(points: [Point], added: Point, of: Point) {
  claim neighbors(points + [added], of) == neighbors(points, of) + Int(is_beside(of, added))
  claim skipping.score(points + [added], of)
    == skipping.score(points, of) +% weight_byte(added.minus(of))

  (offset, back) = (of.minus(added), added.minus(of))
  prove skipping.weight_of(offset.x) == skipping.weight_of(back.x)
  sum_join(points, [added], point => skipping.weight(of.minus(point)))
}

proof fn scores_are_those_in_the_child(points: [Point], cube: Int, direction: Int) {
  require 0 <= cube < points.size

  spec added = points[cube].plus(step(direction))
  spec child = points + [added]
  claim lead(points, cube, direction)
      == Int(skipping.score(child, added)) - top_rival(points, cube, direction, max_cubes) by {
    a_gain_leads_to_the_next_score(points, points[cube], direction)
    a_new_cube_counts_once(points, added, added)
    a_cube_counts_for_itself()
  }

  claim every tip in points {
    score_of_rival(points, tip, cube, direction) == skipping.score(child, tip)
  } by {
    a_gain_leads_to_the_next_score(points, tip, direction)
    a_new_cube_counts_once(points, added, tip)
    prove points[cube].minus(tip).plus(step(direction)) == added.minus(tip)
  }
}

proof fn the_top_is_a_maximum(points: [Point], cube: Int, direction: Int, count: Int, limit: Int) {
  require 0 <= cube < points.size, 0 <= count <= tips_of(points).size
  decreases count
  claim (top_of_first(points, cube, direction, count) <= limit)
    == (limit >= 0 and every tip in 0..count {
      tip == tip_number(points, cube)
        or score_of_rival(points, tips_of(points)[tip], cube, direction) <= limit
    })

  if count > 0 {
    the_top_is_a_maximum(points, cube, direction, count - 1, limit)
  }
}

spec fn other_tips_score_at_most(points: [Point], cube: Int, added: Point, limit: Int) -> Bool {
  every other in 0..points.size {
    if other != cube and skipping.is_tip(points, points[other]) {
      skipping.score(points + [added], points[other]) <= limit
    }
  }
}

proof fn the_rivals_are_the_other_tips(points: [Point], cube: Int, direction: Int, limit: Int) {
  require geometry.are_distinct(points), 0 <= cube < points.size <= max_cubes
  claim (top_rival(points, cube, direction, max_cubes) <= limit)
    == (limit >= 0
      and other_tips_score_at_most(points, cube, points[cube].plus(step(direction)), limit))

  the_top_is_a_maximum(points, cube, direction, tips_of(points).size, limit)
  the_list_has_the_tips(points, points.size)
  scores_are_those_in_the_child(points, cube, direction)
  prove every point in points {
    has_one_cover(points, point) == skipping.is_tip(points, point)
  } by {
    one_cover_makes_a_tip(points, point)
  }
}

spec fn is_a_face(points: [Point], cube: Int, direction: Int) -> Bool {
  is_polycube(points)
    and 2 <= points.size <= max_cubes
    and 0 <= cube < points.size
    and 0 <= direction < directions
}

proof fn every_cube_has_a_neighbor(points: [Point], cube: Int) {
  require is_polycube(points), points.size >= 2, 0 <= cube < points.size
  claim neighbors(points, points[cube]) >= 1
}

spec fn touches_no_other(points: [Point], cube: Int, added: Point) -> Bool {
  every other in 0..points.size { other == cube or not is_beside(points[other], added) }
}

proof fn a_new_tip_touches_one_cube(points: [Point], cube: Int, direction: Int) {
  require 0 <= cube < points.size, 0 <= direction < directions

  spec added = points[cube].plus(step(direction))
  claim is_beside(points[cube], added) and added != points[cube]
  claim skipping.is_tip(points + [added], added) == touches_no_other(points, cube, added)
}

proof fn an_uncrowded_face_makes_a_tip(points: [Point], cube: Int, direction: Int) {
  require is_a_face(points, cube, direction)

  spec added = points[cube].plus(step(direction))
  spec own = tally(points, points.size, points[cube])
  claim has_face(own.covered, direction) == points.has(added)
  claim has_face(own.crowded, direction)
    == (points.has(added) or not skipping.is_tip(points + [added], added))

  covered_faces_have_cubes(points, points.size, points[cube])
  crowded_faces_have_cubes_near(points, points.size, points[cube], direction)
  a_new_tip_touches_one_cube(points, cube, direction)
}

proof fn a_new_tip_is_kept_if_it_leads(points: [Point], cube: Int, direction: Int) {
  require is_a_face(points, cube, direction)

  spec added = points[cube].plus(step(direction))
  spec child = points + [added]

  require not points.has(added), skipping.is_tip(child, added)

  claim is_kept(child, added) == (lead(points, cube, direction) >= 0)
  claim is_only_top_tip(child, added) == (lead(points, cube, direction) > 0)

  score = Int(skipping.score(child, added))
  prove every other in 0..points.size {
    child[other] == points[other]
      and skipping.is_tip(child, points[other])
        == (other != cube and skipping.is_tip(points, points[other]))
  } by {
    every_cube_has_a_neighbor(points, cube)
  }

  // To be kept it only has to tie with the other tips.
  prove is_kept(child, added) == other_tips_score_at_most(points, cube, added, score)

  // To be the only top tip it has to win.
  prove is_only_top_tip(child, added)
    == (score > 0 and other_tips_score_at_most(points, cube, added, score - 1))
  scores_are_those_in_the_child(points, cube, direction)
  the_rivals_are_the_other_tips(points, cube, direction, score - 1)
}

spec fn touches_every_tip(points: [Point], added: Point) -> Bool {
  every tip in tips_of(points) { is_beside(tip, added) }
}

proof fn another_cube_is_kept_if_it_leaves_no_tip(points: [Point], added: Point) {
  require is_polycube(points), points.size >= 2

  spec child = points + [added]

  require not skipping.is_tip(child, added)

  claim is_kept(child, added) == touches_every_tip(points, added)

  the_list_has_the_tips(points, points.size)
  prove every cube in 0..points.size {
    child[cube] == points[cube]
      and skipping.is_tip(child, points[cube])
        == (has_one_cover(points, points[cube]) and not is_beside(points[cube], added))
  } by {
    one_cover_makes_a_tip(points, points[cube])
    every_cube_has_a_neighbor(points, cube)
  }
}

proof fn those_faces_touch_the_other_tips(tips: [Point], count: Int, direction: Int) {
  require 1 <= count <= tips.size, 0 <= direction < directions

  spec added = tips[0].plus(step(direction))

  require every tip in 1..tips.size { tips[tip] != tips[0] }
  decreases count

  claim has_face(faces_by_tips(tips, count), direction)
    == every tip in 1..count { is_beside(tips[tip], added) }

  if count == 1 { return }
  those_faces_touch_the_other_tips(tips, count - 1, direction)
  offset = tips[0].minus(tips[count - 1])
  by_tip: u8 = if offset.steps() == 2 { near_faces(offset) } else { 0 }
  prove has_face(by_tip, direction) == is_beside(tips[count - 1], added)
}

proof fn tipless_faces_leave_no_tips(points: [Point], cube: Int, direction: Int) {
  require is_a_face(points, cube, direction)

  spec added = points[cube].plus(step(direction))
  spec tips = tips_of(points)
  claim has_face(tipless_faces(points, cube), direction)
    == ((tips.size == 0 or tip_number(points, cube) == 0)
      and not points.has(added)
      and not skipping.is_tip(points + [added], added)
      and touches_every_tip(points, added))

  own = tally(points, points.size, points[cube])
  an_uncrowded_face_makes_a_tip(points, cube, direction)
  faces_are_a_set(own.crowded, own.covered)
  faces_are_a_set(own.crowded & ~own.covered, faces_by_tips(tips, tips.size))
  if tip_number(points, cube) == 0 {
    prove tips.size > 0
        and has_face(faces_by_tips(tips, tips.size), direction)
          == touches_every_tip(points, added) by {
      the_list_has_the_tips(points, points.size)
      those_faces_touch_the_other_tips(tips, tips.size, direction)
    }
  }
}

proof fn one_face_follows_the_rule(points: [Point], cube: Int, direction: Int, mirror: Bool) {
  require is_a_face(points, cube, direction)

  spec added = points[cube].plus(step(direction))
  spec is_tip = skipping.is_tip(points + [added], added)
  spec is_tried = tips_of(points).size == 0 or tip_number(points, cube) == 0
  claim is_sole_face(points, cube, direction, mirror) == is_sole(points, added, mirror)
  claim is_unbeaten_face(points, cube, direction) == (is_wanted(points, added) and is_tip)
  claim has_face(tipless_faces(points, cube), direction)
    == (is_wanted(points, added) and not is_tip and is_tried)

  an_uncrowded_face_makes_a_tip(points, cube, direction)
  tipless_faces_leave_no_tips(points, cube, direction)
  if not is_tip { another_cube_is_kept_if_it_leaves_no_tip(points, added) }
  if is_tip and not points.has(added) { a_new_tip_is_kept_if_it_leads(points, cube, direction) }
}

spec fn Survey.has_chosen(self, lane: Int) -> Bool {
  0 <= lane < byte_lanes and every cube in 0..@layout.cubes {
    are_sole_faces(@sole[cube][lane], @parent(lane), cube, @mirror)
      and are_repeated_faces(@repeated[cube][lane], @parent(lane), cube, true, @mirror)
  }
}

proof fn a_face_is_chosen_by_the_rule(survey: Survey, lane: Int, cube: Int, direction: Int) {
  require survey.has_chosen(lane)

  spec points = survey.parent(lane)

  require is_a_face(points, cube, direction)

  spec added = points[cube].plus(step(direction))
  spec is_tried = skipping.is_tip(points + [added], added)
    or tips_of(points).size == 0
    or tip_number(points, cube) == 0
  claim has_face(survey.sole[cube][lane], direction) == is_sole(points, added, survey.mirror)
  claim has_face(survey.repeated[cube][lane], direction)
    == (is_wanted(points, added) and not is_sole(points, added, survey.mirror) and is_tried)
  claim if is_wanted(points, added) and is_tried { survey.puts_a_cube_at(added, lane) }

  one_face_follows_the_rule(points, cube, direction, survey.mirror)
}

proof fn a_wanted_child_is_made(survey: Survey, lane: Int, cube: Int, direction: Int) {
  require survey.has_chosen(lane)

  spec points = survey.parent(lane)

  require is_a_face(points, cube, direction)

  spec added = points[cube].plus(step(direction))
  claim if is_wanted(points, added) { survey.puts_a_cube_at(added, lane) }

  a_face_is_chosen_by_the_rule(survey, lane, cube, direction)
  if is_wanted(points, added)
      and not skipping.is_tip(points + [added], added)
      and tips_of(points).size > 0 {
    // It touches every tip, so it's made on a face of the first.
    first = cube_of_tip(points, points.size, 0)
    prove 0 <= first < points.size
        and tip_number(points, first) == 0
        and is_beside(points[first], added) by {
      the_list_has_the_tips(points, points.size)
      another_cube_is_kept_if_it_leaves_no_tip(points, added)
    }

    toward = direction_of(added.minus(points[first]))
    prove points[first].plus(step(toward)) == added by { unfold is_beside(points[first], added) }
    a_face_is_chosen_by_the_rule(survey, lane, first, toward)
  }
}

proof fn the_faces_follow_the_rule(survey: Survey, lane: Int) {
  require survey.has_chosen(lane), survey.layout.cubes >= 2, is_polycube(survey.parent(lane))
  claim survey.follows_the_rule(lane)

  parent = survey.parent(lane)
  prove every cube in 0..survey.layout.cubes {
    every direction in 0..directions {
      added = parent[cube].plus(step(direction))
      has_face(survey.sole[cube][lane], direction) == is_sole(parent, added, survey.mirror)
        and (if has_face(survey.repeated[cube][lane], direction) {
          is_wanted(parent, added) and not is_sole(parent, added, survey.mirror)
        })
        and (if is_wanted(parent, added) { survey.puts_a_cube_at(added, lane) })
    }
  } by {
    a_face_is_chosen_by_the_rule(survey, lane, cube, direction)
    a_wanted_child_is_made(survey, lane, cube, direction)
  }
}

proof fn a_symmetric_parent_has_no_sole_face(survey: Survey, lane: Int) {
  require survey.has_chosen(lane), has_symmetry(survey.parent(lane), survey.mirror)
  claim every cube in 0..survey.layout.cubes { survey.sole[cube][lane] == 0 } by {
    no_symmetry_is_missed(survey.parent(lane), survey.mirror)
    unfold are_sole_faces(survey.sole[cube][lane], survey.parent(lane), cube, survey.mirror)
  }
}
