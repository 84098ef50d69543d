// Decides which faces of a parent are to get a new cube, for 64 parents at once.
//
// A shape can be grown from several smaller ones, and each copy would cost a key, a place in a
// partition and perhaps a trip to the disk. So most copies are never made. Call a cube that touches
// just one other a tip. Taking a tip away leaves a shape in one piece, so a shape that has tips can
// always be made by adding the tip with the top score, and every other way to make it is skipped.
// A shape with no tips is made from every parent that it has.
//
// A cube's score is the sum, over the shape's cubes and the three axes, of a weight for how far
// apart the two are along that axis. It's a byte, and wraps: all that matters is that it doesn't
// change when the shape is turned or moved, and that two tips seldom get the same one.
part proofs/survey_pairs, proofs/survey_symmetry, proofs/survey_tips, proofs/survey_rule

import masks
import ./geometry {
  Motion, Point, has_symmetry, is_attached, is_polycube, place_of, shape_of, step, zero,
}
import ./layout { Layout, Places, difference, is_within, point_in, shape_in, signed }
import ./packing { ByteRow, Trees, byte_lanes, tree_in, zeros }
import ./shape { Cubes, directions, max_cubes }
import ./skipping { is_kept, is_only_top_tip, neighbors }

// A set of one cube's faces has a bit for each direction. This has one set for each cube and lane.
pub type FaceSets = [ByteRow; max_cubes]

pub spec fn has_face(faces: u8, direction: Int) -> Bool {
  opaque

  claim if faces == 0 { not result }

  0 <= direction < 6 and (faces >> direction) & 1 == 1
}

// A byte for each direction, in each lane.
type Around = [ByteRow; directions]

const no_faces: FaceSets = [zeros; max_cubes]
const all_faces: u8 = (1 << directions) - 1

// A table is indexed by a difference of coordinates, modulo 16. AVX-512 reads a table of 64 entries
// in one instruction, with no mask, so there's also a copy that has the entries four times over.
type Table { entries: [u8; 16], wide: [u8; 64] }
  where every i in 0..64 { wide[i] == entries[i % 16] }

fn Table.new(entries: [u8; 16]) -> Table {
  var wide = [u8(0); 64]
  for i in 0..64 { wide[i] = entries[i % 16] }
  Table { entries, wide }
}

inline fn Table.at(self, offset: u8) -> u8 {
  claim never panics
  claim terminates
  claim result == @entries[offset % 16]

  if has_avx512() { @wide[offset % 64] } else { @entries[offset % 16] }
}

// A difference and its negative have the same weight, and the weights are otherwise arbitrary.
const weights = Table.new([0, 37, 151, 94, 203, 18, 171, 120, 229, 120, 171, 18, 203, 94, 151, 37])
const gains_up = gains(1)
const gains_down = gains(15)

// How the weight changes when the difference grows by `change`.
fn gains(change: Int) -> Table {
  var changes = [u8(0); 16]
  for i in 0..16 {
    changes[i] = weights.entries[(i + change) % 16] -% weights.entries[i]
  }

  Table.new(changes)
}

// The face that looks toward a cube that's one or two steps away, along x, y and z.
const facing_x = facing(0)
const facing_y = facing(1)
const facing_z = facing(2)

fn facing(axis: Int) -> Table {
  (up, down) = (u8(1 << (2 * axis)), u8(2 << (2 * axis)))
  Table.new([0, down, down, 0, 0, 0, 0, 0, 0, 0, 0, 0, 0, 0, up, up])
}

const not_a_tip: u8 = 255

pub type Survey {
  pub readonly layout: Layout,
  pub readonly mirror: Bool,  // whether a reflection counts as a symmetry
  // The faces that are to get a cube. A child that's `sole` is sure to be made on no other face of
  // any parent. One that's `repeated` may be.
  pub readonly sole: FaceSets = no_faces,
  pub readonly repeated: FaceSets = no_faces,
  // A face is covered if it has a cube on it, and crowded if a new one there wouldn't be a tip. A
  // covered face is crowded too.
  covered: FaceSets = no_faces,
  crowded: FaceSets = no_faces,
  // Each cube's score in the parent, and how much more a new cube on each of its faces would have.
  scores: [ByteRow; max_cubes] = [zeros; max_cubes],
  gains: [Around; max_cubes] = [[zeros; directions]; max_cubes],
  // Each lane's tips are numbered from 0, and listed in that order.
  tip_numbers: [ByteRow; max_cubes] = [zeros; max_cubes],
  tip_counts: ByteRow = zeros,
  most_tips: Size = 0,
  tip_places: [Places; max_cubes] = [[zeros; 3]; max_cubes],
  tip_scores: [ByteRow; max_cubes] = [zeros; max_cubes],
} where most_tips <= max_cubes

pub fn Survey.new(cubes: Cubes, mirror: Bool) -> Survey {
  Survey { layout: Layout.new(cubes), mirror }
}

pub spec fn Survey.parent(self, lane: Int) -> [Point] {
  require 0 <= lane < byte_lanes

  @layout.shape(lane)
}

// Whether adding that cube makes a child that the rule doesn't skip.
pub spec fn is_wanted(parent: [Point], added: Point) -> Bool {
  not parent.has(added) and is_kept(parent + [added], added)
}

// Whether that child can take its canonical form from the parent.
pub spec fn is_sole(parent: [Point], added: Point, mirror: Bool) -> Bool {
  not parent.has(added)
    and is_only_top_tip(parent + [added], added)
    and looks_asymmetric(parent, mirror)
}

// Whether the lane's faces give every child that's wanted and no other, each of the right kind.
pub spec fn Survey.follows_the_rule(self, lane: Int) -> Bool {
  opaque

  require 0 <= lane < byte_lanes

  parent = @parent(lane)
  every cube in 0..@layout.cubes {
    every direction in 0..directions {
      added = parent[cube].plus(step(direction))
      has_face(@sole[cube][lane], direction) == is_sole(parent, added, @mirror)
        and (if has_face(@repeated[cube][lane], direction) {
          is_wanted(parent, added) and not is_sole(parent, added, @mirror)
        })
        and (if is_wanted(parent, added) { @puts_a_cube_at(added, lane) })
    }
  }
}

pub spec fn Survey.puts_a_cube_at(self, place: Point, lane: Int) -> Bool {
  require 0 <= lane < byte_lanes

  any cube in 0..@layout.cubes {
    any direction in 0..directions {
      @parent(lane)[cube].plus(step(direction)) == place
        and (has_face(@sole[cube][lane], direction) or has_face(@repeated[cube][lane], direction))
    }
  }
}

pub fn Survey.run(edit self, parents: Trees) {
  claim @layout.cubes == old @layout.cubes and @mirror == old @mirror
  claim every k in 0..byte_lanes {
    if is_attached(tree_in(parents, k), @layout.cubes) {
      @parent(k) == shape_of(tree_in(parents, k), @layout.cubes)
    }
  }

  claim every k in 0..byte_lanes {
    if @layout.cubes >= 2 and is_polycube(@parent(k)) { @follows_the_rule(k) }
  } by {
    the_faces_follow_the_rule(self, k)
  }

  // A child of a symmetric parent is always turned, or it could get two keys.
  claim every k in 0..byte_lanes {
    if has_symmetry(@parent(k), @mirror) {
      every cube in 0..@layout.cubes { @sole[cube][k] == 0 }
    }
  } by {
    a_symmetric_parent_has_no_sole_face(self, k)
  }

  @layout.lay_out(parents)
  @compare_pairs()
  @list_tips()
  @choose_top_tips()
  @choose_tipless()
}

// Leaves only these faces chosen.
pub simd fn Survey.keep_only(edit self, faces: FaceSets) {
  claim @layout == old @layout
  claim every cube in 0..@layout.cubes {
    every k in 0..byte_lanes {
      @sole[cube][k] == (old @sole)[cube][k] & faces[cube][k]
        and @repeated[cube][k] == (old @repeated)[cube][k] & faces[cube][k]
    }
  }

  for cube in 0..@layout.cubes {
    @sole[cube] = in_both(@sole[cube], faces[cube])
    @repeated[cube] = in_both(@repeated[cube], faces[cube])
  }
}

inline fn in_both(a: ByteRow, b: ByteRow) -> ByteRow {
  claim every k in 0..byte_lanes { result[k] == a[k] & b[k] }

  var faces = zeros
  for k in 0..byte_lanes { faces[k] = a[k] & b[k] }
  faces
}

// Finds the covered and crowded faces, the scores and the gains. Each pair counts for both cubes.
simd fn Survey.compare_pairs(edit self) {
  proved require every cube in 0..@layout.cubes { is_within(@layout.places[cube], 17) }
  claim @has_compared()

  for cube in 0..@layout.cubes {
    place = @layout.places[cube]
    var covered = zeros, crowded = zeros, score = zeros

    // A new cube is one step from this one.
    own = [weights.entries[1]; byte_lanes]
    var gains = [own, own, own, own, own, own]
    for other in 0..cube {
      invariant every done in 0..other { @has_counted(done, cube + 1) }
      invariant every left in other..cube { @has_counted(left, cube) }
      invariant are_tallies(covered, crowded, score, @layout.places, @layout.cubes, cube, other)
      invariant are_gains(gains, 37, @layout.places, @layout.cubes, cube, other)

      apart = difference(place, @layout.places[other])
      prove every k in 0..byte_lanes {
        point_in(apart, k) == @parent(k)[cube].minus(@parent(k)[other])
          and zero().minus(point_in(apart, k)) == @parent(k)[other].minus(@parent(k)[cube])
      }

      tally_pair(
        apart,
        edit covered,
        edit crowded,
        edit score,
        edit @covered[other],
        edit @crowded[other],
        edit @scores[other],
      )
      add_gains(apart, edit gains, edit @gains[other])
      prove @has_counted(other, cube + 1)
    }

    proof a_cube_counts_for_itself()
    @covered[cube] = covered
    @crowded[cube] = crowded
    @scores[cube] = score
    copy_rows(gains, edit @gains[cube])
  }
}

inline fn copy_rows(rows: Around, edit to: Around) {
  claim to == rows

  for direction in 0..directions { to[direction] = rows[direction] }
}

inline fn tally_pair(
  apart: Places,
  edit covered: ByteRow,
  edit crowded: ByteRow,
  edit score: ByteRow,
  edit other_covered: ByteRow,
  edit other_crowded: ByteRow,
  edit other_score: ByteRow,
) {
  proved require is_within(apart, 34)
  claim every k in 0..byte_lanes {
    tally_in(covered, crowded, score, k)
      == tally_in(old covered, old crowded, old score, k).plus(point_in(apart, k))
  }

  claim every k in 0..byte_lanes {
    tally_in(other_covered, other_crowded, other_score, k)
      == tally_in(old other_covered, old other_crowded, old other_score, k)
        .plus(zero().minus(point_in(apart, k)))
  }

  prove every k in 0..byte_lanes { measures_faces(apart, k) } by {
    the_tables_give_the_faces(apart, k)
  }

  prove every k in 0..byte_lanes { measures_weight(apart, k) } by {
    the_tables_give_the_weight(apart, k)
  }

  for k in 0..byte_lanes {
    steps = distance(apart, k)
    faces = if steps <= 2 { faces_toward(apart, k) } else { 0 }
    crowded[k] |= faces
    other_crowded[k] |= opposite_faces(faces)

    // No face is covered twice, so adding sets its bit.
    covered[k] = if steps == 1 { covered[k] +% faces } else { covered[k] }
    was = other_covered[k]
    other_covered[k] = if steps == 1 { was +% opposite_faces(faces) } else { was }
    score[k] +%= weight(apart, k)
    other_score[k] +%= weight(apart, k)
  }
}

inline fn add_gains(apart: Places, edit gains: Around, edit other_gains: Around) {
  proved require is_within(apart, 34)
  claim have_gained(apart, old gains, gains, old other_gains, other_gains, directions)

  for axis in 0..3 {
    invariant have_gained(apart, old gains, gains, old other_gains, other_gains, 2 * axis)

    prove every k in 0..byte_lanes { measures_gains(apart, k, axis) } by {
      the_tables_give_the_gains(apart, k, axis)
    }

    add_gains_along(
      apart[axis],
      edit gains[2 * axis],
      edit gains[2 * axis + 1],
      edit other_gains[2 * axis],
      edit other_gains[2 * axis + 1],
    )
  }
}

inline fn add_gains_along(
  apart: ByteRow,
  edit ups: ByteRow,
  edit downs: ByteRow,
  edit other_ups: ByteRow,
  edit other_downs: ByteRow,
) {
  claim every k in 0..byte_lanes {
    (up, down) = (gains_up.at(apart[k]), gains_down.at(apart[k]))
    ups[k] == (old ups)[k] +% up
      and downs[k] == (old downs)[k] +% down
      and other_ups[k] == (old other_ups)[k] +% down
      and other_downs[k] == (old other_downs)[k] +% up
  }

  for k in 0..byte_lanes {
    (up, down) = (gains_up.at(apart[k]), gains_down.at(apart[k]))
    ups[k] +%= up
    downs[k] +%= down
    other_ups[k] +%= down
    other_downs[k] +%= up
  }
}

// Moves each lane's tips to the first rows, so that only about half as many rows have to be tried.
simd fn Survey.list_tips(edit self) {
  proved require @has_compared()
  claim @has_listed_tips()

  var counts = zeros
  for cube in 0..@layout.cubes {
    invariant every k in 0..byte_lanes { counts[k] == tips_among(@parent(k), cube).size }
    invariant every done in 0..cube { @has_numbered(done) }

    @tip_numbers[cube] = number_tips(@covered[cube], edit counts)
  }

  var most: u8 = 0
  for k in 0..byte_lanes { most = max(most, counts[k]) }
  @tip_counts = counts
  @most_tips = most

  for tip in 0..Int(most) { (@tip_places[tip], @tip_scores[tip]) = @find_tip(tip) }
}

// Gives the next number to a cube in each lane where it's a tip.
inline fn number_tips(covered: ByteRow, edit counts: ByteRow) -> ByteRow {
  claim every k in 0..byte_lanes {
    if is_one_face(covered[k]) {
      result[k] == (old counts)[k] and counts[k] == (old counts)[k] +% 1
    } else {
      result[k] == not_a_tip and counts[k] == (old counts)[k]
    }
  }

  var numbers = zeros
  for k in 0..byte_lanes {
    is_tip = is_one_face(covered[k])
    numbers[k] = if is_tip { counts[k] } else { not_a_tip }
    counts[k] +%= if is_tip { 1 } else { 0 }
  }

  numbers
}

inline fn is_one_face(faces: u8) -> Bool { (faces != 0) & (faces & (faces -% 1) == 0) }

// Returns the place and the score of the tip that has this number in each lane.
inline fn Survey.find_tip(self, tip: Int) -> (Places, ByteRow) {
  proved require @has_compared() and 0 <= tip < max_cubes
  proved require every cube in 0..@layout.cubes { @has_numbered(cube) }
  claim @is_tip_row(result.0, result.1, tip, @layout.cubes)

  var x = zeros, y = zeros, z = zeros, score = zeros
  for cube in tip..@layout.cubes {
    invariant @is_tip_row([x, y, z], score, tip, cube)

    ([cube_x, cube_y, cube_z], scores) = (@layout.places[cube], @scores[cube])
    for k in 0..byte_lanes {
      is_it = @tip_numbers[cube][k] == u8(tip)
      x[k] = if is_it { cube_x[k] } else { x[k] }
      y[k] = if is_it { cube_y[k] } else { y[k] }
      z[k] = if is_it { cube_z[k] } else { z[k] }
      score[k] = if is_it { scores[k] } else { score[k] }
    }

    prove @has_counted(cube, @layout.cubes) and @has_numbered(cube)
  }

  ([x, y, z], score)
}

// Chooses the faces where a new cube would be a tip, and no other tip would outscore it. If none
// would tie with it either, the child has no other parent. It then comes from just one face, unless
// a symmetry of the parent takes that face to another.
simd fn Survey.choose_top_tips(edit self) {
  proved require @has_compared() and @has_listed_tips()
  claim every cube in 0..@layout.cubes {
    @has_chosen_sole(cube) and @has_chosen_repeated(cube, false)
  }

  unmatched = @faces_if_asymmetric()
  for cube in 0..@layout.cubes {
    (@sole[cube], @repeated[cube]) = @choose_on_cube(cube, unmatched)
  }
}

// Returns the cube's sole faces, and its repeated ones.
inline fn Survey.choose_on_cube(self, cube: Int, unmatched: ByteRow) -> (ByteRow, ByteRow) {
  proved require 0 <= cube < @layout.cubes and @has_compared() and @has_listed_tips()
  proved require every k in 0..byte_lanes {
    unmatched[k] == if looks_asymmetric(@parent(k), @mirror) { all_faces } else { 0 }
  }

  claim every k in 0..byte_lanes {
    are_sole_faces(result.0[k], @parent(k), cube, @mirror)
      and are_repeated_faces(result.1[k], @parent(k), cube, false, @mirror)
  }

  rivals = @top_rivals(cube)
  (unbeaten, ahead) = rank_faces(@scores[cube], @gains[cube], rivals)
  var sole = zeros, repeated = zeros
  for k in 0..byte_lanes {
    (sole[k], repeated[k]) = choose(unbeaten[k], ahead[k], @crowded[cube][k], unmatched[k])
  }

  prove @has_counted(cube, @layout.cubes)
  prove every k in 0..byte_lanes {
    are_sole_faces(sole[k], @parent(k), cube, @mirror)
      and are_repeated_faces(repeated[k], @parent(k), cube, false, @mirror)
  } by {
    prove every direction in 0..directions {
      lead(@parent(k), cube, direction)
        == lead_in(@scores[cube], @gains[cube], rivals, direction, k)
    }

    the_choice_follows_the_leads(
      @parent(k),
      cube,
      unbeaten[k],
      ahead[k],
      @crowded[cube][k],
      unmatched[k],
      @mirror,
    )
  }

  (sole, repeated)
}

inline fn choose(unbeaten: u8, ahead: u8, crowded: u8, unmatched: u8) -> (u8, u8) {
  chosen = unbeaten & ~crowded
  sole = chosen & ahead & unmatched
  (sole, chosen & ~sole)
}

// Returns the faces where a new cube would at least tie with its rivals, and where it would win.
inline fn rank_faces(scores: ByteRow, gains: Around, rivals: Around) -> (ByteRow, ByteRow) {
  claim are_ranked(result.0, result.1, scores, gains, rivals, directions)

  var unbeaten = zeros, ahead = zeros
  for direction in 0..directions {
    for k in 0..byte_lanes {
      score = scores[k] +% gains[direction][k]
      unbeaten[k] = with_face_if(score >= rivals[direction][k], unbeaten[k], direction)
      ahead[k] = with_face_if(score > rivals[direction][k], ahead[k], direction)
    }
  }

  (unbeaten, ahead)
}

inline fn with_face_if(is_added: Bool, faces: u8, direction: Int) -> u8 {
  require 0 <= direction < directions
  claim if faces < 64 { result < 64 }
  claim every each in 0..directions {
    has_face(result, each) == (has_face(faces, each) or (is_added and each == direction))
  }

  faces | if is_added { u8(1) << direction } else { 0 }
}

// Returns all faces for a parent that has no symmetry, and none if it might have one.
//
// Each direction gets a digest of the faces that look that way. A symmetry of the parent takes each
// direction to one with the same digest. Any rotation moves at least four of them, which makes two
// equal pairs, but a reflection may swap just two.
inline fn Survey.faces_if_asymmetric(self) -> ByteRow {
  proved require @has_compared()
  claim every k in 0..byte_lanes {
    result[k] == if looks_asymmetric(@parent(k), @mirror) { all_faces } else { 0 }
  }

  // A parent with a symmetry is never taken for one without.
  claim every k in 0..byte_lanes {
    if has_symmetry(@parent(k), @mirror) { result[k] == 0 }
  } by {
    no_symmetry_is_missed(@parent(k), @mirror)
  }

  equal_pairs = count_equal_pairs(@digests())
  pairs_in_a_symmetry: u8 = if @mirror { 1 } else { 2 }
  var faces = zeros
  for k in 0..byte_lanes {
    faces[k] = if equal_pairs[k] < pairs_in_a_symmetry { all_faces } else { 0 }
  }

  faces
}

inline fn Survey.digests(self) -> Around {
  proved require @has_compared()
  claim every k in 0..byte_lanes { bytes_in(result, k) == digests_of(@parent(k)) }

  var digests = [zeros; directions]
  for cube in 0..@layout.cubes {
    invariant every direction in 0..directions { @are_digests(digests[direction], direction, cube) }

    for direction in 0..directions {
      invariant every done in 0..direction { @are_digests(digests[done], done, cube + 1) }

      prove @has_counted(cube, @layout.cubes)
      add_marks(edit digests[direction], @gains[cube][direction], @scores[cube])
      prove @are_digests(digests[direction], direction, cube + 1)
    }
  }

  digests
}

inline fn add_marks(edit digests: ByteRow, gains: ByteRow, scores: ByteRow) {
  claim every k in 0..byte_lanes { digests[k] == (old digests)[k] +% (gains[k] ^ scores[k]) }

  for k in 0..byte_lanes { digests[k] +%= gains[k] ^ scores[k] }
}

inline fn count_equal_pairs(digests: Around) -> ByteRow {
  claim every k in 0..byte_lanes { result[k] == equal_pairs_before(bytes_in(digests, k), 6, 0) }

  var counts = zeros
  for a in 0..directions {
    for b in 0..directions {
      invariant every k in 0..byte_lanes {
        counts[k] == equal_pairs_before(bytes_in(digests, k), a, b)
      }

      for k in 0..byte_lanes {
        counts[k] +%= if (a < b) & (digests[a][k] == digests[b][k]) { 1 } else { 0 }
      }
    }
  }

  counts
}

// Returns the top score among the other tips, if a new tip were put on each of the cube's faces.
// Those are the parent's tips, apart from this cube.
inline fn Survey.top_rivals(self, cube: Int) -> Around {
  require 0 <= cube < max_cubes
  proved require cube < @layout.cubes and @has_compared() and @has_listed_tips()
  claim @are_rivals(result, cube, @most_tips)
  claim every direction in 0..directions {
    every k in 0..byte_lanes {
      result[direction][k] == top_rival(@parent(k), cube, direction, max_cubes)
    }
  }

  (place, own_number, counts) = (@layout.places[cube], @tip_numbers[cube], @tip_counts)
  var rivals = [zeros; directions]
  for tip in 0..@most_tips {
    invariant @are_rivals(rivals, cube, tip)

    apart = difference(place, @tip_places[tip])
    add_rival(edit rivals, u8(tip), counts, own_number, @tip_scores[tip], apart)
    prove @has_numbered(cube)
      and @is_tip_row(@tip_places[tip], @tip_scores[tip], tip, @layout.cubes)
    prove every direction in 0..directions {
      every k in 0..byte_lanes {
        rivals[direction][k] == top_rival(@parent(k), cube, direction, tip + 1)
      }
    } by {
      one_more_rival(@parent(k), cube, direction, tip)
    }
  }

  rivals
}

inline fn add_rival(
  edit rivals: Around,
  tip: u8,
  counts: ByteRow,
  own_number: ByteRow,
  scores: ByteRow,
  apart: Places,
) {
  claim every direction in 0..directions {
    every k in 0..byte_lanes {
      is_rival = tip < counts[k] and tip != own_number[k]
      score = rival_score(scores[k], point_in(apart, k), direction)
      rivals[direction][k] == max_if(is_rival, (old rivals)[direction][k], score)
    }
  }

  for k in 0..byte_lanes {
    invariant every direction in 0..directions {
      every j in 0..byte_lanes {
        is_counted = j < k and tip < counts[j] and tip != own_number[j]
        rival = rival_score(scores[j], point_in(apart, j), direction)
        rivals[direction][j] == max_if(is_counted, (old rivals)[direction][j], rival)
      }
    }

    proof the_tables_give_the_weight(apart, k)
    proof the_tables_give_the_gains(apart, k, 0)
    proof the_tables_give_the_gains(apart, k, 1)
    proof the_tables_give_the_gains(apart, k, 2)
    is_rival = (tip < counts[k]) & (tip != own_number[k])
    score = scores[k] +% weight(apart, k)
    (x, y, z) = (apart[0][k], apart[1][k], apart[2][k])
    rivals[0][k] = max_if(is_rival, rivals[0][k], score +% gains_up.at(x))
    rivals[1][k] = max_if(is_rival, rivals[1][k], score +% gains_down.at(x))
    rivals[2][k] = max_if(is_rival, rivals[2][k], score +% gains_up.at(y))
    rivals[3][k] = max_if(is_rival, rivals[3][k], score +% gains_down.at(y))
    rivals[4][k] = max_if(is_rival, rivals[4][k], score +% gains_up.at(z))
    rivals[5][k] = max_if(is_rival, rivals[5][k], score +% gains_down.at(z))
  }
}

// Chooses the faces where a new cube would leave no tips. It has to touch two cubes, and every tip
// of the parent, so if there are any, it's enough to try the faces of the first.
simd fn Survey.choose_tipless(edit self) {
  proved require @has_compared() and @has_listed_tips()
  proved require every cube in 0..@layout.cubes { @has_chosen_repeated(cube, false) }
  claim every cube in 0..@layout.cubes { @has_chosen_repeated(cube, true) }

  (counts, by_all_tips) = (@tip_counts, @faces_by_all_tips())
  for cube in 0..@layout.cubes {
    invariant every left in cube..@layout.cubes { @has_chosen_repeated(left, false) }

    var repeated = zeros
    for k in 0..byte_lanes {
      is_tried = (counts[k] == 0) | (@tip_numbers[cube][k] == 0)
      closing = closing_faces(@crowded[cube][k], @covered[cube][k], by_all_tips[k])
      repeated[k] = @repeated[cube][k] | if is_tried { closing } else { 0 }
    }

    prove @has_counted(cube, @layout.cubes)
      and @has_numbered(cube)
      and @has_chosen_repeated(cube, false)
    prove every k in 0..byte_lanes {
      are_repeated_faces(repeated[k], @parent(k), cube, true, @mirror)
    } by {
      closing_faces_are_added(@parent(k), cube, @repeated[cube][k], @mirror)
    }

    @repeated[cube] = repeated
  }
}

inline fn closing_faces(crowded: u8, covered: u8, by_all_tips: u8) -> u8 {
  crowded & ~covered & by_all_tips
}

// Returns the faces of the first tip where a new cube would touch all the other tips.
inline fn Survey.faces_by_all_tips(self) -> ByteRow {
  proved require @has_compared() and @has_listed_tips()
  claim every k in 0..byte_lanes {
    result[k] == faces_by_tips(tips_of(@parent(k)), @tip_counts[k])
  }

  counts = @tip_counts
  var faces = [all_faces; byte_lanes]
  for tip in 1..@most_tips {
    invariant every k in 0..byte_lanes {
      faces[k] == faces_by_tips(tips_of(@parent(k)), min(tip, counts[k]))
    }

    apart = difference(@tip_places[0], @tip_places[tip])
    prove every k in 0..byte_lanes {
      if tip < counts[k] {
        tips = tips_of(@parent(k))
        point_in(apart, k) == tips[0].minus(tips[tip]) and measures_faces(apart, k)
      }
    } by {
      the_tables_give_the_faces(apart, k)
    }

    for k in 0..byte_lanes {
      by_tip = if distance(apart, k) == 2 { faces_toward(apart, k) } else { 0 }
      faces[k] &= if u8(tip) < counts[k] { by_tip } else { all_faces }
    }
  }

  faces
}

// The number of steps between two cubes, which is at most 17.
inline fn distance(apart: Places, k: masks.Lane64) -> u8 {
  length(apart[0][k]) +% length(apart[1][k]) +% length(apart[2][k])
}

inline fn length(offset: u8) -> u8 { u8.wrap(max(i8.wrap(offset), 0 -% i8.wrap(offset))) }

// Returns the faces of one cube that look toward another, if that's within two steps.
inline fn faces_toward(apart: Places, k: masks.Lane64) -> u8 {
  facing_x.at(apart[0][k]) | facing_y.at(apart[1][k]) | facing_z.at(apart[2][k])
}

inline fn opposite_faces(faces: u8) -> u8 { ((faces & 0b010101) << 1) | ((faces >> 1) & 0b010101) }

inline fn weight(apart: Places, k: masks.Lane64) -> u8 {
  weights.at(apart[0][k]) +% weights.at(apart[1][k]) +% weights.at(apart[2][k])
}

inline fn max_if(is_counted: Bool, top: u8, score: u8) -> u8 {
  if is_counted { max(top, score) } else { top }
}
