// Why the children that aren't turned get the right keys.
part of growth

// A body's key and a face's number add up to the key of the parent with a cube on that face.
pub proof fn a_sole_key_describes_the_child(
  trees: Trees,
  cubes: Cubes,
  lane: masks.Lane64,
  face: Size,
) {
  spec parent = packing.tree_in(trees, lane)

  require cubes < max_cubes, packing.is_tree(parent, cubes), face < 6 * cubes

  spec child = parent[..cubes] + [face]
  spec key = packing.body_keys(trees, cubes)[lane] +% u64(face)
  claim packing.describes(key, child, cubes + 1) and key <= packing.largest_key(cubes + 1)
  claim geometry.shape_of(child, cubes + 1)
    == geometry.shape_of(parent, cubes)
      + [geometry.place_of(parent, face / 6).plus(geometry.step(face % 6))]

  packing.no_key_is_too_large(child)
  packing.equal_faces_have_equal_ranks(parent, child, cubes)
  the_parent_stays_in_place(parent, child, cubes)
}

proof fn the_parent_stays_in_place(parent: [Int], child: [Int], cubes: Int) {
  require 0 <= cubes <= min(parent.size, child.size),
    every cube in 0..cubes { parent[cube] == child[cube] }
  decreases cubes
  claim every cube in 0..cubes {
    geometry.place_of(child, cube) == geometry.place_of(parent, cube)
  }

  if cubes > 0 { the_parent_stays_in_place(parent, child, cubes - 1) }
}

proof fn the_members_are_the_faces(first_key: ShapeKey, chosen: u8, keys: [ShapeKey]) {
  spec faces = chosen % 64

  require keys.size == faces.count_ones(),
    every k in 0..keys.size { keys[k] == first_key +% u64(members[faces][k]) }

  claim every key: ShapeKey { keys.has(key) == is_on_a_face(key, first_key, chosen) } by {
    prove lists_members(members[faces], faces)
    prove every direction in 0..6 {
      has_face(chosen, direction) == ((faces >> direction) & 1 == 1)
    } by {
      unfold has_face(chosen, direction)
      cases direction
    }

    prove every k in 0..keys.size { (keys[k] == key) == (key -% first_key == members[faces][k]) }
    unfold is_on_a_face(key, first_key, chosen)
  }
}

proof fn one_more_lane(sole: ByteRow, cube: Int, bodies: Bodies, used: u64, left: u64) {
  require left != 0, left & ~used == 0

  spec lane = masks.first_set_bit(left)
  spec rest = masks.clear_first_set_bit(left)
  claim rest & ~used == 0
  claim every key: ShapeKey {
    is_child_key(key, sole, cube, bodies, used & ~rest)
      == (is_child_key(key, sole, cube, bodies, used & ~left)
        or is_on_a_face(key, bodies[lane] +% u64.wrap(6 * cube), sole[lane]))
  }

  prove every k in 0..byte_lanes {
    has_bit(used & ~rest, k) == (has_bit(used & ~left, k) or k == lane)
  }
}
