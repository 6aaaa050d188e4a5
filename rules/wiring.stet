// The terms in which the wiring's claims are stated.

part of wiring

pub spec fn Wiring.far_end(self, near: Contact) -> Contact? {
  (try @contacts.get(near.cube))[Int(near.edge)]
}

// The byte that this edge will hear in the next tick.
pub spec fn Wiring.byte_at(self, near: Contact) -> u8? {
  (try @arrived.get(near.cube))[Int(near.edge)]
}

// The byte that it will hear in the tick after that, once this tick has sent it.
pub spec fn Wiring.next_byte_at(self, near: Contact) -> u8? {
  (try @arriving.get(near.cube))[Int(near.edge)]
}

// Whether two edges touch, going only by where the cubes are and how they're turned.
pub spec fn touch(poses: [Pose], a: Contact, b: Contact) -> Bool {
  poses.get(a.cube) is some(one)
    and poses.get(b.cube) is some(other)
    and one.meets(a.edge, other, b.edge)
}

// The other cube is in the cell that this edge faces, and its own edge faces back.
pub spec fn Pose.meets(self, edge: Side, other: Pose, other_edge: Side) -> Bool {
  opaque

  toward = edge.turned(Int(@top))
  @cell is some(here)
    and other.cell is some(there)
    and there.x == here.x + toward.dx
    and there.y == here.y + toward.dy
    and other_edge.turned(Int(other.top)) == toward.opposite()
}

pub spec fn Wiring.is_right_about(self, a: Contact, b: Contact) -> Bool {
  (@far_end(a) == b) == touch(@poses, a, b)
}

// Two edges are in contact exactly when they touch.
pub spec fn Wiring.matches_poses(self) -> Bool {
  every a: Contact {
    every b: Contact { @is_right_about(a, b) }
  }
}

// A contact that still holds keeps its bytes, and any other edge hears nothing in the next tick.
pub spec fn Wiring.keeps_bytes(self, before: Wiring) -> Bool {
  every near: Contact {
    @byte_at(near)
      == if @far_end(near) == before.far_end(near) { before.byte_at(near) } else { none }
  }
}

// Rewiring spoils nothing that was right, and only drops the bytes of a contact that wasn't.
pub spec fn Wiring.is_rewired_from(self, before: Wiring) -> Bool {
  @poses == before.poses
    and (every a: Contact {
      every b: Contact {
        if before.is_right_about(a, b) { @is_right_about(a, b) }
      }
    })
    and every near: Contact {
      is_kept = @far_end(near) == before.far_end(near) and @byte_at(near) == before.byte_at(near)
      was_right = before.far_end(near) is some(far) and touch(@poses, near, far)
      is_kept or (@byte_at(near) is none and not was_right)
    }
}

pub spec fn Wiring.is_right_at(self, near: Contact) -> Bool {
  every other: Contact {
    @is_right_about(near, other) and @is_right_about(other, near)
  }
}

pub proof fn touching_is_mutual(poses: [Pose]) {
  claim every a: Contact {
    every b: Contact { touch(poses, a, b) == touch(poses, b, a) }
  }
}

pub proof fn touches_only_one(wiring: Wiring) {
  claim every a: Contact {
    every b: Contact {
      every c: Contact {
        if touch(wiring.poses, a, b) and touch(wiring.poses, a, c) { b == c }
      }
    }
  }
}

pub spec fn Pose.slid(self, dx: Int, dy: Int) -> Pose {
  Pose { ..self, cell: @cell?.moved(dx, dy) }
}

// The cube is lifted, or would slide off the board or into a cube that isn't moving.
pub spec fn Wiring.blocks(self, cube: Serial, dx: Int, dy: Int, moving: [Serial]) -> Bool {
  target = @poses.get(cube)?.slid(dx, dy).cell else return true
  @occupants.get(target) is some(other) and not moving.has(other)
}

pub spec fn Wiring.poses_with(self, cube: Serial, cell: Cell?) -> [Pose] {
  require cube < @poses.size

  @poses.with_item_at(cube, Pose { ..@poses[cube], cell })
}

// No cube touches itself, or touches another at two edges.
pub spec fn Wiring.is_simple(self) -> Bool {
  every a: Contact {
    if @far_end(a) is some(far) {
      far.cube != a.cube and every b: Contact {
        if b.cube == a.cube and @far_end(b) is some(other) and other.cube == far.cube {
          b.edge == a.edge
        }
      }
    }
  }
}

pub proof fn grid_is_simple(wiring: Wiring) {
  require wiring.matches_poses()

  claim wiring.is_simple()
}

// The members are the first of them, and all that touch it directly or through others.
pub spec fn Wiring.is_group(self, members: [Serial]) -> Bool {
  members.size > 0
    and (every member in members { member < @poses.size })
    and (every at in 1..members.size { @is_reached(members, at) })
    and @is_closed(members)
}

pub spec fn Wiring.is_closed(self, members: [Serial]) -> Bool {
  every near: Contact {
    if members.has(near.cube) and @far_end(near) is some(far) { members.has(far.cube) }
  }
}

// The member touches one that comes before it.
pub spec fn Wiring.is_reached(self, members: [Serial], at: Int) -> Bool {
  require 0 <= at < members.size

  any near: Contact {
    members[..at].has(near.cube) and @far_end(near)?.cube == members[at]
  }
}

// A search for a group has followed every edge of the first few members, and a few edges of the
// next.
spec fn Wiring.is_growing(self, members: [Serial], next: Int, edges: Int) -> Bool {
  (every member in members { member < @poses.size })
    and (every at in 1..members.size { @is_reached(members, at) })
    and every at, cube in members {
      every edge: Side {
        is_followed = at < next or (at == next and Int(edge) < edges)
        if is_followed and @far_end(Contact { cube, edge }) is some(far) { members.has(far.cube) }
      }
    }
}

proof fn search_follows_edge(wiring: Wiring, members: [Serial], next: Int, edge: Side) {
  require 0 <= next < members.size, wiring.is_growing(members, next, Int(edge))

  spec near = Contact { cube: members[next], edge }
  spec grown = if wiring.far_end(near) is some(far) and not members.has(far.cube) {
    members + [far.cube]
  } else {
    members
  }

  claim wiring.is_growing(grown, next, Int(edge) + 1)

  prove every at in 1..members.size { wiring.is_reached(grown, at) } by {
    prove wiring.is_reached(members, at) and grown[..at] == members[..at]
  }

  if grown.size > members.size { reaches(wiring, grown, members.size, near) }
}

proof fn reaches(wiring: Wiring, members: [Serial], at: Int, near: Contact) {
  require 0 <= at < members.size,
    members[..at].has(near.cube),
    wiring.far_end(near)?.cube == members[at]

  claim wiring.is_reached(members, at)
}
