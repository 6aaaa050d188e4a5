// Where the cubes are, which of their edges touch, and the bytes that are crossing. This module
// can't see inside a cube, so those bytes are all that it can pass from one to another.
//
// Its methods are `internal`, since a `proved require` on a `pub` one would have every program that
// imports the package prove it all again.

part rules/wiring

import ./firmware/serial { Serial, max_cubes }
import ./firmware/side { Side }

// A place on the board. x grows to the right and y grows upward.
pub data Cell { x: Int, y: Int }

// The board ends where an Int does.
internal fn Cell.moved(self, dx: Int, dy: Int) -> Cell? {
  Cell { x: try @x.checked_add(dx), y: try @y.checked_add(dy) }
}

// Where a cube is, or none if it's lifted, and which way its own top points.
pub data Pose { cell: Cell?, top: Side }

// One end of a contact. `edge` is that cube's own name for it.
pub data Contact { cube: Serial, edge: Side }

// The lists are indexed by serial, and the arrays by a cube's own sides.
pub type Wiring {
  pub readonly poses: List<Pose> = [],
  pub readonly occupants: Map<Cell, Serial> = Map(),
  pub readonly contacts: List<[Contact?; 4]> = [],  // The far end of each edge's contact.
  // The bytes that the cubes will hear in the next tick.
  pub readonly arrived: List<[u8?; 4]> = [],
  arriving: List<[u8?; 4]> = [],  // Where a tick puts the bytes for the one after it.
}
  claim @poses.size <= max_cubes and @contacts.size == @poses.size
  claim @arrived.size == @poses.size and @arriving.size == @poses.size

  // A cube is in a cell exactly when it's that cell's one occupant.
  claim every cube, pose in @poses {
    if pose.cell is some(cell) { @occupants.get(cell) is some(found) and found == cube }
  }
  claim every cell, cube in @occupants { cube < @poses.size and @poses[cube].cell == cell }

  // Contacts are mutual, and no byte comes to an edge that has none.
  claim every near: Contact {
    match @far_end(near) {
      some(far) => @far_end(far) == near
      none => @byte_at(near) is none and @next_byte_at(near) is none
    }
  }

internal fn Wiring.new() -> Wiring { Wiring {} }

// Makes room for one more cube, which is upright and lifted.
internal fn Wiring.add(edit self) {
  proved require @poses.size < max_cubes

  claim @poses == old @poses + [Pose { cell: none, top: :top }]
    and identical(@occupants, old @occupants)
  claim every near: Contact {
    @far_end(near) == (old self).far_end(near) and @byte_at(near) == (old self).byte_at(near)
  }

  @poses.push(Pose { cell: none, top: :top })
  @contacts.push([none; 4])
  @arrived.push([none; 4])
  @arriving.push([none; 4])
}

// After this or `turn`, the cube's contacts are out of date until it's rewired.
internal fn Wiring.set_cell(edit self, cube: Serial, cell: Cell?) {
  proved require cube < @poses.size
  proved require every other, pose in @poses { other == cube or cell is none or pose.cell != cell }

  claim @poses == (old self).poses_with(cube, cell)

  if @poses[cube].cell is some(vacated) { _ = @occupants.swap_remove(vacated) }
  if cell is some(taken) { @occupants[taken] = cube }
  @poses[cube].cell = cell
}

internal fn Wiring.turn(edit self, cube: Serial, quarter_turns: Int) {
  @poses[cube].top = @poses[cube].top.turned(quarter_turns)
}

// Brings a cube's contacts up to date with where it is. One that hasn't changed isn't disturbed.
internal fn Wiring.rewire(edit self, cube: Serial) {
  proved require cube < @poses.size

  claim @is_rewired_from(old self)
  claim every edge: Side { @is_right_at(Contact { cube, edge }) }

  for done, edge in Side.all {
    invariant every earlier: Side {
      if Int(earlier) < done { @is_right_at(Contact { cube, edge: earlier }) }
    }

    @rewire_edge(Contact { cube, edge })
  }
}

fn Wiring.rewire_edge(edit self, near: Contact) {
  proved require near.cube < @poses.size

  claim @is_rewired_from(old self) and @is_right_at(near)

  proof touching_is_mutual(@poses)
  proof touches_only_one(self)
  facing = @facing(near)
  if facing == @contacts[near.cube][Int(near.edge)] { return }
  @disconnect(near)
  far = facing else return
  @disconnect(far)
  @contacts[near.cube][Int(near.edge)] = far
  @contacts[far.cube][Int(far.edge)] = near
}

fn Wiring.facing(self, near: Contact) -> Contact? {
  proved require near.cube < @poses.size

  claim every far: Contact { (result == far) == touch(@poses, near, far) }

  pose = @poses[near.cube]
  toward = near.edge.turned(Int(pose.top))
  next = try (try pose.cell).moved(toward.dx, toward.dy)
  cube = try @occupants.get(next)
  Contact { cube, edge: toward.opposite().seen_with(@poses[cube].top) }
}

// The bytes on their way are lost, so both cubes notice even if the contact is remade at once.
fn Wiring.disconnect(edit self, near: Contact) {
  proved require near.cube < @poses.size

  claim every end: Contact {
    is_cut = end == near or end == (old self).far_end(near)
    @far_end(end) == (if is_cut { none } else { (old self).far_end(end) })
      and @byte_at(end) == if is_cut { none } else { (old self).byte_at(end) }
  }

  far = @contacts[near.cube][Int(near.edge)] else return
  for end in [near, far] {
    @contacts[end.cube][Int(end.edge)] = none
    @arrived[end.cube][Int(end.edge)] = none
    @arriving[end.cube][Int(end.edge)] = none
  }
}

// Puts a cube's bytes on their way. Nobody hears them until they're delivered.
internal fn Wiring.send(edit self, cube: Size, sent: [u8; 4]) {
  proved require cube < @poses.size

  claim every near: Contact {
    @next_byte_at(near)
      == if @far_end(near) is some(far) and far.cube == cube {
        some(sent[Int(far.edge)])
      } else {
        (old self).next_byte_at(near)
      }
  }

  for edge, contact in @contacts[cube] {
    invariant @arriving.size == @poses.size
    invariant every near: Contact {
      @next_byte_at(near)
        == if (old self).far_end(near) is some(far) and far.cube == cube and Int(far.edge) < edge {
          some(sent[Int(far.edge)])
        } else {
          (old self).next_byte_at(near)
        }
    }

    spec here = Contact { cube: Serial(cube), edge: Side.all[edge] }
    prove (old self).far_end(here) == contact
    prove every near: Contact { (near == contact) == ((old self).far_end(near) == here) }
    prove every far: Contact {
      (far == here) == (far.cube == cube and Int(far.edge) == edge)
    }

    if contact is some(far) { @arriving[far.cube][Int(far.edge)] = sent[edge] }
  }
}

internal fn Wiring.deliver(edit self) { swap(edit @arrived, edit @arriving) }

// The cube, and all that touch it directly or through others.
internal fn Wiring.group(self, cube: Serial) -> List<Serial> {
  proved require cube < @poses.size

  claim @is_group(result) and result[0] == cube
  claim never panics
  claim terminates

  var members: List<Serial> = [cube], seen = Set.of(members), next = 0
  while next < members.size {
    decreases max_cubes - next
    invariant 0 <= next <= members.size and members.size > 0 and members[0] == cube
    invariant members.size == seen.size and seen.size <= max_cubes
    invariant every member: Serial { seen.has(member) == members.has(member) }
    invariant @is_growing(members, next, 0)

    for edge, contact in @contacts[members[next]] {
      invariant next < members.size and members[0] == cube
      invariant members.size == seen.size and seen.size <= max_cubes
      invariant every member: Serial { seen.has(member) == members.has(member) }
      invariant @is_growing(members, next, edge)

      proof search_follows_edge(self, members, next, Side.all[edge])
      if contact is some(far) and not seen.has(far.cube) {
        seen.add(far.cube)
        members.push(far.cube)
        proof pigeonhole_in_range(seen.keys(), member => member, 0, max_cubes)
      }
    }

    next += 1
  }

  members
}
