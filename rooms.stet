// Toy cubes that each show one room, and join into an apartment block when they're pushed together.
//
// A Board holds the cubes in a grid of cells and runs them in lockstep. It only carries bytes from
// edge to edge. All else is worked out by the cubes, whose code is in firmware/.

pub module

part laws

import ./firmware/cube { Cube }
import ./firmware/election
import ./firmware/resident
import ./firmware/room
import ./firmware/scene
import ./firmware/screen
import ./firmware/serial
import ./firmware/side
import ./firmware/wire
import ./rules/network { Network }
import ./wiring { Contact, Pose, Wiring }

// Cubes are numbered from 0, in the order they were added.
pub type Serial = serial.Serial
pub type Side = side.Side
pub type Address = election.Address
pub type Resident = resident.Resident
pub type Errand = resident.Errand
pub type Look = resident.Look
pub type Decor = scene.Decor
pub type Screen = screen.Screen
pub type Cell = wiring.Cell

pub const max_cubes = serial.max_cubes
pub const screen_size = screen.screen_size

// A resident who's out of sight in a handover is in no cube.
pub data Whereabouts { cube: Serial?, errand: Errand }

pub type Problem =
  | cell_taken(Serial)
  | off_board(Serial)
  | too_many_cubes
  | out_of_sight(Serial)
  | handing_out(Serial)

Problem is Shown {
  fn text(self) -> Text {
    match self {
      :cell_taken(cube) => "cube {cube} is already in that cell"
      :off_board(cube) => "cube {cube} is lifted, or would slide off the board"
      :too_many_cubes => "a board holds at most {max_cubes} cubes"
      :out_of_sight(home) => "resident {home} is out of sight in a handover"
      :handing_out(cube) => "cube {cube} is in the middle of handing a resident out"
    }
  }
}

// The lists are indexed by serial. `everyone` is the resident that each cube came with, as the
// caller last sent it. No cube can see that list, and laws.stet proves that they agree with it.
pub type Board {
  cubes: List<Cube> = [],
  wiring: Wiring = Wiring.new(),
  everyone: List<Resident> = [],
}
  claim @wiring.poses.size == @cubes.size and @wiring.matches_poses()
  claim @everyone.size == @cubes.size
    and every home, resident in @everyone { resident.home == home }

  // laws.stet says what follows from this.
  claim @network().is_sound()

  // Only an order changes where a resident is sent, and `redirect` says how.
  claim every method except [send, release, redirect] { (old @everyone).is_prefix_of(@everyone) }

  // A move tells a cube nothing. All that it can notice is that an edge has gone silent.
  claim every method except [tick, send, release, redirect, lock, unlock] {
    (old @cubes).is_prefix_of(@cubes) and @wiring.keeps_bytes(old @wiring)
  }

  // Only the caller locks or unlocks a cube, and while it's locked, the same residents are in it.
  claim every method except [lock, unlock] { @keeps_locks(old self) }

pub fn Board.new() -> Board {
  proof network.empty_is_sound(Network { cubes: [], wiring: Wiring.new(), everyone: [] })
  Board {}
}

// The number of cubes that have been added, including any that are lifted.
pub fn Board.size(self) -> Size { @cubes.size }

// Puts a new cube upright in a free cell, with one resident. Looks and decors are used in
// rotation, unless you choose them.
pub fn Board.add(edit self, x: Int, y: Int, look: Look? = none, decor: Decor? = none) -> Serial
    fails Problem {
  claim fails == ((old self).cube_at(x, y) is not none or (old self).size() == max_cubes)
  claim if succeeds {
    @wiring.poses == old @wiring.poses + [Pose { cell: Cell { x, y }, top: :top }]
  } else {
    identical(self, old self)
  }

  // The number that's returned is the new cube's, and its resident looks as the caller chose, and
  // has no errand.
  claim if succeeds {
    resident = @everyone[result]
    result == (old self).size()
      and @size() == result + 1
      and @residents(result).has(resident)
      and (look is none or look == resident.look)
      and resident.destination is none
      and not @is_locked(result)
  }

  if @cube_at(x, y) is some(other) { fail :cell_taken(other) }
  if @size() >= max_cubes { fail :too_many_cubes }

  cube = Serial(@size())
  chosen_look = look else Look.all[cube % Look.all.size]
  chosen_decor = decor else Decor.all[cube % Decor.all.size]
  @cubes.push(Cube.new(cube, chosen_look, chosen_decor))
  @everyone.push(Resident { home: cube, look: chosen_look })
  @wiring.add()
  @wiring.set_cell(cube, Cell { x, y })
  @wiring.rewire(cube)
  proof network.move_is_sound((old self).network(), @network())
  cube
}

// Takes a cube off the board. It goes on running, alone.
pub fn Board.lift(edit self, cube: Serial) {
  require cube < @size()

  claim @wiring.poses == (old @wiring).poses_with(cube, none)

  @wiring.set_cell(cube, none)
  @wiring.rewire(cube)
  proof network.move_is_sound((old self).network(), @network())
}

// Puts a cube in a free cell, whether it was lifted or in another one.
pub fn Board.place(edit self, cube: Serial, x: Int, y: Int) fails Problem {
  require cube < @size()

  claim fails == ((old self).cube_at(x, y) is some(other) and other != cube)
  claim if succeeds {
    @wiring.poses == (old @wiring).poses_with(cube, Cell { x, y })
  } else {
    identical(self, old self)
  }

  if @cube_at(x, y) is some(other) and other != cube { fail :cell_taken(other) }
  @wiring.set_cell(cube, Cell { x, y })
  @wiring.rewire(cube)
  proof network.move_is_sound((old self).network(), @network())
}

// Moves several cubes as one piece, so that the contacts among them hold. Only the cells where they
// end up have to be free. If it fails, nothing has moved.
pub fn Board.slide(edit self, cubes: [Serial], dx: Int, dy: Int) fails Problem {
  require cubes.all(cube => cube < @size())

  spec start = old @wiring.poses

  claim fails == cubes.any(cube => (old @wiring).blocks(cube, dx, dy, cubes))
  claim if fails { identical(self, old self) }
  claim every cube, pose in @wiring.poses {
    pose
      == if succeeds and cubes.has(Serial(cube)) { start[cube].slid(dx, dy) } else { start[cube] }
  }

  moving = Set.of(cubes)
  var targets = List<(Serial, Cell)>()
  for cube in moving {
    invariant every (moved, to) in targets {
      moving.has(moved)
        and start[moved].slid(dx, dy).cell == to
        and not @wiring.blocks(moved, dx, dy, cubes)
    }

    invariant every moved in moving { _rest.has(moved) or targets.any(each => each.0 == moved) }

    cell = @wiring.poses[cube].cell else fail :off_board(cube)
    target = cell.moved(dx, dy) else fail :off_board(cube)
    if @wiring.occupants.get(target) is some(other) and not moving.has(other) {
      fail :cell_taken(other)
    }

    targets.push((cube, target))
  }

  for cube in moving {
    invariant @wiring.poses.size == start.size and every index, pose in @wiring.poses {
      is_lifted = moving.has(Serial(index)) and not _rest.has(Serial(index))
      pose == if is_lifted { Pose { ..start[index], cell: none } } else { start[index] }
    }

    @wiring.set_cell(cube, none)
  }

  for done, (cube, target) in targets {
    invariant @wiring.poses.size == start.size and every index, pose in @wiring.poses {
      if not moving.has(Serial(index)) {
        pose == start[index]
      } else {
        pose == start[index].slid(dx, dy) or pose == Pose { ..start[index], cell: none }
      }
    }

    invariant every at in 0..done { @wiring.poses[targets[at].0].cell is not none }

    @wiring.set_cell(cube, target)
  }

  spec placed = @wiring
  for cube in moving {
    invariant @wiring.is_rewired_from(placed)
    invariant every near: Contact {
      if moving.has(near.cube) and not _rest.has(near.cube) { @wiring.is_right_at(near) }
    }

    @wiring.rewire(cube)
  }

  proof network.move_is_sound((old self).network(), @network())
}

// Turns a cube clockwise where it is. A negative count turns it the other way.
pub fn Board.turn(edit self, cube: Serial, quarter_turns: Int = 1) {
  require cube < @size()

  spec was = (old @wiring.poses)[cube]

  claim @wiring.poses
    == (old @wiring.poses).with_item_at(cube, Pose { ..was, top: was.top.turned(quarter_turns) })

  @wiring.turn(cube, quarter_turns)
  @wiring.rewire(cube)
  proof network.move_is_sound((old self).network(), @network())
}

// Sends a resident, who is named by its home cube, to any cube. That replaces any errand that it
// had. It stays there once it has arrived.
pub fn Board.send(edit self, home: Serial, destination: Serial) fails Problem {
  require home < @size(), destination < @size()

  claim fails == ((old self).whereabouts(home).cube is none)
  claim if succeeds {
    @has_redirected(old self, home, destination)
  } else {
    identical(self, old self)
  }

  @redirect(home, destination)
}

// Ends any errand that a resident has, so that it wanders again.
pub fn Board.release(edit self, home: Serial) fails Problem {
  require home < @size()

  claim fails == ((old self).whereabouts(home).cube is none)
  claim if succeeds { @has_redirected(old self, home, none) } else { identical(self, old self) }

  @redirect(home, none)
}

fn Board.redirect(edit self, home: Serial, destination: Serial?) fails Problem {
  require home < @size()

  claim fails == ((old self).whereabouts(home).cube is none)
  claim if succeeds {
    @has_redirected(old self, home, destination)
  } else {
    identical(self, old self)
  }

  resident = @everyone[home]
  cube = @find(resident) else fail :out_of_sight(home)
  if resident.destination == destination { return }
  @cubes[cube].redirect(resident, destination)
  @everyone[home].destination = destination
  proof network.order_is_sound((old self).network(), @network(), cube, resident, destination)
}

// Keeps everyone out of a room, and those who are in it in. It's refused while the cube is handing
// a resident out and hasn't had its answer, since one who's turned back has to come in again.
pub fn Board.lock(edit self, cube: Serial) fails Problem {
  require cube < @size()

  claim fails == (old @cubes)[cube].is_handing_out()
  claim if succeeds { @has_set_lock(old self, cube, true) } else { identical(self, old self) }
  claim if (old self).is_locked(cube) { succeeds and identical(self, old self) }

  if not @cubes[cube].lock() { fail :handing_out(cube) }
  proof network.locking_is_sound((old self).network(), @network())
}

pub fn Board.unlock(edit self, cube: Serial) {
  require cube < @size()

  claim @has_set_lock(old self, cube, false)
  claim if not (old self).is_locked(cube) { identical(self, old self) }

  @cubes[cube].unlock()
  proof network.locking_is_sound((old self).network(), @network())
}

pub fn Board.is_locked(self, cube: Serial) -> Bool {
  require cube < @size()

  @cubes[cube].is_locked
}

// Runs every cube for one tick, and passes one byte each way across every pair of touching edges.
pub fn Board.tick(edit self) {
  claim never allocates
  claim terminates
  claim never panics except [election.out_of_terms, wire.garbled]
  claim wire.garbled never called

  spec start = (old self).network()

  // A cube learns of the others only by one byte per touching edge, in the tick after it's sent.
  claim @cubes.size == start.cubes.size
    and every cube in 0..@cubes.size { @cubes[cube] == start.stepped(cube).0 }
  claim every near: Contact { @wiring.byte_at(near) == start.sent_to(near) }
  claim @wiring.poses == old @wiring.poses and @wiring.contacts == old @wiring.contacts

  // A group that has settled stays so, and none of its addresses changes.
  claim every cube: Serial {
    if cube < @size() and (old self).is_settled(cube) {
      @is_settled(cube) and every member in (old self).group(cube) {
        @address(member) == (old self).address(member)
      }
    }
  } by {
    group_stays_settled(old self, self, cube)
  }

  // A resident who has arrived stays.
  claim every cube: Serial {
    if cube < @size() {
      every resident in (old self).residents(cube) {
        if resident.destination == cube { @residents(cube).has(resident) }
      }
    }
  } by {
    arrivals_stay(old self, self, cube)
  }

  for index in 0..@cubes.size {
    invariant every cube in 0..@cubes.size {
      @cubes[cube] == if cube < index { start.stepped(cube).0 } else { start.cubes[cube] }
    }

    invariant every near: Contact {
      if @wiring.far_end(near) is some(far) and far.cube < index {
        @wiring.next_byte_at(near) == start.sent_to(near)
      }
    }

    invariant every cube in 0..index {
      @cubes[cube].has_stepped(start.cubes[cube], start.wiring.arrived[cube], start.stepped(cube).1)
    }

    proof network.cube_is_ready_to_hear(start, Serial(index))
    sent = @cubes[index].step(@wiring.arrived[index])
    @wiring.send(index, sent)
  }

  @wiring.deliver()
  proof network.tick_is_sound(start, @network())
}

// A cube's screen as someone facing the board sees it, so it's turned along with the cube.
pub fn Board.screen(self, cube: Serial) -> Screen {
  require cube < @size()

  @cubes[cube].screen().turned(Int(@wiring.poses[cube].top))
}

pub fn Board.cube_at(self, x: Int, y: Int) -> Serial? { @wiring.occupants.get(Cell { x, y }) }

// Returns none if the cube is lifted.
pub fn Board.cell(self, cube: Serial) -> Cell? {
  require cube < @size()

  @wiring.poses[cube].cell
}

// The way that the cube's own top points on the board.
pub fn Board.top(self, cube: Serial) -> Side {
  require cube < @size()

  @wiring.poses[cube].top
}

// Where the cube believes it is. This may be out of date until its group has settled.
pub fn Board.address(self, cube: Serial) -> Address {
  require cube < @size()

  @cubes[cube].address()
}

// The residents who are active in a cube. One who's being handed over isn't in any.
pub fn Board.residents(self, cube: Serial) -> List<Resident> {
  require cube < @size()

  @cubes[cube].residents()
}

// Which cube a resident is in, and how its errand stands. This may take a look in every cube.
pub fn Board.whereabouts(self, home: Serial) -> Whereabouts {
  require home < @size()

  claim if result.cube is some(cube) { cube < @size() and @residents(cube).has(@everyone[home]) }

  resident = @everyone[home]
  cube = @find(resident)
  Whereabouts { cube, errand: resident.errand(cube) }
}

fn Board.find(self, resident: Resident) -> Serial? {
  claim match result {
    some(cube) => cube < @size() and @cubes[cube].room.has(resident)
    none => every cube in @cubes { not cube.room.has(resident) }
  }

  Serial(try @cubes.find_where(cube => cube.room.has(resident)))
}

// The cubes that this one has to touch again, to finish handovers that were interrupted. A cube
// notices a break at its next tick, and stops awaiting another once that has said hello.
pub fn Board.awaited(self, cube: Serial) -> List<Serial> {
  require cube < @size()

  @cubes[cube].awaited()
}

// The cube, and all that touch it directly or through others.
pub fn Board.group(self, cube: Serial) -> List<Serial> {
  require cube < @size()

  @wiring.group(cube)
}

// Whether the cube's group has finished its election. Then no address in it changes until a cube
// is moved. Only an onlooker can tell this, and it takes a look at the whole group.
pub fn Board.is_settled(self, cube: Serial) -> Bool {
  require cube < @size()

  claim result == @network().is_settled(@group(cube))

  @group(cube).all(member => @is_calm(member))
}

fn Board.is_calm(self, cube: Serial) -> Bool {
  require cube < @size()

  claim result == @network().is_calm(cube)

  @cubes[cube].is_quiet() and @knows_its_neighbors(cube)
}

fn Board.knows_its_neighbors(self, cube: Serial) -> Bool {
  Side.all.all(edge => {
    touching = @wiring.contacts[cube][Int(edge)]?.cube
    is_newly_made = touching is not none and @wiring.arrived[cube][Int(edge)] is none
    @cubes[cube].neighbor(edge) == touching and not is_newly_made
  })
}

spec fn Board.network(self) -> Network {
  Network { cubes: @cubes, wiring: @wiring, everyone: @everyone }
}
