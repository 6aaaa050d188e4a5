// Draws a room upright. A screen is worked out when it's asked for, so a cube needn't store one.

import ./election { Address }
import ./room { Room, Walker, ladder_column }
import ./screen { Screen, Sprite, read_sheet, screen_size }
import ./serial { Serial }
import ./side { Side }

// These are in the order of art/rooms.txt.
pub type Decor = lounge | kitchen | bedroom | bathroom | study | conservatory

// These are in the order of art/residents.txt, which has a strip of them for each Look.
type Pose = standing | striding | waving | climbing

const room_sheet: [u8] = embed "art/rooms.txt"
const resident_sheet: [u8] = embed "art/residents.txt"
const sign_sheet: [u8] = embed "art/signs.txt"

const furniture = read_sheet(room_sheet)
const facing_right = read_sheet(resident_sheet)
const facing_left = facing_right.map(strip => strip.map(sprite => sprite.mirrored()))
const signs = read_sheet(sign_sheet)
const digits = signs[0]
const minus = signs[1][0]
const comma = signs[1][1]
const crown = signs[1][2]
const query = signs[1][3]
const parcel = signs[2][0]
const padlock = signs[3][0]

const floor_row = 30
const lintel_row = 16
const sign_row = 2
const padlock_row = 8  // Below the other signs, and above the furniture and any parcel.

// All that a screen shows, apart from the residents.
pub data Scene {
  serial: Serial,
  decor: Decor,
  is_open: [Bool; 4],
  address: Address,
  is_awaiting: Bool,
  is_locked: Bool,
  clock: u8,
}

pub fn Scene.draw(self, room: Room) -> Screen {
  var screen = Screen {}
  pieces = furniture[Int(@decor)][(@clock / 16) % 2]
  screen.draw(pieces, 1, floor_row - pieces.rows.size)
  @draw_signs(edit screen)

  is_anyone_aloft = room.walkers.any(place => place is some(walker) and walker.spot.height > 0)
  if @is_open[Int(Side.top)] or is_anyone_aloft {
    draw_ladder(edit screen, 0)
  } else if @is_open[Int(Side.bottom)] {
    draw_ladder(edit screen, floor_row - 4)
  }

  var has_travelers = false
  for place in room.walkers {
    walker = place else continue
    if walker.resident.is_traveling_in(@serial) {
      has_travelers = true
    } else {
      draw_walker(edit screen, walker, room, @clock, has_parcel: false)
    }
  }

  if has_travelers { @draw_travelers(edit screen, room) }

  // This comes after the parcels, since the blank border of a high one would cut into it.
  if @is_locked { screen.draw(padlock, 2, padlock_row) }
  @draw_shell(edit screen)
  screen
}

// The leader wears a crown, and the others show their offset from it if there's room to.
fn Scene.draw_signs(self, edit screen: Screen) {
  Address { x, y, .. } = @address
  var left = 2
  if @address.leader == @serial {
    write(edit screen, edit left, crown)
  } else if -9 <= x <= 9 and -9 <= y <= 9 {
    write_number(edit screen, edit left, x)
    write(edit screen, edit left, comma)
    write_number(edit screen, edit left, y)
  }

  if @is_awaiting { screen.draw(query, 19, sign_row) }
}

fn write_number(edit screen: Screen, edit left: Int, number: Int) {
  if number < 0 { write(edit screen, edit left, minus) }
  write(edit screen, edit left, digits[number.abs()])
}

fn write(edit screen: Screen, edit left: Int, sign: Sprite) {
  screen.draw(sign, left, sign_row)
  left += sign.width + 1
}

// Bits around the ladder's column.
const rails: u32 = 0b10001 << (screen_size - 3 - ladder_column)
const rung: u32 = 0b11111 << (screen_size - 3 - ladder_column)
const hatch: u32 = 0b1111111 << (screen_size - 4 - ladder_column)

fn draw_ladder(edit screen: Screen, top: Int) {
  for row in top..screen_size {
    screen.rows[row] |= if row % 4 == 3 { rung } else { rails }
  }
}

// The walls, ceiling and floor, with a gap wherever there's a neighbor.
fn Scene.draw_shell(self, edit screen: Screen) {
  left_wall: u32 = 0x8000_0000
  right_wall: u32 = 1
  walls = left_wall | right_wall
  jambs = @unless_open(:left, left_wall) | @unless_open(:right, right_wall)
  screen.rows[0] |= ~hatch | @unless_open(:top, hatch)
  for row in 1..=lintel_row { screen.rows[row] |= walls }
  for row in lintel_row + 1..floor_row { screen.rows[row] |= jambs }
  for row in floor_row..screen_size { screen.rows[row] |= ~hatch | @unless_open(:bottom, hatch) }
}

fn Scene.unless_open(self, door: Side, pixels: u32) -> u32 {
  if @is_open[Int(door)] { 0 } else { pixels }
}

// They go in front, so that nobody else hides their parcels.
fn Scene.draw_travelers(self, edit screen: Screen, room: Room) {
  for place in room.walkers {
    if place is some(walker) and walker.resident.is_traveling_in(@serial) {
      draw_walker(edit screen, walker, room, @clock, has_parcel: true)
    }
  }
}

fn draw_walker(edit screen: Screen, walker: Walker, room: Room, clock: u8, has_parcel: Bool) {
  (pose, faces_left) = pose_of(walker, room, clock)
  look = Int(walker.resident.look)
  sprite = if faces_left { facing_left[look][Int(pose)] } else { facing_right[look][Int(pose)] }
  top = floor_row - Int(walker.spot.height) - sprite.rows.size
  column = Int(walker.spot.column)
  screen.draw_in_front(sprite, column - sprite.width / 2, top)
  if has_parcel {
    head = top + (sprite.rows.find_where(row => row != 0) else panic("no pose is blank"))
    screen.draw_in_front(parcel, column - parcel.width / 2, head - parcel.rows.size - 1)
  }
}

// Returns the pose, and whether it faces left. One who's resting waves to any company.
fn pose_of(walker: Walker, room: Room, clock: u8) -> (Pose, Bool) {
  spot = walker.spot
  if spot.height != 0 { return (:climbing, (spot.height & 2) == 0) }
  if walker.plan is not :rest(_) {
    return (if (spot.column & 2) == 0 { :striding } else { :standing }, walker.faces_left)
  }

  for place in room.walkers {
    if place is some(other) and other.resident.home != walker.resident.home {
      return (if (clock & 8) == 0 { :waving } else { :standing }, other.spot.column < spot.column)
    }
  }

  (:standing, walker.faces_left)
}
