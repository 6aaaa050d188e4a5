// The residents who are active in one cube, and how they move. The room is seen from the side, with
// a door in each wall, and a ladder to hatches in the ceiling and the floor. Sides here are the
// room's, which stays upright in the block however its cube is turned.

import ./dice { Dice }
import ./resident { Resident }
import ./serial { Serial }
import ./side { Side }

pub const max_residents = 6
pub const ladder_column: i8 = 26

// A resident's middle column, and the height of its feet above the floor, in pixels.
pub data Spot { column: i8, height: i8 = 0 }

// Where a resident is handed over, which is just before it's out of sight.
table doorway(door: Side) -> Spot {
  :top    => Spot { column: ladder_column, height: 28 }
  :right  => Spot { column: 33 }
  :bottom => Spot { column: ladder_column, height: -9 }
  :left   => Spot { column: -2 }
}

// A stroll holds the column that it leads to, and a rest the steps that it has left. One who gives
// way leaves for the sake of a traveler who's waiting outside that door.
pub type Plan = stroll(i8) | rest(u8) | leave(Side) | give_way(Side)
pub data Walker { resident: Resident, spot: Spot, plan: Plan, faces_left: Bool = false }

pub type Room { pub readonly walkers: [Walker?; max_residents], dice: Dice }

pub fn Room.new(resident: Resident) -> Room {
  claim every other: Resident { result.times_inside(other) == Int(other == resident) }

  var walkers: [Walker?; max_residents] = [none; max_residents]
  walkers[0] = Walker { resident, spot: Spot { column: 15 }, plan: :rest(0) }
  Room { walkers, dice: Dice.new(resident.home) }
}

pub fn Room.headcount(self) -> Int { @walkers.count(walker => walker is not none) }

pub spec fn Room.times_inside(self, resident: Resident) -> Int {
  @walkers.count(walker => walker?.resident == resident)
}

pub spec fn Room.has_same_residents(self, other: Room) -> Bool {
  every at in 0..max_residents { @walkers[at]?.resident == other.walkers[at]?.resident }
}

// The same residents, though an order may have changed where one is sent.
pub spec fn Room.has_same_homes(self, other: Room) -> Bool {
  every at in 0..max_residents {
    @walkers[at]?.resident.home == other.walkers[at]?.resident.home
  }
}

pub fn Room.has(self, resident: Resident) -> Bool {
  claim result == (@times_inside(resident) > 0)

  @walkers.any(walker => walker?.resident == resident)
}

// Where a resident is going, if it's here and on its way. `cube` is this room's own.
internal fn Room.destination_of(self, home: Serial, cube: Serial) -> Serial? {
  walker = try (try @walkers.first_where(place => place?.resident.home == home))
  if walker.resident.errand(cube) is :on_its_way(destination) { destination } else { none }
}

pub fn Room.residents(self) -> List<Resident> {
  claim every resident: Resident { result.count_of(resident) == @times_inside(resident) } by {
    listing_keeps_count(@walkers, resident)
  }

  @walkers.filter_map(walker => walker?.resident)
}

proof fn listing_keeps_count(walkers: [Walker?], resident: Resident) {
  claim walkers.filter_map(walker => walker?.resident).count_of(resident)
    == walkers.count(walker => walker?.resident == resident)
}

pub proof fn same_homes_are_listed(one: [Walker?], other: [Walker?]) {
  require one.size == other.size
  require every at in 0..one.size { one[at]?.resident.home == other[at]?.resident.home }

  claim one.filter_map(walker => walker?.resident).map(each => each.home)
    == other.filter_map(walker => walker?.resident).map(each => each.home)

  if not one.is_empty() {
    same_homes_are_listed(one[..one.size - 1], other[..other.size - 1])
  }
}

internal fn Room.enter(edit self, resident: Resident, door: Side) {
  proved require @headcount() < max_residents

  claim never panics
  claim @headcount() == (old self).headcount() + 1
  claim every other: Resident {
    @times_inside(other) == (old self).times_inside(other) + Int(other == resident)
  }

  place = @walkers.find_where(walker => walker is none) else panic("a place was kept")
  @walkers[place] = Walker { resident, spot: doorway(door), plan: any_stroll(edit @dice) }
}

// Changes where a resident is sent. If it was making for a door, it turns back.
internal fn Room.redirect(edit self, resident: Resident, destination: Serial?) {
  claim @headcount() == (old self).headcount() and @has_same_homes(old self)
  claim if (old self).has(resident) { @has_redirected(old self, resident, destination) }

  place = @walkers.find_where(walker => walker?.resident == resident) else return
  edit walker = @walkers[place] else never
  walker.resident.destination = destination
  walker.plan = any_stroll(edit @dice)
}

pub spec fn Room.has_redirected(
  self,
  before: Room,
  resident: Resident,
  destination: Serial?,
) -> Bool {
  every other: Resident {
    @times_inside(other) + Int(other == resident)
      == before.times_inside(other) + Int(other == Resident { ..resident, destination })
  }
}

// Has each resident with an errand make for the door that it's given, or else stay in.
internal fn Room.steer(edit self, door_for: fn(Resident) -> Side?) {
  claim @has_same_residents(old self)

  for edit place in @walkers {
    edit walker = place else continue
    if walker.resident.destination is none or walker.plan is :give_way(_) { continue }
    if door_for(walker.resident) is some(door) {
      walker.plan = :leave(door)
    } else if walker.plan is :leave(_) {
      walker.plan = any_stroll(edit @dice)
    }
  }
}

// Sends the first walker who's willing out by this door, unless someone is making for it already.
internal fn Room.give_way(edit self, door: Side, is_willing: fn(Resident) -> Bool) {
  claim @has_same_residents(old self)

  if @walkers.any(walker => walker?.plan == :leave(door) or walker?.plan == :give_way(door)) {
    return
  }

  for edit place in @walkers {
    if edit place is some(walker)
        and walker.plan is not :give_way(_)
        and is_willing(walker.resident) {
      walker.plan = :give_way(door)
      return
    }
  }
}

// Moves everyone by a pixel. One who gets to a doorway is given to `hand_over`, and is gone if that
// returns true. Otherwise it turns back.
pub fn Room.step(edit self, is_open: [Bool; 4], hand_over: fn(Resident, Side) -> Bool) {
  for edit place in @walkers {
    edit walker = place else continue
    door = walker.step(is_open, edit @dice) else continue
    if hand_over(walker.resident, door) {
      place = none
    } else {
      walker.plan = any_stroll(edit @dice)
    }
  }
}

// Returns the door that the walker is ready to leave by, if any.
fn Walker.step(edit self, is_open: [Bool; 4], edit dice: Dice) -> Side? {
  match @plan {
    :rest(0) if @resident.destination is not none => @plan = any_stroll(edit dice)
    :rest(0) => @plan = next_outing(is_open, edit dice)
    :rest(steps) => @plan = :rest(steps - 1)
    :stroll(column) => if @approach(Spot { column }) { @plan = :rest(8 + dice.below(40)) }
    :leave(door) | :give_way(door) if not is_open[Int(door)] => @plan = any_stroll(edit dice)
    :leave(door) | :give_way(door) => if @approach(doorway(door)) { return door }
  }

  none
}

// Moves along the floor or the ladder, and says whether the walker has arrived.
fn Walker.approach(edit self, goal: Spot) -> Bool {
  if @spot.column == goal.column {
    @spot.height = closer(@spot.height, goal.height)
  } else if @spot.height != 0 {
    @spot.height = closer(@spot.height, 0)
  } else {
    @faces_left = goal.column < @spot.column
    @spot.column = closer(@spot.column, goal.column)
  }

  @spot == goal
}

fn closer(from: i8, to: i8) -> i8 {
  if from < to { from + 1 } else if from > to { from - 1 } else { to }
}

fn next_outing(is_open: [Bool; 4], edit dice: Dice) -> Plan {
  door = Side.top.turned(dice.below(4))
  if is_open[Int(door)] { :leave(door) } else { any_stroll(edit dice) }
}

// A stroll ends clear of the left wall and of the ladder.
fn any_stroll(edit dice: Dice) -> Plan { :stroll(4 + i8(dice.below(17))) }
