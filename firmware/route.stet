// How one traveler chooses its next door. Sides here are the cube's own.
//
// It goes straight toward its destination while it can, which in a rectangle is a shortest way. At
// a dead end it makes a detour, until it's closer than it has been before. On a detour it goes the
// way that the destination's replies come from. Those are slow to come while many are calling, so
// it doesn't wait for one in a corridor.
//
// Replies pass through rooms that are shut, so once it has met one of those, it follows the wall
// instead, with the shut rooms as part of it. If the destination can be reached at all, a lap of
// that wall has a closer room. The other way round may be far shorter, so if it strays too far, it
// sets out again with its other hand, and allows twice the distance. It also sets out again after a
// whole lap. Then there's no way, or else a move or an opened room has left it on the wrong wall.

import ./lap { Lap }
import ./offset { Offset, unknown }
import ./relay { Reply }
import ./serial { Serial }
import ./side { Side }
import ./standing { Standing, fresh }
import ./surroundings { Surroundings }

// The most lets it stray any distance.
pub const max_setbacks = 15
pub type Setbacks = u8 where it <= max_setbacks

// What one cube tells the next about a traveler's route, just after it has offered the traveler.
pub data Luggage {
  home: Serial,
  offset: Offset = unknown,
  closest: u16 = 0,  // The least distance that it has been at.
  lap: Lap = Lap {},
  standing: Standing = fresh,
  // One for its first shut room, and one for each time it has strayed too far.
  setbacks: Setbacks = 0,
  is_giving_way: Bool = false,  // Whether it's leaving by a door that it didn't choose.
}

// A traveler is `crossing` until its luggage is sent, and then `knocking` until it's let in.
type Stage = waiting | walking(Side) | crossing(Side) | knocking(Side)

internal type Route {
  luggage: Luggage,
  stage: Stage = :waiting,
  has_heard: Bool = false,  // Whether a reply has come since it was last due to call.
}

internal fn Route.new(home: Serial) -> Route { Route { luggage: Luggage { home } } }

// Carries on with the route of a traveler who has come in at this edge.
internal fn Route.unpack(luggage: Luggage, edge: Side, around: Surroundings) -> Route {
  offset = luggage.offset.received_at(edge)
  var route = Route { luggage: Luggage { ..luggage, offset, is_giving_way: false } }
  if offset == unknown { return route }

  // Giving way to another traveler isn't a reason to begin a detour, and takes it off any wall.
  strayed = Int(offset.distance()) - luggage.closest
  if strayed < 0 or (luggage.is_giving_way and (strayed == 1 or route.follows_walls())) {
    route.set_out(around)
  } else if not route.follows_walls() {
    goes_on = around.has_neighbor.count(each => each) == 2 and not luggage.is_giving_way
    if goes_on { route.follow_corridor(edge, around) }
  } else if strayed <= 2 << luggage.setbacks {
    route.follow_wall(edge, around, has_come_in: true)
  } else {
    route.lose_way()
    route.luggage.setbacks = min(luggage.setbacks + 1, max_setbacks)
  }

  route
}

internal fn Route.home(self) -> Serial { @luggage.home }

internal fn Route.standing(self) -> Standing { @luggage.standing }

internal fn Route.exit(self) -> Side? {
  match @stage {
    :waiting => none
    :walking(edge) | :crossing(edge) | :knocking(edge) => edge
  }
}

// Whether it can't get much farther without hearing from its destination.
internal fn Route.needs_reply(self) -> Bool {
  @stage is :waiting or (@is_astray() and not @follows_walls())
}

// Says whether to leave out a call that's due. One reply serves a whole queue, so those who have
// been held up make do with each other's. Or else they would drown out the calls of all the rest.
internal fn Route.skips_call(edit self) -> Bool {
  replace(edit @has_heard, false) and @standing() != fresh
}

// The destination's reply has come in at this edge.
internal fn Route.hear_reply(edit self, reply: Reply, edge: Side, around: Surroundings) {
  @has_heard = true
  @luggage.standing.hear_of_destination(reply.is_shut)
  if reply.offset != @luggage.offset {
    @luggage.offset = reply.offset
    @set_out(around)
  }

  if not @follows_walls() { @head_for(@straight_on(around) else edge) }
}

// The room at this edge has turned a traveler back, and can't make way.
internal fn Route.hear_shut(edit self, edge: Side, around: Surroundings) {
  if @exit() != edge { return }

  // It was only giving way, while it waited for a reply.
  if @luggage.offset == unknown { return @lose_way() }

  // There's no way round the destination itself.
  if @luggage.offset.sent_through(edge) == unknown {
    @luggage.standing.hear_of_destination(is_shut: true)
    return @lose_way()
  }

  if not @follows_walls() or @luggage.is_giving_way {
    @luggage.setbacks = max(@luggage.setbacks, 1)
    @set_out(around)
  }

  if @exit() == edge { @follow_wall(edge, around) }
  if @exit() == edge { @give_up() }
}

// The traveler has been offered to the neighbor at this edge.
internal fn Route.cross(edit self, edge: Side) {
  if @stage is :waiting { @luggage.standing.stall() }
  if edge != @exit() { @luggage.is_giving_way = true }
  @stage = :crossing(edge)
}

internal fn Route.has_knocked_at(self, edge: Side) -> Bool {
  @stage == :crossing(edge) or @stage == :knocking(edge)
}

// One who's walking will soon leave a place anyway. One who's waiting for a reply may never
// leave, so it gives way whatever its standing.
internal fn Route.gives_way_to(self, other: Standing) -> Bool {
  @stage is :waiting or (@is_held_up() and other.rank >= @standing().rank)
}

internal fn Route.age(edit self) { @luggage.standing.age(@is_held_up()) }

fn Route.is_held_up(self) -> Bool { @stage is :crossing(_) | :knocking(_) }

internal fn Route.is_crossing(self) -> Bool { @stage is :crossing(_) }

// Returns the luggage, once, if it has to follow the traveler through this edge.
internal fn Route.pack(edit self, edge: Side) -> Luggage? {
  if @stage != :crossing(edge) { return none }
  @stage = :knocking(edge)
  Luggage { ..@luggage, offset: @luggage.offset.sent_through(edge) }
}

// Takes this room for the closest so far, and chooses a door.
fn Route.set_out(edit self, around: Surroundings) {
  @luggage.closest = @luggage.offset.distance()
  @luggage.lap = Lap {}
  if @straight_on(around) is some(edge) {
    @head_for(edge)
  } else if @follows_walls() {
    @follow_wall(@luggage.offset.sides()[0], around)
  }
}

// It strolls until the next reply comes, and then sets out again.
fn Route.lose_way(edit self) {
  @luggage.offset = unknown
  @stage = :waiting
}

// It has found no way, so it lets others go first before it tries again.
fn Route.give_up(edit self) {
  @lose_way()
  @luggage.standing.thwart()
}

fn Route.follows_walls(self) -> Bool { @luggage.setbacks > 0 }

fn Route.is_astray(self) -> Bool { @luggage.offset.distance() > @luggage.closest }

fn Route.follow_corridor(edit self, entrance: Side, around: Surroundings) {
  for edge in Side.all {
    if edge != entrance and around.has_neighbor[Int(edge)] { @head_for(edge) }
  }
}

// Takes the next door round from this side, which may be the same one. It's facing that side,
// unless it has come in there.
fn Route.follow_wall(edit self, from: Side, around: Surroundings, has_come_in: Bool = false) {
  hand = if @luggage.setbacks % 2 == 0 { 1 } else { -1 }
  for sides in 1..=4 {
    edge = from.turned(sides * hand)
    if not around.has_neighbor[Int(edge)] { continue }
    turns = i8(if has_come_in { sides - 2 } else { sides })
    if @luggage.lap.turn(turns, around.serial) { @give_up() } else { @head_for(edge) }
    return
  }
}

fn Route.head_for(edit self, edge: Side) {
  @luggage.is_giving_way = false
  if edge != @exit() { @stage = :walking(edge) }
}

// On a detour, a door that leads closer may only lead back into the dead end.
fn Route.straight_on(self, around: Surroundings) -> Side? {
  if @is_astray() { return none }
  @luggage.offset.sides().first_where(side => around.has_neighbor[Int(side)])
}
