// How one traveler chooses its next door. Sides here are the cube's own.
//
// It goes straight toward its destination while it can, which in a rectangle is a shortest way. At
// a dead end it makes a detour, until it's closer than it has been before. On a detour it goes the
// way that the destination's replies come from. Those are slow to come while many are calling, so
// it doesn't wait for one in a corridor.
//
// Replies pass through rooms that are shut, so once it has met one of those, it follows the wall
// instead, with the shut rooms as part of it (search.stet). It sets out again after a whole lap
// (lap.stet). Then there's no way, or else a move or an opened room has left it on the wrong wall.

import ./lap { Lap }
import ./offset { Offset, unknown }
import ./relay { Reply }
import ./search { Search }
import ./serial { Serial }
import ./side { Side }
import ./standing { Standing, fresh }
import ./surroundings { Surroundings }

// What one cube tells the next about a traveler's route, just after it has offered the traveler.
pub data Luggage {
  home: Serial,
  offset: Offset = unknown,
  closest: u16 = 0,
  search: Search? = none,
  lap: Lap = Lap {},
  standing: Standing = fresh,
  is_giving_way: Bool = false,
}

// A traveler is `crossing` until its luggage is sent, and then `knocking` until it's let in.
type Stage = waiting | walking(Side) | crossing(Side) | knocking(Side)

// It repeats the fields of Luggage, since holding one would take more bytes than a cube has.
internal type Route {
  pub readonly home: Serial,
  offset: Offset = unknown,
  closest: u16 = 0,        // The least distance that it has been at.
  search: Search? = none,  // It has none until it meets a shut room.
  lap: Lap = Lap {},
  pub readonly standing: Standing = fresh,
  is_giving_way: Bool = false,  // Whether it's leaving by a door that it didn't choose.
  stage: Stage = :waiting,
  has_heard: Bool = false,  // Whether a reply has come since it was last due to call.
}

internal fn Route.new(home: Serial) -> Route { Route { home } }

// What a traveler does on coming into a room.
type Course = set_out | go_on_with_detour | follow_wall(Search) | change_hands(Search)

fn Luggage.course(self) -> Course {
  strayed = Int(@offset.distance()) - @closest
  is_closest_yet = strayed < 0
  is_first_step_astray = strayed == 1
  if is_closest_yet { return :set_out }

  match @search {
    // Giving way to another traveler isn't a reason to begin a detour, and takes it off any wall.
    none if @is_giving_way and is_first_step_astray => :set_out
    some(_) if @is_giving_way => :set_out
    none => :go_on_with_detour
    some(search) if search.allows(strayed) => :follow_wall(search)
    some(search) => :change_hands(search)
  }
}

// Carries on with the route of a traveler who has come in at this edge.
internal fn Route.unpack(luggage: Luggage, edge: Side, around: Surroundings) -> Route {
  Luggage { home, offset, closest, search, lap, standing, is_giving_way } = luggage
  var route = Route { home, offset: offset.received_at(edge), closest, search, lap, standing }
  if not route.knows_way() { return route }

  match luggage.course() {
    :set_out => route.set_out(around)
    :go_on_with_detour => if not is_giving_way { route.follow_any_corridor(edge, around) }
    :follow_wall(current) => route.follow_wall(current, edge, around, has_come_in: true)
    :change_hands(current) => {
      route.search = current.next()
      route.lose_way()
    }
  }

  route
}

// Returns the luggage, once, if it has to follow the traveler through this edge.
internal fn Route.pack(edit self, edge: Side) -> Luggage? {
  if @stage != :crossing(edge) { return none }
  @stage = :knocking(edge)
  Route { home, offset, closest, search, lap, standing, is_giving_way, .. } = self
  Luggage { home, offset: offset.sent_through(edge), closest, search, lap, standing, is_giving_way }
}

internal fn Route.exit(self) -> Side? {
  match @stage {
    :waiting => none
    :walking(edge) | :crossing(edge) | :knocking(edge) => edge
  }
}

// Whether it can't get much farther without hearing from its destination.
internal fn Route.needs_reply(self) -> Bool {
  @stage is :waiting or (@is_astray() and @search is none)
}

// Says whether to leave out a call that's due. One reply serves a whole queue, so those who have
// been held up make do with each other's. Or else they would drown out the calls of all the rest.
internal fn Route.skips_call(edit self) -> Bool {
  replace(edit @has_heard, false) and @standing != fresh
}

// The destination's reply has come in at this edge.
internal fn Route.hear_reply(edit self, reply: Reply, edge: Side, around: Surroundings) {
  @has_heard = true
  @standing.hear_of_destination(reply.is_shut)
  if reply.offset != @offset {
    @offset = reply.offset
    @set_out(around)
  }

  if @search is none { @head_for(@straight_on(around) else edge) }
}

// The room at this edge has turned a traveler back, and can't make way.
internal fn Route.hear_shut(edit self, edge: Side, around: Surroundings) {
  if @exit() != edge { return }
  if not @knows_way() {
    // It was only giving way, while it waited for a reply.
    @lose_way()
  } else if @offset.ends_at(edge) {
    // There's no way round the destination itself.
    @standing.hear_of_destination(is_shut: true)
    @lose_way()
  } else {
    @go_round(edge, around)
  }
}

fn Route.go_round(edit self, shut_door: Side, around: Surroundings) {
  was_on_wall = @search is not none and not @is_giving_way
  search = @search else Search {}
  @search = search
  if not was_on_wall {
    @set_out(around)

    // That may have settled it, as when another door leads closer too.
    if @exit() != shut_door { return }
  }

  @follow_wall(search, shut_door, around)

  // The wall only leads back to the same door if the room has no other.
  if @exit() == shut_door { @give_up() }
}

// The traveler has been offered to the neighbor at this edge.
internal fn Route.cross(edit self, edge: Side) {
  if @stage is :waiting { @standing.stall() }
  if edge != @exit() { @is_giving_way = true }
  @stage = :crossing(edge)
}

internal fn Route.has_knocked_at(self, edge: Side) -> Bool {
  @stage == :crossing(edge) or @stage == :knocking(edge)
}

// One who's walking will soon leave a place anyway. One who's waiting for a reply may never leave,
// so it gives way whatever its standing.
internal fn Route.gives_way_to(self, other: Standing) -> Bool {
  @stage is :waiting or (@is_held_up() and not @standing.outranks(other))
}

internal fn Route.age(edit self) { @standing.age(@is_held_up()) }

fn Route.is_held_up(self) -> Bool { @stage is :crossing(_) | :knocking(_) }

internal fn Route.is_crossing(self) -> Bool { @stage is :crossing(_) }

// Takes this room for the closest so far, and chooses a door.
fn Route.set_out(edit self, around: Surroundings) {
  @closest = @offset.distance()
  @lap = Lap {}
  if @straight_on(around) is some(edge) {
    @head_for(edge)
  } else if @search is some(search) {
    @follow_wall(search, @offset.sides()[0], around)
  }
}

fn Route.knows_way(self) -> Bool { @offset != unknown }

// It strolls until the next reply comes, and then sets out again.
fn Route.lose_way(edit self) {
  @offset = unknown
  @stage = :waiting
}

// It has found no way, so it lets others go first before it tries again.
fn Route.give_up(edit self) {
  @lose_way()
  @standing.cut_off()
}

fn Route.is_astray(self) -> Bool { @offset.distance() > @closest }

// Goes on if the room has just one other door. Otherwise it waits for a reply.
fn Route.follow_any_corridor(edit self, entrance: Side, around: Surroundings) {
  if around.has_neighbor.count(each => each) != 2 { return }
  for edge in Side.all {
    if edge != entrance and around.has_neighbor[Int(edge)] { @head_for(edge) }
  }
}

// Takes the next door round from this side, which may be the same one. It's facing that side,
// unless it has come in there.
fn Route.follow_wall(
  edit self,
  search: Search,
  from: Side,
  around: Surroundings,
  has_come_in: Bool = false,
) {
  for sides in 1..=4 {
    edge = from.turned(sides * search.hand().clockwise)
    if not around.has_neighbor[Int(edge)] { continue }
    turns = i8(if has_come_in { sides - 2 } else { sides })
    if @lap.turn(turns, around.serial) { @give_up() } else { @head_for(edge) }
    return
  }
}

fn Route.head_for(edit self, edge: Side) {
  @is_giving_way = false
  if edge != @exit() { @stage = :walking(edge) }
}

// On a detour, a door that leads closer may only lead back into the dead end.
fn Route.straight_on(self, around: Surroundings) -> Side? {
  if @is_astray() { return none }
  @offset.sides().first_where(side => around.has_neighbor[Int(side)])
}
