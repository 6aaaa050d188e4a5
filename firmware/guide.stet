// How a cube finds the way for its travelers, and helps other cubes to.
//
// A traveler's cube calls out for the destination, which answers with where it is. Calls and
// answers spread through the whole group, but only between a cube and its parent in the election.
// Those contacts form a tree, so a cube hears each call once, and needn't remember it.
//
// Any number of travelers may be calling, and a cube has no room for a queue. So each call draws a
// lot, and of two that are waiting at an edge, the unlucky one is dropped. Its traveler just calls
// again. That gives everyone the same chance, however far away, and nothing has to time out when a
// destination isn't there.
//
// All of this is only advice. If it's lost or out of date, a traveler is late, and nothing worse.

import ./dice { Dice }
import ./offset { Offset, just_behind, unknown }
import ./room { Room, max_residents }
import ./route { Luggage, Route }
import ./serial { Serial }
import ./side { Side }
import ./surroundings { Surroundings }

// A traveler who knows the way still calls now and then, in case its destination has been moved.
const ticks_per_call = 32
const ticks_per_check = 128

// These are averages. Chance keeps two cubes from undoing each other's moves forever.
const steps_per_knock = 16
const knocks_to_give_way = 8

// A call for a cube, or with a known offset, that cube's answer.
pub data Call { cube: Serial, luck: u16, offset: Offset }

// A cube doesn't know its children, so it sends a call `down` to every neighbor but its parent.
// It says that it's `shut` to a traveler who would wait for it in vain.
pub type Note = up(Call) | down(Call) | luggage(Luggage) | shut

// What's still to be done about a traveler who was turned back at an edge.
type Refusal = cleared | to_weigh | to_explain

pub type Guide {
  routes: [Route?; max_residents] = [none; max_residents],
  calls: [Call?; 4] = [none; 4],  // The one that's waiting at each edge.
  refusals: [Refusal; 4] = [:cleared; 4],
  dice: Dice,

  // A cube that has never heard of an errand spends no time on them.
  pub readonly is_awake: Bool = false,
}

internal fn Guide.new(serial: Serial) -> Guide { Guide { dice: Dice.new(serial) } }

// A resident with an errand has been offered at this edge.
internal fn Guide.hear_knock(edit self, edge: Side, is_refused: Bool) {
  @is_awake = true
  if is_refused { @refusals[Int(edge)] = :to_weigh }
}

// Begins a resident's route afresh.
internal fn Guide.start(edit self, home: Serial) {
  @is_awake = true
  @keep(Route.new(home))
}

// Routes of those who have just left may take up every place. Then this one is begun afresh later.
fn Guide.keep(edit self, route: Route) {
  place = @place_of(route.home()) else @routes.find_where(each => each is none) else return
  @routes[place] = route
}

fn Guide.place_of(self, home: Serial) -> Int? { @routes.find_where(route => route?.home() == home) }

fn Guide.route(self, home: Serial) -> Route? { @routes[try @place_of(home)] }

// Whether a resident in a doorway should be offered now. One who has been turned back there waits a
// while, unless it `is_met` by an offer from the other side, which it can be traded for.
internal fn Guide.sees_off(edit self, home: Serial, edge: Side, is_met: Bool) -> Bool {
  // If the first in line always went, one who comes and goes could keep the others waiting for
  // good.
  rivals = u8(@routes.count(route => route?.has_knocked_at(edge) == true))
  odds = if is_met { rivals } else { steps_per_knock }
  edit route = @routes[@place_of(home) else return true] else return true
  if route.has_knocked_at(edge) and @dice.below(odds) > 0 { return false }
  route.cross(edge)
  true
}

// Points the travelers at their doors.
internal fn Guide.direct(self, edit room: Room, up: Side) {
  claim room.has_same_residents(old room)

  room.steer(resident => (try @route(resident.home)?.exit()).seen_with(up))
}

// Makes room for any travelers who are waiting outside, or else tells them that it's shut.
internal fn Guide.answer_knocks(
  edit self,
  edit room: Room,
  serial: Serial,
  up: Side,
  is_shut: Bool,
) {
  claim room.has_same_residents(old room)

  for edge in Side.all {
    if @refusals[Int(edge)] is not :to_weigh { continue }
    @refusals[Int(edge)] = if is_shut { :to_explain } else { :cleared }
    if is_shut { continue }
    door = edge.seen_with(up)
    room.give_way(door, resident => resident.destination is none)

    // A traveler who's held up is likely to be leaving soon, so it's slower to go out of its way.
    if @dice.below(knocks_to_give_way) == 0 {
      room.give_way(door, resident => {
        resident.is_traveling_in(serial) and @route(resident.home)?.is_held_up() == true
      })
    }
  }
}

// The cube may have been moved or turned, so all its offsets are in doubt.
internal fn Guide.lose_contact(edit self, edge: Side) {
  @calls[Int(edge)] = none
  @refusals[Int(edge)] = :cleared
  for edit place in @routes {
    if place is some(route) { place = Route.new(route.home()) }
  }
}

// Forgets the routes of those who are neither traveling here, nor on offer and may come back.
internal fn Guide.tidy(edit self, room: Room, serial: Serial, is_on_offer: fn(Serial) -> Bool) {
  for edit place in @routes {
    route = place else continue
    is_here = room.destination_of(route.home(), serial) is not none
    if not (is_here or route.is_crossing() or is_on_offer(route.home())) { place = none }
  }
}

// Calls for the destinations of the travelers in the room.
internal fn Guide.call_out(edit self, room: Room, around: Surroundings, clock: u8) {
  for place in room.walkers {
    walker = place else continue
    :on_its_way(destination) = walker.resident.errand(around.serial) else continue
    home = walker.resident.home

    // If a guest has walked in and had a rest, and still has no luggage, then that was lost.
    if @place_of(home) is none and walker.plan == :rest(0) { @start(home) }
    route = @route(home) else continue
    if clock % (if route.needs_answer() { ticks_per_call } else { ticks_per_check }) == 0 {
      @pass_on(Call { cube: destination, luck: @dice.roll(), offset: unknown }, none, around)
    }
  }
}

internal fn Guide.hear(edit self, note: Note, edge: Side, room: Room, around: Surroundings) {
  @is_awake = true
  match note {
    :up(call) => @hear_call(call, edge, room, around)
    :down(call) => if edge == around.parent { @hear_call(call, edge, room, around) }
    :shut => for edit place in @routes {
      if edit place is some(route) { route.hear_shut(edge, around) }
    }

    // If the guest has a route already, it has been given a new order since it came in.
    :luggage(luggage) => {
      is_here = room.destination_of(luggage.home, around.serial) is not none
      if is_here and @place_of(luggage.home) is none { @keep(Route.unpack(luggage, edge, around)) }
    }
  }
}

fn Guide.hear_call(edit self, call: Call, edge: Side, room: Room, around: Surroundings) {
  offset = call.offset.received_at(edge)
  if offset != unknown {
    for edit place in @routes {
      edit route = place else continue
      if room.destination_of(route.home(), around.serial) == call.cube {
        route.hear_answer(offset, edge, around)
      }
    }
  } else if call.cube == around.serial {
    // A call that was lucky enough to get here has an answer that's likely to get back.
    for side in Side.all { @post(Call { ..call, offset: just_behind }, side, around) }
    return
  }

  @pass_on(Call { ..call, offset }, edge, around)
}

fn Guide.pass_on(edit self, call: Call, source: Side?, around: Surroundings) {
  for edge in Side.all {
    if edge != source {
      @post(Call { ..call, offset: call.offset.sent_through(edge) }, edge, around)
    }
  }
}

fn Guide.post(edit self, call: Call, edge: Side, around: Surroundings) {
  is_beaten = @calls[Int(edge)] is some(waiting) and waiting.luck > call.luck
  if around.is_open[Int(edge)] and not is_beaten { @calls[Int(edge)] = call }
}

// Returns what to send through an edge that has nothing more urgent.
internal fn Guide.next_note(edit self, edge: Side, parent: Side?) -> Note? {
  if not @is_awake { return none }
  if @refusals[Int(edge)] is :to_explain {
    @refusals[Int(edge)] = :cleared
    return :shut
  }

  for edit place in @routes {
    if edit place is some(route) and route.pack(edge) is some(luggage) { return :luggage(luggage) }
  }

  call = try @calls[Int(edge)].take()
  if edge == parent { :up(call) } else { :down(call) }
}
