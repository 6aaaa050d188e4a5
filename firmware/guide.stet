// How a cube finds the way for its travelers, and helps other cubes to.
//
// A traveler's cube calls out for the destination, which replies with where it is (relay.stet).
//
// All of this is only advice. If it's lost or out of date, a traveler is late, and nothing worse.

import ./dice { Dice }
import ./note { Note }
import ./relay { Bulletin, Call, Relay }
import ./room { Room }
import ./route { Route }
import ./route_book { RouteBook }
import ./serial { Serial }
import ./side { Side }
import ./standing { Standing }
import ./surroundings { Surroundings }

// A traveler who knows the way still calls now and then, in case its destination has been moved.
const ticks_per_call = 32
const ticks_per_check = 128

// These are averages. Chance keeps two cubes from undoing each other's moves forever.
const steps_per_knock = 16
const knocks_to_give_way = 8

// How often standings change. At this rate they can tell waits apart for two million ticks.
const ticks_per_rank = 64

// What's still to be done about a traveler who was turned back at an edge. Its standing can't be
// compared with that of those inside until its luggage comes.
type Refusal = cleared | to_weigh | to_explain | to_compare | to_give_way

pub type Guide {
  routes: RouteBook = RouteBook.new(),
  relay: Relay = Relay.new(),
  refusals: [Refusal; 4] = [:cleared; 4],
  dice: Dice,

  // A cube that has never heard of an errand spends no time on them.
  pub readonly is_awake: Bool = false,
}

internal fn Guide.new(serial: Serial) -> Guide { Guide { dice: Dice.new(serial) } }

// A resident with an errand has been offered at this edge.
internal fn Guide.hear_knock(edit self, edge: Side, is_refused: Bool) {
  @is_awake = true
  @refusals[Int(edge)] = if is_refused { :to_weigh } else { :cleared }
}

// Begins a resident's route afresh.
internal fn Guide.start(edit self, home: Serial) {
  @is_awake = true
  @routes.keep(Route.new(home))
}

internal fn Guide.has_luggage_for(self, edge: Side) -> Bool { @routes.has_luggage_for(edge) }

// Whether a resident in a doorway should be offered now. One who has been turned back there waits a
// while, unless it `is_met` by an offer from the other side, which it can be traded for.
internal fn Guide.sees_off(edit self, home: Serial, edge: Side, is_met: Bool) -> Bool {
  if @routes.find(home) is some(route) and route.has_knocked_at(edge) {
    if not @is_next_in_line(route.standing(), edge, is_met) { return false }
  }

  if edit @routes.find(home) is some(route) { route.cross(edge) }
  true
}

// Of those who are waiting at a door, only the first in rank goes, and it knocks for them all. Ties
// are left to chance, or one who comes and goes could keep the others waiting for good.
fn Guide.is_next_in_line(edit self, standing: Standing, edge: Side, is_met: Bool) -> Bool {
  var waiting = 0, equals = 0
  for place in @routes.places {
    rival = place else continue
    if not rival.has_knocked_at(edge) { continue }
    if rival.standing().rank > standing.rank { return false }
    waiting += 1
    if rival.standing() == standing { equals += 1 }
  }

  @dice.below(u8(if is_met { equals } else { steps_per_knock * equals / max(waiting, 1) })) == 0
}

// Points the travelers at their doors.
internal fn Guide.direct(self, edit room: Room, up: Side) {
  claim room.has_same_residents(old room)

  room.steer(resident => (try @routes.find(resident.home)?.exit()).seen_with(up))
}

// Makes room for any travelers who are waiting outside, or else tells them that it's shut.
internal fn Guide.answer_knocks(edit self, edit room: Room, up: Side, is_shut: Bool) {
  claim room.has_same_residents(old room)

  for edge in Side.all {
    door = edge.seen_with(up)
    match @refusals[Int(edge)] {
      :to_weigh if is_shut => @refusals[Int(edge)] = :to_explain
      :to_weigh => {
        room.give_way(door, resident => resident.destination is none)
        @refusals[Int(edge)] = :to_compare
      }
      :to_give_way => {
        last = @routes.last_in_rank()?.home()
        room.give_way(door, resident => resident.home == last)
        @refusals[Int(edge)] = :cleared
      }
      :cleared | :to_explain | :to_compare => {}
    }
  }
}

// Whether a traveler in here should change places with one of this standing who's waiting outside.
fn Guide.makes_way_for(edit self, standing: Standing) -> Bool {
  if standing.is_stalled() { return false }
  last = @routes.last_in_rank() else return false

  // One who isn't queuing is likely to be leaving soon, so it's slower to go out of its way.
  last.gives_way_to(standing)
    and (last.standing().is_queuing() or @dice.below(knocks_to_give_way) == 0)
}

internal fn Guide.age_routes(edit self, clock: u8) {
  if clock % ticks_per_rank == 0 { @routes.age() }
}

// The cube may have been moved or turned, so all its offsets are in doubt.
internal fn Guide.lose_contact(edit self, edge: Side) {
  @relay.lose_contact(edge)
  @refusals[Int(edge)] = :cleared
  @routes.restart_all()
}

// Forgets the routes of those who are neither traveling here, nor on offer and may come back.
internal fn Guide.forget_departed(
  edit self,
  room: Room,
  serial: Serial,
  is_on_offer: fn(Serial) -> Bool,
) {
  @routes.retain(route => {
    is_here = room.destination_of(route.home(), serial) is not none
    is_here or route.is_crossing() or is_on_offer(route.home())
  })
}

// Calls for the destinations of the travelers in the room.
internal fn Guide.call_out(edit self, room: Room, around: Surroundings, clock: u8) {
  for place in room.walkers {
    walker = place else continue
    :on_its_way(destination) = walker.resident.errand(around.serial) else continue
    home = walker.resident.home

    // If a guest has walked in and had a rest, and still has no luggage, then that was lost.
    if @routes.find(home) is none and walker.plan == :rest(0) { @start(home) }
    edit route = @routes.find(home) else continue
    is_due = clock % (if route.needs_reply() { ticks_per_call } else { ticks_per_check }) == 0
    if is_due and not route.skips_call() {
      @relay.call_out(Call { cube: destination, luck: @dice.roll() }, around)
    }
  }
}

internal fn Guide.hear(edit self, note: Note, edge: Side, room: Room, around: Surroundings) {
  @is_awake = true
  match note {
    :up(bulletin) => @hear_bulletin(bulletin, edge, room, around)
    :down(bulletin) => if edge == around.parent { @hear_bulletin(bulletin, edge, room, around) }
    :shut => @routes.hear_shut(edge, around)
    :luggage(luggage) => {
      @routes.unpack(luggage, edge, room, around)
      if @refusals[Int(edge)] is :to_compare {
        @refusals[Int(edge)] = if @makes_way_for(luggage.standing) {
          :to_give_way
        } else {
          :cleared
        }
      }
    }
  }
}

fn Guide.hear_bulletin(edit self, sent: Bulletin, edge: Side, room: Room, around: Surroundings) {
  bulletin = sent.received_at(edge)
  if bulletin is :reply(reply) { @routes.hear_reply(reply, edge, room, around) }
  @relay.hear(bulletin, edge, around)
}

// Returns what to send through an edge that has nothing more urgent.
internal fn Guide.next_note(edit self, edge: Side, parent: Side?) -> Note? {
  if not @is_awake { return none }
  if @refusals[Int(edge)] is :to_explain {
    @refusals[Int(edge)] = :cleared
    return :shut
  }

  if @routes.pack(edge) is some(luggage) { return :luggage(luggage) }
  bulletin = try @relay.next_bulletin(edge)
  if edge == parent { :up(bulletin) } else { :down(bulletin) }
}
