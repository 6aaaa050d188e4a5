// How a cube finds the way for its travelers, and helps other cubes to.
//
// The guide is all that the cube sees of that. It has three parts, and passes the news among them:
//
//     relay.stet        carries calls for a destination, and its replies, through the group
//     route_book.stet   keeps each traveler's route, which chooses its next door (route.stet)
//     doorkeeper.stet   decides who goes first at a door, and who gives way
//
// All of this is only advice. If it's lost or out of date, a traveler is late, and nothing worse.

import ./dice { Dice }
import ./doorkeeper { Doorkeeper, roll_for_turn }
import ./link { Link }
import ./note { Note }
import ./relay { Bulletin, Call, Relay }
import ./room { Room }
import ./route { Route }
import ./route_book { RouteBook }
import ./serial { Serial }
import ./side { Side }
import ./surroundings { Surroundings }

// A traveler who knows the way still calls now and then, in case its destination has been moved.
const ticks_per_call = 32
const ticks_per_check = 128

// How often standings change. At this rate they can tell waits apart for two million ticks.
const ticks_per_rank = 64

pub type Guide {
  routes: RouteBook = RouteBook.new(),
  relay: Relay = Relay.new(),
  doorkeeper: Doorkeeper = Doorkeeper.new(),
  dice: Dice,

  // A cube that has never heard of an errand spends no time on them.
  pub readonly is_awake: Bool = false,
}

internal fn Guide.new(serial: Serial) -> Guide { Guide { dice: Dice.new(serial) } }

// A resident with an errand has been offered at this edge.
internal fn Guide.hear_knock(edit self, edge: Side, is_refused: Bool) {
  @is_awake = true
  @doorkeeper.hear_knock(edge, is_refused)
}

// Begins a resident's route afresh.
internal fn Guide.start(edit self, home: Serial) {
  @is_awake = true
  @routes.keep(Route.new(home))
}

// Has a resident in a doorway either wait, or begin to cross. Returns true if it has begun, and
// then the cube has to offer it.
internal fn Guide.try_to_see_off(edit self, home: Serial, edge: Side, link: Link) -> Bool {
  if @has_luggage_ahead(edge, link) { return false }
  if @routes.find(home) is some(route) and route.has_knocked_at(edge) {
    is_met = link.receiver.is_receiving_offer()
    if not roll_for_turn(route.standing, edge, is_met, @routes, edit @dice) { return false }
  }

  if edit @routes.find(home) is some(route) { route.cross(edge) }
  true
}

// An offer waits for earlier luggage, so that its own can follow at once. In a trade, that has to
// leave before the guest's comes and needs its place.
fn Guide.has_luggage_ahead(self, edge: Side, link: Link) -> Bool {
  @routes.has_luggage_for(edge) or link.transmitter.is_sending_luggage()
}

// The cube may have been moved or turned, so all its offsets are in doubt.
internal fn Guide.lose_contact(edit self, edge: Side) {
  @relay.lose_contact(edge)
  @doorkeeper.lose_contact(edge)
  @routes.restart_all()
}

// Brings the routes up to date, and sends people to the doors, before the room takes a step.
internal fn Guide.step(
  edit self,
  edit room: Room,
  links: [Link; 4],
  around: Surroundings,
  clock: u8,
) {
  claim room.has_same_residents(old room)

  @forget_departed(room, links, around.serial)
  if clock % ticks_per_rank == 0 { @routes.age() }
  @call_out(room, around, clock)

  // Those who are locked in stroll about, but their routes are kept up to date.
  if not around.is_locked {
    room.steer(resident => (try @routes.find(resident.home)?.exit()).seen_with(around.up))
  }

  for edge in Side.all {
    @doorkeeper.weigh(edge, edit room, around)
    @doorkeeper.give_way(edge, edit room, @routes, around)
  }
}

// Forgets the routes of those who are neither traveling here, nor on offer and may come back.
fn Guide.forget_departed(edit self, room: Room, links: [Link; 4], serial: Serial) {
  @routes.retain(route => {
    is_here = room.destination_of(route.home, serial) is not none
    is_here or route.is_crossing() or may_take_back(links, route.home)
  })
}

// One who has been traded can't come back, and its guest needs the place of its route.
fn may_take_back(links: [Link; 4], home: Serial) -> Bool {
  links.any(link => link.handshake.giving is :offering(resident) and resident.home == home)
}

// Calls for the destinations of the travelers in the room.
fn Guide.call_out(edit self, room: Room, around: Surroundings, clock: u8) {
  for place in room.walkers {
    walker = place else continue
    :on_its_way(destination) = walker.resident.errand(around.serial) else continue
    home = walker.resident.home

    // If a guest has walked in and had a rest, and still has no luggage, then that was lost.
    if @routes.find(home) is none and walker.plan == :rest(0) { @start(home) }
    edit route = @routes.find(home) else continue
    is_due = clock % (if route.needs_reply() { ticks_per_call } else { ticks_per_check }) == 0
    if is_due and not route.skips_call() {
      @relay.call_out(Call { cube: destination, luck: @dice.roll() }, around)
    }
  }
}

internal fn Guide.hear(edit self, note: Note, edge: Side, room: Room, around: Surroundings) {
  @is_awake = true
  match note {
    :up(bulletin) => @hear_bulletin(bulletin, edge, room, around)
    :down(bulletin) => if edge == around.parent { @hear_bulletin(bulletin, edge, room, around) }
    :shut => @routes.hear_shut(edge, around)
    :luggage(luggage) => {
      @routes.unpack(luggage, edge, room, around)
      @doorkeeper.compare(edge, luggage.standing, @routes, edit @dice)
    }
  }
}

fn Guide.hear_bulletin(edit self, sent: Bulletin, edge: Side, room: Room, around: Surroundings) {
  bulletin = sent.received_at(edge)
  if bulletin is :reply(reply) { @routes.hear_reply(reply, edge, room, around) }
  @relay.hear(bulletin, edge, around)
}

// Returns what to send through an edge that has nothing more urgent. It's inline because every idle
// edge asks on every tick.
internal inline fn Guide.next_note(edit self, edge: Side, parent: Side?) -> Note? {
  if not @is_awake { return none }
  if @doorkeeper.explain(edge) is some(note) { return note }
  if @routes.pack(edge) is some(luggage) { return :luggage(luggage) }
  bulletin = try @relay.next_bulletin(edge)
  if edge == parent { :up(bulletin) } else { :down(bulletin) }
}
