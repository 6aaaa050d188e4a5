// How one traveler chooses its next door. Sides here are the cube's own, and `is_open` says which
// of them have a neighbor.
//
// It goes straight toward its destination while it can, which in a rectangle is a shortest way. At
// a dead end it makes a detour, until it's closer than it has been before. On a detour it goes the
// way that the destination's answers come from.

import ./offset { Offset, unknown }
import ./serial { Serial }
import ./side { Side }

// What one cube tells the next about a traveler's route, just after it has offered the traveler.
pub data Luggage {
  home: Serial,
  offset: Offset = unknown,
  closest: u16 = 0,  // The least distance that it has been at.
  strays: u16 = 0,   // How many doors it has gone through since then.
}

// A traveler is `crossing` until its luggage is sent, and then `knocking` until it's let in.
type Stage = waiting | walking(Side) | crossing(Side) | knocking(Side)

internal type Route { luggage: Luggage, stage: Stage = :waiting }

internal fn Route.new(home: Serial) -> Route { Route { luggage: Luggage { home } } }

// Carries on with the route of a traveler who has come in at this edge.
internal fn Route.unpack(luggage: Luggage, edge: Side, is_open: [Bool; 4]) -> Route {
  var route = Route { luggage: Luggage { ..luggage, offset: luggage.offset.received_at(edge) } }
  if route.luggage.offset == unknown { return route }
  if route.luggage.offset.distance() < luggage.closest {
    route.set_out()
    route.head_for(route.straight_on(is_open))
  } else {
    route.luggage.strays = 1
  }

  route
}

internal fn Route.home(self) -> Serial { @luggage.home }

internal fn Route.exit(self) -> Side? {
  match @stage {
    :waiting => none
    :walking(edge) | :crossing(edge) | :knocking(edge) => edge
  }
}

// Whether it can't get much farther without hearing from its destination.
internal fn Route.needs_answer(self) -> Bool { @stage is :waiting or @luggage.strays > 0 }

// The destination has said where it is, in an answer that came in at this edge.
internal fn Route.hear_answer(edit self, offset: Offset, edge: Side, is_open: [Bool; 4]) {
  if offset != @luggage.offset {
    @luggage.offset = offset
    @set_out()
  }

  @head_for(@straight_on(is_open) else edge)
}

// The traveler has been offered to the neighbor at this edge.
internal fn Route.cross(edit self, edge: Side) {
  // Giving way to another traveler isn't a reason to begin a detour.
  if edge != @exit() and @luggage.strays == 0 { @luggage.closest = u16.max_value() }
  @stage = :crossing(edge)
}

internal fn Route.has_knocked_at(self, edge: Side) -> Bool {
  @stage == :crossing(edge) or @stage == :knocking(edge)
}

internal fn Route.is_held_up(self) -> Bool { @stage is not :walking(_) }

internal fn Route.is_crossing(self) -> Bool { @stage is :crossing(_) }

// Returns the luggage, once, if it has to follow the traveler through this edge.
internal fn Route.pack(edit self, edge: Side) -> Luggage? {
  if @stage != :crossing(edge) { return none }
  @stage = :knocking(edge)
  Luggage { ..@luggage, offset: @luggage.offset.sent_through(edge) }
}

fn Route.set_out(edit self) {
  @luggage.closest = @luggage.offset.distance()
  @luggage.strays = 0
}

fn Route.head_for(edit self, edge: Side?) {
  if edge is some(side) and side != @exit() { @stage = :walking(side) }
}

// On a detour, a door that leads closer may only lead back into the dead end.
fn Route.straight_on(self, is_open: [Bool; 4]) -> Side? {
  if @luggage.strays > 0 { return none }
  @luggage.offset.sides().first_where(side => is_open[Int(side)])
}
