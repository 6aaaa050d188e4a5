// The routes of the travelers in one cube. A route is begun by an order or unpacked from luggage,
// and is kept until its traveler has gone for good.

import ./relay { Reply }
import ./room { Room, max_residents }
import ./route { Luggage, Route }
import ./serial { Serial }
import ./side { Side }
import ./surroundings { Surroundings }

internal type RouteBook { pub readonly places: [Route?; max_residents] = [none; max_residents] }

internal fn RouteBook.new() -> RouteBook { RouteBook {} }

internal fn RouteBook.find(self, home: Serial) -> edit Route? { try @places[try @place_of(home)] }

fn RouteBook.place_of(self, home: Serial) -> Int? {
  @places.find_where(route => route?.home == home)
}

// Routes of those who have just left may take up every place. Then this one is begun afresh later.
internal fn RouteBook.keep(edit self, route: Route) {
  place = @place_of(route.home) else @places.find_where(each => each is none) else return
  @places[place] = route
}

internal fn RouteBook.retain(edit self, is_needed: fn(Route) -> Bool) {
  for edit place in @places {
    if place is some(route) and not is_needed(route) { place = none }
  }
}

internal fn RouteBook.restart_all(edit self) {
  for edit place in @places {
    if place is some(route) { place = Route.new(route.home) }
  }
}

internal fn RouteBook.age(edit self) {
  for edit place in @places {
    if edit place is some(route) { route.age() }
  }
}

internal fn RouteBook.last_in_rank(self) -> Route? {
  try @places.min_by(place => (place is none, place?.standing.rank else 0))
}

internal fn RouteBook.hear_reply(
  edit self,
  reply: Reply,
  edge: Side,
  room: Room,
  around: Surroundings,
) {
  for edit place in @places {
    edit route = place else continue
    if room.destination_of(route.home, around.serial) == reply.call.cube {
      route.hear_reply(reply, edge, around)
    }
  }
}

internal fn RouteBook.hear_shut(edit self, edge: Side, around: Surroundings) {
  for edit place in @places {
    if edit place is some(route) { route.hear_shut(edge, around) }
  }
}

internal fn RouteBook.has_luggage_for(self, edge: Side) -> Bool {
  @places.any(place => place is some(route) and route.is_crossing() and route.exit() == edge)
}

// Returns any luggage that has to follow a traveler through this edge.
internal fn RouteBook.pack(edit self, edge: Side) -> Luggage? {
  for edit place in @places {
    if edit place is some(route) and route.pack(edge) is some(luggage) { return luggage }
  }

  none
}

// If the guest has a route already, it has been given a new order since it came in.
internal fn RouteBook.unpack(
  edit self,
  luggage: Luggage,
  edge: Side,
  room: Room,
  around: Surroundings,
) {
  is_here = room.destination_of(luggage.home, around.serial) is not none
  if is_here and @find(luggage.home) is none { @keep(Route.unpack(luggage, edge, around)) }
}
