// How one traveler chooses its next door. Sides here are the cube's own, and `is_open` says which
// of them have a neighbor.

import ./offset { Offset, unknown }
import ./serial { Serial }
import ./side { Side }

internal type Route {
  pub readonly home: Serial,
  offset: Offset = unknown,
  pub readonly exit: Side? = none,
}

internal fn Route.new(home: Serial) -> Route { Route { home } }

// The destination has answered a call, and said where it is.
internal fn Route.hear_answer(edit self, offset: Offset, is_open: [Bool; 4]) {
  @offset = offset
  @exit = @straight_on(is_open)
}

fn Route.straight_on(self, is_open: [Bool; 4]) -> Side? {
  @offset.sides().first_where(side => is_open[Int(side)])
}
