import ./serial { Serial }
import ./side { Side }

// What the guide and its parts have to know of their cube. Sides are the cube's own.
internal data Surroundings {
  serial: Serial,
  parent: Side?,
  up: Side,
  has_neighbor: [Bool; 4],
  is_locked: Bool,
  is_shut: Bool,  // Whether nobody can come in.
}
