import ./serial { Serial }
import ./side { Side }

// What the guide and its parts have to know of their cube. Sides are the cube's own.
internal data Surroundings {
  serial: Serial,
  parent: Side?,
  up: Side,
  is_open: [Bool; 4],  // Which sides have a neighbor.
  is_locked: Bool,
  is_shut: Bool,  // Whether nobody can come in.
}
