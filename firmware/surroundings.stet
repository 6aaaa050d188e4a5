import ./serial { Serial }
import ./side { Side }

// What the guide and its routes have to know of their cube. Sides are the cube's own, and `is_open`
// says which of them have a neighbor. `is_shut` says that nobody can come in.
internal data Surroundings { serial: Serial, parent: Side?, is_open: [Bool; 4], is_shut: Bool }
