// A board as its proofs see it: the cubes and the wiring between them, and what a tick does to
// them.

import ../firmware/cube { Cube }
import ../wiring { Contact, Wiring }

pub spec data Network { cubes: List<Cube>, wiring: Wiring } where cubes.size == wiring.arrived.size

// A cube's state after the next tick, and the bytes that it sends. They come from its own state,
// and from the bytes that had arrived at its edges before the tick, and nothing else.
pub spec fn Network.stepped(self, cube: Int) -> (Cube, [u8; 4]) {
  require 0 <= cube < @cubes.size

  @cubes[cube].stepped(@wiring.arrived[cube])
}

// The byte that the facing edge sends in the next tick, or none if no edge faces this one.
pub spec fn Network.sent_to(self, near: Contact) -> u8? {
  far = try @wiring.far_end(near)
  @stepped(far.cube).1[Int(far.edge)]
}
