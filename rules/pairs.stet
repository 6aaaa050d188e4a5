// On a board, the handshake between any two cubes stays sound, as it does between two bare ones.

part of network

// The edge at which a cube knows a peer.
spec fn Network.edge_to(self, cube: Serial, peer: Serial) -> Contact? {
  Contact { cube, edge: Side.all[try (try @cubes.get(cube)).edge_to(peer)] }
}

// One cube's half of its handshake with another, and its signal that's on the way there.
pub spec fn Network.end(self, cube: Serial, peer: Serial) -> End {
  handshake = if cube < @cubes.size { @cubes[cube].handshake_with(peer) } else { Handshake.new() }
  End { handshake, in_flight: @signal_sent(cube, peer) }
}

spec fn Network.signal_sent(self, cube: Serial, peer: Serial) -> Signal? {
  opaque

  if @in_flight(try @edge_to(peer, cube)) is some(:signal(signal)) { signal } else { none }
}

spec fn Network.signal_heard(self, cube: Serial, peer: Serial) -> Signal? {
  opaque

  if @heard(try @edge_to(cube, peer)) is some(:signal(signal)) { signal } else { none }
}

spec fn Network.has_sound_handshakes(self) -> Bool {
  every a: Serial {
    every b: Serial { handover.is_sound(@end(a, b), @end(b, a)) }
  }
}

// Without a contact that has bytes on their way, there's no signal.
proof fn signal_needs_contact(network: Network, cube: Serial, peer: Serial) {
  require network.is_in_sync(), network.signal_sent(cube, peer) is not none

  claim network.edge_to(peer, cube) is some(near)
    and network.wiring.far_end(near)?.cube == cube
    and network.wiring.byte_at(near) is not none
}

proof fn end_hears(before: Network, after: Network, cube: Serial, peer: Serial) {
  require before.is_in_sync(), after.is_tick_of(before)

  claim after.end(cube, peer)
    .hears(before.end(cube, peer), before.end(peer, cube), before.signal_heard(cube, peer))

  if cube < before.cubes.size {
    prove after.cubes[cube].keeps_handshakes(before.cubes[cube], before.wiring.arrived[cube])
  }

  if before.signal_sent(cube, peer) is not none {
    signal_needs_contact(before, cube, peer)
    if before.edge_to(peer, cube) is some(near) and before.wiring.far_end(near) is some(far) {
      prove before.is_in_sync_at(near) and before.is_in_sync_at(far)
    }
  }
}

proof fn end_sends(before: Network, after: Network, cube: Serial, peer: Serial) {
  require before.is_in_sync(), after.is_in_sync(), after.is_tick_of(before)

  claim after.end(cube, peer).sends(before.end(cube, peer), before.signal_heard(peer, cube))

  if before.edge_to(peer, cube) is some(known) { hears_what_was_sent(before, known) }
  if after.signal_sent(cube, peer) is not none {
    signal_needs_contact(after, cube, peer)
    if after.edge_to(peer, cube) is some(near) and after.wiring.far_end(near) is some(far) {
      tick_carries(before, after, far, near)
      prove before.is_in_sync_at(near) and after.is_in_sync_at(far) and after.is_in_sync_at(near)
    }
  }
}

// A move changes no handshake, and a contact that it breaks loses the signals both ways.
proof fn end_survives_move(before: Network, after: Network, cube: Serial, peer: Serial) {
  require before.is_in_sync(), after.is_move_of(before)

  claim after.end(cube, peer).handshake == before.end(cube, peer).handshake
  claim after.end(cube, peer).in_flight is none
    or after.end(cube, peer).in_flight == before.end(cube, peer).in_flight

  if after.edge_to(peer, cube) is some(near) { move_keeps_messages(before, after, near) }
}
