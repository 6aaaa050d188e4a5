// The two cubes at a contact begin together, greet each other first, and stay in sync. So a cube
// only ever hears what the facing cube really sent, in the sequence that its own claims need.

part of network

// The message that's on its way to this edge.
spec fn Network.in_flight(self, near: Contact) -> Message? {
  opaque

  far = try @wiring.far_end(near)
  wire.in_flight(@link(far).transmitter, try @wiring.byte_at(near), @link(near).receiver)
}

// The message that this edge will have heard after the next tick.
spec fn Network.heard(self, near: Contact) -> Message? {
  if @has(near) { @link(near).message(@wiring.byte_at(near)) } else { none }
}

pub spec fn Network.is_in_sync(self) -> Bool {
  opaque

  @wiring.is_simple()
    and (every serial, cube in @cubes { cube.serial == serial and cube.is_tidy() })
    and every near: Contact { @is_in_sync_at(near) }
}

// An edge with no byte on its way will begin afresh, so nothing is asked of it.
spec fn Network.is_in_sync_at(self, near: Contact) -> Bool {
  opaque

  byte = @wiring.byte_at(near) else return true
  far = @wiring.far_end(near) else return false
  link = @link(near)
  is_greeted = link.peer == far.cube and @in_flight(near) is not some(:hello(_))
  is_greeting = link.peer is none and @in_flight(near) == :hello(far.cube)
  @wiring.byte_at(far) is not none
    and wire.is_in_step(@link(far).transmitter, byte, link.receiver)
    and (is_greeted or is_greeting)
    and every at in 0..4 {
      at == Int(near.edge) or @cubes[near.cube].links[at].peer != far.cube
    }
}

// What a tick does to the message that's on its way from `far` to `near`. It's either carried on,
// or heard and then replaced by one that's up to date.
spec fn Network.carries(self, before: Network, far: Contact, near: Contact) -> Bool {
  require @has(far), before.has(far)

  sender = @cubes[far.cube]
  link = @link(far)
  owed = before.link(far).owes_ballot or sender.election != before.cubes[far.cube].election
  if before.wiring.byte_at(near) is none {
    @in_flight(near) == :hello(far.cube) and link.owes_ballot
  } else if before.heard(near) != before.in_flight(near) {
    before.heard(near) is none
      and @in_flight(near) == before.in_flight(near)
      and link.owes_ballot == owed
  } else {
    link.may_begin(@in_flight(near), owed, sender.election.ballot(far.edge))
  }
}

proof fn tick_carries(before: Network, after: Network, far: Contact, near: Contact) {
  require before.is_in_sync(), after.is_tick_of(before), before.wiring.far_end(near) == far

  claim after.carries(before, far, near)
  claim after.wiring.byte_at(near) is some(byte)
    and wire.is_in_step(after.link(far).transmitter, byte, after.link(near).receiver)

  prove before.is_in_sync_at(near) and before.is_in_sync_at(far)
  prove after.has_ticked_at(before, near) and after.has_ticked_at(before, far)

  sent = after.wiring.byte_at(near) else never
  if before.wiring.byte_at(near) is some(byte) {
    wire.delivers(before.link(far).transmitter, byte, before.link(near).receiver)
    wire.stays_in_step(
      before.link(far).transmitter,
      byte,
      before.link(near).receiver,
      after.link(far).transmitter,
      sent,
      after.link(near).receiver,
    )
  } else {
    wire.starts_in_step(:hello(far.cube), after.link(far).transmitter, sent)
  }
}

// An edge hears nothing but the message that's on its way, and then knows only the facing cube.
proof fn hears_what_was_sent(network: Network, near: Contact) {
  require network.is_in_sync(), network.has(near)

  spec link = network.link(near)
  spec byte = network.wiring.byte_at(near)

  claim network.heard(near) is none or network.heard(near) == network.in_flight(near)
  claim link.accepts(byte) and network.cubes[near.cube].expects(network.heard(near), Int(near.edge))
  claim link.next_peer(byte) is none or link.next_peer(byte) == network.wiring.far_end(near)?.cube

  if network.wiring.far_end(near) is some(far) and byte is some(arrived) {
    wire.delivers(network.link(far).transmitter, arrived, link.receiver)
  }
}

pub proof fn cube_is_ready_to_hear(network: Network, cube: Serial) {
  require network.is_in_sync(), cube < network.cubes.size

  claim network.cubes[cube].accepts(network.wiring.arrived[cube])
  claim network.cubes[cube].is_ready_for(network.wiring.arrived[cube])

  hears_what_was_sent(network, Contact { cube, edge: :top })
  hears_what_was_sent(network, Contact { cube, edge: :right })
  hears_what_was_sent(network, Contact { cube, edge: :bottom })
  hears_what_was_sent(network, Contact { cube, edge: :left })
}

pub proof fn tick_keeps_sync(before: Network, after: Network) {
  require before.is_in_sync(), after.is_tick_of(before)

  claim after.is_in_sync()

  prove every near: Contact { after.is_in_sync_at(near) } by {
    tick_keeps_sync_at(before, after, near)
  }
}

proof fn tick_keeps_sync_at(before: Network, after: Network, near: Contact) {
  require before.is_in_sync(), after.is_tick_of(before)

  claim after.is_in_sync_at(near)

  if before.wiring.far_end(near) is some(far) {
    prove before.is_in_sync_at(near)
    prove after.has_ticked_at(before, near) and after.has_ticked_at(before, far)
    tick_carries(before, after, far, near)
    hears_what_was_sent(before, near)
    prove every edge: Side {
      edge == near.edge or after.link(Contact { ..near, edge }).peer != far.cube
    } by {
      hears_what_was_sent(before, Contact { ..near, edge })
      prove after.has_ticked_at(before, Contact { ..near, edge })
    }

    prove every at in 0..4 {
      at == Int(near.edge) or after.cubes[near.cube].links[at].peer != far.cube
    }
  }
}

// A move can lose a message, along with its contact, but can't change one.
proof fn move_keeps_messages(before: Network, after: Network, near: Contact) {
  require before.is_in_sync(), after.is_move_of(before)

  claim after.is_in_sync_at(near)
  claim after.in_flight(near)
    == if after.wiring.byte_at(near) is none { none } else { before.in_flight(near) }

  prove before.is_in_sync_at(near)
}

pub proof fn move_keeps_sync(before: Network, after: Network) {
  require before.is_in_sync(), after.is_move_of(before)

  claim after.is_in_sync()

  // The cells are why no two cubes share more than one contact.
  wiring.grid_is_simple(after.wiring)
  prove every near: Contact { after.is_in_sync_at(near) } by {
    move_keeps_messages(before, after, near)
  }
}

proof fn indoor_change_keeps_sync(before: Network, after: Network) {
  require before.is_in_sync(), after.stands_as(before)

  claim after.is_in_sync()
  claim every near: Contact { after.in_flight(near) == before.in_flight(near) }

  prove every near: Contact { after.in_flight(near) == before.in_flight(near) }
}
