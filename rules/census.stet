// Every resident is in exactly one place: in one room, or between one pair of cubes.

part of network

pub spec type Place = unborn | inside(Serial) | between(Serial, Serial)

pub spec fn Network.times_inside(self, resident: Resident, cube: Serial) -> Int {
  opaque

  claim result >= 0

  if cube < @cubes.size { @cubes[cube].room.times_inside(resident) } else { 0 }
}

pub spec fn Network.times_between(self, resident: Resident, a: Serial, b: Serial) -> Int {
  opaque

  claim result >= 0

  handover.times_between(resident, @end(a, b), @end(b, a))
}

pub spec fn Network.is_only_at(self, resident: Resident, place: Place) -> Bool {
  (place is :unborn) == (@everyone.get(resident.home) != resident)
    and (if place is :between(a, b) { @is_pair(a, b) })
    and (every cube: Serial { @times_inside(resident, cube) == Int(place == :inside(cube)) })
    and every a: Serial {
      every b: Serial {
        @times_between(resident, a, b) == Int(place == :between(a, b) or place == :between(b, a))
      }
    }
}

pub spec fn Network.is_pair(self, a: Serial, b: Serial) -> Bool {
  a != b and a < @cubes.size and b < @cubes.size
}

pub spec fn Network.is_counted(self, resident: Resident) -> Bool {
  opaque

  any place: Place { @is_only_at(resident, place) }
}

pub spec fn Network.counts_everyone(self) -> Bool {
  opaque

  @has_sound_handshakes() and every resident: Resident { @is_counted(resident) }
}

// How many times the resident comes into a cube from one peer in a tick, less the times it leaves.
spec fn Network.gain(self, before: Network, resident: Resident, cube: Serial, peer: Serial) -> Int {
  opaque

  @end(cube, peer).handshake
    .gain(before.end(cube, peer).handshake, before.signal_heard(cube, peer), resident)
}

// What two cubes gain is just what was between them and no longer is.
spec fn Network.balances_pair(
  self,
  before: Network,
  resident: Resident,
  a: Serial,
  b: Serial,
) -> Bool {
  gain = @gain(before, resident, a, b)
  gain <= before.times_between(resident, a, b)
    and gain + @gain(before, resident, b, a) + @times_between(resident, a, b)
      == before.times_between(resident, a, b)
}

// The peer to which the cube has just offered the resident.
spec fn Network.exit(self, before: Network, resident: Resident, cube: Serial) -> Serial? {
  opaque

  links = (try before.cubes.get(cube)).links
  link = try links.first_where(
    each => each.peer is some(peer) and @gain(before, resident, cube, peer) < 0
  )
  link.peer
}

// The cube that has the resident at some moment in the tick.
spec fn Network.holder(self, before: Network, resident: Resident, place: Place) -> Serial? {
  match place {
    :inside(cube) => cube
    :between(a, b) if @gain(before, resident, a, b) > 0 => a
    :between(a, b) if @gain(before, resident, b, a) > 0 => b
    :between(_, _) | :unborn => none
  }
}

spec fn Network.next_place(self, before: Network, resident: Resident, place: Place) -> Place {
  holder = @holder(before, resident, place) else return place
  if @exit(before, resident, holder) is some(peer) {
    :between(holder, peer)
  } else {
    :inside(holder)
  }
}

// A cube that has the resident at most once, counting any that comes from `source`, offers it at
// most once, and otherwise keeps it.
proof fn cube_passes_on(
  before: Network,
  after: Network,
  resident: Resident,
  cube: Serial,
  source: Serial?,
) {
  require before.is_in_sync(), after.is_tick_of(before)
  require every peer: Serial {
    (after.gain(before, resident, cube, peer) > 0) == (peer == source)
      and after.gain(before, resident, cube, peer) <= 1
  }

  require before.times_inside(resident, cube) + Int(source is not none) <= 1

  claim after.passes_on(before, resident, cube, source)

  prove every peer: Serial {
    after.gain(before, resident, cube, peer) == after.gain_at_edge(before, resident, cube, peer)
  } by {
    gain_is_at_edge(before, after, resident, cube, peer)
  }

  if cube < before.cubes.size {
    was = before.cubes[cube]
    heard = before.wiring.arrived[cube]
    prove was.is_tidy() and after.cubes[cube].keeps_residents(was, heard, 4)

    // The room gains the sum of these, of which at most one is positive, and so at most one
    // negative.
    g0 = after.cubes[cube].links[0].gain(was.links[0], heard[0], resident)
    g1 = after.cubes[cube].links[1].gain(was.links[1], heard[1], resident)
    g2 = after.cubes[cube].links[2].gain(was.links[2], heard[2], resident)
    g3 = after.cubes[cube].links[3].gain(was.links[3], heard[3], resident)
    prove after.times_inside(resident, cube)
      == before.times_inside(resident, cube) + g0 + g1 + g2 + g3
    prove every at in 0..4 {
      after.cubes[cube].links[at].gain(was.links[at], heard[at], resident)
        == if was.links[at].peer is some(peer) {
          after.gain(before, resident, cube, peer)
        } else {
          0
        }
    }

    prove every peer: Serial {
      after.gain(before, resident, cube, peer)
        == if was.links[0].peer == peer {
          g0
        } else if was.links[1].peer == peer {
          g1
        } else if was.links[2].peer == peer {
          g2
        } else if was.links[3].peer == peer {
          g3
        } else {
          0
        }
    }

    if source is some(from) { prove after.gain(before, resident, cube, from) == 1 }
    prove max(g0, 0) + max(g1, 0) + max(g2, 0) + max(g3, 0) == Int(source is not none)
    prove after.exit(before, resident, cube)
      == if g0 < 0 {
        was.links[0].peer
      } else if g1 < 0 {
        was.links[1].peer
      } else if g2 < 0 {
        was.links[2].peer
      } else if g3 < 0 {
        was.links[3].peer
      } else {
        none
      }
  }
}

// The same gain, in the terms of the cube's own claims.
spec fn Network.gain_at_edge(
  self,
  before: Network,
  resident: Resident,
  cube: Serial,
  peer: Serial,
) -> Int {
  if cube < @cubes.size
      and cube < before.cubes.size
      and before.cubes[cube].edge_to(peer) is some(at) {
    @cubes[cube].links[at].gain(
      before.cubes[cube].links[at],
      before.wiring.arrived[cube][at],
      resident,
    )
  } else {
    0
  }
}

proof fn gain_is_at_edge(
  before: Network,
  after: Network,
  resident: Resident,
  cube: Serial,
  peer: Serial,
) {
  require before.is_in_sync(), after.is_tick_of(before)

  claim after.gain(before, resident, cube, peer) == after.gain_at_edge(before, resident, cube, peer)
  claim after.gain(before, resident, cube, peer) == 0 or before.is_pair(cube, peer)

  if before.edge_to(cube, peer) is some(near) {
    prove after.has_ticked_at(before, near)
    hears_what_was_sent(before, near)
  }
}

proof fn resident_moves_on(before: Network, after: Network, resident: Resident, place: Place) {
  require before.is_in_sync(), after.is_tick_of(before)
  require every a: Serial {
    every b: Serial { after.balances_pair(before, resident, a, b) }
  }

  require before.is_only_at(resident, place)

  claim after.is_only_at(resident, after.next_place(before, resident, place))

  prove every cube: Serial {
    after.passes_on(before, resident, cube, after.source(before, resident, cube, place))
  } by {
    cube_passes_on(before, after, resident, cube, after.source(before, resident, cube, place))
  }

  // The cube that it's offered to, if any, is a real one, and isn't the holder itself.
  holder = after.holder(before, resident, place)
  if holder is some(cube) and after.exit(before, resident, cube) is some(peer) {
    gain_is_at_edge(before, after, resident, cube, peer)
  }
}

// The peer from which the cube has just let the resident in.
spec fn Network.source(
  self,
  before: Network,
  resident: Resident,
  cube: Serial,
  place: Place,
) -> Serial? {
  match place {
    :between(a, b) if a == cube and @gain(before, resident, a, b) > 0 => b
    :between(a, b) if b == cube and @gain(before, resident, b, a) > 0 => a
    else => none
  }
}

// The resident comes only from `source`, leaves only for the exit, and is otherwise where it was.
spec fn Network.passes_on(
  self,
  before: Network,
  resident: Resident,
  cube: Serial,
  source: Serial?,
) -> Bool {
  exit = @exit(before, resident, cube)
  @times_inside(resident, cube)
      == before.times_inside(resident, cube) + Int(source is not none) - Int(exit is not none)
    and every peer: Serial {
      @gain(before, resident, cube, peer) == Int(peer == source) - Int(peer == exit)
    }
}

proof fn pair_balances(before: Network, after: Network, a: Serial, b: Serial) {
  require before.is_in_sync(),
    after.is_in_sync(),
    after.is_tick_of(before),
    before.has_sound_handshakes()

  claim handover.is_sound(after.end(a, b), after.end(b, a))
  claim every resident: Resident { after.balances_pair(before, resident, a, b) }

  // Each end hears and sends as a bare handshake would.
  end_hears(before, after, a, b)
  end_hears(before, after, b, a)
  end_sends(before, after, a, b)
  end_sends(before, after, b, a)  // The step below needs both ends to hear and to send.
  handover.tick_is_sound(
    before.end(a, b),
    before.end(b, a),
    after.end(a, b),
    after.end(b, a),
    before.signal_heard(a, b),
    before.signal_heard(b, a),
  )
}

proof fn tick_counts_everyone(before: Network, after: Network) {
  require before.is_in_sync(),
    after.is_in_sync(),
    after.is_tick_of(before),
    before.counts_everyone()

  claim after.counts_everyone()

  prove every a: Serial {
    every b: Serial {
      handover.is_sound(after.end(a, b), after.end(b, a))
        and every resident: Resident { after.balances_pair(before, resident, a, b) }
    }
  } by {
    pair_balances(before, after, a, b)
  }

  prove every resident: Resident { after.is_counted(resident) } by {
    prove every place: Place {
      if before.is_only_at(resident, place) { after.is_counted(resident) }
    } by {
      resident_moves_on(before, after, resident, place)
    }
  }
}

proof fn move_counts_everyone(before: Network, after: Network) {
  require before.is_in_sync(), after.is_move_of(before), before.counts_everyone()

  claim after.counts_everyone()

  prove every a: Serial {
    every b: Serial {
      handover.is_sound(after.end(a, b), after.end(b, a)) and every resident: Resident {
        after.times_between(resident, a, b) == before.times_between(resident, a, b)
      }
    }
  } by {
    end_survives_move(before, after, a, b)
    end_survives_move(before, after, b, a)
  }

  prove every resident: Resident { after.is_counted(resident) } by {
    is_born = resident.home >= before.cubes.size and after.everyone.get(resident.home) == resident

    prove every place: Place {
      if before.is_only_at(resident, place) {
        after.is_only_at(resident, if is_born { :inside(resident.home) } else { place })
      }
    }
  }
}

// The resident with its new errand takes the place of the same one with its old errand.
proof fn order_counts_everyone(
  before: Network,
  after: Network,
  cube: Serial,
  resident: Resident,
  destination: Serial?,
) {
  require before.is_in_sync(), before.counts_everyone(), after.stands_as(before)
  require after.is_order_of(before, cube, resident, destination)

  claim after.counts_everyone()

  indoor_change_keeps_sync(before, after)
  prove every a: Serial {
    every b: Serial { after.end(a, b) == before.end(a, b) }
  }

  sent = Resident { ..resident, destination }
  prove before.is_counted(resident) and before.times_inside(resident, cube) > 0
  prove before.is_only_at(resident, :inside(cube))
  prove every other: Resident { after.is_counted(other) } by {
    prove before.is_counted(other)
    prove every place: Place {
      if before.is_only_at(other, place) {
        after.is_only_at(
          other,
          if other == sent { :inside(cube) } else if other == resident { :unborn } else { place },
        )
      }
    }
  }
}

// Everyone is just where it was.
proof fn locking_counts_everyone(before: Network, after: Network) {
  require before.is_in_sync(), before.counts_everyone(), after.is_locking_of(before)

  claim after.counts_everyone()

  indoor_change_keeps_sync(before, after)
  prove every a: Serial {
    every b: Serial { after.end(a, b) == before.end(a, b) }
  }

  prove every resident: Resident { after.is_counted(resident) } by {
    prove every place: Place {
      if before.is_only_at(resident, place) { after.is_only_at(resident, place) }
    }
  }
}
