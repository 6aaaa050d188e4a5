// A cube that has its parent's rank has its true place beside that parent, and such parents lead
// back to the leader. News of a better rank is always owed, on its way or already heard.

part of network

pub spec fn Network.election(self, cube: Serial) -> Election {
  require cube < @cubes.size

  @cubes[cube].election
}

// A number for each cube, which shows that parents of equal rank can't go round in a ring.
pub spec data Depths { by_cube: List<Int> }

spec fn Depths.of(self, cube: Serial) -> Int { max(@by_cube.get(cube) else 0, 0) }

pub spec fn Network.votes_truly(self) -> Bool {
  opaque

  any depths: Depths { @votes_by(depths) }
}

spec fn Network.votes_by(self, depths: Depths) -> Bool {
  opaque

  (every cube: Serial { @knows_its_parent(cube) })
    and every near: Contact { @votes_at(near, depths) }
}

spec fn Network.knows_its_parent(self, cube: Serial) -> Bool {
  cube >= @cubes.size or match @election(cube).parent {
    none => @election(cube).leads(cube)
    some(edge) => @link(Contact { cube, edge }).peer is not none
  }
}

spec fn Network.votes_at(self, near: Contact, depths: Depths) -> Bool {
  opaque

  if @wiring.byte_at(near) is none { return true }
  far = @wiring.far_end(near) else return false
  hearer = @election(near.cube)
  teller = @election(far.cube)
  news = teller.ballot(far.edge)
  is_told =
    @link(far).owes_ballot or @in_flight(near) == :ballot(news) or hearer.rank() >= teller.rank()
  is_beside_parent = hearer.follows(news, near.edge) and depths.of(far.cube) < depths.of(near.cube)
  is_told
    and (if @in_flight(near) is some(:ballot(sent)) { sent == news or sent.rank() < teller.rank() })
    and (hearer.parent != near.edge or is_beside_parent or hearer.rank() < teller.rank())
}

// A cube that takes a new parent is one deeper than that parent was.
spec fn Network.next_depth(self, before: Network, depths: Depths, cube: Serial) -> Int {
  if cube < @cubes.size
      and cube < before.cubes.size
      and @election(cube) != before.election(cube)
      and @election(cube).parent is some(edge)
      and before.wiring.far_end(Contact { cube, edge }) is some(parent) {
    depths.of(parent.cube) + 1
  } else {
    depths.of(cube)
  }
}

// What a tick does to the election of a cube, as one of its edges sees it.
proof fn edge_votes(before: Network, after: Network, near: Contact) {
  require after.is_tick_of(before), before.has(near), after.has(near)

  spec was = before.election(near.cube)
  spec now = after.election(near.cube)

  claim if before.wiring.byte_at(near) is not none { now == was or now.rank() > was.rank() }
  claim if before.heard(near) is some(:ballot(ballot)) { ballot.rank() <= now.rank() }
  claim if now.parent == near.edge {
    before.wiring.byte_at(near) is not none
      and (now == was
        or (before.heard(near) is some(:ballot(ballot)) and now.follows(ballot, near.edge)))
  }

  prove after.cubes[near.cube].keeps_election(
    before.cubes[near.cube],
    before.wiring.arrived[near.cube],
  )
}

proof fn tick_votes_at(
  before: Network,
  after: Network,
  near: Contact,
  depths: Depths,
  next: Depths,
) {
  require before.is_in_sync(), after.is_tick_of(before), before.votes_by(depths)
  require every cube: Serial {
    cube >= after.cubes.size or next.of(cube) == after.next_depth(before, depths, cube)
  }

  claim after.votes_at(near, next)

  if before.wiring.far_end(near) is some(far) {
    prove before.votes_at(near, depths) and before.is_in_sync_at(near) and before.is_in_sync_at(far)
    tick_carries(before, after, far, near)
    hears_what_was_sent(before, near)
    edge_votes(before, after, near)
    edge_votes(before, after, far)
  }
}

proof fn tick_keeps_parent(before: Network, after: Network, cube: Serial) {
  require before.is_in_sync(), after.is_tick_of(before), before.knows_its_parent(cube)

  claim after.knows_its_parent(cube)

  if cube < after.cubes.size {
    prove after.cubes[cube].keeps_election(before.cubes[cube], before.wiring.arrived[cube])
    if after.election(cube).parent is some(edge) {
      prove after.has_ticked_at(before, Contact { cube, edge })
      hears_what_was_sent(before, Contact { cube, edge })
    }
  }
}

proof fn tick_votes_by(before: Network, after: Network, depths: Depths) {
  require before.is_in_sync(), after.is_tick_of(before), before.votes_by(depths)

  claim after.votes_truly()

  next = Depths {
    by_cube: range_list(0, max_cubes).map(cube => after.next_depth(before, depths, Serial(cube))),
  }

  prove every cube: Serial { after.knows_its_parent(cube) } by {
    tick_keeps_parent(before, after, cube)
  }

  prove every near: Contact { after.votes_at(near, next) } by {
    tick_votes_at(before, after, near, depths, next)
  }
}

proof fn tick_votes_truly(before: Network, after: Network) {
  require before.is_in_sync(), after.is_tick_of(before), before.votes_truly()

  claim after.votes_truly()

  prove every depths: Depths {
    if before.votes_by(depths) { after.votes_truly() }
  } by {
    tick_votes_by(before, after, depths)
  }
}

proof fn move_votes_truly(before: Network, after: Network) {
  require before.is_in_sync(), after.is_move_of(before), before.votes_truly()

  claim after.votes_truly()
}

proof fn indoor_change_votes_truly(before: Network, after: Network) {
  require before.is_in_sync(), after.stands_as(before), before.votes_truly()

  claim after.votes_truly()

  indoor_change_keeps_sync(before, after)
}
