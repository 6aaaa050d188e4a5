// A group in which no ballot is left to send or hear agrees, and stays as it is.

part of network

// The cube has no ballot to send or hear, and knows just the cubes that touch it.
pub spec fn Network.is_calm(self, cube: Serial) -> Bool {
  opaque

  cube < @cubes.size and every edge: Side { @is_calm_at(Contact { cube, edge }) }
}

pub spec fn Network.is_calm_at(self, near: Contact) -> Bool {
  require @has(near)

  link = @link(near)
  match @wiring.far_end(near) {
    none => link.peer is none
    some(far) => link.peer == far.cube and link.is_quiet() and @wiring.byte_at(near) is not none
  }
}

pub spec fn Network.is_settled(self, members: [Serial]) -> Bool {
  @wiring.is_group(members) and every member in members { @is_calm(member) }
}

// Two cubes name the same leader and the same way up, and the first is where its address says,
// counting from the second. A lifted cube has no cell, and can only be its own leader.
pub spec fn Network.is_placed(self, cube: Serial, leader: Serial) -> Bool {
  require cube < @cubes.size, leader < @cubes.size

  address = @election(cube).address
  up = @up(leader)
  right = up.turned(1)
  address.leader == leader
    and @up(cube) == up
    and if @wiring.poses[cube].cell is some(cell) {
      @wiring.poses[leader].cell is some(origin)
        and cell.x == origin.x + Int(address.x) * right.dx + Int(address.y) * up.dx
        and cell.y == origin.y + Int(address.x) * right.dy + Int(address.y) * up.dy
    } else {
      cube == leader and address.x == 0 and address.y == 0
    }
}

// The way on the board that the cube takes for up.
pub spec fn Network.up(self, cube: Serial) -> Side {
  require cube < @cubes.size

  @election(cube).address.up.turned(Int(@wiring.poses[cube].top))
}

proof fn calm_contact_has_no_ballot(network: Network, far: Contact, near: Contact) {
  require network.is_in_sync(), network.wiring.far_end(near) == far
  require network.is_calm(near.cube), network.is_calm(far.cube)

  claim network.in_flight(near) is not some(:ballot(_)) and not network.link(far).owes_ballot

  prove network.is_calm_at(near) and network.is_calm_at(far) and network.is_in_sync_at(near)
}

proof fn calm_neighbors_tie(network: Network, depths: Depths, far: Contact, near: Contact) {
  require network.is_in_sync(), network.votes_by(depths), network.wiring.far_end(near) == far
  require network.is_calm(near.cube), network.is_calm(far.cube)

  claim network.election(near.cube).rank() == network.election(far.cube).rank()

  // Neither has any news left for the other, so each is at least as good as the other.
  calm_contact_has_no_ballot(network, far, near)
  calm_contact_has_no_ballot(network, near, far)
}

proof fn members_tie(network: Network, depths: Depths, members: [Serial], at: Int) {
  require network.is_in_sync(),
    network.votes_by(depths),
    network.is_settled(members),
    0 <= at < members.size
  decreases at

  claim network.election(members[at]).rank() == network.election(members[0]).rank()

  if at > 0 {
    prove every near: Contact {
      if members[..at].has(near.cube) and network.wiring.far_end(near)?.cube == members[at] {
        network.election(members[at]).rank() == network.election(members[0]).rank()
      }
    } by {
      members_tie(network, depths, members, members[..at].find(near.cube) else never)
      calm_neighbors_tie(network, depths, network.wiring.far_end(near) else never, near)
    }
  }
}

// How many cubes are less deep than this one. An address is no farther than that from its leader,
// and so never wraps.
spec fn Depths.count_above(self, cube: Serial) -> Int {
  opaque

  range_list(0, max_cubes).count(other => @of(Serial(other)) < @of(cube))
}

proof fn deeper_has_more_above(depths: Depths, parent: Serial, cube: Serial) {
  require depths.of(parent) < depths.of(cube)

  claim 0 <= depths.count_above(parent) < depths.count_above(cube) < max_cubes

  counts_grow(depths, parent, cube, max_cubes)
}

proof fn counts_grow(depths: Depths, parent: Serial, cube: Serial, size: Int) {
  require depths.of(parent) < depths.of(cube), 0 <= size <= max_cubes
  decreases size

  spec above_parent =
    range_list(0, size).count(other => depths.of(Serial(other)) < depths.of(parent))
  spec above_cube = range_list(0, size).count(other => depths.of(Serial(other)) < depths.of(cube))

  claim above_parent + Int(parent < size) <= above_cube <= size - Int(cube < size)

  if size > 0 { counts_grow(depths, parent, cube, size - 1) }
}

proof fn member_is_placed(network: Network, depths: Depths, members: [Serial], cube: Serial) {
  require network.is_in_sync(), network.votes_by(depths), network.wiring.matches_poses()
  require network.is_settled(members), members.has(cube)
  decreases depths.of(cube)

  spec address = network.election(cube).address

  claim members.has(address.leader) and network.is_placed(cube, address.leader)
  claim max(Int(address.x).abs(), Int(address.y).abs()) <= depths.count_above(cube)

  prove network.is_calm(cube) and network.knows_its_parent(cube)
  if network.election(cube).parent is some(edge) {
    near = Contact { cube, edge }
    prove network.is_calm_at(near) and network.votes_at(near, depths)
    far = network.wiring.far_end(near) else never
    calm_neighbors_tie(network, depths, far, near)
    deeper_has_more_above(depths, far.cube, cube)
    member_is_placed(network, depths, members, far.cube)
    child_is_placed(network, far, near)
  }
}

proof fn child_is_placed(network: Network, far: Contact, near: Contact) {
  require network.has(far), network.has(near), wiring.touch(network.wiring.poses, near, far)

  spec parent = network.election(far.cube)
  spec child = network.election(near.cube)

  require parent.address.leader < network.cubes.size,
    network.is_placed(far.cube, parent.address.leader)
  require child.follows(parent.ballot(far.edge), near.edge)
  require max(Int(parent.address.x).abs(), Int(parent.address.y).abs()) < 32_767

  claim network.is_placed(near.cube, parent.address.leader)
  claim (Int(child.address.x) - parent.address.x).abs() <= 1
    and (Int(child.address.y) - parent.address.y).abs() <= 1

  prove network.up(near.cube) == network.up(far.cube)
}

pub proof fn settled_group_agrees(network: Network, members: [Serial], cube: Serial) {
  require network.is_sound(),
    network.wiring.matches_poses(),
    network.is_settled(members),
    members.has(cube)

  spec leader = network.election(members[0]).address.leader

  claim members.has(leader) and network.is_placed(cube, leader)

  prove every depths: Depths {
    if network.votes_by(depths) { members.has(leader) and network.is_placed(cube, leader) }
  } by {
    members_tie(network, depths, members, members.find(cube) else never)
    member_is_placed(network, depths, members, cube)
  }
}

// Nothing is left that could change a calm cube's mind, if its neighbors are calm too.
proof fn member_keeps_its_vote(before: Network, after: Network, members: [Serial], cube: Serial) {
  require before.is_sound(), after.is_tick_of(before), before.is_settled(members), members.has(cube)

  spec is_alone = before.wiring.arrived[cube].all(byte => byte is none)

  claim after.election(cube).address == before.election(cube).address
  claim is_alone or after.election(cube) == before.election(cube)

  prove before.is_calm(cube) and before.knows_its_parent(cube)
  prove after.cubes[cube].keeps_election(before.cubes[cube], before.wiring.arrived[cube])
  if before.election(cube).parent is some(edge) { prove before.is_calm_at(Contact { cube, edge }) }
  if after.election(cube).parent is some(edge) {
    near = Contact { cube, edge }
    hears_what_was_sent(before, near)
    if before.wiring.far_end(near) is some(far) { calm_contact_has_no_ballot(before, far, near) }
  }
}

proof fn no_ballot_begins(
  before: Network,
  after: Network,
  members: [Serial],
  far: Contact,
  near: Contact,
) {
  require before.is_sound(), after.is_tick_of(before), before.is_settled(members)
  require before.wiring.far_end(near) == far, members.has(near.cube)

  claim not after.link(far).owes_ballot
  claim not after.link(far).transmitter.is_sending_ballot()
  claim not after.link(near).receiver.is_receiving_ballot()

  prove members.has(far.cube) and before.is_calm(near.cube) and before.is_calm(far.cube)
  prove before.is_calm_at(near) and before.is_calm_at(far)

  calm_contact_has_no_ballot(before, far, near)
  member_keeps_its_vote(before, after, members, far.cube)
  tick_carries(before, after, far, near)
  wire.delivers(
    after.link(far).transmitter,
    after.wiring.byte_at(near) else never,
    after.link(near).receiver,
  )
}

pub proof fn member_stays_calm(before: Network, after: Network, members: [Serial], cube: Serial) {
  require before.is_sound(), after.is_tick_of(before), before.is_settled(members), members.has(cube)

  claim after.is_calm(cube) and after.election(cube).address == before.election(cube).address

  member_keeps_its_vote(before, after, members, cube)
  prove every edge: Side { after.is_calm_at(Contact { cube, edge }) } by {
    near = Contact { cube, edge }
    hears_what_was_sent(before, near)
    if before.wiring.far_end(near) is some(far) {
      no_ballot_begins(before, after, members, far, near)
      no_ballot_begins(before, after, members, near, far)
    }
  }
}
