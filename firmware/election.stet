// How cubes choose a leader and work out where they are.
//
// A cube follows the best ballot that it has heard: the highest term, and then the lowest serial.
// It takes its position from the neighbor that brought the ballot, which is its parent. If it loses
// its parent, its position may be wrong and its leader gone, so it stands for leader in a new term.
// That outranks all that was learned through it. So the best ballot in a group always leads back to
// its leader over unbroken contacts, and no timeout or hop limit is needed.

import ./serial { Serial, max_cubes }
import ./side { Side }

// What a cube believes about its place in its group.
pub data Address {
  leader: Serial,
  x: i16,    // Rooms to the right of the leader.
  y: i16,    // Floors above the leader.
  up: Side,  // The cube's own side that faces the top of the block.
}

// What a cube tells a neighbor: its own position, and which way the neighbor lies from there.
pub data Ballot { term: u32, leader: Serial, x: i16, y: i16, heading: Side }

pub type Election {
  pub readonly term: u32,
  pub readonly address: Address,
  pub readonly parent: Side?,
}

pub fn Election.new(serial: Serial) -> Election {
  Election { term: 0, address: Address { leader: serial, x: 0, y: 0, up: :top }, parent: none }
}

pub fn Election.ballot(self, edge: Side) -> Ballot {
  Address { leader, x, y, up } = @address
  Ballot { term: @term, leader, x, y, heading: edge.seen_with(up) }
}

// Follows a ballot that came in through `edge` if it's better than ours, and says whether it was.
pub fn Election.consider(edit self, ballot: Ballot, edge: Side) -> Bool {
  claim result == (ballot.rank() > (old self).rank())
  claim if result { @follows(ballot, edge) and @rank() == ballot.rank() } else { self == old self }

  if not @is_outranked_by(ballot) { return false }

  // A true offset always fits. An outdated ballot can be passed on without end, by moving cubes
  // from behind it to in front of it, so the sums wrap until a newer ballot replaces them.
  @address = Address {
    leader: ballot.leader,
    x: ballot.x +% ballot.heading.dx,
    y: ballot.y +% ballot.heading.dy,
    up: edge.seen_with(ballot.heading.opposite()),
  }

  @term = ballot.term
  @parent = edge
  true
}

pub fn Election.is_outranked_by(self, ballot: Ballot) -> Bool {
  ballot.term > @term or (ballot.term == @term and ballot.leader < @address.leader)
}

// Notes that nothing touches `edge`, and says whether that began a new term.
pub fn Election.lose_contact(edit self, edge: Side, serial: Serial) -> Bool {
  claim result == (old @parent == edge)
  claim if result { @leads(serial) and @term == old @term + 1 } else { self == old self }
  claim @address.up == old @address.up
  claim if old @term < u32.max_value() { out_of_terms never called }

  // No ballot that led through the lost parent can win the cube back.
  claim if result {
    every stale: Ballot { stale.term > old @term or not @is_outranked_by(stale) }
  }

  if @parent != edge { return false }
  @stand(serial, @term.checked_add(1) else out_of_terms())
  true
}

// A cube that touches nothing has no followers to outrank, so it can go back to term 0. That way a
// cube that's picked up or turned fits in with its block, and doesn't tip the whole block over.
pub fn Election.stand_alone(edit self, serial: Serial) {
  claim @leads(serial) and @term == 0 and @address.up == old @address.up

  @stand(serial, 0)
}

// A new leader keeps the old idea of up, so that the rooms stay as they were.
fn Election.stand(edit self, serial: Serial, term: u32) {
  self = Election {
    term,
    address: Address { ..@address, leader: serial, x: 0, y: 0 },
    parent: none,
  }
}

// Each new term takes a ballot and a broken contact. At 30 ticks a second, that puts this decades
// of nonstop shaking away, but a few cubes that are run flat out could get here in hours.
pub fn out_of_terms() -> never { panic("a group has held 2^32 elections") }

// Of two ballots or cubes, the better one has the higher rank.
pub spec fn Ballot.rank(self) -> Int { Int(@term) * max_cubes - @leader }
pub spec fn Election.rank(self) -> Int { Int(@term) * max_cubes - @address.leader }

pub spec fn Election.leads(self, serial: Serial) -> Bool {
  @parent is none and @address.leader == serial and @address.x == 0 and @address.y == 0
}

// The ballot came in through `edge`, and puts the cube one step on from its sender.
pub spec fn Election.follows(self, ballot: Ballot, edge: Side) -> Bool {
  @parent == edge
    and @term == ballot.term
    and @address.leader == ballot.leader
    and @address.x == ballot.x +% ballot.heading.dx
    and @address.y == ballot.y +% ballot.heading.dy
    and edge.seen_with(@address.up) == ballot.heading.opposite()
}
