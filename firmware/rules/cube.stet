// The terms in which a cube's claims are stated. Edges are given by their place in `Side.all`, and
// `heard` is what arrived at each of them for one step.

part of cube

pub spec fn Cube.edge_to(self, peer: Serial) -> Int? {
  @links.find_where(link => link.peer == peer)
}

// The cube's half of its handshake with another, whether that's at an edge or in the ledger.
pub spec fn Cube.handshake_with(self, peer: Serial) -> Handshake {
  if @edge_to(peer) is some(at) { @links[at].handshake } else { @ledger.handshake_with(peer) }
}

// The cube has at most one handshake with each peer, and none with a neighbor that hasn't said
// hello.
pub spec fn Cube.is_tidy(self) -> Bool {
  (every peer: Serial { @ledger.times_listed(peer) <= 1 }) and every at in 0..4 {
    match @links[at].peer {
      none => @links[at].handshake == Handshake.new()
      some(peer) => @ledger.times_listed(peer) == 0
        and every other in 0..4 { other == at or @links[other].peer != peer }
    }
  }
}

pub spec fn Cube.is_new(self, resident: Resident) -> Bool {
  @election.leads(@serial)
    and @ledger == Ledger.new()
    and resident.home == @serial
    and (every link in @links { link == Link.new(@serial) })
    and every other: Resident { @room.times_inside(other) == Int(other == resident) }
}

// The same in all that its neighbors could tell: its election, its contacts and its handshakes.
pub spec fn Cube.stands_as(self, other: Cube) -> Bool {
  @serial == other.serial
    and @election == other.election
    and @links == other.links
    and @ledger == other.ledger
}

// Nobody who had arrived in this cube has left it.
pub spec fn Cube.keeps_arrivals(self, before: Cube) -> Bool {
  every resident: Resident {
    if resident.destination == before.serial {
      @room.times_inside(resident) >= before.room.times_inside(resident)
    }
  }
}

// The lock is as it was, and if it's locked, so is who's inside.
pub spec fn Cube.keeps_lock(self, before: Cube) -> Bool {
  @is_locked == before.is_locked and (not @is_locked or @room.has_same_homes(before.room))
}

// So a lock that's on for no tick leaves no trace, on a traveler's route or on anything else.
pub spec fn Cube.differs_only_in_lock(self, before: Cube) -> Bool {
  self == Cube { ..before, is_locked: @is_locked }
}

pub spec fn Cube.accepts(self, heard: [u8?; 4]) -> Bool {
  every at in 0..4 { @links[at].accepts(heard[at]) }
}

// A hello comes first and only once, and not from a cube that's still known at another edge.
pub spec fn Cube.expects(self, message: Message?, at: Int) -> Bool {
  require 0 <= at < 4

  match message {
    none => true
    some(:hello(peer)) => @links[at].peer is none and @edge_to(peer) is none
    else => @links[at].peer is not none
  }
}

// The cube is tidy and expects all that it hears, and no two edges hear from the same cube.
pub spec fn Cube.is_ready_for(self, heard: [u8?; 4]) -> Bool {
  @is_tidy() and every at in 0..4 {
    peer = @links[at].next_peer(heard[at])
    @expects(@links[at].message(heard[at]), at) and every other in 0..at {
      peer is none or peer != @links[other].next_peer(heard[other])
    }
  }
}

// Each handshake is changed only by its own peer's signal or by a break, wherever it's kept.
pub spec fn Cube.keeps_handshakes(self, before: Cube, heard: [u8?; 4]) -> Bool {
  every peer: Serial {
    was = before.handshake_with(peer)
    match before.edge_to(peer) {
      none => @handshake_with(peer).stands_as(was)
      some(at) if heard[at] is none => @handshake_with(peer) == was.interrupted()
      some(at) => @handshake_with(peer).follows(was, before.links[at].signal(heard[at]))
    }
  }
}

pub spec fn Cube.total_gain(
  self,
  before: Cube,
  heard: [u8?; 4],
  resident: Resident,
  edges: Int,
) -> Int {
  require 0 <= edges <= 4

  range_list(0, edges).sum(at => @links[at].gain(before.links[at], heard[at], resident))
}

// The room gains and loses just those whom the handshakes at its first few edges let in and offer.
pub spec fn Cube.keeps_residents(self, before: Cube, heard: [u8?; 4], edges: Int) -> Bool {
  require 0 <= edges <= 4

  every resident: Resident {
    @room.times_inside(resident)
      == before.room.times_inside(resident) + @total_gain(before, heard, resident, edges)
  }
}

// All that a step does to a cube that was ready for what it heard, apart from what it sends.
pub spec fn Cube.keeps_rules(self, before: Cube, heard: [u8?; 4]) -> Bool {
  @serial == before.serial
    and @is_tidy()
    and @keeps_election(before, heard)
    and @keeps_handshakes(before, heard)
    and @keeps_residents(before, heard, 4)
    and @keeps_arrivals(before)
    and @keeps_lock(before)
}

pub spec fn Cube.has_stepped(self, before: Cube, heard: [u8?; 4], sent: [u8; 4]) -> Bool {
  opaque

  @keeps_rules(before, heard)
    and (every at in 0..4 { @links[at].has_received(before.links[at], heard[at]) })
    and every edge: Side { @has_sent(before, heard[Int(edge)], edge, sent[Int(edge)]) }
}

// A link owes a ballot if it's new, or the election has changed.
pub spec fn Cube.has_sent(self, before: Cube, heard: u8?, edge: Side, sent: u8) -> Bool {
  was = before.links[Int(edge)]
  owed = was.owes_ballot or heard is none or @election != before.election
  @links[Int(edge)].has_sent(
    was.transmitter_after(heard, @serial),
    owed,
    @election.ballot(edge),
    sent,
  )
}

// How the links stand once the first few edges have been listened to.
spec fn Cube.has_received(self, before: Cube, heard: [u8?; 4], edges: Int) -> Bool {
  every at in 0..4 {
    was = before.links[at]
    link = @links[at]
    link.owes_ballot
        == (was.owes_ballot or (at < edges and heard[at] is none) or @election != before.election)
      and if at < edges {
        link.has_received(was, heard[at])
          and link.transmitter == was.transmitter_after(heard[at], @serial)
      } else {
        link.is_like(was)
      }
  }
}

// A cube that hears nothing leads itself. Any other has weighed what it heard.
pub spec fn Cube.keeps_election(self, before: Cube, heard: [u8?; 4]) -> Bool {
  if heard.all(byte => byte is none) {
    @election.leads(@serial) and @election.address.up == before.election.address.up
  } else {
    @has_voted(before, heard, 4)
  }
}

// After the first few edges, the cube is no worse than any ballot that they brought. It has only
// changed for the better, by following one of those, or by standing when it lost its parent.
pub spec fn Cube.has_voted(self, before: Cube, heard: [u8?; 4], edges: Int) -> Bool {
  require 0 <= edges <= 4

  was = before.election
  is_orphaned = was.parent is some(edge) and Int(edge) < edges and heard[Int(edge)] is none
  (every at in 0..edges {
    if before.links[at].ballot(heard[at]) is some(ballot) { ballot.rank() <= @election.rank() }
  })
    and if @election == was {
      not is_orphaned
    } else {
      @election.rank() > was.rank() and match @election.parent {
        none => is_orphaned and @election.leads(@serial)
        some(edge) => Int(edge) < edges
          and before.links[Int(edge)].ballot(heard[Int(edge)]) is some(ballot)
          and @election.follows(ballot, edge)
      }
    }
}

// What listening at one edge does to the election.
spec fn Cube.has_voted_at(self, before: Cube, edge: Side, byte: u8?) -> Bool {
  was = before.election
  if byte is none and was.parent == edge {
    @election.leads(@serial)
      and @election.rank() > was.rank()
      and @election.address.up == was.address.up
  } else if before.links[Int(edge)].ballot(byte) is some(ballot) and ballot.rank() > was.rank() {
    @election.follows(ballot, edge)
  } else {
    @election == was
  }
}

// These two say what listening at one edge does to the handshakes, and to the room.
spec fn Cube.has_told_peer(self, before: Cube, edge: Side, byte: u8?) -> Bool {
  was = before.links[Int(edge)]
  @changes_only(
    before,
    was.peer,
    was.handshake_after(byte, @links[Int(edge)].handshake.answer is :took),
  )
}

spec fn Cube.has_let_in(self, before: Cube, edge: Side, byte: u8?) -> Bool {
  every resident: Resident {
    @room.times_inside(resident)
      == before.room.times_inside(resident)
        + @links[Int(edge)].gain(before.links[Int(edge)], byte, resident)
  }
}

// How things stand once the first few edges have been listened to.
spec fn Cube.has_listened(self, before: Cube, heard: [u8?; 4], edges: Int) -> Bool {
  require 0 <= edges <= 4

  @is_tidy()
    and @keeps_residents(before, heard, edges)
    and (every at in 0..edges { @links[at].has_heard(before.links[at], heard[at]) })
    and every peer: Serial {
      @handshake_with(peer)
        == if before.edge_to(peer) is some(at) and at < edges {
          before.links[at].handshake_after(heard[at], @links[at].handshake.answer is :took)
        } else {
          before.handshake_with(peer)
        }
    }
}

// The handshake with `peer` is now `handshake`, and all the others are as they were.
spec fn Cube.changes_only(self, before: Cube, peer: Serial?, handshake: Handshake) -> Bool {
  @is_tidy() and every other: Serial {
    @handshake_with(other) == if other == peer { handshake } else { before.handshake_with(other) }
  }
}

spec fn Cube.keeps_other_links(self, before: Cube, edge: Side) -> Bool {
  every at in 0..4 {
    was = before.links[at]
    at == Int(edge)
      or (@links[at].is_like(was)
        and @links[at].owes_ballot == (was.owes_ballot or @election != before.election))
  }
}

spec fn times_offered(links: [Link; 4], resident: Resident) -> Int {
  links.count(link => link.handshake.offered() == resident)
}

// The offers that are made after listening are what's left of each link's gain.
proof fn offers_add_up(before: Cube, listened: Cube, moved: Cube, after: Cube, heard: [u8?; 4]) {
  require listened.has_listened(before, heard, 4)
  require every at in 0..4 { moved.links[at].may_have_offered(listened.links[at]) }
  require every at in 0..4 { after.links[at].keeps_stand(moved.links[at]) }
  require every resident: Resident {
    after.room.times_inside(resident) + times_offered(moved.links, resident)
      == listened.room.times_inside(resident) + times_offered(listened.links, resident)
  }

  claim after.keeps_residents(before, heard, 4)

  prove every resident: Resident {
    every at in 0..4 {
      after.links[at].gain(before.links[at], heard[at], resident)
          + Int(moved.links[at].handshake.offered() == resident)
        == listened.links[at].gain(before.links[at], heard[at], resident)
          + Int(listened.links[at].handshake.offered() == resident)
    }
  } by {
    // Each link is taken alone, which is far quicker to prove.
    offer_adds_up(
      before.links[at],
      listened.links[at],
      moved.links[at],
      after.links[at],
      heard[at],
      resident,
    )
  }

  // Added up over the four edges, that makes the offers cancel out.
  prove every resident: Resident {
    after.total_gain(before, heard, resident, 4) + times_offered(moved.links, resident)
      == listened.total_gain(before, heard, resident, 4) + times_offered(listened.links, resident)
  }
}

proof fn offer_adds_up(
  before: Link,
  listened: Link,
  moved: Link,
  after: Link,
  byte: u8?,
  resident: Resident,
) {
  require listened.has_heard(before, byte),
    moved.may_have_offered(listened),
    after.keeps_stand(moved)

  claim after.gain(before, byte, resident) + Int(moved.handshake.offered() == resident)
    == listened.gain(before, byte, resident) + Int(listened.handshake.offered() == resident)
}

proof fn one_more_edge(before: Cube, earlier: Cube, after: Cube, heard: [u8?; 4], edge: Side) {
  require before.is_tidy(), earlier.has_listened(before, heard, Int(edge))
  require earlier.links[Int(edge)].is_like(before.links[Int(edge)])
  require after.keeps_other_links(earlier, edge)
  require after.links[Int(edge)].has_heard(earlier.links[Int(edge)], heard[Int(edge)])
  require after.has_told_peer(earlier, edge, heard[Int(edge)])
  require after.has_let_in(earlier, edge, heard[Int(edge)])

  claim after.has_listened(before, heard, Int(edge) + 1)

  prove every resident: Resident {
    every at in 0..Int(edge) {
      after.links[at].gain(before.links[at], heard[at], resident)
        == earlier.links[at].gain(before.links[at], heard[at], resident)
    }
  }

  prove every resident: Resident {
    after.links[Int(edge)].gain(before.links[Int(edge)], heard[Int(edge)], resident)
      == after.links[Int(edge)].gain(earlier.links[Int(edge)], heard[Int(edge)], resident)
  }

  prove after.keeps_residents(before, heard, Int(edge) + 1)
}

proof fn offers_follow_signals(
  before: Cube,
  listened: Cube,
  moved: Cube,
  after: Cube,
  heard: [u8?; 4],
) {
  require before.is_ready_for(heard),
    listened.has_listened(before, heard, 4),
    after.ledger == listened.ledger
  require every at in 0..4 { moved.links[at].may_have_offered(listened.links[at]) }
  require every at in 0..4 { after.links[at].keeps_stand(moved.links[at]) }

  claim after.is_tidy() and after.keeps_handshakes(before, heard)

  prove every peer: Serial { after.edge_to(peer) == listened.edge_to(peer) }
  prove every peer: Serial {
    after.handshake_with(peer).follows(listened.handshake_with(peer), none)
  }
}

// The cube after a step, and the bytes that it sent. Only claims call this.
pub fn Cube.stepped(self, heard: [u8?; 4]) -> (Cube, [u8; 4]) {
  var next = self
  sent = next.step(heard)
  (next, sent)
}
