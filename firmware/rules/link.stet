// The terms for what a tick does to a link. `byte` is what arrived, or none if the contact broke.

part of link

// The message that ends with this byte, if any.
pub spec fn Link.message(self, byte: u8?) -> Message? { @receiver.completed_by(try byte) }

pub spec fn Link.accepts(self, byte: u8?) -> Bool {
  if byte is some(arrived) { @receiver.accepts(arrived) }
}

pub spec fn Link.signal(self, byte: u8?) -> Signal? {
  opaque

  if @message(byte) is some(:signal(signal)) { signal } else { none }
}

pub spec fn Link.ballot(self, byte: u8?) -> Ballot? {
  if @message(byte) is some(:ballot(ballot)) { ballot } else { none }
}

pub spec fn Link.next_peer(self, byte: u8?) -> Serial? {
  if byte is none { none } else if @message(byte) is some(:hello(peer)) { peer } else { @peer }
}

// What becomes of the handshake with this link's peer.
pub spec fn Link.handshake_after(self, byte: u8?, has_room: Bool) -> Handshake {
  if byte is none { @handshake.interrupted() } else { @handshake.told(@signal(byte), has_room) }
}

// How many times the resident comes in through this link in a tick, less the times that it leaves.
pub spec fn Link.gain(self, before: Link, byte: u8?, resident: Resident) -> Int {
  opaque

  if before.peer is none or byte is none { return 0 }
  @handshake.gain(before.handshake, before.signal(byte), resident)
}

// A link that has only just met its peer, or has none, can't make an offer yet.
pub spec fn Link.has_heard(self, before: Link, byte: u8?) -> Bool {
  @peer == before.next_peer(byte)
    and if before.peer is none or byte is none {
      @handshake.giving is not :ready
    } else {
      @handshake == before.handshake_after(byte, @handshake.answer is :took)
    }
}

pub spec fn Link.may_have_offered(self, before: Link) -> Bool {
  self == before
    or (self == before.with_party(before.peer, @handshake)
      and before.handshake.giving is :ready
      and @handshake.follows(before.handshake, none))
}

// Sending a signal doesn't change how the handshake stands.
pub spec fn Link.keeps_stand(self, before: Link) -> Bool {
  @peer == before.peer
    and @handshake.stands_as(before.handshake)
    and (@peer is not none or @handshake == before.handshake)
}

// The same, except perhaps for a ballot that's owed.
pub spec fn Link.is_like(self, other: Link) -> Bool {
  self == Link { ..other, owes_ballot: @owes_ballot }
}

pub spec fn Link.with_party(self, peer: Serial?, handshake: Handshake) -> Link {
  Link { ..self, peer, handshake }
}

// The link has sent `byte`, given its transmitter and whether it owed a ballot.
pub spec fn Link.has_sent(
  self,
  transmitter: Transmitter,
  owed: Bool,
  ballot: Ballot,
  byte: u8,
) -> Bool {
  @transmitter.has_sent(transmitter, byte)
    and if transmitter.is_busy() {
      @owes_ballot == owed
    } else {
      @may_begin(@transmitter.started(byte), owed, ballot)
    }
}

// A message is up to date when it's begun, and the neighbor has said hello by then.
pub spec fn Link.may_begin(self, message: Message?, owed: Bool, ballot: Ballot) -> Bool {
  match message {
    none => @owes_ballot == owed
    some(:hello(_)) => false
    some(:note(_)) => @peer is not none and @owes_ballot == owed
    some(:ballot(sent)) => @peer is not none and sent == ballot and owed and not @owes_ballot
    some(:signal(sent)) => @peer is not none
      and sent == Signal { offer: @handshake.offered(), answer: @handshake.answer }
      and @owes_ballot == owed
  }
}

// The link has taken in the byte, or begun afresh if there was none.
pub spec fn Link.has_received(self, before: Link, byte: u8?) -> Bool {
  @peer == before.next_peer(byte) and match byte {
    none => @receiver == Receiver.new()
    some(arrived) => @receiver.has_received(before.receiver, arrived)
  }
}

pub spec fn Link.transmitter_after(self, byte: u8?, serial: Serial) -> Transmitter {
  if byte is none { Transmitter.new(:hello(serial)) } else { @transmitter }
}
