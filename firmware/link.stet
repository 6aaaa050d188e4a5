// One edge's conversation with the cube that touches it. It lasts as long as the contact does.

part rules/link

import ./election { Ballot, Election }
import ./handshake { Handshake, Signal }
import ./note { Note }
import ./resident { Resident }
import ./serial { Serial }
import ./side { Side }
import ./wire { Message, Receiver, Transmitter }

pub type Link {
  pub peer: Serial? = none,  // The neighbor, once it has said hello.
  pub handshake: Handshake = Handshake.new(),
  pub owes_ballot: Bool = true,
  pub readonly transmitter: Transmitter,
  pub readonly receiver: Receiver = Receiver.new(),
}

pub fn Link.new(serial: Serial) -> Link { Link { transmitter: Transmitter.new(:hello(serial)) } }

pub fn Link.receive(edit self, byte: u8) -> Message? {
  claim result == (old self).message(byte) and @receiver.has_received(old @receiver, byte)

  @receiver.push(byte)
}

// A message is put together just as its turn comes, so there's no queue, and no stale news in one.
pub fn Link.send(edit self, election: Election, edge: Side, next_note: fn() -> Note?) -> u8 {
  claim @keeps_stand(old self) and @receiver == old @receiver
  claim @has_sent(old @transmitter, old @owes_ballot, election.ballot(edge), result)

  if not @transmitter.is_busy() and @next_message(election, edge, next_note) is some(message) {
    @transmitter = Transmitter.new(message)
  }

  @transmitter.next_byte()
}

// Signals go first, since a resident may be out of sight until one arrives. Notes go last, so
// that no number of errands can hold up an election.
fn Link.next_message(
  edit self,
  election: Election,
  edge: Side,
  next_note: fn() -> Note?,
) -> Message? {
  if @peer is none { return none }
  if @handshake.next_signal() is some(signal) { return :signal(signal) }
  if not @owes_ballot { return :note(try next_note()) }
  @owes_ballot = false
  :ballot(election.ballot(edge))
}

// Whether no ballot is still to be sent or heard.
pub fn Link.is_quiet(self) -> Bool {
  not (@owes_ballot or @transmitter.is_sending_ballot() or @receiver.is_receiving_ballot())
}
