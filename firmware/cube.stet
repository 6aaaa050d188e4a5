// All that runs inside one cube. It knows its serial, and the bytes that arrive at its edges.

import ./election { Address, Election }
import ./link { Link }
import ./serial { Serial }
import ./side { Side }
import ./wire { Message }

pub type Cube { serial: Serial, election: Election, links: [Link; 4] }

pub fn Cube.new(serial: Serial) -> Cube {
  Cube { serial, election: Election.new(serial), links: [Link.new(serial); 4] }
}

// Runs one tick. Takes the byte that arrived at each edge, and returns the byte to send from each,
// both in the order of `Side`. When a contact breaks, both cubes must hear none from it for a tick.
pub fn Cube.step(edit self, heard: [u8?; 4]) -> [u8; 4] {
  claim never allocates
  claim terminates

  for edge in Side.all {
    byte = heard[Int(edge)] else {
      @lose_contact(edge)
      continue
    }

    if @links[Int(edge)].receive(byte) is some(message) { @handle(message, edge) }
  }

  if heard.all(byte => byte is none) { @election.stand_alone(@serial) }

  var sent = [u8(0); 4]
  for edge in Side.all { sent[Int(edge)] = @links[Int(edge)].send(@election, edge) }
  sent
}

fn Cube.lose_contact(edit self, edge: Side) {
  @links[Int(edge)] = Link.new(@serial)
  if @election.lose_contact(edge, @serial) { @announce() }
}

fn Cube.handle(edit self, message: Message, edge: Side) {
  match message {
    :hello(peer) => @links[Int(edge)].peer = peer
    :ballot(ballot) => if @election.consider(ballot, edge) { @announce() }
    :signal(_) => panic("no cube sends a signal yet")
  }
}

fn Cube.announce(edit self) {
  for edit link in @links { link.owes_ballot = true }
}

pub fn Cube.address(self) -> Address { @election.address }

// The cube that has said hello at this edge.
pub fn Cube.neighbor(self, edge: Side) -> Serial? { @links[Int(edge)].peer }

// Whether no ballot is still to be sent or heard at any edge that has a neighbor.
pub fn Cube.is_quiet(self) -> Bool { @links.all(link => link.peer is none or link.is_quiet()) }
