// All that runs inside one cube. It knows its serial, and the bytes that arrive at its edges.

import ./election { Address, Election }
import ./handshake { Handshake, Signal }
import ./ledger { Ledger, max_unfinished }
import ./link { Link }
import ./resident { Look, Resident }
import ./room { Room, max_residents }
import ./scene { Decor, Scene }
import ./screen { Screen }
import ./serial { Serial }
import ./side { Side }
import ./wire { Message }

const ticks_per_step = 2

pub type Cube {
  serial: Serial,
  election: Election,
  links: [Link; 4],
  ledger: Ledger = Ledger.new(),
  room: Room,
  decor: Decor,
  clock: u8 = 0,  // Counts ticks, round and round.
}
  // There's a place in the room for everyone who may be turned back, and a place in the ledger for
  // every handshake that may be cut off.
  claim @room.headcount() + count_offers(@links, @ledger) <= max_residents
  claim count_unfinished(@links, @ledger) <= max_unfinished

pub fn Cube.new(serial: Serial, look: Look, decor: Decor) -> Cube {
  room = Room.new(Resident { home: serial, look })
  Cube { serial, election: Election.new(serial), links: [Link.new(serial); 4], room, decor }
}

// Runs one tick. Takes the byte that arrived at each edge, and returns the byte to send from each,
// both in the order of `Side`. When a contact breaks, both cubes must hear none from it for a tick.
pub fn Cube.step(edit self, heard: [u8?; 4]) -> [u8; 4] {
  claim never allocates
  claim terminates

  // Whatever bytes arrive, neither the room nor the ledger ever runs out of places.
  claim never panics except [election.out_of_terms, wire.garbled]

  for edge in Side.all {
    byte = heard[Int(edge)] else {
      @lose_contact(edge)
      continue
    }

    if @links[Int(edge)].receive(byte) is some(message) { @handle(message, edge) }
  }

  if heard.all(byte => byte is none) { @election.stand_alone(@serial) }

  @clock +%= 1
  if @clock % ticks_per_step == 0 { @move_residents() }

  var sent = [u8(0); 4]
  for edge in Side.all { sent[Int(edge)] = @links[Int(edge)].send(@election, edge) }
  sent
}

fn Cube.lose_contact(edit self, edge: Side) {
  edit link = @links[Int(edge)]
  if link.peer is some(peer) { @ledger.suspend(peer, link.handshake) }
  link = Link.new(@serial)
  if @election.lose_contact(edge, @serial) { @announce() }
}

fn Cube.handle(edit self, message: Message, edge: Side) {
  match message {
    :hello(peer) => {
      @links[Int(edge)].peer = peer
      @links[Int(edge)].handshake = @ledger.resume(peer)
    }
    :ballot(ballot) => if @election.consider(ballot, edge) { @announce() }
    :signal(signal) => @hear_signal(signal, edge)
  }
}

fn Cube.announce(edit self) {
  for edit link in @links { link.owes_ballot = true }
}

fn Cube.hear_signal(edit self, signal: Signal, edge: Side) {
  // A resident who's on offer keeps its place here, in case it's turned back.
  kept_places = count_offers(@links, @ledger)
  has_room = @room.headcount() + kept_places < max_residents and can_remember(@links, @ledger, edge)

  entrants = @links[Int(edge)].handshake.hear(signal, has_room)
  door = edge.seen_with(@address().up)
  if entrants.guest is some(resident) { @room.enter(resident, door) }
  if entrants.turned_back is some(resident) { @room.enter(resident, door) }
}

fn Cube.move_residents(edit self) {
  up = @address().up
  @room.step(@open_doors(), (resident, door) => {
    edge = door.turned(Int(up))
    can_offer = @links[Int(edge)].handshake.giving is :ready and can_remember(@links, @ledger, edge)
    if can_offer { @links[Int(edge)].handshake.offer(resident) }
    can_offer
  })
}

// Which of the room's doors have a neighbor behind them.
fn Cube.open_doors(self) -> [Bool; 4] {
  var is_open = [false; 4]
  for edge in Side.all {
    is_open[Int(edge.seen_with(@address().up))] = @neighbor(edge) is not none
  }

  is_open
}

// Whether a handover at this edge would fit in the ledger, even if every contact then broke.
fn can_remember(links: [Link; 4], ledger: Ledger, edge: Side) -> Bool {
  links[Int(edge)].handshake.is_unfinished() or count_unfinished(links, ledger) < max_unfinished
}

fn count_offers(links: [Link; 4], ledger: Ledger) -> Int {
  count_handshakes(links, ledger, handshake => handshake.offered() is not none)
}

fn count_unfinished(links: [Link; 4], ledger: Ledger) -> Int {
  count_handshakes(links, ledger, handshake => handshake.is_unfinished())
}

fn count_handshakes(links: [Link; 4], ledger: Ledger, matches: fn(Handshake) -> Bool) -> Int {
  links.count(link => matches(link.handshake)) + ledger.count(matches)
}

pub fn Cube.residents(self) -> List<Resident> {
  @room.walkers.filter_map(walker => walker?.resident)
}

// The cubes that this one was parted from in the middle of a handover.
pub fn Cube.awaited(self) -> List<Serial> { @ledger.entries.filter_map(entry => entry?.peer) }

// The screen as it's wired, with its first row at the cube's own top.
pub fn Cube.screen(self) -> Screen {
  claim never allocates

  scene = Scene {
    decor: @decor,
    is_open: @open_doors(),
    address: @address(),
    is_leader: @address().leader == @serial,
    is_awaiting: @ledger.count(_ => true) > 0,
    clock: @clock,
  }

  scene.draw(@room).turned(Int(@address().up))
}

pub fn Cube.address(self) -> Address { @election.address }

// The cube that has said hello at this edge.
pub fn Cube.neighbor(self, edge: Side) -> Serial? { @links[Int(edge)].peer }

// Whether no ballot is still to be sent or heard at any edge that has a neighbor.
pub fn Cube.is_quiet(self) -> Bool { @links.all(link => link.peer is none or link.is_quiet()) }
