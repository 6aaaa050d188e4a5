// All that runs inside one cube. It knows its serial, and the bytes that arrive at its edges.

part rules/cube

import ./election { Address, Election }
import ./guide { Guide }
import ./handshake { Handshake, Signal }
import ./ledger { Ledger, max_unfinished }
import ./link { Link }
import ./resident { Look, Resident }
import ./room { Room, max_residents }
import ./scene { Decor, Scene }
import ./screen { Screen }
import ./serial { Serial }
import ./side { Side }
import ./surroundings { Surroundings }
import ./wire { Message }

const ticks_per_step = 2

pub type Cube {
  pub readonly serial: Serial,
  pub readonly election: Election,
  pub readonly links: [Link; 4],
  ledger: Ledger = Ledger.new(),
  pub readonly room: Room,
  decor: Decor,
  clock: u8 = 0,  // Counts ticks, round and round.
  pub readonly is_locked: Bool = false,
  guide: Guide,
}
  // There's a place in the room for everyone who may be turned back, and a place in the ledger for
  // every handshake that may be cut off.
  claim @room.headcount() + count_offers(@links, @ledger) <= max_residents
  claim count_unfinished(@links, @ledger) <= max_unfinished

  // Nobody can be turned back into a locked room.
  claim not @is_locked or count_offers(@links, @ledger) == 0

pub fn Cube.new(serial: Serial, look: Look, decor: Decor) -> Cube uses nothing {
  room = Room.new(Resident { home: serial, look })
  Cube {
    serial,
    election: Election.new(serial),
    links: [Link.new(serial); 4],
    room,
    decor,
    guide: Guide.new(serial),
  }
}

// Runs one tick. Takes the byte that arrived at each edge, and returns the byte to send from each,
// both in the order of `Side`. When a contact breaks, both cubes must hear none from it for a tick.
pub fn Cube.step(edit self, heard: [u8?; 4]) -> [u8; 4] uses nothing {
  claim never allocates
  claim terminates

  // Whatever bytes arrive, neither the room nor the ledger ever runs out of places.
  claim never panics except [election.out_of_terms, wire.garbled]

  claim if (old self).accepts(heard) { wire.garbled never called }
  claim if old @election.term < u32.max_value() { election.out_of_terms never called }
  claim @serial == old @serial and @keeps_election(old self, heard)
  claim every at in 0..4 { @links[at].has_received((old @links)[at], heard[at]) }
  claim every edge: Side {
    @has_sent(old self, heard[Int(edge)], edge, result[Int(edge)])
  }

  claim @keeps_arrivals(old self) and @keeps_lock(old self)

  claim if (old self).is_ready_for(heard) {
    @is_tidy() and @keeps_handshakes(old self, heard) and @keeps_residents(old self, heard, 4)
  }

  @listen(heard)
  spec listened = self
  @clock +%= 1
  if @clock % ticks_per_step == 0 {
    if @guide.is_awake { @guide_travelers() }
    @move_residents()
  }

  spec moved = self
  sent = @speak()
  proof if (old self).is_ready_for(heard) {
    offers_add_up(old self, listened, moved, self, heard)
    offers_follow_signals(old self, listened, moved, self, heard)
  }

  sent
}

fn Cube.listen(edit self, heard: [u8?; 4]) {
  claim @keeps_election(old self, heard) and @has_received(old self, heard, 4)
  claim @keeps_arrivals(old self) and @keeps_lock(old self)
  claim if (old self).is_ready_for(heard) { @has_listened(old self, heard, 4) }
  claim if old @election.term < u32.max_value() { election.out_of_terms never called }

  for done, edge in Side.all {
    invariant @has_voted(old self, heard, done) and @has_received(old self, heard, done)
    invariant if heard.all(byte => byte is none) {
      @election.address.up == old @election.address.up
    }

    invariant if (old self).is_ready_for(heard) { @has_listened(old self, heard, done) }

    spec earlier = self
    prove Int(edge) == done
    prove if (old self).is_ready_for(heard) { @expects(@links[done].message(heard[done]), done) }
    @listen_at(edge, heard[Int(edge)])
    proof if (old self).is_ready_for(heard) { one_more_edge(old self, earlier, self, heard, edge) }
  }

  if heard.all(byte => byte is none) { @election.stand_alone(@serial) }
}

fn Cube.listen_at(edit self, edge: Side, heard: u8?) {
  spec was = (old @links)[Int(edge)]
  spec is_expected = (old self).is_tidy() and (old self).expects(was.message(heard), Int(edge))

  claim @keeps_other_links(old self, edge) and @has_voted_at(old self, edge, heard)
  claim @links[Int(edge)].has_received(was, heard) and @keeps_arrivals(old self)
  claim @keeps_lock(old self)
  claim @links[Int(edge)].transmitter == was.transmitter_after(heard, @serial)
  claim @links[Int(edge)].owes_ballot
    == (was.owes_ballot or heard is none or @election != old @election)
  claim if is_expected { @links[Int(edge)].has_heard(was, heard) }
  claim if is_expected { @has_told_peer(old self, edge, heard) }
  claim if is_expected { @has_let_in(old self, edge, heard) }
  claim if old @election.parent != edge or old @election.term < u32.max_value() {
    election.out_of_terms never called
  }

  byte = heard else return @lose_contact(edge)
  if @links[Int(edge)].receive(byte) is some(message) { @handle(message, edge) }
}

fn Cube.speak(edit self) -> [u8; 4] {
  claim every edge: Side {
    was = (old @links)[Int(edge)]
    link = @links[Int(edge)]
    link.keeps_stand(was)
      and link.receiver == was.receiver
      and link.has_sent(was.transmitter, was.owes_ballot, @election.ballot(edge), result[Int(edge)])
  }

  var sent = [u8(0); 4]
  for edge in Side.all {
    sent[Int(edge)] =
      @links[Int(edge)].send(@election, edge, () => @guide.next_note(edge, @election.parent))
  }

  sent
}

fn Cube.lose_contact(edit self, edge: Side) {
  spec was = (old @links)[Int(edge)]

  claim @links[Int(edge)] == Link.new(@serial) and @keeps_other_links(old self, edge)
  claim if (old self).is_tidy() {
    @changes_only(old self, was.peer, was.handshake.interrupted())
  }

  edit link = @links[Int(edge)]
  if link.peer is some(peer) {
    @ledger.suspend(peer, link.handshake)
    @guide.lose_contact(edge)
  }

  link = Link.new(@serial)
  if @election.lose_contact(edge, @serial) { @announce() }
}

fn Cube.handle(edit self, message: Message, edge: Side) {
  match message {
    :hello(peer) => @greet(peer, edge)
    :ballot(ballot) => if @election.consider(ballot, edge) { @announce() }
    :signal(signal) => {
      @hear_signal(signal, edge)
      if signal.offer?.destination is not none {
        @guide.hear_knock(edge, is_refused: @links[Int(edge)].handshake.answer is :full)
      }
    }
    :note(note) => @guide.hear(note, edge, @room, @surroundings())
  }
}

fn Cube.greet(edit self, peer: Serial, edge: Side) {
  spec suspended = (old @ledger).handshake_with(peer)

  // The peer gets back the very handshake that was suspended, at whichever edge it now touches.
  claim @links[Int(edge)] == (old @links)[Int(edge)].with_party(peer, suspended)
  claim @keeps_other_links(old self, edge)
  claim if (old self).is_tidy() and (old self).expects(:hello(peer), Int(edge)) {
    @changes_only(old self, peer, suspended)
  }

  @links[Int(edge)].peer = peer
  @links[Int(edge)].handshake = @ledger.resume(peer)
}

fn Cube.announce(edit self) {
  claim every at in 0..4 {
    @links[at].is_like((old @links)[at]) and @links[at].owes_ballot
  }

  for edit link in @links { link.owes_ballot = true }
}

fn Cube.hear_signal(edit self, signal: Signal, edge: Side) {
  spec was = (old @links)[Int(edge)]

  claim @links[Int(edge)] == was.with_party(
    was.peer,
    was.handshake.told(signal, @links[Int(edge)].handshake.answer is :took),
  )
  claim @keeps_other_links(old self, edge) and @keeps_lock(old self)

  // Each entrant enters the room once, and nobody else comes or goes.
  claim every resident: Resident {
    @room.times_inside(resident)
      == (old @room).times_inside(resident)
        + @links[Int(edge)].handshake.gain(was.handshake, signal, resident)
  }

  // A resident who's on offer keeps its place here, in case it's turned back.
  kept_places = count_offers(@links, @ledger)
  has_room = not @is_locked
    and @room.headcount() + kept_places < max_residents
    and can_remember(@links, @ledger, edge)

  entrants = @links[Int(edge)].handshake.hear(signal, has_room)
  door = edge.seen_with(@address().up)
  if entrants.guest is some(resident) { @room.enter(resident, door) }
  if entrants.turned_back is some(resident) { @room.enter(resident, door) }
}

fn Cube.guide_travelers(edit self) {
  claim every resident: Resident {
    @room.times_inside(resident) == (old @room).times_inside(resident)
  }

  claim @keeps_lock(old self)

  @guide.step(edit @room, @links, @surroundings(), @clock)
}

// Whether nobody can come in until an order is given or a cube is brought back.
fn Cube.is_shut(self) -> Bool {
  arrivals = @room.walkers.count(walker => walker?.resident.destination == @serial)
  @is_locked
    or arrivals + @ledger.count(keeps_place) >= max_residents
    or @ledger.size() >= max_unfinished
}

fn Cube.surroundings(self) -> Surroundings {
  Surroundings {
    serial: @serial,
    parent: @election.parent,
    up: @address().up,
    has_neighbor: @sides_with_neighbors(up: :top),
    is_locked: @is_locked,
    is_shut: @is_shut(),
  }
}

fn Cube.move_residents(edit self) {
  // A resident who's offered leaves the room, and nobody else does.
  claim every resident: Resident {
    @room.times_inside(resident) + times_offered(@links, resident)
      == (old @room).times_inside(resident) + times_offered(old @links, resident)
  }

  claim every at in 0..4 { @links[at].may_have_offered((old @links)[at]) }
  claim @keeps_arrivals(old self) and @keeps_lock(old self)

  up = @address().up
  exits = if @is_locked { [false; 4] } else { @open_doors() }
  @room.step(exits, (resident, door) => {
    edge = door.turned(Int(up))
    if resident.destination == @serial or not can_offer(@links, @ledger, edge) { return false }
    is_leaving = @guide.try_to_see_off(resident.home, edge, @links[Int(edge)])
    if is_leaving { @links[Int(edge)].handshake.offer(resident) }
    is_leaving
  })
}

fn can_offer(links: [Link; 4], ledger: Ledger, edge: Side) -> Bool {
  links[Int(edge)].handshake.giving is :ready and can_remember(links, ledger, edge)
}

// A door of the room is open if it has a neighbor behind it.
fn Cube.open_doors(self) -> [Bool; 4] { @sides_with_neighbors(@address().up) }

// The sides are named by someone for whom `up` is the top.
fn Cube.sides_with_neighbors(self, up: Side) -> [Bool; 4] {
  var has_neighbor = [false; 4]
  for edge in Side.all {
    has_neighbor[Int(edge.seen_with(up))] = @neighbor(edge) is not none
  }

  has_neighbor
}

// Whether a handover at this edge would fit in the ledger, even if every contact then broke.
fn can_remember(links: [Link; 4], ledger: Ledger, edge: Side) -> Bool {
  links[Int(edge)].handshake.is_unfinished() or count_unfinished(links, ledger) < max_unfinished
}

// An offer may be turned back, but a trade can't be.
fn keeps_place(handshake: Handshake) -> Bool { handshake.giving is :offering(_) }

fn count_offers(links: [Link; 4], ledger: Ledger) -> Int {
  count_handshakes(links, ledger, keeps_place)
}

fn count_unfinished(links: [Link; 4], ledger: Ledger) -> Int {
  count_handshakes(links, ledger, handshake => handshake.is_unfinished())
}

fn count_handshakes(links: [Link; 4], ledger: Ledger, matches: fn(Handshake) -> Bool) -> Int {
  links.count(link => matches(link.handshake)) + ledger.count(matches)
}

// Takes the caller's order for a resident who's in this room. With no destination, it's released.
pub fn Cube.redirect(edit self, resident: Resident, destination: Serial?) {
  claim @stands_as(old self) and @keeps_lock(old self)
  claim if (old @room).has(resident) { @room.has_redirected(old @room, resident, destination) }

  @room.redirect(resident, destination)
  @guide.start(resident.home)
}

// Whether anyone who's on offer may yet be turned back or traded, at an edge or in the ledger.
pub fn Cube.is_handing_out(self) -> Bool {
  claim if @is_tidy() {
    result == any peer: Serial { @handshake_with(peer).giving is :offering(_) }
  }

  proof if @is_tidy() { ledger.entries_are_found(@ledger) }
  count_offers(@links, @ledger) > 0
}

// Returns false, and stays unlocked, if it may still have to let someone in.
pub fn Cube.lock(edit self) -> Bool {
  claim @differs_only_in_lock(old self)

  if @is_handing_out() { return false }
  @is_locked = true
  true
}

pub fn Cube.unlock(edit self) {
  claim @differs_only_in_lock(old self)

  @is_locked = false
}

pub fn Cube.residents(self) -> List<Resident> { @room.residents() }

// The cubes that this one was parted from in the middle of a handover.
pub fn Cube.awaited(self) -> List<Serial> {
  claim every peer: Serial {
    result.has(peer) == @ledger.handshake_with(peer).is_unfinished()
  }

  @ledger.entries.filter_map(entry => entry.awaited())
}

// The screen as it's wired, with its first row at the cube's own top.
pub fn Cube.screen(self) -> Screen uses nothing {
  claim never allocates

  scene = Scene {
    serial: @serial,
    decor: @decor,
    is_open: @open_doors(),
    address: @address(),
    is_awaiting: @ledger.size() > 0,
    is_locked: @is_locked,
    clock: @clock,
  }

  scene.draw(@room).turned(Int(@address().up))
}

pub fn Cube.address(self) -> Address { @election.address }

// The cube that has said hello at this edge.
pub fn Cube.neighbor(self, edge: Side) -> Serial? { @links[Int(edge)].peer }

// Whether no ballot is still to be sent or heard at any edge that has a neighbor.
pub fn Cube.is_quiet(self) -> Bool { @links.all(link => link.peer is none or link.is_quiet()) }
