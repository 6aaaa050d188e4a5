import bytes

// Two cubes, wired by hand from the right edge of one to the left edge of the other.
type Pair { west: Cube, east: Cube, to_west: u8? = none, to_east: u8? = none }

fn Pair.run(edit self, ticks: Int) {
  for _ in 0..ticks {
    from_west = @west.step([none, @to_west, none, none])
    from_east = @east.step([none, none, none, @to_east])
    @to_east = from_west[Int(Side.right)]
    @to_west = from_east[Int(Side.left)]
  }
}

fn Pair.separate(edit self) {
  @to_west = none
  @to_east = none
}

test "two cubes greet each other, and then elect the lower serial" {
  var pair = Pair { west: Cube.new(9, :cat, :study), east: Cube.new(4, :cat, :study) }
  pair.run(4)
  expect pair.west.neighbor(:right) == 4 and pair.east.neighbor(:left) == 9
  expect pair.west.neighbor(:top) is none and not pair.west.is_quiet()
  pair.run(30)
  expect pair.west.address() == Address { leader: 4, x: -1, y: 0, up: :top }
  expect pair.west.is_quiet() and pair.east.is_quiet()
}

test "a break in the middle of any message is recovered from" {
  var pair = Pair { west: Cube.new(0, :cat, :study), east: Cube.new(1, :cat, :study) }
  pair.run(each(1..30))
  pair.separate()
  pair.run(1)
  expect pair.east.neighbor(:left) is none and pair.east.address().leader == 1
  pair.run(30)
  expect pair.east.address() == Address { leader: 0, x: 1, y: 0, up: :top }
}

fn stranger(home: Serial) -> Resident { Resident { home, look: :robot } }

// These two leave a cube as it is after a handover with a peer that was then taken away.
fn Cube.add_stranded_offer(edit self, peer: Serial) {
  var handshake = Handshake.new()
  _ = handshake.hear(Signal { offer: none, answer: :silent }, true)
  handshake.offer(stranger(peer))
  @ledger.suspend(peer, handshake)
}

fn Cube.add_stranded_answer(edit self, peer: Serial) {
  var handshake = Handshake.new()
  _ = handshake.hear(Signal { offer: stranger(peer), answer: :silent }, true)
  @ledger.suspend(peer, handshake)
}

// Runs until the west cube has offered someone.
fn Pair.run_to_offer(edit self) -> Resident {
  for _ in 0..2000 {
    @run(1)
    if @west.links[Int(Side.right)].handshake.offered() is some(resident) { return resident }
  }

  panic("nobody went visiting")
}

// A cube whose every place is kept for someone on offer, so that nobody is in it to make room.
fn cube_with_no_room(serial: Serial) -> Cube {
  var cube = Cube.new(serial, :cat, :study)
  while cube.room.headcount() > 0 { cube.room.step([true; 4], (_, _) => true) }
  for peer in 0..max_residents { cube.add_stranded_offer(Serial(100 + peer)) }
  cube
}

test "a resident who's turned away comes back, wherever the handover is cut" {
  var pair = Pair { west: Cube.new(0, :lady, :study), east: cube_with_no_room(1) }
  lady = pair.run_to_offer()
  for _ in 0..each(0..8) {
    pair.run(1)
    expect pair.east.residents().is_empty()
  }

  pair.separate()
  pair.run(17)  // After the hello and the offer, the answer may have to wait for a ballot.
  expect pair.west.residents() == [lady] and pair.east.residents().is_empty()
  expect pair.west.room.walkers[0] is some(walker) and walker.spot.column > 20  // By the same door.
}

test "a guest comes in by the door that faces its old room, however the cube is turned" {
  edge = each(Side.all)
  var host = Cube.new(1, :cat, :study)
  host.handle(:hello(0), edge)
  host.handle(:ballot(Election.new(0).ballot(:right)), edge)
  host.handle(:signal(Signal { offer: stranger(0), answer: :silent }), edge)
  expect host.room.walkers[1] is some(guest) and guest.spot.column < 0
}

test "a room takes guests up to its limit, and no more" {
  var host = Cube.new(0, :cat, :study)
  for home in 1..max_residents + 2 {
    host.handle(:hello(Serial(home)), :left)
    host.handle(:signal(Signal { offer: stranger(Serial(home)), answer: :silent }), :left)
    expect host.residents().size == min(home + 1, max_residents)
    host.lose_contact(:left)
  }

  expect host.awaited() == [1, 2, 3, 4, 5]
}

test "every resident of a crowded room is on its screen" {
  var host = Cube.new(0, :cat, :study)
  for home in 1..max_residents {
    before = host.screen()
    host.room.enter(stranger(Serial(home)), :left)
    expect host.screen() != before

    // The guest walks in, to leave the doorway clear for the next.
    for _ in 0..6 { host.room.step([false; 4], (_, _) => false) }
  }
}

test "a cube whose ledger is full neither gives nor takes, until a handover is finished" {
  var pair = Pair { west: Cube.new(0, :lady, :study), east: Cube.new(1, :cat, :study) }
  for peer in 0..max_unfinished { pair.east.add_stranded_answer(Serial(100 + peer)) }
  for _ in 0..2000 {
    pair.run(1)
    expect pair.east.residents() == [Resident { home: 1, look: :cat }]
  }

  pair.east.handle(:hello(100), :top)
  pair.east.handle(:signal(Signal { offer: none, answer: :silent }), :top)
  for _ in 0..2000 {
    pair.run(1)
    if pair.east.residents().size != 1 { break }
  }

  expect pair.east.residents().size != 1 and pair.east.awaited().size == max_unfinished - 1
}

test "a cube is a few hundred bytes" {
  expect bytes.memory_size(Cube.new(0, :cat, :study)) is some(size) and size <= 700
}

test "one who's locked in strolls about, and doesn't wait at the door even if it has an errand" {
  var pair = Pair { west: Cube.new(0, :lady, :study), east: Cube.new(1, :cat, :study) }
  pair.east.redirect(Resident { home: 1, look: :cat }, 1)
  pair.west.redirect(Resident { home: 0, look: :lady }, each<Serial?>(none, 0, 1))
  pair.run(each(0, 70))  // By then a traveler is making for the door.
  expect pair.west.lock()
  pair.run(40)

  var visited = Set<i8>()
  for _ in 0..4000 {
    pair.run(1)
    walker = pair.west.room.walkers[0] else panic("it has left")
    expect 4 <= walker.spot.column <= 20
    visited.add(walker.spot.column)
  }

  expect visited.size > 12
}
