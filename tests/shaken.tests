// Errands are given and rooms are locked at random while the cubes are shaken, and compared with a
// plain list of orders.
import random { Rng }
import ../rooms { Board, Serial }
import ./helpers {
  block, census, has_way, homes_in, pack, reunite, serials, shake, sprawl, try_lock,
  wait_for_handover,
}

type Orders {
  destinations: List<Serial?>,
  has_arrived: List<Bool>,
  locked_in: Map<Serial, List<Serial>> = Map(),  // Who was in each locked cube when it was locked.
}

fn Orders.of(board: Board) -> Orders {
  var destinations = List<Serial?>.filled(board.size(), none)
  for cube in serials(board) {
    for resident in board.residents(cube) { destinations[resident.home] = resident.destination }
  }

  Orders { destinations, has_arrived: List.filled(board.size(), false) }
}

// Sends someone to one of the first few cubes, or releases it.
fn Orders.give(edit self, edit board: Board, edit rng: Rng, cubes: Int) {
  home = Serial(rng.below(board.size()))
  is_in_sight = census(board).has(home)
  destination: Serial? = if rng.chance(0.2) { none } else { Serial(rng.below(cubes)) }
  (if destination is some(cube) { board.send(home, cube) } else { board.release(home) }) catch e {
    expect e == :out_of_sight(home) and not is_in_sight
    return
  }

  expect is_in_sight
  @destinations[home] = destination
  @has_arrived[home] = false
}

// Unlocks a cube that's locked, and otherwise tries to lock it.
fn Orders.toggle_lock(edit self, edit board: Board, cube: Serial) {
  if @locked_in.swap_remove(cube) is not none { return board.unlock(cube) }
  homes = homes_in(board, cube)
  if try_lock(edit board, cube) { @locked_in[cube] = homes }
}

// Runs while expecting that everyone has the errand that it was given, and stays once it's there,
// and that nobody comes into a locked room or goes out of it.
fn Orders.watch(edit self, edit board: Board, ticks: Int) {
  for _ in 0..ticks {
    board.tick()
    var places = List<Serial?>.filled(board.size(), none)
    for cube in serials(board) {
      residents = board.residents(cube)
      expect residents.size <= 6 and board.is_locked(cube) == @locked_in.has(cube)
      if @locked_in.get(cube) is some(homes) { expect homes_in(board, cube) == homes }
      for resident in residents {
        expect places[resident.home] is none
          and resident.destination == @destinations[resident.home]
        places[resident.home] = cube
      }
    }

    for home, cube in places {
      is_there = cube is not none and cube == @destinations[home]
      expect is_there or not @has_arrived[home]
      @has_arrived[home] = is_there
    }
  }
}

// Runs until fewer than this many are in sight, if that's soon, and then for a few ticks more.
fn Orders.watch_into_handover(
  edit self,
  edit board: Board,
  edit rng: Rng,
  in_sight: Int,
  max_ticks: Int,
) {
  wait_for_handover(
    edit board,
    serials(board),
    in_sight,
    max_ticks,
    (edit now) => @watch(edit now, 1),
  )
  @watch(edit board, rng.below(8))
}

fn expect_errands_end(edit board: Board, edit orders: Orders) {
  for _ in 0..200 {
    if not serials(board).any(home => has_way(board, home)) { return }
    orders.watch(edit board, 50)
  }

  panic("residents {serials(board).filter(home => has_way(board, home))} haven't arrived")
}

test "no move drops or alters an errand, and all end once the cubes are left alone" (seed: u32) {
  var rng = random.new(seed), board = block(3, 3), orders = Orders.of(board)
  for _ in 0..30 {
    orders.give(edit board, edit rng, 9)
    shake(edit board, edit rng)
    orders.watch(edit board, rng.below(1 << rng.below(9)))
  }

  reunite(edit board)
  expect census(board) == serials(board)
  for cube in serials(board) { board.place(cube, cube % 3, cube / 3) }
  expect_errands_end(edit board, edit orders)
}

fn shake_full_rooms(seed: u32) {
  var rng = random.new(seed), board = block(2, 2)
  pack(edit board)
  var orders = Orders.of(board)
  for _ in 0..40 {
    orders.give(edit board, edit rng, 5)                                    // Cube 4 is lifted.
    orders.watch_into_handover(edit board, edit rng, board.size() - 1, 30)  // A trade hides two.

    // Turning a cube cuts its handovers, and at once rejoins the same cubes by other edges.
    board.turn(Serial(rng.below(4)), 1 + rng.below(3))
    orders.watch(edit board, rng.below(40))
  }

  expect_errands_end(edit board, edit orders)
  reunite(edit board)
  expect census(board) == serials(board)
}

test "in full rooms, trades that are cut short lose nobody and jam nothing" (seed: u32) {
  shake_full_rooms(seed)
}

// With this seed, two who are shut out of their destination could take a room's last place by
// turns.
test "travelers who can't arrive don't keep a place from one who can" { shake_full_rooms(8220) }

test "no move opens a locked room, and no lock keeps a caught resident from reappearing" (
  seed: u32,
) {
  var rng = random.new(seed), board = block(3, 2), orders = Orders.of(board)
  for _ in 0..40 {
    orders.give(edit board, edit rng, 6)
    orders.watch_into_handover(edit board, edit rng, census(board).size, 40)
    if rng.chance(0.5) { shake(edit board, edit rng, 3, 2) }
    orders.watch(edit board, rng.below(3))
    for _ in 0..2 { orders.toggle_lock(edit board, Serial(rng.below(6))) }
  }

  reunite(edit board)
  expect census(board) == serials(board)
  for cube in serials(board) { board.place(cube, cube % 3, cube / 3) }
  expect_errands_end(edit board, edit orders)
}

test "full rooms that are locked in the midst of their trades lose nobody and jam nothing" (
  seed: u32,
) {
  var rng = random.new(seed), board = block(2, 2)
  pack(edit board)
  var orders = Orders.of(board)
  for _ in 0..40 {
    orders.give(edit board, edit rng, 4)
    orders.watch_into_handover(edit board, edit rng, census(board).size, 40)
    if rng.chance(0.3) { board.turn(Serial(rng.below(4)), 1 + rng.below(3)) }

    // Every cube that can be is locked, but only for a moment, so that the trading goes on.
    for cube in serials(board)[..4] { orders.toggle_lock(edit board, cube) }
    orders.watch(edit board, rng.below(20))
    for cube in orders.locked_in.keys() { orders.toggle_lock(edit board, cube) }
  }

  expect_errands_end(edit board, edit orders)
  reunite(edit board)
  expect census(board) == serials(board)
}

test "in a group of any shape, all who have a way round the locked rooms arrive" (seed: u32) {
  var rng = random.new(seed), board = sprawl(4 + rng.below(10), edit rng), orders = Orders.of(board)
  for _ in 0..3 {
    orders.toggle_lock(edit board, Serial(rng.below(board.size())))
  }

  for _ in serials(board) { orders.give(edit board, edit rng, board.size()) }
  expect_errands_end(edit board, edit orders)
  for cube in orders.locked_in.keys() {
    orders.toggle_lock(edit board, cube)
    expect_errands_end(edit board, edit orders)
  }
}
