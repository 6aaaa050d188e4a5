// A traveler has to go round rooms that are full or locked.
import random
import ../rooms { Board, Serial }
import ./helpers {
  at_rest, block, fill_rooms, follow, has_arrived, keep_home, run, run_holding, serials,
  ticks_to_arrive, try_lock,
}

// The border of a rectangle, numbered from the bottom left, row by row.
fn ring(width: Int, height: Int) -> Board {
  var board = Board.new()
  for y in 0..height {
    for x in 0..width {
      if x == 0 or y == 0 or x == width - 1 or y == height - 1 { _ = board.add(x, y) }
    }
  }

  board
}

test "a traveler goes round a room that's shut, from any side" {
  var board = block(3, 3)
  fill_rooms(edit board, [(1, 1)])
  home = Serial(each(1, 3, 5, 7))
  board.send(home, 8 - home)
  expect follow(edit board, home, 1000).size == 1 + 4
}

test "a traveler goes round a locked room, and the block stays as it has settled" {
  var board = at_rest(block(3, 3))
  addresses = serials(board).map(cube => board.address(cube))
  home = Serial(each(3, 1, 5, 7))
  board.lock(4)
  board.send(home, 8 - home)
  for _ in 0..3000 {
    expect board.is_settled(0) and serials(board).map(cube => board.address(cube)) == addresses
    run_holding(edit board, 4, [4], 1)
  }

  expect has_arrived(board, home)
  board.unlock(4)
  expect board.is_settled(0) and serials(board).map(cube => board.address(cube)) == addresses
}

test "a traveler finds the one gap in a wall of shut rooms" {
  var board = block(5, 3)
  gap = each(0, 4)
  fill_rooms(edit board, [0, 1, 2, 3, 4].filter(x => x != gap).map(x => (x, 1)))
  home = Serial(4 - gap)
  board.send(home, home + 10)
  expect follow(edit board, home, 10_000).has(Serial(5 + gap))
}

test "a traveler goes the long way round a ring, if the short way is shut" {
  var board = ring(8, 4)
  fill_rooms(edit board, [(3, 0)])
  board.send(2, 4)
  expect Set.of(follow(edit board, 2, 20_000)).size == 19
}

test "a traveler goes the long way round a locked room, through rooms that were locked too" {
  var board = ring(8, 4)
  keep_home(edit board)
  for cube in serials(board) { board.lock(cube) }
  board.send(2, 4)
  run(edit board, 500)
  for cube in serials(board).filter(cube => cube != 3) { board.unlock(cube) }
  expect Set.of(follow(edit board, 2, 20_000)).size == 19
}

// A square ring. The middle of its bottom row is locked, and the resident on the left of that is
// sent to the room on its right.
fn ring_with_errand(side: Int) -> (Board, Serial) {
  var board = at_rest(ring(side, side))
  locked = Serial(side / 2)
  board.lock(locked)
  board.send(locked - 1, locked + 1)
  (board, locked - 1)
}

test "the long way round a ring of 44 takes 5,772 ticks" {
  (board, home) = ring_with_errand(12)
  expect board.size() == 44 and board.is_locked(6) and home == 5
  expect ticks_to_arrive(board, home) == 5772
}

// Locks a cube once in each period. If that's refused, it tries again at the next tick.
fn expect_arrival_despite(
  take board: Board,
  home: Serial,
  cube: Serial,
  period: Int,
  ticks_locked: Int,
  max_ticks: Int,
) {
  var lock_at = 0, unlock_at = -1
  for tick in 0..max_ticks {
    if tick >= lock_at and try_lock(edit board, cube) {
      lock_at += period
      unlock_at = tick + ticks_locked
    }

    if tick == unlock_at { board.unlock(cube) }
    board.tick()
    if has_arrived(board, home) { return }
  }

  panic("resident {home} hasn't arrived")
}

test "a traveler goes the long way round a ring, though a room on it is locked now and then" {
  (board, home) = ring_with_errand(12)
  expect_arrival_despite(board, home, Serial(each(32, 3, 18)), 900, each(30, 0), 30_000)
}

test "a traveler goes the long way round a ring of 396" {
  set_time_limit(300s)
  var (board, home) = ring_with_errand(100)
  expect Set.of(follow(edit board, home, 200_000)).size == 395
}

test "a lock that's seldom on doesn't make a long way much longer" (seed: u32) {
  var rng = random.new(seed)
  (board, home) = ring_with_errand(8 + rng.below(8))
  ticks = ticks_to_arrive(board, home)
  cube = serials(board).filter(each => not board.is_locked(each))[rng.below(board.size() - 1)]
  period = 100 + rng.below(2000)
  expect_arrival_despite(board, home, cube, period, rng.below(period / 30), 4 * ticks)
}
