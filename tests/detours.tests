// A traveler has to go the long way round a ring, since the short way is locked.
import random
import ../rooms { Board, Serial }
import ./helpers { at_rest, follow, has_arrived, serials, ticks_to_arrive }

// The border of a square. The middle of its bottom row is locked, and the resident on the left of
// that is sent to the room on its right.
fn ring_with_errand(side: Int) -> (Board, Serial) {
  var board = Board.new()
  for y in 0..side {
    for x in 0..side {
      if x == 0 or y == 0 or x == side - 1 or y == side - 1 { _ = board.add(x, y) }
    }
  }

  board = at_rest(board)
  locked = Serial(side / 2)
  board.lock(locked)
  board.send(locked - 1, locked + 1)
  (board, locked - 1)
}

// Locks a cube once in each period. If that's refused, it tries again at the next tick.
fn expect_arrival_despite(
  take board: Board,
  home: Serial,
  cube: Serial,
  period: Int,
  ticks_locked: Int,
  max_ticks: Int,
) {
  var lock_at = 0, unlock_at = -1
  for tick in 0..max_ticks {
    if tick >= lock_at and try_lock(edit board, cube) {
      lock_at += period
      unlock_at = tick + ticks_locked
    }

    if tick == unlock_at { board.unlock(cube) }
    board.tick()
    if has_arrived(board, home) { return }
  }

  panic("resident {home} hasn't arrived")
}

fn try_lock(edit board: Board, cube: Serial) -> Bool {
  board.lock(cube) catch _ { return false }
  true
}

test "a traveler goes the long way round a ring, though a room on it is locked now and then" {
  (board, home) = ring_with_errand(12)
  expect_arrival_despite(board, home, Serial(each(32, 3, 18)), 900, each(30, 0), 30_000)
}

test "a traveler goes the long way round a ring of 396" {
  set_time_limit(300s)
  var (board, home) = ring_with_errand(100)
  expect Set.of(follow(edit board, home, 200_000)).size == 395
}

test "a lock that's seldom on doesn't make a long way much longer" (seed: u32) {
  var rng = random.new(seed)
  (board, home) = ring_with_errand(8 + rng.below(8))
  ticks = ticks_to_arrive(board, home)
  cube = serials(board).filter(each => not board.is_locked(each))[rng.below(board.size() - 1)]
  period = 100 + rng.below(2000)
  expect_arrival_despite(board, home, cube, period, rng.below(period / 30), 4 * ticks)
}

test "the long way round a ring of 44 takes 5,772 ticks" {
  (board, home) = ring_with_errand(12)
  expect board.size() == 44 and board.is_locked(6) and home == 5
  expect ticks_to_arrive(board, home) == 5772
}
