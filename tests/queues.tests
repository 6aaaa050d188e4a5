// Nearly everyone is queuing for a room that can't take them, and resident 0 has to get past.
import random { Rng }
import ../rooms { Board, Serial }
import ./helpers {
  at_rest, block, doors_between, follow, homes_in, run, run_until_seen, serials, ticks_to_arrive,
}

fn form_queue(edit board: Board, homes: [Serial], destination: Serial) {
  for home in homes { board.send(home, destination) }
  run(edit board, 10_000)
}

test "a traveler gets through a queue for the last room, to the last but one" {
  set_time_limit(120s)
  (width, height, is_locked) = each((80, 1, false), (80, 1, true), (10, 10, true))
  var board = at_rest(block(width, height))
  last = Serial(board.size() - 1)
  if is_locked { board.lock(last) }
  form_queue(edit board, serials(board)[1..], last)
  board.send(0, last - 1)
  _ = follow(edit board, 0, 50_000)
}

test "a traveler gets through a queue in a row of 20 in 1,918 ticks" {
  var board = at_rest(block(20, 1))
  form_queue(edit board, serials(board)[1..], 19)
  expect homes_in(board, 19).sorted() == [14, 15, 16, 17, 18, 19]
  board.send(0, 18)
  expect ticks_to_arrive(board, 0) == 1918
}

test "a traveler gets past a queue for a room that's off its way" {
  set_time_limit(120s)
  var board = block(80, 1)
  attic = board.add(77, 1)
  board = at_rest(board)
  form_queue(edit board, serials(board)[1..80], attic)
  board.send(0, 79)
  _ = follow(edit board, 0, 50_000)
}

// Why the queue's destination can't take them.
type Hindrance = full | locked | walled_in | lifted

// The destination is an attic, which can only be reached by its stair. It fills up by itself.
fn hinder(edit board: Board, hindrance: Hindrance, stair: Serial, attic: Serial) {
  match hindrance {
    :full => {}
    :locked => board.lock(attic)
    :walled_in => board.lock(stair)
    :lifted => for cube in [stair, attic] { board.lift(cube) }
  }
}

// A row, a block or something between, with a queue for an attic that's on a stair of its own, near
// the top right corner. Returns that corner.
fn queue_in_block(edit board: Board, hindrance: Hindrance, edit rng: Rng) -> Serial {
  height = [1, 1, 2, 7][rng.below(4)]
  width = (40 + rng.below(20)) / height
  board = block(width, height)
  corner = Serial(board.size() - 1)
  x = width - 2 - rng.below(2)
  (stair, attic) = (board.add(x, height), board.add(x, height + 1))
  for cube in serials(board) { board.turn(cube, rng.below(4)) }
  board = at_rest(board)
  hinder(edit board, hindrance, stair, attic)
  for home in serials(board)[1..corner] { board.send(home, attic) }
  corner
}

// A room takes about 75 ticks to cross, and no more than ten here are crowded.
fn expect_steady_progress(edit board: Board, destination: Serial) {
  run_until_seen(edit board, 0)
  doors = doors_between(board, board.whereabouts(0).cube else 0, destination)
  _ = follow(edit board, 0, 150 * doors + 10 * 500)
}

test "any queue slows a traveler only by so much for each room, whenever it's sent" {
  var rng = random.new(each(0..12)), board = Board.new()
  corner = queue_in_block(edit board, each(Hindrance.all), edit rng)
  run(edit board, rng.below(15_000))
  board.send(0, corner)
  expect_steady_progress(edit board, corner)
}

test "a traveler who has been in a queue gets through it when its own destination opens" {
  var rng = random.new(each(0..12)), board = Board.new()
  corner = queue_in_block(edit board, each(Hindrance.all), edit rng)
  board.lock(corner)
  run(edit board, rng.below(5000))
  board.send(0, corner)
  run(edit board, 5000 + rng.below(10_000))
  board.unlock(corner)
  expect_steady_progress(edit board, corner)
}

// There are more of them than can pace round the locked rooms, so the rest press in from all sides.
test "a traveler gets through a crowd whose destination is walled in by locks" {
  set_time_limit(300s)
  var board = at_rest(block(14, 14))
  middle: Serial = 7 * 14 + 7
  wall = [middle - 1, middle + 1, middle - 14, middle + 14]
  for cube in wall { board.lock(cube) }
  form_queue(edit board, serials(board)[1..], middle)
  board.send(0, middle + 15)
  _ = follow(edit board, 0, 15_000)
}

// It ranks below anyone who has yet to find that it has no way, so the whole queue has to find out.
test "a traveler who was cut off gets through any queue when its way opens" {
  set_time_limit(120s)
  var board = block(42, 1)
  (stair, attic) = (board.add(37, 1), board.add(37, 2))
  board = at_rest(board)
  board.lock(40)
  board.send(0, 41)
  run(edit board, 16_000)

  for home in serials(board)[1..30] { board.send(home, attic) }
  run(edit board, 1000)
  hinder(edit board, each(Hindrance.all), stair, attic)
  run(edit board, each(10_000, 30_000))
  board.unlock(40)
  _ = follow(edit board, 0, 20_000)
}
