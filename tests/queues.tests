// Nearly everyone is queuing for a room that can't take them, and resident 0 has to get past.
import ../rooms { Board, Serial }
import ./helpers { at_rest, block, follow, run, serials }

fn form_queue(edit board: Board, homes: [Serial], destination: Serial) {
  for home in homes { board.send(home, destination) }
  run(edit board, 10_000)
}

test "a traveler gets through a queue for the last room, to the last but one" {
  set_time_limit(120s)
  (width, height, is_locked) = each((80, 1, false), (80, 1, true), (10, 10, true))
  var board = at_rest(block(width, height))
  last = Serial(board.size() - 1)
  if is_locked { board.lock(last) }
  form_queue(edit board, serials(board)[1..], last)
  board.send(0, last - 1)
  _ = follow(edit board, 0, 50_000)
}

test "a traveler gets past a queue for a room that's off its way" {
  set_time_limit(120s)
  var board = block(80, 1)
  attic = board.add(77, 1)
  board = at_rest(board)
  form_queue(edit board, serials(board)[1..80], attic)
  board.send(0, 79)
  _ = follow(edit board, 0, 50_000)
}
