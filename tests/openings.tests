// A traveler has long been cut off, and then a way opens.
import ../rooms { Board, Serial }
import ./helpers { at_rest, block, follow, has_arrived, homes_in, run }

// Tries the opening after each of several more waits, since the traveler may be anywhere by then.
fn expect_soon_after(
  take board: Board,
  home: Serial,
  tries: Int,
  ticks_apart: Int,
  max_ticks: Int,
  open: fn(edit Board),
) {
  for _ in 0..tries {
    expect not has_arrived(board, home)
    var opened = copy board
    open(edit opened)
    _ = follow(edit opened, home, max_ticks)
    run(edit board, ticks_apart)
  }
}

fn add_floor(edit board: Board, width: Int, y: Int) {
  for x in 0..width {
    cube = board.add(x, y)
    board.send(cube, cube)
  }
}

test "a traveler arrives within a lap or two after a wall of locked rooms is unlocked" {
  set_time_limit(300s)
  var board = at_rest(block(20, 5))
  wall: List<Serial> = [15, 35, 55, 75, 95]
  for cube in wall { board.lock(cube) }
  board.send(40, 56)
  run(edit board, 100_000)
  expect_soon_after(board, 40, 20, 200, 10_000, (edit opened) => {
    for cube in wall { opened.unlock(cube) }
  })
}

test "a traveler soon goes round a locked room by a floor that's built above it" {
  set_time_limit(120s)
  var board = at_rest(block(5, 1))
  board.lock(3)
  board.send(0, 4)
  (wait, tries) = each((100_000, 20), (1_000_050, 1))
  run(edit board, wait)
  expect_soon_after(board, 0, tries, 50, 10_000, (edit opened) => add_floor(edit opened, 5, 1))
}

test "a traveler soon arrives after a wall of full rooms empties" {
  set_time_limit(120s)
  var board = at_rest(block(8, 3))
  guests = [0, 8, 16].flat_map(first => [2, 4, 5, 6, 7].map(x => Serial(first + x)))
  for home in guests { board.send(home, home / 8 * 8 + 3) }
  run(edit board, 10_000)
  for cube in [3, 11, 19] {
    expect homes_in(board, Serial(cube)).count(home => has_arrived(board, home)) == 6
  }

  board.send(0, 6)
  run(edit board, 100_000)
  expect_soon_after(board, 0, 40, 50, 10_000, (edit opened) => {
    for home in guests { opened.send(home, home) }
  })
}
