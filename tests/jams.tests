// Travelers get past each other in rooms that are crowded or full.
import ../rooms { Board, Serial }
import ./helpers {
  block, expect_all_arrive, follow, has_arrived, homes_in, keep_home, lodge, pack, run,
  send_when_seen, serials,
}

test "two crowds pass each other in a row" {
  var board = block(12, 1)
  for home in serials(board) {
    board.send(home, if home < 6 { 11 } else { 0 })
  }

  expect_all_arrive(edit board, 30_000)
}

test "a seventh traveler waits for a place, and gets it when someone is sent away" {
  var board = block(3, 3)
  travelers = serials(board)[..7]
  for home in travelers { board.send(home, 8) }
  run(edit board, 10_000)
  [seventh] = travelers.filter(home => not has_arrived(board, home)) else panic("six arrive")
  expect board.whereabouts(seventh).errand == :on_its_way(8)

  board.send(homes_in(board, 8)[each(0..6)], 0)
  expect_all_arrive(edit board, 10_000)
}

test "travelers change ends in a row that has no place to spare" {
  last = Serial(each(1, 2, 4))
  var board = block(last + 1, 1)
  pack(edit board)

  // Five in each room between have arrived, and the sixth has no errand.
  count = each(1, 6)
  for home in homes_in(board, 0)[..count] { board.send(home, last) }
  for home in homes_in(board, last)[..count] { board.send(home, 0) }
  for cube in 1..last { board.release(homes_in(board, Serial(cube))[0]) }
  expect_all_arrive(edit board, 20_000)
}

test "travelers get round a ring of full rooms, though none wants to go back" {
  var board = block(2, 2)
  pack(edit board)
  count = each(1, 6)
  var travelers = List<Serial>()
  for (from, to) in [(0, 1), (1, 3), (3, 2), (2, 0)] {
    for home in homes_in(board, Serial(from))[..count] {
      board.send(home, Serial(to))
      travelers.push(home)
    }
  }

  // Each is released as it arrives, or it would shut its room to the others.
  for _ in 0..5000 {
    board.tick()
    for home in travelers {
      if has_arrived(board, home) { board.release(home) }
    }

    travelers.retain(home => board.whereabouts(home).errand != :wandering)
  }

  expect travelers.is_empty()
}

test "travelers who are waiting for a lifted cube let another through their room" {
  var board = block(3, 1)
  keep_home(edit board)
  away = lodge(edit board, [1, 1, 1, 1, 1])[0]
  for home in homes_in(board, 1)[..each(1, 6)] { board.send(home, away) }
  run(edit board, 500)
  board.send(0, 2)
  expect follow(edit board, 0, 3000) == [0, 1, 2]
}

test "a traveler gets through rooms that are full of wanderers" {
  var board = block(4, 1)
  pack(edit board)
  for home in serials(board) { board.release(home) }
  run(edit board, 300)
  send_when_seen(edit board, 0, 3)
  expect follow(edit board, 0, 3000) == [0, 1, 2, 3]
}

// With their destinations gone, one who forgot the way in a trade could never learn it again.
test "two crowds that trade places in full rooms all remember where they were heading" {
  half = each(2, 3, 4)
  var board = block(2 * half, 1)
  pack(edit board)
  rooms = serials(board)[..2 * half].map(cube => homes_in(board, cube))

  // Each crowd has a corridor that's long enough to hold it, with its destination at the far end.
  for x in 1..=half + 2 {
    for cube in [board.add(-x, 0), board.add(2 * half - 1 + x, 0)] { board.send(cube, cube) }
  }

  (west, east) = (Serial(board.size() - 2), Serial(board.size() - 1))
  for cube in 0..2 * half {
    board.lock(Serial(cube))
    for home in rooms[cube] {
      board.send(home, if cube < half { east } else { west })
    }
  }

  run(edit board, 2000)
  for cube in [west, east] { board.lift(cube) }
  for cube in 0..2 * half { board.unlock(Serial(cube)) }
  run(edit board, 10_000)
  for cube in 0..2 * half { expect homes_in(board, Serial(cube)).is_empty() }
}
