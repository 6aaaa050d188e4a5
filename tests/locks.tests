// What a lock does to its own room, and when it's refused. detours.tests and openings.tests have
// what it does to those who travel past.
import ../rooms { Address, Board, Problem, Serial, Whereabouts }
import ./helpers {
  at_rest, block, census, expect_alike, follow, has_arrived, homes_in, just_before_handover,
  keep_home, run, run_holding, run_until_out_of_sight, run_until_seen,
}

test "a locked room holds the same resident while its pair settles, until it's unlocked" {
  var board = block(2, 1)
  board.lock(1)
  expect board.is_locked(1) and not board.is_locked(0)
  run_holding(edit board, 1, [1], 10_000)
  expect board.is_settled(0) and board.address(1) == Address { leader: 0, x: 1, y: 0, up: :top }

  board.unlock(1)
  expect not board.is_locked(1)
  for _ in 0..10_000 {
    board.tick()
    if homes_in(board, 0).has(1) or homes_in(board, 1).has(0) { return }
  }

  panic("nobody changed rooms")
}

test "a lock outlasts a lift, a turn and a move, and one unlocking undoes two lockings" {
  var board = at_rest(block(2, 1))
  board.lock(1)
  once = board
  board.lock(1)
  expect_alike(board, once)

  board.lift(1)
  run(edit board, 100)
  expect board.is_locked(1) and board.address(1).leader == 1
  board.turn(1)
  board.place(1, -1, 0)
  run(edit board, 500)
  expect board.is_locked(1) and board.address(1).leader == 0

  board.unlock(1)
  expect not board.is_locked(1)
  unlocked = board
  board.unlock(1)
  expect not board.is_locked(1)
  expect_alike(board, unlocked)
}

// A pair in which resident 0 has just left for cube 1, where resident 1 stays.
fn pair_in_handover() -> Board {
  var board = block(2, 1)
  board.send(1, 1)
  run_until_out_of_sight(edit board, 0)
  board
}

test "a lock is refused, and changes nothing, until the cube hears that its resident was taken" {
  var board = pair_in_handover()
  for _ in 0..4 {
    before = board
    expect board.lock(0) fails :handing_out(0)
    expect not board.is_locked(0)
    expect_alike(board, before)
    board.tick()
  }

  board.lock(0)
  run_holding(edit board, 0, [], 2000)
  expect "{Problem.handing_out(0)}" == "cube 0 is in the middle of handing a resident out"
}

test "a resident who's on its way into a room that's then locked is turned back" {
  var board = pair_in_handover()
  run(edit board, each(0..3))
  board.lock(1)
  run_holding(edit board, 1, [1], 4)
  expect homes_in(board, 0) == [0]
}

test "a resident who's caught between two cubes has a room to come out in, whatever is locked" {
  var board = pair_in_handover()
  board.lift(1)
  run(edit board, 100)
  board.lock(1)
  expect board.lock(0) fails :handing_out(0)

  board.place(1, 0, 1)
  run_holding(edit board, 1, [1], 20)
  expect homes_in(board, 0) == [0]
  board.lock(0)
}

test "a cube that has let a guest in can be locked, and finishes that handover when it rejoins" {
  var board = pair_in_handover()
  run(edit board, 3)
  board.lift(1)
  board.tick()
  expect board.awaited(1) == [0]
  board.lock(1)

  board.place(1, 0, 1)
  run_holding(edit board, 1, [1, 0], 100)
  board.lift(1)
  board.tick()
  expect census(board) == [0, 1] and board.awaited(0).is_empty() and board.awaited(1).is_empty()
}

test "a cube that never heard that its resident was taken can't be locked until they rejoin" {
  var board = pair_in_handover()
  run(edit board, 3)
  board.lift(1)
  run(edit board, 1000)
  expect homes_in(board, 1).sorted() == [0, 1]
  expect board.lock(0) fails :handing_out(0)

  board.place(1, 0, 1)
  run(edit board, 20)
  board.lock(0)
  expect board.is_locked(0)
}

test "a resident who's locked in at the very last moment turns back from the door" {
  var board = block(2, 1)
  board.send(1, 1)
  board = just_before_handover(board, 0)
  board.lock(0)
  run_holding(edit board, 0, [0], 500)
}

test "a traveler who's locked in keeps its errand, and carries on once it's unlocked" {
  var board = block(2, 1)
  keep_home(edit board)
  board.lock(0)
  board.send(0, 1)
  for _ in 0..2000 {
    board.tick()
    expect board.whereabouts(0) == Whereabouts { cube: 0, errand: :on_its_way(1) }
  }

  board.unlock(0)
  expect follow(edit board, 0, 1000) == [0, 1]
}

test "one who's locked in can be released, or sent to where it is" {
  var board = block(2, 1)
  keep_home(edit board)
  board.lock(0)
  board.release(0)
  run_holding(edit board, 0, [0], 1000)
  expect board.whereabouts(0).errand == :wandering
  board.send(0, 0)
  expect has_arrived(board, 0)
}

test "a traveler who's locked in on its way still takes a shortest way" {
  var board = at_rest(block(3, 3))
  board.send(0, 8)
  run_until_out_of_sight(edit board, 0)
  run_until_seen(edit board, 0)
  cube = board.whereabouts(0).cube else panic("it has just come into sight")
  run(edit board, each(0, 1, 5, 40))
  board.lock(cube)
  run_holding(edit board, cube, [cube, 0], 500)
  board.unlock(cube)
  expect follow(edit board, 0, 900).size == 1 + 3
}
