import ../rooms { Address, Board, Problem, Serial, Whereabouts }
import ./helpers {
  block, census, expect_alike, expect_all_arrive, follow, has_arrived, homes_in, keep_home, run,
  serials, settle, shape,
}

// Runs while expecting that just these residents are in a cube.
fn run_holding(edit board: Board, cube: Serial, homes: [Serial], ticks: Int) {
  for _ in 0..ticks {
    board.tick()
    expect homes_in(board, cube) == homes
  }
}

test "a locked room holds the same resident while its pair settles, until it's unlocked" {
  var board = block(2, 1)
  board.lock(1)
  expect board.is_locked(1) and not board.is_locked(0)
  run_holding(edit board, 1, [1], 10_000)
  expect board.is_settled(0) and board.address(1) == Address { leader: 0, x: 1, y: 0, up: :top }

  board.unlock(1)
  expect not board.is_locked(1)
  for _ in 0..10_000 {
    board.tick()
    if homes_in(board, 0).has(1) or homes_in(board, 1).has(0) { return }
  }

  panic("nobody changed rooms")
}

test "a lock outlasts a lift, a turn and a move, and one unlocking undoes two lockings" {
  var board = block(2, 1)
  keep_home(edit board)
  settle(edit board)
  board.lock(1)
  once = board
  board.lock(1)
  expect_alike(board, once)

  board.lift(1)
  run(edit board, 100)
  expect board.is_locked(1) and board.address(1).leader == 1
  board.turn(1)
  board.place(1, -1, 0)
  run(edit board, 500)
  expect board.is_locked(1) and board.address(1).leader == 0

  board.unlock(1)
  expect not board.is_locked(1)
  unlocked = board
  board.unlock(1)
  expect not board.is_locked(1)
  expect_alike(board, unlocked)
}

// A pair in which resident 0 has just left for cube 1, where resident 1 stays.
fn pair_in_handover() -> Board {
  var board = block(2, 1)
  board.send(1, 1)
  while board.whereabouts(0).cube is not none { board.tick() }
  board
}

test "a lock is refused, and changes nothing, until the cube hears that its resident was taken" {
  var board = pair_in_handover()
  for _ in 0..4 {
    before = board
    expect board.lock(0) fails :handing_out(0)
    expect not board.is_locked(0)
    expect_alike(board, before)
    board.tick()
  }

  board.lock(0)
  run_holding(edit board, 0, [], 2000)
  expect "{Problem.handing_out(0)}" == "cube 0 is in the middle of handing a resident out"
}

test "a resident who's on its way into a room that's then locked is turned back" {
  var board = pair_in_handover()
  run(edit board, each(0..3))
  board.lock(1)
  run_holding(edit board, 1, [1], 4)
  expect homes_in(board, 0) == [0]
}

test "a resident who's caught between two cubes has a room to come out in, whatever is locked" {
  var board = pair_in_handover()
  board.lift(1)
  run(edit board, 100)
  board.lock(1)
  expect board.lock(0) fails :handing_out(0)

  board.place(1, 0, 1)
  run_holding(edit board, 1, [1], 20)
  expect homes_in(board, 0) == [0]
  board.lock(0)
}

test "a cube that has let a guest in can be locked, and finishes that handover when it rejoins" {
  var board = pair_in_handover()
  run(edit board, 3)
  board.lift(1)
  board.tick()
  expect board.awaited(1) == [0]
  board.lock(1)

  board.place(1, 0, 1)
  run_holding(edit board, 1, [1, 0], 100)
  board.lift(1)
  board.tick()
  expect census(board) == [0, 1] and board.awaited(0).is_empty() and board.awaited(1).is_empty()
}

test "a cube that never heard that its resident was taken can't be locked until they rejoin" {
  var board = pair_in_handover()
  run(edit board, 3)
  board.lift(1)
  run(edit board, 1000)
  expect homes_in(board, 1).sorted() == [0, 1]
  expect board.lock(0) fails :handing_out(0)

  board.place(1, 0, 1)
  run(edit board, 20)
  board.lock(0)
  expect board.is_locked(0)
}

test "a resident who's locked in at the very last moment turns back from the door" {
  var board = block(2, 1), before = copy board
  board.send(1, 1)
  while board.whereabouts(0).cube == 0 {
    before = copy board
    board.tick()
  }

  before.lock(0)
  run_holding(edit before, 0, [0], 500)
}

test "a traveler goes round a locked room, and the block stays as it has settled" {
  var board = block(3, 3)
  keep_home(edit board)
  settle(edit board)
  addresses = serials(board).map(cube => board.address(cube))
  home = Serial(each(3, 1, 5, 7))
  board.lock(4)
  board.send(home, 8 - home)
  for _ in 0..3000 {
    expect board.is_settled(0) and serials(board).map(cube => board.address(cube)) == addresses
    run_holding(edit board, 4, [4], 1)
  }

  expect has_arrived(board, home)
  board.unlock(4)
  expect board.is_settled(0) and serials(board).map(cube => board.address(cube)) == addresses
}

test "a traveler who's locked out of the way or of its destination carries on once it's unlocked" {
  var board = block(3, 1)
  keep_home(edit board)
  locked = Serial(each(1, 2))
  board.lock(locked)
  board.send(0, 2)
  run_holding(edit board, locked, [locked], 5000)
  expect board.whereabouts(0).errand == :on_its_way(2)
  board.unlock(locked)
  _ = follow(edit board, 0, 2000)
}

test "a traveler who's locked in keeps its errand, and carries on once it's unlocked" {
  var board = block(2, 1)
  keep_home(edit board)
  board.lock(0)
  board.send(0, 1)
  for _ in 0..2000 {
    board.tick()
    expect board.whereabouts(0) == Whereabouts { cube: 0, errand: :on_its_way(1) }
  }

  board.unlock(0)
  expect follow(edit board, 0, 1000) == [0, 1]
}

test "one who's locked in can be released, or sent to where it is" {
  var board = block(2, 1)
  keep_home(edit board)
  board.lock(0)
  board.release(0)
  run_holding(edit board, 0, [0], 1000)
  expect board.whereabouts(0).errand == :wandering
  board.send(0, 0)
  expect has_arrived(board, 0)
}

test "a traveler who's locked in on its way still takes a shortest way" {
  var board = block(3, 3)
  keep_home(edit board)
  settle(edit board)
  board.send(0, 8)
  while board.whereabouts(0).cube is 0 | none { board.tick() }
  cube = board.whereabouts(0).cube else panic("it has just come into sight")
  run(edit board, each(0, 1, 5, 40))
  board.lock(cube)
  run_holding(edit board, cube, [cube, 0], 500)
  board.unlock(cube)
  expect follow(edit board, 0, 900).size == 1 + 3
}

// They once went on following a wall that was gone, in circles, for as long as they had waited.
test "travelers who have long been pacing along locked rooms soon arrive when all are unlocked" {
  var board = block(3, 3)
  keep_home(edit board)
  wall: List<Serial> = [1, 4, 7]
  for cube in wall { board.lock(cube) }
  for (home, destination) in [(0, 8), (3, 2), (6, 8)] {
    board.send(Serial(home), Serial(destination))
  }

  run(edit board, 20_000)
  for _ in 0..30 {
    run(edit board, 50)
    var opened = copy board
    for cube in wall { opened.unlock(cube) }
    expect_all_arrive(edit opened, 1000)
  }
}

test "a traveler goes the long way round a locked room, through rooms that were locked too" {
  var board = shape("""
    ########
    #......#
    #......#
    ########
    """)
  keep_home(edit board)
  for cube in serials(board) { board.lock(cube) }
  board.send(2, 4)
  run(edit board, 500)
  for cube in serials(board).filter(cube => cube != 3) { board.unlock(cube) }
  expect Set.of(follow(edit board, 2, 20_000)).size == 19
}
