import ../rooms { Board, Problem, Resident, Screen, Serial, Whereabouts }
import ./helpers {
  block, expect_alike, has_arrived, just_before_handover, keep_home, run, run_until_out_of_sight,
  serials,
}

test "an order replaces the last one, and a resident who's sent to where it is has arrived" {
  var board = block(2, 1)
  expect board.whereabouts(1) == Whereabouts { cube: 1, errand: :wandering }
  board.send(1, 0)
  expect board.whereabouts(1) == Whereabouts { cube: 1, errand: :on_its_way(0) }
  expect board.residents(1) == [Resident { home: 1, look: :lady, destination: 0 }]
  board.send(1, 1)
  expect board.whereabouts(1) == Whereabouts { cube: 1, errand: :arrived(1) }
  board.release(1)
  expect board.whereabouts(1) == Whereabouts { cube: 1, errand: :wandering }
  expect board.whereabouts(0) == Whereabouts { cube: 0, errand: :wandering }
}

test "a resident who has arrived strolls about and stays, until it's released" {
  var board = block(2, 2), seen = Set<Screen>()
  keep_home(edit board)
  for _ in 0..2000 {
    board.tick()
    seen.add(board.screen(0))
    expect serials(board).all(home => has_arrived(board, home))
  }

  expect seen.size > 20
  board.release(0)
  for _ in 0..2000 {
    if board.whereabouts(0).cube == 0 { board.tick() }
  }

  expect board.whereabouts(0).cube != 0
}

test "a resident who's kept in at the very last moment turns back from the door" {
  var board = block(2, 1)
  board.send(1, 1)
  board = just_before_handover(board, 0)
  board.send(0, 0)
  run(edit board, 500)
  expect board.whereabouts(0) == Whereabouts { cube: 0, errand: :arrived(0) }
}

test "an order for a resident who's out of sight is refused, and changes nothing" {
  var board = block(2, 1)
  run_until_out_of_sight(edit board, 0)
  before = board
  expect board.whereabouts(0) == Whereabouts { cube: none, errand: :wandering }
  expect board.send(0, 1) fails :out_of_sight(0)
  expect board.release(0) fails :out_of_sight(0)
  expect "{Problem.out_of_sight(0)}" == "resident 0 is out of sight in a handover"
  expect_alike(board, before)
}

test "releasing a resident with no errand does nothing, and nor does repeating an order" {
  var board = block(3, 1)
  board.send(0, 2)
  run(edit board, 20)
  before = board
  board.send(0, 2)
  board.release(1)
  expect_alike(board, before)
}
