import random
import ../rooms { Board, Resident, Serial, Side }
import ./helpers {
  block, census, headcount, reunite, run, run_checking, run_to_handover, serials, shake,
  wait_for_handover,
}

test "a resident visits next door, looking the same, after three ticks out of sight" {
  var board = Board.new()
  _ = board.add(0, 0, :cat)
  _ = board.add(1, 0, :robot)
  run_to_handover(edit board)
  run(edit board, 2)
  expect census(board).size == 1
  board.tick()
  everyone = board.residents(0) + board.residents(1)
  expect board.residents(0).is_empty() or board.residents(1).is_empty()
  expect everyone.sorted_by(resident => resident.home)
    == [Resident { home: 0, look: :cat }, Resident { home: 1, look: :robot }]
}

test "residents get to every room of a block, however its cubes are turned" {
  var board = block(2, 2), visits = Set<(Serial, Serial)>()
  for cube in serials(board) { board.turn(cube, cube) }
  for _ in 0..300 {
    run(edit board, 30)
    for cube in serials(board) {
      for resident in board.residents(cube) { visits.add((resident.home, cube)) }
    }
  }

  expect visits.size == 16
}

test "a handover can be cut at any tick, and is finished on rejoining by any two edges" {
  var board = block(2, 1)
  run_to_handover(edit board)
  ticks_in = each(0..10)
  run_checking(edit board, ticks_in)
  board.lift(1)
  run_checking(edit board, 20)
  expect census(board).size == if ticks_in < 3 { 1 } else { 2 }

  side = each(Side.all)
  board.turn(1, each(0..4))
  board.place(1, side.dx, side.dy)
  run_checking(edit board, 8)
  expect census(board) == [0, 1]

  // Nothing is left over to remember.
  run_checking(edit board, 22)
  board.lift(1)
  board.tick()
  expect board.awaited(0).is_empty() and board.awaited(1).is_empty()
}

test "a resident who's caught between two cubes isn't given to a third" {
  var board = block(2, 1)
  run_to_handover(edit board)
  [present] = census(board) else panic("one of the two is being handed over")
  missing = 1 - present

  // Each is swapped for a stranger, with no tick in between.
  board.place(1, 10, 0)
  _ = board.add(1, 0)
  _ = board.add(9, 0)
  for _ in 0..500 {
    board.tick()
    expect not census(board).has(missing)
  }

  expect board.awaited(missing) == [present]
  board.place(1, -1, 0)
  run_checking(edit board, 8)
  expect census(board).has(missing)
}

test "however cubes are shaken, nobody is doubled, and all reappear on rejoining" (seed: u32) {
  var rng = random.new(seed), board = block(3, 3)
  for _ in 0..30 {
    in_sight = census(board).size
    wait_for_handover(
      edit board,
      serials(board),
      in_sight,
      60,
      (edit now) => run_checking(edit now, 1),
    )
    for _ in 0..6 {
      shake(edit board, edit rng)
      run_checking(edit board, rng.below(3))
    }
  }

  reunite(edit board)
  expect census(board) == serials(board)
}

test "handovers that are cut in a block are finished promptly, in the midst of its election" (
  seed: u32,
) {
  var rng = random.new(seed), board = block(3, 3)
  for _ in 0..6 {
    run_to_handover(edit board)

    // Turning a cube breaks all its contacts, and at once rejoins the same cubes by other edges.
    for _ in 0..=rng.below(4) {
      for cube in serials(board) {
        if rng.chance(0.5) { board.turn(cube, 1 + rng.below(3)) }
      }

      run_checking(edit board, rng.below(8))
    }

    // An offer and its refusal take three ticks each, and each may have to wait for a ballot.
    var seen = Set.of(census(board))
    for _ in 0..2 * (3 + 11) {
      run_checking(edit board, 1)
      seen.extend(census(board))
    }

    expect seen.size == board.size()
  }
}

test "a cube that's parted from stranger after stranger forgets none of them" (seed: u32) {
  var rng = random.new(seed), board = block(2, 1)
  for _ in 0..25 {
    stranger = board.add(-1, 0)
    pair: List<Serial> = [0, stranger]
    wait_for_handover(edit board, pair, headcount(board, pair), 300, (edit now) => now.tick())
    run_checking(edit board, rng.below(7))
    board.lift(stranger)
  }

  reunite(edit board)
  expect census(board) == serials(board)
}
