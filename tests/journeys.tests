import random
import ../rooms { Board, Serial, Side, Whereabouts }
import ./helpers {
  at_rest, block, census, doors_between, expect_all_arrive, follow, has_arrived, keep_home, run,
  run_until_in, run_until_out_of_sight, send_when_seen, serials, settle, shape, sprawl,
  ticks_to_arrive,
}

test "a traveler crosses a block by four doors, and stays until it's released" {
  var board = block(3, 3)
  if each(false, true) {
    for cube in serials(board) { board.turn(cube, cube) }
  }

  keep_home(edit board)
  expect serials(board).all(home => has_arrived(board, home))
  settle(edit board)
  board.send(0, 8)
  expect follow(edit board, 0, 900).size == 1 + 4
  for _ in 0..10_000 {
    board.tick()
    expect board.whereabouts(0) == Whereabouts { cube: 8, errand: :arrived(8) }
  }

  board.release(0)
  expect board.whereabouts(0).errand == :wandering
  for _ in 0..10_000 {
    if board.whereabouts(0).cube == 8 { board.tick() }
  }

  expect board.whereabouts(0).cube != 8
}

test "everyone can be sent home at once" {
  (side, max_ticks) = each((3, 5000), (6, 30_000))
  var board = block(side, side), unsent = serials(board)
  run(edit board, 3000)
  for _ in 0..max_ticks {
    for home in unsent {
      if board.whereabouts(home).cube is not none { board.send(home, home) }
    }

    unsent.retain(home => board.whereabouts(home).errand == :wandering)
    if serials(board).all(home => has_arrived(board, home)) { break }
    board.tick()
  }

  for cube in serials(board) {
    expect board.residents(cube).map(resident => resident.home) == [cube]
  }
}

test "in a rectangle, the only traveler takes a shortest way, whoever leads" (seed: u32) {
  var rng = random.new(seed), board = block(1 + rng.below(5), 1 + rng.below(4))
  keep_home(edit board)
  home = Serial(rng.below(board.size()))
  for _ in 0..3 {
    for _ in 0..3 { board.turn(Serial(rng.below(board.size())), rng.below(4)) }
    settle(edit board)
    addresses = serials(board).map(cube => board.address(cube))

    // An order that's given and then replaced mustn't lead it astray.
    send_when_seen(edit board, home, Serial(rng.below(board.size())))
    run(edit board, rng.below(200))
    destination = Serial(rng.below(board.size()))
    send_when_seen(edit board, home, destination)
    path = follow(edit board, home, 1500)
    expect path.size == 1 + doors_between(board, path[0], destination)
    expect board.is_settled(0) and serials(board).map(cube => board.address(cube)) == addresses
  }
}

test "a traveler waits for a lifted destination, and sets off by itself once it's back" {
  var board = block(3, 1)
  keep_home(edit board)
  board.lift(2)
  board.send(0, 2)
  board.send(1, 0)
  run(edit board, 5000)
  expect has_arrived(board, 1) and board.whereabouts(0).errand == :on_its_way(2)
  board.place(2, -1, 0)
  _ = follow(edit board, 0, 2000)
}

test "an errand outlasts a handover that's cut at any tick" {
  var board = block(2, 1)
  board.send(1, 1)
  board.send(0, 1)
  run_until_out_of_sight(edit board, 0)
  ticks_in = each(0..20)
  run(edit board, ticks_in)
  board.lift(1)
  run(edit board, 500)
  if ticks_in < 5 {
    expect board.send(0, 0) fails :out_of_sight(0)
    expect board.release(0) fails :out_of_sight(0)
    expect board.whereabouts(0) == Whereabouts { cube: none, errand: :on_its_way(1) }
  } else {
    expect board.whereabouts(0) == Whereabouts { cube: 1, errand: :arrived(1) }
  }

  side = each(Side.all)
  board.turn(1, each(0..4))
  board.place(1, side.dx, side.dy)
  _ = follow(edit board, 0, 500)
  expect census(board) == [0, 1] and board.residents(1).any(resident => resident.home == 0)
}

test "a traveler gets round a U, even if its destination is moved and turned on the way" {
  var board = Board.new()
  for (x, y) in [(0, 2), (0, 1), (0, 0), (1, 0), (2, 0), (2, 1), (2, 2)] { _ = board.add(x, y) }
  board = at_rest(board)
  board.send(0, 6)
  var undisturbed = copy board
  expect follow(edit undisturbed, 0, 3000) == [0, 1, 2, 3, 4, 5, 6]

  run_until_in(edit board, 0, 3)
  board.place(6, -1, 2)
  board.turn(6)
  _ = follow(edit board, 0, 3000)
}

test "a traveler takes no wrong turn in a spiral, inward or outward" {
  var board = shape("""
    #######
    #.....#
    #.###.#
    #.#...#
    #.#####
    """)
  keep_home(edit board)
  middle = board.cube_at(4, 2) else panic("the spiral ends there")
  for destination in [middle, 0] {
    board.send(0, destination)
    expect follow(edit board, 0, 4000).size == board.size()
  }
}

test "a traveler goes straight again once it's round a hole" {
  var board = shape("""
    ########
    ########
    #.######
    ########
    """)
  board = at_rest(board)
  home = board.cube_at(0, 1) else panic("it's left of the hole")
  board.send(home, board.cube_at(7, 1) else panic("it's on the far side"))
  expect follow(edit board, home, 1500).size == 1 + 7 + 2
}

test "in a group of any shape, everyone can have an errand at once" (seed: u32) {
  var rng = random.new(seed), board = sprawl(2 + rng.below(24), edit rng)
  var destinations = serials(board)
  rng.shuffle(edit destinations)
  for home, destination in destinations { board.send(Serial(home), destination) }
  expect_all_arrive(edit board, 10_000)
}

test "travelers who call in vain all along a row don't drown out the one at its end" {
  var board = block(40, 1)
  board.lift(39)
  for home in serials(board) {
    board.send(home, if home == 0 { 38 } else { 39 })
  }

  expect follow(edit board, 0, 15_000).size == 39
}

test "a crowd gets round a long U without waiting for the way in every room" {
  var board = block(3, 1)
  for y in 1..=30 {
    for x in [0, 2] { _ = board.add(x, y) }
  }

  // Each is sent across the gap.
  for home in serials(board)[3..] {
    board.send(home, if home % 2 == 1 { home + 1 } else { home - 1 })
  }

  expect_all_arrive(edit board, 15_000)
}

test "a traveler who's sent back just as it comes into a room doesn't go on by its old route" {
  var board = at_rest(block(4, 1))
  board.send(0, 3)
  run_until_in(edit board, 0, 1)
  run(edit board, each(0..15))
  board.send(0, 0)
  expect follow(edit board, 0, 150) == [1, 0]
}

test "a traveler soon turns round if its destination is moved behind it" {
  var board = block(12, 1)
  keep_home(edit board)
  board.send(0, 11)
  run_until_in(edit board, 0, 2)
  board.place(11, -1, 0)
  expect not follow(edit board, 0, 1000).has(6)
}

test "a traveler goes on, though the leader is taken away or its own cube is turned at any tick" {
  var board = at_rest(block(4, 2))
  board.send(5, 3)
  run_until_in(edit board, 5, 6)
  run(edit board, each(0..15))
  if each(false, true) { board.lift(0) } else { board.turn(6) }
  expect follow(edit board, 5, 600).size == 1 + 2
}

test "everyone in a 3 by 3 block crosses to the opposite room in 443 ticks" {
  var board = at_rest(block(3, 3))
  for home in serials(board) { board.send(home, 8 - home) }
  expect ticks_to_arrive(board, 0) == 439
  expect serials(board).map(home => ticks_to_arrive(board, home)).max() == 443
}

test "a traveler goes on toward a lifted destination, and turns round once it's put behind" {
  var board = at_rest(block(5, 1))
  board.send(0, 4)
  run_until_in(edit board, 0, 1)
  board.lift(4)
  run(edit board, 2000)
  expect board.whereabouts(0) == Whereabouts { cube: 3, errand: :on_its_way(4) }
  board.place(4, -1, 0)
  expect ticks_to_arrive(board, 0) == 308
}
