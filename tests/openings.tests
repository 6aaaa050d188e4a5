// A traveler has been cut off, and then a way opens.
import random { Rng }
import ../rooms { Board, Serial, Side }
import ./helpers {
  at_rest, block, expect_all_arrive, fill_rooms, follow, has_arrived, has_way, homes_in, keep_home,
  lodge, run, run_holding, run_until_seen, serials, shape, sprawl, ticks_to_arrive,
}

// Tries the opening after each of several more waits, since the traveler may be anywhere by then.
fn expect_soon_after(
  take board: Board,
  home: Serial,
  tries: Int,
  ticks_apart: Int,
  max_ticks: Int,
  open: fn(edit Board),
) {
  for _ in 0..tries {
    expect not has_arrived(board, home)
    var opened = copy board
    open(edit opened)
    _ = follow(edit opened, home, max_ticks)
    run(edit board, ticks_apart)
  }
}

fn add_floor(edit board: Board, width: Int, y: Int) {
  for x in 0..width {
    cube = board.add(x, y)
    board.send(cube, cube)
  }
}

test "a traveler who's cut off by a shut room carries on when it opens" {
  var board = block(5, 1)
  wall = each(1, 3)
  fill_rooms(edit board, [(wall, 0)])
  board.send(0, 4)
  run(edit board, each(500, 20_000))
  expect board.whereabouts(0).errand == :on_its_way(4)
  board.release(Serial(wall))
  expect follow(edit board, 0, 2000).has(Serial(wall))
}

test "a traveler who's locked out of the way or of its destination carries on once it's unlocked" {
  var board = block(3, 1)
  keep_home(edit board)
  locked = Serial(each(1, 2))
  board.lock(locked)
  board.send(0, 2)
  run_holding(edit board, locked, [locked], 5000)
  expect board.whereabouts(0).errand == :on_its_way(2)
  board.unlock(locked)
  _ = follow(edit board, 0, 2000)
}

// This guards against going on in circles, along a wall that's gone.
test "travelers who have long been pacing along locked rooms soon arrive when all are unlocked" {
  var board = block(3, 3)
  keep_home(edit board)
  wall: List<Serial> = [1, 4, 7]
  for cube in wall { board.lock(cube) }
  for (home, destination) in [(0, 8), (3, 2), (6, 8)] {
    board.send(Serial(home), Serial(destination))
  }

  run(edit board, 20_000)
  for _ in 0..30 {
    run(edit board, 50)
    var opened = copy board
    for cube in wall { opened.unlock(cube) }
    expect_all_arrive(edit opened, 1000)
  }
}

test "a traveler arrives 1,019 ticks after a wall across a block of 8 by 3 is unlocked" {
  var board = at_rest(block(8, 3))
  wall: List<Serial> = [5, 13, 21]
  for cube in wall { board.lock(cube) }
  board.send(0, 6)
  run(edit board, 20_000)
  for cube in wall { board.unlock(cube) }
  expect ticks_to_arrive(board, 0) == 1019
}

test "a traveler arrives within a lap or two after a wall of locked rooms is unlocked" {
  set_time_limit(300s)
  var board = at_rest(block(20, 5))
  wall: List<Serial> = [15, 35, 55, 75, 95]
  for cube in wall { board.lock(cube) }
  board.send(40, 56)
  run(edit board, 100_000)
  expect_soon_after(board, 40, 20, 200, 10_000, (edit opened) => {
    for cube in wall { opened.unlock(cube) }
  })
}

test "a traveler soon goes round a locked room by a floor that's built above it" {
  set_time_limit(120s)
  var board = at_rest(block(5, 1))
  board.lock(3)
  board.send(0, 4)
  (wait, tries) = each((100_000, 20), (1_000_050, 1))
  run(edit board, wait)
  expect_soon_after(board, 0, tries, 50, 10_000, (edit opened) => add_floor(edit opened, 5, 1))
}

test "a traveler soon arrives after a wall of full rooms empties" {
  set_time_limit(120s)
  var board = at_rest(block(8, 3))
  guests = [0, 8, 16].flat_map(first => [2, 4, 5, 6, 7].map(x => Serial(first + x)))
  for home in guests { board.send(home, home / 8 * 8 + 3) }
  run(edit board, 10_000)
  for cube in [3, 11, 19] {
    expect homes_in(board, Serial(cube)).count(home => has_arrived(board, home)) == 6
  }

  board.send(0, 6)
  run(edit board, 100_000)
  expect_soon_after(board, 0, 40, 50, 10_000, (edit opened) => {
    for home in guests { opened.send(home, home) }
  })
}

type Change = open_all | open_one | replace | build | turn

// A shut room is locked, or else full.
fn change_at_random(edit board: Board, shut: [Serial], edit rng: Rng) {
  room = shut[rng.below(shut.size)]
  other = Serial(rng.below(board.size()))
  match Change.all[rng.below(Change.all.size)] {
    :open_all => for cube in shut { open_room(edit board, cube) }
    :open_one => open_room(edit board, room)
    :replace => if board.is_locked(room) and board.cell(room) is some(cell) {
      board.lift(room)
      _ = board.add(cell.x, cell.y)
    }
    :build => if board.cell(other) is some(cell) {
      side = Side.all[rng.below(4)]
      _ = board.add(cell.x + side.dx, cell.y + side.dy) catch _ {}
    }
    :turn => board.turn(other)
  }
}

fn open_room(edit board: Board, cube: Serial) {
  board.unlock(cube)
  for resident in board.residents(cube) {
    if resident.destination == cube { board.release(resident.home) }
  }
}

// The limit allows for a few laps of the group, and is well short of the wait.
fn expect_prompt_arrivals(take board: Board, home: Serial, shut: [Serial], edit rng: Rng) {
  run(edit board, 10_000 + rng.below(20_000))
  for _ in 0..8 {
    run(edit board, rng.below(500))

    // Taking a room away while the traveler is at its door would leave it between the two cubes.
    run_until_seen(edit board, home)
    var opened = copy board
    while not has_way(opened, home) { change_at_random(edit opened, shut, edit rng) }
    _ = follow(edit opened, home, 400 * opened.group(home).size)
  }
}

test "however a way opens past full rooms, the time to arrive doesn't depend on the wait" {
  var rng = random.new(each(0..30))
  (width, height) = (4 + rng.below(2), 1 + rng.below(4))
  var board = at_rest(block(width, height))
  wall = List.filled_by(height, y => Serial(y * width + width - 2))
  for cube in wall { _ = lodge(edit board, List.filled(5, cube)) }
  board.send(0, wall[rng.below(height)] + 1)
  expect_prompt_arrivals(board, 0, wall, edit rng)
}

test "however a way opens past locks, the time to arrive doesn't depend on the wait" (seed: u32) {
  var rng = random.new(seed), board = at_rest(sprawl(6 + rng.below(6), edit rng))
  destination = Serial(board.size() - 1)
  var others = serials(board).filter(cube => cube != 0 and cube != destination)
  var locked = List<Serial>()
  rng.shuffle(edit others)
  board.send(0, destination)
  while has_way(board, 0) {
    cube = others.pop() else return  // They're next door to each other.
    board.lock(cube)
    locked.push(cube)
  }

  expect_prompt_arrivals(board, 0, locked, edit rng)
}

// Following this wall takes more turns one way than a lap of a block does, and yet isn't circling.
test "a traveler gets to the middle of a spiral of locked rooms, before or after a long wait" {
  set_time_limit(120s)
  spiral = shape("""
    ###########
    #.........#
    #.#######.#
    #.#.....#.#
    #.#.###.#.#
    #.#.#...#.#
    #.#.#####.#
    #.#.......#
    #.#########
    """)
  var board = at_rest(block(11, 9))
  wall = serials(board).filter(cube => spiral.cube_at(cube % 11, cube / 11) is none)
  for cube in wall { board.lock(cube) }
  (gate, middle) = (Serial(4 * 11 + 5), Serial(4 * 11 + 6))
  board.send(0, middle)
  var unhindered = copy board
  expect follow(edit unhindered, 0, 20_000).has(gate)

  // A lap of this wall takes about 15,000 ticks.
  board.lock(gate)
  run(edit board, 50_000)
  expect_soon_after(board, 0, 3, 4000, 30_000, (edit opened) => opened.unlock(gate))
  expect_soon_after(board, 0, 3, 4000, 30_000, (edit opened) => {
    for cube in serials(opened) { opened.unlock(cube) }
  })
}
