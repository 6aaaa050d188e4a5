import random
import ../rooms { Address, Board, Cell, Serial }
import ./helpers { at_rest, block, expect_agreement, run, serials, settle, shake }

test "a block elects its first cube, and numbers its rooms from there" {
  var board = block(3, 2)
  expect not board.is_settled(0)
  settle(edit board)
  expect board.address(5) == Address { leader: 0, x: 2, y: 1, up: :top }
  expect_agreement(board, 0)
}

test "news travels no faster than its bytes" {
  var board = block(3, 1)
  run(edit board, 3 + 11)  // A hello and a ballot, of which the last byte is still on its way.
  expect board.address(1).leader == 1
  run(edit board, 11)
  expect board.address(1).leader == 0 and board.address(2).leader != 0
}

test "turning any one cube leaves the block upright" {
  var board = block(3, 2)
  settle(edit board)
  cube = Serial(each(0..6))
  board.turn(cube, each(1, 2, -1))
  expect not board.is_settled(cube)
  settle(edit board)
  expect_agreement(board, cube)
  expect board.address(cube).up.turned(Int(board.top(cube))) == :top
}

test "in a pair, the lower number says which way is up, whichever cube is turned" {
  (turned, address) = each(
    (0, Address { leader: 0, x: 0, y: 1, up: :right }),
    (1, Address { leader: 0, x: 1, y: 0, up: :left }),
  )
  var board = at_rest(block(2, 1))
  board.turn(Serial(turned))
  run(edit board, 100)
  expect board.address(1) == address
}

test "a ring that loses its leader doesn't go on naming it" {
  var board = block(3, 3)
  board.lift(4)
  settle(edit board)
  board.lift(0)
  settle(edit board)
  expect board.group(8).size == 7
  expect_agreement(board, 8)
  expect_agreement(board, 0)
}

test "a block that's cut in two elects a leader for each half" {
  var board = block(5, 1)
  settle(edit board)
  board.lift(2)
  settle(edit board)
  expect serials(board).map(cube => board.address(cube).leader) == [0, 0, 2, 3, 3]
}

test "one group can be settled while another isn't" {
  var board = block(2, 1)
  settle(edit board)
  far = board.add(10, 0)
  _ = board.add(10, 1)
  expect board.is_settled(0) and not board.is_settled(far)
}

test "a move that goes nowhere disturbs nothing, but lifting a cube does" {
  var board = block(2, 1)
  settle(edit board)
  board.place(1, 1, 0)
  board.turn(1, 4)
  expect board.is_settled(0)
  board.lift(1)
  expect board.cell(1) is none and board.cube_at(1, 0) is none
  board.place(1, 1, 0)
  expect not board.is_settled(0)
}

test "a cell holds one cube" {
  var board = block(2, 1)
  expect board.add(1, 0) fails :cell_taken(1)
  expect board.place(1, 0, 0) fails :cell_taken(0)
  expect board.size() == 2 and board.cell(1) == Cell { x: 1, y: 0 }
}

test "the board's far edges don't meet" {
  var board = Board.new()
  east = board.add(Int.max_value(), 0)
  _ = board.add(Int.min_value(), 0)
  expect board.group(east) == [east]
}

test "a piece that slides keeps its own contacts" {
  var board = block(2, 2)
  settle(edit board)
  board.slide([0, 1, 2, 3, 3], 1, 0)
  expect board.is_settled(0) and board.cube_at(1, 0) == 0 and board.cube_at(0, 0) is none
  board.slide([2, 3], 0, 1)
  expect board.group(2) == [2, 3] and board.group(0) == [0, 1]
  board.slide([2, 3], 1, -1)
  settle(edit board)
  expect board.group(0).size == 4
  expect_agreement(board, 0)
}

test "a slide that's refused moves nothing" {
  var board = block(4, 1)
  board.lift(3)
  before = serials(board).map(cube => board.cell(cube))
  expect board.slide([0, 1], 1, 0) fails :cell_taken(2)
  expect board.slide([0, 3], 0, 1) fails :off_board(3)
  expect board.slide([0, 1], Int.max_value(), 0) fails :off_board(1)
  expect serials(board).map(cube => board.cell(cube)) == before
}

test "a refused move says which cube is the trouble" {
  var board = block(2, 1), problems = List<Text>()
  _ = board.add(1, 0) catch problem { problems.push("{problem}") }
  board.lift(1)
  board.slide([0, 1], 0, 1) catch problem { problems.push("{problem}") }
  expect problems
    == ["cube 1 is already in that cell", "cube 1 is lifted, or would slide off the board"]
}

test "sliding no cubes succeeds, and moves nothing" {
  var board = block(2, 1)
  board.lift(1)
  board.slide([], 5, 5)
  expect board.cell(0) == Cell { x: 0, y: 0 } and board.cell(1) is none
}

test "however cubes are shaken, a group that has settled agrees, and all groups settle" (
  seed: u32,
) {
  var rng = random.new(seed), board = block(3, 3)
  for _ in 0..40 {
    shake(edit board, edit rng)
    expect_groups_follow_cells(board)

    // Some pauses are too short for a message, and some long enough for a whole election.
    run(edit board, rng.below(1 << rng.below(8)))
    for cube in serials(board) {
      if board.is_settled(cube) { expect_agreement(board, cube) }
    }
  }

  settle(edit board)
  for cube in serials(board) { expect_agreement(board, cube) }
  addresses = serials(board).map(cube => board.address(cube))
  run(edit board, 50)
  expect serials(board).map(cube => board.address(cube)) == addresses
}

// Runs while watching for the first tick at which each cube's group is settled. From then on the
// group has to stay settled and keep its addresses, whatever the other groups are doing.
fn run_watching(edit board: Board, ticks: Int) {
  groups = distinct_groups(board)
  var promised = Map<Serial, Address>()
  for _ in 0..ticks {
    for group in groups {
      if promised.has(group[0]) or not board.is_settled(group[0]) { continue }
      expect_agreement(board, group[0])
      for member in group { promised[member] = board.address(member) }
    }

    board.tick()
    expect promised.all((cube, address) => board.address(cube) == address)
    expect groups.all(group => not promised.has(group[0]) or board.is_settled(group[0]))
  }
}

fn distinct_groups(board: Board) -> List<List<Serial>> {
  var groups = List<List<Serial>>()
  for cube in serials(board) {
    if not groups.any(group => group.has(cube)) { groups.push(board.group(cube)) }
  }

  groups
}

test "in a large or a long block too, a group keeps its addresses from the tick that it settles" (
  seed: u32,
) {
  (width, height) = [(6, 6), (12, 3), (20, 1)][seed % 3]
  var rng = random.new(seed), board = block(width, height)
  for _ in 0..10 {
    // Moves that come close together leave outdated ballots on their way through the block.
    for _ in 0..=rng.below(5) {
      shake(edit board, edit rng, width + 1, height + 1)
      run_watching(edit board, rng.below(15))
    }

    run_watching(edit board, rng.below(1 << rng.below(9)))
  }

  settle(edit board)
  run_watching(edit board, 30)
}

test "a leader that's moved to the far end at any tick isn't mistaken for its old self" {
  var board = block(6, 1)
  run(edit board, each(0..70))
  board.place(0, 6, 0)
  run_watching(edit board, 150)
  expect board.is_settled(0)
}

test "a group agrees though the leader of its new term is moved, and goes back to term 0" {
  var board = block(7, 1)
  settle(edit board)
  board.lift(0)
  run(edit board, each(0..70))
  board.place(1, 7, 0)
  run_watching(edit board, 150)
  expect board.is_settled(1)
}

// A cube's group has the cubes in the cells next to it, and it's alone if there are none.
fn expect_groups_follow_cells(board: Board) {
  for cube in serials(board) {
    group = board.group(cube)
    neighbors = serials(board).filter(other => are_adjacent(board, cube, other))
    expect neighbors.all(other => group.has(other))
    expect neighbors.is_empty() == (group.size == 1)
  }
}

fn are_adjacent(board: Board, a: Serial, b: Serial) -> Bool {
  board.cell(a) is some(here)
    and board.cell(b) is some(there)
    and (here.x - there.x).abs() + (here.y - there.y).abs() == 1
}
