// Drives a cube to the limits of its room and of its memory, using only a caller's moves.
import ../rooms { Board, Serial }
import ./helpers { block, census, follow, reunite, run_checking, serials }

// Every cube in these tests has a free cell on its right.
fn bring_beside(edit board: Board, host: Serial, visitor: Serial) {
  cell = board.cell(host) else panic("a host is never lifted")
  board.place(visitor, cell.x + 1, cell.y)
}

fn add_beside(edit board: Board, host: Serial) -> Serial {
  stranger = board.add(-10, -10)
  bring_beside(edit board, host, stranger)
  stranger
}

// Runs until a tick changes the number of residents in a cube in the way that's wanted.
fn run_until_change(edit board: Board, cube: Serial, is_wanted: fn(Int, Int) -> Bool) {
  for _ in 0..50_000 {
    before = board.residents(cube).size
    board.tick()
    if is_wanted(before, board.residents(cube).size) { return }
  }

  panic("nobody came or went")
}

fn part_from(edit board: Board, host: Serial, stranger: Serial) {
  board.lift(stranger)
  board.tick()
  expect board.awaited(host).has(stranger)
}

// Takes a new cube away just as the host has let someone in from it. The host then has to remember
// its answer.
fn strand_answer(edit board: Board, host: Serial) -> Serial {
  stranger = add_beside(edit board, host)
  run_until_change(edit board, host, (before, after) => after > before)
  part_from(edit board, host, stranger)
  stranger
}

// Takes a new cube away just as someone has left the host for it. The host then has to keep a
// place.
fn strand_offer(edit board: Board, host: Serial) -> Serial {
  stranger = add_beside(edit board, host)
  run_until_change(edit board, host, (before, after) => after < before)
  part_from(edit board, host, stranger)
  stranger
}

// Expects that a newcomer's resident sets out for the host, and comes back without getting in.
fn expect_doors_shut(edit board: Board, host: Serial) -> Serial {
  inside = board.residents(host)
  newcomer = add_beside(edit board, host)
  var refusals = 0
  for _ in 0..1500 {
    was_out = board.residents(newcomer).is_empty()
    board.tick()
    expect board.residents(host) == inside
    if was_out and not board.residents(newcomer).is_empty() { refusals += 1 }
  }

  expect refusals > 0
  newcomer
}

test "a cube that awaits twelve others shuts its doors, until it meets any one of them" {
  var board = block(1, 1)
  strangers = List.filled_by(12, _ => strand_answer(edit board, 0))
  expect board.awaited(0).sorted() == strangers
  expect 0 < board.residents(0).size < 6  // So someone could leave, and someone could come in.
  newcomer = expect_doors_shut(edit board, 0)

  met = strangers[each(0, 5, 11)]
  board.place(met, -1, 0)
  run_checking(edit board, 30)
  board.lift(met)
  run_until_change(edit board, newcomer, (_, after) => after > 1)
  reunite(edit board)
  expect census(board) == serials(board)
}

test "a room whose six places are all kept takes no guests, and loses none of the six" {
  var board = block(1, 1)
  for _ in 0..6 { _ = strand_offer(edit board, 0) }
  expect board.residents(0).is_empty() and board.awaited(0).size == 6
  expect census(board).size == board.size() - 6
  _ = expect_doors_shut(edit board, 0)
  reunite(edit board)
  expect census(board) == serials(board)
}

test "a resident who's turned back after a break finds its place kept in a room that has filled" {
  var board = block(1, 1)
  far = strand_offer(edit board, 0)
  board.place(far, 0, 10)
  for _ in 0..6 { _ = strand_offer(edit board, far) }

  // Guests take the five places that aren't kept. A sixth is refused, even while all five are in.
  while board.residents(0).size < 5 {
    guests = board.residents(0).size
    stranger = add_beside(edit board, 0)
    run_until_change(edit board, 0, (_, after) => after > guests)
    board.lift(stranger)
  }

  last = add_beside(edit board, 0)
  for _ in 0..3000 {
    board.tick()
    expect board.residents(0).size <= 5
  }

  run_until_change(edit board, 0, (_, after) => after == 5)
  board.lift(last)
  expect not census(board).has(0)
  bring_beside(edit board, 0, far)
  run_checking(edit board, 20)
  expect board.residents(0).size == 6 and board.residents(0).any(resident => resident.home == 0)
  reunite(edit board)
  expect census(board) == serials(board)
}

test "a traveler goes round a room that's shut by unfinished handovers, or else waits for it" {
  var board = block(1, 1)
  strangers = if each(false, true) {
    List.filled_by(12, _ => strand_answer(edit board, 0))
  } else {
    List.filled_by(6, _ => strand_offer(edit board, 0))
  }

  left = board.add(-1, 0)
  right = board.add(1, 0)
  board.send(left, right)
  board.send(right, right)
  run_checking(edit board, 1000)
  expect board.whereabouts(left).errand == :on_its_way(right)

  var bridged = copy board
  for x in -1..=1 { _ = bridged.add(x, 1) }
  expect not follow(edit bridged, left, 2000).has(0)

  board.place(strangers[0], 0, -1)
  expect follow(edit board, left, 2000).has(0)
}
