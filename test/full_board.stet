// Fills a board, splits it in the middle of its election and of handovers, and rejoins it. Then it
// locks every room.

import rooms { Board, Serial, max_cubes }

const width = 256

fn main() {
  var board = Board.new()
  for index in 0..max_cubes { _ = board.add(index % width, index / width) }
  check(is_full(edit board), "a full board takes no more cubes")
  for _ in 0..200 { board.tick() }

  upper_half = List.filled_by(max_cubes / 2, index => Serial(max_cubes / 2 + index))
  board.slide(upper_half, 0, 1)
  for cube in [0, upper_half[0]] {
    settle(edit board, cube)
    check(board.group(cube).size == max_cubes / 2, "the halves are apart")
    check_addresses(board, cube)
  }

  check(upper_half.any(cube => not board.awaited(cube).is_empty()), "a handover was cut off")

  // Someone is always out of sight on so large a board, but not for long.
  board.slide(upper_half, 0, -1)
  var seen = List.filled(max_cubes, false)
  for _ in 0..60 {
    board.tick()
    var is_active = List.filled(max_cubes, false)
    for index in 0..max_cubes {
      for resident in board.residents(Serial(index)) {
        check(not is_active[resident.home], "nobody is in two cubes")
        is_active[resident.home] = true
        seen[resident.home] = true
      }
    }
  }

  check(not seen.has(false), "nobody is lost")
  lock_everything(edit board)
}

// Some cubes are handing a resident out, so they have to be asked again.
fn lock_everything(edit board: Board) {
  cubes = List.filled_by(max_cubes, index => Serial(index))
  var refusals = 0
  for _ in 0..60 {
    for cube in cubes {
      board.lock(cube) catch _ { refusals += 1 }
    }

    board.tick()
  }

  check(refusals > 0 and cubes.all(cube => board.is_locked(cube)), "each cube is soon locked")
  inside = cubes.map(cube => board.residents(cube))
  check(inside.sum(residents => residents.size) == max_cubes, "nobody is locked out of sight")
  for _ in 0..200 { board.tick() }
  check(cubes.map(cube => board.residents(cube)) == inside, "nobody passes a lock")

  for cube in cubes { board.unlock(cube) }
  for _ in 0..200 { board.tick() }
  check(cubes.map(cube => board.residents(cube)) != inside, "they go visiting again")
}

fn is_full(edit board: Board) -> Bool {
  _ = board.add(-1, 0) catch problem { return problem is :too_many_cubes }
  false
}

fn settle(edit board: Board, cube: Serial) {
  for _ in 0..100 {
    if board.is_settled(cube) { return }
    for _ in 0..100 { board.tick() }
  }

  panic("a group didn't settle")
}

// No cube is turned, so an address is just the offset from the leader's cell.
fn check_addresses(board: Board, cube: Serial) {
  leader = board.address(cube).leader
  origin = board.cell(leader) else panic("no cube is lifted")
  for member in board.group(cube) {
    address = board.address(member)
    check(address.leader == leader and address.up == :top, "a group agrees on its leader")
    check(board.cube_at(origin.x + address.x, origin.y + address.y) == member, "addresses are true")
  }
}

fn check(holds: Bool, rule: Str) {
  if not holds { panic("expected that {rule}") }
}
