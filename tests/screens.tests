import ../rooms { Board, Decor, Look, Screen, Serial, Side }
import ./helpers { at_rest, block, follow, lodge, run, run_to_handover, serials, settle }

fn picture(screen: Screen, columns: Int = 32, rows: Int = 32) -> Text {
  lines = List.filled_by(rows, row => {
    List.filled_by(columns, column => if screen.has_ink(column, row) { "#" } else { "." }).join("")
  })

  lines.join("\n")
}

test "a new cube shows its room, its resident and a crown" {
  expect picture(block(1, 1).screen(0)) == """
    ################################
    #..............................#
    #.#..#..#......................#
    #.##.#.##......................#
    #.#######......................#
    #.#######......................#
    #..............................#
    #..............................#
    #..............................#
    #..............................#
    #..............................#
    #..............................#
    #..............................#
    #..........#########...........#
    #..........#.......#...........#
    #..........#..#..#.#...........#
    #..........#.###...#...........#
    #..........#.......#...........#
    #...#...#.....###..............#
    #....#.#......###..............#
    #.....#......#####.............#
    #.#########...#.#..............#
    #.#......##...###...##.........#
    #.#.#.#..##....#......#........#
    #.#..#.#.##..#####....#........#
    #.#......##..#####....#........#
    #.#########...###.....#........#
    #..#.....#....#.#.....#........#
    #..#.....#....#.#...###........#
    #.#.......#...####...#.........#
    ################################
    ################################
    """
}

test "each decor and each look has its own picture" {
  var screens = Set<Screen>()
  for decor in Decor.all {
    for look in Look.all {
      var board = Board.new()
      screens.add(board.screen(board.add(0, 0, look, decor)))
    }
  }

  expect screens.size == Decor.all.size * Look.all.size
}

test "looks and decors that aren't chosen are used in rotation" {
  var plain = Board.new(), chosen = Board.new()
  for index in 0..13 {
    cube = plain.add(2 * index, 0)
    expect chosen.add(2 * index, 0, Look.all[index % 4], Decor.all[index % 6]) == index
    expect plain.screen(cube) == chosen.screen(cube)
  }
}

test "a lone cube's picture turns with it" {
  var board = block(1, 1)
  upright = board.screen(0)
  board.turn(0)
  expect board.screen(0) == upright.turned(1)
}

test "a cube that's joined on its side rights its room, and shows its address" {
  var board = block(1, 1)
  cube = board.add(-1, 0)
  board.turn(cube, each(0..4))
  settle(edit board)
  expect picture(board.screen(cube), 16, 8) == """
    ################
    #...............
    #.....#....###..
    #....##....#.#..
    #.##..#....#.#..
    #.....#....#.#..
    #....###.#.###..
    #........#......
    """
}

test "an address that's too long for the sign is left off" {
  var board = block(11, 1)
  settle(edit board)
  expect board.screen(9).has_ink(2, 2) and not board.screen(10).has_ink(2, 2)
  expect (board.screen(10).rows[2] & 0x7fff_ff00) == 0
}

// The corner where the crown or the offset goes.
fn sign(board: Board, cube: Serial) -> Text { picture(board.screen(cube), 19, 8) }

test "each offset from -9 to 9 has its own sign, and any other has none" {
  var board = block(1, 1), signs = Set<Text>(), blanks = Set<Text>()
  for x in -10..=10 {
    for y in -10..=10 {
      if board.cube_at(x, y) is none { _ = board.add(x, y) }
    }
  }

  while not board.is_settled(0) { board.tick() }
  for cube in serials(board) {
    address = board.address(cube)
    if max(address.x.abs(), address.y.abs()) <= 9 {
      signs.add(sign(board, cube))
    } else {
      blanks.add(sign(board, cube))
    }
  }

  expect signs.size == 19 * 19 and blanks.size == 1 and not signs.has_any(blanks)
  expect sign(board, board.cube_at(2, -7) else panic("the block is solid")) == """
    ###################
    #..................
    #.###......###.....
    #...#........#.....
    #.###...##...#.....
    #.#..........#.....
    #.###.#......#.....
    #.....#............
    """
}

test "only the leader wears the crown, even if it isn't the lowest number" {
  var board = Board.new()
  for x in [0, 2, 1] { _ = board.add(x, 0) }
  crown = sign(board, 0)
  settle(edit board)
  board.lift(0)
  settle(edit board)
  expect board.address(1).leader == 2
  expect sign(board, 2) == crown and sign(board, 1) != crown
}

// A pixel of each door, which a resident who hasn't moved far can't be covering.
table door_pixel(door: Side) -> (Int, Int) {
  :top    => (26, 0)
  :right  => (31, 25)
  :bottom => (26, 30)
  :left   => (0, 25)
}

test "only the door that leads to a neighbor is open" {
  var board = block(1, 1)
  side = each(Side.all)
  _ = board.add(side.dx, side.dy)
  run(edit board, 4)
  for door in Side.all {
    (column, row) = door_pixel(door)
    expect board.screen(0).has_ink(column, row) == (door != side)
  }
}

// The line of pixels along one edge of a screen.
fn border(screen: Screen, side: Side) -> u32 { screen.turned(-Int(side)).rows[0] }

test "a resident is seen to leave, and to arrive, at the edges where the two cubes touch" {
  var board = block(1, 1)
  side = each(Side.all)
  _ = board.add(side.dx, side.dy)
  board.turn(0, each(0..4))
  board.turn(1, each(0..4))
  settle(edit board)

  // Nobody has got as far as a door yet.
  facing = [side, side.opposite()]
  vacant = serials(board).map(cube => border(board.screen(cube), facing[cube]))
  var departures = [0, 0], arrivals = [0, 0]
  while departures.has(0) or arrivals.has(0) {
    before = board
    board.tick()
    for cube in serials(board) {
      if board.residents(cube).size < before.residents(cube).size {
        expect border(before.screen(cube), facing[cube]) != vacant[cube]
        departures[cube] += 1
      } else if board.residents(cube).size > before.residents(cube).size {
        expect border(board.screen(cube), facing[cube]) != vacant[cube]
        arrivals[cube] += 1
      } else if board.residents(cube).is_empty() {
        expect border(board.screen(cube), facing[cube]) == vacant[cube]
      }
    }
  }
}

test "a ladder leads all the way up to a neighbor above" {
  var board = block(1, 2)
  run(edit board, 4)
  expect board.screen(0).rows.all(row => (row & 0x88) == 0x88)
  expect (board.screen(1).rows[10] & 0x88) == 0
}

test "a cube shows a question mark while it awaits another" {
  var board = block(2, 1)
  run_to_handover(edit board)
  board.lift(1)
  board.tick()
  expect board.awaited(0).size + board.awaited(1).size == 1
  for cube in serials(board) {
    expect board.screen(cube).has_ink(19, 2) == not board.awaited(cube).is_empty()
  }
}

const parcel = [0b11111, 0b10101, 0b10101, 0b11111]

test "a traveler carries a parcel, and nobody else does" {
  var board = Board.new()
  _ = board.add(0, 0, each(Look.all))
  _ = board.add(5, 0)
  var home = copy board
  home.send(0, 0)
  board.send(0, 1)
  expect shows(board.screen(0), parcel) and not shows(home.screen(0), parcel)

  // It's carried along, and put down with the errand.
  for _ in 0..300 {
    board.tick()
    home.tick()
    expect shows(board.screen(0), parcel) and not shows(home.screen(0), parcel)
  }

  board.release(0)
  expect not shows(board.screen(0), parcel)
}

test "a traveler's parcel isn't hidden by others in the room" {
  var board = Board.new()
  _ = board.add(0, 0, :cat)
  board.send(0, 0)
  lodgers = lodge(edit board, [0, 0, 0])
  board.send(0, lodgers[0])
  for _ in 0..500 {
    board.tick()
    expect shows(board.screen(0), parcel)
  }
}

// Whether a picture that's five pixels wide is anywhere on the screen.
fn shows(screen: Screen, rows: [Int]) -> Bool {
  for top in 0..=32 - rows.size {
    for shift in 0..=27 {
      if screen.rows[top..top + rows.size].map(row => Int((row >> shift) & 31)) == rows {
        return true
      }
    }
  }

  false
}

const padlock = [0b01110, 0b01010, 0b11111, 0b11011, 0b11111]

test "only a locked cube shows a padlock, for as long as it's locked" {
  var board = block(2, 1)
  board.lock(1)
  for _ in 0..300 {
    expect shows(board.screen(1), padlock) and not shows(board.screen(0), padlock)
    board.tick()
  }

  board.unlock(1)
  expect not shows(board.screen(1), padlock)
}

test "a padlock is still shown after its cube is lifted, turned and moved" {
  var board = at_rest(block(2, 1))
  board.lock(1)
  board.lock(1)
  board.lift(1)
  run(edit board, 100)
  board.turn(1)
  expect shows(board.screen(1).turned(-1), padlock)
  board.place(1, -1, 0)
  run(edit board, 500)
  expect shows(board.screen(1), padlock)
}

// Expects that a cube's padlock is whole, has only blank pixels behind it, and changes no others.
fn expect_padlock_hides_nothing(board: Board, cube: Serial) {
  var unlocked = copy board
  unlocked.unlock(cube)
  var expected = unlocked.screen(cube)
  for index, pixels in padlock {
    expect (expected.rows[8 + index] & (0b11111 << 25)) == 0
    expected.rows[8 + index] |= u32(pixels) << 25
  }

  expect picture(board.screen(cube)) == picture(expected)
}

test "a padlock hides no crown or offset, in any decor" {
  var board = block(1, 1)
  for x in -3..=3 {
    for y in -3..=3 {
      if board.cube_at(x, y) is none { _ = board.add(x, y) }
    }
  }

  for cube in serials(board) { board.lock(cube) }
  settle(edit board)
  for cube in serials(board) { expect_padlock_hides_nothing(board, cube) }
}

test "a padlock hides no question mark or parcel, even of a guest who's still at the door" {
  side = each(Side.all)
  var board = Board.new()
  _ = board.add(0, 0)
  _ = board.add(side.dx, side.dy, each(Look.all))
  board.send(0, 0)
  board.send(1, 0)
  _ = follow(edit board, 1, 500)
  board.lift(1)
  board.lock(0)
  board.send(1, 1)
  for _ in 0..300 {
    board.tick()
    expect_padlock_hides_nothing(board, 0)
  }

  expect board.screen(0).has_ink(19, 2) and shows(board.screen(0), parcel)
}
