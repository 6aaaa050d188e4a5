import random
import ../rooms { Board, Decor, Look, Screen, Serial, Side }
import ./helpers { block, run, serials, settle, shake }

fn picture(screen: Screen, columns: Int = 32, rows: Int = 32) -> Text {
  lines = List.filled_by(rows, row => {
    List.filled_by(columns, column => if screen.has_ink(column, row) { "#" } else { "." }).join("")
  })

  lines.join("\n")
}

test "a new cube shows its room, its resident and a crown" {
  expect picture(block(1, 1).screen(0)) == """
    ################################
    #..............................#
    #.#..#..#......................#
    #.##.#.##......................#
    #.#######......................#
    #.#######......................#
    #..............................#
    #..............................#
    #..............................#
    #..............................#
    #..............................#
    #..............................#
    #..............................#
    #..........#########...........#
    #..........#.......#...........#
    #..........#..#..#.#...........#
    #..........#.###...#...........#
    #..........#.......#...........#
    #...#...#.....###..............#
    #....#.#......###..............#
    #.....#......#####.............#
    #.#########...#.#..............#
    #.#......##...###...##.........#
    #.#.#.#..##....#......#........#
    #.#..#.#.##..#####....#........#
    #.#......##..#####....#........#
    #.#########...###.....#........#
    #..#.....#....#.#.....#........#
    #..#.....#....#.#...###........#
    #.#.......#...####...#.........#
    ################################
    ################################
    """
}

test "each decor and each look has its own picture" {
  var screens = Set<Screen>()
  for decor in Decor.all {
    for look in Look.all {
      var board = Board.new()
      screens.add(board.screen(board.add(0, 0, look, decor)))
    }
  }

  expect screens.size == Decor.all.size * Look.all.size
}

test "looks and decors that aren't chosen are used in rotation" {
  var plain = Board.new(), chosen = Board.new()
  for index in 0..13 {
    cube = plain.add(2 * index, 0)
    expect chosen.add(2 * index, 0, Look.all[index % 4], Decor.all[index % 6]) == index
    expect plain.screen(cube) == chosen.screen(cube)
  }
}

test "a lone cube's picture turns with it" {
  var board = block(1, 1)
  upright = board.screen(0)
  board.turn(0)
  expect board.screen(0) == upright.turned(1)
}

test "a cube that's joined on its side rights its room, and shows its address" {
  var board = block(1, 1)
  cube = board.add(-1, 0)
  board.turn(cube, each(0..4))
  settle(edit board)
  expect picture(board.screen(cube), 16, 8) == """
    ################
    #...............
    #.....#....###..
    #....##....#.#..
    #.##..#....#.#..
    #.....#....#.#..
    #....###.#.###..
    #........#......
    """
}

test "an address that's too long for the sign is left off" {
  var board = block(11, 1)
  settle(edit board)
  expect board.screen(9).has_ink(2, 2) and not board.screen(10).has_ink(2, 2)
  expect (board.screen(10).rows[2] & 0x7fff_ff00) == 0
}

// A pixel of each door, which a resident who hasn't moved far can't be covering.
table door_pixel(door: Side) -> (Int, Int) {
  :top    => (26, 0)
  :right  => (31, 25)
  :bottom => (26, 30)
  :left   => (0, 25)
}

test "only the door that leads to a neighbor is open" {
  var board = block(1, 1)
  side = each(Side.all)
  _ = board.add(side.dx, side.dy)
  run(edit board, 4)
  for door in Side.all {
    (column, row) = door_pixel(door)
    expect board.screen(0).has_ink(column, row) == (door != side)
  }
}

test "a cube shows a question mark while it awaits another" {
  var board = block(2, 1)
  while board.residents(0).size + board.residents(1).size == 2 { board.tick() }
  board.lift(1)
  board.tick()
  expect board.awaited(0).size + board.awaited(1).size == 1
  for cube in serials(board) {
    expect board.screen(cube).has_ink(19, 2) == not board.awaited(cube).is_empty()
  }
}

fn film(seed: u32) -> List<Screen> {
  var rng = random.new(seed), board = block(3, 2), frames = List<Screen>()
  for _ in 0..40 {
    shake(edit board, edit rng)
    run(edit board, rng.below(30))
    for cube in serials(board) { frames.push(board.screen(cube)) }
  }

  frames
}

test "the same calls give the same screens" (seed: u32) { expect film(seed) == film(seed) }
