// Times blocks from a handful of cubes up to the most that a board holds, and checks their
// addresses.

import rooms { Address, Board, Serial }

fn main() {
  for (width, height) in [(3, 3), (32, 32), (256, 128), (2048, 1)] { measure(width, height) }
}

fn measure(width: Int, height: Int) {
  var board = Board.new()
  for y in 0..height {
    for x in 0..width { _ = board.add(x, y) }
  }

  var settling_ticks = 0
  while not board.is_settled(0) {
    for _ in 0..20 { board.tick() }
    settling_ticks += 20
  }

  for index in 0..board.size() {
    expected = Address { leader: 0, x: i16(index % width), y: i16(index / width), up: :top }
    if board.address(Serial(index)) != expected { panic("cube {index} has the wrong address") }
  }

  rounds = 10_000_000 / board.size()
  calls = rounds * board.size()
  start = Clock.monotonic()
  for _ in 0..rounds { board.tick() }
  ticked = Clock.monotonic()

  // The checksum is printed so that the drawing can't be optimized away.
  var checksum: u32 = 0
  for _ in 0..rounds {
    for index in 0..board.size() {
      for row in board.screen(Serial(index)).rows { checksum +%= row }
    }
  }

  tick_ns = (ticked - start).micros() * 1000 / calls
  screen_ns = (Clock.monotonic() - ticked).micros() * 1000 / calls
  Console.print("{width} by {height}: settled within {settling_ticks} ticks")
  Console.print(
    "  for each cube, {tick_ns} ns a tick and {screen_ns} ns a screen ({checksum.hex(8)})"
  )
}
