// Sends one resident across the largest board, from corner to corner. That takes about two minutes,
// so the gate doesn't run it. Build it with `stet build`, since `stet run` doesn't optimize.

import rooms { Board, Serial, max_cubes }

const width = 256
const height = max_cubes / width

fn main() {
  var board = Board.new()
  for index in 0..max_cubes { _ = board.add(index % width, index / width) }
  board.send(0, 0)
  while not board.is_settled(0) {
    for _ in 0..100 { board.tick() }
  }

  far_corner = Serial(max_cubes - 1)
  board.send(0, far_corner)
  start = Clock.monotonic()
  var cube: Serial = 0, doors = 0, ticks = 0
  while cube != far_corner {
    if ticks == 50_000 { panic("the traveler has only got to cube {cube}") }
    board.tick()
    ticks += 1

    // Most ticks leave it where it was, which is far quicker to check than to search for it.
    if board.residents(cube).any(resident => resident.home == 0) { continue }
    if board.whereabouts(0).cube is some(next) and next != cube {
      cube = next
      doors += 1
    }
  }

  Console.print("{doors} doors in {ticks} ticks, which took {Clock.monotonic() - start}")
  if doors != (width - 1) + (height - 1) { panic("that isn't a shortest way") }
}
