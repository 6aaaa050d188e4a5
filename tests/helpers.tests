// These tests use the package as a caller does.
import random { Rng }
import ../rooms { Board, Screen, Serial, Side }

pub fn serials(board: Board) -> List<Serial> {
  List.filled_by(board.size(), index => Serial(index))
}

pub fn block(width: Int, height: Int) -> Board {
  var board = Board.new()
  for y in 0..height {
    for x in 0..width {
      _ = board.add(x, y) catch _ { panic("the cells are all different") }
    }
  }

  board
}

pub fn run(edit board: Board, ticks: Int) {
  for _ in 0..ticks { board.tick() }
}

fn run_until(edit board: Board, max_ticks: Int, is_done: fn(Board) -> Bool) {
  for _ in 0..max_ticks {
    if is_done(board) { return }
    board.tick()
  }

  expect is_done(board)
}

pub fn run_until_in(edit board: Board, home: Serial, cube: Serial) {
  run_until(edit board, 2000, now => now.whereabouts(home).cube == cube)
}

pub fn run_until_seen(edit board: Board, home: Serial) {
  run_until(edit board, 100, now => now.whereabouts(home).cube is not none)
}

pub fn run_until_out_of_sight(edit board: Board, home: Serial) {
  run_until(edit board, 2000, now => now.whereabouts(home).cube is none)
}

// Runs for a tick, and then until someone has left a room and hasn't come out in the next.
pub fn run_to_handover(edit board: Board) {
  board.tick()
  run_until(edit board, 1999, now => census(now).size < now.size())
}

// Returns the board as it is one tick before this resident goes out of sight.
pub fn just_before_handover(take board: Board, home: Serial) -> Board {
  var ahead = copy board
  for _ in 0..2000 {
    ahead.tick()
    if ahead.whereabouts(home).cube is none { return board }
    board.tick()
  }

  panic("resident {home} never went visiting")
}

// Random moves seldom hit a handover, so a test waits a while for one, and then aims at it. This
// stops early if these cubes have fewer than `in_sight` residents in them.
pub fn wait_for_handover(
  edit board: Board,
  cubes: [Serial],
  in_sight: Int,
  max_ticks: Int,
  tick: fn(edit Board),
) {
  for _ in 0..max_ticks {
    if headcount(board, cubes) < in_sight { return }
    tick(edit board)
  }
}

pub fn headcount(board: Board, cubes: [Serial]) -> Int {
  cubes.sum(cube => board.residents(cube).size)
}

// Waits until every group has settled, which may take 30 ticks for each cube.
pub fn settle(edit board: Board) {
  var ticks = 0
  while not serials(board).all(cube => board.is_settled(cube)) {
    expect ticks < 30 * board.size()
    board.tick()
    ticks += 1
  }
}

// Compares what the group's cubes believe with where they really are. It does its own geometry.
pub fn expect_agreement(board: Board, cube: Serial) {
  leader = board.address(cube).leader
  group = board.group(cube)
  expect group.has(leader)
  for member in group {
    address = board.address(member)
    expect address.leader == leader
    expect turns_of_block(board, member) == turns_of_block(board, leader)

    var offset = (Int(address.x), Int(address.y))
    for _ in 0..turns_of_block(board, leader) { offset = (offset.1, -offset.0) }
    if board.cell(member) is some(cell) and board.cell(leader) is some(origin) {
      expect offset == (cell.x - origin.x, cell.y - origin.y)
    } else {
      expect group.size == 1 and offset == (0, 0)
    }
  }
}

// How far clockwise the cube's idea of up is from the board's.
fn turns_of_block(board: Board, cube: Serial) -> Int {
  (Int(board.top(cube)) + Int(board.address(cube).up)) % 4
}

// Makes one random move within a small area, so that cubes often touch. A move may be refused.
pub fn shake(edit board: Board, edit rng: Rng, width: Int = 4, height: Int = 3) {
  cube = Serial(rng.below(board.size()))
  match rng.below(8) {
    0 => board.lift(cube)
    1 | 2 => board.turn(cube, rng.below(4))
    3 => {
      piece = board.group(cube).filter(_ => rng.chance(0.6))
      board.slide(piece, rng.below(3) - 1, rng.below(3) - 1) catch _ {}
    }
    else => board.place(cube, rng.below(width), rng.below(height)) catch _ {}
  }
}

// The homes of all the active residents, in order.
pub fn census(board: Board) -> List<Serial> {
  serials(board).flat_map(cube => board.residents(cube).map(resident => resident.home)).sorted()
}

pub fn run_checking(edit board: Board, ticks: Int) {
  for _ in 0..ticks {
    board.tick()
    homes = census(board)
    expect Set.of(homes).size == homes.size
  }
}

// Puts awaited cubes together, a pair at a time. Parting a pair can interrupt a new handover, and
// then that pair is put together again.
pub fn reunite(edit board: Board) {
  for cube in serials(board) { board.lift(cube) }
  board.tick()
  for _ in 0..200 {
    cube = serials(board).first_where(cube => not board.awaited(cube).is_empty()) else return
    other = board.awaited(cube)[0]
    board.place(cube, 0, 0)
    board.place(other, 1, 0)
    run_checking(edit board, 30)  // The last two signals may each have to wait for a ballot.
    board.lift(cube)
    board.lift(other)
    board.tick()
  }

  panic("some handovers are never finished")
}

// Sends everyone to its own cube, which has to be before the first tick.
pub fn keep_home(edit board: Board) {
  for cube in serials(board) { board.send(cube, cube) }
}

pub fn has_arrived(board: Board, home: Serial) -> Bool {
  board.whereabouts(home).errand is :arrived(_)
}

// Runs until a traveler has arrived, and returns the cubes that it was in on the way. One that
// turned it back isn't listed.
pub fn follow(edit board: Board, home: Serial, max_ticks: Int) -> List<Serial> {
  var path = List<Serial>()
  for ticks in 0..=max_ticks {
    if ticks > 0 { board.tick() }
    if board.whereabouts(home).cube is some(cube) and path.last() != cube { path.push(cube) }
    if has_arrived(board, home) { return path }
  }

  panic("resident {home} hasn't arrived, and went through {path}")
}

// How long a traveler would take if the board were left alone.
pub fn ticks_to_arrive(take board: Board, home: Serial) -> Int {
  for ticks in 0..100_000 {
    if has_arrived(board, home) { return ticks }
    board.tick()
  }

  panic("resident {home} hasn't arrived")
}

// Gives an order at the first tick when the resident is in sight.
pub fn send_when_seen(edit board: Board, home: Serial, destination: Serial) {
  run_until_seen(edit board, home)
  board.send(home, destination)
}

// Returns false if the cube is handing a resident out, which is the only reason to refuse a lock.
pub fn try_lock(edit board: Board, cube: Serial) -> Bool {
  board.lock(cube) catch problem {
    expect problem == :handing_out(cube)
    return false
  }

  true
}

// The fewest doors between two cubes of a filled rectangle.
pub fn doors_between(board: Board, a: Serial, b: Serial) -> Int {
  here = board.cell(a) else panic("cube {a} is lifted")
  there = board.cell(b) else panic("cube {b} is lifted")
  (here.x - there.x).abs() + (here.y - there.y).abs()
}

// Adds a cube wherever the picture has a #, numbering them from the bottom left, row by row.
pub fn shape(picture: Str) -> Board {
  var board = Board.new()
  for y, line in picture.lines().reversed() {
    for x, pixel in line.bytes {
      if pixel == '#' {
        _ = board.add(x, y) catch _ { panic("the cells are all different") }
      }
    }
  }

  board
}

// Grows a group at random, with its cubes turned every way. It's apt to have holes and dead ends.
pub fn sprawl(size: Int, edit rng: Rng) -> Board {
  var board = block(1, 1)
  while board.size() < size {
    from = board.cell(Serial(rng.below(board.size()))) else panic("no cube is lifted")
    side = Side.all[rng.below(4)]
    (x, y) = (from.x + side.dx, from.y + side.dy)
    touches = Side.all.count(next => board.cube_at(x + next.dx, y + next.dy) is not none)
    if touches > 1 and rng.chance(0.9) { continue }
    cube = board.add(x, y) catch _ { continue }
    board.turn(cube, rng.below(4))
  }

  board
}

// Runs until nobody is on its way, and expects that no room is ever overfull.
pub fn expect_all_arrive(edit board: Board, max_ticks: Int) {
  var travelers = serials(board)
  for ticks in 0..=max_ticks {
    if ticks % 10 == 0 {
      travelers.retain(home => board.whereabouts(home).errand is :on_its_way(_))
      if travelers.is_empty() { return }
    }

    board.tick()
    expect serials(board).all(cube => board.residents(cube).size <= 6)
  }

  panic("residents {travelers} haven't arrived")
}

// Adds cubes one at a time to the left of cell (0, 0), sends their residents to the given cubes,
// and takes the new cubes away again. Returns those residents.
pub fn lodge(edit board: Board, hosts: [Serial]) -> List<Serial> {
  var lodgers = List<Serial>()
  for host in hosts {
    lodger = board.add(-1, 0)
    board.send(lodger, host)
    _ = follow(edit board, lodger, 10_000)
    run(edit board, 30)
    board.lift(lodger)
    lodgers.push(lodger)
  }

  lodgers
}

// Keeps everyone home, and adds lodgers until every room is full. The farthest rooms from cell
// (0, 0) have to have the highest numbers.
pub fn pack(edit board: Board) {
  keep_home(edit board)
  _ = lodge(edit board, serials(board).reversed().flat_map(cube => List.filled(5, cube)))
}

// Keeps everyone home, and shuts the rooms in these cells by having five more arrive in each.
pub fn fill_rooms(edit board: Board, cells: [(Int, Int)]) {
  keep_home(edit board)
  for (x, y) in cells {
    _ = lodge(edit board, List.filled(5, board.cube_at(x, y) else panic("no cube is there")))
  }
}

pub fn homes_in(board: Board, cube: Serial) -> List<Serial> {
  board.residents(cube).map(resident => resident.home)
}

// Runs while expecting that just these residents are in a cube.
pub fn run_holding(edit board: Board, cube: Serial, homes: [Serial], ticks: Int) {
  for _ in 0..ticks {
    board.tick()
    expect homes_in(board, cube) == homes
  }
}

fn screens(board: Board) -> List<Screen> { serials(board).map(cube => board.screen(cube)) }

// Expects that two boards can't be told apart, now or later.
pub fn expect_alike(take one: Board, take other: Board) {
  for _ in 0..400 {
    expect screens(one) == screens(other)
    expect serials(one).all(home => one.whereabouts(home) == other.whereabouts(home))
    one.tick()
    other.tick()
  }
}

// Keeps everyone home, and waits until the board has settled.
pub fn at_rest(take board: Board) -> Board {
  keep_home(edit board)
  settle(edit board)
  board
}

// Whether a traveler could walk to its destination through rooms that aren't shut.
pub fn has_way(board: Board, home: Serial) -> Bool {
  whereabouts = board.whereabouts(home)
  :on_its_way(destination) = whereabouts.errand else return false
  var reached: List<Serial> = [whereabouts.cube else return true], next = 0
  if board.is_locked(reached[0]) { return false }
  while next < reached.size {
    cell = board.cell(reached[next]) else return false
    next += 1
    for side in Side.all {
      cube = board.cube_at(cell.x + side.dx, cell.y + side.dy) else continue
      if board.is_locked(cube) { continue }
      if board.residents(cube).count(each => each.destination == cube) < 6 {
        reached.push_unique(cube)
      }
    }
  }

  reached.has(destination)
}
