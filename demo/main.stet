// A short story with four cubes. It prints a picture of each scene, or with `play`, shows every
// tick.

import rooms { Board, Screen, Serial, screen_size }

const cubes: List<Serial> = [0, 1, 2, 3]
const bedroom: Serial = 2
const cat: Serial = 3  // A resident is named by its home cube.
const columns = 4
const floors = 2

fn main() -> u8 {
  args = Env.args()
  is_playing = args.size == 1 and args[0] == "play"
  if not (is_playing or args.is_empty()) {
    Log.line("usage: demo [play]")
    return 2
  }

  if is_playing { Console.print("\u{1b}[2J") }
  tell_story(is_playing)
  0
}

fn tell_story(is_playing: Bool) {
  var board = Board.new()
  for (x, y) in [(0, 0), (2, 0), (1, 1), (3, 1)] { _ = board.add(x, y) }
  board.turn(3)
  run(edit board, 90, "Four cubes, one of them on its side. Each is its own leader.", is_playing)

  push_together(edit board)
  run(edit board, 60, "Pushed together, they agree on a leader and on which way is up.", is_playing)
  run(edit board, 300, "The residents go visiting.", is_playing)

  while headcount(board) == cubes.size { board.tick() }
  pull_apart(edit board)
  run(edit board, 90, "Pulled apart just as someone was crossing.", is_playing)

  push_together(edit board)
  run(edit board, 40, "Together again, and out they come.", is_playing)

  // An order is refused while its resident is between two cubes.
  while board.whereabouts(cat).cube is none { board.tick() }
  board.send(cat, bedroom)
  run(edit board, 60, "The cat is sent to bed, and sets off with a parcel.", is_playing)
  run(edit board, 300, "It puts the parcel down when it gets there, and stays.", is_playing)
}

fn push_together(edit board: Board) {
  board.place(0, 1, 0)
  board.place(3, 2, 1)
}

fn pull_apart(edit board: Board) {
  board.place(0, 0, 0)
  board.place(3, 3, 1)
}

fn headcount(board: Board) -> Int { cubes.sum(cube => board.residents(cube).size) }

fn run(edit board: Board, ticks: Int, caption: Str, is_playing: Bool) {
  for _ in 0..ticks {
    board.tick()
    if is_playing {
      // These codes go to the top left, and clear the rest of the last caption.
      Console.print("\u{1b}[H{picture(board)}{caption}\u{1b}[K")
      _ = Timer.sleep(33ms)
    }
  }

  if not is_playing {
    Console.print("{caption} Residents in sight: {headcount(board)}.")
    Console.print("{news_of_cat(board)}{picture(board)}")
  }
}

fn news_of_cat(board: Board) -> Text {
  match board.whereabouts(cat).errand {
    :wandering => ""
    :on_its_way(cube) => "The cat is on its way to cube {cube}.\n"
    :arrived(cube) => "The cat has arrived in cube {cube}.\n"
  }
}

// Draws the board in braille, which has two by four pixels to a character.
fn picture(board: Board) -> Text {
  var out = ""
  for y in reverse 0..floors {
    screens = List.filled_by(columns, x => {
      if board.cube_at(x, y) is some(cube) { board.screen(cube) } else { Screen {} }
    })

    for row in 0..screen_size by 4 {
      for screen in screens {
        for column in 0..screen_size by 2 { out.push_char(braille(screen, column, row)) }
      }

      out.add("\n")
    }
  }

  out
}

// The column and row of the dot that each bit of a braille character stands for.
const dots = [(0, 0), (0, 1), (0, 2), (1, 0), (1, 1), (1, 2), (0, 3), (1, 3)]

fn braille(screen: Screen, column: Int, row: Int) -> Char {
  var code: u32 = 0x2800
  for bit, (across, down) in dots {
    code |= u32(screen.has_ink(column + across, row + down)) << bit
  }

  Char.of(code) else panic("all of U+2800 to U+28FF is braille")
}
