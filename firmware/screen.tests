import random

fn plain_quarter_turn(screen: Screen) -> Screen {
  var turned = Screen {}
  for row in 0..32 {
    for column in 0..32 {
      if screen.has_ink(row, 31 - column) { turned.rows[row] |= u32(1) << (31 - column) }
    }
  }

  turned
}

test "turning agrees with moving a pixel at a time" (seed: u32) {
  var rng = random.new(seed), screen = Screen {}
  for edit row in screen.rows { row = u32.wrap(rng.next()) }
  var expected = screen
  for turns in 0..5 {
    expect screen.turned(turns) == expected and screen.turned(turns - 4) == expected
    expected = plain_quarter_turn(expected)
  }
}

test "a clockwise turn takes the top left corner to the top right" {
  var screen = Screen {}
  screen.rows[0] = 0x8000_0000
  expect screen.has_ink(0, 0) and screen.turned(1).has_ink(31, 0)
}

const sheet = read_sheet("corners\n##. #\n#.. .\n\ndot\n#\n")

test "a sheet is read as strips of sprites" {
  expect sheet.map(strip => strip.size) == [2, 1]
  expect sheet[0][0] == Sprite { width: 3, rows: [0xc000_0000, 0x8000_0000] }
  expect sheet[0][0].mirrored() == Sprite { width: 3, rows: [0x6000_0000, 0x2000_0000] }
}

test "a sprite is cut off at the screen's edges" {
  var screen = Screen {}
  screen.draw(sheet[0][0], -1, 0)
  screen.draw(sheet[0][0], 31, 31)
  screen.draw(sheet[0][0], 5, -1)
  screen.draw(sheet[0][0], 32, 5)
  expect screen.rows[0] == 0x8400_0000 and screen.rows[31] == 1
  expect screen.rows.count(row => row != 0) == 2
}

test "a sprite in front has a blank border" {
  var screen = Screen { rows: [0xffff_ffff; 32] }
  screen.draw_in_front(sheet[1][0], 3, 1)
  expect screen.rows[..4] == [0x83ff_ffff, 0x93ff_ffff, 0x83ff_ffff, 0xffff_ffff]
}
