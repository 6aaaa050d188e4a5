pub const screen_size = 32

// A square of one-bit pixels. The first row is the top one, and a row's highest bit is its leftmost
// pixel. A set bit is ink.
pub data Screen { rows: [u32; screen_size] = [0; screen_size] }

// Rows count down from the top.
pub fn Screen.has_ink(self, column: Int, row: Int) -> Bool {
  require 0 <= column < screen_size, 0 <= row < screen_size

  ((@rows[row] >> (screen_size - 1 - column)) & 1) == 1
}

// The picture turned clockwise. A negative count turns it the other way.
pub fn Screen.turned(self, quarter_turns: Int) -> Screen {
  claim every column in 0..32 {
    every row in 0..32 {
      result.has_ink(column, row) == match quarter_turns.floor_mod(4) {
        0 => @has_ink(column, row)
        1 => @has_ink(row, 31 - column)
        2 => @has_ink(31 - column, 31 - row)
        else => @has_ink(31 - row, column)
      }
    }
  }

  var rows = @rows
  turns = quarter_turns.floor_mod(4)
  if turns is 1 | 2 { rows.reverse() }
  if turns is 2 | 3 { mirror(edit rows) }
  if turns is 1 | 3 { transpose(edit rows) }
  Screen { rows }
}

fn mirror(edit rows: [u32; screen_size]) {
  claim every column in 0..32 {
    every row in 0..32 {
      Screen { rows }.has_ink(column, row) == Screen { rows: old rows }.has_ink(31 - column, row)
    }
  } by bits

  for edit row in rows { row = row.reverse_bits() }
}

// Swaps the two off-diagonal quarters of the square, then those of each quarter, and so on.
fn transpose(edit rows: [u32; screen_size]) {
  claim every column in 0..32 {
    every row in 0..32 {
      Screen { rows }.has_ink(column, row) == Screen { rows: old rows }.has_ink(row, column)
    }
  } by bits

  swap_quarters(edit rows, 16, 0x0000_ffff)
  swap_quarters(edit rows, 8, 0x00ff_00ff)
  swap_quarters(edit rows, 4, 0x0f0f_0f0f)
  swap_quarters(edit rows, 2, 0x3333_3333)
  swap_quarters(edit rows, 1, 0x5555_5555)
}

inline fn swap_quarters(edit rows: [u32; screen_size], width: Int, right_halves: u32) {
  for start in 0..screen_size by 2 * width {
    for upper in start..start + width {
      difference = (rows[upper] ^ (rows[upper + width] >> width)) & right_halves
      rows[upper] ^= difference
      rows[upper + width] ^= difference << width
    }
  }
}

// A picture up to a screen wide, with its rows laid out as a screen's are.
internal data Sprite { width: Int, rows: List<u32> }

// Reads a sheet of sprites. A line that begins with a letter titles a new strip, whose sprites
// stand side by side with spaces between them. A # is ink.
internal fn read_sheet(sheet: [u8]) -> List<List<Sprite>> {
  var strips = List<List<Sprite>>()
  for line in sheet.split('\n') {
    first = line.first() else continue
    if first.is_letter() {
      strips.push([])
      continue
    }

    edit strip = strips[strips.size - 1]
    for index, pixels in line.words().list() {
      if index == strip.size { strip.push(Sprite { width: pixels.size, rows: [] }) }
      if pixels.size != strip[index].width { panic("a sprite's rows differ in width") }
      strip[index].rows.push(read_row(pixels))
    }
  }

  strips
}

fn read_row(pixels: [u8]) -> u32 {
  var row: u32 = 0
  for column, pixel in pixels { row |= u32(pixel == '#') << (screen_size - 1 - column) }
  row
}

internal fn Sprite.mirrored(self) -> Sprite {
  Sprite { width: @width, rows: @rows.map(row => row.reverse_bits() << (screen_size - @width)) }
}

// Adds a sprite's ink, with its top left corner at the given pixel. What's off the screen is cut
// off.
internal fn Screen.draw(edit self, sprite: Sprite, left: Int, top: Int) {
  for index, pixels in sprite.rows {
    if edit @rows.get(top + index) is some(row) { row |= shifted(pixels, left) }
  }
}

// Draws a sprite with a blank border, so that it stands out from what's behind.
internal fn Screen.draw_in_front(edit self, sprite: Sprite, left: Int, top: Int) {
  for index, pixels in sprite.rows {
    var halo: u32 = 0
    for offset in -2..=2 { halo |= shifted(pixels, left + offset) }
    for near in top + index - 1..=top + index + 1 {
      if edit @rows.get(near) is some(row) { row &= ~halo }
    }
  }

  @draw(sprite, left, top)
}

fn shifted(pixels: u32, left: Int) -> u32 {
  if left.abs() >= screen_size { return 0 }
  if left >= 0 { pixels >> left } else { pixels <<% -left }
}
