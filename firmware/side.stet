// The four sides of a square, in clockwise order, with the step that leads through each.
// x grows to the right and y grows upward, as floors do.
pub table Side | dx: i16 | dy: i16 {
  top          | 0       | 1
  right        | 1       | 0
  bottom       | 0       | -1
  left         | -1      | 0
}

// Where this side ends up when the square is turned clockwise. A negative count turns it back.
pub fn Side.turned(self, quarter_turns: Int) -> Side {
  claim Int(result) == (Int(self) + quarter_turns).floor_mod(4)

  match (Int(self) + quarter_turns.floor_mod(4)) % 4 {
    0 => :top
    1 => :right
    2 => :bottom
    else => :left
  }
}

pub fn Side.opposite(self) -> Side { @turned(2) }

// What this side is called by someone for whom `up` is the top.
pub fn Side.seen_with(self, up: Side) -> Side {
  claim result.turned(Int(up)) == self

  @turned(-Int(up))
}

expect Side.left.turned(1) == :top and Side.top.turned(-1) == :left
expect Side.top.turned(Int.min_value()) == :top
expect Side.right.seen_with(:right) == :top and Side.top.seen_with(:right) == :left
