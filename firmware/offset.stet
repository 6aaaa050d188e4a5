import ./serial { max_cubes }
import ./side { Side }

pub type Span = i16 where it > -max_cubes

// Where a destination lies from a cube, in rooms toward that cube's own right and top. It doesn't
// depend on addresses, so a new leader doesn't make it wrong. Zero stands for not knowing, since a
// cube that isn't the destination can't be in the same place as it.
//
// On the wire, an offset counts from the cube that receives it, and its top is the way it's going.
pub data Offset { x: Span, y: Span }

pub const unknown = Offset { x: 0, y: 0 }

// How a cube tells a neighbor that it's the destination itself.
pub const just_behind = Offset { x: 0, y: -1 }

pub fn Offset.distance(self) -> u16 { u16(@x.abs()) + u16(@y.abs()) }

// Only an offset that moves have made untrue can go out of range, and then it's dropped.
pub fn Offset.sent_through(self, edge: Side) -> Offset {
  if self == unknown { return unknown }
  ahead = @turned(Side.top.seen_with(edge))
  Offset { x: ahead.x, y: Span.of(Int(ahead.y) - 1) else return unknown }
}

// Whether the neighbor at this edge is the destination, or the end of an offset's range.
pub fn Offset.ends_at(self, edge: Side) -> Bool {
  self != unknown and @sent_through(edge) == unknown
}

pub fn Offset.received_at(self, edge: Side) -> Offset { @turned(edge.opposite()) }

// Turns the offset so that what was its top points to this side.
fn Offset.turned(self, top: Side) -> Offset {
  match top {
    :top => self
    :right => Offset { x: @y, y: -@x }
    :bottom => Offset { x: -@x, y: -@y }
    :left => Offset { x: -@y, y: @x }
  }
}

// The two sides that lead closer, with the farther way to go first. They may be the same.
pub fn Offset.sides(self) -> [Side; 2] {
  across: Side = if @x > 0 { :right } else { :left }
  along: Side = if @y > 0 { :top } else { :bottom }
  if @x.abs() >= @y.abs() {
    [across, if @y == 0 { across } else { along }]
  } else {
    [along, if @x == 0 { along } else { across }]
  }
}
