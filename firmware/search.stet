// A traveler's search for a way round shut rooms, which it makes by following the wall.
//
// If the destination can be reached at all, a lap of that wall has a closer room. The other way
// round may be far shorter, so if it strays too far, it makes a new attempt with its other hand,
// and allows twice the distance.

// The last attempt lets it stray any distance.
const max_attempts = 15
pub type Attempt = u8 where 1 <= it <= max_attempts

pub data Search { attempt: Attempt = 1 }

// The hand that it keeps on the wall, and which way that has it look for the next door.
internal table Hand | clockwise: Int {
  left              | 1
  right             | -1
}

internal fn Search.hand(self) -> Hand {
  if @attempt % 2 == 0 { :left } else { :right }
}

// Whether it may go on, when it's this many rooms farther away than it has been.
internal fn Search.allows(self, strayed: Int) -> Bool { strayed <= 2 << @attempt }

internal fn Search.next(self) -> Search { Search { attempt: min(@attempt + 1, max_attempts) } }
