// Who goes first when travelers are in each other's way. Nobody gives way to a lower rank, so the
// first in rank crosses each crowded room in about the same time.
//
// A traveler starts at the top, and loses rank while it's held up, so it outranks any queue that it
// comes to. One who finds that it has no way drops to the bottom. It then climbs as time passes, so
// all who are cut off get their turn to try again, and they never outrank those who have yet to
// try.
//
// One whose destination is shut or silent has nothing to try, since a reply will say when that
// changes. So it's stalled below all the rest and passes nobody, and then starts at the top again.

pub data Standing { rank: i16 }

pub const fresh = Standing { rank: i16.max_value() }
const thwarted = Standing { rank: i16.min_value() + 1 }
const stalled = Standing { rank: i16.min_value() }

// Whether it has found that it has no way, so that it's unlikely to be leaving soon.
pub fn Standing.is_queuing(self) -> Bool { @rank < 0 }

pub fn Standing.is_stalled(self) -> Bool { self == stalled }

internal fn Standing.thwart(edit self) {
  if not @is_stalled() { self = thwarted }
}

// It has had to give way while it was waiting for a reply, which may never come.
internal fn Standing.stall(edit self) {
  if not @is_queuing() { self = stalled }
}

internal fn Standing.hear_of_destination(edit self, is_shut: Bool) {
  if is_shut { self = stalled } else if @is_stalled() { self = fresh }
}

internal fn Standing.age(edit self, is_held_up: Bool) {
  if @is_stalled() { return }
  if @is_queuing() { @rank += 1 } else if is_held_up and @rank > 0 { @rank -= 1 }
}
