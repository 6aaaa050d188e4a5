// Who goes first when travelers are in each other's way. Nobody gives way to a lower rank, so the
// first in rank crosses each crowded room in about the same time.

// The ranks fall into three bands, from the highest to the lowest.
internal type Prospect =
  // A traveler starts at the top, and loses rank while it's held up, so it outranks any queue that
  // it comes to.
  | hopeful
  // One who finds that it has no way drops to the bottom of this band. It then climbs as time
  // passes, so all who are cut off get their turn to try again, and they never outrank those who
  // have yet to try.
  | cut_off
  // One whose destination is shut or silent has nothing to try, since a reply will say when that
  // changes. So it passes nobody, and then starts at the top again.
  | stalled

pub data Standing { rank: i16 }

pub const fresh = Standing { rank: i16.max_value() }
const least_hopeful = Standing { rank: 0 }
const just_cut_off = Standing { rank: i16.min_value() + 1 }
const stalled = Standing { rank: i16.min_value() }

internal fn Standing.prospect(self) -> Prospect {
  if self == stalled {
    :stalled
  } else if least_hopeful.outranks(self) {
    :cut_off
  } else {
    :hopeful
  }
}

internal fn Standing.outranks(self, other: Standing) -> Bool { @rank > other.rank }

// It has found that it has no way.
internal fn Standing.cut_off(edit self) {
  if @prospect() is not :stalled { self = just_cut_off }
}

// It has had to give way while it was waiting for a reply, which may never come.
internal fn Standing.stall(edit self) {
  if @prospect() is :hopeful { self = stalled }
}

internal fn Standing.hear_of_destination(edit self, is_shut: Bool) {
  if is_shut { self = stalled } else if @prospect() is :stalled { self = fresh }
}

internal fn Standing.age(edit self, is_held_up: Bool) {
  match @prospect() {
    :hopeful => if is_held_up and @outranks(least_hopeful) { @rank -= 1 }
    :cut_off => @rank += 1
    :stalled => {}
  }
}
