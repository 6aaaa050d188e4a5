// The handshakes that were cut off, each kept until its other cube touches any edge again.

import ./handshake { Handshake }
import ./serial { Serial }

// The most unfinished handshakes that a cube can have, counting those at its edges.
pub const max_unfinished = 12

pub data Entry { peer: Serial, handshake: Handshake }

pub type Ledger { pub readonly entries: [Entry?; max_unfinished] = [none; max_unfinished] }
  claim every place in @entries {
    if place is some(entry) {
      entry.handshake.is_unfinished() and entry.handshake == entry.handshake.interrupted()
    }
  }

pub fn Ledger.new() -> Ledger { Ledger {} }

internal fn Ledger.suspend(edit self, peer: Serial, take handshake: Handshake) {
  proved require not handshake.is_unfinished() or @count(_ => true) < max_unfinished

  claim never panics
  claim @times_listed(peer) == (old self).times_listed(peer) + Int(handshake.is_unfinished())
  claim if (old self).times_listed(peer) == 0 { @handshake_with(peer) == handshake.interrupted() }
  claim @differs_only_for(peer, old self)

  if not handshake.is_unfinished() { return }
  handshake.interrupt()
  place = @entries.find_where(entry => entry is none) else panic("a place was kept")
  @entries[place] = Entry { peer, handshake }
}

// Takes out the handshake with this peer, or starts a new one.
pub fn Ledger.resume(edit self, peer: Serial) -> Handshake {
  claim result == (old self).handshake_with(peer)
  claim @times_listed(peer) == max((old self).times_listed(peer) - 1, 0)
  claim @differs_only_for(peer, old self)

  for edit place in @entries {
    if place?.peer == peer and place.take() is some(entry) { return entry.handshake }
  }

  Handshake.new()
}

pub fn Ledger.count(self, matches: fn(Handshake) -> Bool) -> Int {
  @entries.count(place => place is some(entry) and matches(entry.handshake))
}

pub spec fn Ledger.times_listed(self, peer: Serial) -> Int {
  opaque

  claim result >= 0

  @entries.count(place => place?.peer == peer)
}

// A handshake that isn't listed is as good as new.
pub spec fn Ledger.handshake_with(self, peer: Serial) -> Handshake {
  opaque

  claim result == result.interrupted()
  claim (@times_listed(peer) > 0) == result.is_unfinished()

  place = @entries.find_where(each => each?.peer == peer) else return Handshake.new()
  @entries[place]?.handshake else Handshake.new()
}

pub proof fn entries_are_found(ledger: Ledger) {
  require every peer: Serial { ledger.times_listed(peer) <= 1 }

  claim every place in ledger.entries {
    if place is some(entry) { ledger.handshake_with(entry.peer) == entry.handshake }
  }
}

spec fn Ledger.differs_only_for(self, peer: Serial, before: Ledger) -> Bool {
  every other: Serial {
    other == peer
      or (@times_listed(other) == before.times_listed(other)
        and @handshake_with(other) == before.handshake_with(other))
  }
}
