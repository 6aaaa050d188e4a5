// The handshakes that were cut off, each kept until its other cube touches any edge again.

import ./handshake { Handshake }
import ./serial { Serial }

// The most unfinished handshakes that a cube can have, counting those at its edges.
pub const max_unfinished = 12

pub data Entry { peer: Serial, handshake: Handshake }

pub type Ledger { pub readonly entries: [Entry?; max_unfinished] = [none; max_unfinished] }
  claim every place in @entries {
    if place is some(entry) { entry.handshake.is_unfinished() }
  }

pub fn Ledger.new() -> Ledger { Ledger {} }

pub fn Ledger.suspend(edit self, peer: Serial, take handshake: Handshake) {
  proved require not handshake.is_unfinished() or @count(_ => true) < max_unfinished

  claim never panics

  if not handshake.is_unfinished() { return }
  handshake.interrupt()
  place = @entries.find_where(entry => entry is none) else panic("a place was kept")
  @entries[place] = Entry { peer, handshake }
}

// Takes out the handshake with this peer, or starts a new one.
pub fn Ledger.resume(edit self, peer: Serial) -> Handshake {
  for edit place in @entries {
    if place?.peer == peer and place.take() is some(entry) { return entry.handshake }
  }

  Handshake.new()
}

pub fn Ledger.count(self, matches: fn(Handshake) -> Bool) -> Int {
  @entries.count(place => place is some(entry) and matches(entry.handshake))
}
