// The handshakes that were cut off, each kept until its other cube touches any edge again.

import ./handshake { Handshake }
import ./parked { Parked }
import ./serial { Serial }

// The most unfinished handshakes that a cube can have, counting those at its edges.
pub const max_unfinished = 12

// An entry whose handshake is finished is a free place.
pub data Entry { peer: Serial = 0, parked: Parked = Parked.new() }

pub fn Entry.awaited(self) -> Serial? {
  if @parked.is_unfinished() { @peer } else { none }
}

pub type Ledger { pub readonly entries: [Entry; max_unfinished] = [Entry {}; max_unfinished] }

pub fn Ledger.new() -> Ledger { Ledger {} }

internal fn Ledger.suspend(edit self, peer: Serial, handshake: Handshake) {
  proved require not handshake.is_unfinished() or @size() < max_unfinished

  claim never panics
  claim @times_listed(peer) == (old self).times_listed(peer) + Int(handshake.is_unfinished())
  claim if (old self).times_listed(peer) == 0 { @handshake_with(peer) == handshake.interrupted() }
  claim @differs_only_for(peer, old self)

  if not handshake.is_unfinished() { return }
  place = @entries.find_where(entry => entry.awaited() is none) else panic("a place was kept")
  @entries[place] = Entry { peer, parked: Parked.of(handshake) }
}

// Takes out the handshake with this peer, or starts a new one.
pub fn Ledger.resume(edit self, peer: Serial) -> Handshake {
  claim result == (old self).handshake_with(peer)
  claim @times_listed(peer) == max((old self).times_listed(peer) - 1, 0)
  claim @differs_only_for(peer, old self)

  for edit entry in @entries {
    if entry.awaited() == peer { return replace(edit entry, Entry {}).parked.handshake() }
  }

  Handshake.new()
}

pub fn Ledger.size(self) -> Int { @entries.count(entry => entry.awaited() is not none) }

pub fn Ledger.count(self, matches: fn(Handshake) -> Bool) -> Int {
  @entries.count(entry => entry.awaited() is not none and matches(entry.parked.handshake()))
}

pub spec fn Ledger.times_listed(self, peer: Serial) -> Int {
  opaque

  claim result >= 0

  @entries.count(entry => entry.awaited() == peer)
}

// A handshake that isn't listed is as good as new.
pub spec fn Ledger.handshake_with(self, peer: Serial) -> Handshake {
  opaque

  claim result == result.interrupted()
  claim (@times_listed(peer) > 0) == result.is_unfinished()

  place = @entries.find_where(entry => entry.awaited() == peer) else return Handshake.new()
  @entries[place].parked.handshake()
}

pub proof fn entries_are_found(ledger: Ledger) {
  require every peer: Serial { ledger.times_listed(peer) <= 1 }

  claim every entry in ledger.entries {
    if entry.awaited() is some(peer) { ledger.handshake_with(peer) == entry.parked.handshake() }
  }
}

spec fn Ledger.differs_only_for(self, peer: Serial, before: Ledger) -> Bool {
  every other: Serial {
    other == peer
      or (@times_listed(other) == before.times_listed(other)
        and @handshake_with(other) == before.handshake_with(other))
  }
}
