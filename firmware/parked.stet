// An interrupted handshake in half the bytes, since a ledger may have to keep a dozen.

import ./handshake { Answer, Giving, Handshake }
import ./resident { Look, Resident }
import ./serial { Serial }

// The other fields describe the resident on offer, if the flags say that there is one.
pub type Parked {
  home: Serial = 0,
  destination: Serial = 0,
  look: Look = :gentleman,
  flags: u8 = 0,
}

const took_flag: u8 = 1
const offer_flag: u8 = 2
const trade_flag: u8 = 4
const errand_flag: u8 = 8

pub fn Parked.new() -> Parked { Parked {} }

pub fn Parked.of(handshake: Handshake) -> Parked {
  claim result.handshake() == handshake.interrupted()

  var flags = if handshake.answer is :took { took_flag } else { 0 }
  Resident { home, look, destination } = handshake.offered() else return Parked { flags }
  flags |= offer_flag
  if handshake.giving is :trading(_) { flags |= trade_flag }
  if destination is not none { flags |= errand_flag }
  Parked { home, destination: destination else 0, look, flags }
}

pub fn Parked.handshake(self) -> Handshake {
  answer: Answer = if @has(took_flag) { :took } else { :silent }
  if not @has(offer_flag) { return Handshake.restored(:unsure, answer) }
  var resident = Resident { home: @home, look: @look }
  if @has(errand_flag) { resident.destination = @destination }
  giving: Giving = if @has(trade_flag) { :trading(resident) } else { :offering(resident) }
  Handshake.restored(giving, answer)
}

pub fn Parked.is_unfinished(self) -> Bool {
  claim result == @handshake().is_unfinished()

  @has(took_flag | offer_flag)
}

fn Parked.has(self, flag: u8) -> Bool { (@flags & flag) != 0 }
