// What keeps the handshake between two cubes sound.

import ../firmware/handshake { Handshake, Signal, may_trade }
import ../firmware/resident { Resident }

// One of two cubes, with the signal that it has sent and the other hasn't heard yet.
pub data End { handshake: Handshake = Handshake.new(), in_flight: Signal? = none }

// How many offers of the watched resident are standing and haven't been taken.
pub spec fn times_between(watched: Resident, a: End, b: End) -> Int {
  Int(a.handshake.offered() == watched and b.handshake.answer is not :took)
    + Int(b.handshake.offered() == watched and a.handshake.answer is not :took)
}

// No offer or answer, standing or on its way, can be mistaken for part of another handover.
pub spec fn is_sound(giver: End, taker: End) -> Bool {
  answer = taker.handshake.answer
  sent_offer = giver.in_flight?.offer
  is_withdrawing = giver.in_flight is not none and sent_offer is none
  is_clear = answer is :silent and sent_offer is none
  match giver.handshake.giving {
    :ready => is_clear and (taker.in_flight is none or taker.in_flight?.answer == :silent)
    :unsure => (sent_offer is none or answer is not :silent)
      and (taker.in_flight?.answer != :silent or is_clear)
    :offering(resident) | :trading(resident) => (sent_offer is none or sent_offer == resident)
      and (not is_withdrawing or answer is :silent)
      and (taker.in_flight is none
        or taker.in_flight?.answer == :silent
        or taker.in_flight?.answer == answer)
      and keeps_bargain(resident, giver, taker)
  }
}

// If either cube trades, so does the other. `resident` is the one that the giver has on offer.
spec fn keeps_bargain(resident: Resident, giver: End, taker: End) -> Bool {
  sent = giver.in_flight
  would_trade = taker.handshake.answer is :silent
    and taker.handshake.giving is :offering(other)
    and may_trade(resident, other)
  if giver.handshake.giving is :trading(_) {
    taker.handshake.answer is :took
      or (would_trade
        and giver.handshake.answer is :took
        and (sent?.answer != :took or sent?.offer is not none))
  } else {
    not (would_trade
      and giver.handshake.answer is :full
      and sent?.offer is not none
      and sent?.answer == :silent)
  }
}

// In a tick, a handshake hears a signal or none and may make an offer, or else it's cut off.
pub spec fn End.hears(self, before: End, other: End, heard: Signal?) -> Bool {
  opaque

  is_cut_off = other.in_flight is none
    and before.in_flight is none
    and @handshake == before.handshake.interrupted()
  is_cut_off or @handshake.follows(before.handshake, heard)
}

// Its signal is `delivered`, or lost, or still on its way. Then it may send one that's up to date.
pub spec fn End.sends(self, before: End, delivered: Signal?) -> Bool {
  opaque

  (delivered is none or delivered == before.in_flight) and match @in_flight {
    none => true
    some(signal) if delivered != before.in_flight => signal == before.in_flight
    some(signal) => signal.offer == @handshake.offered() and signal.answer == @handshake.answer
  }
}

// Two ends that take a tick together stay sound, and their cubes gain just what was between them
// and no longer is.
pub proof fn tick_is_sound(a: End, b: End, next_a: End, next_b: End, to_a: Signal?, to_b: Signal?) {
  require is_sound(a, b), is_sound(b, a)
  require next_a.hears(a, b, to_a),
    next_a.sends(a, to_b),
    next_b.hears(b, a, to_b),
    next_b.sends(b, to_a)

  claim is_sound(next_a, next_b)
  claim every resident: Resident {
    gain = next_a.handshake.gain(a.handshake, to_a, resident)
    gain <= times_between(resident, a, b)
      and gain
          + next_b.handshake.gain(b.handshake, to_b, resident)
          + times_between(resident, next_a, next_b)
        == times_between(resident, a, b)
  }
}
