// A resident who's caught between two cubes reappears when they rejoin. Nothing else proves that.
//
// The law is about two handshakes, taken apart from all else that their cubes do, and it calls the
// functions that the cubes really run. No module imports this file, which is only here for its
// proof.

import ../firmware/handshake { Handshake, Signal }
import ../firmware/resident { Resident }
import ./handover { End, is_sound, times_between }

// What can happen at one of the two cubes. A signal can be delayed for any time.
pub type Event = offer(Resident) | send | hear_with_room | hear_when_full | separate
pub data Step { is_at_first: Bool, event: Event }

// Follows one resident while two cubes hand it and others to and fro, and are separated at any
// moments. It's never active twice over. Once they've rejoined and exchanged two signals each, it's
// active exactly once.
pub fn resident_is_never_doubled_or_lost(
  watched: Resident,
  steps: [Step],
  has_room: [Bool; 4],
) -> Bool {
  claim result

  var first = End {}, second = End {}, times_active = 1
  for step in steps {
    // No step leaves a stale signal about, so the resident is always either active or between.
    invariant is_sound(first, second) and is_sound(second, first)
    invariant times_active + times_between(watched, first, second) == 1

    if step.is_at_first {
      times_active += happen(step.event, edit first, edit second, watched, times_active > 0)
    } else {
      times_active += happen(step.event, edit second, edit first, watched, times_active > 0)
    }

    if times_active > 1 { return false }
  }

  times_active + rejoin(edit first, edit second, watched, has_room) == 1
}

// Returns how the number of active copies of the watched resident changed.
fn happen(
  event: Event,
  edit here: End,
  edit there: End,
  watched: Resident,
  is_active: Bool,
) -> Int {
  proved require is_sound(here, there) and is_sound(there, here)

  claim is_sound(here, there) and is_sound(there, here)
  claim result + times_between(watched, here, there) == times_between(watched, old here, old there)
  claim result >= if is_active { -1 } else { 0 }

  match event {
    :offer(resident) => {
      if here.handshake.giving is not :ready or (resident == watched and not is_active) { return 0 }
      here.handshake.offer(resident)
      return -Int(resident == watched)
    }
    :send => if here.in_flight is none { here.in_flight = here.handshake.next_signal() }
    :hear_with_room | :hear_when_full => if there.in_flight.take() is some(signal) {
      return hear(edit here.handshake, signal, event is :hear_with_room, watched)
    }
    :separate => {
      cut_off(edit here)
      cut_off(edit there)
    }
  }

  0
}

// Separates the cubes one last time, and lets them talk. Either may be full at either signal.
fn rejoin(edit first: End, edit second: End, watched: Resident, has_room: [Bool; 4]) -> Int {
  proved require is_sound(first, second) and is_sound(second, first)

  claim result == times_between(watched, old first, old second)

  cut_off(edit first)
  cut_off(edit second)
  early = exchange(edit first.handshake, edit second.handshake, has_room[0], has_room[1], watched)
  early + exchange(edit first.handshake, edit second.handshake, has_room[2], has_room[3], watched)
}

fn exchange(
  edit a: Handshake,
  edit b: Handshake,
  a_has_room: Bool,
  b_has_room: Bool,
  watched: Resident,
) -> Int {
  from_a = a.next_signal()
  from_b = b.next_signal()
  var entries = 0
  if from_b is some(signal) { entries += hear(edit a, signal, a_has_room, watched) }
  if from_a is some(signal) { entries += hear(edit b, signal, b_has_room, watched) }
  entries
}

fn hear(edit hearer: Handshake, signal: Signal, has_room: Bool, watched: Resident) -> Int {
  entrants = hearer.hear(signal, has_room)
  Int(entrants.guest == watched) + Int(entrants.turned_back == watched)
}

fn cut_off(edit end: End) {
  end.handshake.interrupt()
  end.in_flight = none
}
