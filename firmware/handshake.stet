// One cube's half of the handovers between it and one other cube, in both directions.
//
//     1. The giver stops showing the resident, and signals an offer.
//     2. The taker answers that it took the resident, who is active again, or that it's full.
//     3. The giver forgets the resident, or takes it back, and withdraws the offer.
//     4. The taker withdraws its answer, and the giver may offer again.
//
// A signal says how things stand and not what just happened, so hearing it twice does no harm.
// After a break, each cube just repeats its signal. rules/rejoining.stet has the proof.
//
// If two offers cross, and either resident has an errand, the cubes trade: each takes the other's
// resident into the place that it was keeping for its own. That's how full rooms are unjammed. Both
// cubes come to the same decision, so neither resident is turned back.

import ./resident { Resident }

// A cube is `unsure` until it has heard that no answer to an earlier offer is still standing.
// It's `trading` if it has given the place of the resident on offer to a guest.
pub type Giving = unsure | ready | offering(Resident) | trading(Resident)
pub type Answer = silent | took | full
pub data Signal { offer: Resident?, answer: Answer }

// The residents that a signal makes active in the cube that hears it.
pub data Entrants { guest: Resident? = none, turned_back: Resident? = none }

pub type Handshake {
  pub readonly giving: Giving = :unsure,
  pub readonly answer: Answer = :silent,
  pub readonly has_news: Bool = true,
}

pub fn Handshake.new() -> Handshake { Handshake {} }

// A handshake that was put away after a break, and so has its signal to repeat.
internal fn Handshake.restored(giving: Giving, answer: Answer) -> Handshake {
  Handshake { giving, answer }
}

// The resident must no longer be active in this cube.
pub fn Handshake.offer(edit self, resident: Resident) {
  require @giving is :ready

  @giving = :offering(resident)
  @has_news = true
}

pub fn Handshake.offered(self) -> Resident? {
  if @giving is :offering(resident) | :trading(resident) { resident } else { none }
}

// Returns the signal to send, unless the other cube has already been sent it.
pub fn Handshake.next_signal(edit self) -> Signal? {
  if not @has_news { return none }
  @has_news = false
  Signal { offer: @offered(), answer: @answer }
}

pub fn Handshake.hear(edit self, signal: Signal, has_room: Bool) -> Entrants {
  spec has_place = has_room or (old self).is_trade(signal)

  claim result.guest == if has_place and old @answer is :silent { signal.offer } else { none }

  is_trade = @is_trade(signal)
  if is_trade and @giving is :offering(resident) { @giving = :trading(resident) }
  guest = @hear_offer(signal.offer, has_room or is_trade)
  Entrants { guest, turned_back: @hear_answer(signal.answer) }
}

// Whether the signal brings a new offer, which has crossed with one of ours that it doesn't refuse.
pub fn Handshake.is_trade(self, signal: Signal) -> Bool {
  @giving is :offering(ours)
    and signal.offer is some(theirs)
    and @answer is :silent
    and signal.answer is not :full
    and may_trade(ours, theirs)
}

pub fn may_trade(one: Resident, other: Resident) -> Bool {
  one.destination is not none or other.destination is not none
}

fn Handshake.hear_offer(edit self, offer: Resident?, has_room: Bool) -> Resident? {
  is_answered = @answer is not :silent
  if is_answered == (offer is not none) { return none }
  @answer = if is_answered { :silent } else if has_room { :took } else { :full }
  @has_news = true
  if @answer is :took { offer } else { none }
}

fn Handshake.hear_answer(edit self, answer: Answer) -> Resident? {
  resident = @offered() else {
    @giving = if answer is :silent { :ready } else { :unsure }
    return none
  }

  // No cube refuses its half of a trade. If one did, there would be no place to come back to.
  if answer is :silent or (answer is :full and @giving is :trading(_)) { return none }
  @giving = :unsure
  @has_news = true
  if answer is :full { resident } else { none }
}

// The contact broke, and any signal on its way was lost. A refusal can be forgotten: either the
// giver heard it, or it will offer again and get a new answer.
pub fn Handshake.interrupt(edit self) {
  claim @is_unfinished() == (old self).is_unfinished()
  claim if not @is_unfinished() { self == Handshake.new() }

  if @giving is :ready { @giving = :unsure }
  if @answer is :full { @answer = :silent }
  @has_news = true
}

// Whether forgetting this handshake could lose a resident, or make two of one.
pub fn Handshake.is_unfinished(self) -> Bool { @offered() is not none or @answer is :took }

// The handshake as a break leaves it.
pub spec fn Handshake.interrupted(self) -> Handshake {
  var next = self
  next.interrupt()
  next
}

// The handshake once it has heard the signal, if there is one.
pub spec fn Handshake.told(self, signal: Signal?, has_room: Bool) -> Handshake {
  var next = self
  if signal is some(heard) { _ = next.hear(heard, has_room) }
  next
}

// Whether `before` can turn into this by hearing the signal, and then perhaps making an offer.
pub spec fn Handshake.follows(self, before: Handshake, signal: Signal?) -> Bool {
  told = before.told(signal, @answer is :took)
  is_new_offer = told.giving is :ready and @giving is :offering(_)
  @answer == told.answer and (@giving == told.giving or is_new_offer)
}

// How many times the resident comes into the cube as that happens, less the times that it leaves.
pub spec fn Handshake.gain(self, before: Handshake, signal: Signal?, resident: Resident) -> Int {
  is_guest = signal?.offer == resident and before.answer is :silent and @answer is :took
  is_turned_back = signal?.answer == :full and before.giving == :offering(resident)
  is_offered = before.offered() is none and @offered() == resident
  Int(is_guest) + Int(is_turned_back) - Int(is_offered)
}

// The same, except for whether the signal has been sent.
pub spec fn Handshake.stands_as(self, other: Handshake) -> Bool {
  @giving == other.giving and @answer == other.answer
}
