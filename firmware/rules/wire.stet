// How a transmitter and the receiver across a contact keep in step. Between two ticks, one byte is
// on its way from the one to the other.

part of wire

spec fn Receiver.filled(self, byte: u8) -> Frame {
  var frame = @frame
  frame[@received] = byte
  frame
}

spec fn Receiver.is_completed_by(self, byte: u8) -> Bool {
  @received + 1 >= size_of(@filled(byte)[0])
}

pub spec fn Receiver.completed_by(self, byte: u8) -> Message? {
  opaque

  if @is_completed_by(byte) { decode(@filled(byte)) } else { none }
}

// The byte is idle, or leaves a message unfinished, or finishes one that can be read.
pub spec fn Receiver.accepts(self, byte: u8) -> Bool {
  opaque

  @is_idling(byte) or not @is_completed_by(byte) or @completed_by(byte) is not none
}

spec fn Receiver.is_idling(self, byte: u8) -> Bool { @received == 0 and byte == idle }

pub spec fn Receiver.has_received(self, before: Receiver, byte: u8) -> Bool {
  opaque

  if before.is_idling(byte) {
    self == before
  } else if before.is_completed_by(byte) {
    self == Receiver.new()
  } else {
    @frame == before.filled(byte) and @received == before.received + 1
  }
}

// A busy transmitter sends its next byte. Any other idles, or begins the message that's `started`.
pub spec fn Transmitter.has_sent(self, before: Transmitter, byte: u8) -> Bool {
  opaque

  if before.is_busy() {
    @frame == before.frame and @sent == before.sent + 1 and byte == @frame[before.sent]
  } else if byte == idle {
    self == before
  } else {
    @sent == 1 and byte == @frame[0]
  }
}

// The message, if this byte was its first.
pub spec fn Transmitter.started(self, byte: u8) -> Message? {
  opaque

  if @sent == 1 and byte != idle { decode(@frame) } else { none }
}

// The receiver has all that was sent of the current message, apart from the byte on its way.
pub spec fn is_in_step(transmitter: Transmitter, byte: u8, receiver: Receiver) -> Bool {
  opaque

  (every at in 0..max_size {
    receiver.frame[at] == if at < receiver.received { transmitter.frame[at] } else { 0 }
  })
    and if receiver.is_idling(byte) {
      not transmitter.is_busy()
    } else {
      transmitter.sent == receiver.received + 1 and byte == transmitter.frame[receiver.received]
    }
}

// The message that the transmitter has begun and the receiver hasn't yet returned.
pub spec fn in_flight(transmitter: Transmitter, byte: u8, receiver: Receiver) -> Message? {
  opaque

  if receiver.is_idling(byte) { none } else { decode(transmitter.frame) }
}

// A message is received as it was sent, once, in the tick after its last byte leaves. Until then
// one of the two ends can tell whether it's a ballot.
pub proof fn delivers(transmitter: Transmitter, byte: u8, receiver: Receiver) {
  require is_in_step(transmitter, byte, receiver)

  spec message = in_flight(transmitter, byte, receiver)

  claim receiver.accepts(byte)
  claim receiver.completed_by(byte) == if transmitter.is_busy() { none } else { message }
  claim message is not none or not transmitter.is_busy()
  claim (message is some(:ballot(_)))
    == (transmitter.is_sending_ballot() or receiver.is_receiving_ballot())
}

pub proof fn stays_in_step(
  transmitter: Transmitter,
  byte: u8,
  receiver: Receiver,
  next_transmitter: Transmitter,
  next_byte: u8,
  next_receiver: Receiver,
) {
  require is_in_step(transmitter, byte, receiver)
  require next_transmitter.has_sent(transmitter, next_byte),
    next_receiver.has_received(receiver, byte)

  claim is_in_step(next_transmitter, next_byte, next_receiver)
  claim in_flight(next_transmitter, next_byte, next_receiver)
    == if transmitter.is_busy() {
      in_flight(transmitter, byte, receiver)
    } else {
      next_transmitter.started(next_byte)
    }
}

pub proof fn starts_in_step(message: Message, transmitter: Transmitter, byte: u8) {
  require transmitter.has_sent(Transmitter.new(message), byte)

  claim is_in_step(transmitter, byte, Receiver.new())
  claim in_flight(transmitter, byte, Receiver.new()) == message
}
