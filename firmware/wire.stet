// The bytes that cross an edge. A message's first byte gives its kind and so its size, and numbers
// are little-endian.
//
//     idle      00000000
//     shut      00000001
//     call      0010000u  cube:2 luck:2 zeros:4      u is set if it's going up to a parent
//     reply     001000su  cube:2 luck:2 x:2 y:2      s is set if it's shut, and x or y isn't 0
//     hello     01000000  serial:2
//     luggage   011gssss  home:2 closest:2 x:2 y:2   g is set if it's giving way, s is its search's
//                         landmark:2 turns:2         attempt or 0 for none, w the swerves, and l
//                         00wwllll rank:2            the landmarks
//     ballot    100000hh  term:4 leader:2 x:2 y:2    h is the heading
//     signal    110000aa                             a is the answer
//     offer     111lllaa  home:2                     a signal with an offer, where l is the look
//     errand    101lllaa  home:2 destination:2       an offer of a resident who has an errand
//
// A contact delivers every byte or breaks, and both ends start afresh after a break. So messages
// need no checksum or marker.

part rules/wire

import ./election { Ballot }
import ./handshake { Answer, Signal }
import ./lap { Landmarks, Lap, Swerves, Turns }
import ./note { Note }
import ./offset { Offset, Span, unknown }
import ./relay { Bulletin, Call, Reply }
import ./resident { Look, Resident }
import ./route { Luggage }
import ./search { Attempt, Search }
import ./serial { Serial }
import ./side { Side }
import ./standing { Standing }

pub type Message = hello(Serial) | ballot(Ballot) | signal(Signal) | note(Note)

pub const idle: u8 = 0
const shut_tag: u8 = 0x01
const bulletin_tag: u8 = 0x20
const hello_tag: u8 = 0x40
const luggage_tag: u8 = 0x60
const ballot_tag: u8 = 0x80
const errand_tag: u8 = 0xa0
const signal_tag: u8 = 0xc0
const offer_tag: u8 = 0xe0

const max_size = 16

// A message's bytes, followed by zeros.
type Frame = [u8; max_size]
type Count = u8 where it <= max_size

// A message's size, by the top three bits of its tag. It's looked up for every byte that's
// received, and a `match` is slower.
const sizes: [Count; 8] = [
  1,         // idle or shut
  9,         // call or reply
  3,         // hello
  max_size,  // luggage
  11,        // ballot
  5,         // errand
  1,         // signal
  3,         // offer
]

fn size_of(first_byte: u8) -> Count { sizes[first_byte >> 5] }

fn encode(message: Message) -> Frame {
  claim decode(result) == message
  claim every at in size_of(result[0])..max_size { result[at] == 0 }

  var frame: Frame = [0; max_size]
  match message {
    :hello(serial) => {
      frame[0] = hello_tag
      frame.store_le16(1, serial)
    }
    :ballot(ballot) => {
      frame[0] = ballot_tag | u8(Int(ballot.heading))
      frame.store_le32(1, ballot.term)
      frame.store_le16(5, ballot.leader)
      frame.store_le16(7, u16.wrap(ballot.x))
      frame.store_le16(9, u16.wrap(ballot.y))
    }
    :signal(Signal { offer: none, answer }) => frame[0] = signal_tag | u8(Int(answer))
    :signal(Signal { offer: some(resident), answer }) => {
      tag = if resident.destination is none { offer_tag } else { errand_tag }
      frame[0] = tag | (u8(Int(resident.look)) << 2) | u8(Int(answer))
      frame.store_le16(1, resident.home)
      if resident.destination is some(destination) { frame.store_le16(3, destination) }
    }
    :note(:up(bulletin) | :down(bulletin)) => {
      frame[0] = bulletin_tag | u8(message is :note(:up(_)))
      frame.store_le16(1, bulletin.original_call().cube)
      frame.store_le16(3, bulletin.original_call().luck)
      if bulletin is :reply(reply) {
        frame[0] |= u8(reply.is_shut) << 1
        store_offset(edit frame, reply.offset)
      }
    }
    :note(:luggage(luggage)) => {
      attempt: u8 = luggage.search?.attempt else 0
      frame[0] = luggage_tag | (u8(luggage.is_giving_way) << 4) | attempt
      frame.store_le16(1, luggage.home)
      frame.store_le16(3, luggage.closest)
      store_offset(edit frame, luggage.offset)
      frame.store_le16(9, luggage.lap.landmark)
      frame.store_le16(11, u16.wrap(luggage.lap.turns))
      frame[13] = (luggage.lap.swerves << 4) | luggage.lap.landmarks
      frame.store_le16(14, u16.wrap(luggage.standing.rank))
    }
    :note(:shut) => frame[0] = shut_tag
  }

  frame
}

fn load_bulletin(frame: Frame) -> Bulletin? {
  call = Call { cube: try Serial.of(frame.load_le16(1)), luck: frame.load_le16(3) }
  offset = try load_offset(frame)
  if offset == unknown { return :call(call) }
  :reply(Reply { call, offset, is_shut: (frame[0] & 2) != 0 })
}

fn store_offset(edit frame: Frame, offset: Offset) {
  frame.store_le16(5, u16.wrap(offset.x))
  frame.store_le16(7, u16.wrap(offset.y))
}

fn load_offset(frame: Frame) -> Offset? {
  x = try Span.of(i16.wrap(frame.load_le16(5)))
  Offset { x, y: try Span.of(i16.wrap(frame.load_le16(7))) }
}

fn decode(frame: Frame) -> Message? {
  first = frame[0]
  match first & 0xe0 {
    wire.hello_tag => :hello(try Serial.of(frame.load_le16(1)))
    wire.ballot_tag => :ballot(Ballot {
      term: frame.load_le32(1),
      leader: try Serial.of(frame.load_le16(5)),
      x: i16.wrap(frame.load_le16(7)),
      y: i16.wrap(frame.load_le16(9)),
      heading: Side.all[first & 3],
    })
    wire.signal_tag => :signal(Signal { offer: none, answer: try Answer.all.get(first & 3) })
    wire.offer_tag | wire.errand_tag => {
      home = try Serial.of(frame.load_le16(1))
      var offer = Resident { home, look: try Look.all.get((first >> 2) & 7) }
      if (first & 0xe0) == errand_tag { offer.destination = try Serial.of(frame.load_le16(3)) }
      :signal(Signal { offer, answer: try Answer.all.get(first & 3) })
    }
    wire.bulletin_tag => {
      bulletin = try load_bulletin(frame)
      :note(if (first & 1) == 1 { :up(bulletin) } else { :down(bulletin) })
    }
    wire.luggage_tag => :note(:luggage(Luggage {
      home: try Serial.of(frame.load_le16(1)),
      closest: frame.load_le16(3),
      offset: try load_offset(frame),
      lap: Lap {
        landmark: try Serial.of(frame.load_le16(9)),
        turns: try Turns.of(i16.wrap(frame.load_le16(11))),
        landmarks: try Landmarks.of(frame[13] & 15),
        swerves: try Swerves.of(frame[13] >> 4),
      },
      standing: Standing { rank: i16.wrap(frame.load_le16(14)) },
      search: Attempt.of(first & 15).map(attempt => Search { attempt }),
      is_giving_way: (first & 16) != 0,
    }))
    _ if first == shut_tag => :note(:shut)
    else => none
  }
}

// Sends one message at a time, a byte each tick.
pub type Transmitter { frame: Frame, sent: Count, size: Count }
  claim decode(@frame) is not none and @sent <= @size and @size == size_of(@frame[0])
  claim every at in @size..max_size { @frame[at] == 0 }

pub fn Transmitter.new(message: Message) -> Transmitter {
  frame = encode(message)
  Transmitter { frame, sent: 0, size: size_of(frame[0]) }
}

pub fn Transmitter.is_busy(self) -> Bool { @sent < @size }

pub fn Transmitter.is_sending_ballot(self) -> Bool { @is_busy() and is_ballot(@frame) }

pub fn Transmitter.is_sending_luggage(self) -> Bool {
  @is_busy() and (@frame[0] & 0xe0) == luggage_tag
}

pub fn Transmitter.next_byte(edit self) -> u8 {
  if not @is_busy() { return idle }
  @sent += 1
  @frame[@sent - 1]
}

pub type Receiver { frame: Frame = [0; max_size], received: u8 where it < max_size = 0 }

pub fn Receiver.new() -> Receiver { Receiver {} }

pub fn Receiver.is_receiving_ballot(self) -> Bool { is_ballot(@frame) }

pub fn Receiver.is_receiving_offer(self) -> Bool {
  (@frame[0] & 0xe0) is wire.offer_tag | wire.errand_tag
}

// Returns the message that this byte completes, if any.
pub fn Receiver.push(edit self, byte: u8) -> Message? {
  claim if (old self).accepts(byte) { garbled never called }
  claim result == (old self).completed_by(byte) and @has_received(old self, byte)

  if @received == 0 and byte == idle { return none }
  @frame[@received] = byte
  if @received + 1 < size_of(@frame[0]) {
    @received += 1
    return none
  }

  message = decode(@frame) else garbled()
  self = Receiver {}
  message
}

pub fn garbled() -> never { panic("only a Transmitter drives a contact") }

fn is_ballot(frame: Frame) -> Bool { (frame[0] & 0xe0) == ballot_tag }
