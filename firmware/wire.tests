fn bytes_of(message: Message) -> List<u8> {
  var transmitter = Transmitter.new(message), sent = List<u8>()
  while transmitter.is_busy() { sent.push(transmitter.next_byte()) }
  expect transmitter.next_byte() == idle
  sent
}

test "messages are laid out as the table says" {
  ballot = Ballot { term: 0x0403_0201, leader: 5, x: -2, y: 3, heading: :left }
  offer = Resident { home: 0x7fff, look: :robot }
  expect bytes_of(:hello(0x1234)) == [0x40, 0x34, 0x12]
  expect bytes_of(:ballot(ballot)) == [0x83, 1, 2, 3, 4, 5, 0, 0xfe, 0xff, 3, 0]
  expect bytes_of(:signal(Signal { offer: none, answer: :full })) == [0xc2]
  expect bytes_of(:signal(Signal { offer, answer: :took })) == [0xe9, 0xff, 0x7f]
  expect bytes_of(:signal(Signal { offer: Resident { ..offer, destination: 0 }, answer: :took }))
    == [0xa9, 0xff, 0x7f, 0, 0]

  call = Call { cube: 7, luck: 0x0908 }
  reply = Reply { call, offset: Offset { x: -2, y: 3 }, is_shut: false }
  expect bytes_of(:note(:up(:call(call)))) == [0x21, 7, 0, 8, 9, 0, 0, 0, 0]
  expect bytes_of(:note(:up(:reply(reply)))) == [0x21, 7, 0, 8, 9, 0xfe, 0xff, 3, 0]
  expect bytes_of(:note(:down(:reply(reply))))[0] == 0x20
  expect bytes_of(:note(:down(:reply(Reply { ..reply, is_shut: true }))))[0] == 0x22

  lap = Lap { landmark: 0x0605, turns: -3, landmarks: 7, swerves: 2 }
  standing = Standing { rank: -0x0103 }
  search = Search { attempt: 14 }
  luggage = Luggage { home: 1, offset: reply.offset, closest: 4, search, lap, standing }
  expect bytes_of(:note(:luggage(luggage)))
    == [0x6e, 1, 0, 4, 0, 0xfe, 0xff, 3, 0, 5, 6, 0xfd, 0xff, 0x27, 0xfd, 0xfe]
  expect bytes_of(:note(:luggage(Luggage { home: 1, is_giving_way: true })))[0] == 0x70
  expect bytes_of(:note(:shut)) == [0x01]
}

test "a stream of messages is received as sent, with or without pauses" (sent: [(Message, Bool)]) {
  var receiver = Receiver.new()
  for (message, pauses) in sent {
    stream = bytes_of(message)
    for at, byte in stream {
      expect receiver.push(byte) == if at == stream.size - 1 { some(message) } else { none }
    }

    if pauses { expect receiver.push(idle) is none }
  }
}
