const cat = Resident { home: 7, look: :cat }

fn tell(edit teller: Handshake, edit hearer: Handshake, has_room: Bool = true) -> Entrants {
  signal = teller.next_signal() else panic("there's nothing to tell")
  hearer.hear(signal, has_room)
}

fn offering_cat() -> (Handshake, Handshake) {
  var giver = Handshake.new(), taker = Handshake.new()
  _ = tell(edit taker, edit giver)
  giver.offer(cat)
  (giver, taker)
}

test "a handover takes four signals" {
  var (giver, taker) = offering_cat()
  expect tell(edit giver, edit taker) == Entrants { guest: cat }
  expect tell(edit taker, edit giver) == Entrants {}
  expect tell(edit giver, edit taker) == Entrants {}
  expect giver.giving is :unsure
  expect tell(edit taker, edit giver) == Entrants {}
  expect giver.giving is :ready and giver.next_signal() is none and taker.next_signal() is none
}

test "a full room turns the resident back" {
  var (giver, taker) = offering_cat()
  expect tell(edit giver, edit taker, has_room: false) == Entrants {}
  expect tell(edit taker, edit giver) == Entrants { turned_back: cat }
}

test "an offer that's repeated because its answer was lost isn't taken twice" {
  var (giver, taker) = offering_cat()
  expect tell(edit giver, edit taker) == Entrants { guest: cat }
  giver.interrupt()
  taker.interrupt()
  expect tell(edit giver, edit taker) == Entrants {}
  expect tell(edit taker, edit giver) == Entrants {}
  expect giver.offered() is none
}
