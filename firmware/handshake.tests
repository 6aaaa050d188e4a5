const cat = Resident { home: 7, look: :cat }

fn tell(edit teller: Handshake, edit hearer: Handshake, has_room: Bool = true) -> Entrants {
  signal = teller.next_signal() else panic("there's nothing to tell")
  hearer.hear(signal, has_room)
}

fn offering_cat() -> (Handshake, Handshake) {
  var giver = Handshake.new(), taker = Handshake.new()
  _ = tell(edit taker, edit giver)
  giver.offer(cat)
  (giver, taker)
}

test "a handover takes four signals" {
  var (giver, taker) = offering_cat()
  expect tell(edit giver, edit taker) == Entrants { guest: cat }
  expect tell(edit taker, edit giver) == Entrants {}
  expect tell(edit giver, edit taker) == Entrants {}
  expect giver.giving is :unsure
  expect tell(edit taker, edit giver) == Entrants {}
  expect giver.giving is :ready and giver.next_signal() is none and taker.next_signal() is none
}

test "a full room turns the resident back" {
  var (giver, taker) = offering_cat()
  expect tell(edit giver, edit taker, has_room: false) == Entrants {}
  expect tell(edit taker, edit giver) == Entrants { turned_back: cat }
}

test "an offer that's repeated because its answer was lost isn't taken twice" {
  var (giver, taker) = offering_cat()
  expect tell(edit giver, edit taker) == Entrants { guest: cat }
  giver.interrupt()
  taker.interrupt()
  expect tell(edit giver, edit taker) == Entrants {}
  expect tell(edit taker, edit giver) == Entrants {}
  expect giver.offered() is none
}

const traveler = Resident { home: 8, look: :lady, destination: 3 }

fn offering_both(one: Resident, other: Resident) -> (Handshake, Handshake) {
  var first = Handshake.new(), second = Handshake.new()
  _ = tell(edit first, edit second)
  _ = tell(edit second, edit first)
  first.offer(one)
  second.offer(other)
  (first, second)
}

test "two full rooms trade a traveler for anyone, even if a break comes between their answers" {
  (one, other) = each((traveler, cat), (cat, traveler))
  var (first, second) = offering_both(one, other)
  expect tell(edit first, edit second, has_room: false) == Entrants { guest: one }
  if each(false, true) {
    first.interrupt()
    second.interrupt()
    expect tell(edit first, edit second, has_room: false) == Entrants {}
  }

  expect tell(edit second, edit first, has_room: false) == Entrants { guest: other }
  expect tell(edit first, edit second, has_room: false) == Entrants {}
  expect first.offered() is none and second.offered() is none
}

test "two residents with no errand aren't traded" {
  var (first, second) = offering_both(cat, Resident { home: 9, look: :robot })
  expect tell(edit first, edit second, has_room: false) == Entrants {}
  expect tell(edit second, edit first, has_room: false) == Entrants { turned_back: cat }
}

test "an offer that comes with a refusal isn't a trade" {
  var (giver, taker) = offering_cat()
  _ = tell(edit giver, edit taker, has_room: false)
  taker.offer(traveler)
  expect tell(edit taker, edit giver, has_room: false) == Entrants { turned_back: cat }
}
