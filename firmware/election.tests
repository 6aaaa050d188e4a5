import ./serial { max_cubes }

fn follower_of(leader: Election, serial: Serial) -> Election {
  var follower = Election.new(serial)
  expect follower.consider(leader.ballot(:right), :left)
  follower
}

test "the lower serial leads, and the other cube learns where it is" {
  var first = Election.new(3)
  second = follower_of(first, 8)
  expect second.address == Address { leader: 3, x: 1, y: 0, up: :top }
  expect not first.consider(second.ballot(:left), :right)
}

test "a cube that stands on its side learns which way is up" {
  var upstairs = Election.new(1)
  expect upstairs.consider(Election.new(0).ballot(:top), :right)
  expect upstairs.address == Address { leader: 0, x: 0, y: 1, up: :left }
}

test "only losing the parent begins a new term, which outranks the old leader" {
  var old_leader = Election.new(0), follower = follower_of(old_leader, 5)
  expect not follower.lose_contact(:top, 5)
  expect follower.lose_contact(:left, 5)
  expect follower.address == Address { leader: 5, x: 0, y: 0, up: :top }
  expect old_leader.consider(follower.ballot(:bottom), :top)
  expect old_leader.address == Address { leader: 5, x: 0, y: -1, up: :top }
}

test "a cube that was alone follows its old leader again" {
  leader = Election.new(0)
  var follower = follower_of(leader, 5)
  _ = follower.lose_contact(:left, 5)
  follower.stand_alone(5)
  expect follower.consider(leader.ballot(:right), :top)
}

test "the longest row of cubes fits in an address" {
  toward = each(Side.all)
  var last = Election.new(0)
  for serial in 1..max_cubes {
    var next = Election.new(Serial(serial))
    expect next.consider(last.ballot(toward), toward.opposite())
    last = next
  }

  expect last.address.x == 32_767 * toward.dx and last.address.y == 32_767 * toward.dy
}
