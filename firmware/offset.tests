test "an offset that's passed to a neighbor is still true, however both cubes are turned" {
  toward = each(Side.all)
  sender_top = each(Side.all)
  receiver_top = each(Side.all)
  own = Offset { x: 5, y: -3 }.turned(Side.top.seen_with(sender_top))
  sent = own.sent_through(toward.seen_with(sender_top))
  expect sent.received_at(toward.opposite().seen_with(receiver_top)).turned(receiver_top)
    == Offset { x: 5 - toward.dx, y: -3 - toward.dy }
}

test "an offset spans a row of all the cubes, and is dropped beyond that" {
  farthest = Offset { x: 0, y: -32_766 }.sent_through(:top)
  expect farthest.distance() == max_cubes - 1
  expect farthest.sent_through(:top) == unknown and unknown.sent_through(:left) == unknown
}

test "the sides of an offset are just those that lead closer" (offset: Offset) {
  if offset == unknown { return }
  for side in Side.all {
    is_closer =
      (Int(offset.x) - side.dx).abs() + (Int(offset.y) - side.dy).abs() < offset.distance()
    expect offset.sides().has(side) == is_closer
  }
}
