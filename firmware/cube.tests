// Two cubes, wired by hand from the right edge of one to the left edge of the other.
type Pair { west: Cube, east: Cube, to_west: u8? = none, to_east: u8? = none }

fn Pair.run(edit self, ticks: Int) {
  for _ in 0..ticks {
    from_west = @west.step([none, @to_west, none, none])
    from_east = @east.step([none, none, none, @to_east])
    @to_east = from_west[Int(Side.right)]
    @to_west = from_east[Int(Side.left)]
  }
}

fn Pair.separate(edit self) {
  @to_west = none
  @to_east = none
}

test "two cubes greet each other, and then elect the lower serial" {
  var pair = Pair { west: Cube.new(9, :cat), east: Cube.new(4, :cat) }
  pair.run(4)
  expect pair.west.neighbor(:right) == 4 and pair.east.neighbor(:left) == 9
  expect pair.west.neighbor(:top) is none and not pair.west.is_quiet()
  pair.run(30)
  expect pair.west.address() == Address { leader: 4, x: -1, y: 0, up: :top }
  expect pair.west.is_quiet() and pair.east.is_quiet()
}

test "a break in the middle of any message is recovered from" {
  var pair = Pair { west: Cube.new(0, :cat), east: Cube.new(1, :cat) }
  pair.run(each(1..30))
  pair.separate()
  pair.run(1)
  expect pair.east.neighbor(:left) is none and pair.east.address().leader == 1
  pair.run(30)
  expect pair.east.address() == Address { leader: 0, x: 1, y: 0, up: :top }
}
