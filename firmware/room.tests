const cat = Resident { home: 0, look: :cat }
const shut = [false; 4]

fn only(door: Side) -> [Bool; 4] {
  var is_open = shut
  is_open[Int(door)] = true
  is_open
}

fn Room.first(self) -> Walker { @walkers[0] else panic("the room is empty") }

test "with the doors shut, a resident wanders about the floor" {
  var room = Room.new(cat), visited = Set<i8>()
  for _ in 0..2000 {
    room.step(shut, (_, _) => panic("no door is open"))
    spot = room.first().spot
    expect spot.height == 0 and 4 <= spot.column <= 20
    visited.add(spot.column)
  }

  expect visited.size > 12
}

test "a resident finds the one open door, a pixel at a time" {
  door = each(Side.all)
  var room = Room.new(cat), departures = List<(Resident, Side)>(), last = room.first().spot
  for _ in 0..2000 {
    room.step(only(door), (resident, exit) => {
      departures.push((resident, exit))
      true
    })

    Walker { spot, .. } = room.walkers[0] else break
    expect Int(spot.column - last.column).abs() + Int(spot.height - last.height).abs() <= 1
    expect spot.height == 0 or spot.column == ladder_column
    last = spot
  }

  expect departures == [(cat, door)] and room.headcount() == 0
}

test "a resident comes back in if its door shuts, or nobody takes it" {
  door = each(Side.all)
  var room = Room.new(cat)
  room.walkers[0] = Walker { resident: cat, spot: doorway(door), plan: :leave(door) }
  is_open = each(shut, only(door))
  for _ in 0..60 {
    room.step(is_open, (_, _) => false)
    if room.first().plan is :rest(_) { break }
  }

  expect room.first().plan is :rest(_) and room.first().spot.height == 0
}

test "a guest comes in at the doorway" {
  var room = Room.new(cat)
  room.enter(Resident { home: 1, look: :robot }, :bottom)
  expect room.headcount() == 2 and room.walkers[1]?.spot == doorway(:bottom)
}
