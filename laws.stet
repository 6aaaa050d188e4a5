// What's true of every board, whatever has been done to it. Each follows from Board's claims, which
// every one of its methods is proved to keep. The proofs are in rules/.

part of rooms

// A resident is never active in two cubes, or twice in one.
pub proof fn nobody_is_doubled(board: Board, a: Serial, b: Serial) {
  require a < board.size(), b < board.size()

  claim every one in board.residents(a) {
    every other in board.residents(b) {
      if one.home == other.home {
        a == b and board.residents(a).count_of(other) == 1 and one == other
      }
    }
  }

  prove every resident: Resident { board.network().is_counted(resident) }
  prove every one in board.residents(a) { board.network().is_only_at(one, :inside(a)) }
  prove every other in board.residents(b) { board.network().is_only_at(other, :inside(b)) }
}

// The resident that a cube came with is active in some cube, or else is on offer from a cube that
// remembers it to one that hasn't taken it.
pub proof fn nobody_is_lost(board: Board, home: Serial) {
  require home < board.size()

  spec resident = board.everyone[home]

  claim resident.home == home
  claim (any cube: Serial { cube < board.size() and board.residents(cube).has(resident) })
    or any giver: Serial {
      any taker: Serial { board.is_handing_over(resident, giver, taker) }
    }

  prove board.network().is_counted(resident)
  prove every place: network.Place {
    if board.network().is_only_at(resident, place) {
      match place {
        :unborn => false
        :inside(cube) => cube < board.size() and board.residents(cube).has(resident)
        :between(a, b) =>
          board.is_handing_over(resident, a, b) or board.is_handing_over(resident, b, a)
      }
    }
  } by {
    if place is :between(a, b) { prove board.network().times_between(resident, a, b) == 1 }
  }
}

// An active resident has the very errand that the caller last gave it, and `whereabouts` says so,
// and where it is. `nobody_is_lost` says the same of the errand of one who's on offer.
pub proof fn errands_are_kept(board: Board, cube: Serial, resident: Resident) {
  require cube < board.size(), board.residents(cube).has(resident)

  claim resident.home < board.size() and resident == board.everyone[resident.home]
  claim board.whereabouts(resident.home).cube == cube
  claim board.whereabouts(resident.home).errand == match resident.destination {
    none => Errand.wandering
    some(destination) if destination == cube => :arrived(cube)
    some(destination) => :on_its_way(destination)
  }

  prove board.network().is_counted(resident)
}

// The cubes of a settled group all name one of them as leader. They take the same way on the board
// for up, and each one's address is its true offset from the leader, as seen with that way up.
pub proof fn settled_group_agrees(board: Board, cube: Serial, member: Serial) {
  require cube < board.size(), board.is_settled(cube), board.group(cube).has(member)

  spec leader = board.address(cube).leader
  spec address = board.address(member)
  spec up = board.address(leader).up.turned(Int(board.top(leader)))
  spec right = up.turned(1)

  claim board.group(cube).has(leader) and address.leader == leader
  claim address.up.turned(Int(board.top(member))) == up
  claim if board.cell(member) is some(cell) {
    board.cell(leader) is some(origin)
      and cell.x == origin.x + Int(address.x) * right.dx + Int(address.y) * up.dx
      and cell.y == origin.y + Int(address.x) * right.dy + Int(address.y) * up.dy
  } else {
    member == leader and address.x == 0 and address.y == 0
  }

  network.settled_group_agrees(board.network(), board.group(cube), member)
}

// Every call but `lock` and `unlock` keeps the locks. So a locked room stays locked, and
// `residents` lists the same ones in it, though an order may have changed an errand.
pub proof fn locked_room_keeps_its_residents(before: Board, after: Board, cube: Serial) {
  require after.keeps_locks(before), cube < before.size(), before.is_locked(cube)

  claim after.is_locked(cube)
  claim after.residents(cube).map(each => each.home)
    == before.residents(cube).map(each => each.home)

  room.same_homes_are_listed(after.cubes[cube].room.walkers, before.cubes[cube].room.walkers)
}

// An order changes where one resident is sent, and nothing about any other. No cube but the one
// that it's in can tell, and that one keeps its address and all that it had to say to its
// neighbors.
spec fn Board.has_redirected(self, before: Board, home: Serial, destination: Serial?) -> Bool {
  require home < before.size()

  before.whereabouts(home).cube is some(cube)
    and @network().is_order_of(before.network(), cube, before.everyone[home], destination)
    and @disturbs_no_group(before)
}

// Every address is as it was, and every group is as settled as it was.
spec fn Board.disturbs_no_group(self, before: Board) -> Bool {
  require @size() == before.size()

  every each: Serial {
    if each < before.size() {
      @address(each) == before.address(each)
        and @network().is_calm(each) == before.network().is_calm(each)
    }
  }
}

// Every cube is locked just if it was before, and a locked one has the same residents in it.
spec fn Board.keeps_locks(self, before: Board) -> Bool {
  before.size() <= @size()
    and every cube in 0..before.size() { @cubes[cube].keeps_lock(before.cubes[cube]) }
}

// Locking or unlocking moves nobody, and changes no other cube.
spec fn Board.has_set_lock(self, before: Board, cube: Serial, is_locked: Bool) -> Bool {
  require cube < before.size()

  @network().is_locking_of(before.network())
    and @is_locked(cube) == is_locked
    and (every each in 0..before.size() { each == cube or @cubes[each] == before.cubes[each] })
    and @disturbs_no_group(before)
}

proof fn arrivals_stay(before: Board, after: Board, cube: Serial) {
  require after.network().is_tick_of(before.network())

  claim if cube < before.size() {
    every resident in before.residents(cube) {
      if resident.destination == cube { after.residents(cube).has(resident) }
    }
  }

  if cube < before.size() { prove before.cubes[cube].serial == cube }
}

// The giver has the taker at an edge, or else awaits it.
spec fn Board.is_handing_over(self, resident: Resident, giver: Serial, taker: Serial) -> Bool {
  @network().is_pair(giver, taker)
    and @cubes[giver].handshake_with(taker).offered() == resident
    and @cubes[taker].handshake_with(giver).answer is not :took
    and (@cubes[giver].edge_to(taker) is not none or @awaited(giver).has(taker))
}

proof fn group_stays_settled(before: Board, after: Board, cube: Serial) {
  require after.network().is_tick_of(before.network()),
    cube < before.size(),
    before.is_settled(cube)

  claim after.is_settled(cube)
  claim every member in before.group(cube) { after.address(member) == before.address(member) }

  prove every member in before.group(cube) {
    after.network().is_calm(member) and after.address(member) == before.address(member)
  } by {
    network.member_stays_calm(before.network(), after.network(), before.group(cube), member)
  }
}
