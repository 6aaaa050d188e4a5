// A board as its proofs see it, and what a tick, a move, an order and a lock do to it. Each part
// proves one thing, and builds on those above it:
//
//     contacts   the two ends stay in sync, so a cube hears just what the facing cube sent
//     pairs      the handshake between any two cubes is sound
//     census     every resident is in exactly one place
//     votes      a cube's address is true of its parent, or about to be replaced
//     settled    a group with no ballots left agrees, and stays as it is

part contacts, pairs, census, votes, settled

import ../firmware/cube { Cube }
import ../firmware/election { Election }
import ../firmware/handshake { Handshake, Signal }
import ../firmware/link { Link }
import ../firmware/resident { Resident }
import ../firmware/serial { Serial, max_cubes }
import ../firmware/side { Side }
import ../firmware/wire { Message }
import ../wiring { Contact, Wiring }
import ./handover { End }

pub spec data Network { cubes: List<Cube>, wiring: Wiring, everyone: List<Resident> }
  where cubes.size == wiring.arrived.size

// A cube's state after the next tick, and the bytes that it sends. They come from its own state,
// and from the bytes that had arrived at its edges before the tick, and nothing else.
pub spec fn Network.stepped(self, cube: Int) -> (Cube, [u8; 4]) {
  require 0 <= cube < @cubes.size

  @cubes[cube].stepped(@wiring.arrived[cube])
}

// The byte that the facing edge sends in the next tick, or none if no edge faces this one.
pub spec fn Network.sent_to(self, near: Contact) -> u8? {
  far = try @wiring.far_end(near)
  @stepped(far.cube).1[Int(far.edge)]
}

pub spec fn Network.has(self, near: Contact) -> Bool { near.cube < @cubes.size }

pub spec fn Network.link(self, near: Contact) -> Link {
  require @has(near)

  @cubes[near.cube].links[Int(near.edge)]
}

// All that the cubes' claims and the wiring's say about a tick.
pub spec fn Network.is_tick_of(self, before: Network) -> Bool {
  opaque

  @cubes.size == before.cubes.size
    and @everyone == before.everyone
    and @wiring.contacts == before.wiring.contacts
    and (every index, cube in @cubes {
      cube.keeps_rules(before.cubes[index], before.wiring.arrived[index])
    })
    and every near: Contact { @has_ticked_at(before, near) }
}

// The edge has taken in its byte, and the one that it sent is on its way to the facing edge.
pub spec fn Network.has_ticked_at(self, before: Network, near: Contact) -> Bool {
  require @cubes.size == before.cubes.size

  @wiring.far_end(near) == before.wiring.far_end(near)
    and (not @has(near) or @link(near).has_received(before.link(near), before.wiring.byte_at(near)))
    and if @wiring.far_end(near) is some(far) {
      @wiring.byte_at(far) is some(sent)
        and @cubes[near.cube].has_sent(
          before.cubes[near.cube],
          before.wiring.byte_at(near),
          near.edge,
          sent,
        )
    }
}

// All that a move can do, whether or not it adds a cube.
pub spec fn Network.is_move_of(self, before: Network) -> Bool {
  @cubes.size >= before.cubes.size
    and @everyone.size == @cubes.size
    and before.everyone.size == before.cubes.size
    and before.everyone.is_prefix_of(@everyone)
    and @wiring.matches_poses()
    and @wiring.keeps_bytes(before.wiring)
    and every index, cube in @cubes {
      if index < before.cubes.size {
        cube == before.cubes[index]
      } else {
        cube.is_new(@everyone[index]) and cube.serial == index
      }
    }
}

// All that an order does. `resident` is as it was before, and is active in `cube`.
pub spec fn Network.is_order_of(
  self,
  before: Network,
  cube: Serial,
  resident: Resident,
  destination: Serial?,
) -> Bool {
  @cubes.size == before.cubes.size
    and cube < @cubes.size
    and identical(@wiring, before.wiring)
    and resident.home < before.everyone.size
    and @everyone
      == before.everyone.with_item_at(resident.home, Resident { ..resident, destination })
    and (every index, each in @cubes { index == cube or each == before.cubes[index] })
    and @cubes[cube].stands_as(before.cubes[cube])
    and before.cubes[cube].room.has(resident)
    and @cubes[cube].room.has_redirected(before.cubes[cube].room, resident, destination)
}

// Locking or unlocking changes no room, and nothing that a neighbor could tell.
pub spec fn Network.is_locking_of(self, before: Network) -> Bool {
  @stands_as(before)
    and @everyone == before.everyone
    and every index, cube in @cubes { cube.room == before.cubes[index].room }
}

// The same in all but the locks, who is in the rooms, and what they're doing. A change to just
// those is an indoor change, and both an order and a lock make one.
spec fn Network.stands_as(self, other: Network) -> Bool {
  @cubes.size == other.cubes.size
    and identical(@wiring, other.wiring)
    and every index, cube in @cubes { cube.stands_as(other.cubes[index]) }
}

// What every board keeps true, whatever is done to it.
pub spec fn Network.is_sound(self) -> Bool {
  @is_in_sync() and @counts_everyone() and @votes_truly()
}

pub proof fn empty_is_sound(network: Network) {
  require network.cubes.size == 0, network.everyone.size == 0

  claim network.is_sound()

  prove every resident: Resident { network.is_only_at(resident, :unborn) }
}

pub proof fn move_is_sound(before: Network, after: Network) {
  require before.is_sound(), after.is_move_of(before)

  claim after.is_sound()

  move_keeps_sync(before, after)
  move_counts_everyone(before, after)
  move_votes_truly(before, after)
}

pub proof fn order_is_sound(
  before: Network,
  after: Network,
  cube: Serial,
  resident: Resident,
  destination: Serial?,
) {
  require before.is_sound(), after.is_order_of(before, cube, resident, destination)

  claim after.is_sound()

  indoor_change_keeps_sync(before, after)
  order_counts_everyone(before, after, cube, resident, destination)
  indoor_change_votes_truly(before, after)
}

pub proof fn locking_is_sound(before: Network, after: Network) {
  require before.is_sound(), after.is_locking_of(before)

  claim after.is_sound()

  indoor_change_keeps_sync(before, after)
  locking_counts_everyone(before, after)
  indoor_change_votes_truly(before, after)
}

pub proof fn tick_is_sound(before: Network, after: Network) {
  require before.is_sound(), after.everyone == before.everyone
  require after.cubes.size == before.cubes.size, after.wiring.contacts == before.wiring.contacts
  require every index, cube in after.cubes {
    cube.has_stepped(before.cubes[index], before.wiring.arrived[index], before.stepped(index).1)
  }

  require every near: Contact { after.wiring.byte_at(near) == before.sent_to(near) }

  claim after.is_sound() and after.is_tick_of(before)

  // The other proofs only see a tick through this.
  prove after.is_tick_of(before)

  tick_keeps_sync(before, after)
  tick_counts_everyone(before, after)
  tick_votes_truly(before, after)
}
