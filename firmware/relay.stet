// How a call for a cube spreads through its group, and how that cube's reply comes back.
//
// Both spread through the whole group, but only between a cube and its parent in the election.
// Those contacts form a tree, so a cube hears each of them once, and needn't remember it.
//
// Any number of travelers may be calling, and a cube has no room for a queue. So each call draws a
// lot, and of two that are waiting at an edge, the unlucky one is dropped. Its traveler just calls
// again. That gives everyone the same chance, however far away, and nothing has to time out when a
// destination isn't there.

import ./offset { Offset, just_behind, unknown }
import ./serial { Serial }
import ./side { Side }
import ./surroundings { Surroundings }

// Asks a cube where it is.
pub data Call { cube: Serial, luck: u16 }

// Says where that cube is, and whether it's shut. It keeps the call's luck, so a call that was
// lucky enough to get there has a reply that's likely to get back.
pub data Reply { call: Call, offset: Offset, is_shut: Bool } where offset != unknown

pub type Bulletin = call(Call) | reply(Reply)

// The call that it makes, or that it replies to.
internal fn Bulletin.original_call(self) -> Call {
  match self {
    :call(call) => call
    :reply(reply) => reply.call
  }
}

// A reply that would have no offset left on the other side goes on as a call.
fn Bulletin.sent_through(self, edge: Side) -> Bulletin {
  :reply(reply) = self else return self
  offset = reply.offset.sent_through(edge)
  if offset == unknown { :call(reply.call) } else { :reply(Reply { ..reply, offset }) }
}

internal fn Bulletin.received_at(self, edge: Side) -> Bulletin {
  :reply(reply) = self else return self
  :reply(Reply { ..reply, offset: reply.offset.received_at(edge) })
}

// The one bulletin that's waiting at an edge. As a `Bulletin?` it would be two bytes larger, and a
// cube has none to spare.
type Slot = empty | call(Call) | reply(Reply)

fn Slot.bulletin(self) -> Bulletin? {
  match self {
    :empty => none
    :call(call) => :call(call)
    :reply(reply) => :reply(reply)
  }
}

internal type Relay { slots: [Slot; 4] = [:empty; 4] }

internal fn Relay.new() -> Relay { Relay {} }

internal fn Relay.call_out(edit self, call: Call, around: Surroundings) {
  for edge in Side.all { @post(:call(call), edge, around) }
}

// Replies to a call for this cube, and passes anything else on through the other edges.
internal fn Relay.hear(edit self, bulletin: Bulletin, source: Side, around: Surroundings) {
  if bulletin is :call(call) and call.cube == around.serial {
    reply = Reply { call, offset: just_behind, is_shut: around.is_shut }
    for edge in Side.all { @post(:reply(reply), edge, around) }
  } else {
    for edge in Side.all {
      if edge != source { @post(bulletin.sent_through(edge), edge, around) }
    }
  }
}

fn Relay.post(edit self, bulletin: Bulletin, edge: Side, around: Surroundings) {
  is_beaten = @slots[Int(edge)].bulletin() is some(rival)
    and rival.original_call().luck > bulletin.original_call().luck
  if is_beaten or not around.has_neighbor[Int(edge)] { return }
  @slots[Int(edge)] = match bulletin {
    :call(call) => :call(call)
    :reply(reply) => :reply(reply)
  }
}

internal fn Relay.next_bulletin(edit self, edge: Side) -> Bulletin? {
  replace(edit @slots[Int(edge)], :empty).bulletin()
}

internal fn Relay.lose_contact(edit self, edge: Side) { @slots[Int(edge)] = :empty }
