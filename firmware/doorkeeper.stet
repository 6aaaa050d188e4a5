// Who goes first at a door, both of those who want to come in and of those who want to go out.
//
// When a room has turned a traveler back, the methods below deal with that refusal in turn:
//
//     hear_knock    notes the refusal.
//     weigh         decides that the room is shut, or else asks someone with no errand to give way.
//     explain       has the traveler told that it's shut, which is the end of the matter.
//     compare       decides, once the traveler's luggage has brought its standing, whether a
//                   traveler in here should give way to it.
//     give_way      sends that one to the door, where the two are traded.

import ./dice { Dice }
import ./note { Note }
import ./room { Room }
import ./route_book { RouteBook }
import ./side { Side }
import ./standing { Standing }
import ./surroundings { Surroundings }

// These are averages. Chance keeps two cubes from undoing each other's moves forever.
const steps_per_knock = 16
const knocks_to_give_way = 8

// What's still to be done about a traveler who was turned back at an edge.
type Refusal = cleared | to_weigh | to_explain | to_compare | to_give_way

internal type Doorkeeper { refusals: [Refusal; 4] = [:cleared; 4] }

internal fn Doorkeeper.new() -> Doorkeeper { Doorkeeper {} }

// A resident with an errand has been offered at this edge.
internal fn Doorkeeper.hear_knock(edit self, edge: Side, is_refused: Bool) {
  @refusals[Int(edge)] = if is_refused { :to_weigh } else { :cleared }
}

internal fn Doorkeeper.weigh(edit self, edge: Side, edit room: Room, around: Surroundings) {
  claim room.has_same_residents(old room)

  if @refusals[Int(edge)] is not :to_weigh { return }
  if around.is_shut {
    @refusals[Int(edge)] = :to_explain
  } else {
    room.give_way(edge.seen_with(around.up), resident => resident.destination is none)
    @refusals[Int(edge)] = :to_compare
  }
}

// Returns the note, once, if the traveler at this edge has to be told that the room is shut.
internal fn Doorkeeper.explain(edit self, edge: Side) -> Note? {
  if @refusals[Int(edge)] is not :to_explain { return none }
  @refusals[Int(edge)] = :cleared
  :shut
}

internal fn Doorkeeper.compare(
  edit self,
  edge: Side,
  outsider: Standing,
  routes: RouteBook,
  edit dice: Dice,
) {
  if @refusals[Int(edge)] is not :to_compare { return }
  @refusals[Int(edge)] = if makes_way_for(outsider, routes, edit dice) {
    :to_give_way
  } else {
    :cleared
  }
}

// Whether a traveler in here should change places with one of this standing who's waiting outside.
fn makes_way_for(outsider: Standing, routes: RouteBook, edit dice: Dice) -> Bool {
  if outsider.prospect() is :stalled { return false }
  last = routes.last_in_rank() else return false

  // One who's still hopeful is likely to be leaving soon, so it's slower to go out of its way.
  last.gives_way_to(outsider)
    and (last.standing.prospect() is not :hopeful or dice.below(knocks_to_give_way) == 0)
}

internal fn Doorkeeper.give_way(
  edit self,
  edge: Side,
  edit room: Room,
  routes: RouteBook,
  around: Surroundings,
) {
  claim room.has_same_residents(old room)

  if @refusals[Int(edge)] is not :to_give_way { return }
  last = routes.last_in_rank()?.home
  room.give_way(edge.seen_with(around.up), resident => resident.home == last)
  @refusals[Int(edge)] = :cleared
}

internal fn Doorkeeper.lose_contact(edit self, edge: Side) { @refusals[Int(edge)] = :cleared }

// Rolls for whether a traveler who has been turned back at this edge tries again now. It waits a
// while, unless it `is_met` by an offer from the other side, which it can be traded for.
//
// Of those who are waiting at a door, only the first in rank goes, and it knocks for them all. Ties
// are left to chance, or one who comes and goes could keep the others waiting for good.
internal fn roll_for_turn(
  standing: Standing,
  edge: Side,
  is_met: Bool,
  routes: RouteBook,
  edit dice: Dice,
) -> Bool {
  var waiting = 0, equals = 0
  for place in routes.places {
    rival = place else continue
    if not rival.has_knocked_at(edge) { continue }
    if rival.standing.outranks(standing) { return false }
    waiting += 1
    if rival.standing == standing { equals += 1 }
  }

  dice.below(u8(if is_met { equals } else { steps_per_knock * equals / max(waiting, 1) })) == 0
}
