// Laws about two cubes, stated over the functions that the cubes really run. This file is only here
// for its proofs, and the package's users can't import it.

import ./firmware/election { Address, Election }
import ./firmware/side { Side }

// The ballot that a cube follows puts it in the right place, however both cubes are turned.
// `toward` is the way from the teller to the hearer, and each `top` is the way that a cube's own
// top points. All three are as an onlooker sees them, which neither cube can.
pub fn ballot_gives_true_position(
  teller: Election,
  teller_top: Side,
  edit hearer: Election,
  hearer_top: Side,
  toward: Side,
) {
  spec told = teller.address
  spec up = told.up.turned(Int(teller_top))
  spec step = toward.seen_with(up)
  spec is_better = teller.term > old hearer.term
    or (teller.term == old hearer.term and told.leader < old hearer.address.leader)

  claim if is_better {
    hearer.term == teller.term
      and hearer.address.leader == told.leader
      and hearer.address.up.turned(Int(hearer_top)) == up
  } else {
    identical(hearer, old hearer)
  }

  claim if is_better and Int(told.x).abs() < 32_767 and Int(told.y).abs() < 32_767 {
    hearer.address.x == told.x + step.dx and hearer.address.y == told.y + step.dy
  }

  ballot = teller.ballot(toward.seen_with(teller_top))
  _ = hearer.consider(ballot, toward.opposite().seen_with(hearer_top))
}
