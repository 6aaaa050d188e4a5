# Notes

## Open questions
- **Where does a resident reappear?** SPEC.md only says that it does. It comes out in the room that it was heading for, or back in the one that it left if the other is full. The two cubes can rejoin by any edges, but they have to touch each other: being in one group isn't enough. So a large set that's shuffled for days has many residents out of sight. Passing the handshake on through the group would bring them back, but needs routing.
- **What if two cubes never rejoin?** The resident stays between them, since neither can tell whether the other has it. A few hundred bytes can't remember such handovers without end, so a cube with too many starts no more, and forgets none.
- **Does a board have to outlast 2^32 elections?** A tick panics then, which a soak test could reach in hours (README.md, Limits). A 64-bit term would rule it out, but would make a ballot 15 bytes instead of 11, so elections would take about a third longer.
- **Who lives in the cubes?** SPEC.md doesn't say how residents are made, so each cube comes with one.

## Rules that must always hold
1. A resident is never active in two cubes.
2. Nobody is lost. A resident who's caught in an interrupted handover reappears when those two cubes rejoin.
3. A group that's left alone settles. Its cubes then name the same leader, who is one of them, and agree on where each of them is and which way is up.
4. A cube learns about the others only from one byte per touching edge each tick.
5. A cube's state is a few hundred bytes, however many cubes there are and however long they run.
6. The same calls always give the same screens.

## Other rules that a user would notice
- A resident picks an open door at random, and turns back if it shuts or is busy.
- A contact that's broken and remade between two ticks still counts as broken. A move that leaves a cube as it was breaks nothing.
- A cube can await another though nobody is missing, if they parted just after it let a guest in.
- A lifted cube goes on running, alone. No cube is ever removed for good.
- The leader isn't always the lowest number: after a break, it may be a cube that was next to the break. Addresses then count from the new leader.
- Up is the leader's idea of up, and not the board's. A cube keeps its idea of up until it follows another leader, so turning one cube of a settled block doesn't tip the block over. The exception is when the others touch nothing but that cube, as in a pair: then the lowest number decides.
- A cube shows its offset only if both numbers are from -9 to 9.
