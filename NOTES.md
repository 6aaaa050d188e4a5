# Notes

## Open questions
- **Does a shut room excuse a traveler who could go round it?** The ticket can be read either way. It's built so that the traveler goes round, if there's a way.
- **May a resident be made to leave a room that a traveler wants?** Nothing else can unjam rooms that are all full, so one who hasn't arrived may be. That can take another traveler a room out of its way.

## Rules that must always hold
1. A resident is never active in two cubes.
2. Nobody is lost. A resident who's caught in an interrupted handover reappears when those two cubes rejoin.
3. A group that's left alone settles. Its cubes then name the same leader, who is one of them, and agree on where each of them is and which way is up. Errands never unsettle it, or change an address.
4. A cube learns about the others only from one byte per touching edge each tick. An order goes only to the cube that the resident is in, and tells it only the destination's number.
5. A cube's state is at most 700 bytes, however many cubes there are and however long they run.
6. The same calls always give the same screens. Until the first errand, those are the screens from before there were errands.
7. Only the caller changes where a resident is sent. No handover, break, turn or election drops its errand, alters it, or gives it to someone else.
8. A resident who has arrived never leaves until it's released or sent elsewhere.
9. In a group that's left alone, every traveler whose destination is in that group arrives, however many there are. Only a room that's shut for good, by residents who have arrived or by unfinished handovers, excuses one, who carries on when it opens.
10. In a settled, filled rectangle, the only traveler takes a shortest way, unless a room turns it back.
11. A room has six places.

## Other rules that a user would notice
- Each cube comes with one resident.
- A caught resident comes out in the room that it was heading for, or back in the one that it left if the other is full.
- Two cubes rejoin by touching each other, at any edges. Being in one group isn't enough. If they never touch again, the resident stays between them.
- A board needn't outlast 2^32 elections.
- A resident with no errand picks an open door at random, and turns back if it shuts or is busy.
- A traveler who doesn't know the way, as when its destination is lifted or in another group, strolls about the room that it's in.
- If its destination is moved or lifted on the way, a traveler heads for the old place until it hears of a new one, or can get no farther.
- A traveler who's cut off by shut rooms paces along them, and keeps trying their doors.
- A traveler who's turned back by a full room waits in the doorway and tries again. Someone in there who hasn't arrived comes to change places with it.
- Sending a resident to where it's already sent does nothing, so a program can repeat an order on every tick.
- Releasing a resident who's out of sight is refused, even if it has no errand.
- A contact that's broken and remade between two ticks still counts as broken. A move that leaves a cube as it was breaks nothing.
- A cube can await another though nobody is missing, if they parted just after it let a guest in.
- A lifted cube goes on running, alone. No cube is ever removed for good.
- The leader isn't always the lowest number: after a break, it may be a cube that was next to the break. Addresses then count from the new leader.
- Up is the leader's idea of up, and not the board's. A cube keeps its idea of up until it follows another leader, so turning one cube of a settled block doesn't tip the block over. The exception is when the others touch nothing but that cube, as in a pair: then the lowest number decides.
- A cube shows its offset only if both numbers are from -9 to 9.
