# Notes

## Open questions
None.

## Rules that must always hold
1. A resident is never active in two cubes.
2. Nobody is lost. A resident who's caught in an interrupted handover reappears when those two cubes rejoin.
3. A group that's left alone settles. Its cubes then name the same leader, who is one of them, and agree on where each of them is and which way is up. Errands, locking and unlocking never unsettle it, or change an address.
4. A cube learns about the others only from one byte per touching edge each tick. An order goes only to the cube that the resident is in, and tells it only the destination's number. Locking or unlocking goes only to that cube.
5. A cube's state is at most 700 bytes, however many cubes there are and however long they run.
6. The same calls always give the same screens.
7. Only the caller changes where a resident is sent. No handover, break, turn or election drops its errand, alters it, or gives it to someone else.
8. A resident who has arrived never leaves until it's released or sent elsewhere.
9. In a group that's left alone, every traveler whose destination is in that group arrives, however many there are, and whoever is queuing along its way. It goes round a shut room if there's a way. It's only excused while there's none, or while a lock or unfinished handovers shut it in. However a way then opens, it carries on, and the time that it takes doesn't keep growing with how long it had waited.
10. In a settled, filled rectangle, the only traveler takes a shortest way, unless a room turns it back.
11. A room has six places.
12. Only the caller locks or unlocks a cube, and no move, turn or election does. While it's locked, just the same residents are in it at every tick.
13. A lock is refused for as long as the cube may have to take a resident back. That lasts until it hears whether the resident was taken, even if the resident is already in the next room, and even if two parted cubes have to touch first.

## Other rules that a user would notice
Residents and handovers:
- A resident with no errand picks an open door at random, and turns back if it closes or is busy.
- A caught resident comes out in the room that it was heading for, or back in the one that it left if the other is full or locked.
- A cube can await another though nobody is missing, if they parted just after it let a guest in.

Travelers:
- Sending a resident to where it's already sent does nothing, so a program can repeat an order on every tick.
- A traveler who doesn't know the way, as when its destination is lifted or in another group, strolls about the room that it's in.
- If its destination is moved or lifted on the way, a traveler heads for the old place until it hears of a new one, or can get no farther.
- A traveler who's cut off paces along the shut rooms, and keeps trying their doors.
- A traveler who's turned back by a full room waits in the doorway and tries again. Anyone in there who hasn't arrived may be made to change places with it. That can take another traveler a room out of its way, or make it begin a way round again.
- A queue isn't first come, first served. Of two travelers who have a way, the one who has been held up less goes first. Of two who are cut off, the one who found that out first does.
- A traveler whose destination is shut still goes and queues for it, but no other traveler gives way to it until that opens. The same goes for one who has had to give way while its destination didn't reply, until it does.

Locks:
- A resident who's on its way into a room doesn't hold up the lock. It's turned back.
- Those who are locked in leave the doors alone, travelers too, though the doors are still drawn open.

Moves and elections:
- A contact that's broken and remade between two ticks still counts as broken. A move that leaves a cube as it was breaks nothing.
- A lifted cube goes on running, alone. No cube is ever removed for good.
- The leader isn't always the lowest number: after a break, it may be a cube that was next to the break. Addresses then count from the new leader.
- Up is the leader's idea of up, and not the board's. A cube keeps its idea of up until it follows another leader, so turning one cube of a settled block doesn't tip the block over. The exception is when the others touch nothing but that cube, as in a pair: then the lowest number decides.
- A cube shows its offset only if both numbers are from -9 to 9.
