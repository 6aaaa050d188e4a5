# Reviews

Bugs 1 to 4 below are fixed, and so is the circling after full rooms empty. tests/detours.tests, tests/openings.tests and tests/queues.tests have their cases.

## 2027-01-07, at 566d3e7, after locks
Two bugs, both in how a traveler finds its way past locks. Nobody was lost or doubled, and nothing panicked.

In the cases below, cubes are numbered from 0 at the bottom left, row by row. Everyone is sent to its own cube before the first tick, and the board is ticked until it has settled.

### Bug 1: a traveler never gets round a locked room if another room on its way is locked now and then
- **Input.** Make a ring of 44 cubes, the border of a 12 by 12 square. Lock cube 6, and send resident 5 to cube 7. From that tick on, every 900 ticks, lock cube 32 (the top left corner), and unlock it 30 ticks later. That's one second in every thirty.
- **Right answer.** It arrives, in not much more than the 7,253 ticks that it takes if cube 32 is left alone. The way is open 97% of the time, and the README says that travelers go round a locked room if there's a way, and carry on once one is unlocked. Rule 9 speaks only of a group that's left alone, but using a lock is what the ticket is for.
- **What it did.** After 3,000,000 ticks (28 hours at 30 ticks a second) and 36,000 doors, it's still on its way. It paces to and fro between cubes 5 and 32.
- It's the same if `unlock(32)` comes straight after `lock(32)`, so that the room isn't locked at any tick. With that pair of calls every 1,800 ticks, it takes 325,965 ticks. Many other rooms of that ring do as much harm: cube 3 in place of 32 makes the first case take 361,271. Rings of 20, 28 and 32 cubes showed little delay or none.

### Bug 2: after a wall of locked rooms is unlocked, a traveler can still circle for about as long as it had waited
- **Input.** In a block 20 wide and 5 high, lock the column at x = 15 (cubes 15, 35, 55, 75 and 95), and send resident 40 to cube 56. Run 100,200 ticks, and unlock all five. Nothing is locked now, and nobody else is traveling.
- **Right answer.** It arrives within a lap of the block or so, which is under 4,000 ticks. NOTES.md says "If they're unlocked, it soon leaves off", and the ticket that it carries on once the room is unlocked. If it's released and sent again at that tick, it takes 494.
- **What it did.** It took 75,680 ticks (42 minutes) and 1,001 doors, going round and round the outside of the block, through cubes 95 and 15 on every lap.
- Of 20 unlocking times from 100,000 to 103,800, 200 ticks apart, 12 took over 70,000 ticks. After a wait of 20,000 it took 9,262. An 11 by 11 block does it too: lock the column at x = 5, send 55 to 61 and unlock after 103,400 ticks, and it takes 78,731.

### For the owner to decide
NOTES.md names both of these gaps. I tried them, and either could hurt a user.
- **A cube may never be lockable again.** Of 20,000 ticks at which a wandering pair could be parted, 246 left `lock(0)` refused, which lasts until the same two cubes touch. In 63 of those, both residents were in plain sight.
- **A wall of full rooms that opens leaves a traveler circling,** as in bug 2. In a 5 by 5 block, fill each room of the middle column with six who have arrived, and send resident 10 to cube 13. Releasing five from each room after 100,900 ticks left it 78,287 ticks from arriving. Most other times gave under 900.

### What else was tried, and held
All through callers that weren't committed.
- Over 8,000 random shapes and rectangles of up to 63 cubes with random locks, with one traveler, a few, or crowds sent to a few rooms. All who had a way arrived, both before and after some or all were unlocked. Two more runs, with crowds in the larger shapes, were cut off by my time limit with no result.
- 3,200 crowded boards, shaken while rooms were locked and unlocked and residents sent and released, with a screen drawn at each tick. Once left alone, every group settled, no touching cubes awaited each other, and all who had a way arrived.
- 35,000 errands of one traveler among wanderers in rectangles, with orders changed on the way and cubes turned between errands. It never stepped away from its destination, leaving out errands during which a room was nearly full.
- Cells, slides and turns at the ends of Int, an empty slide, a cube listed twice in one, and the demo's story.

## 2027-01-07, at 0c44aec, a second look: crowds, and building on the way
Two more bugs, numbered on from those above. Cubes are numbered and the board is set up as above: everyone is sent to its own cube before the first tick, and the board is ticked until it has settled.

### Bug 3: a traveler can't get through a queue for another room, though nothing on its way is shut
- **Input.** In a row of 80, send residents 1 to 79 to cube 79, and run 10,000 ticks. Six have arrived, and the rest are queuing in the rooms before it. Send resident 0 to cube 78, and leave the board alone. Nothing is locked or moved, nobody has arrived in cubes 0 to 78, and no cube awaits another.
- **Right answer.** It arrives. Rule 9 says that every traveler does, "however many there are", and excuses only one who's cut off by shut rooms. Those in a queue haven't arrived, so they may be made to give way. It takes 7,158 ticks with no queue, and 7,453 if the queue is released.
- **What it did.** After 30,000,000 ticks (11 days at 30 ticks a second), it's still on its way. It gets a few rooms into the queue and is pushed back out, over and over. It spent 88% of the first 3,000,000 ticks in cubes 66 to 69, at the back of the queue.
- Shorter rows suffer too. On average, ten more cubes make the wait five times as long:

  | Cubes in the row | 10 | 20 | 30 | 40 | 50 | 60 |
  |-|-:|-:|-:|-:|-:|-:|
  | Ticks | 732 | 5,694 | 11,183 | 195,207 | 955,850 | 3,458,087 |

- It's much the same if the last cube is locked before the others are sent to it. It happens in a block too, with resident 0 sent to the last cube but one: 10 by 10 takes 57,445 ticks, or 513,706 with the last cube locked. 20 by 20 takes 2,147,433, with 20,000 ticks for the queue to form.
- So does one who's only passing by. Give the row of 80 a cube 80 above cube 77, send residents 1 to 79 there, and 10,000 ticks later send resident 0 to cube 79. It hadn't arrived after 10,000,000 ticks.

### Bug 4: if a way round a locked room is built, a traveler can circle for about as long as it had waited
- **Input.** In a row of five, lock cube 3, and send resident 0 to cube 4. Run 100,050 ticks. Then add cubes 5 to 9 at (0,1) to (4,1), and send each new resident to its own cube. Cube 3 stays locked.
- **Right answer.** It goes round by the new floor, as rule 9 and the README say. If it's released and sent again at that tick, it takes 508 ticks. NOTES.md allows for circling only when a whole wall of shut rooms opens, and no room opens here.
- **What it did.** It took 62,767 ticks (35 minutes) and 817 doors, going round and round cubes 1, 6, 5 and 0.
- Of 20 building times from 100,000 to 100,950, 50 ticks apart, six took over 60,000 ticks, and the rest under 700. After a wait of 20,800 it took 19,679. This looks like bug 2, but nothing is unlocked, so check a cure for that one against this too.

### What else was tried, and held
All through callers that weren't committed.
- Everyone sent at once, each to a different cube, in 36 runs on up to 4,096 cubes: blocks, rows, combs, lattices, snakes, crosses, wide U's, random trees, and a wall with one door. All arrived, so the crowds in larger shapes that the last review couldn't finish showed no jam. The one door is slow: everyone crossing to the opposite cell of a 31 by 31 block took 1,753,000 ticks (16 hours).
- Unlocking just the middle room of a wall of five, or swapping it for a new cube, after waits of 20,000 and 100,000 ticks. The traveler always arrived within 1,200.
- 54,000 turns of one cube in a settled group, with cubes added at odd ticks and moved beforehand. None tipped the block over, leaving out the exception in NOTES.md.
- Adding, sliding and ticking 32,768 cubes at cells spaced from 1 to 2^47 apart, which never took over 25 ms.
