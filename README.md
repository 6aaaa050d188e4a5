# Little Rooms That Join

A Stet package of toy cubes. Each shows one room on a 32 by 32 one-bit screen, and comes with one resident. Push some together and they become an apartment block: they find their neighbors, elect a leader, agree on where each one is and which way is up, and open their doors so that the residents can go visiting, or run your errands. All that a cube ever learns comes from one byte per touching edge each tick, and its state is 640 bytes.

Add it to your program with `stet add PATH toys/rooms`, and then:

```stet
import toys/rooms { Board, screen_size }

fn main() {
  var board = Board.new()
  kitchen = board.add(0, 0, decor: :kitchen)
  attic = board.add(0, 1, look: :cat)
  board.turn(attic)  // It's on its side now, but its room will right itself.
  while not board.is_settled(kitchen) { board.tick() }

  address = board.address(attic)
  Console.print("The attic is at {address.x},{address.y} from cube {address.leader}.")

  // A resident is named by its home cube. It can't be given an order while it's between two cubes.
  while board.whereabouts(attic).cube is none { board.tick() }
  board.send(attic, kitchen)
  while board.whereabouts(attic).errand is :on_its_way(_) { board.tick() }

  for cube in [attic, kitchen] {
    screen = board.screen(cube)
    for row in 0..screen_size {
      pixels = List.filled_by(screen_size, x => if screen.has_ink(x, row) { "##" } else { "  " })
      Console.print(pixels.join(""))
    }
  }
}
```

For a demo in the terminal, build it with `stet build demo/main.stet -o tmp/demo`. Then `tmp/demo` prints a short story in pictures, and `tmp/demo play` animates it.

## The calls
A `Board` is a grid of cells, where x grows to the right and y upward. Cubes are numbered from 0 as they're added.

| Call | What it does |
|-|-|
| `add(x, y, look, decor)` | Puts a new cube in a free cell, and returns its number. The last two are optional. |
| `turn(cube, quarter_turns = 1)` | Turns a cube clockwise. |
| `lift(cube)`, `place(cube, x, y)` | Take a cube off the board, and put it in a free cell. |
| `slide(cubes, dx, dy)` | Moves several cubes as one piece, keeping the contacts among them. |
| `tick()` | Runs every cube once. About 30 ticks a second looks right. |
| `screen(cube)` | The screen as seen on the board: 32 `rows` of a u32 each, with the leftmost pixel in the top bit. |
| `residents(cube)` | Who is active in the cube: the `home`, `look` and any `destination` of each. |
| `send(home, cube)` | Sends the resident of cube `home` to any cube, in place of any errand that it had. It stays once it has arrived. |
| `release(home)` | Ends its errand, so that it wanders again. |
| `whereabouts(home)` | The `cube` that it's in, if any, and its `errand`: `:wandering`, `:on_its_way(cube)` or `:arrived(cube)`. |
| `lock(cube)`, `unlock(cube)` | Lock a room, so that nobody comes in or goes out, and open it again. Doing either twice does nothing more. |
| `is_locked(cube)` | Whether it's locked. A new cube isn't, and no move or election changes that. |
| `awaited(cube)` | The cubes that it has to touch again to finish an interrupted handover. |
| `address(cube)` | What the cube believes: its leader, its offset from it, and which of its own sides is up. |
| `group(cube)`, `is_settled(cube)` | The cubes that it's joined to, and whether their election is over. |
| `size()`, `cube_at(x, y)`, `cell(cube)`, `top(cube)` | How many cubes there are, where they really are, and how they're turned. |

A move or an order that's refused fails with a `Problem` and changes nothing. An order is refused while its resident is out of sight in a handover. Passing the number of a cube that was never added panics.

A lock is refused, with `:handing_out(cube)`, while that cube is handing a resident out and hasn't had its answer, since the resident may have to come back in. So tick, and try again. It takes a few ticks, unless the handover was interrupted, and then the two cubes have to touch first. Unlocking is never refused.

Those in a locked room stroll about, and can still be sent or released. Travelers go round it if there's a way. One who has none, or is locked in, keeps its errand and carries on once the room is unlocked.

A room is shut by a lock, by residents who have arrived or by unfinished handovers. Two cubes that were parted in a handover rejoin by touching each other, at any edges. Being in one group isn't enough, and if they never touch again, the resident stays between them.

On a screen, a crown marks the leader, and the other cubes show their offset from it. A question mark means that the cube is awaiting another, and a padlock that it's locked. A resident with a parcel is on its way somewhere. The pictures are plain text, in firmware/art/.

## How it works
- **The election** (firmware/election.stet). A cube follows the best ballot that it has heard, and works out its place from the neighbor that brought it. If it loses that neighbor, it stands for leader in a newer term. News takes about 12 ticks to cross each cube.
- **A handover** (firmware/handshake.stet) is an offer, an answer, and the withdrawal of each. The resident is usually out of sight for three ticks, or five if it has an errand. If the contact breaks, the cubes keep their halves of the handshake, and carry on when any two of their edges meet.
- **An errand** (firmware/guide.stet, firmware/route.stet) is handed over as part of its resident. The traveler's cube calls out for the destination along the election's tree, and that answers with where it is. The traveler goes straight toward it, follows the answers out of a dead end, and follows the wall round a room that's shut. After a whole lap of a wall, it sets out afresh (firmware/lap.stet).
- **A jam** is cleared by a trade. Someone in the full room comes to the door, and the two change places in one handshake, which needs no free place. Each traveler carries a rank, which decides who gives way, and those who can't get anywhere rank lowest (firmware/standing.stet).
- **A lock** is known only to its own cube, which offers nobody, and answers every offer as a shut room does. Elections and calls still pass through it.
- **The bytes** are laid out in firmware/wire.stet, and wiring.stet carries them from edge to edge.

A tick takes about 50 ns for each cube and a screen about 150 ns, so the largest board ticks in 1.7 ms. bench/main.stet measures that. A cube that has ever heard of an errand takes about twice as long to tick. `send`, `release` and `whereabouts` search the cubes, which takes up to 0.3 ms on the largest board.

## How long an errand takes
A traveler takes about 75 ticks to cross a room. Before it sets off, a call has to reach the destination and come back, at about 10 ticks a cube each way. Calls follow the tree, so on a large board even a short errand may begin with a long pause. The pause also grows with the number who are calling, including any whose destination isn't there.

| Errand | Ticks | At 30 ticks a second |
|-|-:|-:|
| Corner to corner of a 3 by 3 block | 400 | 13 seconds |
| Corner to corner of the largest board, as 256 by 128 | 36,000 | 20 minutes |
| End to end of a row of 2,048 | 189,000 | 1¾ hours |
| Everyone to a random cube at once, in a 6 by 6 block | 1,600 | 1 minute |
| The same in a 32 by 32 block | 39,000 | 22 minutes |
| To the last but one of a row of 80, through a queue of 73 for the last | 9,500 | 5 minutes |
| The long way round a ring of 44, when the short way is locked | 5,800 | 3 minutes |
| The same in a ring of 396 | 70,000 | 39 minutes |

slow/across_full_board.stet measures the second, which takes two minutes when it's run flat out. A row of all 32,768 cubes should take about 3 million ticks, but that hasn't been run.

A queue for a shut room adds about 200 ticks for each crowded room that a traveler crosses in a row, and about 500 in a block. A way round shut rooms has to be searched for, which takes a few times as long as walking it.

These can take longer:
- **A traveler who was cut off** doesn't hear that a way has opened. It may first walk a lap or two of the wall that it's following, however long it has waited.
- **It also takes its turn** among any others who are cut off, and behind those who have a way, so its wait grows with the whole crowd. Among 190 who were walled out, it took up to 130,000 ticks. One who was only waiting for its destination to open goes first.
- **A room that's locked just as a traveler comes to it** is taken for part of the wall. That can cost the traveler a lap and its search so far, so a room that's locked much of the time can slow a long way round several times over.

## Limits
- A board holds 32,768 cubes, since an offset is sent in 16 bits.
- A room has six places, and turns guests back when they're taken. A resident who's being handed out keeps its place until the answer comes, or until it's traded.
- A cube remembers 12 unfinished handovers. With that many, nobody enters or leaves it until it meets one of the cubes that it awaits.
- A term is 32 bits, and running out of them panics. That takes billions of breaks in one group: decades of nonstop shaking at 30 ticks a second, but about four hours for four cubes that are run as fast as they'll go.

## What's proved, and what's only tested
Proved for every board, after any sequence of calls (laws.stet, and the claims in rooms.stet):
- **Nobody is doubled.** A resident is never active in two cubes, or twice in one.
- **Nobody is lost.** Each cube's resident keeps its look, and is either active in some cube, or out of sight in a handover that the cube it left still remembers. That it comes back into sight is only tested.
- **Only your calls change where a resident is sent.** In sight or not, it has the destination that you last gave it, and none if it's new or released. For one who's active, `whereabouts` gives its cube and that errand.
- **A resident who has arrived stays.** No tick or move takes it out of its destination, and nor does an order for anyone else.
- **An order to a resident does what it says.** It's refused just when the resident is in no cube, and then nothing changes. Otherwise it changes that one resident's destination, and no cube but the one that it's in. It changes no address, and unsettles no group.
- **A locked room keeps its residents.** No tick, move or order changes who is in it. A new cube is unlocked, and only `lock` and `unlock` change that.
- **Locking and unlocking do what they say.** A lock is refused just when the cube has yet to hear whether it must take back a resident that it was handing out, and then nothing changes. That resident may already be in the next room. Neither call changes another cube or who is in any room, and repeating one changes nothing. They change no address, and unsettle no group, but they can delay a traveler.
- **A settled group agrees.** Once `is_settled` is true, the group's cubes name one of themselves as leader and take the same way for up, and each address is that cube's true offset from the leader. Ticks then leave the group settled, and change none of its addresses, whatever errands are under way.
- **A cube learns only from its edges.** In a tick, its next state comes from its own state and the bytes that have arrived. An edge hears just the byte that the facing edge sent in the tick before, and contacts are mutual and match the cells and turns. A move changes no cube, and only drops the bytes of the contacts that it breaks.
- **A move does what it says,** to the cells and turns. It's refused just when a cell is taken, a sliding cube is lifted or would leave the board, or the board is full, and then nothing changes. `add` returns the new cube's number, and gives its resident the look that you chose.
- **A tick always ends,** and can only panic when a cube has used all 32 bits of its term. So no message is garbled, and neither a room nor a cube's memory of handovers ever overflows.

Proved of the parts alone:
- In a handover between two cubes, taken apart from all else that they do, the resident is active exactly once after they've rejoined and each has sent two signals. That holds whatever delays, breaks and trades came before (rules/rejoining.stet).
- A cube follows a ballot exactly when it has a newer term, or the same term and a lower leader. It begins a new term exactly when it loses its parent, and standing alone takes it back to term 0. Both keep its idea of up (firmware/election.stet).
- Locking or unlocking a cube changes nothing in it but the lock, so a lock that's on for no tick delays nobody (firmware/cube.stet).
- Turning a screen puts every pixel where a clockwise turn takes it (firmware/screen.stet).

The compiler also checks that a cube uses no port, such as a clock or random numbers, and, in this package's own build, that a tick and a cube's drawing allocate nothing.

The proofs for a board say that nothing goes wrong, and not that anything happens. These are only tested:
- **That a caught resident really reappears** when its two cubes rejoin, and how soon. The tests cut a handover at each tick and rejoin by each pair of edges, cut handovers in a block that's electing, drive a board to full rooms and full memories, and split a board of 32,768 cubes.
- **That every group does settle,** on shaken blocks of up to 36 cubes and on that full board, and which cube then leads.
- **That a traveler really arrives,** how soon, and that the only one in a rectangle takes a shortest way. The tests send everyone at once in random shapes, shake the cubes on the way, fill every place in rows and rings, and shut, lock and unlock rooms. They also send a traveler through queues for full, locked, walled-in and lifted rooms, lock a room now and then on a long way round, and open a way by random changes after long waits. Which call gets through, and when someone gives way, is left to each cube's own dice, so there's no fixed bound on the wait.
- That those who try a locked door come back, that those inside stroll about, and that the padlock hides no other sign.
- That guests are let in up to the limits and no further, that a cube is at most 700 bytes, how residents walk, the pictures, and that the same calls give the same screens. Seven recordings of a shaken block, four of them with locks, check that the screens haven't changed for a board on which nobody has been sent.
- What `whereabouts` says of the errand of a resident who's out of sight.
- That the example above builds and runs in a project of its own.

Checked at run time: the number of a cube that you pass, and the indexes and sums that draw a screen.

The proofs are in rules/, where network.stet has a map of them, and the terms for a single cube's claims are in firmware/rules/. `stet prove` lists `Cube.stepped` as assumed to return. That's the step that a tick runs, so it just means that the proofs say nothing of a tick that runs out of terms.
