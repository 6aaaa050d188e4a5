# Little Rooms That Join

A Stet package of toy cubes. Each shows one room on a 32 by 32 one-bit screen, and comes with one resident. Push some together and they become an apartment block: they find their neighbors, elect a leader, agree on where each one is and which way is up, and open their doors so that the residents can go visiting. All that a cube ever learns comes from one byte per touching edge each tick, and its state is 448 bytes.

Add it to your program with `stet add PATH toys/rooms`, and then:

```stet
import toys/rooms { Board, screen_size }

fn main() {
  var board = Board.new()
  kitchen = board.add(0, 0, decor: :kitchen)
  attic = board.add(0, 1, look: :cat)
  board.turn(attic)  // It's on its side now, but its room will right itself.
  while not board.is_settled(kitchen) { board.tick() }

  address = board.address(attic)
  Console.print("The attic is at {address.x},{address.y} from cube {address.leader}.")

  for cube in [attic, kitchen] {
    screen = board.screen(cube)
    for row in 0..screen_size {
      pixels = List.filled_by(screen_size, x => if screen.has_ink(x, row) { "##" } else { "  " })
      Console.print(pixels.join(""))
    }
  }
}
```

For a demo in the terminal, build it with `stet build demo/main.stet -o tmp/demo`. Then `tmp/demo` prints a short story in pictures, and `tmp/demo play` animates it.

## The calls
A `Board` is a grid of cells, where x grows to the right and y upward. Cubes are numbered from 0 as they're added.

| Call | What it does |
|-|-|
| `add(x, y, look, decor)` | Puts a new cube in a free cell, and returns its number. The last two are optional. |
| `turn(cube, quarter_turns = 1)` | Turns a cube clockwise. |
| `lift(cube)`, `place(cube, x, y)` | Take a cube off the board, and put it in a free cell. |
| `slide(cubes, dx, dy)` | Moves several cubes as one piece, keeping the contacts among them. |
| `tick()` | Runs every cube once. About 30 ticks a second looks right. |
| `screen(cube)` | The screen as seen on the board: 32 `rows` of a u32 each, with the leftmost pixel in the top bit. |
| `residents(cube)` | Who is active in the cube. |
| `awaited(cube)` | The cubes that it has to touch again to finish an interrupted handover. |
| `address(cube)` | What the cube believes: its leader, its offset from it, and which of its own sides is up. |
| `group(cube)`, `is_settled(cube)` | The cubes that it's joined to, and whether their election is over. |
| `size()`, `cube_at(x, y)`, `cell(cube)`, `top(cube)` | How many cubes there are, where they really are, and how they're turned. |

A move that's refused fails with a `Problem` and changes nothing. Passing the number of a cube that was never added panics.

On a screen, a crown marks the leader, and the other cubes show their offset from it. A question mark means that the cube is awaiting another. The pictures are plain text, in firmware/art/.

## How it works
- **The election** (firmware/election.stet). A cube follows the best ballot that it has heard, and works out its place from the neighbor that brought it. If it loses that neighbor, it stands for leader in a newer term. News takes about 12 ticks to cross each cube.
- **A handover** (firmware/handshake.stet) is an offer, an answer, and the withdrawal of each. The resident is usually out of sight for three ticks. If the contact breaks, the cubes keep their halves of the handshake, and carry on when any two of their edges meet.
- **The bytes** are laid out in firmware/wire.stet.

A tick takes about 45 ns for each cube and a screen about 150 ns, so the largest board ticks in 1.5 ms. bench/main.stet measures that.

## Limits
- A board holds 32,768 cubes, since an offset is sent in 16 bits.
- A room has six places, and turns guests back when they're taken. A resident who's being handed out keeps its place until the answer comes.
- A cube remembers 12 unfinished handovers. With that many, nobody enters or leaves it until it meets one of the cubes that it awaits.
- A term is 32 bits, and running out of them panics. That would take decades of breaking one group's contacts nonstop.

## What's proved, and what's only tested
Proved:
- Between two cubes, the handshake never makes a resident active twice, however its signals are delayed and whenever the cubes are parted. Once they've rejoined and exchanged two signals each, the resident is active exactly once (proved.stet).
- A cube follows a ballot exactly when it has a newer term, or the same term and a lower leader. It then has the sender's leader and idea of up, and a position one step from the sender's in the true direction, however both are turned. The position is proved for senders less than 32,767 cells from their leader (proved.stet).
- Decoding an encoded message gives that message.
- A tick always ends. The compiler also checks, in this package's own build, that a tick and a cube's drawing allocate nothing.

Only tested:
- That on a whole board nobody is doubled or lost. This includes sending messages a byte at a time, and finding the right handshake again after a break. The tests cut a handover at each tick and rejoin by each pair of edges, shake boards at random, and split a board of 32,768 cubes.
- That every group settles, and that its addresses then match where its cubes really are.
- The limits of a room and of a cube's memory, the size of a cube, how residents walk, the pictures, and that the same calls give the same screens.
