# Little Rooms That Join

This is a Stet package that simulates toy cubes, for a game or for a model of a real toy. Each cube shows one room on a 32 by 32 one-bit screen, and comes with one resident. When you push some cubes together, they become an apartment block. They work out where each one is and which way is up, and open their doors so that the residents can go visiting.

Your program places the cubes on a board, runs them one tick at a time, and draws their screens. It can also send a resident to any room, and lock a room. A cube has just 640 bytes of state, and all that it learns about the others comes from one byte per touching edge in each tick.

## A first program
Add the package to your project with `stet add PATH toys/rooms`, where PATH is this folder. Put this in src/main.stet, and run it with `stet run`. It stacks two cubes, sends the cat downstairs, and prints both screens.

```stet
import toys/rooms { Board, screen_size }

fn main() {
  var board = Board.new()
  kitchen = board.add(0, 0, decor: :kitchen)
  attic = board.add(0, 1, look: :cat)
  board.turn(attic)  // It's on its side now, but its room will right itself.
  while not board.is_settled(kitchen) { board.tick() }

  address = board.address(attic)
  Console.print("The attic is at {address.x},{address.y} from cube {address.leader}.")

  // A resident is named by its home cube. It can't be sent while it's between two cubes.
  while board.whereabouts(attic).cube is none { board.tick() }
  board.send(attic, kitchen)
  while board.whereabouts(attic).errand is :on_its_way(_) { board.tick() }

  for cube in [attic, kitchen] {
    screen = board.screen(cube)
    for row in 0..screen_size {
      pixels = List.filled_by(screen_size, x => if screen.has_ink(x, row) { "##" } else { "  " })
      Console.print(pixels.join(""))
    }
  }
}
```

It prints "The attic is at 0,1 from cube 0.", and then a picture of the empty attic above the kitchen, where both residents are.

There's also a demo for the terminal, which you can build in this folder with `stet build demo/main.stet -o tmp/demo`. Then `tmp/demo` prints a short story in pictures, and `tmp/demo play` animates it.

## Using it
A call that's refused fails with a `Problem` and changes nothing. Passing the number of a cube that was never added panics.

### Placing cubes
A `Board` is a grid of cells, where x grows to the right and y upward. Cubes are numbered from 0 as they're added.

Cubes that touch, directly or through others, form a **group**. A group elects one of its cubes as its **leader**, and each cube works out its **address**, which says where it is from the leader and which way is up. That takes some ticks after each move, and once it's over, the group has **settled**.

| Call | What it does |
|-|-|
| `add(x, y, look, decor)` | Puts a new cube in a free cell, and returns its number. The last two are optional, and choose the pictures of its resident and its room. |
| `turn(cube, quarter_turns = 1)` | Turns a cube clockwise. |
| `lift(cube)`, `place(cube, x, y)` | Take a cube off the board, and put it in a free cell. |
| `slide(cubes, dx, dy)` | Moves several cubes as one piece, so that they stay in touch with each other. |
| `tick()` | Runs every cube once. About 30 ticks a second looks right. |
| `address(cube)` | Returns what the cube believes: its leader, its offset from it, and which of its own sides is up. |
| `group(cube)`, `is_settled(cube)` | Return the cubes of its group, and whether that has settled. |
| `size()`, `cube_at(x, y)`, `cell(cube)`, `top(cube)` | Say how many cubes there are, where they really are, and how they're turned. |

### Watching the residents
A resident is named by its home, which is the number of the cube that it came with. If you leave it alone, it wanders from room to room.

When a resident walks through a door, one cube passes it to the next, which is called a **handover**. It's then out of sight, and in neither cube, usually for three to five ticks. If you part the two cubes just then, it's **caught** between them, and its old cube **awaits** the other. It reappears when those two touch again, at any edges. Being in one group isn't enough, and if they never touch again, it stays between them.

| Call | What it does |
|-|-|
| `screen(cube)` | Returns the screen as it's seen on the board: 32 `rows` of a u32 each, with the leftmost pixel in the top bit. |
| `residents(cube)` | Lists who is in the cube, with the `home`, `look` and any `destination` of each. |
| `awaited(cube)` | Lists the cubes that it has to touch again, to finish handovers that were interrupted. |

On a screen, a crown marks the leader, and the other cubes show their offset from it. A question mark means that the cube awaits another, and a padlock that it's locked. A resident with a parcel has been sent somewhere, and is on its way.

### Sending a resident somewhere
Sending a resident to a cube gives it an **errand**, and it's a **traveler** until it arrives there. It then stays until you release it or send it elsewhere.

| Call | What it does |
|-|-|
| `send(home, cube)` | Sends a resident to any cube, in place of any errand that it had. |
| `release(home)` | Ends its errand, so that it wanders again. |
| `whereabouts(home)` | Returns the `cube` that it's in, if any, and its `errand`: `:wandering`, `:on_its_way(cube)` or `:arrived(cube)`. |

`send` and `release` are called **orders**. Either is refused while its resident is out of sight, so tick, and try again.

A room is **shut** if it's locked, or if it has no space left because of residents who have arrived there or handovers that were interrupted. A traveler goes round a shut room if there's a way. If there's none, it's **cut off**. It keeps its errand, and carries on when a way opens.

### Locking a room
| Call | What it does |
|-|-|
| `lock(cube)`, `unlock(cube)` | Lock a room, so that nobody comes in or goes out, and open it again. Doing either twice does nothing more. |
| `is_locked(cube)` | Says whether it's locked. A new cube isn't, and no move or election changes that. |

Those in a locked room stroll about, and can still be sent or released. A traveler who's locked in carries on once the room is unlocked. A locked cube still takes part in its group's election.

A lock is refused, with `:handing_out(cube)`, while that cube is handing a resident out and hasn't heard whether it was taken, since the resident may have to come back in. So tick, and try again. That takes a few ticks, unless the handover was interrupted, and then the two cubes have to touch first. Unlocking is never refused.

## Limits
- A board holds 32,768 cubes, since an offset is sent in 16 bits.
- A room has six places, and turns guests back when they're taken. A resident who's being handed out keeps its place until the next cube answers, or until someone from there changes places with it.
- A cube remembers 12 unfinished handovers. With that many, nobody enters or leaves it until it meets one of the cubes that it awaits.
- A group counts its elections in 32 bits, and running out of them panics. That takes billions of breaks in one group. It would be decades of nonstop shaking at 30 ticks a second, but about four hours for four cubes that are run as fast as they'll go.

## How long things take
A tick takes about 50 ns for each cube and a screen about 150 ns, so the largest board ticks in 1.7 ms. bench/main.stet measures that. A cube that has ever heard of an errand takes about twice as long to tick. `send`, `release` and `whereabouts` search the cubes, which takes up to 0.3 ms on the largest board.

News of an election takes about 12 ticks to cross each cube, and a traveler takes about 75. Before a traveler sets off, its cube has to call the destination and get a reply, at about 10 ticks a cube each way. Calls don't always take the shortest way, so on a large board even a short errand may begin with a long pause. The pause also grows with the number who are calling, including any whose destination isn't there.

| Errand | Ticks | At 30 ticks a second |
|-|-:|-:|
| Corner to corner of a 3 by 3 block | 400 | 13 seconds |
| Corner to corner of the largest board, as 256 by 128 | 36,000 | 20 minutes |
| End to end of a row of 2,048 | 189,000 | 1¾ hours |
| Everyone to a random cube at once, in a 6 by 6 block | 1,600 | 1 minute |
| The same in a 32 by 32 block | 39,000 | 22 minutes |
| To the last but one of a row of 80, through a queue of 73 for the last | 9,500 | 5 minutes |
| The long way round a ring of 44, when the short way is locked | 5,800 | 3 minutes |
| The same in a ring of 396 | 70,000 | 39 minutes |

slow/across_full_board.stet measures the second, which takes two minutes when it's run flat out. A row of all 32,768 cubes should take about 3 million ticks, but that hasn't been run.

Travelers queue for a room that's shut. A queue adds about 200 ticks for each crowded room that another traveler crosses in a row, and about 500 in a block. A way round shut rooms has to be searched for, by following the wall that they make, and that takes a few times as long as walking it.

These can take longer:
- A traveler who was cut off doesn't hear that a way has opened. It may first walk a lap or two of the wall that it's following, however long it has waited.
- It also takes its turn among any others who are cut off, and behind those who have a way, so its wait grows with the whole crowd. Among 190 who were walled out, it took up to 130,000 ticks. One who was only waiting for its destination to open goes first.
- A room that's locked just as a traveler comes to it is taken for part of the wall. That can cost the traveler a lap and its search so far, so a room that's locked much of the time can slow a long way round several times over.

## What's proved, and what's only tested
The proofs hold for every board, after any sequence of calls. They say that nothing goes wrong. That anything happens, and how soon, is only tested.

### Residents
It's proved that a resident is never in two cubes, or twice in one, and that nobody is lost. Each keeps its look, and is either in some cube, or in a handover that its old cube still remembers.

That a caught resident reappears is proved only of a handover taken by itself. Whatever delays and breaks came before, the resident is in exactly one of the two cubes after they've rejoined and each has told the other twice how the handover stands. On a whole board it's only tested, by cutting handovers at every tick and rejoining the cubes by every pair of edges.

### Groups and moves
It's proved that a settled group agrees. Its cubes name one of themselves as leader and take the same way for up, and each address is the cube's true offset from the leader. Ticks, orders and locks leave it settled, and change no address. That every group does settle, and which cube then leads, is only tested, on shaken blocks of up to 36 cubes and on the largest board.

It's proved that a move does what it says to the cells and turns. It's refused just when a cell is taken, a sliding cube is lifted or would leave the board, or the board is full, and then nothing changes.

### Errands
It's proved that only your orders change where a resident is sent, and that one who has arrived stays. An order is refused just when its resident is in no cube, and then nothing changes. Otherwise it changes that one resident's destination, and no cube but the one that it's in.

That a traveler arrives is only tested, and so is that the only one in a rectangle takes a shortest way. The tests use random shapes, full rooms, queues, locks, moves on the way, and ways that open after long waits. Cubes roll dice for who goes first, so there's no fixed bound on the wait. What `whereabouts` says of a resident's errand is proved while it's in a cube, and only tested while it's out of sight.

### Locks
It's proved that no tick, move or order changes who is in a locked room. A new cube is unlocked, and only `lock` and `unlock` change that. They change nothing but that one lock. A lock is refused just when the cube has yet to hear whether it must take a resident back, and then nothing changes.

It's only tested that those who try a locked door come back, and that those inside stroll about.

### Ticks and screens
It's proved that a cube learns only from its edges. Its next state comes from its own state and from the bytes that the touching edges sent in the tick before. A move changes no cube, and only drops the bytes between the edges that it parts.

It's proved that a tick always ends, and can only panic when a group runs out of elections. So neither a room nor a cube's memory of handovers ever overflows. The compiler also checks that a cube uses no clock or outside randomness, and, in this package's own build, that a tick and a cube's drawing allocate nothing.

Of the screens, it's only proved that turning one puts every pixel in the right place. The pictures, how residents walk, and that the same calls give the same screens are only tested, with eleven recordings of a shaken block among the tests. The indexes and sums that draw a screen are checked as it runs.

It's also only tested that a cube is at most 700 bytes, that guests are let in up to the limits, and that the first program above builds and runs.

## Finding your way in the code
rooms.stet has the `Board`, and wiring.stet carries the bytes from edge to edge. All that runs inside a cube is in firmware/, starting from cube.stet. Each of these files there begins by saying how it works.

| To learn | Read |
|-|-|
| How cubes elect a leader and find their addresses | election.stet |
| How a handover works, and how two full rooms trade residents | handshake.stet |
| How a cube looks after its travelers | guide.stet |
| How a traveler chooses its next door | route.stet |
| Who gives way in a crowd | doorkeeper.stet and standing.stet |
| How the bytes are laid out | wire.stet |

The pictures are plain text, in firmware/art/. NOTES.md lists the rules that a change has to keep, and some finer points of behavior.

What's proved of a board is stated in laws.stet and rooms.stet. The proofs are in rules/, where network.stet has a map of them, and rejoining.stet has the law about a caught resident. The terms for a single cube's claims are in firmware/rules/. `stet prove` lists `Cube.stepped` as assumed to return, which just means that the proofs say nothing of a tick that runs out of elections.
