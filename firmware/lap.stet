// How a traveler who's following a wall notices that it's going round in circles.
//
// It remembers one room as a landmark, and counts its turns. If it leaves that room by the same
// door again, it has been all the way round. A lap comes to four turns one way or the other, so
// after more than that, the wall may have changed and left the landmark behind. It picks a new one
// then. But it may only be in a spiral, so it allows twice as many turns for each new landmark.
//
// A wall that vanishes often leaves it circling four rooms, with no wall between them at all. That
// needs no landmark, since nothing else takes three turns in a row toward the wall.

import ./serial { Serial }

// The tightest spirals that a board can hold take fewer turns than this.
const max_turns = 512
const max_landmarks = 8

pub type Turns = i16 where -max_turns <= it <= max_turns
pub type Landmarks = u8 where it <= max_landmarks
pub type Swerves = u8 where it < 3

pub data Lap {
  landmark: Serial = 0,
  turns: Turns = 0,          // Quarter turns away from the wall since then, less those toward it.
  landmarks: Landmarks = 0,  // How many it has picked.
  swerves: Swerves = 0,      // How many turns in a row it has made toward the wall.
}

// Notes a turn toward the next door in this cube, and says whether that completes a lap.
internal fn Lap.turn(edit self, quarter_turns: i8, cube: Serial) -> Bool {
  @swerves = if quarter_turns < 0 { Swerves.of(@swerves + 1) else return true } else { 0 }
  turns = Int(@turns) + quarter_turns
  if @landmarks > 0 and cube == @landmark and turns % 4 == 0 { return true }
  if @landmarks > 0 and turns.abs() <= max_turns >> (max_landmarks - @landmarks) {
    @turns = Turns(turns)
  } else {
    self = Lap { ..self, landmark: cube, turns: 0, landmarks: min(@landmarks + 1, max_landmarks) }
  }

  false
}
