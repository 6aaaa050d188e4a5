import ./serial { Serial }

// A linear congruential generator, since a cube has only a few bytes to spare for its whims.
internal type Dice { state: u32 }

internal fn Dice.new(seed: Serial) -> Dice { Dice { state: u32(seed) *% 0x9e37_79b9 } }

internal fn Dice.roll(edit self) -> u16 {
  @state = @state *% 1_664_525 +% 1_013_904_223
  u16(@state >> 16)
}

internal fn Dice.below(edit self, limit: u8) -> u8 { u8((u32(@roll()) * limit) >> 16) }
