// The same calls give the same screens, from one run to the next and from one version to the next.
import random { Rng }
import ../rooms { Board, Screen, Serial }
import ./helpers { block, run, serials, shake, try_lock }

fn film(seed: u32) -> List<Screen> {
  var rng = random.new(seed), board = block(3, 2), frames = List<Screen>()
  for _ in 0..40 {
    shake(edit board, edit rng)
    run(edit board, rng.below(30))
    for cube in serials(board) { frames.push(board.screen(cube)) }
  }

  frames
}

test "the same calls give the same screens" (seed: u32) { expect film(seed) == film(seed) }

// Shakes a 3 by 3 block for 10,000 ticks, and hashes every screen at every tick.
fn digest_of_shaken_block(
  ticks_per_move: Int,
  ticks_per_lock: Int? = none,
  ticks_per_order: Int? = none,
) -> u64 {
  var rng = random.new(ticks_per_move), board = block(3, 3), digest: u64 = 0
  for _ in 0..10_000 {
    if rng.below(ticks_per_move) == 0 { shake(edit board, edit rng) }
    if ticks_per_lock is some(odds) and rng.below(odds) == 0 {
      cube = Serial(rng.below(9))
      if board.is_locked(cube) { board.unlock(cube) } else { _ = try_lock(edit board, cube) }
    }

    if ticks_per_order is some(odds) and rng.below(odds) == 0 { give_order(edit board, edit rng) }
    board.tick()
    for cube in serials(board) {
      for row in board.screen(cube).rows { digest = digest *% 0x100_0000_01b3 +% u64(row) }
    }
  }

  digest
}

// Most are sent to cube 4, so that it fills up and shuts. An order may be refused.
fn give_order(edit board: Board, edit rng: Rng) {
  home = Serial(rng.below(9))
  match rng.below(8) {
    0 => board.release(home) catch _ {}
    1 | 2 => board.send(home, Serial(rng.below(9))) catch _ {}
    else => board.send(home, 4) catch _ {}
  }
}

// These guard what a board shows while nobody has an errand and nothing is locked.
test digest_of_shaken_block {
  3   => 0xde0c_8df9_bc4e_0005
  40  => 0x0f68_18de_e23f_f606
  500 => 0x17fd_5b9e_2f04_d8b5
}

// These guard what it shows with locks, while nobody has an errand.
test digest_of_shaken_block {
  3, 10     => 0xe497_f31b_bfdf_0ce9
  40, 40    => 0xa40c_fac0_535b_2caf
  500, 20   => 0x9f21_a2b1_6e29_272b
  2000, 150 => 0x6b73_847c_f396_1759
}

// These guard the ways that travelers take. Record them again if a change is meant to alter those.
test digest_of_shaken_block {
  3, 100, 10     => 0xa7e6_1eb0_7dc2_a779
  40, 40, 40     => 0x4f05_2112_3b01_42be
  500, 300, 20   => 0x23a3_e061_d1b0_0b83
  2000, 500, 150 => 0xff6a_5af9_e752_9bae
}

test "the same calls give the same screens, with errands and locks too" {
  (move, lock, order) = each((3, 100, 10), (40, 40, 40), (500, 300, 20), (2000, 500, 150))
  expect digest_of_shaken_block(move, lock, order) == digest_of_shaken_block(move, lock, order)
}
