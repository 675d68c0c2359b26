// Each rover carries its own dice, so its luck never depends on what the others do. They're Park
// and Miller's generator, which is small enough to keep with every rover at every step.
import random { Rng }

const modulus = 2_147_483_647
const multiplier = 48_271

pub type Dice { state: u32 }

pub fn Dice.new(edit rng: Rng) -> Dice { Dice { state: u32(1 + rng.below(modulus - 1)) } }

// A number from -1 to 1.
pub fn Dice.roll(edit self) -> F64 {
  @state = u32(Int(@state) * multiplier % modulus)
  F64(@state) / F64(modulus) * 2.0 - 1.0
}

// A roll on a bell curve, with a mean of 0 and a standard deviation of 1.
pub fn Dice.roll_bell(edit self) -> F64 {
  var total = 0.0
  for _ in 0..3 { total += @roll() }
  total
}
