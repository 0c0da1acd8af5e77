// A helper for tests that draw their inputs.
import random { Rng }

pub fn pick<T: Copy>(edit rng: Rng, choices: [T]) -> T { choices[rng.below(choices.size)] }
