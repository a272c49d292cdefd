// For the long runs, whose steps are drawn at random.
import random { Rng }

pub fn draw<T: Copy>(edit rng: Rng, choices: [T]) -> T { copy choices[rng.below(choices.size)] }
