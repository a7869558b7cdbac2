// The random samples that a trainee's picks are compared with.
import random
import ./block { Fruit }

pub const sample_count = 1000

// Every fruit in the block has the same chance of being in each sample. The block's number seeds
// the draw, so a debrief says the same thing whenever it's opened.
pub fn draw_samples(block_number: Int, size: Size) -> List<List<Fruit>> {
  require size <= block.fruit_count
  claim result.size == sample_count
  claim every sample in result { sample.size == size and has_no_repeats(sample) }

  // Every fruit goes into each draw exactly once, and no draw is passed over or altered.
  claim before random.Rng.sample<Fruit>(_, items, _) { items == block.all_fruit() }
  claim random.Rng.sample<Fruit>.calls.size == 1000
  claim every i, draw in random.Rng.sample<Fruit>.calls { draw.result == some(result[i]) }

  var rng = random.stream(block_number, 1)
  crop = block.all_fruit()
  var samples = List<List<Fruit>>()
  for _ in 0..sample_count { samples.push(rng.sample(crop, size)) }
  samples
}

spec fn has_no_repeats(sample: [Fruit]) -> Bool {
  every later in 0..sample.size {
    every earlier in 0..later { sample[earlier] != sample[later] }
  }
}
