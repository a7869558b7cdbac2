// Everything that the debrief says about a finished walk.
import ./block { Fruit }
import ./brix { Average }
import ./crop { Crop, is_average_of }
import ./lottery
import ./method { Method }
import ./walk { Call }

// The page draws this crop and these samples, so they're the ones that the figures came from.
pub type Debrief {
  pub readonly crop: Crop,
  pub readonly samples: List<List<Fruit>>,
  pub readonly method: Method,
  pub readonly call: Call,
  pub readonly crop_average: Average,
  pub readonly own_average: Average,
  pub readonly random_averages: List<Average>,
}

pub fn Debrief.new(block_number: Int, crop: Crop, picks: [Fruit], call: Call) -> Debrief {
  require 1 <= picks.size <= block.fruit_count
  claim identical(result.crop, crop) and result.call == call
  claim identical(result.samples, lottery.draw_samples(block_number, picks.size))
  claim identical(result.method, method.assess(crop.canopy, picks, result.samples))
  claim is_average_of(result.crop_average, crop, block.all_fruit())
  claim is_average_of(result.own_average, crop, picks)

  // No random sample is left off the chart.
  claim result.random_averages.size == 1000
  claim every i in 0..1000 {
    is_average_of(result.random_averages[i], crop, result.samples[i])
  }

  samples = lottery.draw_samples(block_number, picks.size)
  Debrief {
    method: method.assess(crop.canopy, picks, samples),
    call,
    crop_average: crop.average(),
    own_average: average_of(crop, picks),
    random_averages: samples.map(sample => average_of(crop, sample)),
    crop,
    samples,
  }
}

fn average_of(crop: Crop, sample: [Fruit]) -> Average {
  claim is_average_of(result, crop, sample)

  crop.average_of(sample) else panic("a sample has at least one fruit")
}

// The same picks meet the same random samples and get the same score, whatever the fruit's sugar
// was, and whatever was called.
pub proof fn method_is_scored_apart(
  block_number: Int,
  crop: Crop,
  other_crop: Crop,
  call: Call,
  other_call: Call,
  picks: [Fruit],
) {
  require 1 <= picks.size <= block.fruit_count and identical(crop.canopy, other_crop.canopy)

  spec one = Debrief(block_number, crop, picks, call)
  spec other = Debrief(block_number, other_crop, picks, other_call)
  claim identical(one.samples, other.samples) and identical(one.method, other.method)
  claim one.method.score() == other.method.score()
}

pub fn call_for(average: Average) -> Call {
  if average.is_ready() { :ready } else { :unready }
}

pub fn Debrief.is_call_right(self) -> Bool {
  claim result == ((@call == :ready) == (@crop_average.total >= 62 * @crop_average.count))

  @call == call_for(@crop_average)
}

// How many random samples would have led to the right call.
pub fn Debrief.right_by_lot(self) -> Size {
  @random_averages.count(average => average.is_ready() == @crop_average.is_ready())
}

// How many random samples missed the crop's average by at least as much as the trainee's did.
pub fn Debrief.as_far_off(self) -> Size {
  // If the two averages print the same, she has no miss to compare.
  proved require @miss_in_hundredths() != 0

  @random_averages.count(average => average.misses_as_far(@own_average, @crop_average))
}

// This is the difference between the averages as they're printed, so that the figures add up.
pub fn Debrief.miss_in_hundredths(self) -> Int {
  @own_average.hundredths() - @crop_average.hundredths()
}

pub type Outcome = earned | unlucky | lucky | misled | lucky_guess | ignored_sample

pub fn Debrief.outcome(self) -> Outcome {
  spec followed_sample = (@call == :ready) == (@own_average.total >= 62 * @own_average.count)

  // The headline never contradicts the two cards under it, so a right call can't excuse a method.
  claim (result is :earned | :unlucky) == (followed_sample and @method.is_sound())
  claim (result is :lucky | :misled) == (followed_sample and not @method.is_sound())
  claim (result is :earned | :lucky | :lucky_guess) == @is_call_right()

  outcome_of(@call == call_for(@own_average), @method.is_sound(), @is_call_right())
}

table outcome_of(followed_sample: Bool, is_sound: Bool, is_right: Bool) -> Outcome {
  true  | true  | true  => :earned
  true  | true  | false => :unlucky
  true  | false | true  => :lucky
  true  | false | false => :misled
  false | _     | true  => :lucky_guess
  false | _     | false => :ignored_sample
}
