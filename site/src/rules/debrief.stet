// Everything that the debrief says about a finished walk.
import ./block { Fruit }
import ./brix { Average }
import ./crop { Crop }
import ./method { Method }
import ./walk { Call }

pub type Debrief {
  pub readonly method: Method,
  pub readonly call: Call,
  pub readonly crop_average: Average,
  pub readonly own_average: Average,
  pub readonly random_averages: List<Average>,
}

pub fn Debrief.new(crop: Crop, picks: [Fruit], call: Call, samples: [List<Fruit>]) -> Debrief {
  require not picks.is_empty()

  Debrief {
    method: method.assess(crop.canopy, picks, samples),
    call,
    crop_average: crop.average(),
    own_average: crop.average_of(picks) else panic("there's at least one pick"),
    random_averages: samples.filter_map(sample => crop.average_of(sample)),
  }
}

// The same picks get the same score whatever the fruit's sugar was, and whatever was called.
pub proof fn method_is_scored_apart(
  crop: Crop,
  other_crop: Crop,
  call: Call,
  other_call: Call,
  picks: [Fruit],
  samples: [List<Fruit>],
) {
  require not picks.is_empty() and identical(crop.canopy, other_crop.canopy)
  claim Debrief(crop, picks, call, samples).method.score()
    == Debrief(other_crop, picks, other_call, samples).method.score()
}

pub fn call_for(average: Average) -> Call {
  if average.is_ready() { :ready } else { :unready }
}

pub fn Debrief.is_call_right(self) -> Bool {
  claim result == ((@call == :ready) == (@crop_average.total >= 62 * @crop_average.count))

  @call == call_for(@crop_average)
}

// How many random samples would have led to the right call.
pub fn Debrief.right_by_lot(self) -> Size {
  @random_averages.count(average => average.is_ready() == @crop_average.is_ready())
}

// How many random samples missed the crop's average by at least as much as the trainee's did.
pub fn Debrief.as_far_off(self) -> Size {
  @random_averages.count(average => average.misses_as_far(@own_average, @crop_average))
}

// This is the difference between the averages as they're printed, so that the figures add up.
pub fn Debrief.miss_in_hundredths(self) -> Int {
  @own_average.hundredths() - @crop_average.hundredths()
}

pub type Outcome = earned | unlucky | lucky | misled | lucky_guess | ignored_sample

pub fn Debrief.outcome(self) -> Outcome {
  outcome_of(@call == call_for(@own_average), @method.is_sound(), @is_call_right())
}

table outcome_of(followed_sample: Bool, is_sound: Bool, is_right: Bool) -> Outcome {
  true  | true  | true  => :earned
  true  | true  | false => :unlucky
  true  | false | true  => :lucky
  true  | false | false => :misled
  false | _     | true  => :lucky_guess
  false | _     | false => :ignored_sample
}
