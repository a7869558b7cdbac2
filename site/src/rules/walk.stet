// A sampler's walk through a block: where she's been, what she's picked, and her call.
import ./block { Fruit, Vine }
import ./zones { Zone }

pub const tray_size = 30

// These are in seconds on the orchard's clock, which moves only when the sampler does something.
pub const time_allowed = 3600
pub const time_along_row = 20
pub const time_across_rows = 40
const quickest_pick = time_to_pick(:low)

pub table time_to_pick(height: Zone) -> Int {
  :low     => 30
  :stretch => 60
  else     => 120
}

pub fn time_to_walk(from: Vine, to: Vine) -> Int {
  (to.bay - from.bay).abs() * time_along_row + (to.row - from.row).abs() * time_across_rows
}

pub table Call | label: Str {
  ready        | "Ready"
  unready      | "Unready"
}

pub type Move = go(Vine) | pick(Fruit) | call(Call)

pub type Refusal =
  | already_called
  | already_there
  | already_picked
  | out_of_reach
  | tray_full
  | tray_empty
  | no_time

pub type Walk {
  pub readonly here: Vine = block.gate,
  pub readonly stops: List<Vine> = [block.gate],
  pub readonly picks: List<Fruit> = [],
  pub readonly time_left: Int = time_allowed,
  pub readonly call: Call? = none,
}
  // No fruit is picked twice.
  claim every later in 0..@picks.size {
    every earlier in 0..later { @picks[earlier] != @picks[later] }
  }
  claim @picks.size <= tray_size and 0 <= @time_left <= time_allowed
  // Her trail ends where she stands, and each stop on it has taken some of the hour.
  claim @stops.last() == @here and (@stops.size - 1) * 20 <= time_allowed - @time_left
  // There's no call without a sample, and nobody is left with no sample and no time to pick one.
  claim if @picks.is_empty() { @call is none and @time_left >= quickest_pick }
  // No method, even one that's added later, puts a fruit back, wins time or changes a call.
  claim every method { carries_on(old self, self) }

spec fn carries_on(earlier: Walk, later: Walk) -> Bool {
  earlier.picks.size <= later.picks.size
    and later.picks[..earlier.picks.size] == earlier.picks
    and later.time_left <= earlier.time_left
    and (earlier.call is none or identical(later, earlier))
}

pub fn Walk.new() -> Walk {
  claim result.here == Vine { row: 0, bay: 0 } and result.stops == [result.here]
  claim result.picks.is_empty() and result.time_left == 3600

  Walk {}
}

// The seconds that a move takes. This has its own figures, so that a slip in the code's is caught.
spec fn cost_of(move: Move, from: Vine) -> Int {
  match move {
    :go(vine) => 20 * (vine.bay - from.bay).abs() + 40 * (vine.row - from.row).abs()
    :pick(fruit) if fruit % 24 < 7 => 30
    :pick(fruit) if fruit % 24 < 16 => 60
    :pick(_) => 120
    :call(_) => 0
  }
}

// The cost of the moves that still stand, which are the legs of her trail and the fruit in her
// tray.
pub spec fn time_spent(walk: Walk) -> Int {
  cost_of_trail(walk.stops) + walk.picks.sum(fruit => cost_of(:pick(fruit), block.gate))
}

spec fn cost_of_trail(stops: [Vine]) -> Int {
  if stops.size < 2 { return 0 }
  last = stops.size - 1
  cost_of_trail(stops[..last]) + cost_of(:go(stops[last]), stops[last - 1])
}

// Whether this is a true reason to refuse the move. A walk has to leave time for one low fruit.
spec fn is_true_of(reason: Refusal, walk: Walk, move: Move) -> Bool {
  match (reason, move) {
    (:already_called, _) => walk.call is not none
    (:already_there, :go(vine)) => vine == walk.here
    (:no_time, :go(_)) => cost_of(move, walk.here) + 30 > walk.time_left
    (:already_picked, :pick(fruit)) => walk.picks.has(fruit)
    (:out_of_reach, :pick(fruit)) => block.vine_of(fruit) != walk.here
    (:tray_full, :pick(_)) => walk.picks.size == 30
    (:no_time, :pick(_)) => cost_of(move, walk.here) > walk.time_left
    (:tray_empty, :call(_)) => walk.picks.is_empty()
    else => false
  }
}

pub fn Walk.refusal(self, move: Move) -> Refusal? {
  if @call is not none { return :already_called }
  match move {
    :go(vine) if vine == @here => :already_there
    :go(vine) if time_to_walk(@here, vine) + quickest_pick > @time_left => :no_time
    :pick(fruit) if @picks.has(fruit) => :already_picked
    :pick(fruit) if block.vine_of(fruit) != @here => :out_of_reach
    :pick(_) if @picks.size == tray_size => :tray_full
    :pick(fruit) if time_to_pick(zones.height_of(fruit)) > @time_left => :no_time
    :call(_) if @picks.is_empty() => :tray_empty
    else => none
  }
}

// Makes the move, or returns the reason that it can't be made.
pub fn Walk.make(edit self, move: Move) -> Refusal? {
  claim if result is not none { identical(self, old self) }

  // A move is refused just when there's a reason to, and the reason that she's given is true.
  claim if result is some(reason) {
    is_true_of(reason, old self, move)
  } else {
    every reason: Refusal { not is_true_of(reason, old self, move) }
  }

  claim if result is none { @time_left == old @time_left - cost_of(move, old @here) }
  claim @time_left + time_spent(self) == old @time_left + time_spent(old self)

  // She moves only by walking, and her trail has every stop.
  claim if move is :go(vine) and result is none {
    @here == vine and @stops == old @stops + [vine]
  } else {
    @here == old @here and @stops == old @stops
  }

  // Nothing makes the call for her.
  claim if move is not :call(_) { @call == old @call }

  // A call is final.
  claim if old @call is not none { identical(self, old self) }

  // She can always call once she has a sample.
  claim if move is :call(call) and old @call is none and @picks.size > 0 { @call == call }

  // The tray changes only by gaining a fruit from the vine that she's under, so a reading that she
  // doesn't like can't be thrown away.
  claim if move is :pick(fruit) and result is none {
    @picks == old @picks + [fruit] and block.vine_of(fruit) == @here
  } else {
    @picks == old @picks
  }

  if @refusal(move) is some(refusal) { return refusal }
  match move {
    :go(vine) => {
      @time_left -= time_to_walk(@here, vine)
      @here = vine
      @stops.push(vine)
    }
    :pick(fruit) => {
      @time_left -= time_to_pick(zones.height_of(fruit))
      @picks.push(fruit)
    }
    :call(call) => @call = call
  }

  none
}

// Whether the fruit is still hanging, and she has the room and the time to walk to it and pick it.
spec fn can_fetch(walk: Walk, fruit: Fruit) -> Bool {
  vine = block.vine_of(fruit)
  walk.picks.size < 30
    and not walk.picks.has(fruit)
    and cost_of(:go(vine), walk.here) + cost_of(:pick(fruit), vine) <= walk.time_left
}

pub fn Walk.can_pick_more(self) -> Bool {
  // She's never told that it's time to call while there's a fruit that she could still pick.
  claim every fruit: Fruit { result or @refusal(:pick(fruit)) is not none }

  // She's told that there's time for more just when there's a fruit that she can fetch.
  claim result == any fruit in 0..2304 { can_fetch(self, fruit) }

  @picks.size < tray_size
    and block.all_fruit().any(fruit => @has_time_for(fruit) and not @picks.has(fruit))
}

fn Walk.has_time_for(self, fruit: Fruit) -> Bool {
  time_to_walk(@here, block.vine_of(fruit)) + time_to_pick(zones.height_of(fruit)) <= @time_left
}
