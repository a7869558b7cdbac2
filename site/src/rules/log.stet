// Her logbook has a line for each block that she has called, with the score that it got then.
import fields
import ./debrief { Debrief }
import ./walk { Call }

pub data Entry { block_number: Int, fruit_picked: Int, score: Int, call: Call, is_right: Bool }
pub Entry is fields.Fields

internal fn entry_for(block_number: Int, debrief: Debrief) -> Entry {
  Entry {
    block_number,
    fruit_picked: debrief.method.fruit_picked,
    score: debrief.method.score(),
    call: debrief.call,
    is_right: debrief.is_call_right(),
  }
}

// The logbook's score for a block, if its debrief now gives another.
pub fn earlier_score(log: [Entry], block_number: Int, debrief: Debrief) -> Int? {
  claim if result is some(score) {
    score != debrief.method.score()
      and any entry in log { entry.block_number == block_number and entry.score == score }
  }

  entry = try log.last_where(line => line.block_number == block_number)
  if entry.score == debrief.method.score() { return none }
  entry.score
}
