// Counts rounds of flushes. A round ends as soon as every core has flushed in it, in any order.

pub type Rounds {
  pub readonly current: Int,
  pub readonly last_flushed_in: List<Int>,  // One round for each core.
  cores_to_flush: Size,
}
  // No core is ever left more than a round behind.
  claim every round in @last_flushed_in { @current - 1 <= round <= @current }
  claim @cores_to_flush == @last_flushed_in.count(round => round < @current)
  claim @cores_to_flush >= 1 and @current >= 1

// Starts in round 1. Nothing is pending yet, so it's as if every core had flushed in round 0.
pub fn Rounds.new(cores: Size) -> Rounds {
  require cores >= 1
  claim result.current == 1 and result.last_flushed_in.size == cores

  Rounds { current: 1, last_flushed_in: List.filled(cores, 0), cores_to_flush: cores }
}

// Returns the cores that this round still waits for, in ascending order.
pub fn Rounds.waiting_for(self) -> List<Int> {
  var waiting = List<Int>()
  for core, round in @last_flushed_in {
    if round < @current { waiting.push(core) }
  }

  waiting
}

// Records that a core has flushed, and returns true if that ended the round.
pub fn Rounds.record_flush(edit self, core: Int) -> Bool {
  require 0 <= core < @last_flushed_in.size

  claim result == every round in @last_flushed_in { round == old @current }
  claim @current == old @current + Int(result)
  claim @last_flushed_in.size == old @last_flushed_in.size
  claim every other, round in @last_flushed_in {
    round == if other == core { old @current } else { (old @last_flushed_in)[other] }
  }

  if @last_flushed_in[core] == @current { return false }
  @last_flushed_in[core] = @current
  @cores_to_flush -= 1
  if @cores_to_flush > 0 { return false }

  @current += 1
  @cores_to_flush = @last_flushed_in.size
  true
}
