// Counts rounds of flushes. A round ends as soon as every awake core has flushed in it, in any
// order. Ending one visits no cores, so the parked ones cost a flush nothing.

pub data Core { last_flushed_in: Int, is_parked: Bool }

pub type Rounds {
  pub readonly current: Int,
  pub readonly cores: List<Core>,
  awake_cores: Size,
  cores_to_flush: Size,
}
  claim @current >= 1 and every core in @cores { core.last_flushed_in <= @current }
  claim @awake_cores == @cores.count(core => not core.is_parked)
  claim @cores_to_flush == @cores.count(core => core.holds_up(@current))

  // A round waits for some core, unless they've all been parked since it began.
  claim @cores_to_flush >= 1
    or every core in @cores { core.is_parked and core.last_flushed_in < @current }

pub fn Core.holds_up(self, round: Int) -> Bool { not @is_parked and @last_flushed_in < round }

// Starts in round 1. Nothing is pending yet, so it's as if every core had flushed in round 0.
pub fn Rounds.new(cores: Size) -> Rounds {
  require cores >= 1
  claim result.current == 1 and result.cores.size == cores
  claim every core in result.cores { core.holds_up(1) }

  Rounds {
    current: 1,
    cores: List.filled(cores, Core { last_flushed_in: 0, is_parked: false }),
    awake_cores: cores,
    cores_to_flush: cores,
  }
}

// Adds a core that's parked, and hasn't flushed in this round.
pub fn Rounds.add_core(edit self) { @cores.push(Core { last_flushed_in: 0, is_parked: true }) }

// Whether every core is parked.
pub fn Rounds.is_idle(self) -> Bool {
  claim result == every core in @cores { core.is_parked }

  @awake_cores == 0
}

// Returns the cores that this round still waits for, in ascending order.
pub fn Rounds.waiting_for(self) -> List<Int> {
  claim every number: Int {
    result.has(number) == (@cores.get(number) is some(core) and core.holds_up(@current))
  }

  claim every at in 1..result.size { result[at - 1] < result[at] }
  claim result.is_empty() == @is_idle()

  var waiting = List<Int>()
  for number, core in @cores {
    if core.holds_up(@current) { waiting.push(number) }
  }

  waiting
}

// Records that an awake core has flushed, and returns true if that ended the round.
pub fn Rounds.record_flush(edit self, core: Int) -> Bool {
  require 0 <= core < @cores.size, not @cores[core].is_parked

  claim result == every other in @cores { not other.holds_up(old @current) }
  claim @current == old @current + Int(result)
  claim @cores
    == (old @cores).with_item_at(core, Core { last_flushed_in: old @current, is_parked: false })

  if @cores[core].last_flushed_in == @current { return false }
  @cores[core].last_flushed_in = @current
  @cores_to_flush -= 1
  if @cores_to_flush > 0 { return false }

  @current += 1
  @cores_to_flush = @awake_cores
  true
}

// Parks a core that has just flushed. If that ended a round, the new one stops waiting for it.
pub fn Rounds.park(edit self, core: Int) {
  require 0 <= core < @cores.size, not @cores[core].is_parked
  proved require @cores[core].last_flushed_in == @current
    or every other in @cores { other.last_flushed_in < @current }

  if @cores[core].holds_up(@current) { @cores_to_flush -= 1 }
  @cores[core].is_parked = true
  @awake_cores -= 1
}

// Wakes a parked core. The round then waits for it, unless it has already flushed in it.
pub inline fn Rounds.wake(edit self, core: Int) {
  require 0 <= core < @cores.size, @cores[core].is_parked

  @cores[core].is_parked = false
  @awake_cores += 1
  if @cores[core].holds_up(@current) { @cores_to_flush += 1 }
}

// Ends a round that has no core to wait for.
pub fn Rounds.end_idle_round(edit self) {
  require @is_idle()

  @current += 1
}
