// Proves that the review rule never frees an object that's in use, for any number of cores and any
// order of calls. Nothing runs this file, and the package's users can't import it.
//
// It follows one object through the real `Total` and `Rounds`. Two plain lists stand in for the
// cores' hash tables, and these methods for Refcache's, so those two are tested and not proved.

import ./rounds { Rounds }
import ./total { Total }

pub type Object {
  total: Total,
  rounds: Rounds,
  has_entry: List<Bool>,  // For each core, whether its table has an entry for the object.
  pending: List<Int>,
  held: Int,  // How many references really exist.
  witness: Int,
}
  claim @has_entry.size == @rounds.last_flushed_in.size and @pending.size == @has_entry.size
  claim every core, change in @pending { change == 0 or @has_entry[core] }
  claim @held >= 0 and @held == @total.count + @pending.sum()

  // While a zero may be misleading, some core that would disturb it hasn't flushed in any later
  // round. So the next round can't end without exposing it.
  claim 0 <= @witness < @has_entry.size
  claim if @total.count == 0 and @has_entry.has(true) {
    @has_entry[@witness] and @rounds.last_flushed_in[@witness] <= @total.disturbed_in
  }

pub fn Object.new(cores: Size) -> Object {
  require cores >= 1
  claim result.held == 1

  Object {
    total: Total.new(),
    rounds: Rounds.new(cores),
    has_entry: List.filled(cores, false),
    pending: List.filled(cores, 0),
    held: 1,
    witness: 0,
  }
}

// Stands for both `acquire` and `release`, each of which needs a reference.
pub fn Object.change(edit self, core: Int, change: Int) {
  require 0 <= core < @pending.size, @held >= 1, change == 1 or change == -1
  claim @held == old @held + change

  @has_entry[core] = true
  @pending[core] += change
  @held += change
}

pub fn Object.lookup(edit self, core: Int) {
  require 0 <= core < @pending.size
  claim @held == old @held + 1

  _ = @total.disturb(@rounds.current)
  @has_entry[core] = true
  @pending[core] += 1
  @held += 1
  @witness = core
}

// This can happen at any time, since other objects may fill the core's table.
pub fn Object.empty_table(edit self, core: Int) {
  require 0 <= core < @pending.size
  claim @held == old @held and not @has_entry[core]
  claim identical(@rounds, old @rounds)

  if not @has_entry[core] { return }
  _ = @total.add(@pending[core], @rounds.current)
  @has_entry[core] = false
  @pending[core] = 0
  if @has_entry.find(true) is some(other) { @witness = other }
}

// Returns true if the object is freed.
pub fn Object.flush(edit self, core: Int) -> Bool {
  require 0 <= core < @pending.size
  claim @held == old @held and not @has_entry[core]
  claim @rounds.last_flushed_in[core] == old @rounds.current

  // Nobody holds a freed object, and no core has a change that could reach its slot's next one.
  claim if result { @held == 0 and not @has_entry.has(true) }

  // It's freed just when a round ends with every core having flushed since the last disturbance.
  claim result
    == (@rounds.current > old @rounds.current
      and @total.count == 0
      and every round in @rounds.last_flushed_in { round > @total.disturbed_in })

  @empty_table(core)
  round = @rounds.current
  @rounds.record_flush(core) and @total.is_queued and @total.review(round) is :free
}
