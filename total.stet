// An object's shared total, and the rule for when it may be freed.
//
// The total leaves out what's still pending on the cores, so it can be zero or even negative while
// the object is in use. A zero is believed only once every core has flushed since, and none of them
// had touched the object.

pub type Total {
  pub readonly count: Int,
  pub readonly disturbed_in: Int,  // The latest round in which a count of zero was put in doubt.
  pub readonly is_queued: Bool,
}
  // A total of zero is never forgotten.
  claim if @count == 0 { @is_queued }

// What a change did to a total. After `written_and_queued`, the caller adds it to the review queue.
pub type Effect = only_read | written | written_and_queued

pub type Verdict = in_use | wait | free

// Returns the total of a new object, which has one reference.
pub fn Total.new() -> Total {
  claim result.count == 1 and not result.is_queued

  Total { count: 1, disturbed_in: 0, is_queued: false }
}

// Adds a core's net change. Call it even if that is zero: a reference that this core took and one
// that it dropped for another core cancel out here, while the other core may still hold a third.
pub fn Total.add(edit self, change: Int, round: Int) -> Effect {
  claim @count == old @count + change
  claim @disturbed_in == if @count == 0 { round } else { old @disturbed_in }
  claim @is_queued == (old @is_queued or @count == 0)
  claim (result is :written_and_queued) == (@is_queued and not old @is_queued)
  claim (result is :only_read) == identical(self, old self)

  if change == 0 {
    return if @disturb(round) { :written } else { :only_read }
  }

  @count += change
  if @count != 0 { return :written }

  @disturbed_in = round
  if @is_queued { return :written }
  @is_queued = true
  :written_and_queued
}

// Restarts the review if the total is zero. Returns whether that took a write, which it does at
// most once in a round.
pub fn Total.disturb(edit self, round: Int) -> Bool {
  claim @count == old @count and @is_queued == old @is_queued
  claim if @count == 0 { @disturbed_in == round }
  claim result == (@count == 0 and old @disturbed_in != round)
  claim result or identical(self, old self)

  if @count != 0 or @disturbed_in == round { return false }
  @disturbed_in = round
  true
}

// Judges a candidate as a round ends. The round of the disturbance doesn't count, since some cores
// may have flushed before it. After `in_use`, the caller takes the object off the review queue.
pub fn Total.review(edit self, ended_round: Int) -> Verdict {
  claim (result is :free) == (@count == 0 and @disturbed_in < ended_round)
  claim (result is :in_use) == (@count != 0)
  claim @is_queued == (@count == 0)
  claim @count == old @count and @disturbed_in == old @disturbed_in

  if @count != 0 {
    @is_queued = false
    return :in_use
  }

  if @disturbed_in < ended_round { :free } else { :wait }
}
