// Runs arbitrary histories on the package and on the plain version. Each step is also judged by who
// really holds what, which relies on neither.

import random
import refcache { Ref, Refcache, Weak }
import ./plain { Plain }

type Few = Int where 1 <= it <= 4
type Action = insert | acquire | release | lookup | flush | flush_all | park | add_core

// Both numbers are taken modulo however many there are to choose from.
data Step { action: Action, core: u8, target: u8 }

type Holder { id: Int, ref: Ref<Int> }

type History { weak: Weak<Int>, is_freed: Bool = false, flushed_since_last_use: Set<Int> = Set() }

type World { cache: Refcache<Int>, plain: Plain, holders: List<Holder>, histories: List<History> }

fn World.new(cores: Size, table_size: Size) -> World {
  World {
    cache: Refcache.new(cores, table_size),
    plain: Plain.new(cores, table_size),
    holders: [],
    histories: [],
  }
}

fn World.run(edit self, step: Step) {
  core = Int(step.core) % @cache.cores()
  target = Int(step.target)
  match step.action {
    :insert => @insert()
    :acquire => if @holders.size > 0 { @acquire(core, target % @holders.size) }
    :release => if @holders.size > 0 { @release(core, target % @holders.size) }
    // The newest objects are the likeliest to be under review.
    :lookup => if @histories.size > 0 {
      @lookup(core, @histories.size - 1 - target % @histories.size)
    }
    :flush => @flush(core)
    :flush_all => @flush_all()
    :park => @park(core)
    :add_core => @add_core()
  }

  for holder in @holders { expect @cache.get(holder.ref) == holder.id }
  for id, history in @histories { expect @cache.shared_total(history.weak) == @plain.total(id) }
  expect @cache.size() == @histories.count(history => not history.is_freed)
  expect @cache.round() == @plain.round
  expect @cache.waiting_for() == @plain.waiting_for()
  expect @cache.candidates() == @plain.candidates()
  expect @cache.shared_writes == @plain.shared_writes
  for number in 0..@cache.cores() {
    expect @cache.is_parked(number) == @plain.parked_cores.has(number)
  }

  if @cache.waiting_for().is_empty() {
    expect @plain.awake_cores().is_empty()
    expect @cache.size() == Set.of(@holders.map(holder => holder.id)).size
  }
}

fn World.insert(edit self) {
  id = @histories.size
  ref = @cache.insert(id)
  @plain.insert(id)
  @histories.push(History { weak: ref.weak() })
  @holders.push(Holder { id, ref })
}

fn World.acquire(edit self, core: Int, at: Int) {
  id = @holders[at].id
  ref = @cache.acquire(core, @holders[at].ref)
  @plain.change(core, id, 1)
  @holders.push(Holder { id, ref })
}

fn World.release(edit self, core: Int, at: Int) {
  Holder { id, ref } = @holders.swap_remove(at)
  @cache.release(core, ref)
  @plain.change(core, id, -1)

  // A core that's parked has nothing to flush.
  @histories[id].flushed_since_last_use = @plain.parked_cores
}

fn World.lookup(edit self, core: Int, id: Int) {
  expect @plain.lookup(core, id) == not @histories[id].is_freed
  match @cache.lookup(core, @histories[id].weak) {
    :found(ref) => {
      expect not @histories[id].is_freed
      @holders.push(Holder { id, ref })
    }
    :gone => expect @histories[id].is_freed
  }
}

fn World.flush(edit self, core: Int) {
  @judge_flush([core], @cache.flush(core), @plain.flush(core))
}

fn World.park(edit self, core: Int) { @judge_flush([core], @cache.park(core), @plain.park(core)) }

fn World.flush_all(edit self) {
  @judge_flush(List.filled_by(@cache.cores(), core => core), @cache.flush_all(), @plain.flush_all())
  for id, history in @histories {
    if history.is_freed { continue }
    expect @cache.shared_total(history.weak) == @holders.count(holder => holder.id == id)
  }
}

fn World.add_core(edit self) {
  core = @cache.add_core()
  expect core == @plain.add_core() and @cache.cores() == core + 1
  for edit history in @histories { history.flushed_since_last_use.add(core) }
}

// Notes that these cores have flushed, and checks what the package freed as they did.
fn World.judge_flush(edit self, cores: [Int], freed: [Int], freed_by_plain: [Int]) {
  for edit history in @histories { history.flushed_since_last_use.extend(cores) }
  for id in freed {
    for holder in @holders { expect holder.id != id }
    expect not @histories[id].is_freed
    expect @histories[id].flushed_since_last_use.size == @cache.cores()
    @histories[id].is_freed = true
  }

  expect freed.sorted() == freed_by_plain.sorted()
}

// Drops every reference. Three rounds later, nothing may be left.
fn World.finish(take self) {
  while @holders.size > 0 { @release(@holders.size % @cache.cores(), 0) }
  for _ in 0..3 {
    for core in 0..@cache.cores() { @flush(core) }
  }

  expect @histories.all(history => history.is_freed)
  expect @cache.size() == 0 and @cache.candidates() == 0
  for _ in take @holders { panic("every reference was released") }
}

test "any history agrees with the plain version" (cores: Few, table_size: Few, steps: List<Step>) {
  var world = World.new(cores, table_size)
  for step in steps { world.run(step) }
  world.finish()
}

// Generated lists are short. These are long, with few references, so that totals keep crossing
// zero. Their cores park never, now and then, or in half of the steps.
test "so does a long one that hovers around zero" (cores: Few, table_size: Few, seed: u32) {
  var world = World.new(cores, table_size), rng = random.new(seed)
  parkings = each(0, 2, 20)
  joins_at = each(none, some(250))
  for turn in 0..500 {
    if turn == joins_at { world.add_core() }
    action: Action = match rng.below(20 + parkings) {
      0 => :insert
      1..=2 => :lookup
      3..=11 => if rng.below(4) < world.holders.size { :release } else { :acquire }
      12 => :flush_all
      13..=19 => :flush
      else => :park
    }

    world.run(Step { action, core: u8(rng.below(world.cache.cores())), target: u8(rng.below(4)) })
  }

  world.finish()
}
