// A slow, plain version of the counter, written from the spec. Objects are numbered as they come.

type Object {
  total: Int = 1,
  is_quiet: Bool = false,      // Its total has been an undisturbed zero since this round began.
  is_candidate: Bool = false,  // Its total has been zero at some time since this round began.
}

pub type Plain {
  table_size: Int,
  tables: List<Map<Int, Int>>,
  flushed_cores: Set<Int> = Set(),
  pub readonly parked_cores: Set<Int> = Set(),
  objects: Map<Int, Object> = Map(),
  pub readonly round: Int = 1,
  pub readonly shared_writes: Int = 0,
}

pub fn Plain.new(cores: Size, table_size: Int) -> Plain {
  Plain { table_size, tables: List.filled(cores, Map<Int, Int>()) }
}

pub fn Plain.add_core(edit self) -> Int {
  core = @tables.size
  @tables.push(Map())
  @parked_cores.add(core)
  core
}

pub fn Plain.insert(edit self, id: Int) { @objects[id] = Object {} }

pub fn Plain.total(self, id: Int) -> Int? { @objects.get(id)?.total }

pub fn Plain.candidates(self) -> Int { @objects.count((_, object) => object.is_candidate) }

pub fn Plain.awake_cores(self) -> List<Int> {
  List.filled_by(@tables.size, core => core).filter(core => not @parked_cores.has(core))
}

pub fn Plain.waiting_for(self) -> List<Int> {
  @awake_cores().filter(core => not @flushed_cores.has(core))
}

pub fn Plain.change(edit self, core: Int, id: Int, change: Int) {
  @parked_cores.retain(parked => parked != core)
  if not @tables[core].has(id) and @tables[core].size == @table_size { @make_room(core) }
  @tables[core].get_or_insert(id, 0) += change
}

pub fn Plain.lookup(edit self, core: Int, id: Int) -> Bool {
  edit object = @objects.get(id) else return false
  if object.is_quiet { @shared_writes += 1 }
  object.is_quiet = false
  @change(core, id, 1)
  true
}

pub fn Plain.flush(edit self, core: Int) -> List<Int> {
  if @parked_cores.has(core) { return [] }

  @publish(core)
  @flushed_cores.add(core)
  if @waiting_for().is_empty() { @end_round() } else { [] }
}

pub fn Plain.park(edit self, core: Int) -> List<Int> {
  if @parked_cores.has(core) { return [] }

  @publish(core)
  @flushed_cores.add(core)
  @parked_cores.add(core)
  if @awake_cores().is_empty() { return @end_round() + @end_round() }
  if @waiting_for().is_empty() { @end_round() } else { [] }
}

pub fn Plain.flush_all(edit self) -> List<Int> {
  cores = @awake_cores()
  if cores.is_empty() { return @end_round() }

  var freed = List<Int>()
  for core in cores { freed.append(@flush(core)) }
  freed
}

fn Plain.end_round(edit self) -> List<Int> {
  @flushed_cores = Set()
  @round += 1
  freed = @objects.filter_map((id, object) => if object.is_quiet { id } else { none })
  @objects.retain((_, object) => not object.is_quiet)
  for _, edit object in @objects {
    object.is_quiet = object.total == 0
    object.is_candidate = object.total == 0
  }

  freed
}

fn Plain.make_room(edit self, core: Int) {
  zeros = @tables[core].filter_map((id, change) => if change == 0 { id } else { none })
  if zeros.size < @table_size - zeros.size { return @publish(core) }

  @tables[core].retain((_, change) => change != 0)
  for id in zeros {
    edit object = @objects.get(id) else panic("a freed object has no pending changes")
    if object.is_quiet { @shared_writes += 1 }
    object.is_quiet = false
  }
}

fn Plain.publish(edit self, core: Int) {
  for id, change in replace(edit @tables[core], Map()) {
    edit object = @objects.get(id) else panic("a freed object has no pending changes")
    if change != 0 or object.is_quiet { @shared_writes += 1 }
    object.total += change
    object.is_quiet = false
    if object.total == 0 { object.is_candidate = true }
  }
}
