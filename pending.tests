test "changes to one object add up, and stay even if they cancel out" {
  var table = Pending.new(1)
  expect table.add(7, 1) == :created and table.add(7, -1) == :updated
  expect table.pop() == Entry { object: 7, change: 0 }
  expect table.pop() is none
}

test "a full table refuses only a new object" {
  var table = Pending.new(2)
  expect table.add(0, 1) == :created and table.add(1, 1) == :created
  expect table.add(2, 1) == :refused
  expect table.add(0, 1) == :updated
}

test "a placeholder refuses every object" (object: Size) {
  var table = Pending.placeholder()
  expect table.add(object, 1) == :refused and table.pop() is none
}

// Objects whose searches all start at the last bucket of a table of four.
fn colliding_objects() -> List<Size> {
  var colliding = List<Size>()
  for object in 0..1000 {
    var alone = Pending.new(4)
    _ = alone.add(object, 1)
    if alone.used_buckets == [alone.buckets.size - 1] { colliding.push(object) }
  }

  colliding
}

test "objects that share the last bucket wrap around, and all fit" {
  var table = Pending.new(4)
  colliding = colliding_objects()
  for _ in 0..3 {
    for object in colliding[..4] { expect table.add(object, 1) != :refused }
  }

  for object in reverse colliding[..4] { expect table.pop() == Entry { object, change: 3 } }
}

test "an entry is still found after zeros that it collided with are dropped" {
  var table = Pending.new(4), dropped = List<Int>()
  entries = colliding_objects()[..4].map(object => Entry { object, change: each(0, 1) })
  for entry in entries { expect table.add(entry.object, entry.change) == :created }

  table.drop_zeros(object => dropped.push(object))
  expect dropped == entries.filter(entry => entry.change == 0).map(entry => entry.object)
  for entry in entries {
    expect table.add(entry.object, 1) == if entry.change == 0 { :created } else { :updated }
  }
}

test "half means one of one, one of two, two of three, or two of four" {
  (size, half) = each((1, 1), (2, 1), (3, 2), (4, 2))
  zeros = each(0..size + 1)
  var table = Pending.new(size)
  for object in 0..size {
    _ = table.add(object, if object < zeros { 0 } else { -1 })
  }

  expect table.is_half_zeros() == (zeros >= half)
}

type Capacity = Int where 1 <= it <= 9
type Object = Int where 0 <= it < 40
type Step = add(Object, i8) | add_zero(Object) | pop | drop_zeros

fn add_to_both(edit table: Pending, edit model: List<Entry>, object: Size, change: Int) {
  if model.find_where(entry => entry.object == object) is some(at) {
    expect table.add(object, change) == :updated
    model[at].change += change
  } else {
    has_room = model.size < table.capacity
    expect table.add(object, change) == if has_room { :created } else { :refused }
    if has_room { model.push(Entry { object, change }) }
  }
}

test "it agrees with a plain list" (capacity: Capacity, steps: List<Step>) {
  var table = Pending.new(capacity), model = List<Entry>()
  expect table.capacity == capacity
  for step in steps {
    match step {
      :add(object, change) => add_to_both(edit table, edit model, object, change)
      :add_zero(object) => add_to_both(edit table, edit model, object, 0)
      :pop => expect table.pop() == model.pop()
      :drop_zeros => {
        var dropped = List<Int>()
        table.drop_zeros(object => dropped.push(object))
        expect dropped == model.filter(entry => entry.change == 0).map(entry => entry.object)
        model.retain(entry => entry.change != 0)
      }
    }
  }

  for entry in reverse model { expect table.pop() == entry }
  expect table.pop() is none
}
