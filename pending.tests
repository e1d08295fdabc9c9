test "changes to one object add up, and stay even if they cancel out" {
  var table = Pending.new(1)
  expect table.add(7, 1) == :created and table.add(7, -1) == :updated
  expect table.pop() == Entry { object: 7, change: 0 }
  expect table.pop() is none
}

test "a full table refuses only a new object" {
  var table = Pending.new(2)
  expect table.add(0, 1) == :created and table.add(1, 1) == :created
  expect table.add(2, 1) == :full
  expect table.add(0, 1) == :updated
}

test "objects that share the last bucket wrap around, and all fit" {
  var table = Pending.new(4), colliding = List<Size>()
  for object in 0..1000 {
    var alone = Pending.new(4)
    _ = alone.add(object, 1)
    if alone.used_buckets == [alone.buckets.size - 1] { colliding.push(object) }
  }

  for _ in 0..3 {
    for object in colliding[..4] { expect table.add(object, 1) != :full }
  }

  for object in reverse colliding[..4] { expect table.pop() == Entry { object, change: 3 } }
}

type Capacity = Int where 1 <= it <= 9
type Object = Int where 0 <= it < 40
type Step = add(Object, i8) | pop

test "it agrees with a plain list" (capacity: Capacity, steps: List<Step>) {
  var table = Pending.new(capacity), model = List<Entry>()
  for step in steps {
    match step {
      :add(object, change) => if model.find_where(entry => entry.object == object) is some(at) {
        expect table.add(object, change) == :updated
        model[at].change += change
      } else {
        has_room = model.size < capacity
        expect table.add(object, change) == if has_room { :created } else { :full }
        if has_room { model.push(Entry { object, change }) }
      }
      :pop => expect table.pop() == model.pop()
    }
  }

  for entry in reverse model { expect table.pop() == entry }
  expect table.pop() is none
}
