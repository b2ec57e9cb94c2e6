type Step = insert(u8) | remove(u8)

test "it behaves like a Map whose keys are never reused" (steps: List<Step>) {
  var slots = Slots.new(), model = Map<Number, u8>(), given = List<Number>(), most = 0
  for step in steps {
    match step {
      :insert(value) => {
        number = slots.insert(value)
        expect not given.has(number)
        given.push(number)
        model[number] = value
      }
      :remove(pick) => if not model.is_empty() {
        number = model.keys()[Int(pick) % model.size]
        slots.remove(slot_of(number))
        _ = model.swap_remove(number)
      }
    }

    most = max(most, model.size)
    expect slots.size == model.size and slots.cells.size == most
    expect given.all(number => slots.has(number) == model.has(number))
    expect model.all((number, value) => slots.at(slot_of(number)) == value)
  }
}

test "a made-up number finds nothing, even with a vacant slot's own generation" {
  var slots = Slots.new()
  slots.remove(slot_of(slots.insert(7)))
  expect not slots.has(each(0, 1, 2 << 32, 3 << 32, u64.max_value()))
}

test "a slot is retired before its generation can wrap around" {
  var slots = Slots.new()
  slots.remove(slot_of(slots.insert(1)))
  slots.cells[0].generation = last_generation - 2
  expect slot_of(slots.insert(2)) == 0
  slots.remove(0)
  expect slot_of(slots.insert(3)) == 1
}
