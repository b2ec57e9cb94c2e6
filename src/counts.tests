import random

fn Counts.add(edit self, size: Size = 0) -> Slot {
  slot = @vacancy(size)
  @hold(slot)
  slot
}

fn Counts.listed(self) -> List<Slot> {
  var listed = List<Slot>()
  @each_waiting(slot => listed.push(slot))
  listed
}

test "the oldest unused slot goes first, unless it has been used again" {
  var counts = Counts.new(3)
  expect List.filled_by(6, _ => counts.add()) == [1, 2, 3, 4, 5, 6]
  for slot in [1, 2, 3] { _ = counts.release(u32(slot)) }
  counts.hold(1)
  for slot in [1, 4, 5, 6] { _ = counts.release(u32(slot)) }
  expect List.filled_by(4, _ => counts.add()) == [2, 3, 1, 7]
}

test "a slot that's used over and over is only one spare" {
  var counts = Counts.new(3)
  slot = counts.add()
  for _ in 0..100 {
    _ = counts.release(slot)
    expect counts.size() == 1
    counts.hold(slot)
  }
}

test "the slots that have open items are listed once each, shortest first" {
  var counts = Counts.new(0)
  for size in [20, 2, 2, 0, 2, 1] { _ = counts.add(size) }
  counts.hold(3)
  for slot in [2, 3, 6] { _ = counts.release(u32(slot)) }
  expect counts.listed() == [4, 5, 3, 1]
}

test "it keeps just the waiting slots and the latest spares, under numbers that last" (seed: u8) {
  limit = Int(seed % 4)
  var counts = Counts.new(limit), rng = random.new(seed)
  var held = List<Slot>(), spares = List<Slot>(), numbers = Map<Slot, Number>()
  var given = Set<Number>(), most = 0
  for _ in 0..100 {
    span = counts.tallies.size
    if not held.is_empty() and rng.chance(0.5) {
      slot = held.swap_remove(rng.below(held.size))
      expect counts.release(slot) is none
      if not held.has(slot) { spares.push(slot) }
      if spares.size > limit { _ = numbers.swap_remove(spares.remove(0)) }
    } else {
      is_new = span == 1 or rng.chance(0.5)
      slot = if is_new { counts.vacancy(rng.below(3)) } else { u32(rng.between(1, span - 1)) }
      if is_new { expect not numbers.has(slot) }
      counts.hold(slot)
      held.push(slot)
      spares.retain(spare => spare != slot)
      if not numbers.has(slot) {
        numbers[slot] = counts.number_at(slot)
        expect not given.has(numbers[slot])
        given.add(numbers[slot])
      }
    }

    most = max(most, numbers.size)
    expect counts.size() == numbers.size and counts.tallies.size == most + 1
    expect given.all(number => counts.has(number) == (numbers.get(slot_of(number)) == number))
    expect numbers.all((slot, _) => counts.waiting_at(slot) == held.count(other => other == slot))
    expect counts.listed().sorted() == Set.of(held).keys().sorted()
  }
}

test "a made-up number finds nothing, even with a reclaimed slot's own generation" {
  var counts = Counts.new(0)
  _ = counts.release(counts.add())
  expect not counts.has(each(0, 1, 1 << 32, number_of(1, 2), number_of(1, 3), u64.max_value()))
}

test "a slot is retired before its generation can wrap around" {
  var counts = Counts.new(0)
  expect counts.release(counts.add()) is none
  counts.tallies[1].generation = last_generation - 2
  expect counts.release(counts.add()) == 1
  expect counts.release(counts.add()) is none
  expect counts.add() == 2
}
