import random

// Puts the next item in each of these lines.
fn queue_of(lines: [Slot]) -> Queue {
  var queue = Queue.new()
  for item, line in lines { queue.add(Slot(item), line) }
  queue
}

test "an item that changes lines keeps its turn, whether that's first, last or between" {
  var queue = queue_of([2, 1, 2, 1, 2])
  queue.move(2, 2, 1)
  expect queue.list(1, 9) == [1, 2, 3]
  queue.move(0, 2, 1)
  queue.move(4, 2, 1)
  expect queue.list(1, 9) == [0, 1, 2, 3, 4] and queue.list(2, 9).is_empty()
}

test "a latecomer stays in order when the items that it came after have gone" {
  var queue = queue_of([2, 2, 1])
  queue.move(1, 2, 1)
  queue.remove(2, 1)
  expect queue.list(1, 9) == [1]
  queue.move(0, 2, 1)
  expect queue.list(1, 9) == [0, 1] and queue.latecomers.size == 1
}

test "turns don't wrap around at 32 bits" {
  var queue = Queue.new()
  queue.last_turn = each(1 << 31, 1 << 32, 1 << 62) - 2
  for item in 0..4 { queue.add(Slot(item), Slot(1 + item % 2)) }
  queue.move(0, 1, 2)
  queue.move(2, 1, 2)
  expect queue.list(2, 9) == [0, 1, 2, 3]
}

// The model is one list of every item and its line, oldest first.
test "each line is the waiting items that have it, in the order that they came" (seed: u16) {
  var rng = random.new(seed), queue = Queue.new(), model = List<(Slot, Slot)>()
  for _ in 0..100 {
    (item, line) = (Slot(rng.below(12)), Slot(rng.between(1, 3)))
    match model.find_where(waiting => waiting.0 == item) {
      none => {
        queue.add(item, line)
        model.push((item, line))
      }
      some(at) if rng.chance(0.7) => queue.move(item, replace(edit model[at].1, line), line)
      some(at) => queue.remove(item, model.remove(at).1)
    }

    for asked in 1..5 {
      expected = model.filter(waiting => waiting.1 == asked).map(waiting => waiting.0)
      if expected.first() is some(oldest) { expect queue.oldest(Slot(asked)) == oldest }

      limit = rng.below(8)
      expect queue.list(Slot(asked), 99) == expected
      expect queue.list(Slot(asked), limit) == expected.first_items(limit)
    }
  }
}
