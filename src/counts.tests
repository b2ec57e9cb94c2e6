fn Counts.use_once(edit self, slot: Slot) {
  @describe(slot, 0)
  @hold(slot)
  @release(slot)
}

test "the oldest unused slot goes first, unless it has been used again" {
  var counts = Counts.new()
  for slot in [0, 1, 2, 3, 0] { counts.use_once(u32(slot)) }
  counts.hold(2)
  expect List.filled_by(4, _ => counts.take_unused()) == [1, 3, 0, none]

  counts.release(2)
  expect counts.take_unused() == 2
}

test "a slot that's used over and over is only queued once" {
  var counts = Counts.new()
  for _ in 0..100 { counts.use_once(0) }
  expect counts.queue.size == 1
}

test "the slots that have open items are listed once each, shortest first" {
  var counts = Counts.new(), listed = List<Slot>()
  for slot, size in [20, 2, 2, 0, 2, 1] {
    counts.describe(u32(slot), size)
    counts.hold(u32(slot))
  }

  counts.hold(2)
  for slot in [1, 2, 5] { counts.release(u32(slot)) }
  counts.each_waiting(slot => listed.push(slot))
  expect listed == [3, 4, 2, 0]
}
