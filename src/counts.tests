fn Counts.use_once(edit self, slot: Slot) {
  @hold(slot)
  @release(slot)
}

test "the oldest unused slot goes first, unless it has been used again" {
  var counts = Counts.new()
  for slot in [0, 1, 2, 3, 0] { counts.use_once(u32(slot)) }
  counts.hold(2)
  expect List.filled_by(4, _ => counts.take_unused()) == [1, 3, 0, none]

  counts.release(2)
  expect counts.take_unused() == 2
}

test "a slot that's used over and over is only queued once" {
  var counts = Counts.new()
  for _ in 0..100 { counts.use_once(0) }
  expect counts.queue.size == 1
}
