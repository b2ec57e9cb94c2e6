import ./menu { Modifier }

fn Counts.add(edit self) -> Slot {
  slot = @vacancy(0)
  @hold(slot)
  slot
}

test "a transition isn't mistaken for another that shares its place" {
  var counts = Counts.new(0), transitions = Transitions(1)
  source = counts.add()
  target = counts.add()
  expect transitions.recall(each(0, source), :choose(0), counts) is none

  transitions.remember(source, :choose(7), target, counts)
  expect transitions.recall(source, :choose(7), counts) == target
  expect transitions.recall(target, :choose(7), counts) is none
  for other in [Edit.remove(7), Edit.choose(8), Edit.choose(0x8000_0007)] {
    expect transitions.recall(source, other, counts) is none
  }
}

test "a transition dies with either end, though the slot is used again" {
  var counts = Counts.new(0), transitions = Transitions(1)
  source = counts.add()
  target = counts.add()
  edits = [Edit.choose(7), Edit.remove(7)]
  transitions.remember(source, each(edits), target, counts)

  gone = each(source, target)
  _ = counts.release(gone)
  if gone == target {
    expect edits.all(change => transitions.recall(source, change, counts) is none)
  }

  expect counts.add() == gone
  expect edits.all(change => transitions.recall(source, change, counts) is none)
}

test "the edits of a small menu seldom share a place" {
  var places = Set<Int>()
  transitions = Transitions(8192)
  for source in 1..=50 {
    for n in 0..10 {
      places.add(transitions.place_of(u32(source), :choose(Modifier(n))))
      places.add(transitions.place_of(u32(source), :remove(Modifier(n))))
    }
  }

  expect places.size >= 920  // 1,000 random places would give about 941.
}
