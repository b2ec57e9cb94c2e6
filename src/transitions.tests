import ./menu { Modifier }
import ./slots { slot_of }

fn Counts.add(edit self) -> Number {
  slot = @vacancy(0)
  @hold(slot)
  @number_at(slot)
}

test "a transition isn't mistaken for another that shares its place" {
  var variations = Counts.new(0), transitions = Transitions(1)
  source = variations.add()
  target = variations.add()
  expect transitions.recall(0, :choose(0), variations) is none

  transitions.remember(source, :choose(7), target)
  expect transitions.recall(source, :choose(7), variations) == target
  expect transitions.recall(target, :choose(7), variations) is none
  for other in [Edit.remove(7), Edit.choose(8), Edit.choose(0x8000_0007)] {
    expect transitions.recall(source, other, variations) is none
  }
}

test "a transition dies with its target, though the slot is used again" {
  var variations = Counts.new(0), transitions = Transitions(8)
  source = variations.add()
  target = variations.add()
  transitions.remember(source, :choose(7), target)

  _ = variations.release(slot_of(target))
  expect transitions.recall(source, :choose(7), variations) is none
  expect slot_of(variations.add()) == slot_of(target)
  expect transitions.recall(source, :choose(7), variations) is none
}

test "the edits of a small menu seldom share a place" {
  var variations = Counts.new(0), places = Set<Int>()
  transitions = Transitions(8192)
  for _ in 0..50 {
    source = variations.add()
    for n in 0..10 {
      places.add(transitions.place_of(source, :choose(Modifier(n))))
      places.add(transitions.place_of(source, :remove(Modifier(n))))
    }
  }

  expect places.size >= 920  // 1,000 random places would give about 941.
}
