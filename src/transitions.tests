import ./interner { Interner }
import ./menu { Dish, Modifier }
import ./row { Short }

fn Interner.plain(edit self, dish: Dish) -> Slot {
  slot = @intern_short(Short.plain(dish))
  @hold(slot)
  slot
}

test "a transition isn't mistaken for another that shares its place" {
  var variations = Interner(0), transitions = Transitions(1)
  source = variations.plain(1)
  target = variations.plain(2)
  expect transitions.recall(each(0, source), :choose(0), variations.records) is none

  transitions.remember(source, :choose(7), target, variations.records)
  expect transitions.recall(source, :choose(7), variations.records) == target
  expect transitions.recall(target, :choose(7), variations.records) is none
  for other in [Edit.remove(7), Edit.choose(8), Edit.choose(0x8000_0007)] {
    expect transitions.recall(source, other, variations.records) is none
  }
}

test "a transition dies with either end, though the slot is used again" {
  var variations = Interner(0), transitions = Transitions(1)
  source = variations.plain(1)
  target = variations.plain(2)
  edits = [Edit.choose(7), Edit.remove(7)]
  transitions.remember(source, each(edits), target, variations.records)

  gone = each(source, target)
  variations.release(gone)
  variations.trim()
  if gone == target {
    expect edits.all(change => transitions.recall(source, change, variations.records) is none)
  }

  // The slot goes to the dish that had it, or to a new one.
  expect variations.plain(each(Dish(gone), 3)) == gone
  expect edits.all(change => transitions.recall(source, change, variations.records) is none)
}

test "the edits of a small menu seldom share a place" {
  var places = Set<Int>()
  transitions = Transitions(8192)
  for source in 1..=50 {
    for n in 0..10 {
      places.add(transitions.place_of(u32(source), :choose(Modifier(n))))
      places.add(transitions.place_of(u32(source), :remove(Modifier(n))))
    }
  }

  expect places.size >= 920  // 1,000 random places would give about 941.
}
