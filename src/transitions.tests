import ./menu { Dish, Modifier }
import ./recipe { Recipe }
import ./slots { slot_of }

fn Interner.plain(edit self, dish: Dish) -> Number { @number_at(@intern(Recipe { dish })) }

test "a transition isn't mistaken for another that shares its place" {
  var variations = Interner.new(), transitions = Transitions(1)
  source = variations.plain(1)
  target = variations.plain(2)
  expect transitions.recall(0, :choose(0), variations) is none

  transitions.remember(source, :choose(7), target)
  expect transitions.recall(source, :choose(7), variations) == target
  expect transitions.recall(target, :choose(7), variations) is none
  for other in [Edit.remove(7), Edit.choose(8), Edit.choose(0x8000_0007)] {
    expect transitions.recall(source, other, variations) is none
  }
}

test "a transition dies with its target, though the slot is used again" {
  var variations = Interner.new(), transitions = Transitions(8)
  source = variations.plain(1)
  target = variations.plain(2)
  transitions.remember(source, :choose(7), target)

  variations.remove(slot_of(target))
  expect transitions.recall(source, :choose(7), variations) is none
  expect slot_of(variations.plain(3)) == slot_of(target)
  expect transitions.recall(source, :choose(7), variations) is none
}

test "the edits of a small menu seldom share a place" {
  var variations = Interner.new(), places = Set<Int>()
  transitions = Transitions(8192)
  for dish in 0..50 {
    source = variations.plain(Dish(dish))
    for n in 0..10 {
      places.add(transitions.place_of(source, :choose(Modifier(n))))
      places.add(transitions.place_of(source, :remove(Modifier(n))))
    }
  }

  expect places.size >= 920  // 1,000 random places would give about 941.
}
