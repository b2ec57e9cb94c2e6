import ./interner { Interner, add_worn_out_slots }
import ./menu { Dish }
import ./row { Short }

fn Interner.plain(edit self, dish: Dish) -> Slot {
  slot = @intern_short(Short.plain(dish))
  @hold(slot)
  slot
}

test "a transition isn't mistaken for another that shares its bin" {
  var variations = Interner(0), transitions = Transitions(1)
  source = variations.plain(1)
  target = variations.plain(2)
  expect transitions.recall(each(0, source), :choose(0), variations.records) is none

  transitions.remember(source, :choose(7), target, variations.records)
  expect transitions.recall(source, :choose(7), variations.records) == target
  expect transitions.recall(target, :choose(7), variations.records) is none
  for other in [Edit.remove(7), Edit.choose(8), Edit.choose(0x8000_0007)] {
    expect transitions.recall(source, other, variations.records) is none
  }
}

test "a transition dies with either end, though the slot is used again" {
  var variations = Interner(0), transitions = Transitions(1)
  source = variations.plain(1)
  target = variations.plain(2)
  edits = [Edit.choose(7), Edit.remove(7)]
  transitions.remember(source, each(edits), target, variations.records)

  gone = each(source, target)
  variations.release(gone)
  variations.trim()
  if gone == target {
    expect edits.all(change => transitions.recall(source, change, variations.records) is none)
  }

  // The slot goes to the dish that had it, or to a new one.
  expect variations.plain(each(Dish(gone), 3)) == gone
  expect edits.all(change => transitions.recall(source, change, variations.records) is none)
}

test "the edits of a small menu seldom share a bin" {
  var bins = Set<Int>()
  var transitions = Transitions(8192)
  transitions.grow_to(8192)
  for source in 1..=50 {
    for n in 0..10 {
      key = key_of(u32(source), :choose(Modifier(n)))
      bins.add(transitions.bin_of(key, false))
      bins.add(transitions.bin_of(key, true))
    }
  }

  expect bins.size >= 920  // 1,000 random bins would give about 941.
}

test "it grows up to its limit while it misses edits between kept variations" {
  var variations = Interner(0), transitions = Transitions(3000)
  for n in 0..50 { _ = variations.plain(Dish(100 + n)) }  // Enough to be allowed 3,000 bins.
  source = variations.plain(1)
  target = variations.plain(each(1, 2))
  if target != source { variations.release(target) }
  variations.trim()
  for n in 0..8000 {
    transitions.remember(source, :choose(Modifier(n)), target, variations.records)
  }

  expect transitions.bins.size == if target == source { 3000 } else { first_size }
}

test "it remembers the same edits after it has doubled" {
  var variations = Interner(0), transitions = Transitions(8192)
  source = variations.plain(1)
  target = variations.plain(2)
  edits = List.filled_by(500, n => if n % 2 == 0 {
    Edit.choose(Modifier(n))
  } else {
    :remove(Modifier(n))
  })

  for change in edits {
    transitions.remember(source, change, target, variations.records)
  }

  before = edits.map(change => transitions.recall(source, change, variations.records))
  transitions.grow_to(2 * first_size)
  expect edits.map(change => transitions.recall(source, change, variations.records)) == before
  expect before.count(found => found == target) > 350
}

test "a transition holds the generations of two slots that are both on their last" {
  var variations = Interner(0), transitions = Transitions(1)
  add_worn_out_slots(edit variations, 2)
  source = variations.plain(1)
  target = variations.plain(2)
  change = each(Edit.choose(7), Edit.remove(7))
  transitions.remember(source, change, target, variations.records)
  expect transitions.recall(source, change, variations.records) == target

  // A retired slot has the highest generation of all, and the transition is still read.
  gone = each(source, target)
  variations.release(gone)
  variations.trim()
  expect transitions.recall(source, change, variations.records) is none
}
