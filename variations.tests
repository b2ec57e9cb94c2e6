// The table's memory. These tests have to see its private fields, and those of every other rule
// are in tests/.

import random
import ./src/interner { add_worn_out_slots, index_size, overflow_size }
import ./src/queue { guest_count, latecomer_count, line_count }
import ./src/shelves { widest_shelf }
import ./src/slots { cell_count }
import ./src/transitions { bin_count }
import /test/helpers/diner { bacon, burger, diner_menu }
import ./tests/helpers { total_for }

test "edits go on working while worn-out slots are retired" {
  var kitchen = Table(diner_menu(), Options { spare_variations: 0 }), given = Set<Variation>()
  add_worn_out_slots(edit kitchen.variations, 5)
  patient = kitchen.open(burger)
  for _ in 0..8 {
    item = kitchen.open(burger)
    variation = kitchen.choose(item, bacon)
    expect not given.has(variation) and given.all(other => kitchen.total(other) is none)
    given.add(variation)
    expect total_for(kitchen, item)
      == Total { variation, dish: burger, modifiers: [bacon], waiting: 1 }
    kitchen.close(item)
  }

  expect kitchen.totals() == [total_for(kitchen, patient)]
  expect kitchen.variations.records.size == 7
}

// Nearly every order is a one-off, and many are too long for a row, so anything that's left behind
// soon passes its limit.
test "each of the table's lists stays within what the busiest moment needs" (seed: u8) {
  options = Options { transitions: 1100, spare_variations: seed % 4 }
  var kitchen = Table(diner_menu(), options), rng = random.new(seed)
  var open = List<Item>(), most_open = 0, longest = 0
  for _ in 0..1000 {
    if open.is_empty() or (open.size < 6 and rng.chance(0.5)) {
      choices = List.filled_by(rng.below(12), _ => Modifier(rng.below(20)))
      open.push(kitchen.open(burger, choices))
    } else {
      kitchen.close(open.swap_remove(rng.below(open.size)))
    }

    for item in open {
      longest = max(longest, total_for(kitchen, item).modifiers.size + 1)
      kitchen.choose(item, Modifier(rng.below(20)))
      kitchen.remove(item, Modifier(rng.below(20)))
    }

    // Slot 0 is never used, and an edit holds its new variation before the old one is reclaimed.
    most_open = max(most_open, open.size)
    slots = most_open + options.spare_variations + 2
    expect cell_count(kitchen.items) == most_open and kitchen.variations.records.size <= slots
    expect widest_shelf(kitchen.variations.shelves) <= most_open + 1
    expect guest_count(kitchen.queue) == most_open and line_count(kitchen.queue) <= slots
    expect latecomer_count(kitchen.queue) <= open.size
    expect index_size(kitchen.variations) < slots
    expect overflow_size(kitchen.variations) <= 2 * slots * longest + slots + longest
    expect bin_count(kitchen.transitions) <= options.transitions
  }
}

// Each edit leads to a variation that's already kept, but none is ever made twice.
test "one-off orders don't grow the table of transitions, however high its limit" {
  var kitchen = Table(diner_menu(), Options { transitions: 1 << 24, spare_variations: 1 })
  at_first = bin_count(kitchen.transitions)
  is_sent_again = each(true, false)
  for n in 0..5000 {
    note = Modifier(100 + n)
    item = kitchen.open(burger, [note])
    if is_sent_again { kitchen.choose(item, note) } else { kitchen.remove(item, note) }
    kitchen.close(item)
  }

  expect bin_count(kitchen.transitions) == at_first
}
