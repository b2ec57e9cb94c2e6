import random
import ./src/interner { add_worn_out_slots, index_size, overflow_size }
import ./src/queue { guest_count, latecomer_count, line_count }
import ./src/shelves { widest_shelf }
import ./src/slots { cell_count }
import ./src/transitions { place_count }
import /test/helpers/diner {
  bacon, burger, diner_menu, extra_cheese, extra_onion, no_onion, steak, vegan,
}
import ./tests/helpers { total_for }

test "identical items make one line, however they were entered" {
  var kitchen = Table(diner_menu())
  first = kitchen.open(burger, [no_onion, extra_cheese])
  _ = kitchen.open(burger, [extra_cheese, no_onion, extra_cheese])
  _ = kitchen.open(burger, [extra_onion, vegan, no_onion, extra_cheese])

  variation = try kitchen.variation_of(first)
  expect kitchen.find(burger, [extra_cheese, no_onion]) == variation
  expect kitchen.totals()
    == [Total { variation, dish: burger, modifiers: [no_onion, extra_cheese], waiting: 3 }]
}

test "another dish with the same modifiers is another variation" {
  var kitchen = Table(diner_menu())
  a = kitchen.open(burger, [bacon])
  b = kitchen.open(steak, [bacon])
  expect kitchen.variation_of(a) != kitchen.variation_of(b)
}

test "an edit moves one item to another line" {
  var kitchen = Table(diner_menu())
  a = kitchen.open(burger, [bacon])
  b = kitchen.open(burger, [bacon])
  expect kitchen.choose(b, no_onion) == kitchen.find(burger, [no_onion, bacon])
  expect total_for(kitchen, a).waiting == 1 and total_for(kitchen, b).waiting == 1

  expect kitchen.remove(b, no_onion) == kitchen.variation_of(a)
  expect total_for(kitchen, a).waiting == 2 and kitchen.totals().size == 1
}

test "a choice replaces all that clash with it, and removing it doesn't bring them back" {
  var kitchen = Table(diner_menu())
  item = kitchen.open(burger, [bacon, no_onion, extra_cheese])
  kitchen.choose(item, vegan)
  expect total_for(kitchen, item).modifiers == [no_onion, vegan]
  kitchen.remove(item, vegan)
  expect total_for(kitchen, item).modifiers == [no_onion]
}

test "choosing what an item has, or removing what it lacks, changes nothing" {
  var kitchen = Table(diner_menu())
  item = kitchen.open(burger, [bacon])
  before = try kitchen.variation_of(item)
  expect kitchen.choose(item, bacon) == before and kitchen.remove(item, vegan) == before
  expect total_for(kitchen, item).waiting == 1
}

test "an edit is only worked out the first time" {
  var kitchen = Table(diner_menu())
  for _ in 0..7 {
    item = kitchen.open(burger, [bacon])
    kitchen.choose(item, no_onion)
    kitchen.remove(item, bacon)
  }

  expect kitchen.stats().misses == 2
  expect kitchen.totals().map(total => total.waiting) == [7]
}

test "a remembered edit doesn't lead to whatever took a reclaimed variation's slot" {
  var kitchen = Table(diner_menu(), Options { spare_variations: 0 })
  patient = kitchen.open(burger)
  served = kitchen.open(burger)
  reclaimed = kitchen.choose(served, bacon)
  kitchen.close(served)

  newcomer = try kitchen.variation_of(kitchen.open(steak, [vegan]))
  expect slot_of(u64(newcomer)) == slot_of(u64(reclaimed))
  expect kitchen.total(reclaimed) is none

  expect kitchen.choose(patient, bacon) != reclaimed
  expect total_for(kitchen, patient).dish == burger
  expect total_for(kitchen, patient).modifiers == [bacon]
}

test "a variation doesn't inherit the transitions of the one whose slot it took" {
  var kitchen = Table(diner_menu(), Options { spare_variations: 0 })
  first = kitchen.open(burger)
  reclaimed = try kitchen.variation_of(first)
  kitchen.choose(first, bacon)

  second = kitchen.open(steak)
  expect slot_of(u64(try kitchen.variation_of(second))) == slot_of(u64(reclaimed))
  kitchen.choose(second, bacon)
  expect total_for(kitchen, second).dish == steak
}

test "a reclaimed variation that's ordered again gets a new number" {
  var kitchen = Table(diner_menu(), Options { spare_variations: 0 })
  served = kitchen.open(burger, [bacon])
  reclaimed = try kitchen.variation_of(served)
  kitchen.close(served)
  expect kitchen.find(burger, [bacon]) is none

  expect kitchen.variation_of(kitchen.open(burger, [bacon])) != reclaimed
  expect kitchen.total(reclaimed) is none
}

test "one-off orders are reclaimed, while a waiting one and a popular one stay" {
  var kitchen = Table(diner_menu(), Options { spare_variations: 8 })
  slow = kitchen.open(steak, [bacon])
  slow_variation = try kitchen.variation_of(slow)
  kitchen.close(kitchen.open(burger))
  popular = try kitchen.find(burger)

  for n in 0..1000 {
    item = kitchen.open(burger, [Modifier(100 + n)])
    expect slot_of(u64(try kitchen.variation_of(item))) <= 10
    kitchen.close(item)
    if n % 3 == 0 { kitchen.close(kitchen.open(burger)) }
  }

  expect kitchen.stats().variations == 9
  expect kitchen.variation_of(slow) == slow_variation and kitchen.find(burger) == popular
}

test "closing an item twice doesn't close the one that took its place" {
  var kitchen = Table(diner_menu())
  served = kitchen.open(burger)
  kitchen.close(served)
  expect kitchen.totals().is_empty()

  next = kitchen.open(burger)
  expect kitchen.close(served) fails NotOpen { item: served }
  expect kitchen.variation_of(served) is none and total_for(kitchen, next).waiting == 1
}

test "a copy is another table, which shares the numbers given before it was made" {
  var kitchen = Table(diner_menu())
  a = kitchen.open(burger)
  variation = try kitchen.variation_of(a)
  var other = copy kitchen
  kitchen.close(a)

  expect other.is_open(a) and not kitchen.is_open(a)
  expect other.serve(variation, 1) == [a]
}

test "an empty table knows no numbers" (number: u64) {
  var kitchen = Table(diner_menu())
  expect kitchen.total(Variation(number)) is none and kitchen.find(burger) is none
  expect kitchen.items_of(Variation(number)).is_empty()
  expect kitchen.serve(Variation(number), 0).is_empty()
  expect kitchen.serve(Variation(number), 1) fails TooFew { asked: 1, waiting: 0 }
  expect kitchen.close(Item(number)) fails NotOpen { .. }
}

test "dishes and modifiers can have any number" {
  var kitchen = Table(Menu.new())
  item = kitchen.open(0xffff_ffff, [0xffff_ffff, 0])
  expect total_for(kitchen, item).dish == 0xffff_ffff
  expect total_for(kitchen, item).modifiers == [0, 0xffff_ffff]
}

expect "{NotOpen { item: 7 }}" == "item 7 isn't open"
expect "{TooFew { asked: 3, waiting: 2 }}" == "can't serve 3 with only 2 waiting"

test "edits go on working while worn-out slots are retired" {
  var kitchen = Table(diner_menu(), Options { spare_variations: 0 }), given = Set<Variation>()
  add_worn_out_slots(edit kitchen.variations, 5)
  patient = kitchen.open(burger)
  for _ in 0..8 {
    item = kitchen.open(burger)
    variation = kitchen.choose(item, bacon)
    expect not given.has(variation) and given.all(other => kitchen.total(other) is none)
    given.add(variation)
    expect total_for(kitchen, item)
      == Total { variation, dish: burger, modifiers: [bacon], waiting: 1 }
    kitchen.close(item)
  }

  expect kitchen.totals() == [total_for(kitchen, patient)]
  expect kitchen.variations.records.size == 7
}

// Nearly every order is a one-off, and many are too long for a row, so anything that's left behind
// soon passes its limit.
test "each of the table's lists stays within what the busiest moment needs" (seed: u8) {
  options = Options { transitions: 1100, spare_variations: seed % 4 }
  var kitchen = Table(diner_menu(), options), rng = random.new(seed)
  var open = List<Item>(), most_open = 0, longest = 0
  for _ in 0..1000 {
    if open.is_empty() or (open.size < 6 and rng.chance(0.5)) {
      choices = List.filled_by(rng.below(12), _ => Modifier(rng.below(20)))
      open.push(kitchen.open(burger, choices))
    } else {
      kitchen.close(open.swap_remove(rng.below(open.size)))
    }

    for item in open {
      longest = max(longest, total_for(kitchen, item).modifiers.size + 1)
      kitchen.choose(item, Modifier(rng.below(20)))
      kitchen.remove(item, Modifier(rng.below(20)))
    }

    // Slot 0 is never used, and an edit holds its new variation before the old one is reclaimed.
    most_open = max(most_open, open.size)
    slots = most_open + options.spare_variations + 2
    expect cell_count(kitchen.items) == most_open and kitchen.variations.records.size <= slots
    expect widest_shelf(kitchen.variations.shelves) <= most_open + 1
    expect guest_count(kitchen.queue) == most_open and line_count(kitchen.queue) <= slots
    expect latecomer_count(kitchen.queue) <= open.size
    expect index_size(kitchen.variations) < slots
    expect overflow_size(kitchen.variations) <= 2 * slots * longest + slots + longest
    expect place_count(kitchen.transitions) <= options.transitions
  }
}

// Each edit leads to a variation that's already kept, but none is ever made twice.
test "one-off orders don't grow the table of transitions, however high its limit" {
  var kitchen = Table(diner_menu(), Options { transitions: 1 << 24, spare_variations: 1 })
  at_first = place_count(kitchen.transitions)
  is_sent_again = each(true, false)
  for n in 0..5000 {
    note = Modifier(100 + n)
    item = kitchen.open(burger, [note])
    if is_sent_again { kitchen.choose(item, note) } else { kitchen.remove(item, note) }
    kitchen.close(item)
  }

  expect place_count(kitchen.transitions) == at_first
}

// What a table holds, and the numbers that it would give to some more items and variations.
fn Table.outlook(self) -> Text {
  var later = copy self
  next = List.filled_by(12, n => later.open(Dish(n % 3), [no_onion]))
  lines = later.totals().map(total => (total, later.items_of(total.variation)))
  "{@stats()} {next} {lines}"
}

test "serving leaves the table just as closing the same items in turn would" (seed: u8) {
  var kitchen = Table(diner_menu(), Options { spare_variations: seed % 2 }), rng = random.new(seed)
  items = List.filled_by(12, _ => kitchen.open(burger, [Modifier(rng.between(1, 2))]))
  for item in rng.sample(items, 6) { kitchen.choose(item, no_onion) }
  variation = try kitchen.find(burger, [no_onion])
  waiting = items.filter(item => kitchen.variation_of(item) == variation)
  oldest = waiting.first_items(rng.below(12))

  var one_by_one = copy kitchen
  for item in oldest { one_by_one.close(item) }
  expect kitchen.serve(variation, oldest.size) == oldest
  expect kitchen.outlook() == one_by_one.outlook()

  expect kitchen.serve(variation, waiting.size - oldest.size + 1) fails TooFew { .. }
  expect kitchen.outlook() == one_by_one.outlook()
}
