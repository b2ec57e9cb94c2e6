// The queue as a cook sees it. Items are lettered in the order that they're opened.

import random
import variations { Dish, Modifier, NotOpen, Options, Table, TooFew }
import /test/helpers/diner { burger, diner_menu, extra_cheese, extra_onion, fries, no_onion, steak }
import ./helpers { shown }

test "seven burgers are served in the order that they were opened, however they were entered" {
  var kitchen = Table(diner_menu())
  a = kitchen.open(burger, [no_onion, extra_cheese])
  b = kitchen.open(burger, [extra_onion])
  c = kitchen.open(burger, [extra_onion])
  d = kitchen.open(burger, [extra_cheese, no_onion])
  e = kitchen.open(burger, [extra_onion])
  f = kitchen.open(burger, [extra_onion])
  g = kitchen.open(burger, [no_onion, extra_cheese])
  for item in [f, b, e, c] {
    kitchen.choose(item, extra_cheese)
    kitchen.choose(item, no_onion)
  }

  variation = try kitchen.variation_of(a)
  expect kitchen.serve(variation, 3) == [a, b, c]
  expect kitchen.items_of(variation) == [d, e, f, g] and kitchen.items_of(variation, 2) == [d, e]
  expect shown(kitchen) == [(4, burger, [no_onion, extra_cheese], d)]
  expect kitchen.close(a) fails NotOpen { item: a }
}

test "a guest who changes their mind takes their turn to another line" {
  var kitchen = Table(diner_menu())
  a = kitchen.open(burger, [extra_onion])
  b = kitchen.open(steak)
  c = kitchen.open(burger, [no_onion])
  d = kitchen.open(burger, [no_onion])
  expect shown(kitchen)
    == [(1, burger, [extra_onion], a), (1, steak, [], b), (2, burger, [no_onion], c)]

  kitchen.choose(a, no_onion)
  expect shown(kitchen) == [(3, burger, [no_onion], a), (1, steak, [], b)]
  expect kitchen.items_of(kitchen.screen()[0].total.variation) == [a, c, d]

  kitchen.remove(a, no_onion)
  expect shown(kitchen) == [(1, burger, [], a), (1, steak, [], b), (2, burger, [no_onion], c)]
}

test "items join the middle of a line, and can be closed there" {
  var kitchen = Table(diner_menu())
  a = kitchen.open(burger)
  b = kitchen.open(burger, [extra_cheese])
  c = kitchen.open(burger)
  d = kitchen.open(burger, [extra_cheese])
  e = kitchen.open(burger)
  for item in [d, b, a] { kitchen.remove(item, extra_cheese) }
  plain = try kitchen.find(burger)
  expect kitchen.items_of(plain) == [a, b, c, d, e]

  kitchen.close(c)
  expect kitchen.serve(plain, 3) == [a, b, d]
  expect shown(kitchen) == [(1, burger, [], e)]
}

test "a line moves down when its oldest item goes, and a new item in that slot is the youngest" {
  var kitchen = Table(diner_menu())
  a = kitchen.open(burger)
  b = kitchen.open(steak)
  c = kitchen.open(burger)
  d = kitchen.open(fries)
  expect shown(kitchen, 2) == [(2, burger, [], a), (1, steak, [], b)]

  kitchen.close(a)
  e = kitchen.open(burger)
  plain = try kitchen.find(burger)
  expect shown(kitchen, 10) == [(1, steak, [], b), (2, burger, [], c), (1, fries, [], d)]
  expect kitchen.items_of(plain) == [c, e]
  expect kitchen.screen(0).is_empty() and kitchen.items_of(plain, 0).is_empty()
}

test "serving more than are waiting serves nobody" {
  var kitchen = Table(diner_menu())
  a = kitchen.open(burger)
  b = kitchen.open(burger)
  plain = try kitchen.find(burger)
  expect kitchen.serve(plain, 3) fails TooFew { asked: 3, waiting: 2 }
  expect kitchen.is_open(a) and kitchen.is_open(b)

  expect kitchen.serve(plain, 0).is_empty()
  expect kitchen.serve(plain, 2) == [a, b]
  expect kitchen.screen().is_empty()
  expect kitchen.serve(plain, 1) fails TooFew { asked: 1, waiting: 0 }
}

test "a reclaimed number doesn't list or serve the items of the variation that took its slot" {
  var kitchen = Table(diner_menu(), Options { spare_variations: 0 })
  a = kitchen.open(burger)
  noted = try kitchen.variation_of(a)
  expect kitchen.serve(noted, 1) == [a]

  b = kitchen.open(steak)
  c = kitchen.open(burger)
  expect kitchen.items_of(noted).is_empty()
  expect kitchen.serve(noted, 1) fails TooFew { asked: 1, waiting: 0 }
  expect kitchen.serve(noted, 0).is_empty()
  expect shown(kitchen) == [(1, steak, [], b), (1, burger, [], c)]
}

test "the largest limit or count sets no memory aside" {
  var kitchen = Table(diner_menu())
  a = kitchen.open(burger)
  plain = try kitchen.find(burger)
  expect kitchen.items_of(plain, Size.largest()) == [a]
  expect shown(kitchen, Size.largest()) == [(1, burger, [], a)]
  expect kitchen.serve(plain, Size.largest()) fails TooFew { asked: Size.largest(), waiting: 1 }
}

// What a table holds, and the numbers that it would give to some more items and variations.
fn outlook(kitchen: Table) -> Text {
  var later = copy kitchen
  next = List.filled_by(12, n => later.open(Dish(n % 3), [no_onion]))
  lines = later.totals().map(total => (total, later.items_of(total.variation)))
  "{kitchen.stats()} {next} {lines}"
}

test "serving leaves the table just as closing the same items in turn would" (seed: u8) {
  var kitchen = Table(diner_menu(), Options { spare_variations: seed % 2 }), rng = random.new(seed)
  items = List.filled_by(12, _ => kitchen.open(burger, [Modifier(rng.between(1, 2))]))
  for item in rng.sample(items, 6) { kitchen.choose(item, no_onion) }
  variation = try kitchen.find(burger, [no_onion])
  waiting = items.filter(item => kitchen.variation_of(item) == variation)
  oldest = waiting.first_items(rng.below(12))

  var one_by_one = copy kitchen
  for item in oldest { one_by_one.close(item) }
  expect kitchen.serve(variation, oldest.size) == oldest
  expect outlook(kitchen) == outlook(one_by_one)

  expect kitchen.serve(variation, waiting.size - oldest.size + 1) fails TooFew { .. }
  expect outlook(kitchen) == outlook(one_by_one)
}

expect "{TooFew { asked: 3, waiting: 2 }}" == "can't serve 3 with only 2 waiting"
