// Runs the built package on very many variations, and on an item with very many modifiers.

import variations { Dish, Item, Menu, Modifier, Table }
import /test/helpers/checks { check }

// There are so many variations that some of their 32-bit hashes are sure to be equal.
fn a_million_waiting() {
  var kitchen = Table.new(Menu.new()), items = List<Item>()
  for n in 0..500_000 {
    (low, high) = (Modifier(n % 1000), Modifier(1000 + n / 1000))
    items.push(kitchen.open(0, [low, high]))
    backward = kitchen.open(0, [high])
    kitchen.choose(backward, low)
    items.push(backward)
  }

  totals = kitchen.totals()
  check(totals.size == 500_000, "each pair of modifiers has a line")
  check(totals.all(total => total.waiting == 2), "both orders of entry meet")
  check(
    kitchen.screen().map(line => line.oldest) == items.chunks(2).map(pair => pair[0]),
    "the lines stand in the order that they were opened",
  )

  for item in items { kitchen.close(item) }
  check(kitchen.totals().is_empty(), "nothing is left waiting")
  check(kitchen.stats().variations == 1024, "only the spare variations are kept")
}

fn years_of_one_off_orders() {
  var kitchen = Table.new(Menu.new())
  forgotten = kitchen.open(1, [7, 8])
  variation = kitchen.variation_of(forgotten) else panic("the item is open")
  for n in 0..3_000_000 {
    item = kitchen.open(Dish(n % 50), [Modifier(10 + n)])
    kitchen.choose(item, 7)
    kitchen.close(item)
  }

  total = kitchen.total(variation) else panic("a waiting variation was reclaimed")
  check(total.modifiers == [7, 8] and total.waiting == 1, "the first item is still waiting")
  check(kitchen.stats().variations == 1025, "only the spare variations are kept")
}

fn an_item_with_every_modifier() {
  var menu = Menu.new()
  for n in 1..=20_000 by 2 { menu.declare_incompatible([0, Modifier(n)]) }

  var kitchen = Table.new(menu)
  item = kitchen.open(0, List.filled_by(20_000, n => Modifier(20_000 - n)))
  total = kitchen.total(kitchen.choose(item, 0)) else panic("a waiting variation was reclaimed")
  check(total.modifiers == List.filled_by(10_001, n => Modifier(2 * n)), "0 replaces the odd ones")
}

fn main() {
  a_million_waiting()
  years_of_one_off_orders()
  an_item_with_every_modifier()
}
