// Runs the built package at sizes that the other tests don't reach.

import json
import variations { Dish, Item, Menu, Modifier, Swapped, Table }

fn check(holds: Bool, rule: Str) {
  if not holds { panic("it isn't true that {rule}") }
}

// There are so many variations that some of their 32-bit hashes are sure to be equal.
fn a_million_waiting() {
  var kitchen = Table.new(Menu.new()), items = List<Item>()
  for n in 0..500_000 {
    (low, high) = (Modifier(n % 1000), Modifier(1000 + n / 1000))
    items.push(kitchen.open(0, [low, high]))
    backward = kitchen.open(0, [high])
    kitchen.choose(backward, low)
    items.push(backward)
  }

  totals = kitchen.totals()
  check(totals.size == 500_000, "each pair of modifiers has a line")
  check(totals.all(total => total.waiting == 2), "both orders of entry meet")
  check(
    kitchen.screen().map(line => line.oldest) == items.chunks(2).map(pair => pair[0]),
    "the lines stand in the order that they were opened",
  )

  for item in items { kitchen.close(item) }
  check(kitchen.totals().is_empty(), "nothing is left waiting")
  check(kitchen.stats().variations == 1024, "only the spare variations are kept")
}

fn a_swap_of_a_million_lines() {
  var kitchen = Table.new(Menu.new())
  items = List.filled_by(1_000_000, n => kitchen.open(0, [0, Modifier(2 + n)]))
  swapped = items.map(item => Swapped { item, has_stand_in: true })
  check(kitchen.swap(0, 1) == swapped, "every item is swapped, oldest first")

  lines = kitchen.screen()
  check(lines.map(line => line.oldest) == items, "the lines stand as they did")
  for n, line in lines {
    check(line.total.modifiers == [1, Modifier(2 + n)], "each has the stand-in")
  }

  check(kitchen.stats().variations == 1_001_024, "only the spare variations are kept")
}

fn years_of_one_off_orders() {
  var kitchen = Table.new(Menu.new())
  forgotten = kitchen.open(1, [7, 8])
  variation = kitchen.variation_of(forgotten) else panic("the item is open")
  for n in 0..3_000_000 {
    item = kitchen.open(Dish(n % 50), [Modifier(10 + n)])
    kitchen.choose(item, 7)
    kitchen.close(item)
  }

  total = kitchen.total(variation) else panic("a waiting variation was reclaimed")
  check(total.modifiers == [7, 8] and total.waiting == 1, "the first item is still waiting")
  check(kitchen.stats().variations == 1025, "only the spare variations are kept")
}

fn an_item_with_every_modifier() {
  var menu = Menu.new()
  for n in 1..=20_000 by 2 { menu.declare_incompatible([0, Modifier(n)]) }

  var kitchen = Table.new(menu)
  item = kitchen.open(0, List.filled_by(20_000, n => Modifier(20_000 - n)))
  total = kitchen.total(kitchen.choose(item, 0)) else panic("a waiting variation was reclaimed")
  check(total.modifiers == List.filled_by(10_001, n => Modifier(2 * n)), "0 replaces the odd ones")
}

// The steak's number is the first that a browser would round, and it would round to the burger's.
fn a_late_number_goes_through_json() {
  var kitchen = Table.new(Menu.new())
  for _ in 0..1_048_576 {
    (burger, steak) = (kitchen.open(1), kitchen.open(2))
    kitchen.close(steak)
    kitchen.close(burger)
  }

  (burger, steak) = (kitchen.open(1), kitchen.open(2))
  sent = json.encode(steak)
  check("{steak}" == "9007203549708289", "its number prints as plain digits")
  check(sent == `"9007203549708289"`, "its JSON is a string")
  kitchen.close(json.decode<Item>(sent))
  check(kitchen.is_open(burger) and not kitchen.is_open(steak), "just the steak is closed")
}

fn main() {
  a_million_waiting()
  a_swap_of_a_million_lines()
  years_of_one_off_orders()
  an_item_with_every_modifier()
  a_late_number_goes_through_json()
}
