// Runs the built package's queue on long lines.

import random
import variations { Item, Menu, Modifier, Table, Variation }
import /test/helpers/checks { check, check_is_quick }
import /test/helpers/diner { burger, extra_cheese, steak }

fn variation_of(kitchen: Table, item: Item) -> Variation {
  kitchen.variation_of(item) else panic("the item is open")
}

// A walk along the line for each edit, or a look at every item for each screen, would take minutes.
fn half_join_the_middle() {
  var kitchen = Table.new(Menu.new()), items = List<Item>(), plain = List<Item>()
  for _ in 0..200_000 {
    item = kitchen.open(burger)
    plain.push(item)
    items.extend([item, kitchen.open(burger, [extra_cheese])])
  }

  var rng = random.new(1)
  rng.shuffle(edit plain)
  for item in plain { kitchen.choose(item, extra_cheese) }

  for n, item in items {
    [line] = kitchen.screen(1) else panic("a line is waiting")
    variation = line.total.variation
    check(line.oldest == item and line.total.waiting == items.size - n, "the screen keeps up")
    check(kitchen.items_of(variation, 3) == items[n..].first_items(3), "the oldest are listed")
    check(kitchen.serve(variation, 1) == [item], "they're served in the order they were opened")
  }

  check(kitchen.screen().is_empty(), "nothing is left waiting")
}

// Its memory is measured by hand, and should stay under 5 MB.
fn a_steak_outlasts_the_rushes() {
  var kitchen = Table.new(Menu.new())
  patient = kitchen.open(steak)
  for rush in 0..1000 {
    items = List.filled_by(10_000, _ => kitchen.open(burger, [Modifier(rush)]))
    check(kitchen.screen().map(line => line.oldest) == [patient, items[0]], "the steak is first")
    check(kitchen.serve(variation_of(kitchen, items[0]), 10_000) == items, "a rush is all served")
    check(kitchen.screen().map(line => line.oldest) == [patient], "only the steak is left")
  }
}

fn main() {
  check_is_quick("joining the middle of a line", half_join_the_middle)
  a_steak_outlasts_the_rushes()
}
