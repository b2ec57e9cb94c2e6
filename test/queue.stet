// Runs the built package on long lines.

import random
import variations { Item, Menu, Modifier, Swapped, Table, Variation }
import /test/helpers/diner { bacon, burger, cheddar, extra_cheese, steak, swiss }

fn check(holds: Bool, rule: Str) {
  if not holds { panic("it isn't true that {rule}") }
}

fn variation_of(kitchen: Table, item: Item) -> Variation {
  kitchen.variation_of(item) else panic("the item is open")
}

// A walk along the line for each edit, or a look at every item for each screen, would take minutes.
fn half_join_the_middle() {
  start = Clock.monotonic()
  var kitchen = Table.new(Menu.new()), items = List<Item>(), plain = List<Item>()
  for _ in 0..200_000 {
    item = kitchen.open(burger)
    plain.push(item)
    items.extend([item, kitchen.open(burger, [extra_cheese])])
  }

  var rng = random.new(1)
  rng.shuffle(edit plain)
  for item in plain { kitchen.choose(item, extra_cheese) }

  for n, item in items {
    [line] = kitchen.screen(1) else panic("a line is waiting")
    variation = line.total.variation
    check(line.oldest == item and line.total.waiting == items.size - n, "the screen keeps up")
    check(kitchen.items_of(variation, 3) == items[n..].first_items(3), "the oldest are listed")
    check(kitchen.serve(variation, 1) == [item], "they're served in the order they were opened")
  }

  check(kitchen.screen().is_empty(), "nothing is left waiting")
  check(Clock.monotonic() - start < 5s, "it all takes under 5 seconds")
}

// Its memory is measured by hand, and should stay under 5 MB.
fn a_steak_outlasts_the_rushes() {
  var kitchen = Table.new(Menu.new())
  patient = kitchen.open(steak)
  for rush in 0..1000 {
    items = List.filled_by(10_000, _ => kitchen.open(burger, [Modifier(rush)]))
    check(kitchen.screen().map(line => line.oldest) == [patient, items[0]], "the steak is first")
    check(kitchen.serve(variation_of(kitchen, items[0]), 10_000) == items, "a rush is all served")
    check(kitchen.screen().map(line => line.oldest) == [patient], "only the steak is left")
  }
}

fn a_swap_joins_two_long_lines() {
  start = Clock.monotonic()
  var kitchen = Table.new(Menu.new())
  items =
    List.filled_by(400_000, n => kitchen.open(burger, [if n % 2 == 0 { cheddar } else { swiss }]))
  had_cheddar = items.chunks(2).map(pair => Swapped { item: pair[0], has_stand_in: true })
  check(kitchen.swap(cheddar, swiss) == had_cheddar, "the swap gives those that had cheddar")

  [line] = kitchen.screen() else panic("there's one line")
  check(kitchen.serve(line.total.variation, 400_000) == items, "they all keep their turns")
  check(Clock.monotonic() - start < 5s, "it all takes under 5 seconds")
}

fn half_go_without_the_stand_in() {
  start = Clock.monotonic()
  var menu = Menu.new()
  menu.declare_incompatible([swiss, bacon])
  var kitchen = Table.new(menu), expected = List<Swapped>()
  for _ in 0..200_000 {
    expected.push(Swapped { item: kitchen.open(burger, [cheddar]), has_stand_in: true })
    expected.push(Swapped { item: kitchen.open(burger, [cheddar, bacon]), has_stand_in: false })
  }

  check(kitchen.swap(cheddar, swiss) == expected, "they take turns to have Swiss and go without")
  check(
    kitchen.screen().map(line => line.total.waiting) == [200_000, 200_000],
    "half are in each line",
  )
  check(Clock.monotonic() - start < 5s, "it all takes under 5 seconds")
}

// A look at every item for each swap would take minutes.
fn swaps_pass_a_long_line_by() {
  start = Clock.monotonic()
  var kitchen = Table.new(Menu.new())
  for _ in 0..400_000 { _ = kitchen.open(burger, [extra_cheese]) }
  swapped = Swapped { item: kitchen.open(steak, [cheddar]), has_stand_in: true }
  for _ in 0..100_000 {
    check(kitchen.swap(cheddar, swiss) == [swapped], "only the steak has cheddar")
    check(kitchen.swap(swiss, cheddar) == [swapped], "only the steak has Swiss")
  }

  check(Clock.monotonic() - start < 5s, "it all takes under 5 seconds")
}

fn main() {
  half_join_the_middle()
  a_steak_outlasts_the_rushes()
  a_swap_joins_two_long_lines()
  half_go_without_the_stand_in()
  swaps_pass_a_long_line_by()
}
