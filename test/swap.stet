// Runs the built package's swap on long lines, and on many lines.

import variations { Menu, Modifier, Swapped, Table }
import /test/helpers/checks { check, check_is_quick }
import /test/helpers/diner { bacon, burger, cheddar, extra_cheese, steak, swiss }

fn a_swap_joins_two_long_lines() {
  var kitchen = Table.new(Menu.new())
  items =
    List.filled_by(400_000, n => kitchen.open(burger, [if n % 2 == 0 { cheddar } else { swiss }]))
  had_cheddar = items.chunks(2).map(pair => Swapped { item: pair[0], has_stand_in: true })
  check(kitchen.swap(cheddar, swiss) == had_cheddar, "the swap gives those that had cheddar")

  [line] = kitchen.screen() else panic("there's one line")
  check(kitchen.serve(line.total.variation, 400_000) == items, "they all keep their turns")
}

fn half_go_without_the_stand_in() {
  var menu = Menu.new()
  menu.declare_incompatible([swiss, bacon])
  var kitchen = Table.new(menu), expected = List<Swapped>()
  for _ in 0..200_000 {
    expected.push(Swapped { item: kitchen.open(burger, [cheddar]), has_stand_in: true })
    expected.push(Swapped { item: kitchen.open(burger, [cheddar, bacon]), has_stand_in: false })
  }

  check(kitchen.swap(cheddar, swiss) == expected, "they take turns to have Swiss and go without")
  check(
    kitchen.screen().map(line => line.total.waiting) == [200_000, 200_000],
    "half are in each line",
  )
}

// A look at every item for each swap would take minutes.
fn swaps_pass_a_long_line_by() {
  var kitchen = Table.new(Menu.new())
  for _ in 0..400_000 { _ = kitchen.open(burger, [extra_cheese]) }
  swapped = Swapped { item: kitchen.open(steak, [cheddar]), has_stand_in: true }
  for _ in 0..100_000 {
    check(kitchen.swap(cheddar, swiss) == [swapped], "only the steak has cheddar")
    check(kitchen.swap(swiss, cheddar) == [swapped], "only the steak has Swiss")
  }
}

fn a_swap_of_a_million_lines() {
  var kitchen = Table.new(Menu.new())
  items = List.filled_by(1_000_000, n => kitchen.open(0, [0, Modifier(2 + n)]))
  swapped = items.map(item => Swapped { item, has_stand_in: true })
  check(kitchen.swap(0, 1) == swapped, "every item is swapped, oldest first")

  lines = kitchen.screen()
  check(lines.map(line => line.oldest) == items, "the lines stand as they did")
  for n, line in lines {
    check(line.total.modifiers == [1, Modifier(2 + n)], "each has the stand-in")
  }

  check(kitchen.stats().variations == 1_001_024, "only the spare variations are kept")
}

fn main() {
  check_is_quick("joining two long lines", a_swap_joins_two_long_lines)
  check_is_quick("going without the stand-in", half_go_without_the_stand_in)
  check_is_quick("passing a long line by", swaps_pass_a_long_line_by)
  a_swap_of_a_million_lines()
}
