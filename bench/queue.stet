// Times the queue's calls on one long line, the screen on many short ones, and swaps.

import random
import variations { Dish, Menu, Modifier, Table }

const line_size = 400_000
const extra_cheese = Modifier(3)
const cheddar = Modifier(4)
const swiss = Modifier(5)

// Runs something that makes this many calls, and prints the time of each.
fn time<E>(name: Str, calls: Int, run: fn() fails E) fails E {
  start = Clock.monotonic()
  run()
  seconds = (Clock.monotonic() - start).float_seconds()
  Console.print("  {name} takes {(seconds * 1e9 / F64(calls)).to_fixed(0)} ns")
}

// Every item moves to the same line. If they're shuffled, nearly all join it ahead of younger ones.
fn one_long_line(is_shuffled: Bool) {
  var kitchen = Table.new(Menu.new()), rng = random.new(1)
  var items = List.filled_by(line_size, _ => kitchen.open(1))
  if is_shuffled { rng.shuffle(edit items) }

  Console.print(
    "{line_size} items that join a line {if is_shuffled { "out of" } else { "in" }} turn:"
  )
  time("an edit", line_size, () => {
    for item in items { kitchen.choose(item, extra_cheese) }
  })

  variation = kitchen.find(1, [extra_cheese]) else panic("its items are open")
  time("listing 3", line_size, () => {
    for _ in items {
      if kitchen.items_of(variation, 3).size != 3 { panic("the list is short") }
    }
  })

  time("serving 1", line_size, () => {
    for _ in items { _ = kitchen.serve(variation, 1) }
  })
}

// Some items are closed and replaced first, so that the totals aren't already in order.
fn many_lines(count: Int) {
  var kitchen = Table.new(Menu.new()), rng = random.new(1)
  var items = List.filled_by(count, n => kitchen.open(1, [Modifier(n)]))
  for n in count..2 * count {
    kitchen.close(replace(edit items[rng.below(count)], kitchen.open(1, [Modifier(n)])))
  }

  Console.print("{count} lines:")
  repeats = 5_000_000 / count
  time("the screen", repeats, () => {
    for _ in 0..repeats {
      if kitchen.screen().size != count { panic("the screen is short") }
    }
  })
}

// The items take turns to have cheddar and Swiss, so each that's swapped joins the middle of a
// line.
fn one_swap(pairs: Int, dishes: Int, other_modifiers: Int) {
  var kitchen = Table.new(Menu.new())
  others = List.filled_by(other_modifiers, n => Modifier(100 + n))
  orders = [[cheddar] + others, [swiss] + others]
  for n in 0..pairs {
    for choices in orders { _ = kitchen.open(Dish(n % dishes), choices) }
  }

  Console.print("A swap of {pairs} items in {dishes} lines, with {others.size} other modifiers:")
  time("an item", pairs, () => {
    if kitchen.swap(cheddar, swiss).size != pairs { panic("the swap is short") }
  })
}

fn main() {
  one_long_line(false)
  one_long_line(true)
  many_lines(300)
  many_lines(1_000_000)
  one_swap(200_000, 1, 0)
  one_swap(200_000, 1, 100)
  one_swap(500_000, 500_000, 0)
}
