// A grill screen. Seven burgers are entered in different ways, and the cook sees one line for them.

import variations { Dish, Menu, Modifier, Table }

// The package only deals in numbers. Here they're positions in these lists.
const dish_names: List<Text> = ["Burger", "Steak"]
const modifier_names: List<Text> = ["no onion", "extra onion", "extra cheese", "rare", "well done"]

const burger = Dish(0)
const steak = Dish(1)

const no_onion = Modifier(0)
const extra_onion = Modifier(1)
const extra_cheese = Modifier(2)
const rare = Modifier(3)
const well_done = Modifier(4)

fn show(title: Str, kitchen: Table) {
  Console.print(title)
  for total in kitchen.totals().sorted_by(total => -Int(total.waiting)) {
    var line = "  {total.waiting} x {dish_names[Int(total.dish)]}"
    for modifier in total.modifiers { line.add(", {modifier_names[Int(modifier)]}") }
    Console.print(line)
  }
}

fn main() {
  var menu = Menu.new()
  menu.declare_incompatible([no_onion, extra_onion])
  menu.declare_incompatible([rare, well_done])
  var kitchen = Table.new(menu)

  // Two tills send whole items, with their modifiers in different orders.
  var first_table = List.filled_by(4, _ => kitchen.open(burger, [no_onion, extra_cheese]))
  for _ in 0..2 { _ = kitchen.open(burger, [extra_cheese, no_onion]) }

  // A waiter taps one in, for a guest who then changes their mind about the onion.
  undecided = kitchen.open(burger)
  kitchen.choose(undecided, extra_onion)
  kitchen.choose(undecided, extra_cheese)
  kitchen.choose(undecided, no_onion)

  dinner = kitchen.open(steak, [rare, extra_onion])
  show("Orders are in:", kitchen)

  for item in first_table { kitchen.close(item) }
  kitchen.remove(undecided, extra_cheese)
  kitchen.choose(dinner, well_done)
  show("Four are served, and two guests change their orders:", kitchen)
}
