// A grill screen. Seven burgers are entered in different ways, and the cook sees one line for them.
// The lines stand oldest first, and each plate goes to the guest who has waited longest for it.

import variations { Dish, Item, Menu, Modifier, Table }

// The package only deals in numbers. Here they're positions in these lists.
const dish_names: List<Text> = ["Burger", "Steak"]
const modifier_names: List<Text> = ["no onion", "extra onion", "extra cheese", "rare", "well done"]

const burger = Dish(0)
const steak = Dish(1)

const no_onion = Modifier(0)
const extra_onion = Modifier(1)
const extra_cheese = Modifier(2)
const rare = Modifier(3)
const well_done = Modifier(4)

fn show(title: Str, kitchen: Table, guests: Map<Item, Text>) {
  Console.print(title)
  for line in kitchen.screen() {
    var text = "  {line.total.waiting} x {dish_names[Int(line.total.dish)]}"
    for modifier in line.total.modifiers { text.add(", {modifier_names[Int(modifier)]}") }
    Console.print("{text} ({guests[line.oldest]} is next)")
  }
}

fn main() {
  var menu = Menu.new()
  menu.declare_incompatible([no_onion, extra_onion])
  menu.declare_incompatible([rare, well_done])
  var kitchen = Table.new(menu), guests = Map<Item, Text>()

  // A waiter starts to tap in an order, for a guest who can't decide.
  undecided = kitchen.open(burger, [extra_onion])
  guests[undecided] = "Ann"

  dinner = kitchen.open(steak, [rare, extra_onion])
  guests[dinner] = "Bo"

  // Two tills send whole items, with their modifiers in different orders.
  for name in ["Cy", "Di", "Ed", "Flo"] {
    guests[kitchen.open(burger, [no_onion, extra_cheese])] = name
  }

  for name in ["Gus", "Hal"] {
    guests[kitchen.open(burger, [extra_cheese, no_onion])] = name
  }

  // The first guest settles on the same burger, and keeps their turn.
  kitchen.choose(undecided, extra_cheese)
  usual = kitchen.choose(undecided, no_onion)
  show("Orders are in:", kitchen, guests)

  served = kitchen.serve(usual, 3)
  Console.print("Three burgers go to {served.map(item => guests[item]).join(", ")}.")

  kitchen.choose(dinner, well_done)
  kitchen.remove(kitchen.items_of(usual)[1], extra_cheese)
  show("Two guests change their orders:", kitchen, guests)
}
