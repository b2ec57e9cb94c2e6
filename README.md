# variations
A Stet package that gives each dish and set of modifications one number, so that a kitchen screen
can show "7 x Burger, no onion, extra cheese" however each burger was entered.

Add it to your program with `stet add DIR kitchen/variations`, where DIR is this folder. Dishes and
modifiers are your own 32-bit numbers, and their names stay with you.

```stet
import kitchen/variations { Dish, Menu, Modifier, Table }

fn main() {
  burger = Dish(1)
  (no_onion, extra_onion, extra_cheese) = (Modifier(1), Modifier(2), Modifier(3))

  var menu = Menu.new()
  menu.declare_incompatible([no_onion, extra_onion])
  var orders = Table.new(menu)

  first = orders.open(burger, [no_onion, extra_cheese])
  second = orders.open(burger, [extra_cheese, extra_onion])
  orders.choose(second, no_onion)  // This replaces the extra onion.

  for total in orders.totals() {
    Console.print("{total.waiting} x dish {total.dish} with {total.modifiers}")
  }

  orders.close(first)  // It has been served.
}
```
That prints `2 x dish 1 with [1, 3]`. demo/main.stet is a grill screen with names on it. To see it,
run `stet build demo/main.stet -o tmp/demo && tmp/demo`.

| Call | What it does |
|-|-|
| `Menu.declare_incompatible(group)` | Says that an item can have at most one of these modifiers. |
| `Table.new(menu, options)` | Makes an empty table. The options can be left out. |
| `open(dish, choices)` | Opens an item and returns its number. Of two choices that clash, the later stays. |
| `choose(item, modifier)` | Adds a modifier in place of any that clash with it, and returns the item's variation. |
| `remove(item, modifier)` | Takes a modifier off, and returns the item's variation. |
| `close(item)` | Closes an item that was served or canceled. |
| `is_open(item)`, `variation_of(item)` | Say whether an item is open, and which variation it has. |
| `find(dish, choices)` | Returns the variation for those choices, if the table has it. |
| `total(variation)` | Returns its dish, modifiers and waiting count, or none if it has been reclaimed. |
| `totals()` | Returns the same for every variation that has open items, in no particular order. |
| `stats()` | Counts open items, variations, and edits that weren't remembered. |

`choose`, `remove` and `close` fail with `NotOpen` if the item isn't open. Items and variations are
numbered with all 64 bits, so send them to JavaScript as text. A number only means something to the
table that gave it, and nothing is saved across a restart.

## Memory and speed
A variation keeps its number while any item has it. After that it's a spare, and may be reclaimed.
If it's then ordered again it gets a new number, and the old one finds nothing.

| Option | Default | What it sets |
|-|-|-|
| `spare_variations` | 1,024 | How many variations are kept that no item has. The one unused for longest goes first. |
| `transitions` | 16,384 | The most that the table of remembered edits grows to, at 16 bytes each. It only grows while that would help. |

Raise both if `stats().misses` is a large share of your edits. Memory follows the busiest moment, and
is then reused: a service with rushes of 3,000 items and three million one-off orders in a row each
ran in under 1 MB, and a million different items open at once took about 95 MB. `totals()` takes time
in proportion to the lines that it returns. Their order changes as items come and go, so sort
them for a screen. Positions are 32 bits, so a table panics at nearly four billion items, variations
or stored modifiers.

An item with up to six modifiers is edited as one vector. Longer ones work too, and are slower.

These times are from a noisy machine. To get your own, run
`stet build bench/service.stet -o tmp/service && tmp/service`. It's a busy service of 120 dishes and
300 modifiers, with 300 to 3,000 items open. An item's time covers opening, editing and closing it,
and its share of a screen that reads every total after each 50 items.

| Argument | Load | An item |
|-|-|-:|
| | The service, with two modifiers an item on average | 135 ns |
| `clashing` | Each dish's favorite modifiers clash | 160 ns |
| `sparse` | The modifiers' numbers are far apart | 160 ns |
| `cramped` | One transition, and no spares | 165 ns |
| `long` | Eight more modifiers on every item | 870 ns |
| `tiny` | A new table for every ten items | 470 ns |

bench/main.stet times single calls, beside a plain Map.

| Load | Edits remembered | A call | With a plain Map | `totals()` |
|-|-:|-:|-:|-:|
| 300 open, 20 dishes, 8 modifiers | 95% | 18 ns | 60 ns | 3 µs |
| 300 open, 80 dishes, 40 modifiers | 11% | 30 ns | 80 ns | 3 µs |
| 300 open, nearly all one-offs | 1% | 30 ns | 85 ns | 5 µs |
| A million open, nearly all one-offs | 1% | 100 ns | 180 ns | 20 ms |

## What's proved, and what's tested
Proved, for calls that return:
- Given an item's modifiers and a choice's incompatible ones as sorted lists, choosing adds that
  modifier, drops just the incompatible ones, and leaves the list sorted without repeats. Removing
  drops just the one. Getting those lists from the menu and the shared array is only tested.
- The same holds for the vector form of up to six modifiers, but there choosing only looks for
  incompatible ones if a quick filter says that there may be some. That the filter never misses one
  is only tested.
- A remembered transition is only followed if the table still has the variation that it leads to.
  That it's the right variation, and that a reclaimed one no longer counts as there, are only tested.
- `choose`, `remove` and `close` fail exactly when `is_open` says no, and then change nothing.
- A closed item is never open again. That the others stay open is only tested.

Tested against a plain model of the spec (tests/model.tests), with tables small enough that
reclaiming and overwriting happen all the time:
- Items have the same number exactly when their dish and final modifiers are the same.
- Each waiting count equals the open items, and no line has two modifiers that clash.
- A waiting variation keeps its number, and no number ever comes to mean something else.
- No more spare variations are kept than the option allows.

Other tests cover hash collisions, the reuse of memory, a million open items (test/scale.stet), and
the benchmark's service beside a plain version (test/service.stet).
Indexes and counts that aren't proved to be in range are checked at run time.
