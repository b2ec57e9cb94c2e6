# variations
A Stet package that gives each dish and set of modifications one number, so that a kitchen screen
can show "7 x Burger, no onion, extra cheese" however each burger was entered.

Add it to your program with `stet add DIR kitchen/variations`, where DIR is this folder. Dishes and
modifiers are your own 32-bit numbers, and their names stay with you.

```stet
import kitchen/variations { Dish, Menu, Modifier, Table }

fn main() {
  burger = Dish(1)
  (no_onion, extra_onion, extra_cheese) = (Modifier(1), Modifier(2), Modifier(3))

  var menu = Menu.new()
  menu.declare_incompatible([no_onion, extra_onion])
  var orders = Table.new(menu)

  first = orders.open(burger, [no_onion, extra_cheese])
  second = orders.open(burger, [extra_cheese, extra_onion])
  orders.choose(second, no_onion)  // This replaces the extra onion.

  for total in orders.totals() {
    Console.print("{total.waiting} x dish {total.dish} with {total.modifiers}")
  }

  orders.close(first)  // It has been served.
}
```
That prints `2 x dish 1 with [1, 3]`. demo/main.stet is a grill screen with names on it. To see it,
run `stet build demo/main.stet -o tmp/demo && tmp/demo`.

| Call | What it does |
|-|-|
| `Menu.declare_incompatible(group)` | Says that an item can have at most one of these modifiers. |
| `Table.new(menu, options)` | Makes an empty table. The options can be left out. |
| `open(dish, choices)` | Opens an item and returns its number. Of two choices that clash, the later stays. |
| `choose(item, modifier)` | Adds a modifier in place of any that clash with it, and returns the item's variation. |
| `remove(item, modifier)` | Takes a modifier off, and returns the item's variation. |
| `close(item)` | Closes an item that was served or canceled. |
| `is_open(item)`, `variation_of(item)` | Say whether an item is open, and which variation it has. |
| `find(dish, choices)` | Returns the variation for those choices, if the table has it. |
| `total(variation)` | Returns its dish, modifiers and waiting count, or none if it has been reclaimed. |
| `totals()` | Returns the same for every variation that has open items, in no particular order. |
| `stats()` | Counts open items, variations, and edits that weren't remembered. |

`choose`, `remove` and `close` fail with `NotOpen` if the item isn't open. Items and variations are
numbered with all 64 bits, so send them to JavaScript as text. A number only means something to the
table that gave it, and nothing is saved across a restart. A new table gives out the same numbers
again, so have tills drop theirs when the server restarts, or they may close someone else's item.

## Memory and speed
A variation keeps its number while any item has it. After that it's a spare, and may be reclaimed.
If it's then ordered again it gets a new number, and the old one finds nothing.

| Option | Default | What it sets |
|-|-|-|
| `spare_variations` | 1,024 | How many variations are kept that no item has. The one unused for longest goes first. |
| `transitions` | 16,384 | The most that the table of remembered edits grows to, at 16 bytes each. It has to be at least 1. Past 1,024, the table also stops at about 64 for each variation kept at the busiest moment. |

Raise both if `stats().misses` is a large share of your edits. Memory follows the busiest moment, and
is then reused: a service with rushes of 3,000 items and three million one-off orders in a row each
ran in under 1 MB, and a million different items open at once took about 95 MB. `totals()` takes time
in proportion to the lines that it returns. Their order changes as items come and go, so sort
them for a screen. Positions are 32 bits, so a table panics at nearly four billion items, variations
or stored modifiers. So that no number repeats, a place is given up after a billion or more uses,
which costs under 100 bytes each time.

An item with up to six modifiers is edited as one vector. Longer ones work too, and are slower.
Each spare keeps all its modifiers, so lower `spare_variations` if items have thousands.

A menu's memory grows with the square of each incompatible group's size. A group of 1,000 modifiers
takes 4 MB, and one of 10,000 takes 400 MB.

These times are from a noisy machine. To get your own, run
`stet build bench/service.stet -o tmp/service && tmp/service`. It's a busy service of 120 dishes and
300 modifiers, with 300 to 3,000 items open. An item's time covers opening, editing and closing it,
and its share of a screen that reads every total after each 50 items.

| Argument | Load | An item |
|-|-|-:|
| | The service, with two modifiers an item on average | 135 ns |
| `clashing` | Each dish's favorite modifiers clash | 160 ns |
| `sparse` | The modifiers' numbers are far apart | 160 ns |
| `cramped` | One transition, and no spares | 165 ns |
| `long` | Eight more modifiers on every item | 870 ns |
| `tiny` | A new table for every ten items | 470 ns |

bench/main.stet times single calls, beside a plain Map.

| Load | Edits remembered | A call | With a plain Map | `totals()` |
|-|-:|-:|-:|-:|
| 300 open, 20 dishes, 8 modifiers | 95% | 18 ns | 60 ns | 3 µs |
| 300 open, 80 dishes, 40 modifiers | 11% | 30 ns | 80 ns | 3 µs |
| 300 open, nearly all one-offs | 1% | 30 ns | 85 ns | 5 µs |
| A million open, nearly all one-offs | 1% | 100 ns | 180 ns | 20 ms |

## What's proved, and what's tested
These are proved for any menu, options and series of calls. The claims are on
`Table`'s methods, and in laws.stet, proved.stet and src/menu.stet.
- **One number.** Two variations in a table have the same number exactly when they have the same
  dish and modifiers. So choices that don't clash give the same variation in any order of entry, and
  `find` returns it exactly when the table has it.
- **Edits.** `choose` adds its modifier, and drops just those that were declared in a group with it.
  `open` makes its choices that way, in turn, and `remove` drops just the one. That's so for short
  and long items, and whether or not the edit was remembered. No variation has two that clash.
- **Other items.** A call leaves every other item open or closed as it was, with the same variation,
  dish and modifiers.
- **Counts.** Each waiting count equals the open items that have that variation. `totals()` has one
  line for each variation that has any, and no other lines. `stats().open_items` counts them all.
- **Reclaiming.** An open item's variation is never reclaimed. A number keeps its meaning until it's
  reclaimed, and then finds nothing ever again. No more spares are kept than the option allows.
- **Transitions.** One is only followed between the very two variations, by their numbers, that it
  was remembered for, and only while the table has both. The table of transitions stays within its
  option. Past 1,024, it has at most 64 for each place that has been made for a variation.
- **Items' numbers.** None is given twice, and a closed item is never open again. `choose`, `remove`
  and `close` fail exactly when `is_open` says no, and then change nothing.

The proofs are about calls that return. They don't show that a call ends, or that it doesn't panic.
Indexes and sums that aren't proved to be in range are checked at run time, and the proof that a
search misses nothing assumes that comparing two variations returns. One sum that would take a billion
orders to reach, a transition's two generations, is proved not to overflow.

Only tested:
- Calls end, and don't panic short of the limits above. The tests run a plain model of the spec
  beside tables so small that reclaiming and overwriting happen all the time (tests/model.tests),
  and try slots on their last generation, hash collisions, a million open items (test/scale.stet)
  and the benchmark's service (test/service.stet).
- Places for items and variations are reused, so that memory follows the busiest moment.
- Different variations seldom share a hash, which keeps a search fast.
- Spares are kept while there's room, and the one unused for longest goes first.
- Edits do get remembered. A table that forgot them all would satisfy the proofs.
- `stats().variations` and `stats().misses`.

The times and sizes in this file were measured by hand. Your program's first `stet prove` checks
some of this package's proofs again, which took about 40 seconds here.
