# variations
This Stet package gives each dish and set of modifications one number, so that a kitchen screen can
show "7 x Burger, no onion, extra cheese" however each burger was entered. It keeps the queue too, so
that the guests who have waited longest are served first.

An *item* is one thing that was ordered, such as a single burger. A *variation* is a dish with a set
of modifiers, and the open items that have it stand in its *line*. Dishes and modifiers are your own
32-bit numbers, and their names stay with you.

## Taking and serving orders
Make a program with `stet new . tool empty` in an empty folder, and add the package with
`stet add DIR kitchen/variations`, where DIR is this folder. Put this in src/main.stet, and run it with
`stet run src/main.stet`.

```stet
import kitchen/variations { Dish, Menu, Modifier, Table }

fn main() {
  burger = Dish(1)
  (no_onion, extra_onion, extra_cheese) = (Modifier(1), Modifier(2), Modifier(3))

  var menu = Menu.new()
  menu.declare_incompatible([no_onion, extra_onion])
  var orders = Table.new(menu)

  first = orders.open(burger, [no_onion, extra_cheese])
  second = orders.open(burger, [extra_cheese, extra_onion])
  orders.choose(second, no_onion)  // This replaces the extra onion.

  for line in orders.screen() {
    total = line.total
    Console.print("{total.waiting} x dish {total.dish} with {total.modifiers}")
  }

  // The cook has finished one, and it goes to whoever has waited longest.
  if orders.variation_of(second) is some(variation) {
    served = orders.serve(variation, 1)
    Console.print("{served == [first]}")
  }

  orders.close(second)  // It was canceled.
}
```
It prints this.
```text
2 x dish 1 with [1, 3]
true
```
demo/main.stet is a grill screen with names on it. To see it, run
`stet build demo/main.stet -o tmp/demo && tmp/demo` in this folder.

## The calls
variations.stet has each call in full, with what it promises.

| Call | What it does |
|-|-|
| `Menu.declare_incompatible(group)` | Says that an item can have at most one of these modifiers. |
| `Table.new(menu, options)` | Makes an empty table. The options can be left out. |
| `open(dish, choices)` | Opens an item and returns its number. Of two choices that clash, the later stays. |
| `choose(item, modifier)` | Adds a modifier in place of any that clash with it, and returns the item's variation. |
| `remove(item, modifier)` | Takes a modifier off, and returns the item's variation. |
| `swap(gone, stand_in)` | Replaces a modifier that has run out, on every open item that has it. Returns a `Swapped` for each, oldest first, with its `item` and whether it now `has_stand_in`. |
| `close(item)` | Closes an item that was served or canceled, wherever it stands in its line. |
| `serve(variation, count)` | Closes that many of its oldest items, and returns them, oldest first. |
| `items_of(variation, limit)` | Returns its open items, oldest first. The limit can be left out. |
| `screen(limit)` | Returns a `Line` for each variation that has open items, with its `total` and its `oldest` item. The line with the oldest item is first. The limit can be left out. |
| `is_open(item)`, `variation_of(item)` | Say whether an item is open, and which variation it has. |
| `find(dish, choices)` | Returns the variation for those choices, if the table has it. |
| `total(variation)` | Returns its dish, modifiers and waiting count, or none if it has been reclaimed. |
| `totals()` | Returns the total of every variation that has open items, in no particular order. |
| `stats()` | Counts open items, variations, and edits that weren't remembered. |

`choose`, `remove` and `close` fail with `NotOpen` if the item isn't open. If too few are waiting,
`serve` closes none, and fails with `TooFew`, whose `waiting` says how many there are. A variation
that's reclaimed or unknown has none. Serving zero always succeeds, and a limit of zero gives nothing.

## What a caller has to know
A table keeps the menu that it was made with, so declare every clash first.

An item waits from when it's opened, even while it's still being entered. A till that shouldn't show
half-entered items collects the choices, and passes them all to `open`.

An item is older than another if it was opened earlier, and an edit never changes that. A guest who
changes their mind keeps their turn in the new line. An item's number says nothing about its age.

### A screen's lines borrow from the table
A line's modifiers are read straight from the table, and so are those that `total` and `totals` give.
So you can't change the table while you hold a line, and serving inside `for line in orders.screen()`
doesn't compile. Take the numbers that you need out of the lines first, and loop over those.
```stet
import kitchen/variations { Dish, Menu, Table }

fn main() {
  (burger, steak) = (Dish(1), Dish(2))
  var orders = Table.new(Menu.new())
  for dish in [steak, burger, burger] { _ = orders.open(dish) }

  batches = orders.screen().map(line => (line.total.variation, line.total.dish, line.total.waiting))
  for (variation, dish, waiting) in batches {
    served = orders.serve(variation, waiting)
    Console.print("Served {served.size} of dish {dish}")
  }
}
```
It prints this.
```text
Served 1 of dish 2
Served 2 of dish 1
```
To keep a line's modifiers, or to pass them back to `open`, write `copy line.total.modifiers`.

### A swapped item may not get the stand-in
When the cheddar runs out, `orders.swap(cheddar, swiss)` changes every waiting item that has it, on
any dish, and returns them so that waiters can tell those guests. Each keeps its number, its turn, its
dish and its other modifiers. One that has both just loses the cheddar. If no item has cheddar, or the
two are the same, the list is empty and nothing changes. It happens once, so later orders and edits
can still have cheddar.

If one of an item's other modifiers is incompatible with Swiss, it keeps that modifier, loses the
cheddar, and goes without Swiss. It's still in the list, with `has_stand_in` false. Every other listed
item has it true, even one that had Swiss already.
```stet
import kitchen/variations { Dish, Menu, Modifier, Table }

fn main() {
  burger = Dish(1)
  (cheddar, swiss, bacon) = (Modifier(1), Modifier(2), Modifier(3))

  var menu = Menu.new()
  menu.declare_incompatible([swiss, bacon])
  var orders = Table.new(menu)
  _ = orders.open(burger, [cheddar])
  _ = orders.open(burger, [cheddar, bacon])

  for swapped in orders.swap(cheddar, swiss) {
    cheese = if swapped.has_stand_in { "Swiss" } else { "no cheese" }
    Console.print("Item {swapped.item} is getting {cheese}")
  }
}
```
It prints this.
```text
Item 4294967296 is getting Swiss
Item 4294967297 is getting no cheese
```

### A number belongs to one table
A number only means something to the table that gave it, and nothing is saved across a restart. A new
table gives out the same numbers again, so have tills and screens drop theirs when the server restarts,
or they may close or serve someone else's item.

A copy of a table is another table, which shares just the numbers given before it was made. After that,
each may give the same number to a different item or variation. So if you go back to a copy, as an undo
would, have tills and screens drop every number that was given since it was made.

### Numbers are strings in JSON
Items and variations are numbered with all 64 bits, which a browser would round. So wherever one stands
in JSON, it's written as a string of digits, such as `"4294967296"`, and a bare number is refused. Keep
it a string in JavaScript. Printed as plain text it has no quotes. Dishes and modifiers are bare
numbers everywhere.

### Unused variations are reclaimed
A variation keeps its number while any item has it. After that it's a spare, and may be reclaimed.
If it's then ordered again it gets a new number, and the old one finds nothing.

| Option | Default | What it sets |
|-|-|-|
| `spare_variations` | 1,024 | How many variations are kept that no item has. The one unused for longest goes first. |
| `transitions` | 16,384 | The most that the table of remembered edits grows to, at 16 bytes each. It has to be at least 1. Past 1,024, the table also stops at about 64 for each variation kept at the busiest moment. |

Raise both if `stats().misses` is a large share of your edits.

## Limits
The table is meant for a small kitchen server. bench/README.md has the times and sizes that were
measured.

- Memory follows the busiest moment, and is then reused. The one exception is that each item and
  variation is kept in a slot, and so that no number repeats, a slot is retired after a billion or
  more uses. That costs under 100 bytes each time.
- A table counts in 32 bits, so it panics at nearly four billion items, variations or stored
  modifiers.
- Opening, editing or closing an item, and listing or serving a few, don't take time in proportion to
  a line's length or to the whole table. **That holds on average over many calls, and not for orders
  that are picked to collide.** One call can pay for growing or tidying the whole table, even after a
  rush is over, and orders that share a hash are searched one by one.
- An item that an edit or a swap puts ahead of younger ones is kept in a sorted map, at about 50 bytes
  more. Moving, listing or closing it takes a search of that map, and reading a line takes one too.
- `totals()` takes time in proportion to the lines that it returns, and their order changes as items
  come and go.
- `screen` sorts all the lines, whatever its limit, and looks at only the front of each. So
  `screen(1)` costs as much as the whole screen.
- `swap` reads every line's modifiers, and then sorts and moves only the items that it changes.
- An item with more than six modifiers is slower to edit. Each spare keeps all its modifiers, so lower
  `spare_variations` if items have thousands.
- Incompatible groups are meant for up to some hundreds of modifiers, since a menu's memory grows with
  the square of each group's size.
- Your program's first `stet prove` or release checks some of this package's proofs again, which takes
  about 30 seconds.

## What's proved
These are proved for any menu, options and series of calls on one table. They don't protect you from
a number that another table gave, even a copy of this one, or from one given before a restart. The
claims are in variations.stet, laws.stet, proved.stet and src/menu.stet, and terms.stet defines the
words that they use.
- **One number.** Two variations in a table have the same number exactly when they have the same
  dish and modifiers. So choices that don't clash give the same number in any order of entry, until
  that variation is reclaimed. `find` returns the number exactly when the table has it.
- **Edits.** `choose` adds its modifier, and drops just those that were declared incompatible with
  it. `open` makes its choices that way, in turn, and `remove` drops just the one. That's so whether
  or not the edit was remembered. No variation has two modifiers that clash.
- **Swaps.** `swap` takes the first modifier off every open item that has it, and adds the stand-in
  unless that clashes with one that's left. It changes no item's dish, turn or other modifiers. It
  returns exactly the items that it changed, each once, oldest first, and says that one has the
  stand-in exactly when it does. If no item has the first, or the two are the same, it changes nothing.
- **Other items.** A call leaves every item that it doesn't open, edit, swap or close as it was, open
  or closed, with the same variation, dish and modifiers.
- **Counts.** Each waiting count equals the open items that have that variation. `totals()` has one
  line for each variation that has any, and no other lines. `stats().open_items` counts them all.
- **Reclaiming.** An open item's variation is never reclaimed. A number keeps its meaning until it's
  reclaimed, and then finds nothing ever again. No more spares are kept than the option allows.
- **Remembered edits.** One never leads to a reclaimed variation, or to another that has taken its
  slot. No more are kept than the `transitions` option allows. Past 1,024, there are also at most 64
  for each variation that the table has made room for.
- **Items' numbers.** One table never gives one twice, and a closed item is never open again in it.
  `choose`, `remove` and `close` fail exactly when `is_open` says no, and then change nothing.
- **Age.** A new item is younger than every open one, and no call changes the open items' order.
- **Lists.** `items_of` gives a variation's oldest open items, oldest first, and passes none over. It
  gives as many as the variation counts, or as the limit if that's less. So with no limit, every open
  item is listed once, under its own variation.
- **Serving.** `serve` fails exactly when too few are waiting, and then says how many. Otherwise it
  returns as many as were asked for, the oldest first, and closes just those. If it fails, or serves
  zero, it changes nothing.
- **The screen.** Each line has its variation's total and oldest item, and the line with the older
  item comes first. A waiting variation is only left out if the limit is filled by older lines.
- **JSON.** Every item's and variation's number reads back the same from its own JSON, and from a JSON
  string of its digits.

The proofs say what a call has done once it returns. They don't show that it ends, or that it doesn't
panic, and they assume that comparing two variations always returns. An index or a sum that isn't
proved to be in range is checked at run time, and panics if it's out of range.

## What's only tested
- Calls end, and don't panic short of the limits above. The tests run a plain model of the spec
  beside tables so small that reclaiming and overwriting happen all the time. They also try slots that
  are about to be retired, hash collisions, a million open items, long lines and a busy service.
- A program that adds the package can be released. test/release.sh releases one that swaps, and
  slow/releases.sh tries this page's examples, each call alone, and all of them together.
- This page's examples print what it says.
- JSON has items' and variations' numbers in quotes wherever they stand, so that a browser can't round
  them, and refuses bare ones. That's tested against a model of a browser.
- Long lines stay fast on average, and a swap spends no time on the items of lines that it doesn't
  change.
- A swap makes no variation that no item ends up with.
- Serving leaves the same spares, and the same numbers to come, as closing those items in turn.
- Slots for items and variations are reused, so that memory follows the busiest moment.
- Different variations seldom share a hash unless they're picked to, which keeps a search fast.
- Spares are kept while there's room, and the one unused for longest goes first.
- Edits do get remembered. A table that forgot them all would satisfy the proofs.
- `stats().variations` and `stats().misses` count correctly.

## Changing the package
src/README.md says how the code is laid out and what its names mean, and tests/README.md says where
each rule is tested. NOTES.md has the rules that any change has to keep. A change is ready when
`stet prove --thorough` and `stet test --thorough --scripts` pass.
