# How the code fits together

## The table
`Table` is one module, in these files. A caller only needs the first three.

| File | What it has |
|-|-|
| variations.stet | The public types and calls, each with its promises as claims. |
| terms.stet | The spec functions that those claims are written in. |
| laws.stet | What's true of every table. proved.stet has the rules about several calls. |
| src/table/interning.stet | How an item's choices, or an edit, become a variation's slot. |
| src/table/editing.stet | How an edit or a swap moves an item to that slot. |
| src/table/reading.stet | How slots become the numbers and totals that callers see. |
| proofs/variations.stet | How the table's fields agree, and the lemmas that its proofs use. |

Its fields come from the other modules in src/. An indented one belongs to the one above it.

```text
menu          Which modifiers clash, and a filter that rules out most clashes in one load.
slots         The open items. Each holds its variation's slot.
queue         Each variation's items, oldest first.
transitions   Where an edit of a variation led last time.
interner      The variations. It gives each recipe one slot, in an array of records.
  record      All that's kept for one variation. The next three each own a field of it.
  index       Finds a slot by its recipe's hash.
  counts      How many are waiting, and which spare is reclaimed next.
  shelves     Lists the variations that have open items, for `totals`.
```
order, recipe and row are the forms in the next section, digits is a number's JSON, and branchless has
one small helper. src/proofs/ has the longer modules' lemmas.

To follow one call, take `choose`. It looks up the item's variation in `slots`, and asks `transitions`
where the edit leads. If that isn't remembered, it makes the edit on a copy of the recipe, and gets the
result's slot from `interner`. It then moves the item in `slots` and `queue`, releases the old variation
and holds the new one, and reclaims a spare if there's one too many.

## A dish with its modifiers
It has four forms. In prose, a *recipe* is any of the three that are compiled.

| Form | Module | What it's for | Modifiers |
|-|-|-|-|
| `Order` | order | Claims say what the other three mean in terms of this one. It's never compiled. | Any number |
| `Recipe` | recipe | The plain way to work on one, in a sorted list. `find`, swaps and long items use it. | Any number |
| `Short` | row | The fast way to work on one, in a vector. `open` and edits try it first. | Up to six |
| `Row` | row | How a record stores one. A longer one's modifiers are in the interner's overflow array. | Up to six |

## Other words
| Word | What it means |
|-|-|
| Slot | An index into the items, or into the variations' records. Slots are reused. `item_slot` and `variation_slot` find a number's. |
| Generation | It goes up when a slot is filled and when it's emptied, so it's odd while the slot is in use. |
| Number | A slot and its generation, which callers get as an `Item` or a `Variation`. It's never reused. |
| Hold, release | To count one more open item of a variation, or one fewer. |
| Spare | A variation that no item has, and that still has its number. |
| Kept | A variation is kept while it has its number, whether it's waiting or spare. |
| Reclaimed | Its number is used up, and its slot is free for another. |
| Filed | The index can find a slot's recipe. That lasts after it's reclaimed, until the slot is needed. |
| Retired | A slot has run out of generations, and is never used again. |
| Turn | When an item was opened. `turn_of` is always a spec function, and code calls `read_turn`. |
| Guest, node | In the queue, a guest is an item's slot plus 1, and its node has its turn and its neighbors. |
| Latecomer | An item that joined a line ahead of younger ones, and so waits in the queue's sorted map. |
| Lane | One of a vector's eight numbers, in a row or in one of the index's buckets. |
| Address | The bucket and lane where the index has a slot. |
| Bin | Where a hash leads, in the transitions or the menu's filter. Keys that collide share one. |
| Position | Where a variation is on its shelf. |
| Link | What a transition stands for in claims, with the whole numbers of both its ends. |

## Two things to keep
- A spec function stays apart from the code that it checks, even where it looks like a copy. If they
  were merged, one slip would change both.
- A program that adds the package proves it again, without proofs/found/. So a proof that only just
  passes here can fail there. Run `sh slow/releases.sh` after you change one.
