# Notes

## Open questions about the spec
None.

## Rules that must always hold
1. The same dish with the same final modifications has one number, however it was entered, and
   different ones never share a number.
2. Choosing a modifier replaces those that the menu declares incompatible with it, and no others. No
   cook is asked for two that clash, even after a swap.
3. Each waiting count equals the open items of that variation. No item is lost or counted twice.
4. A remembered transition never leads to a reclaimed variation, and remembering never changes what
   an edit does.
5. A variation that someone is waiting for is never reclaimed, and an old number never comes to mean
   another variation or another item. That's within one table. A copy is another table, which shares
   just the numbers given before it was made.
6. Memory depends on the busiest moment, and not on how long the kitchen has been open. The one
   exception serves rule 5: a place is given up after a billion or more uses, at under 100 bytes.
7. No guest is passed over. A variation's items are listed and served in the order that they were
   opened, and the screen's lines stand in the order of their oldest items, whatever was edited,
   swapped or closed, and however many items the table has seen.
8. Every open item is listed once, under its own variation, and a variation lists as many as it counts.
9. Serving closes exactly the items that it gives back, or none at all.
10. Opening, editing or closing an item, and listing or serving a few, don't take time in proportion
    to a line's length or to the whole table. That holds on average over many calls, and not for orders
    that are picked to collide. The screen may look at every line, but not at every item.
    A swap may look at every line, but only at the items of those that have the modifier that ran out.
11. A swap gives back exactly the items that it changed, each once, oldest first.
12. A swap never changes an item's dish, its turn, or any modifier but its two.
13. A program can be released whichever of the package's calls it makes.
14. A swap says that an item has the stand-in exactly when it does.
15. A number that goes out and comes back as JSON is the same number, even through a browser.

## Other rules
- A clash holds on every dish, and in both directions. A modifier that should clash on one dish alone
  needs a number of its own for that dish.
- An item waits from when it's opened, even while it's still being entered. A till that shouldn't
  show half-entered items collects the choices, and passes them all to `open`.
- A table keeps the menu that it was made with.
- Incompatible groups need only suit some hundreds of modifiers.
- A number only means something to the table that gave it. Refusing one from before a restart, or from
  a copy that has gone its own way, is the caller's job, and README.md has to warn of both.
- Incompatibility isn't transitive. Bacon and cheese can each clash with vegan, and still go together.
- Removing a modifier doesn't bring back those that it replaced.
- Choosing a modifier that an item has, or removing one that it lacks, succeeds and changes nothing.
- A modifier is either on an item or not. Double cheese is a modifier of its own.
- Any modifier can go on any dish, and one that the menu doesn't mention clashes with nothing.
- A swap moves each item straight to its new variation, oldest first. The lines that it empties become
  spares in that order, and it makes no variation that no item ends up with.
- A swap isn't remembered as a transition, and doesn't count in `stats().misses`.
- A number's JSON string is read even if it has leading zeros, but not with a sign or spaces.
