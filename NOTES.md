# Notes

## Rules that must always hold
1. The same dish with the same final modifications has one number, however it was entered, and
   different ones never share a number.
2. Choosing a modifier replaces those that the menu declares incompatible with it, and no others. No
   cook is asked for two that clash, even after a swap.
3. Every open item is counted once and listed once, under its own variation, and no other item is.
4. A remembered transition never leads to a reclaimed variation, and remembering never changes what
   an edit does.
5. A variation that someone is waiting for is never reclaimed. An old number never comes to mean
   another variation or another item, even if it goes out as JSON and comes back through a browser,
   which leaves it the same number. That's within one table, and a copy is another table.
6. Memory depends on the busiest moment, and not on how long the kitchen has been open. The one
   exception serves rule 5: a slot is retired after a billion or more uses, at under 100 bytes.
7. No guest is passed over. A variation's items are listed and served in the order that they were
   opened, and the screen's lines stand in the order of their oldest items, whatever was edited,
   swapped or closed, and however many items the table has seen.
8. Serving closes exactly the items that it gives back, or none at all.
9. A swap gives back exactly the items that it changed, each once, oldest first, and says that one has
   the stand-in exactly when it does. It never changes an item's dish, its turn, or any modifier but
   its two.
10. Opening, editing or closing an item, and listing or serving a few, don't take time in proportion
    to a line's length or to the whole table. That holds on average over many calls, and not for orders
    that are picked to collide. The screen may look at every line, but not at every item.
    A swap may look at every line, but only at the items of those that have the modifier that ran out.
11. A program can be released whichever of the package's calls it makes.

## Other rules
- Any modifier can go on any dish, and a clash holds on every dish and in both directions. A modifier
  that should clash on one dish alone needs a number of its own for that dish.
- Only what the menu declares clashes. Bacon and cheese can each clash with vegan, and still go together.
- A modifier is either on an item or not, so double cheese is a modifier of its own. Choosing one that
  an item has, or removing one that it lacks, succeeds and changes nothing.
- Removing a modifier doesn't bring back those that it replaced.
- A swap moves each item straight to its new variation, oldest first, and the lines that it empties
  become spares in that order. It isn't remembered as a transition, or counted in `stats().misses`.
- A number's JSON string is read even if it has leading zeros, but not with a sign or spaces.
