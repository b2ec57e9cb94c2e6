# Notes

## Open questions about the spec
- **Is incompatibility per dish?** The spec only says that the menu declares it. Here it holds on
  every dish, and in both directions. A modifier that should clash on one dish alone needs a number
  of its own for that dish.
- **Does an item wait while it's still being entered?** Here it counts from `open` until `close`. A
  till that shouldn't show half-entered items collects the choices, and passes them all to `open`.
- **Can the menu change during service?** Here a table keeps the menu that it was made with, since
  a new rule could make an open item's modifiers clash, and nothing says which should then go.
- **Can a till keep an item's number across a restart?** Here it mustn't. A new table gives out the
  same numbers again, so closing an old one can close another guest's item, with no error. To refuse
  it, each table would need an identity from its caller, and numbers would have to carry that.
- **How large can an incompatible group be?** Here each modifier lists its rivals, which suits groups
  of up to some hundreds. One of 10,000 takes 400 MB. Listing each modifier's groups instead would
  make that small, but would change how every clash is looked up.

## Rules that must always hold
1. The same dish with the same final modifications has one number, however it was entered, and
   different ones never share a number.
2. Choosing a modifier replaces those that the menu declares incompatible with it, and no others. So
   no cook is asked for two that clash.
3. Each waiting count equals the open items of that variation. No item is lost or counted twice.
4. A remembered transition never leads to a reclaimed variation, and remembering never changes what
   an edit does.
5. A variation that someone is waiting for is never reclaimed, and an old number never comes to mean
   another variation or another item.
6. Memory depends on the busiest moment, and not on how long the kitchen has been open. The one
   exception serves rule 5: a place is given up after a billion or more uses, at under 100 bytes.

## Other rules
- Incompatibility isn't transitive. Bacon and cheese can each clash with vegan, and still go together.
- Removing a modifier doesn't bring back those that it replaced.
- Choosing a modifier that an item has, or removing one that it lacks, succeeds and changes nothing.
- A modifier is either on an item or not. Double cheese is a modifier of its own.
- Any modifier can go on any dish, and one that the menu doesn't mention clashes with nothing.
