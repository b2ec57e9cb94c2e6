# Reviews

## 2027-01-09, at 7d8c9e1: no bug found
All of this ran in built programs that add the package as README.md says. None of them is committed.
- README.md's example and the demo give the right output, and the example passes `stet prove`.
- 5.7 million random calls on 1,000 tables agreed with a new model in Python, down to which spares
  are kept. They covered every call, items on both sides of six modifiers, up to 70 overlapping
  groups, empty groups and repeated members, dishes and modifiers at 0, 2^31 and 2^32 - 1, closed and
  made-up numbers, and the least and greatest options, limits and counts.
- 2.3 billion orders, with swaps and serving among them, wore out places for items and for
  variations. A guest who waited throughout stayed first, the first order's numbers never came back,
  and the program stayed under 2 MB.
- Time and memory held up with 400,000 items that join a line in turn, backward or shuffled, and four
  million backward; 40,000 rushes that each leave two items behind; ten million one-off long items;
  10,000 swaps in a row; a million variations under seven numberings of the menu; an item of 20,000
  modifiers; and 500 modifiers declared incompatible pair by pair.
- Not tried: the limits near four billion.

### For the owner to decide
README.md or NOTES.md names each of these gaps, but for the last. The worst is first.
1. **A swap can leave a guest with neither modifier, and its answer doesn't say so.** Declare Swiss
   incompatible with bacon, and open a burger with cheddar and bacon (A) and one with cheddar (B).
   Swapping cheddar for Swiss gives A, B. B has Swiss, but A has only bacon. The ticket says that each
   gets the stand-in, so a waiter who goes by the list tells A's guest something false. Should the
   answer mark such items, or should they be left alone? This is NOTES.md's open question.
2. **A number from before a restart serves someone else.** Note a burger's variation in one table, and
   open a steak in a new table. Serving 1 of the noted number there closes the steak, with no error.
   You've settled that this is the caller's job.
3. **A half-entered item can be served.** Open a burger whose choices are still to come (A), and then
   a plain one (B). Serving one plain burger closes A, whose guest can then choose nothing more. You've
   settled that an item waits from when it's opened.
4. **`screen(1)` costs as much as the whole screen.** Reading the first line and serving it, until none
   is left, takes 0.06 s for 3,000 lines, and 6 s for 30,000.
5. **Huge groups and items take much memory.** A group of 10,000 took 400 MB, and one item built up to
   20,000 modifiers took 220 MB. A group of 1,000 took 4 MB, and an item of 2,000 took 15 MB.
6. **NOTES.md's rule 10 holds on average, and not for every call.** While a table fills, its slowest
   `open` grows with it: under 0.05 ms on the way to 3,000 lines, and 10 to 16 ms to a million.
