# Reviews

## 2027-01-09, at 7d8c9e1: no bug found
All of this ran in built programs that add the package as README.md says. None of them is committed.
- README.md's example and the demo give the right output, and the example passes `stet prove`.
- 5.7 million random calls on 1,000 tables agreed with a new model in Python, down to which spares
  are kept. They covered every call, items on both sides of six modifiers, up to 70 overlapping
  groups, empty groups and repeated members, dishes and modifiers at 0, 2^31 and 2^32 - 1, closed and
  made-up numbers, and the least and greatest options, limits and counts.
- 2.3 billion orders, with swaps and serving among them, wore out places for items and for
  variations. A guest who waited throughout stayed first, the first order's numbers never came back,
  and the program stayed under 2 MB.
- Time and memory held up with 400,000 items that join a line in turn, backward or shuffled, and four
  million backward; 40,000 rushes that each leave two items behind; ten million one-off long items;
  10,000 swaps in a row; a million variations under seven numberings of the menu; an item of 20,000
  modifiers; and 500 modifiers declared incompatible pair by pair.
- Not tried: the limits near four billion.

### For the owner to decide
README.md or NOTES.md names each of these gaps, but for the last. The worst is first.
1. **A swap can leave a guest with neither modifier, and its answer doesn't say so.** Declare Swiss
   incompatible with bacon, and open a burger with cheddar and bacon (A) and one with cheddar (B).
   Swapping cheddar for Swiss gives A, B. B has Swiss, but A has only bacon. The ticket says that each
   gets the stand-in, so a waiter who goes by the list tells A's guest something false. Should the
   answer mark such items, or should they be left alone? This is NOTES.md's open question.
2. **A number from before a restart serves someone else.** Note a burger's variation in one table, and
   open a steak in a new table. Serving 1 of the noted number there closes the steak, with no error.
   You've settled that this is the caller's job.
3. **A half-entered item can be served.** Open a burger whose choices are still to come (A), and then
   a plain one (B). Serving one plain burger closes A, whose guest can then choose nothing more. You've
   settled that an item waits from when it's opened.
4. **`screen(1)` costs as much as the whole screen.** Reading the first line and serving it, until none
   is left, takes 0.06 s for 3,000 lines, and 6 s for 30,000.
5. **Huge groups and items take much memory.** A group of 10,000 took 400 MB, and one item built up to
   20,000 modifiers took 220 MB. A group of 1,000 took 4 MB, and an item of 2,000 took 15 MB.
6. **NOTES.md's rule 10 holds on average, and not for every call.** While a table fills, its slowest
   `open` grows with it: under 0.05 ms on the way to 3,000 lines, and 10 to 16 ms to a million.

## 2027-01-09, at 190a032: one bug
This review looked where the last one didn't, through programs that add the package. None is committed.

### Bug: a program that calls `swap` can't be released
Make a project by `stet new DIR tool`, delete its sample tests, add the package as README.md says, and
put this in src/main.stet. Then run `stet release`.
```stet
import kitchen/variations { Menu, Table }

fn main() {
  var orders = Table.new(Menu.new())
  _ = orders.open(1, [4])
  Console.print("{orders.swap(4, 5)}")
}
```
- **The right answer** is a release in out/. SPEC.md asks for a package that other programs import,
  and README.md offers them `swap` and calls it proved. The caller has no claim of its own here.
- **What it did:** it exits with 1 and builds nothing, so the kitchen can't ship the new call.
  ```
  deps/kitchen.variations/src/counts.stet:55: not proved: the proof obligation on variations.stet:238 isn't proved. The search reached its limit at variations.stet:238.
  release: FAILED: the claim at deps/kitchen.variations/src/counts.stet:55 isn't proved.
  ```
  The line that it quotes is 238 of proofs/variations.stet. The caller's `stet prove` fails there too.
- All four programs that called `swap` failed so. `--thorough` and `--fresh` don't help, and nor does
  running `stet prove deps` first, though that passes. README.md's example is released, even with every
  other call added, and fails once it has a `swap`. A plain `stet build` works, and swaps rightly.

### What held up
- 600,000 random calls agreed with a new model, and gave the same numbers in six builds: plain,
  `--dev`, `--min`, `--no-avx512`, JavaScript and Wasm. They included copying a table, going on with
  both copies, and changing the menu after the table was made.
- 32 tasks shared a table through a port, and ordered, edited, swapped, canceled and served at once.
  Each of their 64,000 items was closed exactly once.
- Passing a total's own modifiers back to `open` is refused by the compiler, and works with `copy`.
- Times were fine with one modifier that clashes with 20,000 others, a group of 300 declared 1,000
  times, and 300,000 lines whose ages lie in clusters up to 100 million orders apart.
- Raising both options cut one load's misses from 92% to 5%, as README.md advises.
- bench/service.stet gives the same checksums as before swaps were added, in about the same times.
- Not tried: the limits near four billion, and builds for other processors.

### For the owner to decide
These add to the last review's list. The worst is first.
1. **An item's number that goes through JavaScript as a number can close someone else's.** README.md
   says to send text, but `json.encode(item)` writes a bare number, and that works for a long time. Open
   a burger and a steak, and close the steak and then the burger, over and over. After 2,097,152 orders
   the steak is 9007203549708289, which JavaScript reads as 9007203549708288. Closing that closes the
   burger, with no error.
2. **Going back to a copy of a table gives numbers out again.** Copy a table, open a burger, put the
   copy back, as an undo would, and open a steak. Both items get the same number. README.md warns of
   this for a restart, and doesn't mention copies.
3. **Orders that are picked to share a hash are slow.** Among modifiers 1 to 300, {109} hashes like
   {1, 57, 77}, and at least 33 more such pairs share no modifier. Opening 65,536 orders made from 16 of
   them took 6.7 s, against 0.07 s on different dishes. It takes an attacker who can leave them open.
4. **Slow single calls outlast a rush.** After a million lines had been opened and closed, about one
   in 50,000 `open`s of a 20-modifier item took 2 to 4 ms, with nothing else waiting. So NOTES.md's rule 10
   holds only on average even when the table isn't growing.
