# Where the tests are
Tests are filed by the rule that they check. A new one goes in its rule's row, in the first file
unless it needs the built package's speed or size.

| Rule | Examples, run by `stet test` | Large runs, added by `--scripts` |
|-|-|-|
| One number for each variation and item, and copies of a table | tests/numbers.tests | test/scale.stet |
| Choosing, removing, and modifiers that clash | tests/edits.tests | test/scale.stet |
| Remembered edits | tests/remembering.tests | |
| Spares and reclaiming | tests/reclaiming.tests | test/scale.stet |
| Turns, lists, the screen and serving | tests/queue.tests | test/queue.stet |
| Swaps | tests/swap.tests | test/swap.stet |
| Numbers as JSON | tests/json.tests | test/json.stet |
| Memory, which takes a look at private fields | variations.tests | |
| All the rules at once, beside a plain model | tests/model.tests | test/service.stet |
| README.md's examples and the demo | demo/main.tests | test/readme.sh |
| A program that adds the package can be released | | test/release.sh |

slow/releases.sh releases many more programs. It's too slow for the gate, so run it by hand.

A test of one module goes beside it, as src/queue.tests does. A .fakes file there lets other modules'
tests see its private fields.

The tests order from the dishes and modifiers in test/helpers/diner.stet. tests/helpers.tests reads a
table in forms that a test can write out, and test/helpers/ also has the scripts' checks. The model
shares no code with the package, and has to stay that way. A new call gets a method on its `Trial`,
and a case in `Step`.
