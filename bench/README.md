# Times and sizes
These were measured by hand, on a noisy machine. To get your own times, build a benchmark and run it,
as in `stet build bench/service.stet -o tmp/service && tmp/service`.

## A busy service
bench/service.stet has 120 dishes and 300 modifiers, with 300 to 3,000 items open. An item's time
covers opening, editing and closing it, and its share of a screen that reads every total after each 50
items.

| Argument | Load | An item |
|-|-|-:|
| | The service, with two modifiers an item on average | 250 ns |
| `clashing` | Each dish's favorite modifiers clash | 270 ns |
| `sparse` | The modifiers' numbers are far apart | 260 ns |
| `cramped` | One transition, and no spares | 275 ns |
| `long` | Eight more modifiers on every item | 1,570 ns |
| `tiny` | A new table for every ten items | 585 ns |

## Single calls
bench/main.stet times single calls, beside a plain Map.

| Load | Edits remembered | A call | With a plain Map | `totals()` |
|-|-:|-:|-:|-:|
| 300 open, 20 dishes, 8 modifiers | 95% | 30 ns | 70 ns | 3 µs |
| 300 open, 80 dishes, 40 modifiers | 11% | 45 ns | 90 ns | 4 µs |
| 300 open, nearly all one-offs | 1% | 40 ns | 95 ns | 4 µs |
| A million open, nearly all one-offs | 1% | 120 ns | 185 ns | 20 ms |

## The queue and swaps
bench/queue.stet times the queue. `screen()` takes 12 µs for 300 lines, and 150 ms for a million.

| A line of 400,000 items | An edit into it | Listing 3 | Serving 1 |
|-|-:|-:|-:|
| They joined it in turn | 45 ns | 40 ns | 60 ns |
| They joined it in a shuffled order | 600 ns | 300 ns | 230 ns |

With 200,000 items to change in one line, `swap` takes 100 ns for each, or 300 ns if they have 100 other
modifiers. With 500,000 that each have their own line, it takes 550 ns for each.

## The slow cases
- One opening took 20 ms on the way to a million lines. After they were all closed, an occasional item
  of 20 modifiers still took 2 ms.
- Opening 65,536 orders that were picked to share a hash took 5.7 s, against 0.07 s on different dishes.
- Calling `screen(1)` and serving that line until none is left took 6 s for 30,000 lines.

## Memory
- A service with rushes of 3,000 items ran in under 1 MB. So did three million one-off orders in a row,
  and 1,000 rushes of 10,000 items, each on a new line.
- A million different items open at once took about 120 MB.
- The queue takes 16 bytes for each item and 8 for each variation.
- One item that was built up to 20,000 modifiers took 220 MB.
- An incompatible group of 1,000 modifiers takes 4 MB, and one of 10,000 takes 400 MB.
