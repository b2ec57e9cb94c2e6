// Runs the benchmark's shift through the built package and through a plain version of it, which
// keeps a sorted list for each open item. Their screens have to agree.

import variations { Dish, Item, Modifier, Options, Table }
import /bench/shift { Order, Shift }

type Line = (Dish, List<Modifier>)

fn choose(edit line: Line, modifier: Modifier, shift: Shift) {
  line.1.retain(held => {
    held != modifier and not shift.groups.any(group => group.has(modifier) and group.has(held))
  })

  line.1.push(modifier)
  line.1.sort()
}

fn enter(edit kitchen: Table, shift: Shift, order: Order) -> (Item, Line) {
  (start, end) = (Int(order.start), Int(order.start) + order.size)
  item = kitchen.open(order.dish, shift.modifiers[start..if order.is_whole { end } else { start }])
  var line: Line = (order.dish, [])
  for at in start..end {
    modifier = shift.modifiers[at]
    if shift.is_removal[at] {
      line.1.retain(held => held != modifier)
      kitchen.remove(item, modifier)
    } else {
      choose(edit line, modifier, shift)
      if not order.is_whole { kitchen.choose(item, modifier) }
    }
  }

  if kitchen.find(line.0, line.1) != kitchen.variation_of(item) { panic("the numbers differ") }
  (item, line)
}

fn compare(shift: Shift, options: Options) {
  var kitchen = Table.new(shift.menu(), options), open = List<(Item, Line)>()
  for n, order in shift.orders {
    open.push(enter(edit kitchen, shift, order))
    for _ in 0..order.served { kitchen.close(open.remove(order.skipped).0) }
    if n % 50 != 0 { continue }

    var waiting = Map<Line, Int>()
    for (_, line) in open { waiting.increment(line) }
    totals = kitchen.totals()
    lines = Map.of(totals, total => ((total.dish, total.modifiers.list()), Int(total.waiting)))
    if lines != waiting or lines.size != totals.size { panic("the totals differ") }
    if kitchen.stats().variations > lines.size + options.spare_variations {
      panic("too many spares are kept")
    }
  }
}

fn main() {
  for shift in [
    Shift(50_000),
    Shift(20_000, extra: 4),
    Shift(20_000, spacing: 1 << 23, clashing: true),
  ] {
    compare(shift, Options {})
    compare(shift, Options { transitions: 1, spare_variations: 0 })
  }
}
