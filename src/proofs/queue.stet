part of queue

// No turn is given twice, and whoever is waiting has had one.
spec fn turns_differ(nodes: [Node], last_turn: Turn) -> Bool {
  opaque
  0 < nodes.size <= 1 << 32 and nodes[nobody].turn == 0 and every a, node in nodes {
    0 <= node.turn <= last_turn
      and (node.line == no_slot or node.turn > 0)
      and every b, other in nodes { a == b or node.turn == 0 or node.turn != other.turn }
  }
}

// Each line's list goes through all its items but the latecomers, in turn.
spec fn lists_are_in_order(nodes: [Node], lines: [Ends]) -> Bool {
  opaque
  (every line, ends in lines {
    (ends.first == nobody or is_linked(nodes, ends.first, line))
      and (ends.last == nobody or is_linked(nodes, ends.last, line))
  })
    and (every guest, node in nodes {
      if is_linked(nodes, guest, node.line) {
        node.line < lines.size
          and (node.ahead == nobody) == (lines[node.line].first == guest)
          and (node.behind == nobody) == (lines[node.line].last == guest)
          and lines[node.line].first != nobody
          and lines[node.line].last != nobody
          and (node.ahead == nobody or is_before(nodes, node.ahead, guest))
          and (node.behind == nobody or is_before(nodes, guest, node.behind))
      }
    })
    and every a, earlier in nodes {
      every b, later in nodes {
        if is_before(nodes, a, b) {
          nobody < earlier.behind < nodes.size
            and nodes[earlier.behind].turn <= later.turn
            and nobody < later.ahead < nodes.size
            and nodes[later.ahead].turn >= earlier.turn
        }
      }
    }
}

// The map has each latecomer under its line and turn, and nothing else.
spec fn has_the_latecomers(entries: [sorted.Entry<(Int, Turn), Guest>], nodes: [Node]) -> Bool {
  opaque
  (every entry in entries {
    is_in(nodes, entry.value, entry.key.0)
      and is_late(nodes, entry.value)
      and nodes[entry.value].turn == entry.key.1
  })
    and every guest, node in nodes {
      if node.line != no_slot and is_late(nodes, guest) {
        sorted.has_entry(entries, sorted.Entry {
          key: (Int(node.line), node.turn),
          value: node.ahead,
        })
      }
    }
}

spec fn is_in(nodes: [Node], guest: Int, line: Int) -> Bool {
  nobody < guest < nodes.size and line != no_slot and nodes[guest].line == line
}

spec fn is_late(nodes: [Node], guest: Int) -> Bool {
  0 <= guest < nodes.size and nodes[guest].ahead == guest
}

spec fn is_linked(nodes: [Node], guest: Int, line: Int) -> Bool {
  is_in(nodes, guest, line) and not is_late(nodes, guest)
}

// Whether two are linked in the same line, and the first is the older.
spec fn is_before(nodes: [Node], a: Int, b: Int) -> Bool {
  0 <= a < nodes.size
    and is_linked(nodes, a, nodes[a].line)
    and is_linked(nodes, b, nodes[a].line)
    and nodes[a].turn < nodes[b].turn
}

spec fn can_join(nodes: [Node], guest: Guest) -> Bool {
  guest < nodes.size and nodes[guest].line == no_slot and nodes[guest].turn > 0
}

spec fn only_line_changed(before: [Node], after: [Node], guest: Guest, line: Slot) -> Bool {
  after.size == before.size and every n, was in before {
    after[n].turn == was.turn and after[n].line == if n == guest { line } else { was.line }
  }
}

// Whether this is the first after a turn among a line's latecomers, or else among its linked items.
// It's nobody just when there's none.
spec fn is_next(nodes: [Node], guest: Guest, line: Slot, turn: Turn, late: Bool) -> Bool {
  (guest == nobody
      or (is_in(nodes, guest, line) and is_late(nodes, guest) == late and nodes[guest].turn > turn))
    and every other, node in nodes {
      if is_in(nodes, other, line) and is_late(nodes, other) == late and node.turn > turn {
        guest != nobody and nodes[guest].turn <= node.turn
      }
    }
}

// Whether these are just a line's items up to a turn, in order.
spec fn Queue.has_listed(self, line: Slot, items: [Slot], turn: Turn) -> Bool {
  (every item in items { @line_of(item) == line and @turn_of(item) <= turn })
    and @are_in_turn(items)
    and every item: Slot {
      if @line_of(item) == line and @turn_of(item) <= turn { items.has(item) }
    }
}
