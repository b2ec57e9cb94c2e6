part of queue

// No turn is given twice, and whoever is waiting has had one.
spec fn turns_differ(places: [Place], last_turn: Turn) -> Bool {
  opaque
  0 < places.size <= 1 << 32 and places[nobody].turn == 0 and every a, place in places {
    0 <= place.turn <= last_turn
      and (place.line == no_slot or place.turn > 0)
      and every b, other in places { a == b or place.turn == 0 or place.turn != other.turn }
  }
}

// Each line's list goes through all its items but the latecomers, in turn.
spec fn lists_are_in_order(places: [Place], lines: [Ends]) -> Bool {
  opaque
  (every line, ends in lines {
    (ends.first == nobody or is_linked(places, ends.first, line))
      and (ends.last == nobody or is_linked(places, ends.last, line))
  })
    and (every guest, place in places {
      if is_linked(places, guest, place.line) {
        place.line < lines.size
          and (place.ahead == nobody) == (lines[place.line].first == guest)
          and (place.behind == nobody) == (lines[place.line].last == guest)
          and lines[place.line].first != nobody
          and lines[place.line].last != nobody
          and (place.ahead == nobody or is_before(places, place.ahead, guest))
          and (place.behind == nobody or is_before(places, guest, place.behind))
      }
    })
    and every a, earlier in places {
      every b, later in places {
        if is_before(places, a, b) {
          nobody < earlier.behind < places.size
            and places[earlier.behind].turn <= later.turn
            and nobody < later.ahead < places.size
            and places[later.ahead].turn >= earlier.turn
        }
      }
    }
}

// The map has each latecomer under its line and turn, and nothing else.
spec fn has_the_latecomers(entries: [sorted.Entry<(Int, Turn), Guest>], places: [Place]) -> Bool {
  opaque
  (every entry in entries {
    is_in(places, entry.value, entry.key.0)
      and is_late(places, entry.value)
      and places[entry.value].turn == entry.key.1
  })
    and every guest, place in places {
      if place.line != no_slot and is_late(places, guest) {
        sorted.has_entry(entries, sorted.Entry {
          key: (Int(place.line), place.turn),
          value: place.ahead,
        })
      }
    }
}

spec fn is_in(places: [Place], guest: Int, line: Int) -> Bool {
  nobody < guest < places.size and line != no_slot and places[guest].line == line
}

spec fn is_late(places: [Place], guest: Int) -> Bool {
  0 <= guest < places.size and places[guest].ahead == guest
}

spec fn is_linked(places: [Place], guest: Int, line: Int) -> Bool {
  is_in(places, guest, line) and not is_late(places, guest)
}

// Whether two are linked in the same line, and the first is the older.
spec fn is_before(places: [Place], a: Int, b: Int) -> Bool {
  0 <= a < places.size
    and is_linked(places, a, places[a].line)
    and is_linked(places, b, places[a].line)
    and places[a].turn < places[b].turn
}

spec fn can_join(places: [Place], guest: Guest) -> Bool {
  guest < places.size and places[guest].line == no_slot and places[guest].turn > 0
}

spec fn only_line_changed(before: [Place], after: [Place], guest: Guest, line: Slot) -> Bool {
  after.size == before.size and every n, was in before {
    after[n].turn == was.turn and after[n].line == if n == guest { line } else { was.line }
  }
}

// Whether this is the first after a turn among a line's latecomers, or else among its linked items.
// It's nobody just when there's none.
spec fn is_next(places: [Place], guest: Guest, line: Slot, turn: Turn, late: Bool) -> Bool {
  (guest == nobody
      or (is_in(places, guest, line)
        and is_late(places, guest) == late
        and places[guest].turn > turn))
    and every other, place in places {
      if is_in(places, other, line) and is_late(places, other) == late and place.turn > turn {
        guest != nobody and places[guest].turn <= place.turn
      }
    }
}

// Whether these are just a line's items up to a turn, in order.
spec fn Queue.has_listed(self, line: Slot, items: [Slot], turn: Turn) -> Bool {
  (every item in items { @line_of(item) == line and @turn_at(item) <= turn })
    and (every j in 0..items.size {
      every i in 0..j { @turn_at(items[i]) < @turn_at(items[j]) }
    })
    and every item: Slot {
      if @line_of(item) == line and @turn_at(item) <= turn { items.has(item) }
    }
}
