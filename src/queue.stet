// Keeps each variation's open items in the order that they were opened. Here an item is its slot,
// and a line is its variation's slot.
//
// An item nearly always joins a line at the back, so a line is a linked list. Finding a place in
// the middle of one would take a walk, so an item that's older than the last isn't linked. It's a
// latecomer, and waits in a sorted map. Reading a line merges the two.
//
// A line owns no memory, so a long one leaves nothing behind that another can't use.

import sorted { SortedMap }
import ./slots { Slot, pick }

// When an item was opened, counting from 1. At a billion items a second, it lasts for 292 years.
pub type Turn = Int

// An item's slot plus 1, which is where its place is.
type Guest = u32

// It's at both ends of every list. Its own links are written and never read, which saves a branch.
const nobody: Guest = 0

// A latecomer is marked by being ahead of itself.
type Place { turn: Turn = 0, ahead: Guest = nobody, behind: Guest = nobody }

type Ends { first: Guest = nobody, last: Guest = nobody }

pub type Queue {
  places: List<Place>,
  lines: List<Ends>,
  latecomers: SortedMap<(Int, Turn), Guest>,  // By line, and then by turn.
  last_turn: Turn,
}

pub fn Queue.new() -> Queue {
  Queue { places: [Place {}], lines: [], latecomers: SortedMap.new(), last_turn: 0 }
}

pub fn Queue.turn_of(self, item: Slot) -> Turn { @places[item + 1].turn }

// Gives a new item the next turn.
pub inline fn Queue.add(edit self, item: Slot, line: Slot) {
  guest = item + 1
  @places.grow_to(Int(guest) + 1, Place {})
  @last_turn += 1
  @places[guest].turn = @last_turn
  @join(guest, line)
}

// The item keeps its turn.
pub inline fn Queue.move(edit self, item: Slot, source: Slot, target: Slot) {
  if source == target { return }
  @leave(item + 1, source)
  @join(item + 1, target)
}

pub inline fn Queue.remove(edit self, item: Slot, line: Slot) { @leave(item + 1, line) }

// The line has to have an item.
pub fn Queue.oldest(self, line: Slot) -> Slot {
  @older_of(@first_linked(line), @latecomer_after(line, 0)) - 1
}

// Returns a line's oldest items, in order. Any line may be asked about.
pub fn Queue.list(self, line: Slot, limit: Size) -> List<Slot> {
  var items = List<Slot>(), linked = @first_linked(line), late = @latecomer_after(line, 0)
  while items.size < limit {
    next = @older_of(linked, late)
    if next == nobody { break }
    items.push(next - 1)
    if next == linked {
      linked = @places[linked].behind
    } else {
      late = @latecomer_after(line, @places[late].turn)
    }
  }

  items
}

inline fn Queue.join(edit self, guest: Guest, line: Slot) {
  @lines.grow_to(Int(line) + 1, Ends {})
  Ends { first, last } = @lines[line]
  turn = @places[guest].turn
  if turn < @places[last].turn { return @join_late(guest, line) }

  @places[guest] = Place { turn, ahead: last, behind: nobody }
  @places[last].behind = guest
  @lines[line] = Ends { first: pick(last == nobody, guest, first), last: guest }
}

inline fn Queue.leave(edit self, guest: Guest, line: Slot) {
  Place { ahead, behind, .. } = @places[guest]
  if ahead == guest { return @leave_late(guest, line) }

  Ends { first, last } = @lines[line]
  @places[ahead].behind = behind
  @places[behind].ahead = ahead
  @lines[line] = Ends {
    first: pick(ahead == nobody, behind, first),
    last: pick(behind == nobody, ahead, last),
  }
}

fn Queue.join_late(edit self, guest: Guest, line: Slot) {
  @places[guest].ahead = guest
  _ = @latecomers.put((Int(line), @places[guest].turn), guest)
}

fn Queue.leave_late(edit self, guest: Guest, line: Slot) {
  _ = @latecomers.remove((Int(line), @places[guest].turn))
}

fn Queue.first_linked(self, line: Slot) -> Guest {
  if line < @lines.size { @lines[line].first } else { nobody }
}

// Returns a line's oldest latecomer of those after a turn, or else nobody.
fn Queue.latecomer_after(self, line: Slot, turn: Turn) -> Guest {
  var later = @latecomers.iter().greater_than((Int(line), turn))
  if later.next() is some(entry) and entry.key.0 == line { entry.value } else { nobody }
}

// Either may be nobody, and then it returns the other.
fn Queue.older_of(self, a: Guest, b: Guest) -> Guest {
  if b == nobody or (a != nobody and @places[a].turn < @places[b].turn) { a } else { b }
}
