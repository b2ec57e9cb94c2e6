// Keeps each variation's open items in the order that they were opened. Here an item is its slot,
// and a line is its variation's slot.
//
// An item nearly always joins a line at the back, so a line is a linked list. Joining the middle of
// one would take a walk, so an item that's older than the last isn't linked. It's a latecomer, and
// waits in a sorted map. Reading a line merges the two.
//
// A line owns no memory, so a long one leaves nothing behind that another can't use.

part proofs/queue

import sorted { SortedMap }
import ./branchless
import ./slots { Slot, no_slot }

// When an item was opened, counting from 1. At a billion items a second, it lasts for 292 years.
pub type Turn = Int

// An item's slot plus 1, which is where its node is.
type Guest = u32

// It's at both ends of every list. Its own links are written and never read, which saves a branch.
const nobody: Guest = 0

// An item's turn, and its neighbors in its line's list. A latecomer is marked by being ahead of
// itself.
type Node {
  turn: Turn = 0,
  ahead: Guest = nobody,
  behind: Guest = nobody,
  line: ProofOnly<Slot> = proof_only(no_slot),  // It's no_slot unless the item is waiting.
}

type Ends { first: Guest = nobody, last: Guest = nobody }

pub type Queue {
  nodes: List<Node>,
  lines: List<Ends>,
  latecomers: SortedMap<(Int, Turn), Guest>,  // By line, and then by turn.
  last_turn: Turn,
}
  claim turns_differ(@nodes, @last_turn)
  claim lists_are_in_order(@nodes, @lines)
  claim @latecomers.is_valid() and has_the_latecomers(@latecomers.entries(), @nodes)

pub fn Queue.new() -> Queue {
  claim every item: Slot { result.line_of(item) == no_slot }

  Queue { nodes: [Node {}], lines: [], latecomers: SortedMap.new(), last_turn: 0 }
}

// This is `turn_of` for code to call. The slot has to have had an item.
pub fn Queue.read_turn(self, item: Slot) -> Turn {
  claim result == @turn_of(item)

  @nodes[item + 1].turn
}

// Gives a new item the next turn.
pub inline fn Queue.add(edit self, item: Slot, line: Slot) {
  proved require @line_of(item) == no_slot and line != no_slot

  claim @has_put(old self, item, line)
  claim every other: Slot {
    other == item
      or (@turn_of(other) == (old self).turn_of(other) and @turn_of(other) < @turn_of(item))
  }

  guest = item + 1
  @nodes.grow_to(Int(guest) + 1, Node {})
  @last_turn += 1
  @nodes[guest].turn = @last_turn
  @join(guest, line)
}

// The item keeps its turn.
pub inline fn Queue.move(edit self, item: Slot, source: Slot, target: Slot) {
  proved require @line_of(item) == source and source != no_slot and target != no_slot

  claim @has_put(old self, item, target) and @has_the_turns_of(old self)

  if source == target { return }
  @leave(item + 1, source)
  @join(item + 1, target)
}

pub inline fn Queue.remove(edit self, item: Slot, line: Slot) {
  proved require @line_of(item) == line and line != no_slot

  claim @has_put(old self, item, no_slot) and @has_the_turns_of(old self)

  @leave(item + 1, line)
}

// The line has to have an item.
pub fn Queue.oldest(self, line: Slot) -> Slot {
  proved require line != no_slot

  claim @line_of(result) == line
  claim every item: Slot {
    if @line_of(item) == line { @turn_of(result) <= @turn_of(item) }
  }

  @older_of(@first_linked(line), @latecomer_after(line, 0)) - 1
}

// Returns a line's oldest items, in order. The line may never have had one.
pub fn Queue.list(self, line: Slot, limit: Size) -> List<Slot> {
  proved require line != no_slot

  claim result.size <= limit and @starts_with(line, result)
  claim if result.size < limit {
    every item: Slot {
      if @line_of(item) == line { result.has(item) }
    }
  }

  var items = List<Slot>(), linked = @first_linked(line), late = @latecomer_after(line, 0)
  spec var reached: Turn = 0
  while items.size < limit {
    invariant items.size <= limit and reached >= 0 and @has_listed(line, items, reached)
    invariant is_next(@nodes, linked, line, reached, false)
    invariant is_next(@nodes, late, line, reached, true)

    next = @older_of(linked, late)
    if next == nobody { break }
    items.push(next - 1)
    spec reached = @nodes[next].turn
    if next == linked {
      linked = @nodes[linked].behind
    } else {
      late = @latecomer_after(line, @nodes[late].turn)
    }
  }

  items
}

inline fn Queue.join(edit self, guest: Guest, line: Slot) {
  proved require can_join(@nodes, guest) and line != no_slot

  claim only_line_changed(old @nodes, @nodes, guest, line)

  @lines.grow_to(Int(line) + 1, Ends {})
  Ends { first, last } = @lines[line]
  turn = @nodes[guest].turn
  if turn < @nodes[last].turn { return @join_late(guest, line) }

  @nodes[guest] = Node { turn, ahead: last, behind: nobody, line: proof_only(line) }
  @nodes[last].behind = guest
  @lines[line] = Ends { first: branchless.pick(last == nobody, guest, first), last: guest }
}

inline fn Queue.leave(edit self, guest: Guest, line: Slot) {
  proved require is_in(@nodes, guest, line)

  claim only_line_changed(old @nodes, @nodes, guest, no_slot)

  Node { ahead, behind, .. } = @nodes[guest]
  if ahead == guest { return @leave_late(guest, line) }

  Ends { first, last } = @lines[line]
  @nodes[guest].line = proof_only(no_slot)
  @nodes[ahead].behind = behind
  @nodes[behind].ahead = ahead
  @lines[line] = Ends {
    first: branchless.pick(ahead == nobody, behind, first),
    last: branchless.pick(behind == nobody, ahead, last),
  }
}

fn Queue.join_late(edit self, guest: Guest, line: Slot) {
  proved require can_join(@nodes, guest) and line != no_slot

  claim only_line_changed(old @nodes, @nodes, guest, line)

  @nodes[guest].line = proof_only(line)
  @nodes[guest].ahead = guest
  _ = @latecomers.put((Int(line), @nodes[guest].turn), guest)
}

fn Queue.leave_late(edit self, guest: Guest, line: Slot) {
  proved require is_in(@nodes, guest, line) and is_late(@nodes, guest)

  claim only_line_changed(old @nodes, @nodes, guest, no_slot)

  @nodes[guest].line = proof_only(no_slot)
  _ = @latecomers.remove((Int(line), @nodes[guest].turn))
}

fn Queue.first_linked(self, line: Slot) -> Guest {
  claim is_next(@nodes, result, line, 0, false)

  if line < @lines.size { @lines[line].first } else { nobody }
}

// Returns a line's oldest latecomer of those after a turn, or else nobody.
fn Queue.latecomer_after(self, line: Slot, turn: Turn) -> Guest {
  claim is_next(@nodes, result, line, turn, true)

  var later = @latecomers.iter().greater_than((Int(line), turn))
  if later.next() is some(entry) and entry.key.0 == line { entry.value } else { nobody }
}

// Either may be nobody, and then it returns the other.
fn Queue.older_of(self, a: Guest, b: Guest) -> Guest {
  if b == nobody or (a != nobody and @nodes[a].turn < @nodes[b].turn) { a } else { b }
}

// The line that an item is waiting in, or else no_slot.
pub spec fn Queue.line_of(self, item: Slot) -> Slot {
  if item + 1 < @nodes.size { @nodes[item + 1].line } else { no_slot }
}

// The turn of the latest item to have had this slot, or else 0.
pub spec fn Queue.turn_of(self, item: Slot) -> Turn {
  if item + 1 < @nodes.size { @nodes[item + 1].turn } else { 0 }
}

// Whether an item is now in this line, and every other is where it was.
pub spec fn Queue.has_put(self, before: Queue, item: Slot, line: Slot) -> Bool {
  every other: Slot {
    @line_of(other) == if other == item { line } else { before.line_of(other) }
  }
}

pub spec fn Queue.has_the_turns_of(self, before: Queue) -> Bool {
  every item: Slot { @turn_of(item) == before.turn_of(item) }
}

pub spec fn Queue.are_in_turn(self, items: [Slot]) -> Bool {
  every j in 0..items.size {
    every i in 0..j { @turn_of(items[i]) < @turn_of(items[j]) }
  }
}

// Whether these are a line's items in turn, and any that's left out comes after them all.
pub spec fn Queue.starts_with(self, line: Slot, items: [Slot]) -> Bool {
  (every item in items { @line_of(item) == line }) and @are_in_turn(items) and every other: Slot {
    if @line_of(other) == line and not items.has(other) {
      every item in items { @turn_of(item) < @turn_of(other) }
    }
  }
}

pub proof fn no_turn_is_shared(queue: Queue, a: Slot, b: Slot) {
  claim if queue.line_of(a) != no_slot and a != b { queue.turn_of(a) != queue.turn_of(b) }
}
