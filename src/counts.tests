import random
import ./menu { Modifier }
import ./row { length_count, row_of }
import ./shelves { Shelves }
import ./slots { Number, number_of, slot_of }

// The counts and the shelves, with records whose recipes are only a size.
type Rig {
  counts: Counts,
  shelves: Shelves = Shelves.new(),
  records: List<Record> = [Record(anchor)],
}

fn Rig.new(spare_limit: Size) -> Rig { Rig { counts: Counts(spare_limit) } }
fn Rig.size(self) -> Size { @shelves.size(@records) + @counts.spares() }
fn Rig.number_at(self, slot: Slot) -> Number { number_of(slot, @records[slot].tally.generation) }

fn Rig.hold(edit self, slot: Slot) {
  @shelves.add(edit @records, slot)
  @counts.hold(edit @records, slot)
}

fn Rig.release(edit self, slot: Slot) -> Slot? {
  @shelves.remove(edit @records, slot)
  @counts.release(edit @records, slot)
  @counts.trim(edit @records)
}

fn Rig.vacancy(edit self, size: Size) -> Slot {
  slot = @counts.vacancy() else { u32(@records.size) }
  if slot == @records.size { @records.push(Record(slot)) }
  @records[slot].row = row_of(0, u32(size), [Modifier(0); 8])
  slot
}

fn Rig.add(edit self, size: Size = 0) -> Slot {
  slot = @vacancy(size)
  @hold(slot)
  slot
}

fn Rig.has(self, number: Number) -> Bool {
  @number_at(slot_of(number)) == number and @records[slot_of(number)].tally.is_kept()
}

fn Rig.listed(self) -> List<Slot> {
  var listed = List.filled_by(length_count, length => @shelves.shelved(length).list()).flatten()
  if @shelves.unshelved(@records) is some(slot) { listed.push(slot) }
  listed
}

test "the oldest unused slot goes first, unless it has been used again" {
  var rig = Rig(3)
  expect List.filled_by(6, _ => rig.add()) == [1, 2, 3, 4, 5, 6]
  for slot in [1, 2, 3] { _ = rig.release(u32(slot)) }
  rig.hold(1)
  reclaimed = [1, 4, 5, 6].map(slot => {
    _ = rig.release(u32(slot))
    rig.counts.vacancy()
  })

  expect reclaimed == [none, 2, 3, 1]
}

test "a slot that's used over and over is only one spare" {
  var rig = Rig(3)
  slot = rig.add()
  for _ in 0..100 {
    _ = rig.release(slot)
    expect rig.size() == 1
    rig.hold(slot)
  }
}

test "the slots that have open items are listed once each, shortest first" {
  var rig = Rig(0)
  for size in [20, 2, 2, 0, 2, 1] { _ = rig.add(size) }
  rig.hold(3)
  for slot in [2, 3, 6] { _ = rig.release(u32(slot)) }
  expect rig.listed() == [4, 5, 3, 1]
}

test "it keeps just the waiting slots and the latest spares, under numbers that last" (seed: u8) {
  limit = Int(seed % 4)
  var rig = Rig(limit), rng = random.new(seed)
  var held = List<Slot>(), spares = List<Slot>(), numbers = Map<Slot, Number>()
  var given = Set<Number>(), most = 0
  for _ in 0..100 {
    span = rig.records.size
    if not held.is_empty() and rng.chance(0.5) {
      slot = held.swap_remove(rng.below(held.size))
      expect rig.release(slot) is none
      if not held.has(slot) { spares.push(slot) }
      if spares.size > limit { _ = numbers.swap_remove(spares.remove(0)) }
    } else {
      is_new = span == 1 or rng.chance(0.5)
      slot = if is_new { rig.vacancy(rng.below(3)) } else { u32(rng.between(1, span - 1)) }
      if is_new { expect not numbers.has(slot) }
      rig.hold(slot)
      held.push(slot)
      spares.retain(spare => spare != slot)
      if not numbers.has(slot) {
        numbers[slot] = rig.number_at(slot)
        expect not given.has(numbers[slot])
        given.add(numbers[slot])
      }
    }

    most = max(most, numbers.size)
    expect rig.size() == numbers.size and rig.records.size == most + 1
    expect given.all(number => rig.has(number) == (numbers.get(slot_of(number)) == number))
    expect numbers.all(
      (slot, _) => rig.records[slot].tally.waiting == held.count(other => other == slot)
    )
    expect rig.listed().sorted() == Set.of(held).keys().sorted()
  }
}

test "a slot is retired before its generation can wrap around" {
  var rig = Rig(0)
  expect rig.release(rig.add()) is none
  wear_out(edit rig.records[1].tally)
  expect rig.release(rig.add()) == 1
  expect rig.release(rig.add()) is none
  expect rig.add() == 2
}
