// A recipe with few modifiers fits in one vector, where it's sorted and compared without a branch.
// Longer ones are left to Recipe, which it has to agree with.

import ./menu { Dish, Groups, Menu, Modifier }
import ./recipe { dish_term, is_among, is_ascending, modifier_term }

pub const row_capacity = 6

// The stored form: the sorted modifiers, padding, how many there are, and the dish. Two recipes
// that fit are equal just when their rows are.
pub type Row = [Modifier; 8]

// How many modifiers a recipe has, with one value for all that don't fit.
pub type Length = Int where 0 <= it <= too_long

pub const too_long = row_capacity + 1
pub const length_count = too_long + 1

const size_lane = 6
const dish_lane = 7

// No modifier sorts after it. It's a valid modifier too, so only the size says where padding
// begins.
const padding = Modifier(0xffff_ffff)

pub inline fn size_of(row: Row) -> u32 { u32(row[size_lane]) }
pub inline fn length_of(row: Row) -> Length { min(Int(size_of(row)), too_long) }
pub inline fn dish_of(row: Row) -> Dish { Dish(u32(row[dish_lane])) }

pub inline fn row_of(dish: Dish, size: u32, modifiers: [Modifier; 8]) -> Row {
  var row = [padding; 8]
  for k in 0..8 {
    row[k] = if k == size_lane { Modifier(size) } else { modifiers[k] }
  }

  for k in 0..8 {
    row[k] = if k == dish_lane { Modifier(u32(dish)) } else { row[k] }
  }

  row
}

pub inline fn same_rows(a: Row, b: Row) -> Bool {
  var differences: u32 = 0
  for k in 0..8 {
    differences |= if a[k] == b[k] { 0 } else { u32(1) << k }
  }

  differences == 0
}

// A recipe that fits in a row, while it's being edited.
pub type Short {
  dish: Dish,
  modifiers: [Modifier; 8],
  pub readonly size: u32,
  pub readonly hash: u32,
  pub readonly groups: Groups,  // Those of all its modifiers, and perhaps of some that it once had.
}

pub inline fn Short.plain(dish: Dish) -> Short {
  Short { dish, modifiers: [padding; 8], size: 0, hash: dish_term(dish), groups: 0 }
}

pub inline fn Short.from_row(row: Row, hash: u32, groups: Groups) -> Short {
  var modifiers = [padding; 8]
  for k in 0..8 {
    modifiers[k] = row[k] | if k < row_capacity { 0 } else { padding }
  }

  Short { dish: dish_of(row), modifiers, size: size_of(row), hash, groups }
}

pub inline fn Short.row(self) -> Row { row_of(@dish, @size, @modifiers) }

// Adds a modifier, which is in these groups, in place of any of its rivals. Returns false if that
// doesn't fit.
pub inline fn Short.choose(edit self, modifier: Modifier, groups: Groups, menu: Menu) -> Bool {
  // The groups have to be right, or a rival could stay.
  spec may_clash = (old @groups & groups) != 0

  claim if (old self).is_valid() and is_ascending(menu.rivals_of(modifier)) {
    @is_valid()
      and (result or (@size == row_capacity and not @holds(modifier)))
      and every other: Modifier {
        @holds(other)
          == ((result and other == modifier)
            or ((old self).holds(other)
              and not (may_clash and menu.rivals_of(modifier).has(other))))
      }
  }

  if (@groups & groups) != 0 { @remove_all(menu.rivals_of(modifier)) }
  if @has(modifier) { return true }
  if @size >= row_capacity { return false }
  @add(modifier, groups)
  true
}

// Adds a modifier that it lacks, and has room for.
pub inline fn Short.add(edit self, modifier: Modifier, groups: Groups) {
  claim if (old self).is_valid() and old @size < row_capacity and not (old self).holds(modifier) {
    @is_valid() and every other: Modifier {
      @holds(other) == (other == modifier or (old self).holds(other))
    }
  }

  var before = [Modifier(0); 8]
  for k in 0..8 {
    before[k] = if k == 0 { 0 } else { @modifiers[k - 1] }
  }

  for k in 0..8 { @modifiers[k] = min(max(before[k], modifier), @modifiers[k]) }
  @size += 1
  @hash +%= modifier_term(modifier)
  @groups |= groups
}

pub inline fn Short.remove(edit self, modifier: Modifier) {
  claim if (old self).is_valid() {
    @is_valid() and every other: Modifier {
      @holds(other) == (other != modifier and (old self).holds(other))
    }
  }

  if not @has(modifier) { return }
  var after = [padding; 8]
  for k in 0..8 {
    after[k] = if k == 7 { padding } else { @modifiers[k + 1] }
  }

  for k in 0..8 {
    @modifiers[k] = if @modifiers[k] < modifier { @modifiers[k] } else { after[k] }
  }

  @size -= 1
  @hash -%= modifier_term(modifier)
}

inline fn Short.remove_all(edit self, rivals: [Modifier]) {
  claim if (old self).is_valid() and is_ascending(rivals) {
    @is_valid() and every other: Modifier {
      @holds(other) == ((old self).holds(other) and not rivals.has(other))
    }
  }

  before = self
  for k in 0..before.size {
    invariant if before.is_valid() and is_ascending(rivals) {
      @is_valid() and every other: Modifier {
        @holds(other)
          == (before.holds(other)
            and not (rivals.has(other) and (k == before.size or other < before.modifiers[k])))
      }
    }

    if is_among(rivals, before.modifiers[k]) { @remove(before.modifiers[k]) }
  }
}

inline fn Short.has(self, modifier: Modifier) -> Bool {
  claim if @size <= row_capacity { result == @holds(modifier) }

  var lanes: u32 = 0
  for k in 0..8 {
    lanes |= if @modifiers[k] == modifier { u32(1) << k } else { 0 }
  }

  lanes.trailing_zeros() < @size
}

spec fn Short.holds(self, modifier: Modifier) -> Bool {
  not every k in 0..row_capacity { k >= @size or @modifiers[k] != modifier }
}

// Its modifiers are sorted, without repeats, and the rest is padding.
spec fn Short.is_valid(self) -> Bool {
  @size <= row_capacity and every k in 0..8 {
    if k >= @size { @modifiers[k] == padding } else { k == 0 or @modifiers[k - 1] < @modifiers[k] }
  }
}
