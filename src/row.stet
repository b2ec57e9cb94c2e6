// A recipe with few modifiers fits in one vector, where it's sorted and compared without a branch.
// Longer ones are left to Recipe, which it has to agree with.

import ./menu { Dish, Groups, Menu, Modifier, joined_groups_include_both, rivals_share_a_group }
import ./order { Order, leads_to, one_more_term }
import ./recipe { dish_term, is_among, is_ascending, modifier_term }

pub const row_capacity = 6

// The stored form: the sorted modifiers, padding, how many there are, and the dish. Two recipes
// that fit are equal just when their rows are.
pub type Row = [Modifier; 8]

// How many modifiers a recipe has, with one value for all that don't fit.
pub type Length = Int where 0 <= it <= too_long

pub const too_long = row_capacity + 1
pub const length_count = too_long + 1

const size_lane = 6
const dish_lane = 7

// No modifier sorts after it. It's a valid modifier too, so only the size says where padding
// begins.
const padding = Modifier(0xffff_ffff)

pub inline fn size_of(row: Row) -> u32 { u32(row[size_lane]) }
pub inline fn length_of(row: Row) -> Length { min(Int(size_of(row)), too_long) }
pub inline fn dish_of(row: Row) -> Dish { Dish(u32(row[dish_lane])) }

pub inline fn row_of(dish: Dish, size: u32, modifiers: [Modifier; 8]) -> Row {
  claim dish_of(result) == dish and size_of(result) == size
  claim every k in 0..row_capacity { result[k] == modifiers[k] }

  var row = [padding; 8]
  for k in 0..8 {
    row[k] = if k == size_lane { Modifier(size) } else { modifiers[k] }
  }

  for k in 0..8 {
    row[k] = if k == dish_lane { Modifier(u32(dish)) } else { row[k] }
  }

  row
}

pub inline fn same_rows(a: Row, b: Row) -> Bool {
  claim result == (a == b)

  var differences: u32 = 0
  for k in 0..8 {
    differences |= if a[k] == b[k] { 0 } else { u32(1) << k }
  }

  differences == 0
}

// A recipe that fits in a row, while it's being edited.
pub type Short {
  dish: Dish,
  modifiers: [Modifier; 8],
  pub readonly size: u32,
  pub readonly hash: u32,
  pub readonly groups: Groups,  // Those of all its modifiers, and perhaps of some that it once had.
}

pub inline fn Short.plain(dish: Dish) -> Short {
  claim result.is_valid() and result.has_its_hash() and result.size == 0
  claim result.order() == Order { dish, modifiers: [] }

  Short { dish, modifiers: [padding; 8], size: 0, hash: dish_term(dish), groups: 0 }
}

pub inline fn Short.from_row(row: Row, hash: u32, groups: Groups) -> Short {
  claim result.hash == hash and result.groups == groups
  claim if is_short(row) { result.is_valid() and result.order() == order_in(row) }

  // The size's and the dish's lanes become padding. That's all ones, so one OR of the whole vector
  // does it, and the row isn't taken apart.
  var modifiers = [padding; 8]
  for k in 0..8 {
    modifiers[k] = row[k] | if k < row_capacity { 0 } else { padding }
  }

  Short { dish: dish_of(row), modifiers, size: size_of(row), hash, groups }
}

pub inline fn Short.row(self) -> Row {
  claim if @is_valid() { is_short(result) and order_in(result) == @order() }

  row_of(@dish, @size, @modifiers)
}

// Adds a modifier, which is in these groups, in place of any of its rivals. Returns false if that
// doesn't fit.
pub inline fn Short.choose(edit self, modifier: Modifier, groups: Groups, menu: Menu) -> Bool {
  proved require @is_right(menu) and menu.covers(groups, modifier)

  claim @is_right(menu) and @dish == old @dish
  claim if result {
    leads_to((old self).order(), :choose(modifier), @order(), menu)
  }

  claim result or (@size == row_capacity and not @holds(modifier))
  claim every other: Modifier {
    @holds(other)
      == ((result and other == modifier)
        or ((old self).holds(other) and not menu.clash(modifier, other)))
  }

  // If they have no group in common, there's nothing to replace.
  prove every other: Modifier {
    if @holds(other) and menu.clash(modifier, other) { (@groups & groups) != 0 }
  } by {
    rivals_share_a_group(menu, modifier, groups, other, @groups)
  }

  if (@groups & groups) != 0 { @remove_all(menu.rivals_of(modifier)) }
  proof lanes_are_its_order(old self)
  if @has(modifier) { return true }
  if @size >= row_capacity { return false }
  proof joined_groups_include_both(@groups, groups)
  @add(modifier, groups)
  true
}

// Adds a modifier that it lacks, and has room for.
pub inline fn Short.add(edit self, modifier: Modifier, groups: Groups) {
  proved require @is_valid() and @has_its_hash() and @size < row_capacity and not @holds(modifier)

  claim @is_valid() and @has_its_hash()
  claim @dish == old @dish and @size == old @size + 1 and @groups == old @groups | groups
  claim every other: Modifier {
    @holds(other) == (other == modifier or (old self).holds(other))
  }

  spec fewer = self
  var before = [Modifier(0); 8]
  for k in 0..8 {
    before[k] = if k == 0 { 0 } else { @modifiers[k - 1] }
  }

  // This inserts it in order with no search, in all lanes at once. A lane that's less than the new
  // modifier stays. The first that isn't gets the modifier, and each later one gets the lane before
  // it. In each case, that's the middle one of the three values.
  for k in 0..8 { @modifiers[k] = min(max(before[k], modifier), @modifiers[k]) }
  @size += 1
  @hash +%= modifier_term(modifier)
  @groups |= groups
  prove @is_valid()
  prove every other: Modifier { @holds(other) == (other == modifier or fewer.holds(other)) }
  proof {
    lanes_are_its_order(fewer)
    lanes_are_its_order(self)
  }

  proof one_more_term(fewer.order().modifiers, modifier, @order().modifiers)
}

pub inline fn Short.remove(edit self, modifier: Modifier) {
  proved require @is_valid() and @has_its_hash()

  claim @is_valid() and @has_its_hash() and @dish == old @dish and @groups == old @groups
  claim every other: Modifier {
    @holds(other) == (other != modifier and (old self).holds(other))
  }

  if not @has(modifier) { return }
  spec more = self
  var after = [padding; 8]
  for k in 0..8 {
    after[k] = if k == 7 { padding } else { @modifiers[k + 1] }
  }

  for k in 0..8 {
    @modifiers[k] = if @modifiers[k] < modifier { @modifiers[k] } else { after[k] }
  }

  @size -= 1
  @hash -%= modifier_term(modifier)
  prove @is_valid()
  prove every other: Modifier { @holds(other) == (other != modifier and more.holds(other)) }
  proof {
    lanes_are_its_order(more)
    lanes_are_its_order(self)
  }

  proof one_more_term(@order().modifiers, modifier, more.order().modifiers)
}

inline fn Short.remove_all(edit self, rivals: [Modifier]) {
  proved require @is_valid() and @has_its_hash() and is_ascending(rivals)

  claim @is_valid() and @has_its_hash() and @dish == old @dish and @groups == old @groups
  claim every other: Modifier {
    @holds(other) == ((old self).holds(other) and not rivals.has(other))
  }

  before = self
  for k in 0..before.size {
    invariant every other: Modifier {
      @holds(other)
        == (before.holds(other)
          and not (rivals.has(other) and (k == before.size or other < before.modifiers[k])))
    }

    if is_among(rivals, before.modifiers[k]) { @remove(before.modifiers[k]) }
  }
}

inline fn Short.has(self, modifier: Modifier) -> Bool {
  claim if @size <= row_capacity { result == @holds(modifier) }

  var lanes: u32 = 0
  for k in 0..8 {
    lanes |= if @modifiers[k] == modifier { u32(1) << k } else { 0 }
  }

  lanes.trailing_zeros() < @size
}

pub spec fn Short.holds(self, modifier: Modifier) -> Bool {
  not every k in 0..row_capacity { k >= @size or @modifiers[k] != modifier }
}

// Its modifiers are sorted, without repeats, and the rest is padding.
pub spec fn Short.is_valid(self) -> Bool {
  @size <= row_capacity and every k in 0..8 {
    if k >= @size { @modifiers[k] == padding } else { k == 0 or @modifiers[k - 1] < @modifiers[k] }
  }
}

pub spec fn Short.order(self) -> Order {
  opaque
  Order { dish: @dish, modifiers: @modifiers[..min(@size, row_capacity)] }
}

pub spec fn Short.has_its_hash(self) -> Bool { @hash == @order().hash() }

// It's valid, and its hash and its groups go with its modifiers.
pub spec fn Short.is_right(self, menu: Menu) -> Bool {
  @is_valid() and @has_its_hash() and every modifier: Modifier {
    if @holds(modifier) { menu.covers(@groups, modifier) }
  }
}

// Whether a row has a whole recipe, in its one stored form.
pub spec fn is_short(row: Row) -> Bool {
  opaque
  size_of(row) <= row_capacity and every k in 0..row_capacity {
    if k >= size_of(row) { row[k] == padding } else { k == 0 or row[k - 1] < row[k] }
  }
}

pub spec fn order_in(row: Row) -> Order {
  Order { dish: dish_of(row), modifiers: row[..min(size_of(row), row_capacity)] }
}

pub proof fn lanes_are_its_order(short: Short) {
  require short.is_valid()
  claim short.order().dish == short.dish and short.order().modifiers.size == short.size
  claim is_ascending(short.order().modifiers)
  claim every modifier: Modifier {
    short.order().modifiers.has(modifier) == short.holds(modifier)
  }
}
