// What the table has to know of a menu, which is only the modifiers that can't go together. Dishes
// and modifiers are the caller's own numbers, and their names and prices stay with the caller.

pub type Dish = distinct u32
pub type Modifier = distinct u32

// A modifier's rivals are those that are incompatible with it. Each list is sorted.
pub type Menu { rivals: Map<Modifier, List<Modifier>> }

// Returns a menu on which any modifiers can go together.
pub fn Menu.new() -> Menu { Menu { rivals: Map() } }

// Declares that an item can have at most one of these, such as rare, medium and well done. A
// modifier may be in several groups.
pub fn Menu.declare_incompatible(edit self, group: [Modifier]) {
  for modifier in group {
    edit rivals = @rivals.get_or_insert(modifier, [])
    rivals.extend(group.filter(other => other != modifier))
    rivals.sort()
    rivals.dedup()
  }
}

// Returns the modifiers that choosing this one replaces, in ascending order.
pub fn Menu.rivals_of(self, modifier: Modifier) -> [Modifier] {
  if @rivals.get(modifier) is some(rivals) { rivals } else { [] }
}
