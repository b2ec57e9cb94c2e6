// What the table has to know of a menu, which is only the modifiers that can't go together. Dishes
// and modifiers are the caller's own numbers, and their names and prices stay with the caller.

pub type Dish = distinct u32
pub type Modifier = distinct u32

// A bit for each incompatible group. Groups may share a bit, so two modifiers that have one in
// common needn't clash. Two that have none in common never do.
pub type Groups = u32

// A modifier's rivals are those that are incompatible with it, in ascending order.
type Rules { rivals: List<Modifier> = [], groups: Groups = 0 }

pub type Menu { rules: Map<Modifier, Rules>, next_group: Groups }

// Returns a menu on which any modifiers can go together.
pub fn Menu.new() -> Menu { Menu { rules: Map(), next_group: 1 } }

// Declares that an item can have at most one of these, such as rare, medium and well done. A
// modifier may be in several groups.
pub fn Menu.declare_incompatible(edit self, group: [Modifier]) {
  for modifier in group {
    edit rules = @rules.get_or_insert(modifier, Rules {})
    rules.rivals.extend(group.filter(other => other != modifier))
    rules.rivals.sort()
    rules.rivals.dedup()
    rules.groups |= @next_group
  }

  @next_group = @next_group.rotate_left(1)
}

// Returns the modifiers that choosing this one replaces, in ascending order.
pub fn Menu.rivals_of(self, modifier: Modifier) -> [Modifier] {
  if @rules.get(modifier) is some(rules) { rules.rivals } else { [] }
}

// Gives a modifier's groups in one load, which rules out most clashes without asking the menu.
// Modifiers whose places collide get each other's groups as well.
pub type GroupFilter { places: List<Groups> } where places.size > 0

pub fn GroupFilter.new(menu: Menu) -> GroupFilter {
  var filter = GroupFilter { places: List.filled(4 * menu.rules.size + 1, 0) }
  for modifier, rules in menu.rules { filter.places[filter.place_of(modifier)] |= rules.groups }
  filter
}

pub inline fn GroupFilter.groups_of(self, modifier: Modifier) -> Groups {
  @places[@place_of(modifier)]
}

inline fn GroupFilter.place_of(self, modifier: Modifier) -> Int {
  Int((u64(modifier) *% 0x9e37_79b9_7f4a_7c15).mul_high(u64(@places.size)))
}
