// What the table has to know of a menu, which is only the modifiers that can't go together. Dishes
// and modifiers are the caller's own numbers, and their names and prices stay with the caller.

import ./recipe { is_ascending }

pub type Dish = distinct u32
pub type Modifier = distinct u32

// A bit for each incompatible group. Groups may share a bit, so two modifiers that have one in
// common needn't clash. Two that have none in common never do.
pub type Groups = u32

// A modifier's rivals are those that are incompatible with it, in ascending order.
type Rules { rivals: List<Modifier> = [], groups: Groups = 0 }

pub type Menu { rules: Map<Modifier, Rules>, next_group: Groups }
  claim @next_group != 0
  claim every modifier: Modifier { is_ascending(rivals_in(@rules, modifier)) }
  claim every a: Modifier {
    every b in rivals_in(@rules, a) {
      a != b and rivals_in(@rules, b).has(a) and overlap(groups_in(@rules, a), groups_in(@rules, b))
    }
  }

// Returns a menu on which any modifiers can go together.
pub fn Menu.new() -> Menu {
  claim every a: Modifier {
    every b: Modifier { not result.clash(a, b) }
  }

  Menu { rules: Map(), next_group: 1 }
}

// Declares that an item can have at most one of these, such as rare, medium and well done. A
// modifier may be in several groups.
pub fn Menu.declare_incompatible(edit self, group: [Modifier]) {
  claim every a: Modifier {
    every b: Modifier {
      @clash(a, b) == ((old self).clash(a, b) or (a != b and group.has(a) and group.has(b)))
    }
  }

  spec before = @rules
  for done, modifier in group {
    invariant every a: Modifier { is_ascending(rivals_in(@rules, a)) }
    invariant every a: Modifier {
      every b: Modifier {
        rivals_in(@rules, a).has(b)
          == (rivals_in(before, a).has(b) or (a != b and group[..done].has(a) and group.has(b)))
      }
    }

    invariant every a: Modifier {
      includes(groups_in(@rules, a), groups_in(before, a))
        and (not group[..done].has(a) or includes(groups_in(@rules, a), @next_group))
    }

    proof joined_groups_include_both(groups_in(@rules, modifier), @next_group)
    join(edit @rules, modifier, group, @next_group)
  }

  prove overlap(@next_group, @next_group)
  prove every a: Modifier {
    every b: Modifier {
      if rivals_in(@rules, a).has(b) { overlap(groups_in(@rules, a), groups_in(@rules, b)) }
    }
  } by {
    wider_groups_overlap(
      groups_in(before, a),
      groups_in(before, b),
      groups_in(@rules, a),
      groups_in(@rules, b),
    )
    wider_groups_overlap(@next_group, @next_group, groups_in(@rules, a), groups_in(@rules, b))
  }

  @next_group = @next_group.rotate_left(1)
}

// Records that a modifier is in a group, which has this bit.
fn join(edit all: Map<Modifier, Rules>, modifier: Modifier, group: [Modifier], bit: Groups) {
  claim every other: Modifier {
    other == modifier or rivals_in(all, other) == rivals_in(old all, other)
  }

  claim every other: Modifier {
    groups_in(all, other)
      == if other == modifier { groups_in(old all, other) | bit } else { groups_in(old all, other) }
  }

  claim is_ascending(rivals_in(all, modifier)) and every other: Modifier {
    rivals_in(all, modifier).has(other)
      == (rivals_in(old all, modifier).has(other) or (other != modifier and group.has(other)))
  }

  edit rules = all.get_or_insert(modifier, Rules {})
  rules.rivals.extend(group.filter(other => other != modifier))
  rules.rivals.sort()
  rules.rivals.dedup()
  rules.groups |= bit
}

// Returns the modifiers that choosing this one replaces, in ascending order.
pub fn Menu.rivals_of(self, modifier: Modifier) -> [Modifier] {
  claim is_ascending(result)
  claim every other: Modifier { result.has(other) == @clash(modifier, other) }

  if @rules.get(modifier) is some(rules) { rules.rivals } else { [] }
}

// Gives a modifier's groups in one load, which rules out most clashes without asking the menu.
// Modifiers that share a bin get each other's groups as well.
pub type GroupFilter { bins: List<Groups> } where bins.size > 0

pub fn GroupFilter.new(menu: Menu) -> GroupFilter {
  claim result.covers(menu)

  var filter = GroupFilter { bins: List.filled(4 * menu.rules.size + 1, 0) }
  for modifier, rules in menu.rules {
    invariant every other: Modifier {
      _rest.has(other) or menu.covers(filter.groups_of(other), other)
    }

    proof joined_groups_include_both(filter.groups_of(modifier), rules.groups)
    filter.bins[filter.bin_of(modifier)] |= rules.groups
  }

  filter
}

pub inline fn GroupFilter.groups_of(self, modifier: Modifier) -> Groups { @bins[@bin_of(modifier)] }

inline fn GroupFilter.bin_of(self, modifier: Modifier) -> Int {
  claim 0 <= result < @bins.size

  Int((u64(modifier) *% 0x9e37_79b9_7f4a_7c15).mul_high(u64(@bins.size)))
}

// Whether two modifiers have been declared incompatible.
pub spec fn Menu.clash(self, a: Modifier, b: Modifier) -> Bool {
  opaque
  rivals_in(@rules, a).has(b)
}

// Whether these groups include all that a modifier is in.
pub spec fn Menu.covers(self, groups: Groups, modifier: Modifier) -> Bool {
  includes(groups, groups_in(@rules, modifier))
}

spec fn includes(groups: Groups, part: Groups) -> Bool {
  opaque
  (part & ~groups) == 0
}

spec fn overlap(a: Groups, b: Groups) -> Bool {
  opaque
  (a & b) != 0
}

proof fn wider_groups_overlap(a: Groups, b: Groups, wider_a: Groups, wider_b: Groups) {
  claim if overlap(a, b) and includes(wider_a, a) and includes(wider_b, b) {
    overlap(wider_a, wider_b)
  }
}

pub proof fn joined_groups_include_both(a: Groups, b: Groups) {
  claim includes(a | b, b) and includes(a, 0)
  claim every part: Groups {
    if includes(a, part) or includes(b, part) { includes(a | b, part) }
  }
}

pub spec fn GroupFilter.covers(self, menu: Menu) -> Bool {
  every modifier: Modifier { menu.covers(@groups_of(modifier), modifier) }
}

spec fn rivals_in(all: Map<Modifier, Rules>, modifier: Modifier) -> [Modifier] {
  if all.get(modifier) is some(rules) { rules.rivals } else { [] }
}

spec fn groups_in(all: Map<Modifier, Rules>, modifier: Modifier) -> Groups {
  if all.get(modifier) is some(rules) { rules.groups } else { 0 }
}

pub proof fn clashes_are_mutual(menu: Menu, a: Modifier, b: Modifier) {
  claim menu.clash(a, b) == menu.clash(b, a) and not menu.clash(a, a)
}

// The filter never misses a clash.
pub proof fn rivals_share_a_group(
  menu: Menu,
  a: Modifier,
  of_a: Groups,
  b: Modifier,
  of_b: Groups,
) {
  claim if menu.clash(a, b) and menu.covers(of_a, a) and menu.covers(of_b, b) { (of_a & of_b) != 0 }
}
