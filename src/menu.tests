type Few = u32 where it < 6

test "two modifiers are rivals exactly when a group has both" (groups: List<List<Few>>) {
  var menu = Menu.new()
  for group in groups { menu.declare_incompatible(group.map(n => Modifier(n))) }

  all: List<u32> = [0, 1, 2, 3, 4, 5]
  for a in all {
    expected = all.filter(b => a != b and groups.any(group => group.has(a) and group.has(b)))
    expect menu.rivals_of(Modifier(a)) == expected.map(n => Modifier(n))
  }
}

test "a modifier that's listed twice isn't its own rival" {
  var menu = Menu.new()
  menu.declare_incompatible([Modifier(7), Modifier(7)])
  expect menu.rivals_of(Modifier(7)).is_empty()
}

test "rivals always have a group in common" (groups: List<List<Modifier>>, repeats: u8) {
  var menu = Menu.new()
  for _ in 0..repeats % 40 { menu.declare_incompatible([]) }
  for group in groups { menu.declare_incompatible(group) }

  filter = GroupFilter(menu)
  for group in groups {
    expect group.all(a => group.all(b => (filter.groups_of(a) & filter.groups_of(b)) != 0))
  }
}
