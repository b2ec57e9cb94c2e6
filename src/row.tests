import ./menu { GroupFilter }
import ./recipe { Recipe }

// These are few enough to meet, and include both ends of the range.
type Few = u8 where it < 9

fn numbered(n: Few) -> Modifier { Modifier(u32(n) -% 4) }

test "its edits agree with a Recipe's" (
  dish: Dish,
  groups: List<(Few, Few)>,
  edits: List<(Bool, Few)>,
) {
  var menu = Menu.new(), short = Short.plain(dish), recipe = Recipe {}
  for (a, b) in groups { menu.declare_incompatible([numbered(a), numbered(b)]) }
  filter = GroupFilter(menu)
  recipe.enter(menu, dish, [])
  for (is_removal, n) in edits {
    modifier = numbered(n)
    if is_removal {
      short.remove(modifier)
      recipe.remove(modifier)
    } else {
      fits = short.choose(modifier, filter.groups_of(modifier), menu)
      recipe.choose(modifier, menu.rivals_of(modifier))
      expect fits == (recipe.modifiers.size <= row_capacity)
      if not fits { recipe.remove(modifier) }
    }

    row = short.row()
    expect row[..size_of(row)] == recipe.modifiers and dish_of(row) == dish
    expect row[size_of(row)..row_capacity].all(lane => lane == padding)
    expect short.hash == recipe.hash and Short.from_row(row, short.hash, short.groups) == short
  }
}

test "rows that differ in any one lane aren't the same" (row: Row) {
  var other = row
  expect same_rows(row, other)
  other[each(0..8)] ^= 0x8000_0000
  expect not same_rows(row, other)
}

test "a full row has room for a choice that replaces another" {
  var menu = Menu.new(), short = Short.plain(1)
  menu.declare_incompatible([3, 9])
  filter = GroupFilter(menu)
  chosen = [1, 2, 3, 4, 5, 6, 7, 9].filter(
    n => short.choose(Modifier(n), filter.groups_of(Modifier(n)), menu)
  )
  expect chosen == [1, 2, 3, 4, 5, 6, 9] and short.row()[..row_capacity] == [1, 2, 4, 5, 6, 9]
}
