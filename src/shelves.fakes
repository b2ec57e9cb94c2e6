pub fn widest_shelf(shelves: Shelves) -> Size {
  shelves.by_length.map(shelf => shelf.slots.size).max() else 0
}
