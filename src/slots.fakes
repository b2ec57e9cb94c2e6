pub fn cell_count(slots: Slots) -> Size { slots.cells.size }
