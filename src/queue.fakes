pub fn guest_count(queue: Queue) -> Size { queue.nodes.size - 1 }
pub fn line_count(queue: Queue) -> Size { queue.lines.size }
pub fn latecomer_count(queue: Queue) -> Size { queue.latecomers.size }
