pub fn bin_count(transitions: Transitions) -> Size { transitions.bins.size }
