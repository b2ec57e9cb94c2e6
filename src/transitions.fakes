pub fn place_count(transitions: Transitions) -> Size { transitions.places.size }
