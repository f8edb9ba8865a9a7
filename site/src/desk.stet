// Scrolls the desk, so that the answer to what the player just did can be read. That's only done on
// an upright screen, where the desk is a strip below the map.

fn is_upright() -> Bool { Window.matches_media("(orientation: portrait)") }

// In a round, the letters and the resident's answer all fit at the top.
pub fn scroll_to_top() {
  if is_upright() { Window.scroll("desk", 0, 0) }
}

pub fn scroll_to(id: Str) {
  if is_upright() { Window.scroll_into_view(id) }
}
