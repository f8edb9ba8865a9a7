// Steps that the page tests share.
import test_tabs { BrowserTab, css, open_blank_tab, wait }

pub fn the_map() -> Text { css(".map > svg") }

// The map is 880 pixels square, so a district that's shown whole runs from 40 to 840. Flights are
// turned off, since every frame of one would have to be drawn.
pub fn open_game() -> BrowserTab {
  tab = open_blank_tab()
  tab.resize(384 + 880, 880)
  tab.set_reduced_motion(true)
  tab.visit("/")
  wait(100ms)
  tab
}

pub fn tap_at(tab: BrowserTab, x: F64, y: F64) {
  tab.point_at(the_map(), x, y)
  tab.pointer_down()
  tab.pointer_up()
}

// Taps a cell of the square that's shown, as if that were a grid this many cells across.
pub fn tap_cell(tab: BrowserTab, column: Int, row: Int, across: Int) {
  size = 800.0 / F64(across)
  tap_at(tab, 40.0 + (F64(column) + 0.5) * size, 40.0 + (F64(row) + 0.5) * size)
}

// How many separate pieces a path on the map has.
pub fn pieces(tab: BrowserTab, selector: Str) -> Int {
  (tab.attribute(css(selector), "d") else "").bytes.count(letter => letter == 'M')
}

// The text of what matches, with plain spaces.
pub fn words(tab: BrowserTab, selector: Str) -> Text {
  tab.texts(css(selector)).join(" ").replace("\u{a0}", " ")
}
