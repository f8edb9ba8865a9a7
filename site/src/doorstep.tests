import test_tabs { BoundingBox, BrowserTab, css, open_blank_tab, wait }

import ./city { Address }
import ./helpers { is_inside, knock_at, number_in, the_map, words }

with test_tabs

fn written(tab: BrowserTab) -> Address { number_in(words(tab, ".address")) }

// A touch screen has larger buttons, which leave less room.
fn open_on_phone(title: Str, width: Int, height: Int) -> BrowserTab {
  tab = open_blank_tab()
  tab.add_touch_screen()
  tab.resize(width, height)
  tab.set_reduced_motion(true)
  tab.visit("/")
  wait(100ms)
  tab.click(css(".rounds strong", text: title))
  tab
}

fn expect_readable(tab: BrowserTab) {
  wait(1s)
  desk = tab.bounding_box(css(".desk"))
  for part in [".address", ".postcode", ".remark", ".gossip", ".gap"] {
    expect is_inside(tab.bounding_box(css(part)), desk)
  }
}

test "on a phone, a resident's words and the letter can be read without scrolling" {
  set_time_limit(120s)
  (width, height) = each((375, 560), (390, 700))
  title = each("Rainy day", "Dead of night", "Pen pals")
  tab = open_on_phone(title, width, height)
  if title != "Rainy day" {
    knock_at(tab, written(tab) ^ 1)
    expect_readable(tab)
  }

  if title != "Dead of night" {
    knock_at(tab, written(tab))
    expect_readable(tab)
  }
}
