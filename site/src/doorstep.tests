import test_tabs { BoundingBox, css }

import ./city { Address }
import ./helpers {
  expect_readable, is_inside, is_readable, knock_at, open_on_phone, the_map, upright_screens,
  written,
}
import ./residents { gossip_at, name_at }
import ./rounds { Round }

with test_tabs

const letter_and_answer: List<Str> = [".address", ".postcode", ".remark", ".gossip", ".gap"]

test "on a phone, a resident's words and the letter can be read without scrolling" {
  set_time_limit(120s)
  (width, height) = each((375, 560), (390, 700))
  title = each("Rainy day", "Dead of night", "Pen pals")
  tab = open_on_phone(title, width, height)
  if title != "Rainy day" {
    knock_at(tab, written(tab) ^ 1)
    expect_readable(tab, letter_and_answer)
  }

  if title != "Dead of night" {
    knock_at(tab, written(tab))
    expect_readable(tab, letter_and_answer)
  }
}

// Of a few thousand houses from all over a round, the one whose resident takes the most room.
fn wordiest(round: Round) -> Address {
  :search(beat, _) = round.plan() else panic("nobody knocks in {round.title}")
  count = beat.last() - beat.first() + 1
  houses = List.filled_by(4096, at => Address(beat.first() + at * 1_048_573 % count))
  houses.max_by(house => gossip_at(house).size + name_at(house).size) else panic("it has houses")
}

test "on any upright screen, even the longest answer can be read, and leaves the map clear" {
  set_time_limit(120s)
  round = each(
    Round.first_morning, Round.old_town, Round.rainy_day, Round.lights_out, Round.pen_pals,
    Round.dead_of_night,
  )
  tab = open_on_phone(round.title, 375, 560)

  // A map that shrank to make room could lose the door that was knocked at.
  before = tab.bounding_box(the_map())
  knock_at(tab, wordiest(round))
  expect tab.bounding_box(the_map()) == before

  for (width, height) in upright_screens {
    tab.resize(width, height)
    expect_readable(tab, letter_and_answer)
    screen = BoundingBox { x: 0.0, y: 0.0, width: F64(width), height: F64(height) }
    for target in [css(".desk"), the_map(), "All rounds", "Back on track", "Show all"] {
      expect is_inside(tab.bounding_box(target), screen)
    }

    map = tab.bounding_box(the_map())
    expect not tab.bounding_boxes(css(".desk *, .controls")).any(box => box.overlaps(map))
    expect not tab.overflows_horizontally(css(".postcode"))
  }
}

test "a knock brings its answer into view, though the desk was scrolled down to the story" {
  set_time_limit(120s)
  tab = open_on_phone("Lights out", 375, 560)
  for house in [written(tab) ^ 1, written(tab) ^ 1, written(tab)] {
    tab.scroll_by(css(".desk"), 0.0, 1000.0)
    expect not is_readable(tab, css(".address"))
    knock_at(tab, house)
    expect_readable(tab, letter_and_answer)
  }
}

test "on a phone that's on its side, a knock leaves the desk where it was scrolled to" {
  tab = open_on_phone("First morning", 667, 280)
  knock_at(tab, written(tab) ^ 1)
  tab.scroll_by(css(".desk"), 0.0, 200.0)
  knock_at(tab, written(tab) ^ 2)
  expect is_readable(tab, css(".gossip"))
}
