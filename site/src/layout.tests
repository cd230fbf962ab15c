import test_tabs { css, open_tab }
import ./playing { open_save, save_key }
import ./weeks { save_at_each_card, save_on_evening }

// The page clips whatever runs off its side, so each box of words has to be asked.
const boxes: List<Text> = [
  "main", "header", "footer", "section", "article", "ol", "ul", "li", "p", "button",
]

// Two phones, and the narrowest window of each wider layout in the style sheets.
const widths = [320, 360, 641, 833, 961, 1057]

test "no words spill out of their box, on any card at any width" with test_tabs {
  set_time_limit(300s)
  tab = open_tab("/")
  tab.set_reduced_motion(true)
  var spills = Set<Text>()
  for save in save_at_each_card() {
    tab.store(:local, save_key, save.text())
    for width in widths {
      tab.resize(width, 800)
      for box in boxes.filter(tag => tab.count(css(tag)) > 0) {
        if tab.overflows_horizontally(css(box)) { spills.add("{box} at {width}") }
      }
    }
  }

  expect spills == Set<Text>()
}

test "four promises fit beside the tickets, and on a phone" with test_tabs {
  said = ["the name badge", "the butter order", "the royal “we”", "the dry towel"]
  tab = open_save(save_on_evening(1, :tuesday, said))
  tab.set_reduced_motion(true)
  tab.resize(1280, 800)
  expect tab.count(css(".stance.promise")) == 4
  expect tab.bounding_box(css(".rail ul")).y == tab.bounding_box(css(".rail ol")).y
  tab.resize(320, 568)
  expect not tab.overflows_horizontally(css(".standing"))
}
