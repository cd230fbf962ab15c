import random
import test_tabs { css, open_tab }
import ./playing { Mishap, open_save, save_key, show_save }
import ./random_play { Odds }
import ./rules/kitchen { Day, Subject }
import ./weeks { save_at_each_card, save_on_each_evening, save_on_evening, save_when }
import ./script/deal { last_week }

// The page clips whatever runs off its side, so each box of words has to be asked.
const boxes: List<Text> = [
  "main", "header", "footer", "section", "article", "ol", "ul", "li", "p", "button",
]

// Two phones, and the narrowest window of each wider layout in the style sheets.
const widths = [320, 360, 641, 833, 961, 1057]

test "no words spill out of their box, on any card at any width" with test_tabs {
  set_time_limit(300s)
  tab = open_tab("/")
  tab.set_reduced_motion(true)
  var spills = Set<Text>()
  for save in save_at_each_card() {
    tab.store(:local, save_key, save.text())
    for width in widths {
      tab.resize(width, 800)
      for box in boxes.filter(tag => tab.count(css(tag)) > 0) {
        if tab.overflows_horizontally(css(box)) { spills.add("{box} at {width}") }
      }
    }
  }

  expect spills == Set<Text>()
}

test "four promises fit beside the tickets, and on a phone" with test_tabs {
  said = ["the name badge", "the butter order", "the royal “we”", "the dry towel"]
  tab = open_save(save_on_evening(1, :tuesday, said))
  tab.set_reduced_motion(true)
  tab.resize(1280, 800)
  expect tab.count(css(".stance.promise")) == 4
  expect tab.bounding_box(css(".rail ul")).y == tab.bounding_box(css(".rail ol")).y
  tab.resize(320, 568)
  expect not tab.overflows_horizontally(css(".standing"))
}

test "on any evening, the sign, the card and the éclairs' labels are in sight together"
    with test_tabs {
  set_time_limit(300s)
  mishap = each(Mishap.all)
  tab = open_tab("/")
  tab.set_reduced_motion(true)
  tab.resize(1280, 800)
  var rng = random.new(Int(mishap))
  for speak in [0.0, 0.0, 0.1, 0.1, 0.2, 0.2, 0.4, 0.4] {
    for save in save_on_each_evening(1 + rng.below(last_week), Odds { speak, converse: 0.3 }) {
      show_save(tab, save, mishap)
      parts = tab.bounding_boxes(css("h1, .notice, .story, .story footer, .place h2, .amount"))
      expect parts.filter(box => box.y < 0.0 or box.y + box.height > 800.0) == []
      expect not tab.bounding_box(css(".story footer")).overlaps(tab.bounding_box(css(".counter")))

      // The topics may have to be scrolled, but there's room to read any one of them whole.
      if tab.count(css(".topic")) == 0 { continue }
      room = tab.bounding_box(css(".topics")).height
      expect tab.bounding_boxes(css(".topic")).all(topic => topic.height <= room)
    }
  }
}

// The last was the longest in a search of 60,000 weeks, and the one before it has a long charge.
const long_speeches: List<(Int, Day, Subject)> = [
  (15, :friday, :bench),
  (54_985, :thursday, :credit),
  (55_581, :friday, :hours),
]

test "a long speech, “Breathe” and the éclairs' labels are all in sight" with test_tabs {
  set_time_limit(120s)
  (week, day, subject) = long_speeches[each(0..long_speeches.size)]
  save = save_when(week, [], game => game.day == day and game.outburst()?.subject == subject)
  tab = open_tab("/")
  tab.set_reduced_motion(true)
  tab.resize(1280, 800)
  show_save(tab, save, each(Mishap.all))

  parts = tab.bounding_boxes(css(".speech p")) + [tab.bounding_box("Breathe")]
  labels = tab.bounding_boxes(css(".place h2, .amount"))
  expect parts.size == 8 and labels.size == 8
  expect (parts + labels).filter(box => box.y < 0.0 or box.y + box.height > 800.0) == []
}

test "the notice that moves aren't saved is in sight above each card, even in a small window"
    with test_tabs {
  set_time_limit(120s)
  (width, height) = each((1280, 800), (320, 568), (844, 340))
  tab = open_tab("/")
  tab.set_storage_full(true)
  tab.click("Tie your apron")
  tab.set_reduced_motion(true)
  tab.resize(width, height)
  for _ in 0..15 {
    tab.click(css(".swallow, .carry-on"))
    box = tab.bounding_box(css(".notice"))
    expect 0.0 <= box.y and box.y + box.height <= tab.bounding_box(css(".story")).y
    expect box.y + box.height <= F64(height)
  }
}
