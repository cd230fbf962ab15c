// What has to be in sight without scrolling. That depends on the fonts, so slow/dejavu.sh runs
// every test in this file again in DejaVu, and test/dejavu.sh calls check_crowded_evening in it.
import random
import test_tabs { BoundingBox, BrowserTab, css, open_tab }
import ./playing { Mishap, show_save }
import ./random_play { Odds }
import ./rules/kitchen { Day, Person, Subject }
import ./script/deal { last_week }
import ./weeks { save_on_each_evening, save_on_evening, save_when }

with test_tabs

const window_height = 800

fn open_window(width: Int = 1280, height: Int = window_height) -> BrowserTab {
  tab = open_tab("/")
  tab.set_reduced_motion(true)
  tab.resize(width, height)
  tab
}

fn out_of_sight(boxes: [BoundingBox], height: Int = window_height) -> List<BoundingBox> {
  boxes.filter(box => box.y < 0.0 or box.y + box.height > F64(height))
}

// The four éclairs' names and amounts.
fn labels(tab: BrowserTab) -> List<BoundingBox> { tab.bounding_boxes(css(".place h2, .amount")) }

fn check_in_sight_with_labels(tab: BrowserTab, parts: List<BoundingBox>) {
  expect labels(tab).size == 8
  expect out_of_sight(parts + labels(tab)) == []
}

fn check_evening(tab: BrowserTab) {
  check_in_sight_with_labels(tab, tab.bounding_boxes(css("h1, .notice, .story, .story footer")))
  expect not tab.bounding_box(css(".story footer")).overlaps(tab.bounding_box(css(".counter")))

  // The topics may have to be scrolled, but there's room to read any one of them whole.
  if tab.count(css(".topic")) == 0 { return }
  room = tab.bounding_box(css(".topics")).height
  expect tab.bounding_boxes(css(".topic")).all(topic => topic.height <= room)
}

test "on any evening, the sign, the card and the éclairs' labels are in sight together" {
  set_time_limit(300s)
  mishap = each(Mishap.all)
  tab = open_window()
  var rng = random.new(Int(mishap))
  for speak in [0.0, 0.0, 0.1, 0.1, 0.2, 0.2, 0.4, 0.4] {
    for save in save_on_each_evening(1 + rng.below(last_week), Odds { speak, converse: 0.3 }) {
      show_save(tab, save, mishap)
      check_evening(tab)
    }
  }
}

data CrowdedEvening { week: Int, day: Day, said: List<Str> = [], topics: Int, hurt: List<Person> }

const many_topics = CrowdedEvening { week: 74, day: :thursday, topics: 16, hurt: [] }

const with_apologies = CrowdedEvening {
  week: 257,
  day: :sunday,
  topics: 17,
  hurt: [:bastien, :pim],
}

const tight_in_dejavu = CrowdedEvening { week: 24, day: :thursday, topics: 11, hurt: [:bastien] }

// This was the busiest in a search of 50,000 weeks.
const busiest = CrowdedEvening {
  week: 151_393,
  day: :sunday,
  said: [
    "the wet pans", "the chocolate", "the wedding tower", "the four o’clock start", "the magazine",
    "the birthday dinner", "the work experience", "the good whisk", "the big bowl",
  ],
  topics: 19,
  hurt: [:bastien, :mimi, :pim],
}

fn check_crowded_evening(evening: CrowdedEvening, mishap: Mishap) {
  tab = open_window()
  show_save(tab, save_on_evening(evening.week, evening.day, evening.said), mishap)
  expect tab.count(css(".topic")) == evening.topics
  expect tab.texts(css(".apology b")) == evening.hurt.map(person => "Apologize to {person.label}")
  check_evening(tab)

  labels_at_first = labels(tab)
  buttons = tab.texts(css(".story button")).map(text => css(".story button", text: text))
  for at, button in buttons {
    tab.press("tab")
    expect tab.is_focused(button)
    place = if at < evening.topics { css(".topics") } else { css(".story footer") }
    expect tab.bounding_box(button).overlaps(tab.bounding_box(place))
  }

  // The pointer can't hover over a button that's covered or cut off.
  for button in buttons { tab.hover(button) }
  expect labels(tab) == labels_at_first

  // This is the last choice before “Just go home”.
  tab.click(buttons[buttons.size - 2])
  expect tab.count(css(".topic")) == 0
}

const crowded_evenings: List<(CrowdedEvening, Mishap)> = [
  (many_topics, :nothing),
  (many_topics, :refused_move),
  (with_apologies, :nothing),
  (tight_in_dejavu, :nothing),
  (tight_in_dejavu, :full_storage),
  (busiest, :nothing),
]

test "on a crowded evening, mouse and keyboard reach every choice, and the labels stay in sight" {
  set_time_limit(300s)
  (evening, mishap) = crowded_evenings[each(0..crowded_evenings.size)]
  check_crowded_evening(evening, mishap)
}

// The last was the longest in a search of 60,000 weeks, and the one before it has a long charge.
const long_speeches: List<(Int, Day, Subject)> = [
  (15, :friday, :bench),
  (54_985, :thursday, :credit),
  (55_581, :friday, :hours),
]

test "a long speech, “Breathe” and the éclairs' labels are all in sight" {
  set_time_limit(120s)
  (week, day, subject) = long_speeches[each(0..long_speeches.size)]
  save = save_when(week, [], game => game.day == day and game.outburst()?.subject == subject)
  tab = open_window()
  show_save(tab, save, each(Mishap.all))

  parts = tab.bounding_boxes(css(".speech p")) + [tab.bounding_box("Breathe")]
  expect parts.size == 8
  check_in_sight_with_labels(tab, parts)
}

test "the notice that moves aren't saved is in sight above each card, even in a small window" {
  set_time_limit(120s)
  (width, height) = each((1280, 800), (320, 568), (844, 340))
  tab = open_window(width: width, height: height)
  tab.set_storage_full(true)
  tab.click("Tie your apron")
  for _ in 0..15 {
    tab.click(css(".swallow, .carry-on"))
    notice = tab.bounding_box(css(".notice"))
    expect out_of_sight([notice], height: height) == []
    expect notice.y + notice.height <= tab.bounding_box(css(".story")).y
  }
}
