import test_tabs { BrowserTab, css }
import ./playing { open_save, save_key, start, survive_week, swallow }
import ./weeks { save_on_evening }

with test_tabs

test "the notebook starts empty" {
  tab = start()
  tab.click("Notebook")
  expect tab.is_visible("Nobody has said anything yet. Give them a minute.")
  expect tab.texts(css("dialog h3")) == ["Every retort"]
  tab.click("Close")
  expect tab.count(css("dialog")) == 0
}

test "it traces each of the week's retorts to its fate" {
  tab = survive_week()
  tab.click("Notebook")
  expect tab.texts(css(".transcript h3")) == ["To Odile, on Thursday", "To Mimi, on Saturday"]
  fates = tab.texts(css("tbody td:last-child"))
  expect fates.size == 23 and fates[22] == "Still inside"
  expect fates[1..6]
    == ["Burst at Mimi", "Let out quietly", "Said at once", "Said at once", "Burst at Odile"]
  expect tab.texts(css("tbody td"))[..5]
    == ["Monday", "Bastien", "It came to you on a tray. I was carrying it.", "Credit", "3"]
}

test "it lists stopped slights and apologies, apart from the retorts" {
  tab = survive_week()
  tab.click("Notebook")
  expect tab.texts(css("[aria-label='Stopped slights'] li")) == [
    "Tuesday: Pim’s promise about Bench stopped the dry towel.",
    "Wednesday: Bastien’s promise about Credit stopped the split custard.",
    "Friday: Bastien’s promise about Credit stopped the soufflé.",
    "Saturday: Odile’s promise about Hours stopped the birthday dinner.",
    "Saturday: Mimi’s promise about Respect stopped the gold star.",
  ]
  expect tab.texts(css("[aria-label=Apologies] li")) == [
    "Friday: Mimi, I’m sorry for what I said about the wedding tower.",
    "Saturday: Pim, I’m sorry for what I said about the nickname.",
  ]
}

test "a speech is copied just as it's shown" {
  tab = start()
  swallow(tab, times: 4)
  tab.click("Try to hold it in")
  shown = tab.texts(css(".speech p")).join("\n")
  tab.click("Notebook")
  tab.click("Copy this speech")
  expect tab.copied() == shown and tab.is_visible("Copied.")
}

fn heading(label: Str) -> Text { css("th button", showing: label) }

fn column(tab: BrowserTab, number: Int) -> List<Text> {
  tab.texts(css("tbody td:nth-child({number})"))
}

fn culprits_and_units(tab: BrowserTab) -> Text {
  (culprits, units) = (column(tab, 2), column(tab, 5))
  List.filled_by(culprits.size, at => "{culprits[at]} {units[at]}").join(", ")
}

test "“Units” sorts up and then down, and the notebook opens again in the week's order" {
  tab = open_save(save_on_evening(1, :monday, []))
  tab.click("Notebook")
  expect culprits_and_units(tab) == "Bastien 3, Mimi 2, Odile 4, Bastien 2"
  tab.click(heading("Units"))
  expect culprits_and_units(tab) == "Mimi 2, Bastien 2, Bastien 3, Odile 4"
  tab.click(heading("Units"))
  expect culprits_and_units(tab) == "Odile 4, Bastien 3, Mimi 2, Bastien 2"
  tab.click("Close")
  tab.click("Notebook")
  expect culprits_and_units(tab) == "Bastien 3, Mimi 2, Odile 4, Bastien 2"
}

test "a second heading's equal rows are in the week's order, and sorting makes no move" {
  save = save_on_evening(1, :monday, [])
  tab = open_save(save)
  screen = tab.screen()
  tab.click("Notebook")
  tab.click(heading("For"))
  expect culprits_and_units(tab) == "Bastien 3, Bastien 2, Mimi 2, Odile 4"
  tab.click(heading("Fate"))
  expect culprits_and_units(tab) == "Bastien 3, Odile 4, Bastien 2, Mimi 2"
  expect column(tab, 6) == ["Burst at Pim", "Burst at Pim", "Burst at Pim", "Still inside"]
  tab.click("Close")
  expect tab.screen() == screen and tab.stored(:local, save_key) == save.text()
}

test "Shift and a click adds a second heading, which settles the first one's ties" {
  tab = open_save(save_on_evening(1, :tuesday, []))
  tab.click("Notebook")
  tab.click(heading("For"))
  tab.key_down("shift")
  tab.click(heading("Units"))
  tab.key_up("shift")
  expect culprits_and_units(tab)
    == "Bastien 2, Bastien 3, Bastien 3, Mimi 2, Odile 3, Odile 4, Pim 2, Pim 3"
  expect column(tab, 4)[1..3] == ["Credit", "Respect"]
}

type Means = mouse | enter | space

fn press_heading(tab: BrowserTab, label: Str, means: Means) {
  if means == :mouse { tab.click(heading(label)) } else { tab.press_in(heading(label), means.name) }
}

// Zeros in front make numbers compare as words do.
fn sort_key(cell: Str) -> Text {
  if cell.to_int() is some(number) { number.zero_pad(9) } else { cell.lower_ascii() }
}

fn check_sorted(tab: BrowserTab, label: Str, direction: Str, in_week_order: [Text]) {
  expect tab.texts(css("th[aria-sort={direction}]")) == [label]
  expect tab.count(css("th[aria-sort$=scending]")) == 1
  rows = tab.texts(css("tbody tr"))
  expect rows.sorted() == in_week_order.sorted()

  place = tab.texts(css("th")).find("{label}") else panic("it's one of the headings")
  keys = column(tab, place + 1).map(cell => sort_key(cell))
  happened = rows.map(row => in_week_order.find(row) else panic("it's one of the rows"))
  for at in 1..rows.size {
    if keys[at - 1] == keys[at] {
      expect happened[at - 1] < happened[at]
    } else {
      expect (keys[at - 1] < keys[at]) == (direction == "ascending")
    }
  }
}

// Week 257 has 28 retorts, which is the most there can be, and the first week has every fate.
test "every heading that can be pressed sorts both ways, and lists each retort once" {
  set_time_limit(120s)
  is_longest = each(true, false)
  tab = if is_longest { open_save(save_on_evening(257, :sunday, [])) } else { survive_week() }
  save = tab.stored(:local, save_key)
  tab.click("Notebook")
  in_week_order = tab.texts(css("tbody tr"))
  expect Set.of(in_week_order).size == if is_longest { 28 } else { 23 }

  labels = tab.texts(css("th button"))
  expect labels == ["For", "Subject", "Units", "Fate"]
  for means in Means.all {
    for label in labels {
      for direction in ["ascending", "descending"] {
        press_heading(tab, label, means)
        check_sorted(tab, label, direction, in_week_order)
      }
    }
  }

  // A third press undoes the sort.
  tab.click(heading("Fate"))
  expect tab.texts(css("tbody tr")) == in_week_order and tab.stored(:local, save_key) == save
}
