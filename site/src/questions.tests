import test_tabs { BrowserTab, css, open_tab }
import ./playing { carry_on, choose_week, open_save, save_key, start, swallow }
import ./weeks { save_on_evening }

with test_tabs

test "starting over asks first" {
  tab = start()
  swallow(tab)
  tab.click("Start over")
  tab.click("Keep going")
  expect tab.count(css(".counter .dollop")) == 3
  tab.click("Start over")
  tab.click("Back to Monday")
  expect tab.count(css(".counter .dollop")) == 0 and tab.is_visible("Tie your apron")
}

test "declining leaves a finished week as it was, and there's a way back to the first" {
  tab = open_save(save_on_evening(155, :sunday, ["the butter order", "the sandwich"]))
  carry_on(tab)
  (screen, saved) = (tab.screen(), tab.stored(:local, save_key))
  tab.click("Notebook")
  speeches = tab.texts(css(".speech"))
  tab.click("Close")

  for button in ["Try this week again", "Work a different week"] {
    tab.click(button)
    tab.click("Keep going")
    tab.click(button)
    tab.press("escape")
    expect tab.screen() == screen and tab.stored(:local, save_key) == saved
  }

  tab.click("Notebook")
  expect not speeches.is_empty() and tab.texts(css(".speech")) == speeches
  tab.click("Close")

  expect tab.texts(css(".week")) == ["Week 155"]
  tab.click("Work a different week")
  expect tab.has_text(css("dialog"), "This week will be forgotten")
  tab.type("Week number", "1")
  tab.click("Start that week")
  expect tab.texts(css(".week, .story h2")) == ["Week 1", "Monday"]
  expect tab.is_focused(css(".story"))
  carry_on(tab)
  expect tab.has_text(css(".story"), "lemon tart")
}

test "a question is withdrawn if another tab moves on while it's open" {
  first = start()
  second = open_tab("/")
  for (question, move) in [("Start over", css(".swallow")), ("Choose a week", css(".carry-on"))] {
    first.click(question)
    expect first.count(css("dialog")) == 1
    second.click(move)
    expect first.count(css("dialog")) == 0 and first.screen() == second.screen()
  }
}

test "the box starts with a shuffled week, drawn afresh each time" {
  tab = start()
  var drawn = Set<Int>()
  for _ in 0..3 {
    tab.click("Choose a week")
    number = tab.value("Week number").to_int() else panic("the box should hold a number")
    tab.press("enter")
    expect 2 <= number <= 1_000_001 and tab.texts(css(".week")) == ["Week {number}"]
    drawn.add(number)
  }

  expect drawn.size == 3
}

test "the box refuses anything but a week's number, and typing in it makes no move" {
  tab = start()
  screen = tab.screen()
  tab.click("Choose a week")
  for typed in ["", "0", "-5", "1.5", "abc", "1000002"] {
    tab.type("Week number", typed)
    expect tab.count(css("dialog [role=alert]")) == 0
    tab.click("Start that week")
    expect tab.texts(css("dialog [role=alert]"))
      == ["Enter a whole number from 1 to 1000001, in digits."]
  }

  tab.type("Week number", "12")
  tab.press("escape")
  expect tab.screen() == screen and tab.texts(css(".goodwill")) == ["5", "5", "5", "5"]
  choose_week(tab, "1000001")
  expect tab.texts(css(".week, .story h2")) == ["Week 1000001", "Monday"]
}

test "choosing the week in play starts it over" {
  tab = start()
  swallow(tab)
  choose_week(tab, " 1 ")
  expect tab.is_visible("Tie your apron")
  expect tab.stored(:local, save_key) == `{"rules":2,"week":1,"moves":[]}`
}

test "keys make no move while a question is open, even after a click outside it" {
  tab = start()
  saved = tab.stored(:local, save_key)
  tab.click(each("Start over", "Choose a week"))
  for key in ["1", "tab", "2", "tab", "1", "tab", "2"] { tab.press(key) }
  tab.point_at(css("dialog"), -50.0, -50.0)
  tab.pointer_down()
  tab.pointer_up()
  tab.press("1")
  expect tab.count(css("dialog")) == 1 and tab.stored(:local, save_key) == saved
}

test "holding Enter down on a button doesn't also accept its question" {
  tab = start()
  saved = tab.stored(:local, save_key)
  tab.focus(each("Start over", "Choose a week"))
  tab.key_down("enter")
  expect tab.count(css("dialog")) == 1
  for _ in 0..4 { tab.key_repeat("enter") }
  tab.key_up("enter")
  expect tab.stored(:local, save_key) == saved
}

// `type` would clear the box first, which a player doesn't.
fn press_keys(tab: BrowserTab, keys: Str) {
  for key in keys.chars { tab.press("{key}") }
}

test "typing replaces the suggested week, and an entry that's been refused" {
  tab = start()
  tab.click("Choose a week")
  press_keys(tab, "15")
  expect tab.value("Week number") == "15"
  tab.press("enter")
  expect tab.texts(css(".week, .story h2")) == ["Week 15", "Monday"]

  tab.click("Choose a week")
  press_keys(tab, "0")
  tab.press("enter")
  expect tab.count(css("dialog [role=alert]")) == 1
  press_keys(tab, "7")
  expect tab.value("Week number") == "7"
  tab.press("enter")
  expect tab.texts(css(".week, .story h2")) == ["Week 7", "Monday"]
}

test "whatever is refused is replaced by the next thing typed, however it was sent" {
  tab = start()
  tab.click("Choose a week")
  is_by_mouse = each(false, true)
  for typed in ["0", "abc", "1000002", "0"] {
    press_keys(tab, typed)
    if is_by_mouse { tab.click("Start that week") } else { tab.press("enter") }
    expect tab.value("Week number") == typed and tab.count(css("dialog [role=alert]")) == 1
  }
}
