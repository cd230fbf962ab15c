import test_tabs { css, open_tab }
import ./playing { carry_on, open_save, save_key, start }
import ./saves { save_on_evening }

with test_tabs

test "declining leaves a finished week as it was" {
  tab = open_save(save_on_evening(155, :sunday, ["the butter order", "the sandwich"]))
  carry_on(tab)
  (screen, saved) = (tab.screen(), tab.stored(:local, save_key))
  tab.click("Notebook")
  speeches = tab.texts(css(".speech"))
  tab.click("Close")

  for button in ["Try this week again"] {
    tab.click(button)
    tab.click("Keep going")
    tab.click(button)
    tab.press("escape")
    expect tab.screen() == screen and tab.stored(:local, save_key) == saved
  }

  tab.click("Notebook")
  expect not speeches.is_empty() and tab.texts(css(".speech")) == speeches
}

test "a question is withdrawn if another tab moves on while it's open" {
  first = start()
  second = open_tab("/")
  first.click("Start over")
  expect first.count(css("dialog")) == 1
  second.click(css(".swallow"))
  expect first.count(css("dialog")) == 0 and first.is_visible("Of course.")
}
