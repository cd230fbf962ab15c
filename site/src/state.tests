import test_tabs { css, open_tab }
import ./playing { start, swallow }

with test_tabs

test "a reload picks the week up, even in the middle of an outburst" {
  tab = start()
  swallow(tab, times: 4)
  tab.click("Try to hold it in")
  tab.reload()
  tab.click("Breathe")
  tab.reload()
  expect tab.texts(css(".goodwill")) == ["5", "5", "5", "2"]
  expect tab.texts(css(".amount")) == ["0 of 8", "0 of 8", "0 of 8", "2 of 8"]
}

test "two tabs play the same week" {
  first = start()
  second = open_tab("/")
  first.click(css(".swallow"))
  second.click("Carry on")
  first.click(css(".swallow"))
  expect second.texts(css(".amount")) == ["3 of 8", "0 of 8", "0 of 8", "2 of 8"]
}

test "a save that can't be read gives a fresh week" {
  tab = start()
  tab.store(:local, "everything-you-didnt-say", "custard")
  tab.reload()
  tab.click("Tie your apron")
  expect tab.is_visible(css(".swallow"))
}

test "starting over asks first" {
  tab = start()
  swallow(tab)
  tab.click("Start over")
  tab.click("Keep going")
  expect tab.count(css(".counter .dollop")) == 3
  tab.click("Start over")
  tab.click("Back to Monday")
  expect tab.count(css(".counter .dollop")) == 0 and tab.is_visible("Tie your apron")
}
