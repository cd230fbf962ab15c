import test_tabs { css }
import ./playing { carry_on, speak, start, swallow }

with test_tabs

test "each éclair draws a dollop for each unit, marked with its culprit and grouped in lumps" {
  tab = start()
  expect tab.count(css(".counter .dollop")) == 0 and tab.count(css(".counter .vacancy")) == 32
  swallow(tab, times: 3)
  expect tab.count(css(".overfull")) == 0 and tab.count(css(".counter .credit .vacancy")) == 1
  tab.click(css(".swallow"))
  expect tab.texts(css(".amount")) == ["9 of 8", "0 of 8", "0 of 8", "2 of 8"]
  expect tab.texts(css(".counter .credit .dollop")).join("") == "BBBBBOOOO"
  expect tab.texts(css(".counter .respect .dollop.mimi")).join("") == "MM"
  expect tab.texts(css(".counter .credit .weight")) == ["5", "4"]
  expect tab.count(css(".counter .credit .cream")) == 2
  expect tab.count(css(".counter .straining")) == 1
    and tab.count(css(".counter .credit .overfull")) == 1
}

test "a lump is drawn harder once it has set" {
  tab = start()
  swallow(tab, times: 2)
  speak(tab)
  swallow(tab)
  expect tab.count(css(".counter .cream.particular")) == 2
  carry_on(tab, times: 2)
  expect tab.count(css(".counter .credit .cream.habitual")) == 1
  expect tab.texts(css(".complaint q"))
    == ["You keep taking the credit for my work.", "I mind about the name badge."]
}

test "an overfull éclair's label fits under it on a phone" {
  tab = start()
  tab.resize(320, 568)
  swallow(tab, times: 4)
  expect tab.texts(css(".credit .amount")) == ["9 of 8"]
  expect not tab.overflows_horizontally(css(".place header"))
}
