import test_tabs { css }
import ./playing { carry_on, start }

test "whoever is talking stands in the kitchen, and reacts" with test_tabs {
  tab = start()
  expect tab.attribute(css(".visitor"), "aria-label") == "Bastien, looking smug"
  tab.click(css(".say"))
  expect tab.attribute(css(".visitor"), "aria-label") == "Bastien, looking cross"
  carry_on(tab)
  tab.click(css(".swallow"))
  expect tab.texts(css(".nameplate")) == ["Mimi, front of house"]
  expect tab.attribute(css(".you [data-mood]"), "data-mood") == "gulping"
}

test "a phone shows the éclair that's being filled, and nothing runs off its side" with test_tabs {
  tab = start()
  expect not tab.is_visible(css(".close-up"))
  tab.resize(360, 740)
  tab.click(css(".swallow"))
  expect tab.is_visible(css(".close-up.credit")) and tab.count(css(".close-up .dollop")) == 3
  expect not tab.overflows_horizontally(css(".rail"))
  expect not tab.overflows_horizontally(css(".story"))
  expect not tab.overflows_horizontally(css("html"))
}
