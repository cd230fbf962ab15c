import test_tabs { css }
import ./playing { carry_on, start }

test "whoever is talking stands in the kitchen, and reacts" with test_tabs {
  tab = start()
  expect tab.attribute(css(".visitor"), "aria-label") == "Bastien, looking smug"
  tab.click(css(".say"))
  expect tab.attribute(css(".visitor"), "aria-label") == "Bastien, looking cross"
  carry_on(tab)
  tab.click(css(".swallow"))
  expect tab.texts(css(".nameplate")) == ["Mimi, front of house"]
  expect tab.attribute(css(".you [data-mood]"), "data-mood") == "gulping"
}
