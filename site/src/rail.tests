import test_tabs { css }
import ./playing { carry_on, speak, start }

test "the rail follows the day's scenes and everybody's goodwill" with test_tabs {
  tab = start()
  expect tab.texts(css(".ticket"))
    == ["Credit Bastien", "Respect Mimi", "Credit Odile", "Credit Bastien", "Credit Pim ♥"]
  speak(tab, times: 3)
  expect tab.count(css(".ticket.done")) == 3
  carry_on(tab)
  expect tab.texts(css("[aria-current=step]")) == ["Credit Pim ♥"]
  expect tab.texts(css(".goodwill")) == ["2", "4", "4", "6"]
  expect tab.texts(css(".low .goodwill")) == ["2"]

  carry_on(tab)
  expect tab.texts(css("[aria-label=Tomorrow] b"))
    == ["Bench", "Hours", "Hours", "Respect", "Bench"]
  carry_on(tab)
  expect tab.texts(css("[aria-current=date]")) == ["Tue"]
  expect tab.texts(css(".ticket b")) == ["Bench", "Hours", "Hours", "Respect", "Bench"]
  expect tab.count(css(".ticket.done")) == 0
}
