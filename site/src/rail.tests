import test_tabs { BrowserTab, css }
import ./playing { answer, carry_on, open_save, speak, start }
import ./weeks { save_on_evening }

test "the rail follows the day's scenes and everybody's goodwill" with test_tabs {
  tab = start()
  expect tab.texts(css(".ticket"))
    == ["Credit Bastien", "Respect Mimi", "Credit Odile", "Credit Bastien", "Credit Pim ♥"]
  speak(tab, times: 3)
  expect tab.count(css(".ticket.done")) == 3
  carry_on(tab)
  expect tab.texts(css("[aria-current=step]")) == ["Credit Pim ♥"]
  expect tab.texts(css(".goodwill")) == ["2", "4", "4", "6"]
  expect tab.texts(css(".low .goodwill")) == ["2"]

  carry_on(tab)
  expect tab.texts(css("[aria-label=Tomorrow] b"))
    == ["Bench", "Hours", "Hours", "Respect", "Bench"]
  carry_on(tab)
  expect tab.texts(css("[aria-current=date]")) == ["Tue"]
  expect tab.texts(css(".ticket b")) == ["Bench", "Hours", "Hours", "Respect", "Bench"]
  expect tab.count(css(".ticket.done")) == 0
}

// The tickets that are marked, counting from 1.
fn marked(tab: BrowserTab) -> List<Int> {
  tickets = tab.texts(css(".ticket"))
  [1, 2, 3, 4, 5].filter(number => tickets[number - 1].ends_with("Promised"))
}

test "each promise marks the ticket that it would stop, until it has" with test_tabs {
  tab = start()
  expect marked(tab).is_empty()
  tab.click(css(".say"))
  expect marked(tab) == [4]
  answer(tab, "..")
  expect marked(tab).is_empty()

  other = open_save(save_on_evening(1, :tuesday, ["the royal “we”", "the four o’clock start"]))
  expect marked(other) == [1, 2]
  carry_on(other)
  expect marked(other) == [1, 2]
}

test "a mark stays on its slight through an outburst, until the verdict" with test_tabs {
  tab = open_save(save_on_evening(12, :tuesday, ["the work experience"]))
  expect tab.texts(css("[aria-label=Tomorrow] .ticket"))[1..3]
    == ["Respect Mimi Promised", "Respect Mimi"]
  answer(tab, ".")
  for _ in 0..2 {
    expect marked(tab) == [2]
    carry_on(tab)
  }

  expect marked(tab).is_empty()
}
