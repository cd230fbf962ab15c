import test_tabs { css }
import ../playing { carry_on, speak, start, survive_week, swallow }

with test_tabs

test "a week that's survived accounts for every unit" {
  tab = survive_week()
  expect tab.is_visible("Light as choux")
  expect tab.texts(css(".summary")) == ["You said 12 retorts on the spot, and swallowed 47 units."]
  expect tab.texts(css(".tally li")) == ["20 let out quietly", "18 on the walls", "9 never said"]
  expect tab.texts(css(".amount")) == ["0 of 8", "2 of 8", "0 of 8", "7 of 8"]
  expect tab.texts(css(".goodwill")) == ["1", "3", "2", "3"]

  tab.click("Work a different week")
  expect tab.texts(css(".goodwill")) == ["5", "5", "5", "5"] and tab.count(css(".dollop")) == 0
  shuffled = tab.texts(css(".ticket b"))
  expect shuffled != ["Credit", "Respect", "Credit", "Credit", "Credit"]

  tab.click("Start over")
  tab.click("Back to Monday")
  expect tab.texts(css(".ticket b")) == shuffled
}

test "the retort that ends the job comes with a warning" {
  tab = start()
  speak(tab, times: 4)
  carry_on(tab, times: 3)
  swallow(tab)
  expect tab.texts(css(".say .risk")) == ["You’ll be let go"]
  speak(tab)
  expect tab.is_visible("Let go on a Tuesday")
  expect tab.is_visible("Odile has no goodwill left. You hang up your apron.")
  expect tab.texts(css(".tally b")) == ["0", "0", "3"]

  tab.click("Try this week again")
  expect tab.texts(css(".ticket b")) == ["Credit", "Respect", "Credit", "Credit", "Credit"]
}

expect [12, 13, 20, 21].map(ending_for) == [:light, :heavy, :heavy, :leaden]
