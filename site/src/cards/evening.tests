import test_tabs { css }
import ../playing { carry_on, speak, start, swallow }

with test_tabs

test "a quiet word does what its button says, and isn't offered again" {
  tab = start()
  swallow(tab, times: 3)
  speak(tab)
  carry_on(tab)
  expect tab.texts(css(".topic b")) == ["The butter order", "The lemon tart", "The name badge"]
  expect tab.texts(css(".topic small"))
    == ["4 out of Credit, +1 ♥", "3 out of Credit, +1 ♥", "2 out of Respect, +1 ♥"]

  tab.click(css(".topic", showing: "The butter order"))
  expect tab.texts(css(".amount")) == ["3 of 8", "0 of 8", "0 of 8", "2 of 8"]
  expect tab.texts(css(".change")) == ["+1 goodwill with Odile"]
  expect tab.texts(css(".goodwill")) == ["6", "4", "5", "6"]

  carry_on(tab, times: 2)
  speak(tab, times: 2)
  carry_on(tab)
  speak(tab, times: 2)
  expect tab.texts(css(".topic b")) == ["The lemon tart", "The name badge"]
}

test "someone who has said everything has nothing to bring up" {
  tab = start()
  speak(tab, times: 4)
  carry_on(tab)
  expect tab.is_visible("There’s nothing on your chest but flour.")
    and tab.count(css(".topic")) == 0
}

test "the arrow key can't skip a quiet word" {
  tab = start()
  swallow(tab, times: 4)
  for _ in 0..6 { tab.press("right") }
  expect tab.texts(css(".topic b")) == ["The name badge"]
}

test "a topic in an overfull éclair says that it will burst, and does" {
  tab = start()
  swallow(tab, times: 3)
  speak(tab)

  // Nothing more is said until Wednesday evening, when Bastien's custard has overfilled Credit.
  while not tab.is_visible("The split custard") {
    if tab.is_visible(css(".swallow")) { swallow(tab) } else { carry_on(tab) }
  }

  expect tab.texts(css(".topic", showing: "The butter order"))
    == ["The butter order Credit will burst"]
  tab.click(css(".topic", showing: "The butter order"))
  carry_on(tab, times: 2)
  expect tab.texts(css(".point b")) == ["Fair +1", "Wrong person −2"]
  expect tab.texts(css(".change")) == ["−1 goodwill with Odile"]
}
