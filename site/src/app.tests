import test_tabs { css }
import ./playing { answer, carry_on, speak, start, swallow }

with test_tabs

test "the first Monday goes as README.md shows" {
  tab = start()
  expect tab.has_text(css(".story"), "It is your lemon tart.")
  tab.click(css(".choice", showing: "Swallow it"))
  expect tab.is_visible("You pipe 3 units into the Credit éclair.")
  tab.click("Carry on")
  swallow(tab, times: 3)
  expect tab.texts(css(".credit .amount")) == ["9 of 8"]

  tab.click("Try to hold it in")
  expect tab.texts(css(".speech p"))[..3] == [
    "Oh, are we discussing who did what? Good. Let’s.",
    "You’ll do, Pim. You’re nearest.",
    "I mind about the lemon tart and the royal “we”.",
  ]
  tab.click("Breathe")
  expect tab.is_visible("−3 goodwill with Pim")
  expect tab.is_visible("Pim is hurt, until you apologize.")
}

test "a retort shows both its prices, and saying it gets a comeback" {
  tab = start()
  expect tab.texts(css(".choice small"))
    == ["−2 goodwill with Bastien", "Gets a promise about Credit", "3 units into Credit"]
  tab.click(css(".say"))
  expect tab.texts(css(".line q")) == [
    "It came to you on a tray. I was carrying it.",
    "In the dream, you were a good deal quieter.",
  ]
  expect tab.texts(css(".change")) == ["−2 goodwill with Bastien"]
}

test "the player is warned before overfilling an éclair, and told what merged" {
  tab = start()
  swallow(tab, times: 2)
  expect tab.count(css(".story .risk")) == 0
  swallow(tab)
  expect tab.texts(css(".story .risk")) == ["It will be overfull"]
  tab.click(css(".swallow"))
  expect tab.texts(css(".setting"))
    == ["You pipe 2 units into the Credit éclair. The lemon tart and the royal “we” run together."]
  expect tab.is_visible("It’s overfull, and will burst at whoever next touches the subject.")
}

test "there's no warning about an éclair that will be exactly full" {
  tab = start()
  answer(tab, "!.!!....!")
  carry_on(tab)
  expect tab.texts(css(".swallow small")) == ["2 units into Hours"]
  tab.click(css(".swallow"))
  expect tab.texts(css(".hours .amount")) == ["8 of 8"] and tab.count(css(".story .risk")) == 0
}

test "the morning reports only what hardened overnight" {
  tab = start()
  swallow(tab, times: 2)
  speak(tab)
  swallow(tab)
  expect tab.texts(css(".change")) == ["+1 goodwill with Pim"]
  carry_on(tab, times: 2)
  expect tab.texts(css(".overnight del")) == ["I mind about the lemon tart and the royal “we”."]
  expect tab.texts(css(".overnight strong")) == ["You keep taking the credit for my work."]
}

test "the keys make the moves, but only when they fit and no dialog is open" {
  tab = start()
  for key in ["right", "2", "2", "1", "right", "1", "right"] { tab.press(key) }
  expect tab.is_focused(css(".story"))
  tab.click("How to play")
  tab.press("2")
  tab.press("escape")
  expect tab.texts(css(".amount")) == ["3 of 8", "0 of 8", "0 of 8", "0 of 8"]
  expect tab.texts(css(".goodwill")) == ["5", "5", "4", "5"]
}

test "a key that's held down makes one move" {
  tab = start()
  swallow(tab, times: 4)
  tab.key_down("right")
  for _ in 0..3 { tab.key_repeat("right") }
  tab.key_up("right")
  expect tab.is_visible("Breathe")
}

test "a double click makes one move" {
  tab = start()
  tab.double_click(css(".swallow"))
  expect tab.count(css(".counter .dollop")) == 3 and tab.is_visible("Of course.")
  tab.double_click("Carry on")
  expect tab.count(css(".counter .dollop")) == 3 and tab.is_visible(css(".swallow"))
}

test "no amount of clicking about breaks the page" {
  set_time_limit(120s)
  start().run_random_steps(150)
}
