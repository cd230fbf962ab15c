import test_tabs { css }
import ./playing { start }

test "the rules sheet gives the numbers that the game is proved to use" with test_tabs {
  tab = start()
  tab.click("How to play")
  expect tab.has_text(css("dialog"), "Each coworker starts with 5 goodwill")
  expect tab.has_text(css("dialog"), "An éclair with more than 8 units bursts")
}
