import test_tabs { css, open_tab }
import ./playing { start }

test "the rules sheet gives the numbers that the game is proved to use" with test_tabs {
  tab = start()
  tab.click("How to play")
  expect tab.has_text(css("dialog"), "Each coworker starts with 5 goodwill")
  expect tab.has_text(css("dialog"), "An éclair with more than 8 units bursts")
}

test "it says what decides the ending" with test_tabs {
  tab = start()
  tab.click("How to play")
  expect tab.has_text(css("dialog"), "up to 12 units left in all, and you’re “Light as choux”")
  expect tab.has_text(css("dialog"), "With up to 20, you’re “Holding together”")
  expect tab.has_text(css("dialog"), "any one éclair over 8 units, you’re “The perfect employee”")
}

test "it says that a hardened complaint can soften" with test_tabs {
  tab = start()
  tab.click("How to play")
  expect tab.has_text(css("dialog"), "can still soften when a remark is let out of its lump.")
}

test "it explains promises, hurt and apologies, as the first card does briefly" with test_tabs {
  tab = open_tab("/")
  for word in ["promise", "hurt", "apologize"] { expect tab.has_text(css(".story"), word) }
  tab.click("How to play")
  expect tab.has_text(css("dialog"), "They catch themselves, which earns 1 goodwill")
  expect tab.has_text(css("dialog"), "A verdict below zero hurts its listener.")
  expect tab.has_text(css("dialog"), "for all that hurt them. That earns 1 goodwill.")
  expect tab.has_text(css("dialog"), "still hurt, “Light as choux” becomes “Holding together”.")
}
