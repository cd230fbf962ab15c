import test_tabs { css }
import ./playing { start, survive_week, swallow }

with test_tabs

test "the notebook starts empty" {
  tab = start()
  tab.click("Notebook")
  expect tab.is_visible("Nobody has said anything yet. Give them a minute.")
  tab.click("Close")
  expect tab.count(css("dialog")) == 0
}

test "it traces each of the week's retorts to its fate" {
  tab = survive_week()
  tab.click("Notebook")
  expect tab.texts(css(".transcript h3")) == ["To Bastien, on Thursday", "To Pim, on Sunday"]
  fates = tab.texts(css("tbody td:last-child"))
  expect fates.size == 28 and fates[27] == "Still inside"
  expect fates[1..5] == ["Said at once", "Let out quietly", "Burst at Bastien", "Burst at Pim"]
  expect tab.texts(css("tbody td"))[..5]
    == ["Monday", "Bastien", "It came to you on a tray. I was carrying it.", "Credit", "3"]
}

test "a speech is copied just as it's shown" {
  tab = start()
  swallow(tab, times: 4)
  tab.click("Try to hold it in")
  shown = tab.texts(css(".speech p")).join("\n")
  tab.click("Notebook")
  tab.click("Copy this speech")
  expect tab.copied() == shown and tab.is_visible("Copied.")
}
