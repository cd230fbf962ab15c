import test_tabs { css }
import ../playing { answer, carry_on, start, swallow }

test "a Monday of swallowing bursts at Pim, who did none of it" with test_tabs {
  tab = start()
  swallow(tab, times: 4)
  expect tab.is_visible("The Credit éclair creaks.")

  tab.click("Try to hold it in")
  expect tab.texts(css(".charge")) == [
    "I mind about the lemon tart and the royal “we”.",
    "And another thing! I mind about the butter order.",
  ]
  expect tab.has_text(
    css(".speech"),
    "Today you passed off my lemon tart as your own. And then you said “we”",
  )
  expect tab.count(css(".splat")) == 9 and tab.count(css(".splat.odile")) == 4
  expect tab.texts(css(".amount")) == ["0 of 8", "0 of 8", "0 of 8", "2 of 8"]

  tab.click("Breathe")
  expect tab.texts(css(".point b")) == ["Wrong person −3"]
  expect tab.has_text(
    css(".point"),
    "The butter order? That was Odile. The lemon tart and the royal “we”? That was Bastien.",
  )
  expect tab.texts(css(".change")) == ["−3 goodwill with Pim"]
  expect tab.texts(css(".goodwill")) == ["5", "5", "5", "2"]

  tab.click("Fetch a cloth")
  expect tab.count(css(".splat")) == 0
}

test "the slight that set an outburst off still gets its retort" with test_tabs {
  tab = start()

  // Wednesday's custard overfills Credit, and Thursday's magazine touches it.
  answer(tab, "...!.!.!...!..")
  carry_on(tab, times: 2)
  expect tab.texts(css(".point b")) == ["Fair +2", "Wrong person −1", "Too sweeping −1"]
  tab.click("Now, where were we?")
  tab.click(css(".swallow"))
  expect tab.texts(css(".credit .complaint q")) == ["I mind about the magazine."]
}
