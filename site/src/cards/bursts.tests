import test_tabs { css }
import ../playing { answer, carry_on, open_save, stances, start, swallow }
import ../weeks { save_on_evening, save_when }

test "a Monday of swallowing bursts at Pim, who did none of it" with test_tabs {
  tab = start()
  swallow(tab, times: 4)
  expect tab.is_visible("The Credit éclair creaks.")

  tab.click("Try to hold it in")
  expect tab.texts(css(".charge")) == [
    "I mind about the lemon tart and the royal “we”.",
    "And another thing! I mind about the butter order.",
  ]
  expect tab.has_text(
    css(".speech"),
    "Today you passed off my lemon tart as your own. And then you said “we”",
  )
  expect tab.count(css(".splat")) == 9 and tab.count(css(".splat.odile")) == 4
  expect tab.texts(css(".amount")) == ["0 of 8", "0 of 8", "0 of 8", "2 of 8"]
  expect stances(tab) == ["", "", "", ""]

  tab.click("Breathe")
  expect tab.texts(css(".point b")) == ["Wrong person −3"]
  expect tab.has_text(
    css(".point"),
    "The butter order? That was Odile. The lemon tart and the royal “we”? That was Bastien.",
  )
  expect tab.texts(css(".change")) == ["−3 goodwill with Pim"]
  expect tab.texts(css(".goodwill")) == ["5", "5", "5", "2"]
  expect tab.texts(css(".remembered")) == ["Pim is hurt, until you apologize."]
  expect stances(tab) == ["", "", "", "Hurt"]

  tab.click("Fetch a cloth")
  expect tab.count(css(".splat")) == 0
}

test "the slight that set an outburst off still gets its retort" with test_tabs {
  tab = start()

  // Wednesday's custard overfills Credit, and Thursday's magazine touches it.
  answer(tab, "...!.!!!.!..")
  carry_on(tab, times: 2)
  expect tab.texts(css(".point b")) == ["Fair +2", "Wrong person −1", "Too sweeping −1"]
  tab.click("Now, where were we?")
  tab.click(css(".swallow"))
  expect tab.texts(css(".credit .complaint q")) == ["I mind about the magazine."]
}

test "a quiet word's outburst starts small, and only its own éclair is “all out”" with test_tabs {
  tab = open_save(save_on_evening(3, :monday, []))
  tab.click(css(".topic", showing: "The break"))
  expect tab.texts(css(".line"))
    == ["You Odile, have you got a second? It’s only a small thing.", "Odile Go on."]

  tab.click("Try to hold it in")
  expect tab.texts(css(".hours .complaint")) == ["It’s all out."]
  expect tab.texts(css(".credit .complaint, .respect .complaint"))
    == ["Nothing to say.", "Nothing to say."]
}

test "a kindness from somebody who's hurt earns nothing, and its card says why" with test_tabs {
  tab = open_save(save_when(257, [], game => game.day == :friday and game.phase is :kindness(_)))
  expect tab.texts(css(".remembered")) == ["Bastien is still hurt, so it earns nothing."]
  expect tab.texts(css(".change")) == ["±0 goodwill with Bastien"]
  expect tab.texts(css(".goodwill"))[1] == "2"
}

test "a verdict of 0 gets no promise, and doesn't hurt" with test_tabs {
  tab = open_save(save_when(212, ["the sugar swan"], game => {
    game.day == :thursday and game.outburst()?.listener == :bastien
  }))

  tab.click("Breathe")
  expect tab.texts(css(".change")) == ["±0 goodwill with Bastien"]
  expect stances(tab)[1] == "" and tab.count(css(".remembered")) == 0
}

const fib = "Well, that’s just a fib, and you know it."

test "Mimi objects to a sweeping accusation without saying that she's hurt" with test_tabs {
  tab = open_save(save_when(167, [], game => {
    game.day == :thursday and game.outburst()?.listener == :mimi
  }))

  tab.click("Breathe")
  expect tab.has_text(css(".overblown"), fib)
  expect tab.texts(css(".change")) == ["+1 goodwill with Mimi"]
  expect tab.texts(css(".remembered")) == ["Mimi promises to be careful about Respect."]
  expect not tab.has_text(css(".story"), "hurt")
}

test "she objects in the same words when she is hurt, and the card says so" with test_tabs {
  tab = open_save(save_when(10, [], game => {
    game.day == :friday and game.outburst()?.subject == :credit
  }))

  tab.click("Breathe")
  expect tab.has_text(css(".overblown"), fib)
  expect tab.texts(css(".change")) == ["−3 goodwill with Mimi"]
  expect tab.texts(css(".remembered")) == ["Mimi is hurt, until you apologize."]
}
