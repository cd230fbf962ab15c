// The line of a speech that's for its listener alone, as the page shows it.
import test_tabs { BrowserTab, css }
import ../playing { carry_on, open_save, swallow }
import ../rules/kitchen { Day, Subject }
import ../weeks { save_on_evening, save_when }

with test_tabs

fn open_speech(week: Int, day: Day, subject: Subject) -> BrowserTab {
  open_save(save_when(week, [], game => game.day == day and game.outburst()?.subject == subject))
}

fn second_paragraphs(tab: BrowserTab) -> List<Text> { tab.texts(css(".speech p:nth-child(2)")) }

test "somebody who did none of it is told so, between the opening and the first accusation" {
  tab = open_speech(1, :monday, :credit)
  beginning: List<Text> = [
    "Oh, are we discussing who did what? Good. Let’s.",
    "You’ll do, Pim. You’re nearest.",
    "I mind about the lemon tart and the royal “we”.",
  ]
  expect tab.texts(css(".speech p"))[..3] == beginning

  tab.click("Breathe")
  expect tab.texts(css(".change")) == ["−3 goodwill with Pim"]
  tab.click("Notebook")
  expect tab.texts(css(".speech p"))[..3] == beginning
  tab.click("Copy this speech")
  expect tab.copied() is some(copied) and copied.starts_with("{beginning.join("\n")}\n")
}

test "the listener's small slight is named, and not somebody else's larger one" {
  tab = open_speech(1, :thursday, :respect)
  expect second_paragraphs(tab) == ["Don’t think that I’ve forgotten the nickname, Pim."]
  expect tab.has_text(css(".speech"), "explained to me what an egg is")
}

test "of the listener's slights, the one with the most units is named" {
  tab = open_speech(11, :wednesday, :bench)
  expect second_paragraphs(tab) == ["Don’t think that I’ve forgotten the wet pans, Pim."]
  tab.click("Breathe")
  expect tab.texts(css(".change")) == ["+1 goodwill with Pim"]
}

test "of equals, the first to happen is named, whichever the evidence comes to first" {
  tab = open_speech(35, :wednesday, :credit)
  expect second_paragraphs(tab) == ["Don’t think that I’ve forgotten the sugar swan, Mimi."]
  evidence = tab.texts(css(".evidence"))
  expect evidence[0].contains("blamed my piping") and evidence[1].contains("my sugar swan")
}

test "a quiet word's outburst names the worst slight, which needn't be its topic" {
  tab = open_save(save_on_evening(3, :monday, []))
  tab.click(css(".topic", showing: "The break"))
  tab.click("Try to hold it in")
  expect second_paragraphs(tab) == ["Don’t think that I’ve forgotten the new menu, Odile."]
}

test "the slight that sets a speech off isn't named, even after it's been swallowed" {
  tab = open_speech(15, :thursday, :credit)
  expect second_paragraphs(tab) == ["You’ll do, Bastien. You’re nearest."]
  shown = tab.texts(css(".speech p"))
  carry_on(tab, times: 2)
  swallow(tab)
  expect tab.texts(css(".credit .complaint q")) == ["I mind about the lemon tart."]

  while tab.texts(css(".story h2")) != ["Friday"] {
    if tab.count(css(".swallow")) > 0 { swallow(tab) } else { carry_on(tab) }
  }

  tab.click("Notebook")
  expect tab.texts(css(".transcript h3"))[0] == "To Bastien, on Thursday"
  expect tab.texts(css(".speech p"))[..shown.size] == shown
}

test "nor is it named for being the listener's worst, and a reload shows the same speech" {
  tab = open_speech(15, :friday, :bench)
  expect second_paragraphs(tab) == ["Don’t think that I’ve forgotten the mop bucket, Pim."]
  shown = tab.texts(css(".speech p"))
  tab.reload()
  expect tab.texts(css(".speech p")) == shown and tab.count(css(".notice")) == 0
}

test "a slight that an earlier speech aired isn't named again" {
  // Pim's wet pans (4 units) burst at Mimi on Thursday.
  tab = open_speech(35, :friday, :bench)
  expect second_paragraphs(tab) == ["Don’t think that I’ve forgotten the dry towel, Pim."]
}
