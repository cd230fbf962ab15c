import test_tabs { css }
import ../playing { answer, carry_on, open_save, speak, stances, start, swallow, work_day }
import ../rules/kitchen { Subject }
import ../weeks { save_on_evening }

with test_tabs

test "a quiet word does what its button says, and isn't offered again" {
  tab = start()
  swallow(tab, times: 3)
  speak(tab)
  carry_on(tab)
  expect tab.texts(css(".topic b")) == ["The butter order", "The lemon tart", "The name badge"]
  expect tab.texts(css(".topic small")) == [
    "Lets 4 units out of Credit, +1 ♥",
    "Lets 3 units out of Credit, +1 ♥",
    "Lets 2 units out of Respect, +1 ♥",
  ]

  tab.click(css(".topic", showing: "The butter order"))
  expect tab.texts(css(".amount")) == ["3 of 8", "0 of 8", "0 of 8", "2 of 8"]
  expect tab.texts(css(".change")) == ["+1 goodwill with Odile"]
  expect tab.texts(css(".goodwill")) == ["6", "4", "5", "6"]

  carry_on(tab, times: 2)
  speak(tab, times: 2)
  carry_on(tab)
  speak(tab)
  carry_on(tab)
  expect tab.texts(css(".topic b")) == ["The lemon tart", "The name badge"]
}

test "a quiet word about a soft complaint comes out easily, and earns goodwill" {
  tab = open_save(save_on_evening(1, :monday, []))
  expect tab.is_visible("There’s time for one quiet word, or one apology.")
  tab.click(css(".topic", showing: "The name badge"))
  expect tab.texts(css(".own q"))
    == ["Can I say something? You made me a badge that says “Joan”, and it stung."]
  expect tab.has_text(css(".story"), "It was still soft, and came out easily.")
  expect tab.texts(css(".change")) == ["+1 goodwill with Mimi"]
}

test "a quiet word about one that has begun to set takes scraping, and earns nothing" {
  tab = open_save(save_on_evening(1, :wednesday, []))
  tab.click(css(".topic", showing: "The name badge"))
  expect tab.texts(css(".own q"))
    == ["I’ve been going over and over this. You made me a badge that says “Joan”."]
  expect tab.has_text(css(".story"), "It had begun to set, and took some scraping.")
  expect tab.texts(css(".change")) == ["±0 goodwill with Mimi"]
}

test "a quiet word about one that has gone hard scratches, and costs goodwill" {
  tab = open_save(save_on_evening(7, :wednesday, []))
  tab.click(css(".topic", showing: "The tweezers"))
  expect tab.texts(css(".own q"))
    == ["You did your eyebrows with my gold-leaf tweezers, which is absolutely typical."]
  expect tab.has_text(css(".story"), "It had gone hard, and it scratched on the way out.")
  expect tab.texts(css(".change")) == ["−1 goodwill with Mimi"]
}

test "someone who has said everything has nothing to bring up" {
  tab = start()
  speak(tab, times: 3)
  carry_on(tab, times: 2)
  expect tab.is_visible("There’s nothing on your chest but flour.")
    and tab.count(css(".topic")) == 0
}

test "the arrow key can't skip a quiet word" {
  tab = start()
  swallow(tab, times: 4)
  for _ in 0..6 { tab.press("right") }
  expect tab.texts(css(".topic b")) == ["The name badge"]
}

test "a topic in an overfull éclair says that it will burst, and does" {
  // Bastien's custard has overfilled Credit.
  tab = open_save(save_on_evening(1, :wednesday, ["the royal “we”", "the egg lecture"]))
  expect tab.texts(css(".topic", showing: "The butter order"))
    == ["The butter order Credit will burst, −1 ♥ Will hurt Odile"]
  tab.click(css(".topic", showing: "The butter order"))
  carry_on(tab, times: 2)
  expect tab.texts(css(".point b")) == ["Fair +1", "Wrong person −2"]
  expect tab.texts(css(".change")) == ["−1 goodwill with Odile"]
}

test "a complaint that has gone hard looks it, costs goodwill, and can cost the job" {
  tab = start()
  work_day(tab, "...!", "The butter order")
  work_day(tab, "..!.", "The good whisk")
  work_day(tab, ".!..", "The new menu")
  answer(tab, "....")
  carry_on(tab)

  // Monday's tart and Monday's badge have each had three nights, and been joined by another remark.
  expect tab.count(css(".counter polygon")) == 2 and tab.count(css(".credit polygon")) == 1
  expect tab.texts(css(".topic", showing: "The lemon tart"))
    == ["The lemon tart Lets 3 units out of Credit, −1 ♥ You’ll be let go"]
  expect tab.texts(css(".topic", showing: "The dentist"))
    == ["The dentist Lets 3 units out of Hours, ±0 ♥"]

  tab.click(css(".topic", showing: "The lemon tart"))
  expect tab.texts(css(".change")) == ["−1 goodwill with Bastien"]
  carry_on(tab)
  expect tab.is_visible("Let go on a Thursday")
}

test "a word that bursts an éclair shows its listener's verdict, and warns if that ends the job" {
  tab = open_save(save_on_evening(1, :thursday, ["the egg lecture", "the split custard"]))
  expect tab.texts(css(".hours .amount")) == ["11 of 8"] and tab.texts(css(".goodwill"))[1] == "2"
  dentist = css(".topic", showing: "The dentist")
  expect tab.texts(dentist)
    == ["The dentist Hours will burst, −2 ♥ Will hurt Bastien You’ll be let go"]
  odiles = tab.texts(css("[aria-label='A word with Odile'] .topic", showing: "Hours"))
  expect odiles.size == 3
    and odiles.all(topic => topic.ends_with("Hours will burst, +2 ♥ Gets a promise about Hours"))

  tab.click(dentist)
  carry_on(tab, times: 3)
  expect tab.is_visible("Let go on a Thursday")
}

test "there's no warning about a verdict that leaves some goodwill" {
  tab = open_save(save_on_evening(1, :thursday, ["the lemon tart", "the egg lecture"]))
  expect tab.texts(css(".goodwill"))[1] == "3"
  dentist = css(".topic", showing: "The dentist")
  expect tab.texts(dentist) == ["The dentist Hours will burst, −2 ♥ Will hurt Bastien"]

  tab.click(dentist)
  carry_on(tab, times: 3)
  expect tab.texts(css(".goodwill"))[1] == "1" and tab.texts(css(".story h2")) == ["Friday"]
}

test "a bursting topic is in warning red, unless it gains goodwill" {
  tab = open_save(save_on_evening(1, :thursday, ["the lemon tart"]))
  expect tab.count(css(".topic", showing: "Hours will burst, +2")) == 3
  expect tab.count(css(".topic .risk", showing: "Hours will burst, +2")) == 0
  expect tab.count(css(".topic .risk", showing: "Hours will burst, −2")) == 1
}

test "each topic has the class that gives it its subject's color" {
  tab = open_save(save_on_evening(74, :thursday, []))
  for subject in Subject.all {
    topics = tab.texts(css(".topic.{subject.name}"))
    expect not topics.is_empty() and topics == tab.texts(css(".topic", showing: subject.label))
  }
}

test "a topic's warning that it ends the job is at the top of its button" {
  tab = open_save(save_on_evening(257, :sunday, []))
  tab.set_reduced_motion(true)
  expect tab.bounding_boxes(css(".last-straw"))[0].y < tab.bounding_boxes(css(".fatal b"))[0].y
}

test "an apology ends the hurt, lets nothing out, and takes the evening" {
  tab = open_save(save_on_evening(1, :monday, []))
  expect tab.texts(css(".topic b")) == ["The name badge"]
  expect tab.texts(css(".apology")) == ["Apologize to Pim Ends the hurt, +1 ♥"]

  tab.click(css(".apology"))
  expect tab.texts(css(".own q")) == ["Pim, I’m sorry for Monday’s outburst about Credit."]
  expect tab.texts(css(".goodwill")) == ["5", "5", "5", "3"] and stances(tab) == ["", "", "", ""]
  expect tab.texts(css(".respect .amount")) == ["2 of 8"]
  screen = tab.screen()
  tab.reload()
  expect tab.screen() == screen
  carry_on(tab)
  expect tab.texts(css(".story h2")) == ["Tuesday"]
}

test "one apology covers two outbursts, in order, and bursts nothing" {
  tab = open_save(save_on_evening(257, :sunday, []))
  expect tab.texts(css(".apology b")) == ["Apologize to Bastien", "Apologize to Pim"]
  tab.click(css(".apology", showing: "Bastien"))
  expect tab.texts(css(".own q")) == [
    "Bastien, I’m sorry for Wednesday’s outburst about Bench and for Thursday’s outburst about Respect.",
  ]
  expect tab.texts(css(".goodwill"))[1] == "3"
    and stances(tab)[1] == ""
    and stances(tab)[3] == "Hurt"
  carry_on(tab)
  expect tab.texts(css(".bench .amount")) == ["11 of 8"]
  expect tab.texts(css(".story h2")) == ["The perfect employee"]
}

test "an apology is offered when there are no topics, and the arrow key can't skip it" {
  tab = open_save(save_on_evening(1, :monday, ["the name badge"]))
  tab.press("right")
  expect tab.is_visible("There’s time for one apology.")
  expect tab.texts(css(".choice b")) == ["Apologize to Pim"]
}
