import test_tabs { css }
import ../playing { answer, carry_on, open_save, stances, start, swallow }
import ../weeks { SavedWeek, save_on_evening, save_when }

with test_tabs

fn save_at(matter: Str, week: Int, said: [Str]) -> SavedWeek {
  save_when(
    week,
    said,
    game => game.scene() is some(:slight(slight)) and slight.words.matter == matter,
  )
}

test "a retort gets a promise, which stops that person's next slight on its subject, and no other" {
  tab = start()
  tab.click(css(".say"))
  expect tab.texts(css(".remembered")) == ["Bastien promises to be careful about Credit."]
  expect tab.texts(css(".goodwill"))[1] == "3" and stances(tab) == ["", "Promise: Credit", "", ""]

  carry_on(tab)
  swallow(tab)
  expect tab.has_text(css(".story"), "Shall I read them the order?")
  swallow(tab)
  expect tab.texts(css(".line q")) == ["Look what w… what wuh… what one of us can do."]
  expect tab.count(css(".choice")) == 0
  expect tab.texts(css(".goodwill"))[1] == "4" and stances(tab) == ["", "", "", ""]

  carry_on(tab, times: 2)
  expect tab.is_visible("Closing time") and tab.texts(css(".credit .amount")) == ["4 of 8"]
  answer(tab, ".....")
  expect tab.texts(css(".thought q")) == ["I’ve held a spoon for four seconds."]
}

test "a retort on any subject hurts somebody who holds a promise, and an apology doesn't restore it" {
  tab = open_save(save_at("the egg lecture", 1, ["the royal “we”"]))
  expect tab.texts(css(".say small")) == ["−1 goodwill with Bastien", "Will hurt Bastien"]
  tab.click(css(".say"))
  expect tab.has_text(css(".remembered"), "Bastien was trying, and is hurt")
  expect tab.texts(css(".goodwill"))[1] == "3" and stances(tab) == ["", "Hurt", "", ""]

  answer(tab, ".")
  tab.click(css(".apology"))
  expect tab.texts(css(".own q")) == ["Bastien, I’m sorry for what I said about the egg lecture."]
  expect tab.texts(css(".goodwill"))[1] == "4" and stances(tab) == ["", "", "", ""]
  answer(tab, ".")
  expect tab.texts(css(".thought q")) == ["I’ve held a spoon for four seconds."]
}

test "a promise stops a slight of the subject's other kind" {
  tab = open_save(save_at("the wet pans", 1, ["the butter order", "the dry towel"]))
  expect tab.has_text(css(".remembered"), "Pim has kept the promise about Bench")
}

test "a fair outburst gets a promise, which stops the very slight that set it off" {
  tab = open_save(save_at("the soufflé", 1, ["the butter order", "the dry towel"]))
  carry_on(tab, times: 2)
  expect tab.texts(css(".change")) == ["+4 goodwill with Bastien"]
  expect tab.texts(css(".remembered")) == ["Bastien promises to be careful about Credit."]
  expect tab.is_visible("Bastien asks to go out and come in again.")

  carry_on(tab)
  expect tab.texts(css(".line q")) == ["Somebody in this kitchen loves too much."]
  expect tab.texts(css(".goodwill"))[1] == "10" and stances(tab)[..2] == ["Promise: Credit", ""]
  expect tab.texts(css(".credit .amount")) == ["0 of 8"]
}

test "an unfair outburst cancels the promise that would have stopped its slight" {
  tab = open_save(save_on_evening(12, :tuesday, ["the work experience"]))
  expect tab.texts(css(".goodwill"))[2] == "3" and stances(tab)[2] == "Promise: Respect"

  answer(tab, ".")
  expect tab.is_visible("The Respect éclair creaks.")
  carry_on(tab, times: 2)
  expect tab.texts(css(".change")) == ["−2 goodwill with Mimi"]
  carry_on(tab)
  expect tab.texts(css(".goodwill"))[2] == "1" and stances(tab)[2] == "Hurt"
  expect tab.texts(css(".thought q")) == ["It’s Jo. You had it, and then you kept going."]
  expect tab.texts(css(".say small")) == ["−1 goodwill with Mimi", "You’ll be let go"]
}

test "a retort that ends the job offers no promise, even from somebody who could make one" {
  // The tart and the magazine each cost Bastien more than keeping its promise earns back.
  said = ["the lemon tart", "the good whisk", "the four o’clock start", "the magazine"]
  tab = open_save(save_at("the palette knife", 1, said))
  expect stances(tab)[1] == ""
  expect tab.texts(css(".say small")) == ["−2 goodwill with Bastien", "You’ll be let go"]
}
