import test_tabs { css }
import ../playing { carry_on, open_save, speak, start, survive_week, swallow }
import ../weeks { save_at_end }

with test_tabs

test "a week that's survived accounts for every unit" {
  tab = survive_week()
  expect tab.is_visible("Light as choux")
  expect tab.texts(css(".summary")) == ["You said 9 retorts on the spot, and swallowed 40 units."]
  expect tab.texts(css(".tally li")) == ["13 let out quietly", "20 on the walls", "7 never said"]
  expect tab.texts(css(".amount")) == ["0 of 8", "5 of 8", "2 of 8", "0 of 8"]
  expect tab.texts(css(".goodwill")) == ["6", "5", "6", "3"]

  // Pim kept a promise too, but the apology comes first.
  expect tab.has_text(css(".parting.pim"), "Nobody’s said sorry to me before")

  tab.click("Work a different week")
  tab.click("Start that week")
  expect tab.texts(css(".goodwill")) == ["5", "5", "5", "5"] and tab.count(css(".dollop")) == 0
  expect tab.count(css(".stance")) == 0
  shuffled = tab.texts(css(".ticket b"))
  expect shuffled != ["Credit", "Respect", "Credit", "Credit", "Credit"]

  tab.click("Start over")
  tab.click("Back to Monday")
  expect tab.texts(css(".ticket b")) == shuffled
}

test "the retort that ends the job comes with a warning" {
  tab = start()
  speak(tab, times: 3)
  carry_on(tab, times: 4)
  swallow(tab)
  expect tab.texts(css(".say .risk")) == ["Will hurt Odile", "You’ll be let go"]
  speak(tab)
  expect tab.is_visible("Let go on a Tuesday")
  expect tab.is_visible("Odile has no goodwill left. You hang up your apron.")
  expect tab.texts(css(".tally b")) == ["0", "0", "3"]

  tab.click("Try this week again")
  expect tab.has_text(css("dialog"), "will be forgotten")
  tab.click("Back to Monday")
  expect tab.texts(css(".ticket b")) == ["Credit", "Respect", "Credit", "Credit", "Credit"]
}

const dismissals: List<(Int, Text, Text)> = [
  (1, "Thursday", "Pim Chef asked why I was crying in the sink, and I’m no good at lying."),
  (2, "Friday", "Odile You may leave by the door. Not everybody has."),
  (5, "Wednesday", "Mimi I’ve had a little word with Chef, my love. I’ll need the badge back."),
  (15, "Sunday", "Bastien Chef, either the apprentice goes, or I take my jaw elsewhere."),
]

test "whoever has no goodwill left has the last word" {
  (week, day, last_word) = dismissals[each(0..dismissals.size)]
  tab = open_save(save_at_end(week, [], []))
  expect tab.texts(css(".story h2")) == ["Let go on a {day}"]
  expect tab.texts(css(".line")) == [last_word]
}

test "surviving without a word makes the perfect employee" {
  tab = open_save(save_at_end(4, [], []))
  expect tab.texts(css(".story h2")) == ["The perfect employee"]
  expect tab.is_visible("You carry the box home in both arms. It’s ticking.")
  expect tab.texts(css(".tally li")) == ["0 let out quietly", "50 on the walls", "19 never said"]
}

test "an overfull éclair spoils the ending, and its units count as never said" {
  tab = open_save(
    save_at_end(
      70,
      ["the slow clap"],
      [(:wednesday, :odile), (:friday, :mimi), (:saturday, :pim), (:sunday, :mimi)],
    )
  )
  expect tab.texts(css(".amount")) == ["2 of 8", "9 of 8", "0 of 8", "1 of 8"]
  expect tab.texts(css(".story h2")) == ["The perfect employee"]
  expect tab.texts(css(".tally li"))[2] == "12 never said"
}

test "one that's exactly full doesn't" {
  tab = open_save(
    save_at_end(
      4,
      ["the last bus"],
      [(:thursday, :bastien), (:friday, :odile), (:saturday, :bastien), (:sunday, :mimi)],
    )
  )
  expect tab.texts(css(".amount")) == ["2 of 8", "0 of 8", "2 of 8", "8 of 8"]
  expect tab.texts(css(".story h2")) == ["Light as choux"]
}

test "each coworker's parting line is for what they remember" {
  tab = open_save(save_at_end(212, ["the sugar swan"], [(:saturday, :mimi), (:sunday, :bastien)]))
  expect tab.texts(css(".story h2")) == ["Light as choux"]
  expect tab.texts(css(".tally li"))[2] == "12 never said"
  expect tab.texts(css(".parting")) == [
    "Odile I kept my word. Do not tell the suppliers.",
    "Bastien I forgave you rather beautifully, I thought.",
    "Mimi You said sorry so nicely. I’ve had it laminated.",
    "Pim See you tomorrow. I’ll be by the sink.",
  ]
}

test "leaving somebody hurt spoils the best ending" {
  tab = open_save(save_at_end(212, ["the sugar swan"], [(:saturday, :mimi)]))
  expect tab.texts(css(".story h2")) == ["Holding together"]
  expect tab.texts(css(".tally li"))[2] == "12 never said"
  expect tab.texts(css(".parting.bastien q"))
    == ["I’m not wounded. This is simply how I stand now."]
}

test "no two parting lines are the same" {
  lines = Person.all.flat_map(person => Parting.all.map(parting => "{farewell(person, parting)}"))
  expect Set.of(lines).size == 16
}
