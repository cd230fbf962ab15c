import test_tabs { BrowserTab, css, open_tab }
import ./playing {
  choose_week, notice, open_stored, save_key, start, start_over, survive_week, swallow,
  unsaved_notice,
}
import ./weeks { save_at_each_card }

with test_tabs

test "a reload picks the week up, even in the middle of an outburst" {
  tab = start()
  swallow(tab, times: 4)
  tab.click("Try to hold it in")
  tab.reload()
  tab.click("Breathe")
  tab.reload()
  expect tab.texts(css(".goodwill")) == ["5", "5", "5", "2"]
  expect tab.texts(css(".amount")) == ["0 of 8", "0 of 8", "0 of 8", "2 of 8"]
}

test "two tabs play the same week" {
  first = start()
  second = open_tab("/")
  first.click(css(".swallow"))
  second.click("Carry on")
  first.click(css(".swallow"))
  expect second.texts(css(".amount")) == ["3 of 8", "0 of 8", "0 of 8", "2 of 8"]
}

test "when two tabs answer the same card at once, the later answer is dropped" {
  tab = start()

  // Another tab has swallowed Bastien's retort and gone on to Mimi's, and this one hasn't heard.
  ahead = `{"rules":2,"week":1,"moves":["carry_on","swallow","carry_on"]}`
  tab.store(:local, save_key, ahead, is_heard: false)
  expect tab.texts(css(".say small")) == ["−2 goodwill with Bastien", "Gets a promise about Credit"]
  tab.click(css(".say"))
  expect tab.stored(:local, save_key) == ahead
  expect tab.texts(css(".say small")) == ["−1 goodwill with Mimi", "Gets a promise about Respect"]
  expect tab.texts(css(".goodwill")) == ["5", "5", "5", "5"]
}

test "no move in a save is made after one that the rules don't allow" {
  tab = open_stored(
    `{"rules":2,"week":1,"moves":["speak","carry_on","swallow","swallow",{"confide":0}]}`
  )
  expect tab.texts(css(".amount")) == ["0 of 8", "0 of 8", "0 of 8", "0 of 8"]
  expect tab.texts(css(".goodwill")) == ["5", "5", "5", "5"]
  tab.click("Tie your apron")
  expect tab.texts(css(".say small")) == ["−2 goodwill with Bastien", "Gets a promise about Credit"]
}

test "the week can be played when there's no room to save it" {
  tab = start()
  tab.set_storage_full(true)
  swallow(tab, times: 3)
  expect tab.texts(css(".amount")) == ["7 of 8", "0 of 8", "0 of 8", "2 of 8"]

  tab.set_storage_full(false)
  swallow(tab)
  tab.reload()
  expect tab.texts(css(".amount")) == ["9 of 8", "0 of 8", "0 of 8", "2 of 8"]
}

test "a save that can't be read gives a fresh week" {
  tab = start()
  tab.store(:local, save_key, "custard")
  tab.reload()
  tab.click("Tie your apron")
  expect tab.is_visible(css(".swallow"))
}

test "starting over asks first" {
  tab = start()
  swallow(tab)
  tab.click("Start over")
  tab.click("Keep going")
  expect tab.count(css(".counter .dollop")) == 3
  tab.click("Start over")
  tab.click("Back to Monday")
  expect tab.count(css(".counter .dollop")) == 0 and tab.is_visible("Tie your apron")
}

test "a tab that's still showing last week's ending can't wipe out this week" {
  set_time_limit(120s)
  tab = survive_week()
  this_week = `{"rules":2,"week":7,"moves":["carry_on","swallow","carry_on"]}`
  tab.store(:local, save_key, this_week, is_heard: false)
  tab.click("Work a different week")
  tab.click("Start that week")
  expect tab.stored(:local, save_key) == this_week
  expect tab.count(css(".ticket.done")) == 1
}

// Opens a save, and then has another tab save a different week without this one hearing of it.
fn check_keeps_unseen_week(tab: BrowserTab, shown: Str, steps: fn()) {
  unseen = `{"rules":2,"week":99,"moves":["carry_on","swallow"]}`
  tab.store(:local, save_key, shown)
  tab.store(:local, save_key, unseen, is_heard: false)
  steps()
  expect tab.stored(:local, save_key) == unseen
  expect tab.is_visible("Of course.") and tab.texts(css("[aria-current=date]")) == ["Mon"]
}

test "no button on any card overwrites a week that its tab hasn't shown, and each catches up" {
  set_time_limit(120s)
  tab = open_tab("/")
  for save in save_at_each_card() {
    shown = save.text()
    tab.store(:local, save_key, shown)
    for label in tab.texts(css(".story button")) {
      check_keeps_unseen_week(tab, shown, () => {
        tab.click(css(".story button", text: label))
        if tab.count(css("dialog")) > 0 { tab.click(css("dialog button.danger")) }
      })
    }

    check_keeps_unseen_week(tab, shown, () => start_over(tab))
    check_keeps_unseen_week(tab, shown, () => choose_week(tab, "1"))
  }
}

test "a week can be started over when there's no room to save it" {
  tab = start()
  tab.set_storage_full(true)
  swallow(tab)
  tab.click("Start over")
  tab.click("Back to Monday")
  expect tab.is_visible("Tie your apron")
}

test "a tab whose last save failed can't overwrite a week that it has missed" {
  tab = open_stored(each(`{"week":1}`, "custard"))
  tab.set_storage_full(true)
  tab.click("Tie your apron")
  tab.set_storage_full(false)
  unseen = `{"rules":2,"week":99,"moves":["carry_on","swallow"]}`
  tab.store(:local, save_key, unseen, is_heard: false)
  for _ in 0..2 { start_over(tab) }
  choose_week(tab, "12")
  expect tab.stored(:local, save_key) == unseen
  expect notice(tab) == unsaved_notice
}
