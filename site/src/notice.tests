import test_tabs { BrowserTab, css, open_tab }
import ./playing {
  carry_on, choose_week, notice, open_stored, refused_notice, save_key, start, start_over,
  unsaved_notice,
}
import ./weeks { save_at_each_card }

with test_tabs

const unreadable = `{"week":`
const refused = `{"rules":2,"week":1,"moves":["carry_on","swallow","speak","carry_on","speak"]}`
const refused_at_once = `{"rules":2,"week":1,"moves":[{"confide":-1}]}`
const outdated = `{"week":74,"moves":["carry_on","swallow"]}`

type Press = move | restart | first_week | other_week

fn press(tab: BrowserTab, button: Press) {
  match button {
    :move => carry_on(tab)
    :restart => start_over(tab)
    :first_week => choose_week(tab, "1")
    :other_week => choose_week(tab, "12")
  }
}

test "a save that can't be read opens the first week, with a notice, and is left alone" {
  text = each(unreadable, "", "null", `{"rules":2,"week":7,"moves":["dance"]}`)
  tab = open_stored(text)
  for _ in 0..2 {
    expect notice(tab) == "Your save is damaged and couldn’t be read, so this is the first week."
    expect tab.texts(css(".week, .story h2")) == ["Week 1", "Monday"]
    expect tab.stored(:local, save_key) == text and tab.stored_keys(:local) == [save_key]
    tab.reload()
  }
}

test "a save resumes just before a move that the rules refuse, with a notice" {
  tab = open_stored(refused)
  expect notice(tab) == refused_notice
  expect tab.is_visible("You pipe 3 units into the Credit éclair.")
  expect tab.texts(css(".goodwill")) == ["5", "5", "5", "5"]
  expect tab.stored(:local, save_key) == refused and tab.stored_keys(:local) == [save_key]

  carry_on(tab)
  tab.reload()
  expect tab.texts(css(".say small")) == ["−1 goodwill with Mimi", "Gets a promise about Respect"]
    and notice(tab) == ""
  expect tab.stored(:local, save_key)
    == `{"rules":2,"week":1,"moves":["carry_on","swallow","carry_on"]}`
}

test "a move, or starting a week, saves a sound week and ends the notice" {
  tab = open_stored(each(unreadable, refused, refused_at_once, outdated))
  expect notice(tab) != ""
  press(tab, each(Press.all))
  screen = tab.screen()
  expect notice(tab) == ""
  tab.reload()
  expect tab.screen() == screen
}

test "they end it when there's no room to save, too" {
  tab = open_stored(each(unreadable, refused, outdated))
  tab.set_storage_full(true)
  press(tab, each(Press.all))
  expect tab.count(css(".notice")) == 1 and notice(tab) == unsaved_notice
}

test "a tab that shows a damaged save can't overwrite a week that it has missed" {
  tab = open_stored(each(unreadable, refused, outdated))
  unseen = each(`{"rules":2,"week":99,"moves":["carry_on"]}`, `{"rules":2,"week":1,"moves":[]}`)
  tab.store(:local, save_key, unseen, is_heard: false)
  press(tab, each(Press.all))
  expect tab.stored(:local, save_key) == unseen and tab.screen() == open_tab("/").screen()
}

test "a tab keeps its week if the save is damaged while it's open, and says so" {
  tab = start()
  tab.store(:local, save_key, unreadable)
  expect notice(tab).ends_with("Your next move will save this week again.")
  tab.click(css(".swallow"))
  tab.reload()
  expect notice(tab) == "" and tab.is_visible("Of course.")
}

test "a first visit gets no notice, and nor does a sound save on any card" {
  set_time_limit(120s)
  tab = open_tab("/")
  expect notice(tab) == "" and tab.stored_keys(:local).is_empty()
  for save in save_at_each_card() {
    tab.store(:local, save_key, save.text())
    tab.reload()
    expect notice(tab) == "" and tab.stored(:local, save_key) == save.text()
  }
}

test "a save from the old rules opens its week on Monday, with a notice until the first move" {
  tab = open_stored(outdated)
  for _ in 0..2 {
    expect notice(tab).starts_with("The rules have changed")
    expect tab.texts(css(".week, .story h2")) == ["Week 74", "Monday"]
    expect tab.texts(css(".amount")) == ["0 of 8", "0 of 8", "0 of 8", "0 of 8"]
    expect tab.stored(:local, save_key) == outdated and tab.stored_keys(:local) == [save_key]
    tab.reload()
  }

  carry_on(tab)
  expect notice(tab) == ""
  tab.reload()
  expect notice(tab) == "" and tab.is_visible(css(".swallow"))
  expect tab.stored(:local, save_key) == `{"rules":2,"week":74,"moves":["carry_on"]}`
}

test "that's the notice even if the old rules would have refused one of its moves" {
  expect notice(open_stored(`{"week":1,"moves":["speak"]}`)).starts_with("The rules have changed")
}

test "an old save with no moves has lost nothing, and gets no notice" {
  tab = open_stored(`{"week":74,"moves":[]}`)
  expect notice(tab) == "" and tab.texts(css(".week, .story h2")) == ["Week 74", "Monday"]
}
