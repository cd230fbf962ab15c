// The tests of saving: sound saves, other tabs, saves that can't be used whole, and full storage.
import random
import test_tabs { BrowserTab, css, open_tab }
import ./playing {
  carry_on, choose_week, notice, open_stored, refused_notice, save_key, start, start_over, swallow,
  unsaved_notice,
}
import ./weeks { SavedWeek, save_at_each_card }

with test_tabs

const unreadable = `{"week":`
const refused = `{"rules":2,"week":1,"moves":["carry_on","swallow","speak","carry_on","speak"]}`
const refused_at_once = `{"rules":2,"week":1,"moves":[{"confide":-1}]}`
const outdated = `{"week":74,"moves":["carry_on","swallow"]}`

type Step =
  | move
  | restart
  | choose(week: Int)
  | reload
  | fill_storage
  | free_storage
  | other_tab_starts(week: Int, is_heard: Bool)

// Each way in which a player saves.
const saving_steps: List<Step> = [:move, :restart, :choose(1), :choose(12)]

fn take_step(tab: BrowserTab, step: Step) {
  match step {
    :move => tab.click(css(".swallow, .carry-on"))
    :restart => start_over(tab)
    :choose(week) => choose_week(tab, "{week}")
    :reload => tab.reload()
    :fill_storage => tab.set_storage_full(true)
    :free_storage => tab.set_storage_full(false)
    :other_tab_starts(week, is_heard) =>
      tab.store(:local, save_key, SavedWeek { week }.text(), is_heard: is_heard)
  }
}

// Sound saves

test "a reload picks the week up, even in the middle of an outburst" {
  tab = start()
  swallow(tab, times: 4)
  tab.click("Try to hold it in")
  tab.reload()
  tab.click("Breathe")
  tab.reload()
  expect tab.texts(css(".goodwill")) == ["5", "5", "5", "2"]
  expect tab.texts(css(".amount")) == ["0 of 8", "0 of 8", "0 of 8", "2 of 8"]
}

test "a first visit gets no notice, and nor does a sound save on any card" {
  set_time_limit(120s)
  tab = open_tab("/")
  expect notice(tab) == "" and tab.stored_keys(:local).is_empty()
  for save in save_at_each_card() {
    tab.store(:local, save_key, save.text())
    tab.reload()
    expect notice(tab) == "" and tab.stored(:local, save_key) == save.text()
  }
}

// Other tabs

test "two tabs play the same week" {
  first = start()
  second = open_tab("/")
  first.click(css(".swallow"))
  second.click("Carry on")
  first.click(css(".swallow"))
  expect second.texts(css(".amount")) == ["3 of 8", "0 of 8", "0 of 8", "2 of 8"]
}

test "when two tabs answer the same card at once, the later answer is dropped" {
  tab = start()

  // Another tab has swallowed Bastien's retort and gone on to Mimi's, and this one hasn't heard.
  ahead = `{"rules":2,"week":1,"moves":["carry_on","swallow","carry_on"]}`
  tab.store(:local, save_key, ahead, is_heard: false)
  expect tab.texts(css(".say small")) == ["−2 goodwill with Bastien", "Gets a promise about Credit"]
  tab.click(css(".say"))
  expect tab.stored(:local, save_key) == ahead
  expect tab.texts(css(".say small")) == ["−1 goodwill with Mimi", "Gets a promise about Respect"]
  expect tab.texts(css(".goodwill")) == ["5", "5", "5", "5"]
}

// Opens a save, and then has another tab save a different week without this one hearing of it.
fn check_keeps_unseen_week(tab: BrowserTab, shown: Str, steps: fn()) {
  unseen = `{"rules":2,"week":99,"moves":["carry_on","swallow"]}`
  tab.store(:local, save_key, shown)
  tab.store(:local, save_key, unseen, is_heard: false)
  steps()
  expect tab.stored(:local, save_key) == unseen
  expect tab.is_visible("Of course.") and tab.texts(css("[aria-current=date]")) == ["Mon"]
}

test "no button on any card overwrites a week that its tab hasn't shown, and each catches up" {
  set_time_limit(120s)
  tab = open_tab("/")
  for save in save_at_each_card() {
    shown = save.text()
    tab.store(:local, save_key, shown)
    for label in tab.texts(css(".story button")) {
      check_keeps_unseen_week(tab, shown, () => {
        tab.click(css(".story button", text: label))
        if tab.count(css("dialog")) > 0 { tab.click(css("dialog button.danger")) }
      })
    }

    check_keeps_unseen_week(tab, shown, () => start_over(tab))
    check_keeps_unseen_week(tab, shown, () => choose_week(tab, "1"))
  }
}

test "a tab that shows a damaged save can't overwrite a week that it has missed" {
  tab = open_stored(each(unreadable, refused, outdated))
  unseen = each(`{"rules":2,"week":99,"moves":["carry_on"]}`, `{"rules":2,"week":1,"moves":[]}`)
  tab.store(:local, save_key, unseen, is_heard: false)
  take_step(tab, each(saving_steps))
  expect tab.stored(:local, save_key) == unseen and tab.screen() == open_tab("/").screen()
}

test "a tab whose last save failed can't overwrite a week that it has missed" {
  tab = open_stored(each(`{"week":1}`, "custard"))
  tab.set_storage_full(true)
  tab.click("Tie your apron")
  tab.set_storage_full(false)
  unseen = `{"rules":2,"week":99,"moves":["carry_on","swallow"]}`
  tab.store(:local, save_key, unseen, is_heard: false)
  for _ in 0..2 { start_over(tab) }
  choose_week(tab, "12")
  expect tab.stored(:local, save_key) == unseen
  expect notice(tab) == unsaved_notice
}

// Damaged and outdated saves

test "a save that can't be read opens the first week, with a notice, and is left alone" {
  text = each(unreadable, "", "null", "custard", `{"rules":2,"week":7,"moves":["dance"]}`)
  tab = open_stored(text)
  for _ in 0..2 {
    expect notice(tab) == "Your save is damaged and couldn’t be read, so this is the first week."
    expect tab.texts(css(".week, .story h2")) == ["Week 1", "Monday"]
    expect tab.stored(:local, save_key) == text and tab.stored_keys(:local) == [save_key]
    tab.reload()
  }
}

test "a save resumes just before a move that the rules refuse, with a notice" {
  tab = open_stored(refused)
  expect notice(tab) == refused_notice
  expect tab.is_visible("You pipe 3 units into the Credit éclair.")
  expect tab.texts(css(".goodwill")) == ["5", "5", "5", "5"]
  expect tab.stored(:local, save_key) == refused and tab.stored_keys(:local) == [save_key]

  carry_on(tab)
  tab.reload()
  expect tab.texts(css(".say small")) == ["−1 goodwill with Mimi", "Gets a promise about Respect"]
    and notice(tab) == ""
  expect tab.stored(:local, save_key)
    == `{"rules":2,"week":1,"moves":["carry_on","swallow","carry_on"]}`
}

test "a save whose first move is refused opens on Monday, and none of its later moves is made" {
  tab = open_stored(
    `{"rules":2,"week":1,"moves":["speak","carry_on","swallow","swallow",{"confide":0}]}`
  )
  expect tab.texts(css(".amount")) == ["0 of 8", "0 of 8", "0 of 8", "0 of 8"]
  expect tab.texts(css(".goodwill")) == ["5", "5", "5", "5"]
  tab.click("Tie your apron")
  expect tab.texts(css(".say small")) == ["−2 goodwill with Bastien", "Gets a promise about Credit"]
}

test "a tab keeps its week if the save is damaged while it's open, and says so" {
  tab = start()
  tab.store(:local, save_key, unreadable)
  expect notice(tab).ends_with("Your next move will save this week again.")
  tab.click(css(".swallow"))
  tab.reload()
  expect notice(tab) == "" and tab.is_visible("Of course.")
}

test "a tab that has missed the damage only catches up at first, and saves at the next press" {
  tab = start()
  tab.store(:local, save_key, unreadable, is_heard: false)
  tab.click(css(".swallow"))
  expect notice(tab).ends_with("Your next move will save this week again.")
  expect tab.stored(:local, save_key) == unreadable

  tab.click(css(".swallow"))
  expect notice(tab) == ""
  expect tab.stored(:local, save_key) == `{"rules":2,"week":1,"moves":["carry_on","swallow"]}`
}

test "a tab that has missed the mending only catches up, even to the week that it shows" {
  save = SavedWeek { week: 5 }.text()
  tab = open_stored(save)
  tab.store(:local, save_key, unreadable)
  tab.store(:local, save_key, save, is_heard: false)
  carry_on(tab)
  expect notice(tab) == "" and tab.stored(:local, save_key) == save
}

test "starting over mends a damaged save, even if the tab's week has no moves to forget" {
  save = SavedWeek { week: 5 }.text()
  tab = open_stored(save)
  tab.store(:local, save_key, unreadable)
  start_over(tab)
  expect notice(tab) == "" and tab.stored(:local, save_key) == save
}

test "a save from the old rules opens its week on Monday, with a notice until the first move" {
  tab = open_stored(outdated)
  for _ in 0..2 {
    expect notice(tab).starts_with("The rules have changed")
    expect tab.texts(css(".week, .story h2")) == ["Week 74", "Monday"]
    expect tab.texts(css(".amount")) == ["0 of 8", "0 of 8", "0 of 8", "0 of 8"]
    expect tab.stored(:local, save_key) == outdated and tab.stored_keys(:local) == [save_key]
    tab.reload()
  }

  carry_on(tab)
  expect notice(tab) == ""
  tab.reload()
  expect notice(tab) == "" and tab.is_visible(css(".swallow"))
  expect tab.stored(:local, save_key) == `{"rules":2,"week":74,"moves":["carry_on"]}`
}

test "an old save's notice is about the rules, even if one of its moves would be refused" {
  expect notice(open_stored(`{"week":1,"moves":["speak"]}`)).starts_with("The rules have changed")
}

test "an old save with no moves has lost nothing, and gets no notice" {
  tab = open_stored(`{"week":74,"moves":[]}`)
  expect notice(tab) == "" and tab.texts(css(".week, .story h2")) == ["Week 74", "Monday"]
}

test "a move, or starting a week, saves a sound week and ends the notice" {
  tab = open_stored(each(unreadable, refused, refused_at_once, outdated))
  expect notice(tab) != ""
  take_step(tab, each(saving_steps))
  screen = tab.screen()
  expect notice(tab) == ""
  tab.reload()
  expect tab.screen() == screen
}

// Full storage

fn start_with_no_room() -> BrowserTab {
  tab = open_tab("/")
  tab.set_storage_full(true)
  tab.click("Tie your apron")
  tab
}

test "a notice that can't be dismissed stays until there's room, and the week is saved" {
  tab = start_with_no_room()
  expect notice(tab) == unsaved_notice and tab.count(css("[role=alert] button")) == 0
  expect not tab.screen().contains("couldn't be saved on this device")
  tab.click(css(".notice"))
  tab.press("escape")
  swallow(tab)
  tab.click(css(".swallow"))
  filling: List<Text> = ["3 of 8", "0 of 8", "0 of 8", "2 of 8"]
  expect notice(tab) == unsaved_notice and tab.texts(css(".amount")) == filling

  tab.set_storage_full(false)
  expect notice(tab) == unsaved_notice
  carry_on(tab)
  expect notice(tab) == ""
  tab.reload()
  expect tab.has_text(css(".story"), "butter") and tab.has_text(css(".nameplate"), "Odile")
  expect tab.texts(css(".amount")) == filling and tab.count(css(".notice")) == 0
}

test "the notice stays until a reload if another tab saves first, and that tab's save is kept" {
  first = start_with_no_room()
  first.set_storage_full(false)
  second = open_tab("/")
  second.click("Tie your apron")
  second.click(css(".say"))
  for button in [css(".swallow"), css(".carry-on"), css(".swallow")] {
    first.click(button)
    expect notice(first) == unsaved_notice and notice(second) == ""
    expect first.stored(:local, save_key) == `{"rules":2,"week":1,"moves":["carry_on","speak"]}`
  }

  first.reload()
  expect first.texts(css(".amount")) == ["0 of 8", "0 of 8", "0 of 8", "0 of 8"]
  expect first.texts(css(".goodwill"))[1] == "3" and first.count(css(".notice")) == 0
}

test "a new card isn't described by the notice, which would announce it at every move" {
  tab = start_with_no_room()
  description = tab.attribute(css(".story"), "aria-describedby") else panic("the card has one")
  expect notice(tab) == unsaved_notice and tab.count(css("#{description} .notice")) == 0
}

test "a week can be started over when there's no room to save it" {
  tab = start()
  tab.set_storage_full(true)
  swallow(tab)
  tab.click("Start over")
  tab.click("Back to Monday")
  expect tab.is_visible("Tie your apron")
}

test "once a save has failed, its notice takes the place of a damaged save's" {
  tab = open_stored(each(unreadable, refused, outdated))
  tab.set_storage_full(true)
  take_step(tab, each(saving_steps))
  expect tab.count(css(".notice")) == 1 and notice(tab) == unsaved_notice
}

// A step that's listed more than once is drawn more often.
fn steps_to_draw(new_week: Int) -> List<Step> {
  [
    :move, :move, :move, :restart, :choose(new_week), :reload, :fill_storage, :fill_storage,
    :free_storage, :other_tab_starts(new_week, true), :other_tab_starts(new_week, false),
  ]
}

fn place_in_story(tab: BrowserTab) -> List<Text> { tab.texts(css(".week, .story, .amount")) }

// A tab that's freshly loaded shows what's really saved, so this takes nothing on the page's word.
test "the notice shows just when a reload would lose what the player has done" {
  set_time_limit(300s)
  (tab, witness) = (start(), open_tab("/"))
  var rng = random.new(each(1..=4)), states = Set<(Bool, Bool)>()
  var is_full = false, has_missed_save = false, is_unsaved = false
  for at in 0..80 {
    steps = steps_to_draw(100 + at)
    step = steps[rng.below(steps.size)]
    before = tab.stored(:local, save_key)
    take_step(tab, step)
    match step {
      :fill_storage | :free_storage => is_full = step == :fill_storage
      :other_tab_starts(_, is_heard) => has_missed_save = is_unsaved or not is_heard
      :reload => (has_missed_save, is_unsaved) = (false, false)
      :move | :restart | :choose(_) => {
        witness.reload()
        is_unsaved = place_in_story(tab) != place_in_story(witness)
        if has_missed_save {
          expect tab.stored(:local, save_key) == before
          has_missed_save = is_unsaved
        } else {
          expect is_full or not is_unsaved
        }
      }
    }

    expect notice(tab) == (if is_unsaved { unsaved_notice } else { "" })
    states.add((is_unsaved, has_missed_save))
  }

  expect states.size == 4
}
