// What the page says while its week isn't saved.
import random
import test_tabs { BrowserTab, css, open_tab }
import ./playing {
  carry_on, choose_week, notice, save_key, start, start_over, swallow, unsaved_notice,
}
import ./weeks { SavedWeek }

with test_tabs

fn start_with_no_room() -> BrowserTab {
  tab = open_tab("/")
  tab.set_storage_full(true)
  tab.click("Tie your apron")
  tab
}

test "a notice that can't be dismissed stays until there's room, and the week is saved" {
  tab = start_with_no_room()
  expect notice(tab) == unsaved_notice and tab.count(css("[role=alert] button")) == 0
  expect not tab.screen().contains("couldn't be saved on this device")
  tab.click(css(".notice"))
  tab.press("escape")
  swallow(tab)
  tab.click(css(".swallow"))
  filling: List<Text> = ["3 of 8", "0 of 8", "0 of 8", "2 of 8"]
  expect notice(tab) == unsaved_notice and tab.texts(css(".amount")) == filling

  tab.set_storage_full(false)
  expect notice(tab) == unsaved_notice
  carry_on(tab)
  expect notice(tab) == ""
  tab.reload()
  expect tab.has_text(css(".story"), "butter") and tab.has_text(css(".nameplate"), "Odile")
  expect tab.texts(css(".amount")) == filling and tab.count(css(".notice")) == 0
}

test "it stays until a reload if another tab saves first, and that tab's save is kept" {
  first = start_with_no_room()
  first.set_storage_full(false)
  second = open_tab("/")
  second.click("Tie your apron")
  second.click(css(".say"))
  for button in [css(".swallow"), css(".carry-on"), css(".swallow")] {
    first.click(button)
    expect notice(first) == unsaved_notice and notice(second) == ""
    expect first.stored(:local, save_key) == `{"rules":2,"week":1,"moves":["carry_on","speak"]}`
  }

  first.reload()
  expect first.texts(css(".amount")) == ["0 of 8", "0 of 8", "0 of 8", "0 of 8"]
  expect first.texts(css(".goodwill"))[1] == "3" and first.count(css(".notice")) == 0
}

test "a new card isn't described by it, which would announce it at every move" {
  tab = start_with_no_room()
  description = tab.attribute(css(".story"), "aria-describedby") else panic("the card has one")
  expect notice(tab) == unsaved_notice and tab.count(css("#{description} .notice")) == 0
}

test "it's in sight above the card after every move, even in a small window" {
  set_time_limit(120s)
  (width, height) = each((1280, 800), (320, 568), (844, 340))
  tab = start_with_no_room()
  tab.set_reduced_motion(true)
  tab.resize(width, height)
  for _ in 0..15 {
    tab.click(css(".swallow, .carry-on"))
    box = tab.bounding_box(css(".notice"))
    expect 0.0 <= box.y and box.y + box.height <= tab.bounding_box(css(".story")).y
    expect box.y + box.height <= F64(height)
  }
}

type Step = move | restart | other_week | reload | fill | free | other_tab_saves(is_heard: Bool)

const steps: List<Step> = [
  :move, :move, :move, :restart, :other_week, :reload, :fill, :fill, :free, :other_tab_saves(true),
  :other_tab_saves(false),
]

fn take_step(tab: BrowserTab, step: Step, new_week: Int) {
  match step {
    :move => tab.click(css(".swallow, .carry-on"))
    :restart => start_over(tab)
    :other_week => choose_week(tab, "{new_week}")
    :reload => tab.reload()
    :fill => tab.set_storage_full(true)
    :free => tab.set_storage_full(false)
    :other_tab_saves(is_heard) =>
      tab.store(:local, save_key, SavedWeek { week: new_week }.text(), is_heard: is_heard)
  }
}

fn place_in_story(tab: BrowserTab) -> List<Text> { tab.texts(css(".week, .story, .amount")) }

// A tab that's freshly loaded shows what's really saved, so this takes nothing on the page's word.
test "the notice shows just when a reload would lose what the player has done" {
  set_time_limit(300s)
  (tab, witness) = (start(), open_tab("/"))
  var rng = random.new(each(1..=4)), states = Set<(Bool, Bool)>()
  var is_full = false, has_missed_save = false, is_unsaved = false
  for at in 0..80 {
    step = steps[rng.below(steps.size)]
    before = tab.stored(:local, save_key)
    take_step(tab, step, 100 + at)
    match step {
      :fill | :free => is_full = step == :fill
      :other_tab_saves(is_heard) => has_missed_save = is_unsaved or not is_heard
      :reload => (has_missed_save, is_unsaved) = (false, false)
      :move | :restart | :other_week => {
        witness.reload()
        is_unsaved = place_in_story(tab) != place_in_story(witness)
        if has_missed_save {
          expect tab.stored(:local, save_key) == before
          has_missed_save = is_unsaved
        } else {
          expect is_full or not is_unsaved
        }
      }
    }

    expect notice(tab) == (if is_unsaved { unsaved_notice } else { "" })
    states.add((is_unsaved, has_missed_save))
  }

  expect states.size == 4
}
