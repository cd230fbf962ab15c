// What the page says while its week isn't saved.
import test_tabs { BrowserTab, css, open_tab }
import ./playing { carry_on, save_key, swallow }

with test_tabs

fn says_unsaved(tab: BrowserTab) -> Bool {
  tab.texts(css("[role=alert] .notice")).any(text => text.contains("aren’t being saved"))
}

fn start_with_no_room() -> BrowserTab {
  tab = open_tab("/")
  tab.set_storage_full(true)
  tab.click("Tie your apron")
  tab
}

test "a notice that can't be dismissed stays until there's room, and the week is saved" {
  tab = start_with_no_room()
  expect says_unsaved(tab) and tab.count(css("[role=alert] button")) == 0
  expect not tab.screen().contains("couldn't be saved on this device")
  tab.click(css(".notice"))
  tab.press("escape")
  swallow(tab)
  tab.click(css(".swallow"))
  filling: List<Text> = ["3 of 8", "0 of 8", "0 of 8", "2 of 8"]
  expect says_unsaved(tab) and tab.texts(css(".amount")) == filling

  tab.set_storage_full(false)
  expect says_unsaved(tab)
  carry_on(tab)
  expect not says_unsaved(tab)
  tab.reload()
  expect tab.has_text(css(".story"), "butter") and tab.has_text(css(".nameplate"), "Odile")
  expect tab.texts(css(".amount")) == filling and tab.count(css(".notice")) == 0
}

test "it stays until a reload if another tab saves first, and that tab's save is kept" {
  first = start_with_no_room()
  first.set_storage_full(false)
  second = open_tab("/")
  second.click("Tie your apron")
  second.click(css(".say"))
  for button in [css(".swallow"), css(".carry-on"), css(".swallow")] {
    first.click(button)
    expect says_unsaved(first) and not says_unsaved(second)
    expect first.stored(:local, save_key) == `{"rules":2,"week":1,"moves":["carry_on","speak"]}`
  }

  first.reload()
  expect first.texts(css(".amount")) == ["0 of 8", "0 of 8", "0 of 8", "0 of 8"]
  expect first.texts(css(".goodwill"))[1] == "3" and first.count(css(".notice")) == 0
}
