// Steps that the page tests share. Most play the first week, which is the same every time.
import test_tabs { BrowserTab, css, open_tab }
import ./rules/kitchen { Person }

pub const save_key = "everything-you-didnt-say"

pub fn open_save(text: Str) -> BrowserTab {
  tab = open_tab("/")
  tab.store(:local, save_key, text)
  tab.reload()
  tab
}

// Makes the save's last move, which has to be carrying on, when there's no room to save it.
pub fn open_unsaved(text: Str) -> BrowserTab {
  tab = open_save(text.replace(`,"carry_on"]`, "]"))
  tab.set_storage_full(true)
  carry_on(tab)
  expect says_unsaved(tab)
  tab
}

pub fn start() -> BrowserTab {
  tab = open_tab("/")
  tab.click("Tie your apron")
  tab
}

pub fn start_over(tab: BrowserTab) {
  tab.click("Start over")
  tab.click("Back to Monday")
}

pub fn choose_week(tab: BrowserTab, typed: Str) {
  tab.click("Choose a week")
  tab.type("Week number", typed)
  tab.click("Start that week")
}

// What it says beside each person's goodwill.
pub fn stances(tab: BrowserTab) -> List<Text> {
  Person.all.map(person => tab.texts(css(".standing.{person.name} .stance")).join(" "))
}

pub fn says_unsaved(tab: BrowserTab) -> Bool {
  tab.texts(css("[role=alert] .notice")).any(text => text.contains("aren’t being saved"))
}

pub fn carry_on(tab: BrowserTab, times: Int = 1) {
  for _ in 0..times { tab.click(css(".carry-on")) }
}

// Swallows retorts, and goes on to whatever follows each.
pub fn swallow(tab: BrowserTab, times: Int = 1) {
  for _ in 0..times {
    tab.click(css(".swallow"))
    carry_on(tab)
  }
}

pub fn speak(tab: BrowserTab, times: Int = 1) {
  for _ in 0..times {
    tab.click(css(".say"))
    carry_on(tab)
  }
}

// For each day, the retorts that are said (!) and swallowed (.), and then the evening's choice.
// This has outbursts at Odile on Thursday and at Mimi on Saturday, and promises stop five slights.
const plan: List<(Text, Text)> = [
  ("...!", "The lemon tart"),
  ("!..", "The egg lecture"),
  (".!.", "The butter order"),
  ("..!!", "The new menu"),
  ("!!.", "Apologize to Mimi"),
  ("..", "Apologize to Pim"),
  ("!.!.", "The real job"),
]

// Says (!) or swallows (.) the next few retorts, and passes through whatever comes between them.
pub fn answer(tab: BrowserTab, choices: Str) {
  for choice in choices.bytes {
    while tab.count(css(".swallow")) == 0 { carry_on(tab) }
    if choice == '!' { speak(tab) } else { swallow(tab) }
  }
}

pub fn work_day(tab: BrowserTab, choices: Str, topic: Str) {
  answer(tab, choices)
  while tab.count(css(".topic, .apology")) == 0 { carry_on(tab) }
  tab.click(css(".topic, .apology", showing: topic))
}

pub fn survive_week() -> BrowserTab {
  tab = start()
  for (choices, topic) in plan { work_day(tab, choices, topic) }
  carry_on(tab)
  tab
}
