// Steps that the page tests share. Most play the first week, which is the same every time.
import test_tabs { BrowserTab, css, open_blank_tab, open_tab }
import ./rules/game { Move }
import ./rules/kitchen { Person }
import ./weeks { SavedWeek }

pub const save_key = "everything-you-didnt-say"

// Opens the page on whatever text is given for its save.
pub fn open_stored(text: Str) -> BrowserTab {
  tab = open_blank_tab()
  tab.store(:local, save_key, text)
  tab.visit("/")
  tab
}

pub fn open_save(save: SavedWeek) -> BrowserTab { open_stored(save.text()) }

// This only finds one that a screen reader would announce, and is empty if there's none.
pub fn notice(tab: BrowserTab) -> Text { tab.texts(css("[role=alert] .notice")).join("") }

pub const refused_notice = "Your save is damaged: it has a move that the rules don’t allow. You’re just before that move, and the rest of the week was lost."
pub const unsaved_notice = "Your moves aren’t being saved, and a reload would lose them. Storage may be full, or another tab may have saved first."

pub table Mishap | notice: Str {
  nothing        | ""
  refused_move   | refused_notice
  full_storage   | unsaved_notice
}

// Brings a tab to the card that a save ends on, under the mishap's notice. That card mustn't offer
// a retort, and the move that led to it has to be carrying on.
pub fn show_save(tab: BrowserTab, save: SavedWeek, mishap: Mishap) {
  moves: List<Move> = match mishap {
    :nothing => save.moves
    :refused_move => save.moves + [:speak]
    :full_storage => save.moves[..save.moves.size - 1]
  }

  tab.set_storage_full(false)
  tab.store(:local, save_key, SavedWeek { ..save, moves }.text())
  tab.reload()
  if mishap == :full_storage {
    tab.set_storage_full(true)
    carry_on(tab)
  }

  expect notice(tab) == mishap.notice
}

pub fn start() -> BrowserTab {
  tab = open_tab("/")
  tab.click("Tie your apron")
  tab
}

pub fn start_over(tab: BrowserTab) {
  tab.click("Start over")
  tab.click("Back to Monday")
}

pub fn choose_week(tab: BrowserTab, typed: Str) {
  tab.click("Choose a week")
  tab.type("Week number", typed)
  tab.click("Start that week")
}

// What it says beside each person's goodwill.
pub fn stances(tab: BrowserTab) -> List<Text> {
  Person.all.map(person => tab.texts(css(".standing.{person.name} .stance")).join(" "))
}

pub fn carry_on(tab: BrowserTab, times: Int = 1) {
  for _ in 0..times { tab.click(css(".carry-on")) }
}

// Swallows retorts, and goes on to whatever follows each.
pub fn swallow(tab: BrowserTab, times: Int = 1) {
  for _ in 0..times {
    tab.click(css(".swallow"))
    carry_on(tab)
  }
}

pub fn speak(tab: BrowserTab, times: Int = 1) {
  for _ in 0..times {
    tab.click(css(".say"))
    carry_on(tab)
  }
}

// For each day, the retorts that are said (!) and swallowed (.), and then the evening's choice.
// This has outbursts at Odile on Thursday and at Mimi on Saturday, and promises stop five slights.
const plan: List<(Text, Text)> = [
  ("...!", "The lemon tart"),
  ("!..", "The egg lecture"),
  (".!.", "The butter order"),
  ("..!!", "The new menu"),
  ("!!.", "Apologize to Mimi"),
  ("..", "Apologize to Pim"),
  ("!.!.", "The real job"),
]

// Says (!) or swallows (.) the next few retorts, and passes through whatever comes between them.
pub fn answer(tab: BrowserTab, choices: Str) {
  for choice in choices.bytes {
    while tab.count(css(".swallow")) == 0 { carry_on(tab) }
    if choice == '!' { speak(tab) } else { swallow(tab) }
  }
}

pub fn work_day(tab: BrowserTab, choices: Str, topic: Str) {
  answer(tab, choices)
  while tab.count(css(".topic, .apology")) == 0 { carry_on(tab) }
  tab.click(css(".topic, .apology", showing: topic))
}

pub fn survive_week() -> BrowserTab {
  tab = start()
  for (choices, topic) in plan { work_day(tab, choices, topic) }
  carry_on(tab)
  tab
}
