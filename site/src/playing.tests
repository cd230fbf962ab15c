// Steps that the page tests share. They all play the first week, which is the same every time.
import test_tabs { BrowserTab, css, open_tab }

pub fn start() -> BrowserTab {
  tab = open_tab("/")
  tab.click("Tie your apron")
  tab
}

pub fn carry_on(tab: BrowserTab, times: Int = 1) {
  for _ in 0..times { tab.click(css(".carry-on")) }
}

// Swallows retorts, and goes on to whatever follows each.
pub fn swallow(tab: BrowserTab, times: Int = 1) {
  for _ in 0..times {
    tab.click(css(".swallow"))
    carry_on(tab)
  }
}

pub fn speak(tab: BrowserTab, times: Int = 1) {
  for _ in 0..times {
    tab.click(css(".say"))
    carry_on(tab)
  }
}
