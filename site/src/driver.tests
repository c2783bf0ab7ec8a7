// Steps that the page tests share. The tests' clock starts on Monday, March 1, 2027. That month has
// games on the 3rd, the 13th and the 27th.
import tasks
import test_tabs { BrowserTab, css, open_tab }
import ./rules/clock { at }

// Sets the clock, before any tab is open.
pub fn start_at(when: Str) {
  _ = tasks.sleep(Moment.from_ms(at(when) * 60_000) - Clock.now())
}

pub fn open_at(when: Str) -> BrowserTab {
  start_at(when)
  open_tab("/")
}

pub fn enter(tab: BrowserTab, name: Str, when: Str) {
  tab.type("{name} date", when[..10])
  tab.type("{name} time", when[11..])
}

pub fn verdict_on(tab: BrowserTab) -> Text { tab.texts(css("#answer h2")).join("|") }

pub fn ticket(tab: BrowserTab) -> List<Text> { tab.texts(css("#ticket b, #ticket p")) }
