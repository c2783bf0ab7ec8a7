// Steps that the page tests share. The tests' clock starts on Monday, March 1, 2027. That month has
// games on the 3rd, the 13th and the 27th.
import tasks
import test_tabs { BrowserTab, css, open_blank_tab, open_tab }
import ./rules/clock { at }
import ./rules/sign { Permit }

// A time such as "18:00", with no date, is on Tuesday, March 9.
fn dated(when: Str) -> Text {
  if when.has(' ') { when } else { "2027-03-09 {when}" }
}

// Sets the clock, before any tab is open.
fn start_at(when: Str) {
  _ = tasks.sleep(Moment.from_ms(at(dated(when)) * 60_000) - Clock.now())
}

pub fn open_at(when: Str) -> BrowserTab {
  start_at(when)
  open_tab("/")
}

// `when` is in UTC.
pub fn open_in(zone: Str, when: Str) -> BrowserTab {
  start_at(when)
  tab = open_blank_tab()
  tab.set_time_zone(zone)
  tab.visit("/")
  tab
}

pub fn enter(tab: BrowserTab, name: Str, when: Str) {
  tab.type("{name} date", dated(when)[..10])
  tab.type("{name} time", dated(when)[11..])
}

pub fn verdict_on(tab: BrowserTab) -> Text { tab.texts(css("#answer h2")).join("|") }

pub fn ticket(tab: BrowserTab) -> List<Text> { tab.texts(css("#ticket b, #ticket p")) }

// If there's a `lot`, she turns to it first.
pub fn hang_notice(tab: BrowserTab, from: Str, until: Str, lot: Str? = none) {
  if lot is some(title) { tab.click(title) }
  tab.click("Closure")
  enter(tab, "Closing", from)
  enter(tab, "Opening", until)
  tab.click("Hang it on the pole")
}

// The notices are counted from 1, as "Closure" lists them.
pub fn take_notice_down(tab: BrowserTab, place: Int = 1) {
  tab.click("Closure")
  tab.click(css("dialog li:nth-child({place}) button", text: "Take down"))
}

pub fn correct_notice(tab: BrowserTab, place: Int, from: Str, until: Str) {
  tab.click("Closure")
  tab.click(css("dialog li:nth-child({place}) button", text: "Correct"))
  enter(tab, "Closing", from)
  enter(tab, "Opening", until)
  tab.click("Save the correction")
}

pub fn notices(tab: BrowserTab) -> List<Text> {
  tab.click("Closure")
  listed = tab.texts(css("dialog .times"))
  tab.click("Cancel")
  listed
}

pub fn toggle_sign(tab: BrowserTab, title: Str) {
  tab.click("Change signs")
  tab.click(title)
  tab.click("Done")
}

pub fn open_example(tab: BrowserTab) {
  tab.click("Try a tricky one")
  tab.click("The night before a game")
}

pub fn is_example(tab: BrowserTab) -> Bool { tab.is_visible("Back to my own stay") }

pub fn permit_on(tab: BrowserTab) -> Permit {
  Permit.all.first_where(it => tab.is_checked(it.title)) else panic("no permit is chosen")
}

pub fn pole(tab: BrowserTab) -> List<Text> { tab.texts(css(".note h3")) }

pub fn highlighted(tab: BrowserTab) -> List<Text> { tab.texts(css(".decides h3")) }

pub const away = "I can't get to it at all"

pub fn set_hours(tab: BrowserTab, from: Str, until: Str) {
  tab.type("Each day from", from)
  tab.type("Until", until)
}

pub fn saved_text(tab: BrowserTab) -> Text? { tab.stored(:local, "parking") }

// Gives `to` what `from` has saved, as if they were tabs of one browser.
pub fn pass_on(from: BrowserTab, to: BrowserTab, is_heard: Bool = true) {
  to.store(:local, "parking", saved_text(from), is_heard: is_heard)
}

// A tab that hears only what a test passes on, as if it were frozen or had gone to another page.
pub fn open_apart(beside: BrowserTab, name: Str = "apart") -> BrowserTab {
  tab = open_blank_tab(browser: name)
  pass_on(beside, tab)
  tab.visit("/")
  tab
}

// It isn't told what it has missed.
pub fn wake(sleeper: BrowserTab, beside: BrowserTab) {
  sleeper.hide()
  pass_on(beside, sleeper, is_heard: false)
  sleeper.show()
  pass_on(sleeper, beside)
}
