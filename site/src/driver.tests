// Steps that the page tests share. The tests' clock starts on Monday, March 1, 2027. That month has
// games on the 3rd, the 13th and the 27th.
import tasks
import test_tabs { BrowserTab, css, open_blank_tab, wait }
import ./rules/clock { at }
import ./rules/sign { Permit }

pub const away = "I can't get to it at all"
pub const no_plan = "No plan fits your hours."
pub const to_riverside = "I've moved it to Riverside"

// Two notices, as "Closure" lists them.
pub const seven_to_eight = "7:00 PM today to 8:00 PM today"
pub const ten_to_eleven = "10:00 PM today to 11:00 PM today"

// The tickets for the Stadium from 6 to 8 PM, with a notice from 7 PM and without.
pub const cut_short: List<Text> = [
  "59 min left",
  "Your car is in the Stadium lot. Move it by 6:59 PM today.",
]

pub const whole_stay: List<Text> = [
  "2 hr left",
  "Your car is in the Stadium lot. You're due back at 8:00 PM today.",
]

// How a test begins.

// A time such as "18:00", with no date, is on Tuesday, March 9.
fn dated(when: Str) -> Text {
  if when.has(' ') { when } else { "2027-03-09 {when}" }
}

// `when` is in UTC.
pub fn open_at(when: Str, zone: Str = "UTC") -> BrowserTab {
  _ = tasks.sleep(Moment.from_ms(at(dated(when)) * 60_000) - Clock.now())
  tab = open_blank_tab()
  tab.set_time_zone(zone)
  tab.visit("/")

  // The page's clock ticks on the minute. After this second, a wait of whole minutes ends just
  // after a tick, and doesn't race with it.
  wait(1s)
  tab
}

// It's 10:30 PM on Saturday, March 13, and that night 3:00 follows 1:59.
pub fn open_in_chicago() -> BrowserTab { open_at("2027-03-14 04:30", zone: "America/Chicago") }

pub fn ask_in(lot: Str, from: Str, until: Str) -> BrowserTab {
  tab = open_at(from)
  tab.click(lot)
  enter(tab, "Return", until)
  tab
}

pub fn park_in(lot: Str, from: Str, until: Str) -> BrowserTab {
  tab = ask_in(lot, from, until)
  tab.click("I've parked here")
  tab
}

pub fn ask_before_the_game() -> BrowserTab {
  tab = open_at("2027-03-12 18:00")
  tab.click("14 hr")
  tab
}

pub fn park_before_the_game() -> BrowserTab {
  park_in("Stadium", "2027-03-12 18:00", "2027-03-13 08:00")
}

// The meter makes 5:00 PM the time to go, and the nearest free lot opens only at 5:10.
pub fn miss_a_move() -> BrowserTab {
  tab = park_in("Garage", "16:45", "23:00")
  hang_notice(tab, "16:00", "17:10", lot: "Field House")
  hang_notice(tab, "16:00", "23:00", lot: "Science")
  wait(16m)
  tab
}

// What she does.

pub fn enter(tab: BrowserTab, name: Str, when: Str) {
  tab.type("{name} date", dated(when)[..10])
  tab.type("{name} time", dated(when)[11..])
}

pub fn set_hours(tab: BrowserTab, from: Str, until: Str) {
  tab.type("Each day from", from)
  tab.type("Until", until)
}

pub fn toggle_sign(tab: BrowserTab, title: Str) {
  tab.click("Change signs")
  tab.click(title)
  tab.click("Done")
}

// If there's a `lot`, she turns to it first.
pub fn hang_notice(tab: BrowserTab, from: Str, until: Str, lot: Str? = none) {
  if lot is some(title) { tab.click(title) }
  tab.click("Closure")
  enter(tab, "Closing", from)
  enter(tab, "Opening", until)
  tab.click("Hang it on the pole")
}

// The notices are counted from 1, as "Closure" lists them.
pub fn take_notice_down(tab: BrowserTab, place: Int = 1) {
  tab.click("Closure")
  tab.click(css("dialog li:nth-child({place}) button", text: "Take down"))
}

pub fn correct_notice(tab: BrowserTab, place: Int, from: Str, until: Str) {
  tab.click("Closure")
  tab.click(css("dialog li:nth-child({place}) button", text: "Correct"))
  enter(tab, "Closing", from)
  enter(tab, "Opening", until)
  tab.click("Save the correction")
}

pub fn open_example(tab: BrowserTab) {
  tab.click("Try a tricky one")
  tab.click("The night before a game")
}

pub fn press_part(tab: BrowserTab, place: Int) {
  tab.click(css("#plan li:nth-child({place}) .part"))
}

// What she sees.

pub fn verdict_on(tab: BrowserTab) -> Text { tab.texts(css("#answer h2")).join("|") }

pub fn is_example(tab: BrowserTab) -> Bool { tab.is_visible("Back to my own stay") }

pub fn permit_on(tab: BrowserTab) -> Permit {
  Permit.all.first_where(it => tab.is_checked(it.title)) else panic("no permit is chosen")
}

pub fn hours_on(tab: BrowserTab) -> Text {
  if tab.is_checked(away) { "away" } else { "{tab.value("Each day from")} to {tab.value("Until")}" }
}

pub fn pole(tab: BrowserTab) -> List<Text> { tab.texts(css(".note h3")) }

pub fn highlighted(tab: BrowserTab) -> List<Text> { tab.texts(css(".decides h3")) }

pub fn notices(tab: BrowserTab) -> List<Text> {
  tab.click("Closure")
  listed = tab.texts(css("dialog .times"))
  tab.click("Cancel")
  listed
}

// All that the plan says, with a line for each part. It's empty if no plan is shown.
pub fn plan_on(tab: BrowserTab) -> List<Text> {
  (times, costs) = (tab.texts(css(".part .during")), tab.texts(css(".part .cost")))
  var lines = tab.texts(css("#plan .lead"))
  for i, lot in tab.texts(css(".part b")) { lines.push("{lot} {times[i]}: {costs[i]}") }
  expect tab.is_visible("Your plan") == not lines.is_empty()
  lines + tab.texts(css("#plan .total b"))
}

// The plan for the night before the game, if it has one move.
pub fn one_move(lot: Str, when: Str) -> List<Text> {
  [
    "Stadium lot from 6:00 PM today until {when}: Free",
    "{lot} lot from {when} until 8:00 AM tomorrow: Free",
    "Free",
  ]
}

pub fn ticket(tab: BrowserTab) -> List<Text> { tab.texts(css("#ticket b, #ticket p")) }

pub fn next_move(tab: BrowserTab) -> Text { tab.texts(css("#ticket .next-move")).join("|") }

pub fn buttons(tab: BrowserTab) -> List<Text> { tab.texts(css("#ticket .moved button")) }

pub fn waits(tab: BrowserTab) -> List<Text> { tab.texts(css("#ticket .wait")) }

// The lot is open between the notices `seven_to_eight` and `ten_to_eleven`.
pub fn expect_open_between(tab: BrowserTab) {
  enter(tab, "Arrival", "2027-03-09 20:00")
  tab.click("30 min")
  expect verdict_on(tab) == "Yes, you can park"
  expect tab.is_visible("Running late? You could stay until 9:59 PM today.")
}

// What's saved, and tabs that sleep.

pub fn saved_text(tab: BrowserTab) -> Text? { tab.stored(:local, "parking") }

// Gives `to` what `from` has saved, as if they were tabs of one browser.
pub fn pass_on(from: BrowserTab, to: BrowserTab, is_heard: Bool = true) {
  to.store(:local, "parking", saved_text(from), is_heard: is_heard)
}

// A tab that hears only what a test passes on, as if it were frozen or had gone to another page.
pub fn open_apart(beside: BrowserTab, name: Str = "apart") -> BrowserTab {
  tab = open_blank_tab(browser: name)
  pass_on(beside, tab)
  tab.visit("/")
  tab
}

// It isn't told what it has missed.
pub fn wake(sleeper: BrowserTab, beside: BrowserTab) {
  sleeper.hide()
  pass_on(beside, sleeper, is_heard: false)
  sleeper.show()
  pass_on(sleeper, beside)
}
