// A tab that sleeps isn't told what the others save. It has to catch up, and undo none of that.
import random
import test_tabs { BrowserTab, css, wait }
import ../driver {
  correct_notice, cut_short, hang_notice, notices, open_apart, open_at, park_in, pass_on, pole,
  saved_text, take_notice_down, ticket, toggle_sign, wake, whole_stay,
}
import ../rules/lot { Lot }

with test_tabs

test "a notice from a tab that's closed or asleep counts at once, and stays while she's parked" {
  set_time_limit(120s)
  tab = open_at("2027-03-09 18:00")
  other = open_apart(tab)
  hang_notice(other, "19:00", "20:00")
  pass_on(other, tab)
  if each(true, false) { other.close() }
  for label in ["4 hr", "I've parked here"] { tab.click(label) }
  expect ticket(tab)[0] == "59 min left"

  wait(2h + 30m)
  tab.reload()
  expect ticket(tab)[0] == "Time's up" and notices(tab) == ["7:00 PM today to 8:00 PM today"]
}

test "a tab that slept through a sign's correction shows it on waking, and keeps it when it saves" {
  first = open_at("2027-03-19 19:00")
  first.click("I've parked here")
  toggle_sign(first, "Weekends")
  second = open_apart(first)

  toggle_sign(first, "Weekends")
  first.click("I've left")
  first.reload()
  for label in ["14 hr", "I've parked here"] { first.click(label) }
  if each(true, false) { pass_on(first, second) } else { wake(second, first) }
  expect pole(second) == ["Commuter permits", "Evenings", "Game days"]

  toggle_sign(second, "Sweeping")
  pass_on(second, first)
  for tab in [first, second] {
    expect pole(tab) == ["Commuter permits", "Evenings", "Game days", "Sweeping"]
    expect ticket(tab)[1] == "Your car is in the Stadium lot. Move it by 6:59 AM tomorrow."
  }
}

test "a tab that slept through a notice's taking down drops it as soon as it hears" {
  first = open_at("2027-03-09 18:00")
  first.click("I've parked here")
  hang_notice(first, "19:00", "20:00")
  asleep = open_apart(first)

  take_notice_down(first)
  first.click("I've left")
  first.reload()
  first.click("I've parked here")
  pass_on(first, asleep)
  expect notices(asleep).is_empty() and ticket(asleep)[0] == "2 hr left"
}

test "a tab that hasn't yet heard of a notice doesn't save over it" {
  tab = park_in("Stadium", "18:00", "20:00")
  other = open_apart(tab)
  hang_notice(tab, "19:00", "23:00")
  pass_on(tab, other, is_heard: false)
  expect ticket(other) == whole_stay

  if each(true, false) {
    toggle_sign(other, "Sweeping")
  } else {
    other.click("4 hr")
    other.click("Track this stay instead")
  }

  other.reload()
  expect ticket(other) == cut_short
}

// From here on, a driver does things in any order, in three tabs that may sleep. She keeps one set
// of notes, and after every step each tab that's awake has to agree with them.

// It starts at 6 PM on March 9, and `ends` is in minutes from then. The earliest comes first.
table Paper | from: Str | until: Str | ends: Int | listed: Str {
  ending    | "17:00"   | "18:15"    | 15        | "5:00 PM today to 6:15 PM today"
  brief     | "18:20"   | "18:31"    | 31        | "6:20 PM today to 6:31 PM today"
  late      | "22:00"   | "23:00"    | 300       | "10:00 PM today to 11:00 PM today"
}

const lots: List<Lot> = [:stadium, :garage]
const ticks: List<Text> = ["Weekends", "Sweeping"]

type Step =
  | toggle(title: Text)
  | hang(Paper)
  | correct(Paper)
  | take_down
  | park
  | move
  | leave
  | load
  | sleep
  | let_time_pass

const every_step: List<Step> = ticks.map(it => Step.toggle(it))
  + Paper.all.map(it => Step.hang(it))
  + [:correct(:ending), :take_down, :park, :move, :leave, :load, :load, :sleep, :let_time_pass]

data Notes {
  ticked: Set<(Lot, Text)> = Set(),
  hung: Set<(Lot, Paper)> = Set(),
  is_tracking: Bool = false,
  minutes: Int = 0,
}

fn Notes.papers(self, lot: Lot) -> List<Paper> { Paper.all.filter(it => @hung.has((lot, it))) }

fn Notes.take_step(edit self, step: Step, tab: BrowserTab, lot: Lot) {
  match step {
    :toggle(title) => {
      toggle_sign(tab, title)
      sign = (lot, copy title)
      if @ticked.has(sign) { @ticked.swap_remove(sign) } else { @ticked.add(sign) }
    }
    :hang(paper) => {
      hang_notice(tab, paper.from, paper.until)
      @hung.add((lot, paper))
    }
    :correct(right) => if @papers(lot).first() is some(wrong) {
      correct_notice(tab, 1, right.from, right.until)
      @hung.swap_remove((lot, wrong))
      @hung.add((lot, right))
    }
    :take_down => if @papers(lot).first() is some(paper) {
      take_notice_down(tab)
      @hung.swap_remove((lot, paper))
    }

    // The Garage's meter makes the next quarter hour the time to move.
    :park => {
      for label in ["Garage", "Now", "14 hr"] { tab.click(label) }
      label = if @is_tracking { "Track this stay instead" } else { "I've parked here" }
      if tab.is_visible(label) {
        tab.click(label)
        @is_tracking = true
      }
    }
    :move => if tab.count(css(".moved button")) == 1 { tab.click(css(".moved button")) }
    :leave => if @is_tracking {
      tab.click("I've left")
      @is_tracking = false
    }
    :load => {
      tab.reload()
      minutes = @minutes
      if not @is_tracking { @hung.retain(it => minutes < it.1.ends) }
    }
    :sleep => {}
    :let_time_pass => {
      wait(15m)
      @minutes += 15
    }
  }
}

fn Notes.check(self, tab: BrowserTab, lot: Lot) {
  tab.click(lot.title)
  expect pole(tab).filter(it => ticks.has(it)) == ticks.filter(it => @ticked.has((lot, copy it)))
  expect notices(tab) == @papers(lot).map(it => Text(it.listed))
  expect tab.is_visible("I've left") == @is_tracking
}

test "every tab has each sign and notice as she last set it" {
  set_time_limit(120s)
  var rng = random.new(each(0..8))
  var steps = every_step + every_step + every_step
  rng.shuffle(edit steps)

  first = open_at("2027-03-09 18:00")
  tabs = [first, open_apart(first, name: "second"), open_apart(first, name: "third")]
  var notes = Notes {}, newest = first, asleep = Set<Int>()
  for step in steps {
    (place, lot) = (rng.below(3), lots[rng.below(2)])
    saved = saved_text(newest)
    if asleep.has(place) { wake(tabs[place], newest) }
    asleep.swap_remove(place)
    notes.check(tabs[place], lot)

    // Two tabs that save at once can lose a change, so none may save because it heard or woke.
    for i, tab in tabs {
      if not asleep.has(i) { expect saved_text(tab) == saved }
    }

    newest = tabs[place]
    notes.take_step(step, newest, lot)
    if step == :sleep { asleep.add(place) }
    for i, tab in tabs {
      if i != place and not asleep.has(i) { pass_on(newest, tab) }
    }
  }

  for tab in tabs {
    wake(tab, newest)
    for lot in lots { notes.check(tab, lot) }
  }
}
