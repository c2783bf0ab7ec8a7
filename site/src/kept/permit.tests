// The browser keeps the permit that was last selected outside an example, in any tab. The Stadium
// has a game on Saturday, March 13.
import random
import test_tabs { BrowserTab, open_tab, wait }
import ../driver {
  buttons, is_example, open_apart, open_at, open_example, park_before_the_game, pass_on, permit_on,
  to_riverside, verdict_on,
}
import ../rules/sign { Permit }

with test_tabs

fn expect_refused(tab: BrowserTab) {
  expect tab.is_checked("No permit") and verdict_on(tab) == "No, not here"
}

test "a permit that she only tried doesn't come back after a move" {
  set_time_limit(120s)
  tab = park_before_the_game()
  wait(3h + 50m)
  for label in ["Game pass", to_riverside] { tab.click(label) }
  wait(10h + 10m)
  for label in ["I've left", "Stadium"] { tab.click(label) }
  if each(true, false) { tab.click("No permit") }
  expect_refused(tab)
  tab.reload()
  expect_refused(tab)
}

test "showing her parked stay selects its permit, by a press or by loading the page" {
  set_time_limit(120s)
  tab = park_before_the_game()
  tab.click("Game pass")
  if each(true, false) { tab.click("Show this stay") } else { tab.reload() }
  wait(14h + 30m)
  tab.reload()
  expect_refused(tab)
}

test "pressing a permit selects it, even if that tab shows it already" {
  (first, second) = (open_at("2027-03-13 08:00"), open_tab("/"))
  second.click("Game pass")
  if each(true, false) { first.click("No permit") } else { first.press_in("No permit", "space") }
  for tab in [first, second] {
    tab.reload()
    expect_refused(tab)
  }
}

type Step =
  | press(Permit)
  | press_again
  | park
  | move
  | show_stay
  | leave
  | reload
  | try_example
  | leave_example
  | overstay

const every_step: List<Step> = [
  :press(:visitor), :press(:game_pass), :press(:resident), :press_again, :park, :move, :show_stay,
  :leave, :reload, :try_example, :leave_example, :overstay,
]

data Notes { selected: Permit = :visitor, tracked_permit: Permit? = none, is_overdue: Bool = false }

fn Notes.press(edit self, tab: BrowserTab, permit: Permit) {
  tab.click(permit.title)
  if not is_example(tab) { @selected = permit }
}

fn Notes.show_stay_by(edit self, tab: BrowserTab, button: Str) {
  if not tab.is_visible(button) { return }
  tab.click(button)
  @selected = @tracked_permit else panic("no car is parked")
  expect permit_on(tab) == @selected
}

fn Notes.take_step(edit self, step: Step, tab: BrowserTab) {
  match step {
    :press(permit) => @press(tab, permit)
    :press_again => @press(tab, permit_on(tab))

    // The Garage's meter makes the next quarter hour the time to move.
    :park => {
      for label in ["Garage", "Now", "4 hr"] { tab.click(label) }
      button = if @tracked_permit is none { "I've parked here" } else { "Track this stay instead" }
      if tab.is_visible(button) { (@tracked_permit, @is_overdue) = (permit_on(tab), false) }
      @show_stay_by(tab, button)
    }
    :move => if buttons(tab).first() is some(button) { @show_stay_by(tab, button) }
    :show_stay => @show_stay_by(tab, "Show this stay")
    :leave => if @tracked_permit.take() is not none { tab.click("I've left") }
    :reload => {
      tab.reload()
      if @tracked_permit is some(permit) and not @is_overdue { @selected = permit }
      expect permit_on(tab) == @selected
    }
    :try_example => open_example(tab)
    :leave_example => if is_example(tab) { tab.click("Back to my own stay") }
    :overstay => {
      wait(4h + 1m)
      @is_overdue = true
    }
  }
}

// What a reload would give her once she had left. `spare` is apart, so asking changes nothing.
fn kept_by(tab: BrowserTab, spare: BrowserTab) -> Permit {
  pass_on(tab, spare)
  if spare.is_visible("I've left") { spare.click("I've left") }
  spare.reload()
  permit_on(spare)
}

test "the permit that's kept is the last that she selected, and is the one that a lone tab shows" {
  set_time_limit(120s)
  (tab_count, seed) = (each(1, 2), each(0..3))
  var rng = random.new(10 * tab_count + seed)
  var steps = every_step + every_step + [:park, :park, :leave_example]
  rng.shuffle(edit steps)

  var tabs: List<BrowserTab> = [open_at("2027-03-12 18:00")]
  if tab_count == 2 { tabs.push(open_tab("/")) }
  spare = open_apart(tabs[0])
  var notes = Notes {}
  for step in [Step.park] + steps {
    tab = tabs[rng.below(tab_count)]
    notes.take_step(step, tab)
    expect kept_by(tab, spare) == notes.selected
    if tab_count == 1 and not is_example(tab) { expect permit_on(tab) == notes.selected }
  }
}
