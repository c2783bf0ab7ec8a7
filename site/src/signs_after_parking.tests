// The countdown, the answer and the offers follow the signs and notices that she enters after
// parking.
import random
import test_tabs { BrowserTab, css, open_tab, wait }
import ./driver {
  cut_short, enter, hang_notice, highlighted, is_example, open_at, open_example, park_in, permit_on,
  pole, take_notice_down, ticket, toggle_sign, verdict_on, whole_stay,
}
import ./rules/clock { Span, Stay, at }
import ./rules/lot { Lot }
import ./rules/question { Question }
import ./rules/sign { Plate }
import ./rules/survey { Survey }
import ./rules/visit { Visit }
import ./words/answers { headline }
import ./words/times { length_text }

with test_tabs

test "a notice that's found after parking counts until it's taken down" {
  tab = park_in("Stadium", "18:00", "20:00")
  hang_notice(tab, "19:00", "23:00")
  expect ticket(tab) == cut_short

  tab.click("Garage")
  tab.click("Show this stay")
  for _ in 0..2 {
    expect verdict_on(tab) == "Move by 6:59 PM today" and ticket(tab) == cut_short
    expect highlighted(tab) == ["Paper notice"]
    tab.reload()
  }

  take_notice_down(tab)
  expect verdict_on(tab) == "Yes, you can park" and ticket(tab) == whole_stay
}

test "a notice that's found after it began says that time's up" {
  tab = park_in("Stadium", "18:00", "20:00")
  wait(70m)
  hang_notice(tab, "19:00", "23:00")
  expect ticket(tab)
    == ["Time's up", "Your car is in the Stadium lot. Move it now. It had to go by 6:59 PM today."]
}

test "a notice that covers the arrival leaves no time, even in the first minute" {
  tab = park_in("Stadium", "18:00", "20:00")
  hang_notice(tab, "17:00", "23:00")
  expect verdict_on(tab) == "No, not here"
  expect ticket(tab)
    == ["Time's up", "Your car is in the Stadium lot. Move it now. It had to go by 6:00 PM today."]
}

test "a sign that's ticked after parking shortens the countdown" {
  tab = open_at("2027-03-09 08:00")
  tab.click("Commuter")
  tab.click("I've parked here")
  toggle_sign(tab, "Sweeping")
  expect ticket(tab) == ["59 min left", "Your car is in the Stadium lot. Move it by 8:59 AM today."]
}

test "a lot that's marked closed after parking isn't offered" {
  tab = open_at("2027-03-09 10:00")
  tab.click("Bookstore")
  tab.click("I've parked here")
  tab.click("Garage")
  hang_notice(tab, "11:00", "15:00")
  tab.click("Show this stay")
  for _ in 0..2 {
    expect ticket(tab)[0] == "30 min left"
    expect tab.texts(css("[aria-label='Nearby lots'] :is(h2, .offer b, .price)")) == [
      "At 10:30 AM today, move to",
      "Library lot",
      "$3.00",
      "Or skip the move, and start in",
      "Library lot",
      "$4.00",
    ]

    tab.reload()
  }
}

test "signs are put back in one press, on the longest stay" {
  tab = open_at("2027-03-09 18:00")
  for title in ["Commuter permits", "Game days"] { toggle_sign(tab, title) }
  enter(tab, "Return", "2027-03-16 18:00")
  tab.click("I've parked here")
  expect ticket(tab)[0] == "7 days left"
  tab.click("Put back")
  expect pole(tab) == ["Commuter permits", "Evenings", "Game days"]
  expect ticket(tab)
    == ["12 hr 59 min left", "Your car is in the Stadium lot. Move it by 6:59 AM tomorrow."]
}

// From here on, a driver parks, and then does things in any order, in two tabs. She keeps her own
// notes of each pole, and after every step the page has to agree with them.

// There are few of each thing, so that steps often meet. Each sign changes a Tuesday morning.
table Place | lot: Lot {
  stadium   | :stadium
  garage    | :garage
}

table Tick  | plate: Plate {
  sweeping  | :sweeping
  half_hour | :half_hour
  commuters | :commuters
}

table Notice | from: Str | until: Str {
  begun      | "07:00"   | "09:00"
  soon       | "08:45"   | "12:00"
  later      | "09:30"   | "09:40"
}

type Step =
  | choose(Place)
  | change_permit
  | change_return
  | toggle(Tick)
  | hang(Notice)
  | take_down
  | park
  | show_stay
  | leave
  | try_example
  | leave_example
  | reload
  | switch_tabs
  | let_time_pass

const every_step: List<Step> = Place.all.map(it => Step.choose(it))
  + Tick.all.map(it => Step.toggle(it))
  + Notice.all.map(it => Step.hang(it))
  + [
    :change_permit, :change_return, :take_down, :park, :show_stay, :leave, :try_example,
    :leave_example, :reload, :switch_tabs, :let_time_pass,
  ]

data Notes { survey: Survey = Survey {}, tracked: Question? = none, now: Int }

fn lot_on(tab: BrowserTab) -> Lot {
  Lot.all.first_where(lot => tab.is_checked(lot.title)) else panic("no lot is chosen")
}

fn minute_in(tab: BrowserTab, name: Str) -> Int {
  at("{tab.value("{name} date")} {tab.value("{name} time")}")
}

// What the fields ask, under the signs in her notes. "Now" may have overtaken a fixed return.
fn question_on(tab: BrowserTab, survey: Survey) -> Question? {
  (arrive, back) = (minute_in(tab, "Arrival"), minute_in(tab, "Return"))
  if back <= arrive { return none }
  Question { lot: lot_on(tab), survey, permit: permit_on(tab), stay: Stay { arrive, back } }
}

fn click_if_shown(tab: BrowserTab, label: Str) -> Bool {
  if not tab.is_visible(label) { return false }
  tab.click(label)
  true
}

// The car's visit, if the question is about that.
fn Notes.visit_for(self, question: Question) -> Visit? {
  tracked = try @tracked
  first = tracked.visit?.first else tracked.stay.arrive
  deadline = Question { ..tracked, survey: @survey }.answer().last_minute(tracked.stay.back)
  last = max(@now, deadline else @now)
  if question.lot != tracked.lot or not first <= question.stay.arrive <= last { return none }
  Visit { lot: tracked.lot, first, last }
}

fn Notes.take_down_ended(edit self) {
  for lot in Lot.all {
    for notice in copy @survey.at(lot).notices {
      if notice.until <= @now { @survey.take_down(lot, notice) }
    }
  }
}

fn Notes.take_step(edit self, step: Step, edit tabs: List<BrowserTab>) {
  tab = tabs[0]
  (lot, is_hers) = (lot_on(tab), not is_example(tab))
  match step {
    :choose(place) => tab.click(place.lot.title)
    :change_permit => tab.click(if tab.is_checked("Commuter") { "No permit" } else { "Commuter" })
    :change_return => tab.click("4 hr")
    :toggle(tick) => {
      toggle_sign(tab, tick.plate.title)
      if is_hers {
        @survey.set_seen(lot, tick.plate, not @survey.at(lot).plates.has(tick.plate))
      }
    }
    :hang(notice) => {
      hang_notice(tab, notice.from, notice.until)
      span = Span { from: at("2027-03-09 {notice.from}"), until: at("2027-03-09 {notice.until}") }
      if is_hers { @survey.hang(lot, span) }
    }
    :take_down => if pole(tab).has("Paper notice") {
      take_notice_down(tab)
      if is_hers { @survey.take_down(lot, copy @survey.at(lot).notices[0]) }
    }
    :park => {
      tab.click("Now")
      tab.click("2 hr")
      question = question_on(tab, @survey)
      label = if @tracked is none { "I've parked here" } else { "Track this stay instead" }
      if click_if_shown(tab, label) {
        expect is_hers
        @tracked = question.map(it => Question { ..it, visit: @visit_for(it) })
      }
    }
    :show_stay => _ = click_if_shown(tab, "Show this stay")
    :leave => if click_if_shown(tab, "I've left") { @tracked = none }
    :try_example => open_example(tab)
    :leave_example => _ = click_if_shown(tab, "Back to my own stay")
    :reload => {
      tab.reload()
      if @tracked is none { @take_down_ended() }
    }
    :switch_tabs => tabs.reverse()
    :let_time_pass => {
      wait(70m)
      @now += 70
    }
  }
}

fn Notes.check_countdown(self, tab: BrowserTab) {
  tracked = @tracked else {
    expect ticket(tab).is_empty()
    return
  }

  expect ticket(tab)[0]
    == match Question { ..tracked, survey: @survey }.answer().last_minute(tracked.stay.back) {
      some(last) if @now <= last => "{length_text(last - @now)} left"
      else => "Time's up"
    }

  expect ticket(tab)[1].starts_with("Your car is in the {tracked.lot.title} lot.")
}

fn Notes.check_answers(self, tab: BrowserTab) {
  if is_example(tab) { return }
  entered = question_on(tab, @survey) else return
  question = Question { ..entered, visit: @visit_for(entered) }
  expect pole(tab) == question.car().signs.map(sign => sign.title)
  expect verdict_on(tab).starts_with(headline(question.answer(), @now).title)

  // No lot is offered, or has a pin that says yes, while her notice has it closed.
  for lot in Lot.all {
    for notice in @survey.at(lot).notices {
      if notice.until <= question.stay.arrive or question.stay.back < notice.from { continue }
      expect not tab.texts(css(".tone-yes .name, .tone-pay .name")).has(lot.title)
      moves_at = question.answer().last_minute(question.stay.back) else question.stay.arrive
      if moves_at < notice.until { expect not tab.texts(css(".offer b")).has("{lot.title} lot") }
    }
  }
}

// A page is too slow for hundreds of generated lists, so each session shuffles every step, twice.
test "the countdown and the answers follow the signs that she has entered" {
  set_time_limit(120s)
  var rng = random.new(each(0..8))
  var steps = every_step + every_step + [:park, :park, :park]  // She's parked for most of it.
  rng.shuffle(edit steps)

  var tabs: List<BrowserTab> = [open_at("2027-03-09 08:00"), open_tab("/")]
  var notes = Notes { now: at("2027-03-09 08:00") }
  tabs[0].click("Commuter")
  notes.take_step(:park, edit tabs)
  for step in steps {
    notes.take_step(step, edit tabs)
    for tab in tabs { notes.check_countdown(tab) }
    for tab in tabs { notes.check_answers(tab) }
  }
}
