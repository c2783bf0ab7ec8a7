// A valet who writes plans out in full, from the arrival on, and asks the warden about each part.
// He shares no rule with the planner.
import sim
import ./availability { Availability }
import ./campus { Driver }
import ./clock { Gap, Span, at }
import ./question { Question }
import ./sign { Permit }
import ./survey { Sighting, Survey }

// `times` has the arrival, and then the end of each part.
data Draft { lots: List<Lot>, times: List<Int>, cents: List<Int>, metered: Int }

data Valet { driver: Driver, lot: Lot, stay: Stay, hours: Availability, is_tracked: Bool = false }

fn Valet.move_times(self) -> List<Int> {
  if @hours.is_away { return [] }
  var of_day: List<Int> = [@hours.from * 60]
  loop {
    next = (of_day[of_day.size - 1] + 15) % 1440
    of_day.push(next)
    if next == @hours.until * 60 { break }
  }

  List
    .filled_by(@stay.back - @stay.arrive - 1, i => @stay.arrive + 1 + i)
    .filter(minute => minute >= @driver.now and of_day.has(minute % 1440))
}

fn Valet.rank(self, draft: Draft) -> (Int, Int, Int, List<Int>, List<Text>) {
  moves = draft.lots.size - 1
  var meters = 0, from = @lot
  for lot in draft.lots {
    meters += (lot.x - from.x).abs() + (lot.y - from.y).abs()
    from = lot
  }

  score = draft.metered + 180 * moves + if draft.lots[0] == @lot { 0 } else { 60 }
  (score, moves, meters, draft.times.map(it => -it), draft.lots.map(it => Text(it.title)))
}

// Each of the `drafts`, which end at `from`, with one more part, if the warden allows it.
fn Valet.extended(self, drafts: [Draft], lot: Lot, from: Int, until: Int) -> List<Draft> {
  (last, cents) = @driver.watch(lot, from, until)
  is_there = @is_tracked or @stay.arrive < @driver.now
  if last != until or (from == @stay.arrive and is_there and lot != @lot) { return [] }

  metered = cents * 60 / if lot == :garage { 150 } else { 200 }
  drafts.filter(it => it.lots.last() != lot).map(it => Draft {
    lots: it.lots + [lot],
    times: it.times + [until],
    cents: it.cents + [cents],
    metered: it.metered + metered,
  })
}

// With a few times to move at, he writes out every plan. With more, he keeps only the best draft
// that ends at each time in each lot.
fn Valet.best(self) -> Draft? {
  ends = @move_times() + [@stay.back]
  var drafts = Map<Int, List<Draft>>()
  drafts[@stay.arrive] = [Draft { lots: [], times: [@stay.arrive], cents: [], metered: 0 }]
  for until in ends {
    var ending = List<Draft>()
    for lot in Lot.all {
      var here = List<Draft>()
      for from, earlier in drafts { here.append(@extended(earlier, lot, from, until)) }
      if ends.size <= 4 {
        ending.append(here)
      } else if here.min_by(it => @rank(it)) is some(draft) {
        ending.push(draft)
      }
    }

    drafts[until] = ending
  }

  drafts[@stay.back].min_by(it => @rank(it))
}

fn Valet.check(self) {
  question = @driver.question(@lot, @stay)
  found = best_plan(Request { question, hours: @hours, now: @driver.now, is_tracked: @is_tracked })
  best = @best()
  expect found?.map(it => it.lot) == best?.lots
  expect found?.map(it => it.bill?.cents else 0) == best?.cents
  expect found.map(parts => [@stay.arrive] + parts.map(it => it.stay.back)) == best?.times
  expect found.map(parts => parts.map(it => it.stay.arrive) + [@stay.back]) == best?.times
}

// Most lots are closed for a few minutes of the stay, so that few plans do without a move.
fn notices_during(stay: Stay) -> List<(Lot, Span)> {
  (Lot.all[..] + Lot.all).filter_map(lot => {
    from = stay.arrive + Sim.below(stay.back - stay.arrive + 1)
    span = Span { from, until: from + 1 + Sim.below(16) }
    if Sim.below(8) == 0 { none } else { some((lot, span)) }
  })
}

test "a short stay gets the best of all its plans" (lot: Lot, permit: Permit, is_tracked: Bool) {
  set_time_limit(120s)
  arrive = at("2027-01-01 00:00") + Sim.below(365 * 1440)
  stay = Stay { arrive, back: arrive + 1 + Sim.below(46) }
  driver = Driver { permit, notices: notices_during(stay), now: arrive + sim.one_of([-1, 0, 1, 9]) }
  Valet { driver, lot, stay, hours: Availability { from: 0, until: 0 }, is_tracked }.check()
}

test "a plan keeps to the tracked car's visit" (permit: Permit, hours: Availability) {
  set_time_limit(120s)
  lots = [Lot.library, Lot.bookstore]
  came = at("2027-01-01 06:00") + Sim.below(365) * 1440 + Sim.below(16 * 60)
  tracked = (sim.one_of(lots), Stay { arrive: came, back: came + 1 + Sim.below(3 * 60) })
  arrive = came - 20 + Sim.below(60)
  stay = Stay { arrive, back: arrive + 1 + Sim.below(4 * 60) }
  driver = Driver { permit, notices: notices_during(stay), tracked, now: came + Sim.below(30) }
  any_time = Availability { from: hours.from, until: hours.from }
  Valet { driver, lot: sim.one_of(lots), stay, hours: sim.one_of([hours, any_time]) }.check()
}

test "a stay of days gets the valet's plan" (lot: Lot, permit: Permit) {
  set_time_limit(120s)
  arrive = at("2027-01-01 00:00") + Sim.below(365 * 1440)
  stay = Stay { arrive, back: arrive + 1 + Sim.below(3 * 1440) }
  driver = Driver { permit: sim.one_of([permit, :visitor]), now: arrive + sim.one_of([0, 0, 1]) }
  from = sim.one_of([6, 16, 21, 23])
  Valet { driver, lot, stay, hours: Availability { from, until: (from + 1) % 24 } }.check()
}

const noon = at("2027-03-10 12:00")

// For two hours from noon, each lot has no sign, and is closed outside the minutes that are given.
fn open_only(lot: Lot, openings: [(Lot, Int, Int)], gap: Gap = Gap {}) -> List<(Lot, Int)>? {
  var survey = Survey {}
  for it in Lot.all {
    for plate in copy survey.at(it).plates { survey.set_seen(it, plate, false) }
    (_, first, last) = openings.first_where(opening => opening.0 == it) else (it, 0, -1)
    survey.hang(it, Span { from: noon - 1, until: noon + first })
    survey.hang(it, Span { from: noon + last + 1, until: noon + 200 })
  }

  stay = Stay { arrive: noon, back: noon + 120, gap }
  question = Question { lot, survey, permit: :visitor, stay }
  best_plan(Request { question, hours: Availability {}, now: noon, is_tracked: false })
    ?.map(part => (part.lot, part.stay.back - noon))
}

// From the Stadium to the Bookstore, it's as far by way of the Garage as of the Library or Science.
test "a tie in distance goes to the later first move, then the later second, and then the name" {
  expect open_only(:stadium, [(:garage, 0, 60), (:science, 0, 75), (:bookstore, 60, 120)])
    == [(:science, 75), (:bookstore, 120)]

  ends: List<(Lot, Int, Int)> = [(:stadium, 0, 30), (:bookstore, 60, 120)]
  expect open_only(:stadium, ends + [(:garage, 15, 75), (:science, 15, 90)])
    == [(:stadium, 30), (:science, 90), (:bookstore, 120)]
  expect open_only(:stadium, ends + [(:library, 15, 90), (:science, 15, 90)])
    == [(:stadium, 30), (:library, 90), (:bookstore, 120)]
}

// From Riverside to the Field House, it's as far by way of the Stadium as of the Garage.
test "names go by the alphabet, and not by the order of the lots" {
  expect open_only(:riverside, [(:stadium, 0, 60), (:garage, 0, 60), (:field_house, 60, 120)])
    == [(:garage, 60), (:field_house, 120)]
}

test "no move is at a time that the clocks skip" {
  gap = Gap { from: noon + 30, until: noon + 90 }
  expect open_only(:stadium, [(:stadium, 0, 89), (:garage, 15, 120)], gap: gap)
    == [(:stadium, 15), (:garage, 120)]
  expect open_only(:stadium, [(:stadium, 0, 90), (:garage, 15, 120)], gap: gap)
    == [(:stadium, 90), (:garage, 120)]
  expect open_only(:stadium, [(:stadium, 0, 89), (:garage, 16, 120)], gap: gap) is none
}

test "a move that saves just 180 metered minutes isn't made" {
  arrive = at("2027-03-09 16:00")
  for (minutes, lots) in [(240, 1), (241, 2)] {
    stay = Stay { arrive, back: arrive + minutes }
    question = Question { lot: :garage, survey: Survey {}, permit: :visitor, stay }
    expect best_plan(Request {
      question,
      hours: Availability {},
      now: arrive,
      is_tracked: true,
    })?.size == lots
  }
}

// Half the lots close in each quarter hour, so the car has to move at every chance.
test "a week's plan may have 671 moves" {
  set_time_limit(120s)
  var survey = Survey {}
  for lot in Lot.all {
    first = noon + 5 + Int(lot) % 2 * 15
    notices = List.filled_by(336, i => Span { from: first + i * 30, until: first + i * 30 + 1 })
    survey.seen[lot] = Sighting { plates: [], notices }
  }

  stay = Stay { arrive: noon, back: noon + 7 * 1440 }
  question = Question { lot: :garage, survey, permit: :visitor, stay }
  hours = Availability { from: 7, until: 7 }
  expect best_plan(Request { question, hours, now: noon, is_tracked: true })?.size == 672
}
