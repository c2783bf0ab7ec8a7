// The warden's rounds of the whole campus. These start from a driver's question, so they also cover
// which signs hang in each lot, the closures, what's said about running late, and the other lots.
import sim
import ./advice { advise }
import ./clock { Span, Stay, at }
import ./lot { Lot }
import ./model { booklet, patrol }
import ./outlook { leeway, next_opening }
import ./question { Question }
import ./sign { Permit, Plate }
import ./survey { Survey }
import ./visit { visit_of }

const week = 7 * 1440

table pole_in(lot: Lot) -> List<Plate> {
  :bookstore   => [:half_hour, :overnight]
  :field_house => [:any_permit, :game_days, :game_eves]
  :garage      => [:garage_rate]
  :library     => [:two_hours, :meter, :overnight]
  :maple       => [:residents, :weekends]
  :riverside   => [:commuters, :evenings, :weekends]
  :science     => [:staff, :sweeping]
  :stadium     => [:commuters, :evenings, :game_days]
}

// The other lots, nearest first, by paths that run north to south and east to west.
table walks_from(lot: Lot) -> List<Lot> {
  :stadium     => [:garage, :riverside, :field_house, :maple, :science, :library, :bookstore]
  :field_house => [:garage, :maple, :stadium, :science, :library, :riverside, :bookstore]
  :maple       => [:library, :field_house, :bookstore, :garage, :stadium, :science, :riverside]
  :garage      => [:field_house, :science, :library, :stadium, :riverside, :maple, :bookstore]
  :library     => [:bookstore, :maple, :garage, :science, :field_house, :stadium, :riverside]
  :science     => [:garage, :bookstore, :riverside, :library, :field_house, :stadium, :maple]
  :bookstore   => [:library, :science, :maple, :garage, :riverside, :field_house, :stadium]
  :riverside   => [:stadium, :science, :garage, :library, :bookstore, :field_house, :maple]
}

// The tracked car has been in its lot since the start of that stay.
pub data Driver {
  permit: Permit,
  notices: List<(Lot, Span)> = [],
  tracked: (Lot, Stay)? = none,
  now: Int = 0,
}

// How long the car has stood in the lot, if this arrival is the same visit.
fn Driver.stood(self, lot: Lot, arrive: Int) -> Int {
  (parked_in, stay) = @tracked else return 0
  if lot != parked_in or arrive <= stay.arrive { return 0 }
  countdown_end = @watch(lot, stay.arrive, stay.back).0 else stay.arrive
  if arrive <= @now or arrive <= countdown_end { arrive - stay.arrive } else { 0 }
}

// Gives the last minute without a ticket or a tow, and the cents that are owed by then.
pub fn Driver.watch(self, lot: Lot, arrive: Int, back: Int) -> (Int?, Int) {
  var closed = booklet.shutdowns.filter(it => it.lot == lot).map(it => (it.from, it.until))
  for (hung_in, span) in @notices {
    if hung_in == lot { closed.push((span.from, span.until)) }
  }

  var last = back
  for (from, until) in closed {
    if arrive < until { last = min(last, from - 1) }
  }

  patrol(pole_in(lot), @permit, arrive, last, stood: @stood(lot, arrive))
}

fn Driver.other_lots(self, here: Lot, arrive: Int, back: Int) -> List<(Lot, Int)> {
  walks_from(here).filter_map(lot => {
    (last, cents) = @watch(lot, arrive, back)
    if last == back { some((lot, cents)) } else { none }
  })
}

pub fn Driver.question(self, lot: Lot, stay: Stay) -> Question {
  var survey = Survey {}
  for (hung_in, span) in @notices { survey.hang(hung_in, span) }
  earlier = @tracked.map(it => Question { lot: it.0, survey, permit: @permit, stay: it.1 })
  visit = earlier.map(it => visit_of(it, @now))
  Question { lot, survey, permit: @permit, stay, visit }
}

fn Driver.check(self, lot: Lot, arrive: Int, back: Int) {
  question = @question(lot, Stay { arrive, back })
  advice = advise(question)

  (last, cents) = @watch(lot, arrive, back)
  expect (advice.verdict.last_minute(back), advice.verdict.bill()?.cents else 0) == (last, cents)
  expect advice.for_the_whole.map(it => (it.lot, it.bill?.cents else 0))
    == @other_lots(lot, arrive, back)

  if last == back {
    spare = leeway(question) else panic("an allowed stay has no leeway")
    expect @watch(lot, arrive, arrive + week).0 == (spare.last else arrive + week)
    return
  }

  expect advice.for_the_rest.map(it => (it.lot, it.bill?.cents else 0))
    == @other_lots(lot, last else arrive, back)
  if last is none { expect next_opening(question) == @first_let_in(lot, arrive) }
}

fn Driver.first_let_in(self, lot: Lot, from: Int) -> Int? {
  for minute in from..=from + week {
    if @watch(lot, minute, minute).0 is not none { return minute }
  }

  none
}

test "any question gets the warden's advice" (lot: Lot, permit: Permit, noticed: Lot) {
  set_time_limit(120s)
  arrive = at("2027-01-01 00:00") + Sim.below(365 * 1440)
  var notices = List<(Lot, Span)>()
  for _ in 0..=Sim.below(3) {
    from = arrive - 120 + Sim.below(12 * 60)
    notices.push(
      (sim.one_of([noticed, noticed, lot]), Span { from, until: from + 1 + Sim.below(4 * 60) })
    )
  }

  Driver { permit, notices }.check(lot, arrive, arrive + 1 + Sim.below(16 * 60))
}

// She asks about the car's lot or its neighbor, from before the car came to long after.
test "a question about a tracked car's lot gets the warden's advice" (permit: Permit) {
  set_time_limit(120s)
  lots = [Lot.library, Lot.bookstore]
  came = at("2027-01-01 06:00") + Sim.below(365) * 1440 + Sim.below(16 * 60)
  tracked = (sim.one_of(lots), Stay { arrive: came, back: came + 1 + Sim.below(3 * 60) })
  arrive = came - 10 + Sim.below(3 * 60)
  Driver { permit, tracked, now: came + Sim.below(3 * 60) }.check(
    sim.one_of(lots),
    arrive,
    arrive + 1 + Sim.below(2 * 60),
  )
}

// A drawn stay seldom meets a closure, so these touch both ends of every one, and just miss them.
test "the warden agrees at the edges of each of a year's closures" {
  set_time_limit(120s)
  lot = each(Lot.all)
  for shutdown in booklet.shutdowns {
    if shutdown.lot != lot or not at("2027-01-01 00:00") <= shutdown.from < at("2028-01-01 00:00") {
      continue
    }

    for arrive in [shutdown.from - 21, shutdown.from - 20, shutdown.until - 1, shutdown.until] {
      Driver { permit: :accessible }.check(lot, arrive, arrive + 20)
    }
  }
}

test "each lot has the signs that the warden knows" {
  for lot in Lot.all { expect Survey {}.at(lot).plates == pole_in(lot) }
}
