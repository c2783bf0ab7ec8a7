// Finds the best plan, by working back from the return. The best way to go on from a move doesn't
// depend on how the car got there, so it's worked out just once for each time and lot.
import ./clock { Stay }
import ./lot { Lot }
import ./plan {
  Burden, Part, Request, burden_of_move, burden_of_start, is_part, is_plan, metered_in,
  meters_through, rank_of, reaches_return,
}
import ./prospect { Prospect, describes, divides, prospect_is_exact, prospect_of }

// `stops` are the minutes at which a part may begin or end, and each lot has a prospect.
type Search { request: Request, stops: List<Int>, prospects: List<Prospect> }
  claim are_stops(@request, @stops) and @prospects.size == Lot.all.size
  claim every lot: Lot {
    describes(@prospects[Int(lot)], @request.question, lot, @stops)
  }

// The car stands in `lot` up to the stop `until`. The burden is that of all the rest of the stay.
data Leg { lot: Lot, until: Int, burden: Burden }

// For each lot that the car may be leaving at some stop, the best leg to take next, if there's any.
type Exits = List<Leg?> where it.size == Lot.all.size

pub fn best_plan(request: Request) -> List<Part>? {
  claim if result is some(parts) { is_plan(request, parts) }

  // There's no result only if no plan fits, and none that fits ranks above the result.
  claim every other: List<Part> {
    if is_plan(request, other) {
      result is some(parts)
        and rank_of(request.question.lot, parts) <= rank_of(request.question.lot, other)
    }
  }

  search = search_for(request)
  exits = search.exits()
  spec best = exits[0][Int(request.question.lot)]
  prove every other: List<Part> {
    if is_plan(request, other) {
      best is some(leg) and rank(leg.burden) <= rank_of(request.question.lot, other)
    }
  } by {
    no_plan_is_missed(search, exits, request.question.lot, 0, other)
  }

  if exits[0][Int(request.question.lot)] is none { return none }
  search.parts_from(exits, request.question.lot, 0)
}

fn search_for(request: Request) -> Search {
  claim result.request == request

  stops = stops_of(request)
  prospects = Lot.all.map(lot => prospect_of(request.question, lot, stops))
  Search { request, stops, prospects }
}

fn stops_of(request: Request) -> List<Int> {
  claim are_stops(request, result)

  stay = request.question.stay
  var stops: List<Int> = [stay.arrive]
  for minute in stay.arrive + 1..stay.back {
    invariant stops.size > 0 and stops[0] == stay.arrive and every stop in stops { stop < minute }

    invariant every earlier in stay.arrive..minute {
      if request.can_move_at(earlier) { stops.has(earlier) }
    }

    if request.can_move_at(minute) { stops.push(minute) }
  }

  stops.push(stay.back)
  stops
}

// The exits at each stop but the last.
fn Search.exits(self) -> List<Exits> {
  claim is_solved_from(self, result, 0)

  var exits: List<Exits> = List.filled(@stops.size - 1, List.filled(Lot.all.size, none))
  for at in reverse 0..@stops.size - 1 {
    invariant is_solved_from(self, exits, at)

    row = @exits_at(exits, at)
    spec before = exits
    exits[at] = row
    prove every later in at..exits.size {
      every from: Lot {
        is_best_exit(self, exits, from, later, exits[later][Int(from)])
      }
    } by {
      only_later_exits_matter(self, before, exits, from, later, exits[later][Int(from)])
    }
  }

  exits
}

fn Search.exits_at(self, exits: [Exits], at: Int) -> Exits {
  proved require 0 <= at < exits.size and exits.size == @stops.size - 1
  claim every from: Lot { is_best_exit(self, exits, from, at, result[Int(from)]) }

  legs = Lot.all.map(lot => @best_leg(exits, lot, at))
  Lot.all.map(from => @best_exit(exits, legs, from, at))
}

// How long to stay, for a car that comes to `lot` at the stop `at`. A tie goes to the later move.
fn Search.best_leg(self, exits: [Exits], lot: Lot, at: Int) -> Leg? {
  proved require divides(@stops, @request.question.stay) and 0 <= at < exits.size
  claim is_best_leg(self, exits, lot, at, result)

  prospect = @prospects[Int(lot)]
  var best: Leg? = none
  for until in at + 1..exits.size + 1 {
    invariant if best is some(leg) {
      leg.lot == lot and rank_of_leg(self, exits, lot, at, leg.until) == rank(leg.burden)
    }

    invariant every earlier in at + 1..until {
      if rank_of_leg(self, exits, lot, at, earlier) is some(other) {
        best is some(leg) and rank(leg.burden) <= other
      }
    }

    if @stops[until] >= prospect.barred[at] { break }
    rest = burden_after(exits, lot, until) else continue
    burden = rest.plus(Burden { minutes: prospect.metered[until] - prospect.metered[at] })
    if best is some(other) and other.burden < burden { continue }
    best = Leg { lot, until, burden }
  }

  best
}

fn burden_after(exits: [Exits], lot: Lot, at: Int) -> Burden? {
  require 0 <= at <= exits.size

  if at == exits.size { Burden {} } else { exits[at][Int(lot)]?.burden }
}

// Which of the lots' `legs` from the stop `at` to take, for a car that comes from the lot `from`.
fn Search.best_exit(self, exits: [Exits], legs: [Leg?], from: Lot, at: Int) -> Leg? {
  proved require legs.size == Lot.all.size
  proved require every lot: Lot { is_best_leg(self, exits, lot, at, legs[Int(lot)]) }
  claim is_best_exit(self, exits, from, at, result)

  var best: Leg? = none
  for i, lot in Lot.all {
    invariant if best is some(leg) {
      rank_of_exit(self, exits, from, leg.lot, at, leg.until) == rank(leg.burden)
    }

    invariant every earlier: Lot {
      every until in at + 1..=exits.size {
        if Int(earlier) < i and rank_of_exit(self, exits, from, earlier, at, until) is some(other) {
          best is some(leg) and rank(leg.burden) <= other
        }
      }
    }

    prove Int(lot) == i and is_best_leg(self, exits, lot, at, legs[i])
    leg = legs[i] else continue
    drive = burden_of_drive(@request, from, lot, at) else continue
    exit = Leg { ..leg, burden: leg.burden.plus(drive) }
    if best is some(other) and is_better(exits, other, exit) { continue }
    best = exit
  }

  best
}

// At the first stop the car starts in a lot, and at any other it has to move to another.
fn burden_of_drive(request: Request, from: Lot, to: Lot, at: Int) -> Burden? {
  if at == 0 {
    return if request.can_start_in(to) { burden_of_start(from, to) } else { none }
  }

  if from == to { none } else { burden_of_move(from, to) }
}

// The two begin at the same stop, in different lots.
fn is_better(exits: [Exits], leg: Leg, other: Leg) -> Bool {
  if leg.burden != other.burden { return leg.burden < other.burden }
  (moves, other_moves) = (moves_after(exits, leg), moves_after(exits, other))
  if moves != other_moves { moves > other_moves } else { leg.lot.title < other.lot.title }
}

// The stops at which the car moves, if it takes this leg and the best ones after it.
fn moves_after(exits: [Exits], first: Leg) -> List<Int> {
  var moves = List<Int>()
  var leg = first
  while leg.until < exits.size {
    moves.push(leg.until)
    leg = exits[leg.until][Int(leg.lot)] else panic("a leg leads nowhere")
  }

  moves
}

// The rest of the best plan, for a car that leaves the lot `from` at the stop `at`.
fn Search.parts_from(self, exits: [Exits], from: Lot, at: Int) -> List<Part> {
  proved require is_solved_from(self, exits, 0) and 0 <= at < exits.size
  claim goes_on(self, from, at, result)
  claim exits[at][Int(from)] is some(leg) and rank(leg.burden) == rank_from(from, at, result)

  leg = exits[at][Int(from)] else panic("a leg leads nowhere")
  prove is_best_exit(self, exits, from, at, exits[at][Int(from)])
  prove rank_of_exit(self, exits, from, leg.lot, at, leg.until) == rank(leg.burden)
  part = @part(leg.lot, at, leg.until)
  if leg.until == exits.size { return [part] }
  rest = @parts_from(exits, leg.lot, leg.until)
  proof one_more_part(@request, part, rest)
  [part] + rest
}

fn Search.part(self, lot: Lot, at: Int, until: Int) -> Part {
  proved require 0 <= at < until < @stops.size
  proved require @stops[until] < @prospects[Int(lot)].barred[at]

  spec prospect = @prospects[Int(lot)]
  claim is_part(@request.question, result) and result.lot == lot
  claim result.stay.arrive == @stops[at] and result.stay.back == @stops[until]
  claim (result.bill?.minutes else 0) == prospect.metered[until] - prospect.metered[at]

  question = @request.question
  stay = Stay { ..question.stay, arrive: @stops[at], back: @stops[until] }
  bill = question.in_lot(lot, stay).answer().bill()
  proof prospect_is_exact(prospect, question, lot, @stops, at, until, stay, bill)
  Part { lot, stay, bill }
}

// The rest of this file is the proof.

// Whether the stops are the arrival, every minute at which she can move, and the return.
spec fn are_stops(request: Request, stops: [Int]) -> Bool {
  opaque

  divides(stops, request.question.stay)
    and (every i in 1..stops.size - 1 { request.can_move_at(stops[i]) })
    and every minute: Int {
      if request.can_move_at(minute) { stops.has(minute) }
    }
}

spec fn rank(burden: Burden) -> (Int, Int, Int) { (burden.minutes, burden.moves, burden.meters) }

// The rank of standing in `lot` from the stop `at` to the stop `until`, and taking the best exit
// there. It's none if that can't be done.
spec fn rank_of_leg(
  search: Search,
  exits: [Exits],
  lot: Lot,
  at: Int,
  until: Int,
) -> (Int, Int, Int)? {
  prospect = try search.prospects.get(Int(lot))
  if not (0 <= at < until <= exits.size) { return none }
  if (try search.stops.get(until)) >= (try prospect.barred.get(at)) { return none }
  metered = (try prospect.metered.get(until)) - (try prospect.metered.get(at))
  rest = try burden_after(exits, lot, until)
  (rest.minutes + metered, rest.moves, rest.meters)
}

// The same, with the drive from the lot `from`.
spec fn rank_of_exit(
  search: Search,
  exits: [Exits],
  from: Lot,
  lot: Lot,
  at: Int,
  until: Int,
) -> (Int, Int, Int)? {
  drive = try burden_of_drive(search.request, from, lot, at)
  leg = try rank_of_leg(search, exits, lot, at, until)
  (leg.0 + drive.minutes, leg.1 + drive.moves, leg.2 + drive.meters)
}

spec fn is_best_leg(search: Search, exits: [Exits], lot: Lot, at: Int, found: Leg?) -> Bool {
  opaque

  (if found is some(leg) {
    leg.lot == lot and rank_of_leg(search, exits, lot, at, leg.until) == rank(leg.burden)
  })
    and every until in at + 1..=exits.size {
      if rank_of_leg(search, exits, lot, at, until) is some(other) {
        found is some(leg) and rank(leg.burden) <= other
      }
    }
}

spec fn is_best_exit(search: Search, exits: [Exits], from: Lot, at: Int, found: Leg?) -> Bool {
  opaque

  (if found is some(leg) {
    rank_of_exit(search, exits, from, leg.lot, at, leg.until) == rank(leg.burden)
  })
    and every lot in Lot.all {
      every until in at + 1..=exits.size {
        if rank_of_exit(search, exits, from, lot, at, until) is some(other) {
          found is some(leg) and rank(leg.burden) <= other
        }
      }
    }
}

spec fn is_solved_from(search: Search, exits: [Exits], first: Int) -> Bool {
  exits.size == search.stops.size - 1 and every at in max(first, 0)..exits.size {
    every from: Lot { is_best_exit(search, exits, from, at, exits[at][Int(from)]) }
  }
}

// Whether the parts are the rest of a plan, for a car that leaves the lot `from` at the stop `at`.
spec fn goes_on(search: Search, from: Lot, at: Int, parts: [Part]) -> Bool {
  reaches_return(search.request, parts)
    and search.stops.get(at) == parts[0].stay.arrive
    and if at == 0 { search.request.can_start_in(parts[0].lot) } else { parts[0].lot != from }
}

spec fn rank_from(from: Lot, at: Int, parts: [Part]) -> (Int, Int, Int) {
  if at == 0 { return rank_of(from, parts) }
  (metered_in(parts) + 180 * parts.size, parts.size, meters_through(from, parts))
}

// Any plan's first part is a leg that was weighed, and the rest of it is no better than the best.
proof fn no_plan_is_missed(search: Search, exits: [Exits], from: Lot, at: Int, parts: [Part]) {
  require is_solved_from(search, exits, 0)
  require 0 <= at < exits.size and goes_on(search, from, at, parts)
  decreases parts.size

  claim exits[at][Int(from)] is some(leg) and rank(leg.burden) <= rank_from(from, at, parts)

  spec part = parts[0]
  prove divides(search.stops, search.request.question.stay)
  prove search.stops.has(part.stay.back)
  spec until = search.stops.find(part.stay.back) else 0
  prove at < until <= exits.size and (until == exits.size) == (parts.size == 1)
  prove is_part(search.request.question, part)
  prospect_is_exact(
    search.prospects[Int(part.lot)],
    search.request.question,
    part.lot,
    search.stops,
    at,
    until,
    part.stay,
    part.bill,
  )
  if parts.size > 1 {
    no_plan_is_missed(search, exits, part.lot, until, parts[1..])
  }

  prove metered_in(parts) == (part.bill?.minutes else 0) + metered_in(parts[1..])
  prove rank_of_exit(search, exits, from, part.lot, at, until) is some(found)
    and found <= rank_from(from, at, parts)
  prove is_best_exit(search, exits, from, at, exits[at][Int(from)])
}

proof fn only_later_exits_matter(
  search: Search,
  before: [Exits],
  after: [Exits],
  from: Lot,
  at: Int,
  found: Leg?,
) {
  require before.size == after.size
    and 0 <= at
    and every later in at + 1..after.size { before[later] == after[later] }
  require is_best_exit(search, before, from, at, found)
  claim is_best_exit(search, after, from, at, found)

  prove every lot: Lot {
    every until: Int {
      rank_of_leg(search, before, lot, at, until) == rank_of_leg(search, after, lot, at, until)
    }
  }
}

proof fn one_more_part(request: Request, part: Part, rest: [Part]) {
  require is_part(request.question, part) and reaches_return(request, rest)
  require part.stay.back == rest[0].stay.arrive and part.lot != rest[0].lot
  require request.can_move_at(part.stay.back)

  claim reaches_return(request, [part] + rest) and ([part] + rest)[1..] == rest
}
