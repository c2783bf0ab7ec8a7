// Finds the best plan, by working back from the return. The best way to go on from a move doesn't
// depend on how the car got there, so it's worked out just once for each time and lot.
import ./clock { Stay }
import ./lot { Lot }
import ./plan { Burden, Part, Request, burden_of_move, burden_of_start }
import ./prospect { Prospect, divides, prospect_of }
import ./question { Question }

// The car stands in `lot` up to the stop `until`. The burden is that of all the rest of the stay.
data Leg { lot: Lot, until: Int, burden: Burden }

// For each lot that the car may be leaving at some stop, the best leg to take next, if there's any.
type Exits = List<Leg?>

pub fn best_plan(request: Request) -> List<Part>? {
  stops = stops_of(request)
  exits = exits_of(request, stops)
  var parts = List<Part>()
  var at = 0, lot = request.question.lot
  while at < stops.size - 1 {
    leg = try exits[at][Int(lot)]
    parts.push(part_in(request.question, leg.lot, stops[at], stops[leg.until]))
    at = leg.until
    lot = leg.lot
  }

  parts
}

// The minutes at which a part may begin or end.
fn stops_of(request: Request) -> List<Int> {
  claim divides(result, request.question.stay)

  stay = request.question.stay
  var stops: List<Int> = [stay.arrive]
  for minute in stay.arrive + 1..stay.back {
    if request.can_move_at(minute) { stops.push(minute) }
  }

  stops.push(stay.back)
  stops
}

fn part_in(question: Question, lot: Lot, arrive: Int, back: Int) -> Part {
  stay = Stay { ..question.stay, arrive, back }
  Part { lot, stay, bill: question.in_lot(lot, stay).answer().bill() }
}

// The exits at each stop but the last.
fn exits_of(request: Request, stops: [Int]) -> List<Exits> {
  proved require divides(stops, request.question.stay)

  prospects = Lot.all.map(lot => prospect_of(request.question, lot, stops))
  var exits = List.filled(stops.size - 1, Exits())
  for at in reverse 0..stops.size - 1 {
    legs = Lot.all.map(lot => best_leg(stops, exits, prospects[Int(lot)], lot, at))
    row = Lot.all.map(from => best_exit(request, exits, legs, from, at))
    exits[at] = row
  }

  exits
}

// How long to stay, for a car that comes to `lot` at the stop `at`. Of equal legs, the longest
// wins.
fn best_leg(stops: [Int], exits: [Exits], prospect: Prospect, lot: Lot, at: Int) -> Leg? {
  var best: Leg? = none
  for until in at + 1..=exits.size {
    if stops[until] >= prospect.barred[at] { break }
    rest = burden_after(exits, lot, until) else continue
    burden = rest.plus(Burden { minutes: prospect.metered[until] - prospect.metered[at] })
    if best is some(other) and other.burden < burden { continue }
    best = Leg { lot, until, burden }
  }

  best
}

fn burden_after(exits: [Exits], lot: Lot, at: Int) -> Burden? {
  if at == exits.size { Burden {} } else { exits[at][Int(lot)]?.burden }
}

// Which of the `legs` that begin at the stop `at` to take, for a car that comes from the lot
// `from`.
fn best_exit(request: Request, exits: [Exits], legs: [Leg?], from: Lot, at: Int) -> Leg? {
  var best: Leg? = none
  for found in legs {
    leg = found else continue
    drive = burden_of_drive(request, from, leg.lot, at) else continue
    exit = Leg { ..leg, burden: leg.burden.plus(drive) }
    if best is some(other) and is_better(exits, other, exit) { continue }
    best = exit
  }

  best
}

// At the first stop the car starts in a lot, and at any other it has to move to another.
fn burden_of_drive(request: Request, from: Lot, to: Lot, at: Int) -> Burden? {
  if at == 0 {
    return if request.can_start_in(to) { burden_of_start(from, to) } else { none }
  }

  if from == to { none } else { burden_of_move(from, to) }
}

// The two begin at the same stop, in different lots.
fn is_better(exits: [Exits], leg: Leg, other: Leg) -> Bool {
  if leg.burden != other.burden { return leg.burden < other.burden }
  (moves, other_moves) = (moves_after(exits, leg), moves_after(exits, other))
  if moves != other_moves { moves > other_moves } else { leg.lot.title < other.lot.title }
}

// The stops at which the car moves, if it takes this leg and the best ones after it.
fn moves_after(exits: [Exits], first: Leg) -> List<Int> {
  var moves = List<Int>()
  var leg = first
  while leg.until < exits.size {
    moves.push(leg.until)
    leg = exits[leg.until][Int(leg.lot)] else panic("a leg leads nowhere")
  }

  moves
}
