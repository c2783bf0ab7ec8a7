# Can I Park Here Now

A parking guide for the made-up Quillbrook University. It reads a stack of signs with you, and says
how long you may stay, when you must move and where to.

Pick your lot on the map, your permit, and when you'll be back. The lot's usual signs are hung for
you, and you can change them or copy in closure notices. You get a yes, a pay-until time, a move-by
time or a no, with the deciding sign lit, a chart of the stay and the nearest lots that will take
you. **Your plan** covers the whole stay, with moves only in the hours when you can get to the car.
**I've parked here** starts a countdown, and **I've moved it** carries it on in the plan's next lot.
**Try a tricky one** shows six stays that catch drivers out.

It's written in Stet, and has no server. Stet's pages are experimental, and this one has been tried
only in Chromium.

    stet run --watch    # serves it at http://127.0.0.1:8080, with Node 22.15 or later
    stet test           # runs the tests
    stet prove          # proves the claims
    stet release        # writes the site to site/dist

## What must always hold

Beside SPEC.md's rules, and within the [limits](#limits) below:

- Asking again never gives a car that hasn't moved more time under a limit.
- Nothing from an example becomes your stay or your permit.
- A notice closes its lot until it ends, or you change it or take it down.
- If you follow a plan, your car is allowed where it stands at every minute from your arrival to your
  return.
- A plan never has you move outside your hours, or in the past.
- It says that no plan fits only when none does.
- "I've moved it" keeps the tracked stay's permit and return, and all that you've entered about every
  pole.
- The ticket never asks you to pay for time after the move that it names.

## How the signs are read

SPEC.md leaves these open.

- A closure or a no-parking sign applies to everyone, and a game-day sign to everyone without a game
  pass. If several signs forbid the same minute, that's the order in which they decide, and then
  come permits, and last of all time limits.
- "No permit needed" lifts the permit signs and nothing else. So does a game pass, while a game-day
  sign is in force.
- Hours that run past midnight belong to the day on which they began.
- A stay includes the minute of the return, so being back at 6:00 is too late for a sign that starts
  at 6:00. A meter charges only up to that minute, and the total is rounded up to a cent. Of two
  meters, the dearer applies.
- A time limit counts only while its sign is in force, and starts afresh after a gap. Two hours from
  9:00 means that you move by 11:00.
- The calendar's closures apply whether or not you've seen them. A lot that you haven't described is
  taken to have its usual signs.
- A pole holds several notices, and each closes the lot for just its own times. They may overlap,
  and two with the same times are one. "Closure" lists them, earliest first, to correct or take
  down.
- A driver holds one permit, and a stay lasts at most seven days.
- The hour that the clocks skip is no part of a stay. "Back in 4 hr" is four real hours, no meter
  charges for it, and you move by 1:59 for a sign that starts at 3:00. The chart still leaves room
  for it, and a time limit or a notice would still count it.

## While your car is parked

- The countdown follows the signs and the notices that you've entered for its lot, as soon as you
  change them. Its lot, permit and times stay as they were. If they forbid even the minute of your
  arrival, it says "Time's up" at once.
- An arrival in the car's lot is the *same visit* if it lies from the car's first arrival to the
  later of now and the end of its countdown, both included. Time limits then count from the first
  arrival, in the answer, on the map and in any offer of that lot. All else, including the price, is
  read from the arrival that you ask about. Any other arrival is a new visit.
- If the two arrivals differ and the pole has a limit that binds your permit, the answer says when
  it counts from. A no that the limit decides doesn't say when you're next let in.
- "Track this stay instead" keeps the visit's first arrival. "I've left", or tracking a new visit,
  forgets it.
- The browser keeps your permit, your parked stay and all that you've entered about every pole, even
  once you're overdue.
- An example has a permit and signs of its own. Its answers don't use yours, and changing them
  doesn't touch yours. It ignores your car, and can't be tracked.
- All tabs share the car's signs, and what another open tab had before you parked is added to them.
  So is what a tab has left from an earlier stay, unless a tab that had it has changed it since.
- Two tabs' notices are all kept. The browser remembers each one that you take down or correct, even
  with no car parked, so it doesn't come back from another tab unless you hang it again.

## Your plan

- **Your hours** run from one whole hour to another, both included, and may run past midnight. They
  start as 7 AM to 10 PM, so 10:00 PM is in them and 10:15 PM isn't. The same hour twice means any
  time, and you can say that you can't get to the car at all. The browser keeps them, and every tab
  shares them. Each example starts with hours of its own, 7 AM to 10 PM.
- **A plan** is a list of parts, each a lot with a start and an end, from your arrival to your
  return. Each part would get a yes or a pay-until if you asked about it alone, and costs what that
  answer says. A lot may be used again later.
- **A move** to another lot comes between two parts, and its minute belongs to both. It's on a
  quarter hour within your hours, after your arrival, before your return, not before the present
  minute, and never at a time that the clocks skip.
- The first part may be in another lot, whatever your hours, unless your arrival has passed or this
  is the tracked stay.
- **The best plan** has the fewest metered minutes, counting each move as 180 more, and starting in
  another lot as 60 more. Ties go to the fewest moves, then the shortest distance from lot to lot,
  beginning at yours, then the latest first move, second move and so on, and then the lots' names.
- "Your plan" lists it, unless it's to stay where you are. Pressing a part asks about that lot, from
  the part's start to your return. Its moves can go in your calendar, in one file.
- The ticket names the next move of the tracked stay's plan, or says that no plan fits. That follows
  your hours, signs and notices, and the clock. Like the countdown, it keeps the permit that you
  parked with.
- While the ticket names a move, "Keep the meter paid until" gives the end of the last metered minute
  before that move. Otherwise it gives the tracked stay's own pay-until time. It's left out once that
  time has come, or if there's none.

## When you've moved the car

- The ticket offers "I've moved it to Riverside" from 15 minutes before its next move, and through
  the 14th minute after a move that was due. A move was due if the ticket would name it at its own
  minute, with the hours, signs and notices that you have now. The hour that the clocks skip is no
  part of the 15 minutes.
- There's one button for each such lot, the earlier move's first, and none from the minute of your
  return on.
- A press tracks the car in that lot from the present minute, and not from the move's, as a new
  visit. It shows that stay, even if you were looking at another or at an example.
- If you're early, the lot may not allow the car yet. The button is still there, and says so. A press
  then gives a no and "Time's up", since the car is where it may not be. Once the lot lets you in,
  "Now" and "Track this stay instead" start the countdown again.

## Limits

- With no car parked, each tab has signs and notices of its own, which last until it's reloaded or
  closed. Parking brings together those of the tabs that are open.
- The page can't tell that you've driven away and come back, unless you press "I've left" or track
  another stay. So a later arrival that's a new visit now becomes the same one once its time comes.
- The hour that the clocks repeat counts once, except on the countdown. That night "Back in 4 hr"
  checks five real hours, and a price is an hour short of a meter that bills real time. For a return
  or a notice in that hour, "Time's up" can be taken back and come again, and a calendar puts a
  reminder in the first of the two. A move's button also goes by the clock's face, so it can come
  twice, and there's none while that puts your return more than seven days off.
- A stay can't begin or end in the hour that the clocks skip.
- Campus time is your device's wall clock. If you fly to another zone while you're parked, the
  countdown follows your phone, and is out by the difference.
- "The signs next let you in at" promises one minute. It says 5:00 PM even if a closure starts at
  5:01.
- An alternative is checked from the move-by time, and may not allow you any sooner, though the
  reminder rings 15 minutes ahead. The same goes for a plan's next lot, and a plan leaves no time
  for the drive.
- A plan is worked out afresh as the clock runs and when you track a part, so it may change. A
  calendar file that you've already saved doesn't follow it.
- The page takes "I've moved it" to mean just now. If you press it some minutes after you parked, the
  new lot's time limit really runs out that much sooner than the countdown says.

## What's proved

These hold for any pole, permit and stay. "Allowed" means by `breaks` in
[pole.stet](site/src/rules/pole.stet), which states the rules above apart from the code that follows
them.

- **A yes means that every minute of the stay is allowed,** including past midnight, and that there's
  nothing to pay. Every such stay gets a yes.
- **A pay-until time** is given only if every minute is allowed, and it's the end of the last metered
  minute.
- **The price** is a sixtieth of the dearest running meter's rate for each minute until you leave,
  apart from any that the clocks skip, rounded up to a cent once. It's never zero, and never more
  than the dearest sign would ask for the whole stay. The meter that's lit is the dearest when
  paying starts.
- **The move-by time is the last minute before the first restriction,** of those that the clock
  shows. A no means that the minute of arrival is forbidden. Either way, the deciding sign forbids
  the first minute that isn't allowed, and none that comes before it in the order above does.
- **A closure outranks any permit.** No answer lets a car stand in a lot while the calendar or a
  paper notice has it closed, even if the closure began days earlier. No lot is closed at any other
  time.
- **Asking again gains no time.** In the same visit, limits count from the first arrival, and in a
  new one from the arrival that you ask about. If you ask about the car's lot with the same permit,
  from now or any earlier time, a limit that's still on the pole forbids every minute that it did.
  Both also hold for the stay if you track it instead.
- **Every alternative allows the rest of the stay,** from the move-by time to the return, and isn't
  closed for any of it. Its price is as above, and one without a price is free. Getting there later
  is allowed too. The search misses no such lot, and gives the nearest first. The page shows only the
  first few.
- **If you follow a plan, the car is allowed where it stands at every minute,** and is never in a
  closed lot. Its parts run from your arrival to your return, and each would get a yes or a
  pay-until alone, at the price that it has in the plan.
- **Every move is one that you can make:** on a quarter hour within your hours, during the stay, not
  before the present minute and not at a skipped time. A plan starts in your own lot if the stay is
  tracked or its arrival has passed.
- **There's no plan only when none fits, and none that fits is better** by its metered minutes, with
  180 for each move and 60 for starting elsewhere, then by its moves, and then by its distance. The
  last two ways to break a tie are only tested.
- **While the ticket names a move, it never asks you to pay for time after it.** The time that it
  gives is still to come, and is the end of the last metered minute before the move. It gives none
  only if no metered minute is left before then. With no move, it's the tracked stay's own pay-until
  time, until that comes.
- **"I've moved it" is offered once for each lot** of a next move that's at most 15 minutes off, or
  of a move that was due in this minute or the 14 before, and for no other. That's never the lot that
  the car is in. Each of these steps is proved, and the page's joining them up is only tested.
- **The stay that a press tracks has the same permit, return, signs and notices.** It begins at the
  present minute, and so do its time limits. There's none from the minute of your return on. Saving
  and showing it are only tested.
- **"Running late? You could stay until"** gives the last minute before the first restriction, or a
  full seven days if there's none. It mentions paying just when the extra time is metered.
- **"The signs next let you in at"** gives the first minute of the coming week at which you could
  arrive, so the lot isn't closed then. It promises that minute, and not a stay of any length.
- **The countdown never runs into a forbidden minute or a closure,** or past your return, whatever
  the device's zone and even if the clocks change meanwhile.
- **It doesn't end early either,** so long as the stay and the device agree about the hour that's
  skipped. Then "Time's up" comes exactly when you're overdue, or some minute since the tracked stay
  began wasn't allowed, and the time left is just the real minutes before that.
- **The calendar reminder starts at the move-by time** that it's given. The digits on its start line
  read back as that minute. A plan's file has such a line for each move.
- **"Back in" never checks less time than really passes,** and checks just that much unless the
  clocks go back.
- **Your entries reach the rules as they are.** Any stay from a minute to seven days gets an answer,
  unless it begins or ends at a time that the clocks skip. Ticking a sign, hanging a notice or
  taking one down changes that and nothing else.
- **Each notice closes its lot for just its own times.** Merging two tabs' signs gives just the
  notices that either had, and taking off those that you took down removes no other.

The proofs stop at the values that the page is given, and take the calendar, the signs, the map's
distances and the device's time zone as they find them. They're about calls that return, and don't
say that the page never panics. None of these rules relies on a check at run time.

## What's only tested

- The calendar's dates and names. Every day of 31 years is compared with an almanac that's worked out
  another way, and each holiday, game and closure of 2027 is also written out.
- Which days count as class days and so on, each sign's hours, permits and rate, each lot's usual
  signs, and which lots are nearest. The advice is compared with a separate model, a warden who knows
  each sign by heart and carries the almanac.
- Which sign is lit for a yes.
- That a tie between plans goes to the latest moves, and then to the lots' names. Plans are compared
  with those of a valet, who writes them out and asks the warden about each part.
- That the page hands your hours, the clock and the tracked stay to the planner, and keeps your
  hours. So too a plan's total, when it's shown, pressing a part, and the ticket's next move.
- That the ticket hands the same plan to the meter's time and to the buttons, their order and size,
  and the warning that a lot doesn't allow you yet. On three stays, each minute's buttons are compared
  with the moves that the ticket has named.
- Reading dates and times from the fields, and that each proved time and price lands in the right
  place in all that the page says and draws: the sentences, the lettering, the map, the chart, the
  ticket and the rest of the calendar file.
- Reading the device's clock, finding when its zone changes, handing that change to the rules, and
  catching up when a phone wakes. The night that the clocks go forward is compared with the warden
  in three zones. The sleeping phone is a fake, and no test tells the browser's two signs of waking
  apart.
- That the page hands the tracked car's visit to the rules, and keeps it through a reload and in
  every tab. A car that never moves is compared with a warden who chalks it once.
- That nothing you do in an example changes your own stay or what's saved.
- That the signs you've entered are kept, and that the countdown, the answer and the offers follow
  them. Shuffled sessions in two tabs are compared with a driver's own notes. That covers
  correcting a notice, remembering which ones you took down, and choosing what a merge of two tabs'
  ticks starts from.
- That data from earlier releases still opens.

## The code

- [site/src/rules](site/src/rules) has the rules and their claims. Read `pole`, `verdict`,
  `question`, `visit`, `alternatives`, `outlook` and `countdown`, in that order. The warden is in
  `model.tests` and `campus.tests`. For plans, go on to `availability`, `plan`, `prospect` and
  `planner`, whose tests have the valet. `moving` has what the ticket makes of a plan.
- [site/src/words](site/src/words) puts their results into English, and
  [site/src/views](site/src/views) draws them.
- `asked`, `entered`, `now` and `saved`, in [site/src](site/src), hold the state. The page tests are
  beside them.

It uses Stet's look, dialogs, menus, tooltips, icons and data table. It leaves extra/zoomable, since
the whole map fits a phone and dragging it would get in the way of scrolling. It leaves toasts, since
the ticket and the way back from an example have to stay in sight, and tabs, since the pole and the
answer are read together. A pole's few notices are a plain list, with nothing to sort or filter, and
a plan's parts are a list of buttons in a fixed order, like the offers. The hours are the browser's
own selects, which a phone shows as its usual picker.
