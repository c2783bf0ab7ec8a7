# Can I Park Here Now

A parking guide for the made-up Quillbrook University. It reads a stack of signs with you, and says
how long you may stay, when you must move and where to.

Pick your lot on the map, your permit, and when you'll be back. The lot's usual signs are hung for
you, and you can change them or copy in closure notices. You get a yes, a pay-until time, a move-by
time or a no, with the deciding sign lit, a chart of the stay and the nearest lots that will take
you. **Your plan** covers the whole stay, with moves only in the hours when you can get to the car.
**I've parked here** starts a countdown, and **I've moved it** carries it on in the plan's next lot.
**Try a tricky one** shows six stays that catch drivers out.

It's written in Stet, and has no server. Stet's pages are experimental, and this one has been tried
only in Chromium.

    stet run --watch    # serves it at http://127.0.0.1:8080, with Node 22.15 or later
    stet test           # runs the tests
    stet prove          # proves the claims
    stet release        # writes the site to site/dist

## What must always hold

Beside SPEC.md's rules, and within the [limits](#limits) below:

- Asking again never gives a car that hasn't moved more time under a limit.
- Nothing from an example becomes your stay or your permit.
- A notice closes its lot until it ends, or you change it or take it down.
- Every tab and every reload has each sign as you last set it, and each such notice.
- With one tab and no stay under way, a reload never changes your permit.
- If you follow a plan, your car is allowed where it stands at every minute from your arrival to your
  return.
- A plan never has you move outside your hours, or in the past.
- It says that no plan fits only when none does.
- "I've moved it" keeps the tracked stay's permit and return, and all that you've entered about every
  pole.
- "I've moved it" is never offered for a lot that forbids your car at that minute, or between then
  and the move.
- The ticket never asks you to pay for time after the move that it names.

## How the signs are read

SPEC.md leaves these open.

- A closure or a no-parking sign applies to everyone, and a game-day sign to everyone without a game
  pass. If several signs forbid the same minute, that's the order in which they decide, and then
  come permits, and last of all time limits.
- "No permit needed" lifts the permit signs and nothing else. So does a game pass, while a game-day
  sign is in force.
- Hours that run past midnight belong to the day on which they began.
- A stay includes the minute of the return, so being back at 6:00 is too late for a sign that starts
  at 6:00. A meter charges only up to that minute, and the total is rounded up to a cent. Of two
  meters, the dearer applies.
- A time limit counts only while its sign is in force, and starts afresh after a gap. Two hours from
  9:00 means that you move by 11:00.
- The calendar's closures apply whether or not you've seen them. A lot that you haven't described is
  taken to have its usual signs.
- A pole holds several notices, and each closes the lot for just its own times. They may overlap,
  and two with the same times are one. "Closure" lists them, earliest first, to correct or take
  down.
- A driver holds one permit, and a stay lasts at most seven days.
- The hour that the clocks skip is no part of a stay. "Back in 4 hr" is four real hours, no meter
  charges for it, and you move by 1:59 for a sign that starts at 3:00. The chart still leaves room
  for it, and a time limit or a notice would still count it.

## What the browser keeps

- It keeps your hours and your parked stay, even once you're overdue.
- It keeps the permit that was last selected outside an example, in any tab. Pressing one selects
  it, even again. So does showing your parked stay: by parking, "I've moved it", "Show this stay",
  or loading the page while the stay is under way. "Back to my own stay" selects nothing, and a tab
  that's already open goes on showing the permit that it had.
- It keeps one set of signs and notices, whether or not a car is parked, and every tab shows that
  whenever it's awake. Each sign is as you last ticked or unticked it, in any tab. Each notice stays
  until you correct it or take it down.
- With no car parked, though, loading the page clears the notices that have ended. Otherwise opening,
  reloading, waking or going back to a tab changes none of it. Nor does parking, moving or leaving.
- An example has a permit and signs of its own. Its answers don't use yours, and changing them
  doesn't touch yours. It ignores your car, and can't be tracked.

## While your car is parked

- The countdown follows the signs and the notices that you've entered for its lot, as soon as you
  change them. Its lot, permit and times stay as they were. If they forbid even the minute of your
  arrival, it says "Time's up" at once.
- An arrival in the car's lot is the *same visit* if it lies from the car's first arrival to the
  later of now and the end of its countdown, both included. Time limits then count from the first
  arrival, in the answer, on the map and in any offer of that lot. All else, including the price, is
  read from the arrival that you ask about. Any other arrival is a new visit.
- If the two arrivals differ and the pole has a limit that binds your permit, the answer says when
  it counts from. A no that the limit decides doesn't say when you're next let in.
- "Track this stay instead" keeps the visit's first arrival. "I've left", or tracking a new visit,
  forgets it.

## Your plan

- **Your hours** run from one whole hour to another, both included, and may run past midnight. They
  start as 7 AM to 10 PM, so 10:00 PM is in them and 10:15 PM isn't. The same hour twice means any
  time, and you can say that you can't get to the car at all. The browser keeps them, and every tab
  shares them. Each example starts with hours of its own, 7 AM to 10 PM.
- **A plan** is a list of parts, each a lot with a start and an end, from your arrival to your
  return. Each part would get a yes or a pay-until if you asked about it alone, and costs what that
  answer says. A lot may be used again later.
- **A move** to another lot comes between two parts, and its minute belongs to both. It's on a
  quarter hour within your hours, after your arrival, before your return, not before the present
  minute, and never at a time that the clocks skip.
- The first part may be in another lot, whatever your hours, unless your arrival has passed or this
  is the tracked stay.
- **The best plan** has the fewest metered minutes, counting each move as 180 more, and starting in
  another lot as 60 more. Ties go to the fewest moves, then the shortest distance from lot to lot,
  beginning at yours, then the latest first move, second move and so on, and then the lots' names.
- "Your plan" lists it, unless it's to stay where you are. Pressing a part asks about that lot, from
  the part's start to your return. Its moves can go in your calendar, in one file.
- The ticket names the next move of the tracked stay's plan, or says that no plan fits. That follows
  your hours, signs and notices, and the clock. Like the countdown, it keeps the permit that you
  parked with.
- While the ticket names a move, "Keep the meter paid until" gives the end of the last metered minute
  before that move. Otherwise it gives the tracked stay's own pay-until time. It's left out once that
  time has come, or if there's none.

## When you've moved the car

- The ticket offers "I've moved it to Riverside" from 15 minutes before its next move, and through
  the 14th minute after a move that was due. A move was due if the ticket would name it at its own
  minute, with the hours, signs and notices that you have now. The hour that the clocks skip is no
  part of the 15 minutes.
- There's one button for each such lot, the earlier move's first, and none from the minute of your
  return on.
- A press tracks the car in that lot from the present minute, and not from the move's, as a new
  visit. It shows that stay, even if you were looking at another or at an example.
- Before a move, its button is there only while that lot allows your car at every minute from now to
  the move. For the rest of those 15 minutes, the ticket says in its place "Wait: the Riverside lot
  doesn't take your car until 5:00 PM today.", with the minute at which the button will come.

## Limits

- A sign that you tick by mistake stays until you untick it, even on another day.
- If the browser's storage is full, the page says so, and a change counts only in that tab.
- A tab that's still running an earlier release can't read what this one saves, and would save over
  it if you changed anything there. Reload it first.
- The page can't tell that you've driven away and come back, unless you press "I've left" or track
  another stay. So a later arrival that's a new visit now becomes the same one once its time comes.
- The hour that the clocks repeat counts once, except on the countdown. That night "Back in 4 hr"
  checks five real hours, and a price is an hour short of a meter that bills real time. For a return
  or a notice in that hour, "Time's up" can be taken back and come again, and a calendar puts a
  reminder in the first of the two. A move's button also goes by the clock's face, so it can come
  twice, and there's none while that puts your return more than seven days off.
- A stay can't begin or end in the hour that the clocks skip.
- Campus time is your device's wall clock. If you fly to another zone while you're parked, the
  countdown follows your phone, and is out by the difference.
- "The signs next let you in at" promises one minute. It says 5:00 PM even if a closure starts at
  5:01.
- An alternative is checked from the move-by time, and may not allow you any sooner, though the
  reminder rings 15 minutes ahead. The same goes for a plan's next lot, and a plan leaves no time
  for the drive.
- A plan is worked out afresh as the clock runs and when you track a part, so it may change. A
  calendar file that you've already saved doesn't follow it.
- The page takes "I've moved it" to mean just now. If you press it some minutes after you parked, the
  new lot's time limit really runs out that much sooner than the countdown says.
- Once you've parked, "Back in" counts from your arrival, and not from now.
- "I've left", pressed while you look at another lot, leaves the old arrival in the form. After you
  press an offer, the whole map is about that later arrival. In both, the phone's bar can say yes
  without saying for when.
- On a phone, a second tap on "Show this stay" can land on "I've left", which can't be undone.
- A reminder's alarm is in the past if the move is under 15 minutes off.

## What's proved

These hold for any pole, permit and stay. "Allowed" means by the rules in
[How the signs are read](#how-the-signs-are-read), which `breaks` in
[pole.stet](site/src/rules/pole.stet) states apart from the code that follows them. Three things go
for all of them:

- The proofs are about working out an answer. Reading what you enter, keeping it, passing it from one
  step to the next and showing the result are [only tested](#whats-only-tested).
- They trust the calendar, the signs and the map's distances. A lot that you haven't described is
  taken to have its usual signs.
- Every time is as your device's clock shows it, so that has to be on campus time. The hour that the
  clocks repeat counts once, and is charged once.

**The answer**

- **A yes means that every minute of the stay is allowed,** including past midnight, and that there's
  nothing to pay. Every such stay gets a yes.
- **A pay-until time** is given only if every minute is allowed, and it's the end of the last metered
  minute. The meter that's lit is the dearest when paying starts.
- **The price** charges each metered minute until you leave at the dearest meter that's running, and
  rounds the total up to a cent. Minutes that the clocks skip are free. It's never zero, and never
  more than the dearest sign would ask for the whole stay.
- **The move-by time is the last minute before the first restriction,** and never a time that the
  clocks skip. A no means that the minute of arrival is forbidden. Either way, the deciding sign
  forbids the first minute that isn't allowed, and no sign that outranks it does.
- **A closure outranks any permit.** No answer lets a car stand in a lot while the calendar or a
  paper notice has it closed, even if the closure began days earlier. No lot is closed at any other
  time.
- **Asking again gains no time.** If you ask about the tracked car's lot with the same permit, from
  now or any earlier time, a limit that's still on the pole forbids every minute that it did. In the
  same visit, limits count from the first arrival. An arrival that's later than both now and the end
  of the countdown is a new visit, and gets a new limit. All this also holds if you track that stay.
- **Every alternative allows the rest of the stay,** from the move-by time to the return. Getting
  there later is allowed too, but sooner may not be. Its price is as above, and one without a price
  is free. The search misses no such lot, and gives the nearest first. The page shows only the first
  few.
- **"Running late? You could stay until"** gives the last minute before the first restriction, or
  seven days from your arrival if there's none. It mentions paying just when the extra time is
  metered.
- **"The signs next let you in at"** gives the first minute at which you could come, in the week from
  your arrival. It promises that minute, and not a stay of any length.

**The plan**

- **If you follow a plan to the minute, the car is allowed wherever it stands,** and is never in a
  closed lot. A move that's early or late isn't covered. The parts run from your arrival to your
  return, and each would get a yes or a pay-until alone, at the price that it has in the plan.
- **Every move is in your hours,** on a quarter hour during the stay, and never in the past or at a
  skipped time. A plan starts in your own lot if the stay is tracked or its arrival has passed.
- **There's no plan only when none fits, and none that fits is better** by its metered minutes (with
  180 for each move and 60 for starting elsewhere), then its moves, and then its distance.

**The ticket**

- **The countdown never runs into a forbidden minute or a closure,** or past your return, even if the
  clocks change meanwhile.
- **It doesn't end early either,** unless your device has changed to a zone that doesn't skip the
  same hour. "Time's up" comes exactly when you're overdue, or some minute since the tracked stay
  began wasn't allowed. The time left is the real minutes before that.
- **While the ticket names a move, it never asks you to pay for time after it.** It gives the end of
  the last metered minute before the move, and leaves that out only if no such minute is left. With
  no move, it gives the tracked stay's own pay-until time, until that comes.
- **"I've moved it" is offered for just these lots, once each:** that of a next move that's at most
  15 minutes off, if it allows the car from now until then, and that of a move that was due in this
  minute or the 14 before. Neither is the lot that the car is in.
- **It's never offered for a lot that forbids the car now,** or between now and a move there that's
  at most 15 minutes off. A move's lot always allows the car at its minute and the 14 after, until
  your return.
- **"Wait" stands in for a button that's held back,** and gives the first minute from which that lot
  would allow the car until the move. That the plan still names the move by then is only tested.
- **A press keeps the same permit, return, signs and notices.** The new stay and its time limits
  begin at the press, and not when you really moved. Nothing is offered from the minute of your
  return on.
- **The calendar reminder starts at the move-by time,** and a plan's file has one that starts at each
  move. Only their start times are proved.

**What you enter**

- **Any stay from a minute to seven days gets an answer,** unless it begins or ends at a time that
  the clocks skip. The fields take only the years 2000 to 2999.
- **"Back in" counts real time from the arrival that's shown.** Once you've parked, that's when you
  parked, and not now. It checks just that much time, or more if the clocks go back.
- **Ticking a sign, hanging a notice or taking one down changes that and nothing else.**
- **Each notice closes its lot for just its own times.**
- **Clearing the notices that have ended removes just those.** It changes no sign, and opens no lot
  at any minute from then on. When it's done is only tested.

The proofs don't say that the page never panics. None of these rules relies on a check at run time.

## What's only tested

- The calendar's dates and names. Every day of 31 years is compared with an almanac that's worked out
  another way, and each holiday, game and closure of 2027 is also written out.
- Which days count as class days and so on, each sign's hours, permits and rate, each lot's usual
  signs, and which lots are nearest. The advice is compared with a separate model, a warden who knows
  each sign by heart and carries the almanac.
- Which sign is lit for a yes.
- That a tie between plans goes to the latest moves, and then to the lots' names. Plans are compared
  with those of a valet, who writes them out and asks the warden about each part.
- That the page hands your hours, the clock and the tracked stay to the planner, and keeps your
  hours. So too a plan's total, when it's shown, pressing a part, and the ticket's next move.
- That the ticket hands the same plan to the meter's time and to the buttons, and that a press saves
  and shows the new stay. So too the buttons' order and size. On three stays, each minute's buttons
  and "Wait" are compared with the moves that the ticket has named, and with the warden.
- Reading dates and times from the fields, and that each proved time and price lands in the right
  place in all that the page says and draws: the sentences, the lettering, the map, the chart, the
  ticket and the rest of the calendar file.
- Reading the device's clock, finding when its zone changes, handing that change to the rules, and
  catching up when a phone wakes. The night that the clocks go forward is compared with the warden
  in three zones. The sleeping phone is a fake, and no test tells the browser's two signs of waking
  apart.
- That the page hands the tracked car's visit to the rules, and keeps it through a reload and in
  every tab. A car that never moves is compared with a warden who chalks it once.
- That nothing you do in an example changes your own stay or what's saved.
- That the signs you've entered are kept, and that the countdown, the answer and the offers follow
  them. Shuffled sessions in two and three tabs are compared with a driver's own notes, through
  corrections, reloads, parking, moving and leaving. A tab that sleeps there is one that isn't told
  what the others save.
- Which permit is kept. Shuffled sessions in one and two tabs are compared with the last selection.
- That data from earlier releases still opens.

## The code

- [site/src/rules](site/src/rules) has the rules and their claims. Read `pole`, `verdict`,
  `question`, `visit`, `alternatives`, `outlook` and `countdown`, in that order. The warden is in
  `model.tests` and `campus.tests`. For plans, go on to `availability`, `plan`, `prospect` and
  `planner`, whose tests have the valet. `moving` has what the ticket makes of a plan.
- [site/src/words](site/src/words) puts their results into English, and
  [site/src/views](site/src/views) draws them.
- `asked`, `now` and `saved`, in [site/src](site/src), hold the state. The page tests are
  beside them.

It uses Stet's look, dialogs, menus, tooltips, icons and data table. It leaves extra/zoomable, since
the whole map fits a phone and dragging it would get in the way of scrolling. It leaves toasts, since
the ticket and the way back from an example have to stay in sight, and tabs, since the pole and the
answer are read together. A pole's few notices are a plain list, with nothing to sort or filter, and
a plan's parts are a list of buttons in a fixed order, like the offers. The hours are the browser's
own selects, which a phone shows as its usual picker.
