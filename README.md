# Can I Park Here Now

This page is a parking guide for the made-up Quillbrook University, where one pole may carry signs
for permits, evenings and game days. It reads them with you, and says how long you may stay, when
you must move and where to. It's written in Stet, and runs in your browser with no server.

## Start it, and check a stay

You need Stet, and Node 22.15 or later. Run this here, and open http://127.0.0.1:8080.

    stet run --watch

This stay gives the same answers on any date, so long as you haven't changed any signs.

1. Press **Bookstore** on the map, and then **No permit**.
2. Under "Arriving", enter tomorrow's date and 10:00 AM. Beside "Back in", press **2 hr**.
3. The page lights the "30-minute limit" sign, and answers:
   > Move by 10:30 AM tomorrow
   >
   > At 10:31 AM tomorrow, you'd be over the limit of 30 min.
4. Press **Garage** to ask about the same stay there:
   > Pay until 12:00 PM tomorrow
   >
   > That's $3.00 for 2 hr on the meter.

The other two answers are a yes and a no. Each comes with a chart of the stay, and with *offers* of
the nearest lots that will take you. "Your plan" covers the whole stay, with any moves that it
needs. If your pole differs from the picture, press "Change signs", or press "Closure" to copy in a
paper *notice*. "Try a tricky one" has six *examples* that catch drivers out.

Press "I've parked here", and the page *tracks* your stay. A banner then appears at the top, which
this file and the code call the *ticket*. It counts down your time, and names your next move.

## What's proved, and what's only tested

Each rule below is listed as proved or as only tested. A proved rule holds for any pole, permit and
stay, and relies on no check at run time. The proofs go only this far:

- They cover working out an answer. Reading the fields and the device's clock, passing values from
  one step to the next, saving them, and all that the page says and draws are only tested. Nor is it
  proved that the page never panics.
- They trust the campus's facts, which are only tested. Those are the calendar and its kinds of day,
  each sign's hours, permits and rate, each lot's usual signs, and the distances between lots.
- They take every time to be as your device's clock shows it, so that has to be on campus time.

The tests work through cases, and also compare the code with models that are written apart from it:

- An *almanac* works out every day of 31 years in another way.
- A *warden* knows each sign by heart. He checks the answers, the night that the clocks go forward
  in three zones, a car that never moves, and each minute's buttons and "Wait" on three stays.
- A *valet* writes plans out, and asks the warden about each part.
- A *driver's notes* say what should be kept through shuffled sessions in up to three tabs.

A tab or a phone that sleeps in a test is a fake, and no test tells the browser's two signs of waking
apart. Stet's pages are experimental, and this one has been tried only in Chromium.

## The rules

The rules in **bold** must always hold, within the [limits](#limits) below.

### Reading the signs

These rules say what "allowed" means, and it's proved that the answers follow them.

- **A closure outranks any permit.** A lot is closed just when the calendar or one of your notices
  says so, even if the closure began days ago or you haven't seen it.
- A closure or a no-parking sign applies to everyone, and a game-day sign to everyone without a game
  pass. If several signs forbid a minute, they decide in that order, and then come permits, and last
  of all time limits.
- "No permit needed" lifts the permit signs and nothing else. So does a game pass, while a game-day
  sign is in force.
- Hours that run past midnight belong to the day on which they began.
- A stay includes the minute of the return, so 6:00 is too late for a sign that starts at 6:00.
- A time limit counts only while its sign is in force, and starts afresh after a gap. Two hours from
  9:00 means that you move by 11:00.
- You hold one permit, and a lot that you haven't described has its usual signs.

### The answer

These rules are proved.

- Any stay from a minute to seven days gets an answer, unless it begins or ends at a time that the
  clocks skip. No other stay does.
- **A yes means that every minute is allowed, including past midnight,** and that there's nothing to
  pay. Every such stay gets a yes.
- A pay-until time also means that every minute is allowed, and is the end of the last metered
  minute. The meter that's lit is the dearest when paying starts.
- The price charges each metered minute before you leave at the dearest meter that's running, and
  rounds the total up to a cent. It's never zero, or more than the dearest sign would ask for the
  whole stay.
- **The move-by time is the last minute before the first restriction.** A no means that the minute
  of arrival is forbidden. Either way, the sign that's lit decides the first forbidden minute.
- **Every offer allows the rest of the stay,** from the move-by time or later, and is priced in the
  same way. The search misses no such lot, and puts the nearest first. The page shows the first few.
- "Running late? You could stay until" gives the last minute before the first restriction, or else
  seven days from your arrival. It mentions paying just when the extra time is metered.
- "The signs next let you in at" gives the first minute at which you could come, within a week of
  your arrival.
- The hour that the clocks skip is no part of a stay. "Back in 4 hr" is four real hours, no meter
  charges for the skipped one, and you move by 1:59 for a sign that starts at 3:00.
- A calendar reminder starts at the move-by time, and a plan's file has one that starts at each move.

Which sign is lit for a yes is only tested. So are the rest of a calendar file, and the fields, which
take only the years 2000 to 2999.

### Your plan

A plan is a list of *parts*, each a lot with a start and an end, from your arrival to your return.
It may use a lot twice. A *move* to another lot comes between two parts, and its minute belongs to
both.

*Your hours* say when you can get to the car. They run from one whole hour to another, both
included, and may pass midnight. They start as 7 AM to 10 PM, so 10:00 PM is in them and 10:15 PM
isn't. The same hour twice means any time, and you can also say that you can't get there at all.

These rules are proved.

- **If you follow a plan to the minute, your car is allowed where it stands at every minute.** Each
  part would get a yes or a pay-until if you asked about it alone, and costs what that answer says.
- **A plan never has you move outside your hours, or in the past.** Each move is on a quarter hour
  that the clocks don't skip, after your arrival and before your return.
- The first part may be in another lot, whatever your hours, unless your arrival has passed or the
  stay is tracked.
- **The page says that no plan fits only when none does.**
- The plan has the fewest metered minutes, counting each move as 180 more, and starting in another
  lot as 60 more. Ties go to the fewest moves, and then to the shortest distance from lot to lot,
  beginning at yours.

These are only tested.

- Further ties go to the latest first move, second move and so on, and then to the lots' names.
- "Your plan" lists the parts and their total, unless the plan is to stay where you are. Pressing a
  part asks about that lot, from the part's start to your return.

### While your car is parked

These rules are proved.

- The countdown never runs into a forbidden minute or past your return, even if the clocks change.
  It doesn't end early either, unless your device changes to a zone that doesn't skip the same hour.
  It shows the real minutes until "Time's up", which comes just when you're overdue or some minute
  since your arrival wasn't allowed, even the first.
- **Asking again never gives a car that hasn't moved more time under a limit.** The proof is for a
  limit that's still on the pole, and for the permit that you parked with.
- An arrival in the car's lot is the *same visit* if it lies from the car's first arrival to the
  later of now and the end of its countdown, both included. Time limits then count from the first
  arrival, even after "Track this stay instead". All else, including the price, is read from the
  arrival that you ask about. Any other arrival is a new visit, and gets a new limit.
- **The ticket never asks you to pay for time after the move that it names.** "Keep the meter paid
  until" gives the end of the last metered minute before that move, or with no move, the stay's own
  pay-until time. It's left out once that time has come, or if there's none.

These are only tested.

- The ticket names the next move of the tracked stay's plan, or says that no plan fits. That follows
  your hours and the clock. It and the countdown follow your signs and notices at once, and keep the
  lot, permit and times that you parked with.
- A visit counts on the map and in the offers too, after a reload and in every tab. "I've left", or
  tracking a new visit, forgets it.
- If you ask about a later arrival in the same visit, and a limit binds your permit, the answer says
  when it counts from. A no that the limit decides doesn't say when you're next let in.

### When you move the car

Around each move, the ticket has a button such as "I've moved it to Riverside". These rules about it
are proved.

- The button comes 15 minutes before the next move, not counting an hour that the clocks skip, and
  stays through the 14th minute after a move that was due. A move was due if the ticket would name
  it at its own minute, with the hours, signs and notices that you have now.
- **It's never offered for a lot that forbids your car at that minute, or between then and the
  move.** The ticket says instead "Wait: the Riverside lot doesn't take your car until 5:00 PM
  today.", with the first minute that would do. A move's lot always allows the car at its minute and
  the 14 after, until your return.
- Each such lot has one button. There's none for any other lot or the car's own, and none from the
  minute of your return on.
- **A press keeps the tracked stay's permit and return, and all that you've entered about every
  pole.** It tracks the car in the new lot from the present minute, as a new visit.

These are only tested.

- The plan still names the move when a wait ends, so the button then comes.
- The earlier move's button comes first, and each is large on a phone.
- A press shows the new stay, even if you were looking at another or at an example.

### What the browser keeps

It's proved that ticking a sign, hanging a notice or taking one down changes that and nothing else,
and that clearing the notices that have ended removes just those. The rest is only tested.

- **Every tab and every reload has each sign as you last set it. A notice closes its lot in all of
  them until it ends, or you change it or take it down.** There's one set of signs and notices, with
  a car or without, and a tab shows it whenever it's awake.
- With no car parked, loading the page clears the notices that have ended. Otherwise opening,
  reloading, waking or going back to a tab changes none of that set. Nor does parking, moving or
  leaving.
- A pole may hold several notices. They may overlap, and two with the same times are one. "Closure"
  lists them, earliest first, for you to correct or take down.
- Every tab shares your hours and your tracked stay, which is kept even once you're overdue.
- **With one tab and no stay under way, a reload never changes your permit.** The browser keeps the
  one that was last selected outside an example, in any tab. Pressing a permit selects it, even
  again. So does showing the tracked stay, by parking, "I've moved it", "Show this stay", or loading
  the page while the stay is under way. "Back to my own stay" selects nothing, and a tab that's
  already open goes on showing the permit that it had.
- **Nothing from an example becomes your stay or your permit.** An example has its own permit, signs
  and hours, which start as 7 AM to 10 PM, and neither uses nor changes yours. It ignores your car,
  and can't be tracked.
- Data that an earlier release saved still opens.

## Limits

An answer can promise less than it seems to.

- Once you've parked, "Back in" counts from your arrival, and not from now.
- "I've left", pressed while you look at another lot, leaves the old arrival in the form. After you
  press an offer, the whole map is about that later arrival. In both, the bar at the foot of a phone
  can say yes without saying for when.
- "The signs next let you in at" promises one minute. It says 5:00 PM even if a closure starts at
  5:01.
- An offer, or a plan's next lot, may not allow you before the move, though the reminder rings 15
  minutes ahead. A plan leaves no time for the drive.
- A reminder's alarm is in the past if the move is under 15 minutes off.
- A plan is worked out afresh as the clock runs and when you track a part, so it may change. A
  calendar file that you've already saved doesn't follow it.

The page knows only what you tell it, and can lose some of that.

- A sign that you tick by mistake stays until you untick it, even on another day.
- The page can't tell that you've driven away and come back, unless you press "I've left" or track
  another stay. So a later arrival that's a new visit now becomes the same one once its time comes.
- It takes "I've moved it" to mean just now. If you press that some minutes after you parked, the
  new lot's time limit really runs out that much sooner than the countdown says.
- On a phone, a second tap on "Show this stay" can land on "I've left", which can't be undone.
- If the browser's storage is full, the page says so, and a change counts only in that tab.
- A tab that's still running an earlier release can't read what this one saves, and would save over
  it if you changed anything there. Reload it first.

Campus time is your device's wall clock.

- If you fly to another zone while you're parked, the countdown follows your phone, and is out by
  the difference.
- The chart still leaves room for the hour that the clocks skip, and a time limit or a notice would
  still count it.
- The hour that the clocks repeat counts once, except on the countdown. That night "Back in 4 hr"
  checks five real hours, and a price is an hour short of a meter that bills real time. For a return
  or a notice in that hour, "Time's up" can be taken back and come again, and a calendar puts a
  reminder in the first of the two. A move's button also goes by the clock's face, so it can come
  twice, and there's none while that puts your return more than seven days off.

## The code

    stet test       # runs the tests
    stet prove      # proves the claims
    stet release    # writes the site to site/dist

- [site/src/rules](site/src/rules) has the rules and their claims. Begin with `pole`, whose `breaks`
  states what's allowed apart from the code. Go on to `verdict`, `question`, `visit`,
  `alternatives`, `outlook` and `countdown`. For plans, read `availability`, `plan`, `prospect`,
  `planner` and `moving`. The warden is in `model.tests` and `campus.tests`, and the valet is in
  `planner.tests`.
- [site/src/words](site/src/words) puts the results into English, and
  [site/src/views](site/src/views) draws them.
- [site/src](site/src) holds the state. `now` is the clock, `saved` is what the browser keeps,
  `example` is the open example, and `asked` is the question on the screen. `tracked` works out the
  tracked stay's plan and buttons, and `parking` starts, shows and ends that stay.
- The page tests are beside those, and share their steps through `driver.tests`. The tests of what
  the browser keeps are in [site/src/kept](site/src/kept).

In the code, a `Car` is any car that's asked about, and `tracked` always means the one that's really
parked. A sign has a `Role` in a stay, and a plan has `Part`s.

The page uses Stet's look, dialogs, menus, tooltips, icons and data table. It leaves extra/zoomable,
since the whole map fits a phone and dragging it would get in the way of scrolling. It leaves toasts,
since the ticket and the way back from an example have to stay in sight, and tabs, since the pole and
the answer are read together. A pole's notices, a plan's parts and the offers are plain lists, with
nothing to sort or filter. The hours are the browser's own selects, which a phone shows as its usual
picker.
