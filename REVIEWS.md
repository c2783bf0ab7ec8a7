# Reviews

Each is about the commit that it names. Bugs 1 to 3 have since been fixed, and so have the gaps about
a notice that's forgotten, a notice in a sleeping tab, and the early button. README.md says what
holds today.

## January 9, 2027, at 11de499

I drove the built page in headless Chromium, with real tabs and storage and a shifted clock. Dates
are in 2027, and there's no permit unless one is named.

**What I tried.** 250 random stays agreed with a separate model on the answer, the price, and whether
each offer and each part of 174 plans is allowed. So did the meter's time and the new deadline over
83 presses of "I've moved it". I didn't compare which plan is best. By hand I tried two and three
tabs, reloads, correcting a notice, half-typed and impossible dates, a double tap, both changes of
the clocks, a calendar file, a 203-part plan, a notice for a thousand years, and saved data cut short.

### Bugs

**1. With three tabs open, parking loses a sign that she ticked, and can give a false yes.**

- Input: at 6 PM on Tuesday, March 9, with no car parked, open three tabs on the Stadium. Tick "No
  overnight" in the second and "Sweeping" in the third. In the first, set the return to 6:30 AM on
  Wednesday, and press "I've parked here".
- Right: both signs are on the pole, and it's "Move by 2:59 AM". README.md says that "what another
  open tab had before you parked is added" to the car's signs.
- Seen: in 19 of 20 runs, one of the two signs vanished from all three tabs, with no warning, and a
  reload didn't bring it back. In 8 it was "No overnight", so the answer was "Yes, you can park" and
  the ticket said "You're due back at 6:30 AM tomorrow".
- It takes no quick fingers, since there's only the one press. Nothing was lost with two tabs, with
  notices in place of ticks, or with the ticks in two different lots.

**2. The permit that's kept isn't the one that she last pressed, so a reload turns a no into a yes.**

- Input: at 6 PM on Friday, March 12, park at the Stadium for 14 hr. At 9:50 PM press "Game pass",
  and then "I've moved it to Riverside". The page rightly goes back to "No permit". At 8 AM on
  Saturday press "I've left", "Stadium" and "No permit". It's "No, not here", since there's a game.
  Reload.
- Right: still "No permit" and "No, not here". README.md says that the browser keeps her permit, and
  that's the one which she last pressed and which the page showed.
- Seen: "Game pass" is selected, and it's "Yes, you can park". Only the selected permit and the small
  line under the answer show the change.

### For the owner to decide

README.md allows each of these. I saw each, and each could mislead a driver.

- **"I've left" and a reload forget a notice that's still in force.** At 6 PM on March 9, park at the
  Stadium for 2 hr, and hang a notice from 7 PM until Friday. After "I've left" it's still "Move by
  6:59 PM", and after a reload it's a yes.
- **A sign that's unticked in a forgotten tab comes off the parked car's pole.** At 6 PM on March 12,
  untick "Game days" in one tab. In another, 14 hr at the Stadium is "Move by 5:59 AM". Parking makes
  that 6:59 AM, which is in game hours. "Look again" shows by the pole, and not on the ticket.
- **A late "I've moved it" adds time to a limit.** At 10:00 on March 9, park at the Bookstore until
  12:25. Move to the Library at 10:15, when the button comes, but press it at 10:40. The ticket says
  "You're due back at 12:25 PM", and the two hours really end at 12:15.
- **The button comes before the next lot allows her.** At 9 AM on March 26, park in the Garage until
  5 PM on the 29th. A press at 4:50 PM, despite the warning, gives "Time's up". At 5:30 PM, when
  Riverside does allow her, it still says "Move it now" and "No plan fits your hours".
- **Once she has parked, "Back in" counts from her arrival, and not from now.** Park at the Bookstore
  at 10:00 on March 9. At 10:25, "Back in 30 min" is "Yes, you can park". Only the sentences below
  say that this means 10:30, and not 10:55.
- **An arrival just after the countdown is a new visit.** With that car, at 10:29, 30 min from 10:31
  is a yes until 11:01, with no word that the car would have to leave first.
- **The countdown follows the phone to another time zone.** At 6 PM on March 12 in Chicago, park at
  the Stadium for 14 hr, and change the phone to Los Angeles time. At 6:30 AM on campus, in game
  hours, it shows "1 hr 29 min left".
- **The night that the clocks go back is priced an hour short.** In Chicago at 11 PM on November 6,
  "4 hr" in the Garage is $6.00 until 3:00 AM, which is five real hours.
- **"The signs next let you in at" can promise a single minute.** At 4 PM on March 9, with a notice
  at the Stadium from 5:01 PM, it gives 5:00 PM.

## January 9, 2027, second review, at ad673dc

The program is the same as above, so those two bugs still stand. I drove the released page in
headless Chromium, and looked where the first review didn't. Dates are in 2027, with no permit.

**What I tried.** 269 random sessions of 70 steps, in one tab, agreed with a separate model after
every step. They mixed ticks, notices, corrections, hours, tracking again, pressing offers and parts,
and 181 presses of "I've moved it". A third began just before the clocks go forward, in Chicago,
Santiago or Lord Howe. The model checked the answer, the map, the offers, "Running late?", the ticket,
570 calendar files, and that each of some 6,500 plans shown is the best, with its ties. By hand I
tried tabs that the browser has frozen, the Back button, full storage, a field that has the focus as
the clock runs, and taps on screens from 320 to 430 pixels wide. With a week's stay, a press took
under 0.1 s. I didn't try another browser, a real phone or a real calendar app.

### Bugs

**3. A sign that she has corrected comes back from another tab, and gives a false yes.**

- Input: at 7 PM on Friday, March 19, park at the Stadium, and tick "Weekends" by mistake. Open a
  second tab, and follow a link or a bookmark in it to some other page. In the first tab, untick
  "Weekends", press "I've left" and reload. Park at the Stadium for 14 hr, which is "Move by 6:59 AM".
  Now press Back in the second tab, and nothing else.
- Right: still "Move by 6:59 AM", without "Weekends". README.md says that what a tab has left from an
  earlier stay is added "unless a tab that had it has changed it since", and the first tab had.
- Seen: "Weekends" is back on the parked car's pole, in the first tab too and after a reload. It's
  "Yes, you can park" and "You're due back at 9:00 AM tomorrow", though she needs a permit from 7:00.
  The next move has gone, and there's no warning. That was so in 3 of 3 runs.
- It's the same, in 3 of 3, if the second tab stays on the page but is frozen and then woken, as a
  phone does to a tab in the background. I froze it with DevTools' `Page.setWebLifecycleState`. If it
  stays awake, the answer is right.
- It takes no reload if she wakes the second tab after "I've left", and parks there. "Game days" is
  lost again in the same ways, after she has unticked it and pressed "Put back".
- It also happens with no tab asleep. With two tabs open, park and tick "Weekends". Press "I've left",
  untick it in the first, and park for 14 hr in a new third tab. It came back in 8 of 12 runs.

### For the owner to decide

I saw each of these, and each could mislead a driver.

- **A notice in a sleeping tab doesn't count until she opens that tab.** At 6 PM on March 9, hang a
  notice at the Stadium for 7 to 11 PM, and let the tab be frozen. Parking for 2 hr in another is a
  yes, with "2 hr left". It becomes "Move by 6:59 PM" only when the first wakes. README.md says that
  parking brings together the signs of "the tabs that are open".
- **On a phone, "I've left" slides under the finger that pressed "Show this stay".** At 10:00 on
  March 9, park at the Library, pick the Garage, and tap "Show this stay" twice, 0.7 s apart. The
  ticket is gone, with no way to undo it. I saw that at widths from 375 to 430 pixels, and not at 360.
  At 0.4 s the second tap is dropped.
- **"I've left" can leave yesterday's arrival in the form.** At 6 PM on March 12, park at Science for
  14 hr. At 7:55 AM pick the Stadium, and then press "I've left" and "2 hr". It's "Yes, you can park",
  about last night, while "Now" is a no for the game. The answer's sentences say that the stay is
  over, but the bar at the foot of a phone says only yes.
- **After she presses an offer, the whole map is about that later arrival.** At 6 PM on March 12, for
  14 hr, Maple Hall is a no. Pick the Stadium, press the Garage under "At 5:59 AM tomorrow, move to",
  and pick Maple Hall again. The phone's bar says "Yes, you can park", and not that it means 5:59 AM.
- **A reminder's only alarm can be in the past.** At 6:50 AM on March 9, the Stadium is "Move by
  6:59 AM". "Add to my calendar" gives a file whose alarm is for 6:44.
