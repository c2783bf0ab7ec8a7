// The campus clock, which is taken to show what the device's does.
import locale
import ./rules/clock { date_at, time_at }

pub var moment = Clock.now()
pub live minute = campus_minute(@moment)

fn campus_minute(at: Moment) -> Int {
  local = at + (locale.utc_offset(at) else 0s)
  local.ms().floor_div(60_000)
}

// On the night that the clocks change, this differs from what their faces would say.
pub fn minutes_until(later: Int) -> Int {
  at = locale.moment_at(date_at(later), time_at(later)) else return later - @minute
  max(0, (at - @moment).ms().ceil_div(60_000))
}

task tick {
  loop {
    await sleep(Duration.from_ms(60_000 - Clock.now().ms().floor_mod(60_000)))
    @moment = Clock.now()
  }
}

// A phone stops its timers while it's in a pocket.
task catch_up {
  loop {
    await Window.wait_for(["visibilitychange", "focus"])
    @moment = Clock.now()
  }
}
