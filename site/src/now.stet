// The campus clock, which is taken to show what the device's does.
import locale

pub var moment = Clock.now()
pub live minute = campus_minute(@moment)

fn campus_minute(at: Moment) -> Int {
  local = at + (locale.utc_offset(at) else 0s)
  local.ms().floor_div(60_000)
}

task tick {
  loop {
    await sleep(Duration.from_ms(60_000 - Clock.now().ms().floor_mod(60_000)))
    @moment = Clock.now()
  }
}

// A phone stops its timers while it's in a pocket.
task catch_up {
  loop {
    await Window.wait_for(["visibilitychange", "focus"])
    @moment = Clock.now()
  }
}
