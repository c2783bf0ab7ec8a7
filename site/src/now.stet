// The campus clock, which is taken to show what the device's does.
import locale
import ./rules/clock { day_length }
import ./rules/zone { Zone, zone_from }

// The time goes on while a phone sleeps, and its timers don't. A test's own Clock can't do that.
pub port DeviceClock {
  now() -> Moment
}

pub data RealClock {}

pub RealClock is DeviceClock {
  fn now(self) -> Moment { Clock.now() }
}

var moment = DeviceClock.now()
pub live instant = @moment.ms().floor_div(60_000)
pub live zone = device_zone(@instant)
pub live minute = @zone.face(@instant)

// The zone on either side of a campus minute, however far off that is.
pub fn zone_around(campus_minute: Int) -> Zone { device_zone(campus_minute - day_length) }

fn device_zone(start: Int) -> Zone {
  zone_from(start, at => {
    offset =
      locale.utc_offset(Moment.from_ms(at * 60_000)) else panic("the device has no time zone")
    offset.ms() / 60_000
  })
}

task tick {
  restart on @moment  // A wait that began before a phone slept would end late.

  loop {
    await sleep(Duration.from_ms(60_000 - DeviceClock.now().ms().floor_mod(60_000)))
    @moment = DeviceClock.now()
  }
}

// A phone stops its timers while it's in a pocket.
task catch_up {
  loop {
    await Window.wait_for(["visibilitychange", "focus"])
    @moment = DeviceClock.now()
  }
}
