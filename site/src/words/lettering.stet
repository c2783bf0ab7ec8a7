// The words that are painted on a sign. They're worked out from its rule and its schedule, so a
// sign can't show one thing and enforce another.
import ../rules/clock { day_of, hour }
import ../rules/schedule { Days, Schedule, all_day }
import ../rules/sign { Permit, Rule, Sign }
import ./times { clock_text, date_text, hour_text, money_text }

// `permits` are drawn as badges, and `small_print` goes along the bottom.
pub data Lettering {
  heading: Text,
  permits: List<Permit>,
  when: List<Text>,
  small_print: List<Text>,
}

pub fn lettering(sign: Sign) -> Lettering {
  var small_print = List<Text>()
  if sign.schedule is :repeating(:work_days | :shop_days, _) { small_print.push("Except holidays") }
  if sign.rule is :time_limit(_, exempt) | :meter(_, exempt) {
    for permit in exempt { small_print.push("{permit.title} exempt") }
  }

  if sign.rule is :closed { small_print.push("No permit is valid") }

  Lettering {
    heading: heading(sign.rule),
    permits: badges(sign.rule),
    when: when(sign.schedule),
    small_print,
  }
}

fn heading(rule: Rule) -> Text {
  match rule {
    :closed => "Lot closed"
    :no_parking => "No parking"
    :game_pass_only => "Game pass only"
    :no_permit_needed => "No permit needed"
    :permits_only(_) => "Permit required"
    :time_limit(minutes, _) if minutes % hour == 0 => "{minutes / hour} hour limit"
    :time_limit(minutes, _) => "{minutes} minute limit"
    :meter(rate, _) => "Pay {money_text(rate)} an hour"
  }
}

fn badges(rule: Rule) -> List<Permit> {
  match rule {
    :permits_only(permits) => permits
    :game_pass_only => [:game_pass]
    else => []
  }
}

fn when(schedule: Schedule) -> List<Text> {
  match schedule {
    :repeating(:every_day, hours) if hours == all_day => ["At all times"]
    :repeating(days, hours) if hours == all_day => ["All day", days_text(days)]
    :repeating(days, hours) => [
      "{hour_text(hours.from)} – {hour_text(hours.until)}",
      days_text(days),
    ]
    :once(span) if day_of(span.from) == day_of(span.until) => [
      date_text(span.from),
      "{clock_text(span.from)} – {clock_text(span.until)}",
    ]
    :once(span) => [
      "{date_text(span.from)}, {clock_text(span.from)}",
      "to {date_text(span.until)}, {clock_text(span.until)}",
    ]
  }
}

table days_text(days: Days) -> Str {
  :every_day  => "Every day"
  :work_days  => "Mon – Fri"
  :class_days => "On class days"
  :shop_days  => "Mon – Sat"
  :weekends   => "Sat & Sun"
  :tuesdays   => "Tuesdays"
  :game_days  => "On game days"
  :game_eves  => "Night before a game"
}

// The whole sign in one line, for someone who can't see it.
pub fn Lettering.read_aloud(self) -> Text {
  permits = @permits.map(permit => Text(permit.title))
  ([@heading] + permits + @when + @small_print).join(", ")
}
