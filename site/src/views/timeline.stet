// A chart of the stay, with a row for the car and one for each sign.
import ../now
import ../rules/advice { Advice }
import ../rules/chart { overall, percent_along, ticks }
import ../rules/clock { Stay, day_length, hour, time_at }
import ../rules/pole { Effect }
import ../rules/roles { Stretch }
import ../words/times { clock_text, hour_text, moment_text, weekday_text }

table effect_text(effect: Effect) -> Str {
  :idle    => "Not in force"
  :allows  => "Allowed"
  :lifted  => "Lifted"
  :counts  => "Timed"
  :charges => "Pay"
  :forbids => "Not allowed"
}

fn tick_text(minute: Int) -> Text {
  if minute % day_length == 0 { return weekday_text(minute) }
  if minute % hour == 0 { hour_text(time_at(minute).hour) } else { clock_text(minute).cut(' ').0 }
}

pub view Timeline(advice: Advice) {
  live stay = advice.question.stay

  <section class="panel">
    <header>
      <h2>"Your stay, minute by minute"</h2>
      <div class="key" aria-hidden="true">
        for effect in Effect.all if effect != :idle {
          <span><i class="swatch {effect.name}"></i>{effect_text(effect)}</span>
        }
      </div>
    </header>
    <div class="chart">
      <div class="axis" aria-hidden="true">
        for minute in ticks(@stay) {
          <span
            class.midnight={minute % day_length == 0}
            style.left="{percent_along(@stay, minute).round_to(2)}%"
          >
            {tick_text(minute)}
          </span>
        }
      </div>
      <Track title="Your car" stay={@stay} stretches={overall(advice)} is_bold={true}/>
      for i, role in advice.roles key i {
        <Track title={role.sign.title} stay={@stay} stretches={role.stretches} is_bold={false}/>
      }
    </div>
  </section>
}

view Track(title: Str, stay: Stay, stretches: [Stretch], is_bold: Bool) {
  <span class="title" class.bold={is_bold}>{title}</span>
  <div class="track" class.bold={is_bold} role="group" aria-label="{title}, over time">
    for i, stretch in stretches key i { <Bar stay={stay} stretch={stretch}/> }
  </div>
}

view Bar(stay: Stay, stretch: Stretch) {
  live left = percent_along(stay, stretch.span.from)
  live width = percent_along(stay, stretch.span.until) - @left
  live from = moment_text(stretch.span.from, now.minute)
  live last = moment_text(stretch.span.until - 1, now.minute)
  live description = "{effect_text(stretch.effect)}: {@from} to {@last}"

  <span
    class="bar {stretch.effect.name}"
    role="img"
    aria-label={@description}
    data-tip={@description}
    tabindex="0"
    style.left="{@left.round_to(2)}%"
    style.width="{@width.round_to(2)}%"
  >
    <span>{effect_text(stretch.effect)}</span>
  </span>
}
