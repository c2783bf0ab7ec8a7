// When the driver can get to her car, to move it.
import ../asked
import ../rules/availability { Availability, HourOfDay }
import ../words/times { hour_text }

pub view HoursPicker() {
  live hours = asked.hours

  <section class="panel">
    <h2><span class="step">"4"</span>"When can you get to your car?"</h2>
    <div class="hours">
      <HourField
        label="Each day from"
        chosen={@hours.from}
        on.choose={asked.set_hours(Availability { ..@hours, from: value })}
      />
      <HourField
        label="Until"
        chosen={@hours.until}
        on.choose={asked.set_hours(Availability { ..@hours, until: value })}
      />
    </div>
    <label>
      <input
        type="checkbox"
        checked={@hours.is_away}
        on.change={asked.set_hours(Availability { ..@hours, is_away: checked })}
      />
      "I can't get to it at all"
    </label>
    <p class="meaning">{meaning(@hours)}</p>
  </section>
}

view HourField(label: Str, chosen: HourOfDay, on.choose: HourOfDay) {
  <label>
    {label}
    <select value={chosen} disabled={asked.hours.is_away} on.change={on.choose(value)}>
      for of_day in 0..24 { <option value="{of_day}">{hour_text(of_day)}</option> }
    </select>
  </label>
}

fn meaning(hours: Availability) -> Str {
  if hours.is_away { return "No move will be planned." }
  if hours.from == hours.until { return "A move may be planned for any time." }
  "Moves are planned within these hours. For any time, pick the same hour twice."
}
