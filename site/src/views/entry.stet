import ../rules/form { Entry }

// A date and a time, side by side. `name` begins each field's label.
pub view EntryFields(name: Str, entry: Entry, on.enter: Entry) {
  <div class="entry">
    <input
      type="date"
      aria-label="{name} date"
      value={entry.date}
      on.input={on.enter(Entry { ..entry, date: value })}
    />
    <input
      type="time"
      aria-label="{name} time"
      value={entry.time}
      on.input={on.enter(Entry { ..entry, time: value })}
    />
  </div>
}
