import ../rules/form { Entry }

// A date and a time, side by side. `name` begins each field's label. The fields are tied to vars of
// their own, since only a tied field reports that it's half filled.
pub view EntryFields(name: Str, entry: Entry, on.enter: Entry) {
  var draft = entry

  task follow_entry {
    restart on entry

    @draft = entry
  }

  <div class="entry">
    <input
      type="date"
      aria-label="{name} date"
      value={edit @draft.date}
      on.input={on.enter(@draft)}
    />
    <input
      type="time"
      aria-label="{name} time"
      value={edit @draft.time}
      on.input={on.enter(@draft)}
    />
  </div>
}
