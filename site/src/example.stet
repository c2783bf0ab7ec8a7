// The example that the driver is trying, if any. It has a form, signs and hours of its own, which
// are never saved, so nothing in it can become hers.
import ./now
import ./rules/availability { Availability }
import ./rules/clock { day_of }
import ./rules/examples { Example }
import ./rules/form { Form }
import ./rules/survey { Survey }

pub data Trial { form: Form, survey: Survey, hours: Availability }

pub var trial: Trial? = none
pub live is_open = @trial is not none

pub fn open(example: Example) {
  tricky = example.question(day_of(now.minute))
  @trial = Trial { form: Form.asking(tricky), survey: tricky.survey, hours: Availability {} }
}

pub fn close() { @trial = none }

pub fn change(make_change: fn(edit Trial)) {
  if edit @trial is some(trial) { make_change(edit trial) }
}
