import ../rules/clock { at }
import ../rules/question { Question, asking }
import ../rules/roles { roles_of }

fn notes(question: Question) -> List<Text> {
  roles = roles_of(question.car(), question.stay.back)
  roles.map(role => note(role, question.permit, question.stay, at("2027-01-08 09:00")))
}

test "three signs on the night before a game" {
  expect notes(asking(:stadium, :visitor, "2027-01-08 18:00", "2027-01-09 06:30")) == [
    "Would rule you out, but another sign lifts it.",
    "Waives permits from when you arrive until you're back.",
    "Rules you out from 6:00 AM tomorrow.",
  ]
  expect notes(asking(:stadium, :game_pass, "2027-01-08 16:00", "2027-01-09 08:00")) == [
    "Rules you out from when you arrive.",
    "Waives permits from 5:00 PM today until 7:00 AM tomorrow.",
    "Your game pass lets you in.",
  ]
}

test "a limit and a meter, with and without an exemption" {
  expect notes(asking(:library, :staff, "2027-01-08 07:00", "2027-01-08 09:00")) == [
    "You stay within this limit.",
    "Charges you from 8:00 AM today.",
    "Not in force during your stay.",
  ]
  expect notes(asking(:library, :accessible, "2027-01-08 07:00", "2027-01-08 19:00"))[..2]
    == ["Your Accessible permit is exempt.", "Your Accessible permit is exempt."]
}

test "a meter that starts at the minute of return costs nothing, and its note agrees" {
  question = asking(:library, :staff, "2027-01-08 07:00", "2027-01-08 08:00")
  expect question.answer() == :yes and notes(question)[1] == "Starts charging just as you leave."
}

test "a sign that's off for a holiday or a break names it" {
  expect notes(asking(:science, :visitor, "2027-01-18 09:00", "2027-01-18 12:00"))[..2] == [
    "Starts after you're back.",
    "Not in force during your stay. It's off for Martin Luther King Day.",
  ]
  expect notes(asking(:field_house, :visitor, "2027-03-16 09:00", "2027-03-16 12:00"))[0]
    == "Not in force during your stay. It's off for Spring break."
}
