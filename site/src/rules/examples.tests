import ./clock { day }
import ../words/answers { headline }

table lesson(example: Example) -> Str {
  :game_eve     => "Move by 5:59 AM"
  :sunday_night => "Move by 11:59 PM"
  :closure      => "Move by 12:59 PM"
  :late_meter   => "Pay until 8:00 PM"
  :early_bird   => "Move by 10:00 AM"
  :holiday      => "Yes, you can park"
}

test "each example shows what its title says, in any week of seven years" {
  example = each(Example.all)
  for today in day("2027-01-01")..day("2034-01-01") by 6 {
    expect headline(example.question(today).answer(), 0).title == lesson(example)
  }
}
