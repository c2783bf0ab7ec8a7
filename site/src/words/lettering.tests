import ../rules/clock { Span, at }
import ../rules/sign { Plate, closure_sign }

test "what each sign says" {
  expect Plate.all.map(plate => lettering(plate.sign()).read_aloud()) == [
    "Permit required, Commuter, Staff, Accessible, At all times",
    "Permit required, Staff, Accessible, 7 AM – 6 PM, Mon – Fri, Except holidays",
    "Permit required, Resident, Accessible, At all times",
    "Permit required, Commuter, Resident, Staff, Accessible, 7 AM – 5 PM, On class days",
    "2 hour limit, 8 AM – 6 PM, Mon – Fri, Except holidays, Accessible exempt",
    "30 minute limit, 7 AM – 10 PM, Every day",
    "Pay $2.00 an hour, 8 AM – 8 PM, Mon – Sat, Except holidays, Accessible exempt",
    "Pay $1.50 an hour, At all times, Staff exempt",
    "No permit needed, 5 PM – 7 AM, Every day",
    "No permit needed, All day, Sat & Sun",
    "Game pass only, Game pass, 6 AM – 11 PM, On game days",
    "No parking, 10 PM – 6 AM, Night before a game",
    "No parking, 3 AM – 6 AM, Every day",
    "No parking, 9 AM – 11 AM, Tuesdays",
  ]
}

test "a closure gives both of its dates if it runs past midnight" {
  from = at("2027-01-22 22:00")
  expect lettering(closure_sign("", Span { from, until: from + 60 })).when
    == ["Fri, Jan 22", "10:00 PM – 11:00 PM"]
  expect lettering(closure_sign("", Span { from, until: from + 480 })).when
    == ["Fri, Jan 22, 10:00 PM", "to Sat, Jan 23, 6:00 AM"]
}
