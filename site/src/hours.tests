import test_tabs { css, open_tab }
import ./driver { away, hours_on, open_at, open_example, saved_text, set_hours }

with test_tabs

test "her hours start as 7 AM to 10 PM, and are kept through a reload and in every tab" {
  (first, second) = (open_at("2027-03-09 10:00"), open_tab("/"))
  expect hours_on(first) == "7 to 22"
  set_hours(first, "9 AM", "1 AM")
  first.reload()
  for tab in [first, second, open_tab("/")] { expect hours_on(tab) == "9 to 1" }
}

test "saying that she can't get to the car keeps her hours for when she can" {
  tab = open_at("2027-03-09 10:00")
  set_hours(tab, "12 PM", "12 PM")
  expect tab.texts(css(".meaning")) == ["A move may be planned for any time."]
  tab.click(away)
  tab.reload()
  expect hours_on(tab) == "away" and tab.is_disabled("Each day from") and tab.is_disabled("Until")
  expect tab.texts(css(".meaning")) == ["No move will be planned."]
  tab.click(away)
  expect hours_on(tab) == "12 to 12"
}

test "each example starts with hours of its own, and leaves hers alone" {
  tab = open_at("2027-03-09 10:00")
  set_hours(tab, "9 AM", "1 AM")
  saved = saved_text(tab)
  for _ in 0..2 {
    open_example(tab)
    expect hours_on(tab) == "7 to 22"
    set_hours(tab, "12 AM", "11 PM")
    expect hours_on(tab) == "0 to 23"
    tab.click(away)
  }

  tab.click("Back to my own stay")
  expect hours_on(tab) == "9 to 1" and saved_text(tab) == saved
}
