import test_tabs { css, wait }
import ./driver { open_at }

with test_tabs

test "the page fits a narrow screen, and keeps the answer in sight" {
  set_time_limit(120s)
  tab = open_at("2027-03-12 18:00")
  tab.click("14 hr")
  tab.click("I've parked here")
  for width in [320, 390, 760, 1100] {
    tab.resize(width, 700)
    expect not tab.overflows_horizontally(css("html"))
    shown = tab.bounding_box(css(if width < 736 { ".answer-bar" } else { "#answer h2" }))
    expect shown.y >= 0.0 and shown.y + shown.height <= 700.0
  }

  tab.resize(390, 700)
  expect tab.texts(css(".answer-bar > span")) == ["Move by 5:59 AM tomorrow"]
  tab.click(css(".answer-bar"))
  wait(1s)
  expect 0.0 <= tab.bounding_box(css("#answer")).y < 350.0
}

test "whatever has a tooltip can be reached with Tab" {
  tab = open_at("2027-03-12 18:00")
  tab.click("1 day")
  tab.click("I've parked here")
  tab.click(each("Library", "Change signs", "Closure", "Campus calendar"))
  expect tab.count(css("[data-tip]")) > 0
  expect tab.count(css(":is([data-tip], [title]):not(button, input, a[href], [tabindex='0'])")) == 0
}

test "no run of clicks, typing and reloads breaks the page" {
  set_time_limit(120s)
  tab = open_at(each("2027-03-09 10:00", "2027-03-12 23:30", "2027-03-17 12:00"))
  tab.run_random_steps(80)
}
