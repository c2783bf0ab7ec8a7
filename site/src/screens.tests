import test_tabs { css, wait }
import ./driver { ask_in, miss_a_move, open_at, press_part, set_hours }

with test_tabs

test "the page fits a narrow screen, and keeps the answer in sight" {
  set_time_limit(120s)
  tab = open_at("2027-03-12 18:00")
  tab.click("14 hr")
  tab.click("I've parked here")
  for width in [320, 390, 760, 1100] {
    tab.resize(width, 700)
    expect not tab.overflows_horizontally(css("html"))
    shown = tab.bounding_box(css(if width < 736 { ".answer-bar" } else { "#answer h2" }))
    expect shown.y >= 0.0 and shown.y + shown.height <= 700.0
  }

  tab.resize(390, 700)
  expect tab.texts(css(".answer-bar > span")) == ["Move by 5:59 AM tomorrow"]
  tab.click(css(".answer-bar"))
  wait(1s)
  expect 0.0 <= tab.bounding_box(css("#answer")).y < 350.0
}

test "a week's plan fits a phone, and pressing its last part brings the answer into sight" {
  set_time_limit(120s)
  tab = ask_in("Garage", "2027-04-01 09:00", "2027-04-08 09:00")
  set_hours(tab, "7 AM", "7 AM")
  tab.click("I've parked here")
  tab.resize(320, 700)
  expect not tab.overflows_horizontally(css("html"))
    and not tab.overflows_horizontally(css("#plan"))
  (answer, plan) = (tab.bounding_box(css("#answer")), tab.bounding_box(css("#plan")))
  expect 0.0 < plan.y - (answer.y + answer.height) < 30.0

  press_part(tab, tab.count(css(".part")))
  wait(1s)
  expect 0.0 <= tab.bounding_box(css("#answer h2")).y < 600.0
}

test "a move's button is large on a phone, and well clear of the others" {
  set_time_limit(120s)
  tab = miss_a_move()
  wait(9m)
  tab.click("Library")
  for width in [320, 390] {
    tab.resize(width, 700)
    expect not tab.overflows_horizontally(css("html"))
    var above = tab.bounding_box("I've left")
    for lot in ["Stadium", "Field House"] {
      button = tab.bounding_box("I've moved it to {lot}")
      expect button.height >= 48.0 and button.width >= 0.75 * F64(width)
      expect button.y - (above.y + above.height) >= 16.0
      above = button
    }
  }
}

test "the steps are numbered in order" {
  expect open_at("2027-03-09 10:00").texts(css(".step")) == ["1", "2", "3", "4", "5"]
}

test "whatever has a tooltip can be reached with Tab" {
  tab = open_at("2027-03-12 18:00")
  tab.click("1 day")
  tab.click("I've parked here")
  tab.click(each("Library", "Change signs", "Closure", "Campus calendar"))
  expect tab.count(css("[data-tip]")) > 0
  expect tab.count(css(":is([data-tip], [title]):not(button, input, a[href], [tabindex='0'])")) == 0
}

test "no run of clicks, typing and reloads breaks the page" {
  set_time_limit(120s)
  tab = open_at(each("2027-03-09 10:00", "2027-03-12 23:30", "2027-03-17 12:00"))
  tab.run_random_steps(80)
}
