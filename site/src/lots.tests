import test_tabs { css }
import ./driver { enter, highlighted, open_at, pole, verdict_on }

with test_tabs

test "each pin shows the answer that its lot would give" {
  tab = open_at("2027-03-09 10:00")
  tab.click("Commuter")
  expect tab.texts(css(".tone-yes .name")) == ["Stadium", "Field House", "Riverside"]
  expect tab.texts(css(".tone-pay .name")) == ["Garage", "Library"]
  expect tab.texts(css(".tone-move .name")) == ["Bookstore"]
  expect tab.texts(css(".tone-no .name")) == ["Maple Hall", "Science"]

  tab.click("Bookstore")
  expect verdict_on(tab) == "Move by 10:30 AM today"
  expect pole(tab) == ["30-minute limit", "No overnight"]
}

test "the route leads to the nearest alternative, and only if there's a need" {
  tab = open_at("2027-03-09 10:00")
  expect tab.attribute(css(".route"), "d") == "M250 250 Q410 230 490 370"
  tab.click("Garage")
  expect tab.count(css(".route")) == 0
}

test "a closure in the calendar is hung without being asked for, and outranks a permit" {
  tab = open_at("2027-03-17 12:00")
  tab.click("Staff")
  tab.click("Science")
  expect verdict_on(tab) == "Move by 12:59 PM today"
  expect highlighted(tab) == ["Crane lift"]
  enter(tab, "Arrival", "2027-03-18 16:59")
  expect tab.has_text(css("#answer"), "the lot is closed to every permit (Crane lift).")
  enter(tab, "Arrival", "2027-03-18 17:00")
  expect verdict_on(tab) == "Yes, you can park"
}

test "a notice stays with its lot, which isn't offered from another" {
  tab = open_at("2027-03-09 18:00")
  tab.click("Garage")
  expect tab.texts(css(".offer b")) == ["Field House lot", "Science lot"]
  tab.click("Science")
  tab.click("Closure")
  tab.click("Hang it on the pole")
  tab.click("Garage")
  expect pole(tab) == ["Garage rate"]
  expect tab.texts(css(".offer b")) == ["Field House lot", "Stadium lot"]
  expect tab.texts(css(".tone-move .name")).has("Science")
}

test "a pin sits on its lot" {
  tab = open_at("2027-03-09 10:00")
  tab.click("Riverside")
  map = tab.bounding_box(css(".map"))
  dot = tab.bounding_box(css(".pin:has(:checked) .dot"))
  expect (dot.x + dot.width / 2.0 - map.x - map.width * 170.0 / 1000.0).abs() < 3.0
  expect (dot.y + dot.height / 2.0 - map.y - map.height * 540.0 / 760.0).abs() < 3.0
}
