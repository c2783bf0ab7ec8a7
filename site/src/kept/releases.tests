// What each release has saved still opens. The oldest comes first.
import test_tabs
import ../driver {
  hang_notice, hours_on, notices, open_at, pole, saved_text, set_hours, seven_to_eight,
  ten_to_eleven, ticket, toggle_sign,
}

with test_tabs

test "a stay that the first release saved is still tracked" {
  tab = open_at("2027-03-09 18:00")
  stay = `{"arrive":30076920,"back":30077040}`
  tracked = `{"lot":"stadium","survey":{"seen":[]},"permit":"visitor","stay":` + stay + `}`
  tab.store(:local, "parking", `{"permit":"visitor","parked":` + tracked + `}`)
  tab.reload()
  expect ticket(tab)[0] == "2 hr left" and not tab.is_visible("Show this stay")
}

test "a notice that was saved while a pole held just one still closes its lot" {
  tab = open_at("2027-03-09 18:00")
  sighting = `{"plates":["commuters","evenings"],"notice":{"from":30076980,"until":30077040}}`
  stay = `{"arrive":30076920,"back":30077040,"gap":{"from":0,"until":0}}`
  survey = `{"seen":[["stadium",` + sighting + `],["garage",{"plates":[]}]]}`
  tracked = `{"lot":"stadium","survey":` + survey + `,"permit":"visitor","stay":` + stay + `}`
  tab.store(
    :local,
    "parking",
    `{"permit":"visitor","parked":` + tracked + `,"edition":3,"fresh_start":2}`,
  )
  tab.reload()
  expect ticket(tab)[0] == "59 min left" and notices(tab) == [seven_to_eight]
  hang_notice(tab, "22:00", "23:00")
  tab.reload()
  expect notices(tab) == [seven_to_eight, ten_to_eleven]
}

test "data that was saved without hours opens with the usual ones" {
  tab = open_at("2027-03-09 10:00")
  tab.store(
    :local,
    "parking",
    `{"permit":"staff","parked":null,"edition":3,"fresh_start":2,"taken_down":[]}`,
  )
  tab.reload()
  expect tab.is_checked("Staff") and hours_on(tab) == "7 to 22"
}

// The car has been at the Stadium since 6 PM on March 9, with a notice from 7 PM.
const signs_with_the_car = `{"permit":"staff","parked":{"lot":"stadium","survey":{"seen":[`
  + `["stadium",{"stet_version":2,"plates":["commuters","evenings","game_days","sweeping"],`
  + `"notices":[{"from":30076980,"until":30077040}]}],`
  + `["garage",{"stet_version":2,"plates":["meter","garage_rate"],"notices":[]}]]},`
  + `"permit":"staff","stay":{"arrive":30076920,"back":30077040,"gap":{"from":0,"until":0}}},`
  + `"edition":5,"fresh_start":2,`
  + `"taken_down":[{"lot":"stadium","span":{"from":30077160,"until":30077220}}],`
  + `"hours":{"from":9,"until":1,"is_away":false}}`

test "the signs that were saved with a car are hers, and outlast it" {
  tab = open_at("2027-03-09 18:00")
  tab.store(:local, "parking", signs_with_the_car)
  tab.reload()
  expect ticket(tab)[0] == "59 min left"
  tab.click("I've left")
  tab.reload()
  expect tab.is_checked("Staff") and tab.value("Each day from") == "9"
  expect pole(tab) == ["Paper notice", "Commuter permits", "Evenings", "Game days", "Sweeping"]
  expect notices(tab) == ["7:00 PM today to 8:00 PM today"]
  tab.click("Garage")
  expect pole(tab) == ["Meter", "Garage rate"]
}

// The car is as above, but she has tracked it again, until 10 PM.
const this_release = `{"stet_version":2,"permit":"staff","survey":{"seen":[`
  + `["stadium",{"stet_version":2,"plates":["commuters","evenings","game_days","sweeping"],`
  + `"notices":[{"from":30076980,"until":30077040}]}]]},`
  + `"car":{"lot":"stadium","permit":"staff",`
  + `"stay":{"arrive":30076920,"back":30077160,"gap":{"from":0,"until":0}},`
  + `"visit":{"lot":"stadium","first":30076920,"last":30076979}},`
  + `"hours":{"from":9,"until":1,"is_away":false}}`

test "this release saves just this text, and opens it" {
  tab = open_at("2027-03-09 18:00")
  set_hours(tab, "9 AM", "1 AM")
  toggle_sign(tab, "Sweeping")
  hang_notice(tab, "19:00", "20:00")
  for label in ["Staff", "I've parked here", "4 hr", "Track this stay instead"] { tab.click(label) }
  expect saved_text(tab) == this_release

  before = tab.screen()
  tab.reload()
  expect ticket(tab)[0] == "59 min left" and tab.screen() == before
}
