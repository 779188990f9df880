import test_tabs { BrowserTab, css, open_tab }
import ./drive { Order }
import ./helpers { bolted_in_time, bolted_too_late, ringed_in_time }
import ./mountain { MountainNumber }
import ./page_helpers { open_drive }

with test_tabs

fn figures(tab: BrowserTab) -> List<Text> { tab.texts(css(".creep dd")) }

// Behind class II, this wall moves 400, 377, 355 and 335 microns in its first four hours.
test "three readings give a fit, which is drawn through them" {
  tab = open_tab("/")
  expect tab.is_disabled("Read the markers")
  tab.click("Advance 4 m with class II")
  expect figures(tab) == ["0.0 mm", "–", "–", "in 24 h"]
  tab.click("Read the markers")
  expect tab.texts(css(".creep .trend")) == ["Too early"] and tab.count(css(".fit")) == 0
  tab.click("Read the markers")
  expect tab.texts(css(".creep .trend")) == ["Settling"]
  expect figures(tab) == ["1.5 mm", "8.3 mm/day", "7.0 mm", "in 24 h"]

  // The axes end at 24 h and 8 mm, so an hour is 17.3 pixels and a millimeter is 17.
  expect tab.texts(css(".x-label")).last() == "24 h" and tab.texts(css(".y-label")).last() == "8 mm"
  expect tab.attribute(css(".reading:last-of-type"), "cx") == "117.3"
  expect tab.attribute(css(".reading:last-of-type"), "cy") == "127.1"
  expect tab.attribute(css(".fit"), "points")?.contains(" 117.3,127.1 ") == true
}

test "the chart of a later section starts when that was dug" {
  tab = open_tab("/")
  for _ in 0..5 { tab.click("Advance 4 m with class II") }
  expect figures(tab).last() == "8 h overdue" and tab.is_disabled("Previous section")
  for _ in 0..4 { tab.click("Next section") }
  tab.click("Read the markers")
  expect tab.texts(css(".creep h3")) == ["S5 16–20 m, class II in schist"]
  expect tab.is_disabled("Next section")
  expect tab.attribute(css(".reading:last-of-type"), "cx") == "82.7"
}

test "bolts go into the chosen section once, and its alarm lasts until a reading clears it" {
  tab = open_tab("/")
  tab.click("Advance 4 m with class II")
  tab.click("Class I, Spot bolts")
  tab.click("Advance 4 m with class I")
  for _ in 0..2 { tab.click("Read the markers") }
  expect tab.texts(css(".creep .trend")) == ["Accelerating"] and figures(tab)[2] == "–"
  tab.click("Long bolts for S2")
  expect tab.is_disabled("Long bolts for S2") and not tab.is_disabled("Closed ring for S2")

  // The bolts were begun four hours after the section was dug.
  expect tab.attribute(css(".remedy"), "d")?.starts_with("M 117.3") == true
  expect tab.texts(css(".remedy-label")) == ["Long bolts"]
  expect tab.count(css(".added")) == 1 and tab.count(css("[data-support=spot_bolts] .added")) == 1
  expect tab.attribute(css(".lamps > :nth-child(2) .lamp"), "data-trend") == "accelerating"
  tab.click("Read the markers")
  expect tab.attribute(css(".lamps > :nth-child(2) .lamp"), "data-trend") == "settling"
  expect tab.texts(css(".support-class")) == ["II", "I"]
}

test "only a late marker is ringed, and a click on a section charts it" {
  tab = open_tab("/")
  for _ in 0..4 { tab.click("Advance 4 m with class II") }
  expect tab.count(css(".lamps .overdue")) == 0
  tab.click("Class I, Spot bolts")
  tab.click("Advance 4 m with class I")
  expect tab.count(css(".lamps .overdue")) == 1
  tab.click(css(".dug[data-support=spot_bolts]"))
  expect tab.texts(css(".flag")) == ["S5"]
}

// These walls really stop at 37.5 mm and 121.1 mm.
test "a wall that's safely reinforced is shown to be settling, near where it really stops" {
  set_time_limit(120s)
  (mountain, orders, name, final) = each<(MountainNumber, List<Order>, Text, F64)>(
    (8, bolted_in_time(), "S3", 37.5),
    (5, ringed_in_time(), "S4", 121.1),
  )
  tab = open_drive(orders, mountain: mountain)
  while tab.texts(css(".flag")) != [name] { tab.click("Previous section") }
  expect tab.texts(css(".creep .trend")) == ["Settling"] and not tab.screen().contains("cave in")
  expect (levels_off_at(tab) - final).abs() < 1.5
}

test "a wall that was bolted too late is said to be heading for a cave-in, until it's relined" {
  set_time_limit(120s)
  tab = open_drive(bolted_too_late())
  expect tab.texts(css(".creep .trend")) == ["Not settling"] and levels_off_at(tab) >= 150.0
  expect tab.screen().contains("cave in") and tab.count(css(".fit")) == 1
  tab.click("New lining for S1")
  expect tab.texts(css(".creep .trend")) == ["Not settling"] and figures(tab)[2] == "–"
  expect not tab.screen().contains("cave in") and tab.count(css(".fit")) == 0
  expect tab.texts(css(".recommendation p")) == ["No round is recommended while S1 isn't settling."]
}

fn levels_off_at(tab: BrowserTab) -> F64 {
  figures(tab)[2].replace(" mm", "").to_float() else panic("the curve doesn't level off")
}
