import test_tabs { BrowserTab, css, open_tab }
import ./drive { Order }
import ./helpers {
  advised_orders, dig, grout, left_in_the_fault, toward_the_wet_fault, up_to_the_wet_gneiss,
}
import ./page_helpers { open_drive, progress, time_used }

with test_tabs

fn headline(tab: BrowserTab) -> List<Text> { tab.texts(css(".advice :is(.signal, h3)")) }

test "following the advice does what it says" {
  tab = open_tab("/")
  expect headline(tab) == ["Look first", "Drill a probe"]
  tab.click("Follow the advice")
  tab.click("1 m")
  expect headline(tab) == ["Clear to advance", "Advance 4 m with class II"]
  expect tab.texts(css(".advice .hours")) == ["8 h"]
  tab.click("Follow the advice")
  expect progress(tab) == ["4 of 120 m", "Day 1, 19:00", "13 h"]
}

test "the squeezing schist holds the face, and then gets a heavier class" {
  set_time_limit(120s)
  tab = open_tab("/")
  for _ in 0..15 { tab.click("Follow the advice") }
  expect headline(tab) == ["Look first", "Read the markers"] and tab.texts(css(".flag")) == ["S6"]
  expect tab.has_text(css(".why"), "If this schist squeezes, S6 has begun to speed up")
  tab.click("Follow the advice")
  expect headline(tab) == ["Hold the face", "Long bolts for S6"]
  expect tab.texts(css(".alarm")) == ["Accelerating: S6."] and tab.texts(css(".flag")) == ["S6"]
  for _ in 0..5 { tab.click("Follow the advice") }
  expect headline(tab) == ["Clear to advance", "Advance 3 m with class IV"]
  expect tab.has_text(css(".why"), "S7 showed that this band squeezes, which adds 8 to its load.")
  expect tab.count(css(".alarm")) == 0
}

test "the advice waits for a reading to show that a reinforced section is slowing" {
  set_time_limit(120s)
  tab = open_drive(advised_orders(:times(17)))
  expect time_used(tab) == "89 h" and headline(tab) == ["Hold the face", "Read the markers"]
  expect tab.texts(css(".why"))
    == ["S6 has been reinforced, but no reading has shown it slowing yet."]
}

test "while a new section is watched, the chart stays on the newest one that has a fit" {
  set_time_limit(120s)
  tab = open_drive(advised_orders(:times(24)))
  expect time_used(tab) == "127 h"
  expect tab.texts(css(".why"))
    == ["S8 is new, and in weak rock. It takes three readings to show a trend."]
  expect tab.texts(css(".flag")) == ["S7"] and tab.has_text(css(".creep h3"), "S7 ")
}

test "a wall that can't wait for a reading is charted, with its lining advised and no round" {
  tab = open_drive(left_in_the_fault(), mountain: 5)
  expect time_used(tab) == "70 h" and headline(tab) == ["Look first", "New lining for S4"]
  expect tab.has_text(css(".why"), "S4 is closing too fast to wait for another reading.")
  expect tab.texts(css(".flag")) == ["S4"] and tab.count(css(".alarm, .star")) == 0
  expect tab.texts(css(".recommendation p"))
    == ["No round is recommended while S4 needs reinforcing."]
}

test "a wall that can't wait is relined during another's hold, and the line is about the hold" {
  set_time_limit(120s)
  orders = [
    dig(6, :girders), dig(4, :spot_bolts), dig(6, :girders), :read_markers, :read_markers,
    dig(6, :spot_bolts), dig(6, :spot_bolts), :reinforce(1, :long_bolts), dig(3, :spot_bolts),
    :read_markers, dig(4, :arches),
  ]
  tab = open_drive(orders, mountain: 1229)
  expect time_used(tab) == "84 h" and headline(tab) == ["Hold the face", "New lining for S4"]
  expect tab.texts(css(".alarm")) == ["Accelerating: S2."]
  expect tab.has_text(css(".why"), "S4 is closing too fast to wait for another reading.")
  expect tab.has_text(css(".creep h3"), "S4 ")
  expect tab.texts(css(".recommendation p"))
    == ["No round is recommended until the hold ends and you probe ahead."]
}

test "an accelerating section comes before overdue readings, in the alarms and in the advice" {
  to_the_light_one = List.filled(3, dig(4, :shotcrete)) + [dig(4, :spot_bolts)]
  tab = open_drive(
    to_the_light_one + List.filled(2, Order.read_markers) + List.filled(2, dig(3, :arches))
  )
  expect time_used(tab) == "60 h" and headline(tab) == ["Hold the face", "Long bolts for S4"]
  expect tab.texts(css(".alarm"))
    == ["Accelerating: S4.", "Reading overdue: S1, S2, S3 and 1 more."]
}

test "an advance against a hold has to be confirmed" {
  tab = open_tab("/")
  for _ in 0..5 { tab.click("Advance 4 m with class II") }
  expect headline(tab) == ["Hold the face", "Read the markers"]
  tab.click("Advance 4 m with class II")
  expect tab.has_text(css("dialog"), "Reading overdue: S1.")
  tab.click("Keep holding")
  expect tab.count(css(".dug")) == 5
  tab.click("Advance 4 m with class II")
  tab.click("Advance anyway")
  expect tab.count(css(".dug")) == 6 and tab.texts(css(".alarm")) == ["Reading overdue: S1, S2."]
}

test "an accelerating section holds the face after it's reinforced, and digging on is recorded" {
  tab = open_drive([:probe, dig(4, :spot_bolts), :read_markers, :read_markers])
  tab.click("Long bolts for S1")
  expect headline(tab) == ["Hold the face", "Read the markers"]
  tab.click("Advance 4 m with class I")
  expect tab.has_text(css("dialog"), "Accelerating: S1.") and tab.count(css(".dug")) == 1
  tab.click("Advance anyway")
  expect tab.count(css(".dug")) == 2 and tab.texts(css(".alarm")) == ["Accelerating: S1."]
  tab.click("Diary")
  expect tab.texts(css(".records .danger")) == ["The round was begun against a hold."]
}

test "a reading falls due during a treatment, and she may treat in the hold without confirming" {
  tab = open_drive(toward_the_wet_fault() + [grout], mountain: 3)
  expect time_used(tab) == "37 h" and tab.count(css(".alarm")) == 0
  tab.click("Drain the ground ahead")
  expect time_used(tab) == "41 h" and tab.texts(css(".alarm")) == ["Reading overdue: S1."]
  tab.click("Grout the ground ahead")
  expect time_used(tab) == "49 h" and headline(tab) == ["Hold the face", "Read the markers"]
  tab.click("Follow the advice")
  expect tab.count(css(".alarm")) == 0
}

test "wet gneiss is drained first, for the hours that the advice gives, and then gets a lighter class" {
  tab = open_drive(up_to_the_wet_gneiss(), mountain: 38)
  expect time_used(tab) == "35 h" and headline(tab) == ["Treat first", "Drain the ground ahead"]
  expect tab.texts(css(".why"))
    == ["Treating 20–32 m takes 4 h, and saves 12 h of digging in the ground that's been probed."]
  tab.click("Follow the advice")
  expect time_used(tab) == "39 h" and tab.texts(css(".news li"))[0] == "Drained 20–32 m."
  expect headline(tab) == ["Clear to advance", "Advance 4 m with class II"]
}

test "a drain that only pays with the grout that it allows is advised for the two together" {
  tab = open_drive(advised_orders(:times(7), mountain: 5), mountain: 5)
  expect time_used(tab) == "43 h" and headline(tab) == ["Treat first", "Drain the ground ahead"]
  expect tab.texts(css(".why")) == [
    "Draining 19–24 m lets grout hold. The two take 12 h, and save 13 h of digging in the ground that's been probed.",
  ]
  expect tab.texts(css(".recommendation p")) == ["Recommended round: 2 m with class IV, 10 h"]
}

test "on a laptop, the advice's button is on the first screen, and stays put as the planner grows" {
  set_time_limit(120s)
  tab = open_tab("/")
  tab.resize(1280, 800)
  first = tab.bounding_box("Follow the advice")
  expect first.y + first.height <= 800.0
  for _ in 0..17 {
    tab.press("f")
    expect tab.bounding_box("Follow the advice") == first
  }

  expect tab.count(css(".squeeze")) == 1
}
