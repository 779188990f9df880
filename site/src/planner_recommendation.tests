// The planner's recommended round, its stars, and the line that says why there's none.
import test_tabs { BrowserTab, css, open_tab }
import ./drive { Order }
import ./helpers { advised_orders, bolted_too_late, dig, grout, up_to_the_wet_gneiss }
import ./page_helpers { drain_button, grout_button, open_drive, round_line, time_used }

with test_tabs

const says_to_probe = "No round is recommended until you probe ahead."

fn planned(tab: BrowserTab) -> Text { tab.name_of(css(".advance")) }

// The buttons that have a star. A screen reader has to be told of just the same ones.
fn marked(tab: BrowserTab) -> List<Text> {
  starred = tab.texts(css(".planner button:has(.star)"))
  expect tab.texts(css("button[aria-describedby=recommended-round]")) == starred
  expect tab.count(css("#recommended-round")) == if starred.is_empty() { 0 } else { 1 }
  starred
}

// Checks that there's no round to use, and that U leaves an odd choice of hers alone.
fn expect_no_round(tab: BrowserTab, reason: Str) {
  expect round_line(tab) == reason and marked(tab) == [] and tab.is_disabled("Use it")
  tab.click("1 m")
  tab.click("Class IV, Steel arches")
  before = tab.screen()
  tab.press("u")
  expect tab.screen() == before and planned(tab) == "Advance 1 m with class IV"
}

test "there's no recommended round before the first probe" {
  expect_no_round(open_tab("/"), says_to_probe)
}

test "U puts the recommended round back, and gives no order" {
  tab = open_tab("/")
  tab.press("u")
  tab.press("p")
  saved = tab.stored(:local, "drive")
  expect round_line(tab) == "Recommended round: 4 m with class II, 8 h"
    and tab.is_disabled("Use it")
  expect marked(tab) == ["4 m", "II Shotcrete"]
  tab.click("6 m")
  expect tab.is_enabled("Use it")
  tab.click("Class IV, Steel arches")
  expect round_line(tab) == "Recommended round: 4 m with class II, 8 h"
  expect marked(tab) == ["4 m", "II Shotcrete"]
  expect tab.texts(css(".planner [aria-pressed=true]")) == ["6 m", "IV Steel arches"]
  tab.press("u")
  expect planned(tab) == "Advance 4 m with class II" and tab.is_disabled("Use it")
  expect time_used(tab) == "5 h" and tab.count(css(".news li")) == 1
  expect saved is not none and tab.stored(:local, "drive") == saved
}

test "the recommended round is dug only once she has chosen it" {
  set_time_limit(120s)
  tab = open_tab("/")
  for key in ["p", "g"] { tab.press(key) }
  expect time_used(tab) == "13 h" and round_line(tab) == "Recommended round: 6 m with class I, 7 h"
  expect planned(tab) == "Advance 4 m with class II" and marked(tab) == ["6 m", "I Spot bolts"]

  // Asking for layout moves the test to Chromium, where A must still work once the button that has
  // the focus is disabled.
  expect tab.bounding_box("Use it").width > 0.0
  tab.click("Use it")
  tab.press("a")
  expect time_used(tab) == "20 h"
  expect tab.texts(css(".news li"))[0] == "Dug S1 with class I: gneiss at 0–6 m."
  expect round_line(tab) == "Recommended round: 4 m with class II, 8 h"
  expect planned(tab) == "Advance 6 m with class I"
}

test "she can change either half of the recommended round, and Advance digs her choice" {
  (change, dug) = each(
    ("5 m", "Dug S1 with class I: gneiss at 0–5 m."),
    ("Class III, Girders", "Dug S1 with class III: gneiss at 0–6 m."),
  )
  tab = open_drive([:probe, grout])
  tab.click("Use it")
  tab.click(change)
  expect tab.is_enabled("Use it")
  tab.press("a")
  expect tab.texts(css(".news li"))[0] == dug
}

test "a treatment changes the recommended round once it's done, but never the planner" {
  tab = open_drive(up_to_the_wet_gneiss(), mountain: 38)
  expect time_used(tab) == "35 h" and tab.texts(css(".advice h3")) == [drain_button]
  expect round_line(tab) == "Recommended round: 4 m with class III, 12 h"
  tab.click("Use it")
  tab.click(drain_button)
  expect time_used(tab) == "39 h" and round_line(tab) == "Recommended round: 4 m with class II, 8 h"
  expect planned(tab) == "Advance 4 m with class III"
}

test "a round is recommended while a reading is coming due, and as far as the probe allows" {
  set_time_limit(120s)
  tab = open_drive([Order.probe] + List.filled(3, dig(4, :shotcrete)))
  expect time_used(tab) == "29 h" and tab.has_text(css(".why"), "S1 would be late")
  expect round_line(tab) == "Recommended round: 4 m with class II, 8 h"
  for key in ["r", "a"] { tab.press(key) }
  expect time_used(tab) == "39 h" and round_line(tab) == "Recommended round: 3 m with class II, 7 h"
  for key in ["u", "a"] { tab.press(key) }
  expect time_used(tab) == "46 h"
  expect_no_round(tab, says_to_probe)
}

test "no round is recommended during a hold, and one is again when a reading ends it" {
  set_time_limit(120s)
  light: List<Order> = [:probe, dig(4, :spot_bolts), :read_markers, :read_markers]
  (orders, alarm) = each(
    (light + [:reinforce(0, :long_bolts)], "Accelerating: S1."),
    ([Order.probe] + List.filled(5, dig(3, :shotcrete)), "Reading overdue: S1."),
  )
  tab = open_drive(orders)
  expect tab.texts(css(".alarm")) == [alarm]
  expect_no_round(tab, "No round is recommended until the hold ends.")
  tab.press("r")
  expect round_line(tab) == "Recommended round: 4 m with class II, 8 h"
}

test "during a hold, the line also says to probe if the probe falls short" {
  tab = open_drive(List.filled(5, dig(4, :shotcrete)))
  expect_no_round(tab, "No round is recommended until the hold ends and you probe ahead.")
}

test "no round is recommended while a wall is in doubt, though she may advance without confirming" {
  set_time_limit(120s)
  (orders, hours, doubt) = each(
    (advised_orders(:times(13)), "79 h", "S6 may be squeezing"),
    (advised_orders(:times(14)), "81 h", "S6 may be squeezing"),
    (advised_orders(:times(15)), "83 h", "S6 may be squeezing"),
    (advised_orders(:times(18)), "91 h", "S7 may be squeezing"),
    (advised_orders(:times(24)), "127 h", "S8 is being watched for a trend"),
    (bolted_too_late(), "85 h", "S1 needs reinforcing"),
  )
  tab = open_drive(orders)
  expect time_used(tab) == hours and tab.count(css(".alarm")) == 0
  expect_no_round(tab, "No round is recommended while {doubt}.")
  sections = tab.count(css(".dug"))
  tab.press("a")
  expect tab.count(css("dialog")) == 0 and tab.count(css(".dug")) == sections + 1
}

test "with a wall in doubt, the line also says to probe if the probe falls short" {
  expect_no_round(
    open_drive([dig(4, :spot_bolts)]),
    "No round is recommended while S1 is being watched for a trend. You also need to probe ahead.",
  )
}

test "the round stays when the advice is to grout, or a reading that's only coming due" {
  set_time_limit(120s)
  (times, hours, job, round) = each(
    (9, "53 h", grout_button, "3 m with class III, 10 h"),
    (11, "70 h", "Read the markers", "3 m with class II, 7 h"),
  )
  tab = open_drive(advised_orders(:times(times)))
  expect time_used(tab) == hours and tab.texts(css(".advice h3")) == [job]
  expect round_line(tab) == "Recommended round: {round}"
}

test "the recommended round carries a known squeeze" {
  set_time_limit(120s)
  tab = open_drive(advised_orders(:times(21)))
  expect time_used(tab) == "99 h" and planned(tab) == "Advance 3 m with class II"
  expect tab.texts(css(".caution")) == ["Too light for this load."]
  expect round_line(tab) == "Recommended round: 3 m with class IV, 13 h"
  expect marked(tab) == ["3 m", "IV Steel arches"]
  tab.press("u")
  expect tab.texts(css(".bar b")) == ["38", "50"]
}

test "the last round is recommended, and then there's no line" {
  set_time_limit(120s)
  tab = open_drive(advised_orders(:times(75)))
  expect time_used(tab) == "413 h"
    and round_line(tab) == "Recommended round: 2 m with class II, 6 h"

  // The last round was longer, but the planner has cut this one short at the portal.
  expect planned(tab) == "Advance 2 m with class II" and tab.is_disabled("Use it")
  tab.press("a")
  expect time_used(tab) == "419 h" and tab.count(css(".recommendation")) == 0
  before = tab.screen()
  tab.press("u")
  expect tab.screen() == before
}
