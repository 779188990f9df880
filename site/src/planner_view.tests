import test_tabs { BrowserTab, css, open_tab }
import ./drive { Order }
import ./helpers {
  advised_orders, bolted_too_late, dig, drain, grout, toward_the_wet_fault, untreated_to_meter,
  up_to_the_schist, up_to_the_wet_gneiss,
}
import ./mountain { MountainNumber }
import ./page_helpers { open_drive, progress, time_used }

with test_tabs

test "a round is dug as it was chosen, in the time that its button gave" {
  tab = open_tab("/")
  tab.click("Advance 4 m with class II")
  tab.click("3 m")
  tab.click("Class IV, Steel arches")
  expect tab.texts(css(".advance .hours")) == ["13 h"]
  tab.click("Advance 3 m with class IV")
  expect progress(tab) == ["7 of 120 m", "Day 2, 03:00", "21 h"]
  expect tab.texts(css(".support-class")) == ["II", "IV"]
  expect tab.attribute(css(".dug[data-support=arches] .bore"), "x") == "136"
  expect tab.attribute(css(".dug[data-support=arches] .bore"), "width") == "27"
  expect tab.count(css(".seen [data-evidence=dug]")) == 7 and tab.count(css(".seen .patch")) == 7
}

test "the face is hatched while any of the round is unprobed" {
  tab = open_tab("/")
  expect tab.texts(css(".expected"))
    == ["0–4 m: gneiss is only inferred, since 4 m of the round is unprobed."]
  tab.click("Drill a probe")
  expect tab.is_disabled("Drill a probe")
  for _ in 0..4 { tab.click("Advance 4 m with class II") }
  expect tab.texts(css(".expected")) == ["16–20 m: the worst that the probe found is schist."]
  expect tab.count(css(".face .hatching")) == 0
  tab.click("5 m")
  expect tab.texts(css(".expected"))
    == ["16–21 m: the probe found schist, and the last 1 m is only inferred."]
  expect tab.count(css(".face .hatching")) == 1
}

test "a longer round raises the load until the class is too light" {
  tab = open_tab("/")
  expect tab.texts(css(".bar b")) == ["20", "24"]
  expect tab.attribute(css(".bar[data-support] .fill"), "style")?.contains("40%") == true
  tab.click("5 m")
  expect tab.texts(css(".caution")) == ["Over 4 m loosens gneiss."]
  tab.click("6 m")
  expect tab.texts(css(".bar b")) == ["26", "24"]
  expect tab.texts(css(".caution")) == ["Too light for this load. Over 4 m loosens gneiss."]
}

// The probe ends at 20 m, a meter into the schist.
test "a round's rock is called inferred only if the probe found none of it there" {
  set_time_limit(120s)
  tab = open_drive([Order.probe] + List.filled(4, dig(4, :shotcrete)) + [:read_markers])
  for face in [16, 18, 20] {
    for length in 1..=6 {
      tab.click("{length} m")
      rock = if face + length > 19 { "schist" } else { "gneiss" }
      words = tab.texts(css(".expected"))[0]
      expect words.contains(rock) and words.contains("inferred") == (face + length > 20)
      expect words.contains("{rock} is only inferred") == (face == 20)
    }

    tab.click("2 m")
    tab.click("Advance 2 m with class II")
  }
}

const drain_button = "Drain the ground ahead"
const grout_button = "Grout the ground ahead"

fn offers(tab: BrowserTab) -> List<Text> { tab.texts(css(".offer p")) }

fn load_for(tab: BrowserTab, length: Int) -> Text {
  tab.click("{length} m")
  tab.texts(css(".bar b"))[0]
}

test "only probed ground can be grouted, once, and it lightens the rounds that stay inside it" {
  set_time_limit(120s)
  tab = open_tab("/")
  expect tab.is_disabled(drain_button) and tab.is_disabled(grout_button)
  expect offers(tab) == ["Nothing ahead has been probed.", "Nothing ahead has been probed."]
  expect tab.texts(css(".offer .hours")) == ["4 h", "8 h"]
  for key in ["d", "g"] { tab.press(key) }
  expect time_used(tab) == "0 h"
  tab.click("Drill a probe")
  expect tab.is_disabled(drain_button)
  expect offers(tab) == ["Nothing is wet in the next 12 m.", "Treats 0–8 m."]
  tab.click(grout_button)
  expect time_used(tab) == "13 h" and tab.is_disabled(grout_button)
  expect offers(tab)[1] == "All of the next 8 m is already grouted."
  expect load_for(tab, 6) == "10" and tab.count(css(".caution .warning")) == 0
  tab.click("Class I, Spot bolts")
  tab.click("Advance 6 m with class I")
  expect time_used(tab) == "20 h" and offers(tab)[1] == "Treats 8–14 m."
  expect (load_for(tab, 2), load_for(tab, 3), load_for(tab, 6)) == ("10", "20", "26")
  tab.press("g")
  expect time_used(tab) == "28 h" and tab.texts(css(".news li"))[0] == "Grouted 8–14 m."
}

test "where the probe ends short of a treatment's reach, its offer speaks only of what's probed" {
  rounds = List.filled(3, dig(4, :shotcrete)) + [:read_markers, dig(4, :shotcrete)]
  tab = open_drive([Order.probe] + rounds + [grout])
  expect time_used(tab) == "47 h"
  expect offers(tab)
    == ["Nothing is wet in the 4 m probed.", "All of the 4 m probed is already grouted."]
}

test "a wet fault is drained and then grouted, as far as the probe went" {
  set_time_limit(120s)
  tab = open_drive(toward_the_wet_fault() + [:read_markers], mountain: 3)
  expect time_used(tab) == "31 h" and offers(tab) == ["Treats 17–20 m.", "Treats 12–17 m."]
  tab.click(grout_button)
  expect time_used(tab) == "39 h" and load_for(tab, 6) == "58"
  expect offers(tab)[1] == "Water would wash it out. Drain first."
  tab.press("d")
  expect time_used(tab) == "43 h" and load_for(tab, 6) == "52"
  expect offers(tab) == ["The water in the 8 m probed is already drained.", "Treats 17–20 m."]
  tab.click(grout_button)
  expect time_used(tab) == "51 h" and load_for(tab, 6) == "36"
  tab.reload()
  expect time_used(tab) == "51 h" and load_for(tab, 6) == "36"
  expect tab.texts(css(".expected"))
    == ["12–18 m: the worst that the probe found is wet fault gouge, now drained and grouted."]
}

test "the rest of the fault is treated once it's probed, and a long round still loosens it" {
  set_time_limit(120s)
  treated = toward_the_wet_fault() + [:read_markers, grout, drain, grout]
  tab = open_drive(treated + [:read_markers, dig(5, :spot_bolts), :probe], mountain: 3)
  expect time_used(tab) == "65 h" and (load_for(tab, 3), load_for(tab, 4)) == ("30", "52")
  expect offers(tab)[0] == "Treats 20–23 m."
  tab.click(drain_button)
  expect time_used(tab) == "69 h" and load_for(tab, 4) == "46"
  expect offers(tab)[1] == "Treats 20–25 m."
  tab.click(grout_button)
  expect time_used(tab) == "77 h"
  expect load_for(tab, 4) == "30" and tab.count(css(".caution .warning")) == 0
  expect load_for(tab, 6) == "36"
  expect tab.texts(css(".caution .warning")) == ["Over 4 m loosens fault gouge."]
}

test "grouted schist still squeezes, and once a section has shown it, the load says so" {
  set_time_limit(120s)
  reading = [Order.read_markers]
  to_the_schist =
    List.filled(3, dig(4, :shotcrete)) + reading + [dig(4, :shotcrete), dig(3, :shotcrete)]
  tab = open_drive(to_the_schist + reading + [:probe, grout] + reading)
  expect time_used(tab) == "58 h" and load_for(tab, 4) == "20"
  tab.click("Advance 4 m with class II")
  for _ in 0..5 { tab.click("Read the markers") }
  expect time_used(tab) == "76 h" and tab.texts(css(".flag")) == ["S6"]
  expect tab.texts(css(".creep dd"))[0] == "6.0 mm" and tab.count(css(".alarm")) == 0
  tab.click("Read the markers")
  expect tab.texts(css(".creep dd"))[0] == "7.0 mm"
  expect tab.texts(css(".alarm")) == ["Accelerating: S6."]
  expect load_for(tab, 4) == "20" and tab.count(css(".squeeze")) == 0
  tab.click("Long bolts for S6")
  expect load_for(tab, 4) == "28" and tab.texts(css(".caution")) == ["Too light for this load."]
  expect tab.texts(css(".squeeze"))
    == ["S6 showed that this band squeezes, which adds 8 to its load."]
  expect load_for(tab, 5) == "44"
}

test "a known squeeze counts as far as its band is drawn, probed or not, and no farther" {
  set_time_limit(120s)
  shown = [dig(3, :girders)] + List.filled(6, Order.read_markers) + [:reinforce(5, :long_bolts)]
  unprobed = open_drive(up_to_the_schist() + shown)
  expect load_for(unprobed, 3) == "38" and unprobed.count(css(".face .hatching")) == 1
  in_granite = open_drive(untreated_to_meter(40))
  expect load_for(in_granite, 3) == "16" and in_granite.count(css(".squeeze")) == 0
}

test "a section that was dug too light shows a squeeze once it speeds up behind enough support" {
  set_time_limit(120s)
  (read_once, read_twice) = (List.filled(1, Order.read_markers), List.filled(2, Order.read_markers))
  to_the_schist =
    List.filled(3, dig(4, :shotcrete)) + read_once + [dig(4, :shotcrete), dig(3, :shotcrete)]
  too_light = read_once + [:probe, dig(3, :shotcrete)] + read_twice
  tab = open_drive(to_the_schist + too_light + [:reinforce(5, :long_bolts)] + read_once)
  expect time_used(tab) == "65 h" and load_for(tab, 3) == "30" and tab.count(css(".squeeze")) == 0
  for _ in 0..2 { tab.press("r") }
  tab.click("Closed ring for S6")
  tab.press("r")
  expect time_used(tab) == "81 h" and load_for(tab, 3) == "38"
  expect tab.texts(css(".squeeze"))
    == ["S6 showed that this band squeezes, which adds 8 to its load."]
  expect line(tab) == "Recommended round: 3 m with class IV, 13 h"
}

const says_to_probe = "No round is recommended until you probe ahead."

fn line(tab: BrowserTab) -> Text { tab.texts(css(".recommendation p"))[0] }

fn planned(tab: BrowserTab) -> Text { tab.name_of(css(".advance")) }

// The buttons that have a star. A screen reader has to be told of just the same ones.
fn marked(tab: BrowserTab) -> List<Text> {
  starred = tab.texts(css(".planner button:has(.star)"))
  expect tab.texts(css("button[aria-describedby=recommended-round]")) == starred
  expect tab.count(css("#recommended-round")) == if starred.is_empty() { 0 } else { 1 }
  starred
}

// Checks that there's no round to use, and that U leaves an odd choice of hers alone.
fn expect_no_round(tab: BrowserTab, reason: Str) {
  expect line(tab) == reason and marked(tab) == [] and tab.is_disabled("Use it")
  tab.click("1 m")
  tab.click("Class IV, Steel arches")
  before = tab.screen()
  tab.press("u")
  expect tab.screen() == before and planned(tab) == "Advance 1 m with class IV"
}

test "there's no recommended round before the first probe" {
  expect_no_round(open_tab("/"), says_to_probe)
}

test "U puts the recommended round back, and gives no order" {
  tab = open_tab("/")
  tab.press("u")
  tab.press("p")
  saved = tab.stored(:local, "drive")
  expect line(tab) == "Recommended round: 4 m with class II, 8 h" and tab.is_disabled("Use it")
  expect marked(tab) == ["4 m", "II Shotcrete"]
  tab.click("6 m")
  expect tab.is_enabled("Use it")
  tab.click("Class IV, Steel arches")
  expect line(tab) == "Recommended round: 4 m with class II, 8 h"
  expect marked(tab) == ["4 m", "II Shotcrete"]
  expect tab.texts(css(".planner [aria-pressed=true]")) == ["6 m", "IV Steel arches"]
  tab.press("u")
  expect planned(tab) == "Advance 4 m with class II" and tab.is_disabled("Use it")
  expect time_used(tab) == "5 h" and tab.count(css(".news li")) == 1
  expect saved is not none and tab.stored(:local, "drive") == saved
}

test "the recommended round is dug only once she has chosen it" {
  set_time_limit(120s)
  tab = open_tab("/")
  for key in ["p", "g"] { tab.press(key) }
  expect time_used(tab) == "13 h" and line(tab) == "Recommended round: 6 m with class I, 7 h"
  expect planned(tab) == "Advance 4 m with class II" and marked(tab) == ["6 m", "I Spot bolts"]

  // Asking for layout moves the test to Chromium, where A must still work once the button that has
  // the focus is disabled.
  expect tab.bounding_box("Use it").width > 0.0
  tab.click("Use it")
  tab.press("a")
  expect time_used(tab) == "20 h"
  expect tab.texts(css(".news li"))[0] == "Dug S1 with class I: gneiss at 0–6 m."
  expect line(tab) == "Recommended round: 4 m with class II, 8 h"
  expect planned(tab) == "Advance 6 m with class I"
}

test "she can change either half of the recommended round, and Advance digs her choice" {
  (change, dug) = each(
    ("5 m", "Dug S1 with class I: gneiss at 0–5 m."),
    ("Class III, Girders", "Dug S1 with class III: gneiss at 0–6 m."),
  )
  tab = open_drive([:probe, grout])
  tab.click("Use it")
  tab.click(change)
  expect tab.is_enabled("Use it")
  tab.press("a")
  expect tab.texts(css(".news li"))[0] == dug
}

test "a treatment changes the recommended round once it's done, but never the planner" {
  tab = open_drive(up_to_the_wet_gneiss(), mountain: 38)
  expect time_used(tab) == "35 h" and tab.texts(css(".advice h3")) == [drain_button]
  expect line(tab) == "Recommended round: 4 m with class III, 12 h"
  tab.click("Use it")
  tab.click(drain_button)
  expect time_used(tab) == "39 h" and line(tab) == "Recommended round: 4 m with class II, 8 h"
  expect planned(tab) == "Advance 4 m with class III"
}

test "a round is recommended while a reading is coming due, and as far as the probe allows" {
  set_time_limit(120s)
  tab = open_drive([Order.probe] + List.filled(3, dig(4, :shotcrete)))
  expect time_used(tab) == "29 h" and tab.has_text(css(".why"), "S1 would be late")
  expect line(tab) == "Recommended round: 4 m with class II, 8 h"
  for key in ["r", "a"] { tab.press(key) }
  expect time_used(tab) == "39 h" and line(tab) == "Recommended round: 3 m with class II, 7 h"
  for key in ["u", "a"] { tab.press(key) }
  expect time_used(tab) == "46 h"
  expect_no_round(tab, says_to_probe)
}

test "no round is recommended during a hold, and one is again when a reading ends it" {
  set_time_limit(120s)
  light: List<Order> = [:probe, dig(4, :spot_bolts), :read_markers, :read_markers]
  (orders, alarm) = each(
    (light + [:reinforce(0, :long_bolts)], "Accelerating: S1."),
    ([Order.probe] + List.filled(5, dig(3, :shotcrete)), "Reading overdue: S1."),
  )
  tab = open_drive(orders)
  expect tab.texts(css(".alarm")) == [alarm]
  expect_no_round(tab, "No round is recommended until the hold ends.")
  tab.press("r")
  expect line(tab) == "Recommended round: 4 m with class II, 8 h"
}

test "during a hold, the line also says to probe if the probe falls short" {
  tab = open_drive(List.filled(5, dig(4, :shotcrete)))
  expect_no_round(tab, "No round is recommended until the hold ends and you probe ahead.")
}

test "no round is recommended while a wall is in doubt, though she may advance without confirming" {
  set_time_limit(120s)
  (orders, hours, doubt) = each(
    (advised_orders(:times(13)), "79 h", "S6 may be squeezing"),
    (advised_orders(:times(14)), "81 h", "S6 may be squeezing"),
    (advised_orders(:times(15)), "83 h", "S6 may be squeezing"),
    (advised_orders(:times(18)), "91 h", "S7 may be squeezing"),
    (advised_orders(:times(24)), "127 h", "S8 is being watched for a trend"),
    (bolted_too_late(), "85 h", "S1 needs reinforcing"),
  )
  tab = open_drive(orders)
  expect time_used(tab) == hours and tab.count(css(".alarm")) == 0
  expect_no_round(tab, "No round is recommended while {doubt}.")
  sections = tab.count(css(".dug"))
  tab.press("a")
  expect tab.count(css("dialog")) == 0 and tab.count(css(".dug")) == sections + 1
}

test "with a wall in doubt, the line also says to probe if the probe falls short" {
  expect_no_round(
    open_drive([dig(4, :spot_bolts)]),
    "No round is recommended while S1 is being watched for a trend. You also need to probe ahead.",
  )
}

test "the round stays when the advice is to grout, or a reading that's only coming due" {
  set_time_limit(120s)
  (times, hours, job, round) = each(
    (9, "53 h", grout_button, "3 m with class III, 10 h"),
    (11, "70 h", "Read the markers", "3 m with class II, 7 h"),
  )
  tab = open_drive(advised_orders(:times(times)))
  expect time_used(tab) == hours and tab.texts(css(".advice h3")) == [job]
  expect line(tab) == "Recommended round: {round}"
}

test "the recommended round carries a known squeeze" {
  set_time_limit(120s)
  tab = open_drive(advised_orders(:times(21)))
  expect time_used(tab) == "99 h" and planned(tab) == "Advance 3 m with class II"
  expect tab.texts(css(".caution")) == ["Too light for this load."]
  expect line(tab) == "Recommended round: 3 m with class IV, 13 h"
  expect marked(tab) == ["3 m", "IV Steel arches"]
  tab.press("u")
  expect tab.texts(css(".bar b")) == ["38", "50"]
}

test "the last round is recommended, and then there's no line" {
  set_time_limit(120s)
  tab = open_drive(advised_orders(:times(75)))
  expect time_used(tab) == "413 h" and line(tab) == "Recommended round: 2 m with class II, 6 h"

  // The last round was longer, but the planner has cut this one short at the portal.
  expect planned(tab) == "Advance 2 m with class II" and tab.is_disabled("Use it")
  tab.press("a")
  expect time_used(tab) == "419 h" and tab.count(css(".recommendation")) == 0
  before = tab.screen()
  tab.press("u")
  expect tab.screen() == before
}

test "on a laptop, Advance is on the first screen, and stays put whatever round she chooses" {
  set_time_limit(180s)

  // In some, the words for the ground or for the line run to a second row, or a squeeze adds one.
  treated: List<Order> = [:read_markers, grout, drain, grout, :read_markers, dig(5, :spot_bolts)]
  (mountain, orders) = each<(MountainNumber, List<Order>)>(
    (1, []),
    (1, [:probe]),
    (38, up_to_the_wet_gneiss()),
    (38, up_to_the_wet_gneiss() + [drain]),
    (1, advised_orders(:times(21))),
    (3, toward_the_wet_fault() + treated),
    (1, List.filled(5, dig(4, :shotcrete))),
    (1, [dig(4, :spot_bolts)]),
    (1, advised_orders(:times(24))),
  )
  tab = open_drive(orders, mountain: mountain)
  tab.resize(1280, 800)
  advance = tab.bounding_box(css(".advance"))
  expect tab.bounding_box(css("h1")).y > 0.0 and advance.y + advance.height <= 800.0
  for choice in ["6 m", "Class I, Spot bolts", "Class III, Girders"] {
    tab.click(choice)
    expect tab.bounding_box(css(".advance")) == advance
  }

  expect not tab.overflows_horizontally(css(".planner, .planner button, .creep"))
}

test "on a phone, neither the line nor its button is cut off" {
  set_time_limit(120s)
  tab = open_drive(
    each(
      List<Order>(),
      [dig(4, :spot_bolts)],
      advised_orders(:times(21)),
      List.filled(5, dig(4, :shotcrete)),
    )
  )
  tab.resize(390, 800)
  (words, button) = (tab.bounding_box(css(".recommendation p")), tab.bounding_box("Use it"))
  expect words.x >= 0.0 and button.x + button.width <= 390.0 and not words.overlaps(button)
  expect not tab.overflows_horizontally(css("html, .planner, .recommendation, .recommendation > *"))
}
