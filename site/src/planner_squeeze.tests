// The planner adds a squeeze to the load once a section has shown it.
import test_tabs { css }
import ./drive { Order }
import ./helpers { dig, grout, untreated_to_meter, up_to_the_schist }
import ./page_helpers { load_for, open_drive, round_line, time_used }

with test_tabs

// These leave the face at 19 m on mountain 1, with no reading late on the way.
fn with_the_schist_probed() -> List<Order> {
  List.filled(3, dig(4, :shotcrete))
    + [:read_markers, dig(4, :shotcrete), dig(3, :shotcrete), :read_markers, :probe]
}

test "grouted schist still squeezes, and once a section has shown it, the load says so" {
  set_time_limit(120s)
  tab = open_drive(with_the_schist_probed() + [grout, :read_markers])
  expect time_used(tab) == "58 h" and load_for(tab, 4) == "20"
  tab.click("Advance 4 m with class II")
  for _ in 0..5 { tab.click("Read the markers") }
  expect time_used(tab) == "76 h" and tab.texts(css(".flag")) == ["S6"]
  expect tab.texts(css(".creep dd"))[0] == "6.0 mm" and tab.count(css(".alarm")) == 0
  tab.click("Read the markers")
  expect tab.texts(css(".creep dd"))[0] == "7.0 mm"
  expect tab.texts(css(".alarm")) == ["Accelerating: S6."]
  expect load_for(tab, 4) == "20" and tab.count(css(".squeeze")) == 0
  tab.click("Long bolts for S6")
  expect load_for(tab, 4) == "28" and tab.texts(css(".caution")) == ["Too light for this load."]
  expect tab.texts(css(".squeeze"))
    == ["S6 showed that this band squeezes, which adds 8 to its load."]
  expect load_for(tab, 5) == "44"
}

test "a known squeeze counts as far as its band is drawn, probed or not, and no farther" {
  set_time_limit(120s)
  shown = [dig(3, :girders)] + List.filled(6, Order.read_markers) + [:reinforce(5, :long_bolts)]
  unprobed = open_drive(up_to_the_schist() + shown)
  expect load_for(unprobed, 3) == "38" and unprobed.count(css(".face .hatching")) == 1
  in_granite = open_drive(untreated_to_meter(40))
  expect load_for(in_granite, 3) == "16" and in_granite.count(css(".squeeze")) == 0
}

test "a section that was dug too light shows a squeeze once it speeds up behind enough support" {
  set_time_limit(120s)
  too_light = [dig(3, :shotcrete), :read_markers, :read_markers]
  bolted: List<Order> = [:reinforce(5, :long_bolts), :read_markers]
  tab = open_drive(with_the_schist_probed() + too_light + bolted)
  expect time_used(tab) == "65 h" and load_for(tab, 3) == "30" and tab.count(css(".squeeze")) == 0
  for _ in 0..2 { tab.press("r") }
  tab.click("Closed ring for S6")
  tab.press("r")
  expect time_used(tab) == "81 h" and load_for(tab, 3) == "38"
  expect tab.texts(css(".squeeze"))
    == ["S6 showed that this band squeezes, which adds 8 to its load."]
  expect round_line(tab) == "Recommended round: 3 m with class IV, 13 h"
}
