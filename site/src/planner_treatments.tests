// The planner's offers to drain and to grout, and the loads that they leave.
import test_tabs { BrowserTab, css, open_tab }
import ./drive { Order }
import ./helpers { dig, drain, grout, toward_the_wet_fault }
import ./page_helpers { drain_button, grout_button, load_for, open_drive, time_used }

with test_tabs

fn offers(tab: BrowserTab) -> List<Text> { tab.texts(css(".offer p")) }

test "only probed ground can be grouted, once, and it lightens the rounds that stay inside it" {
  set_time_limit(120s)
  tab = open_tab("/")
  expect tab.is_disabled(drain_button) and tab.is_disabled(grout_button)
  expect offers(tab) == ["Nothing ahead has been probed.", "Nothing ahead has been probed."]
  expect tab.texts(css(".offer .hours")) == ["4 h", "8 h"]
  for key in ["d", "g"] { tab.press(key) }
  expect time_used(tab) == "0 h"
  tab.click("Drill a probe")
  expect tab.is_disabled(drain_button)
  expect offers(tab) == ["Nothing is wet in the next 12 m.", "Treats 0–8 m."]
  tab.click(grout_button)
  expect time_used(tab) == "13 h" and tab.is_disabled(grout_button)
  expect offers(tab)[1] == "All of the next 8 m is already grouted."
  expect load_for(tab, 6) == "10" and tab.count(css(".caution .warning")) == 0
  tab.click("Class I, Spot bolts")
  tab.click("Advance 6 m with class I")
  expect time_used(tab) == "20 h" and offers(tab)[1] == "Treats 8–14 m."
  expect (load_for(tab, 2), load_for(tab, 3), load_for(tab, 6)) == ("10", "20", "26")
  tab.press("g")
  expect time_used(tab) == "28 h" and tab.texts(css(".news li"))[0] == "Grouted 8–14 m."
}

test "where the probe ends short of a treatment's reach, its offer speaks only of what's probed" {
  rounds = List.filled(3, dig(4, :shotcrete)) + [:read_markers, dig(4, :shotcrete)]
  tab = open_drive([Order.probe] + rounds + [grout])
  expect time_used(tab) == "47 h"
  expect offers(tab)
    == ["Nothing is wet in the 4 m probed.", "All of the 4 m probed is already grouted."]
}

test "a wet fault is drained and then grouted, as far as the probe went" {
  set_time_limit(120s)
  tab = open_drive(toward_the_wet_fault() + [:read_markers], mountain: 3)
  expect time_used(tab) == "31 h" and offers(tab) == ["Treats 17–20 m.", "Treats 12–17 m."]
  tab.click(grout_button)
  expect time_used(tab) == "39 h" and load_for(tab, 6) == "58"
  expect offers(tab)[1] == "Water would wash it out. Drain first."
  tab.press("d")
  expect time_used(tab) == "43 h" and load_for(tab, 6) == "52"
  expect offers(tab) == ["The water in the 8 m probed is already drained.", "Treats 17–20 m."]
  tab.click(grout_button)
  expect time_used(tab) == "51 h" and load_for(tab, 6) == "36"
  tab.reload()
  expect time_used(tab) == "51 h" and load_for(tab, 6) == "36"
  expect tab.texts(css(".expected"))
    == ["12–18 m: the worst that the probe found is wet fault gouge, now drained and grouted."]
}

test "the rest of the fault is treated once it's probed, and a long round still loosens it" {
  set_time_limit(120s)
  treated = toward_the_wet_fault() + [:read_markers, grout, drain, grout]
  tab = open_drive(treated + [:read_markers, dig(5, :spot_bolts), :probe], mountain: 3)
  expect time_used(tab) == "65 h" and (load_for(tab, 3), load_for(tab, 4)) == ("30", "52")
  expect offers(tab)[0] == "Treats 20–23 m."
  tab.click(drain_button)
  expect time_used(tab) == "69 h" and load_for(tab, 4) == "46"
  expect offers(tab)[1] == "Treats 20–25 m."
  tab.click(grout_button)
  expect time_used(tab) == "77 h"
  expect load_for(tab, 4) == "30" and tab.count(css(".caution .warning")) == 0
  expect load_for(tab, 6) == "36"
  expect tab.texts(css(".caution .warning")) == ["Over 4 m loosens fault gouge."]
}
