import test_tabs { BrowserTab, css, open_tab }
import ./helpers { dig }
import ./page_helpers { open_drive, par_time, progress, round_line, time_used }

with test_tabs

test "the example in README.md plays as it's told" {
  set_time_limit(120s)
  tab = open_tab("/")
  tab.press("p")
  expect tab.has_text(css(".news"), "Probed gneiss at 0–19 m")
  expect round_line(tab) == "Recommended round: 4 m with class II, 8 h"
  tab.click("Class I, Spot bolts")
  tab.press("a")
  expect tab.has_text(css(".why"), "S1 has less support than its rock calls for.")
  for _ in 0..2 { tab.press("r") }
  expect time_used(tab) == "15 h"
  expect tab.texts(css(".signal, .alarm")) == ["Hold the face", "Accelerating: S1."]
  for _ in 0..2 { tab.press("f") }
  expect tab.texts(css(".news li"))[..2] == ["Read 1 marker.", "Long bolts for S1 installed."]
  expect tab.texts(css(".signal, .creep .trend")) == ["Clear to advance", "Settling"]
  for key in ["u", "a"] { tab.press(key) }
  expect tab.texts(css(".support-class")) == ["I", "II"]
  expect progress(tab) == ["8 of 120 m", "Day 2, 11:00", "29 h"] and par_time(tab) == "423 h"
}

test "each key gives its order, but not while the guide is open" {
  tab = open_tab("/")
  tab.click("Field guide")
  tab.press("a")
  tab.click("Back to the face")
  for key in ["r", "p", "a", "r", "f"] { tab.press(key) }
  expect progress(tab) == ["8 of 120 m", "Day 2, 05:00", "23 h"]
}

test "the field guide gives the treatments' numbers and keys" {
  tab = open_tab("/")
  tab.click("Field guide")
  for words in [
    "A drain takes 4 h",
    "the next 12 m",
    "Grout takes 8 h",
    "the load by 10",
    "Grout the ground ahead",
  ] {
    expect tab.has_text(css("dialog"), words)
  }
}

test "the field guide covers the recommended round and its key" {
  tab = open_tab("/")
  tab.click("Field guide")
  expect tab.has_text(css("dialog"), "“Use it” sets the planner to that round")
  expect tab.has_text(css("dialog"), "There's none during a hold")
  expect tab.texts(css("dialog dl"))[0].replace(" ", "").contains("UsetherecommendedroundU")
}

test "a key gets past neither a hold nor the end of the drive" {
  tab = open_drive(List.filled(5, dig(4, :shotcrete)))
  tab.press("a")
  tab.press("a")
  tab.press("escape")
  tab.click("New drive")
  tab.click("stop and see the true rock")
  for key in ["r", "p", "a", "f"] { tab.press(key) }
  expect time_used(tab) == "40 h"
}

test "the page fits a phone and a tablet" {
  set_time_limit(120s)
  tab = open_drive(List.filled(6, dig(4, :shotcrete)))
  for width in [360, 720] {
    tab.resize(width, 800)
    expect not tab.overflows_horizontally(css("html"))
    expect not tab.overflows_horizontally(css(".planner"))
      and not tab.overflows_horizontally(css(".creep"))
  }
}

// The brief's three rules, as far as they can be read off the page.
fn keeps_the_rules(tab: BrowserTab) -> Bool {
  has_alarm = tab.count(css(".lamps :is([data-trend=accelerating], .overdue)")) > 0
  says_advance = tab.texts(css(".advice h3")).any(title => title.starts_with("Advance"))
    or tab.count(css("#recommended-round")) > 0
  is_hatched = tab.count(css(".band")) == tab.count(css(".band .hatching"))
  is_over = tab.count(css(".debrief")) == 1 and tab.count(css("button:enabled .hours")) == 0
  hides_truth = tab.count(css(".truth, .secrets, [data-evidence=revealed]")) == 0 or is_over
  has_classes = tab.count(css(".dug")) == tab.count(css(".support-class"))
  not (has_alarm and says_advance) and is_hatched and hides_truth and has_classes
}

test "the page keeps its rules under random use" {
  set_time_limit(5m)
  tab = open_drive(List.filled(5, dig(4, :shotcrete)))
  for _ in 0..60 {
    tab.run_random_steps(1)
    expect keeps_the_rules(tab)
  }
}
