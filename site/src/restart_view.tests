import test_tabs { css, wait }
import ./helpers { dig }
import ./page_helpers { open_drive, par_time, progress, time_used }

with test_tabs

test "a new mountain starts afresh, whichever section was chosen" {
  tab = open_drive([dig(4, :shotcrete), dig(4, :shotcrete)])
  tab.click("Next section")
  tab.click("New drive")
  tab.type("Mountain number", "2")
  tab.click("Start")
  expect progress(tab) == ["0 of 120 m", "Day 1, 06:00", "0 h"] and par_time(tab) == "425 h"
  expect tab.texts(css(".band-label"))[0] == "Granite?"
  tab.click("Advance 4 m with class II")
  expect tab.texts(css(".flag")) == ["S1"]
}

test "a bad number, or a change of mind, leaves the drive alone" {
  set_time_limit(120s)
  tab = open_drive([dig(4, :shotcrete)])
  tab.click("New drive")
  tab.type("Mountain number", each("", "0", "10000", "Eiger"))
  tab.click("Start")
  tab.click("Cancel")
  expect tab.count(css(".dug")) == 1
}

test "giving up shows the truth, and a second try hides it again" {
  set_time_limit(120s)
  tab = open_drive([dig(4, :shotcrete)])
  tab.click("New drive")
  tab.click("stop and see the true rock")
  tab.reload()
  expect tab.texts(css(".verdict h3")) == ["You stopped at 4 m"] and tab.count(css(".truth")) == 1
  expect tab.is_disabled("Read the markers")
  (button, title) = each(("Try this one again", "Mountain 1"), ("On to mountain 2", "Mountain 2"))
  wait(2s)
  tab.click(button)
  expect tab.count(css(".truth")) == 0 and tab.count(css(".dug")) == 0
  expect tab.has_text(css("hgroup"), title)
}

test "she can stop before digging anything, and after the last mountain comes the first" {
  set_time_limit(120s)
  tab = open_drive([:probe], mountain: 9999)
  tab.click("New drive")
  tab.click("stop and see the true rock")
  expect tab.texts(css(".verdict h3")) == ["You stopped at 0 m"]
  wait(2s)
  tab.click("On to mountain 1")
  expect tab.has_text(css("hgroup"), "Mountain 1.")
  expect time_used(tab) == "0 h" and par_time(tab) == "423 h"
}
