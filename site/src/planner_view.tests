// Choosing a round and digging it. The other planner_*.tests have the rest of the panel.
import test_tabs { css, open_tab }
import ./drive { Order }
import ./helpers { dig }
import ./page_helpers { open_drive, progress }

with test_tabs

test "a round is dug as it was chosen, in the time that its button gave" {
  tab = open_tab("/")
  tab.click("Advance 4 m with class II")
  tab.click("3 m")
  tab.click("Class IV, Steel arches")
  expect tab.texts(css(".advance .hours")) == ["13 h"]
  tab.click("Advance 3 m with class IV")
  expect progress(tab) == ["7 of 120 m", "Day 2, 03:00", "21 h"]
  expect tab.texts(css(".support-class")) == ["II", "IV"]
  expect tab.attribute(css(".dug[data-support=arches] .bore"), "x") == "136"
  expect tab.attribute(css(".dug[data-support=arches] .bore"), "width") == "27"
  expect tab.count(css(".seen [data-evidence=dug]")) == 7 and tab.count(css(".seen .patch")) == 7
}

test "the face is hatched while any of the round is unprobed" {
  tab = open_tab("/")
  expect tab.texts(css(".expected"))
    == ["0–4 m: gneiss is only inferred, since 4 m of the round is unprobed."]
  tab.click("Drill a probe")
  expect tab.is_disabled("Drill a probe")
  for _ in 0..4 { tab.click("Advance 4 m with class II") }
  expect tab.texts(css(".expected")) == ["16–20 m: the worst that the probe found is schist."]
  expect tab.count(css(".face .hatching")) == 0
  tab.click("5 m")
  expect tab.texts(css(".expected"))
    == ["16–21 m: the probe found schist, and the last 1 m is only inferred."]
  expect tab.count(css(".face .hatching")) == 1
}

test "a longer round raises the load until the class is too light" {
  tab = open_tab("/")
  expect tab.texts(css(".bar b")) == ["20", "24"]
  expect tab.attribute(css(".bar[data-support] .fill"), "style")?.contains("40%") == true
  tab.click("5 m")
  expect tab.texts(css(".caution")) == ["Over 4 m loosens gneiss."]
  tab.click("6 m")
  expect tab.texts(css(".bar b")) == ["26", "24"]
  expect tab.texts(css(".caution")) == ["Too light for this load. Over 4 m loosens gneiss."]
}

// The probe ends at 20 m, a meter into the schist.
test "a round's rock is called inferred only if the probe found none of it there" {
  set_time_limit(120s)
  tab = open_drive([Order.probe] + List.filled(4, dig(4, :shotcrete)) + [:read_markers])
  for face in [16, 18, 20] {
    for length in 1..=6 {
      tab.click("{length} m")
      rock = if face + length > 19 { "schist" } else { "gneiss" }
      words = tab.texts(css(".expected"))[0]
      expect words.contains(rock) and words.contains("inferred") == (face + length > 20)
      expect words.contains("{rock} is only inferred") == (face == 20)
    }

    tab.click("2 m")
    tab.click("Advance 2 m with class II")
  }
}
