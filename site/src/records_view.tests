import test_tabs { BrowserTab, css }
import ./helpers { dig }
import ./page_helpers { open_drive }

with test_tabs

fn rows(tab: BrowserTab, columns: Size) -> List<Text> {
  tab.texts(css(".records tbody td:not(:empty)")).chunks(columns).map(cells => cells.join(" | "))
}

test "reinforcement has its own list, and leaves the initial support as it was" {
  tab = open_drive([dig(4, :spot_bolts), dig(2, :girders)])
  tab.click("Later reinforcement")
  expect tab.is_visible("No section has been reinforced.")
  tab.click("Closed ring for S1")
  expect rows(tab, 4) == ["S1 | 0–4 m | Closed ring | Day 1, 20:00"]
  tab.click("Initial support")
  expect rows(tab, 5) == [
    "S1 | 0–4 m | I Spot bolts | gneiss | Day 1, 12:00",
    "S2 | 4–6 m | III Girders | gneiss | Day 1, 20:00",
  ]
}

test "the markers are listed from the face back, and each leads to its chart" {
  tab = open_drive([dig(4, :shotcrete), :read_markers, :probe, dig(6, :arches)])
  expect rows(tab, 6) == [
    "S2 | Too early | 0.0 mm | – | 1 | in 24 h",
    "S1 | Too early | 0.8 mm | 9.3 mm/day | 2 | 3 h overdue",
  ]
  tab.click("Chart S2")
  expect tab.texts(css(".creep h3")) == ["S2 4–10 m, class IV in gneiss"]
}

test "the diary marks a round that was begun against a hold" {
  tab = open_drive(List.filled(6, dig(4, :shotcrete)))
  tab.click("Diary")
  expect rows(tab, 2)[..2] == [
    "Day 3, 06:00 | Dug S6 with class II: schist at 20–24 m. The round was begun against a hold.",
    "Day 2, 22:00 | Dug S5 with class II: gneiss at 16–19 m, schist at 19–20 m.",
  ]
}
