import test_tabs { BrowserTab, css }
import ./drive { Order }
import ./helpers { dig, drain, grout, meters, toward_the_wet_fault, up_to_the_drained_schist }
import ./page_helpers { open_drive }
import ./support { Support }

with test_tabs

fn rows(tab: BrowserTab, columns: Size) -> List<Text> {
  tab.texts(css(".records tbody td:not(:empty)")).chunks(columns).map(cells => cells.join(" | "))
}

test "reinforcement has its own list, and leaves the initial support as it was" {
  tab = open_drive([dig(4, :spot_bolts), dig(2, :girders)])
  tab.click("Later reinforcement")
  expect tab.is_visible("No section has been reinforced.")
  tab.click("Closed ring for S1")
  expect rows(tab, 4) == ["S1 | 0–4 m | Closed ring | Day 1, 20:00"]
  tab.click("Initial support")
  expect rows(tab, 5) == [
    "S1 | 0–4 m | I Spot bolts | gneiss | Day 1, 12:00",
    "S2 | 4–6 m | III Girders | gneiss | Day 1, 20:00",
  ]
}

// No row's position is its section's number, and the orders between them are of every kind.
test "each reinforcement keeps its own row, whatever is ordered after it" {
  tab = open_drive([
    dig(4, :shotcrete), dig(2, :girders), dig(3, :arches), :reinforce(2, :new_lining),
    :read_markers, :reinforce(0, :long_bolts), :probe, :reinforce(0, :closed_ring),
    :reinforce(1, :long_bolts),
  ])
  listed: List<Text> = [
    "S3 | 6–9 m | New lining | Day 2, 11:00",
    "S1 | 0–4 m | Long bolts | Day 3, 09:00",
    "S1 | 0–4 m | Closed ring | Day 3, 18:00",
    "S2 | 4–6 m | Long bolts | Day 4, 04:00",
  ]
  tab.click("Later reinforcement")
  expect rows(tab, 4) == listed
  for button in ["Read the markers", "Advance 3 m with class IV", "Drill a probe"] {
    tab.click(button)
    expect rows(tab, 4) == listed
  }
}

test "each treatment has a row in its own list and in no other, before and after a reload" {
  set_time_limit(120s)
  tab = open_drive(toward_the_wet_fault() + [:read_markers], mountain: 3)
  tab.click("Ground treatment")
  expect tab.is_visible("No ground has been treated.")
  for key in ["g", "d", "g"] { tab.press(key) }
  for _ in 0..2 {
    tab.click("Ground treatment")
    expect rows(tab, 3) == [
      "Grout | 12–17 m | Day 2, 21:00",
      "Drain | 17–20 m | Day 3, 01:00",
      "Grout | 17–20 m | Day 3, 09:00",
    ]
    tab.click("Initial support")
    expect rows(tab, 5).size == 3
    tab.click("Later reinforcement")
    expect tab.is_visible("No section has been reinforced.")
    tab.reload()
  }
}

test "grout on both sides of a wet fault is listed as two stretches" {
  tab = open_drive(List.filled(4, dig(4, :shotcrete)) + [:probe, grout], mountain: 3)
  tab.click("Ground treatment")
  expect rows(tab, 3) == ["Grout | 16–17 m, 23–24 m | Day 3, 03:00"]
}

test "a drained section is listed with its own class, in the ground as it was found" {
  tab = open_drive(up_to_the_drained_schist(), mountain: 34)
  tab.click("Class III, Girders")
  expect tab.texts(css(".bar b")) == ["30", "34"]
  tab.click("Advance 3 m with class III")
  tab.click("Initial support")
  expect rows(tab, 5).last() == "S5 | 21–24 m | III Girders | wet schist | Day 3, 08:00"
}

test "every list's tab can be read in full on a phone" {
  tab = open_drive([])
  tab.resize(390, 800)
  (row, each_tab) = (css("[role=tablist]"), css("[role=tab]"))
  room = tab.bounding_box(row)
  expect tab.texts(each_tab).size == 5 and not tab.overflows_horizontally(row)
  for index, box in tab.bounding_boxes(each_tab) {
    expect box.x >= room.x and box.x + box.width <= min(room.x + room.width, 390.0)
    expect not tab.overflows_horizontally(css("[role=tab]:nth-child({index + 1})"))
  }
}

// A long table draws only the rows that are in view. This has the first three cells of them all.
fn scrolled_rows(tab: BrowserTab, columns: Size) -> List<Text> {
  var found = List<Text>()
  loop {
    shown = rows(tab, columns).map(row => row.split_text(" | ").list()[..3].join(" | "))
    unseen = shown.filter(row => not found.has(row))
    if unseen.is_empty() { return found }
    found.append(unseen)
    tab.scroll_by(css(".record"), 0.0, 350.0)
  }
}

test "the longest drive has a row for every meter's class and for every remedy" {
  set_time_limit(120s)
  tab = open_drive(List
    .filled_by(120, meter => meter)
    .flat_map(meter => [dig(1, Support.all[meter % 4]), :reinforce(meter, :new_lining)]))
  classes: List<Text> = ["I Spot bolts", "II Shotcrete", "III Girders", "IV Steel arches"]
  tab.click("Initial support")
  expect scrolled_rows(tab, 5)
    == List.filled_by(120, at => "S{at + 1} | {at}–{at + 1} m | {classes[at % 4]}")
  tab.click("Later reinforcement")
  expect scrolled_rows(tab, 4)
    == List.filled_by(120, at => "S{at + 1} | {at}–{at + 1} m | New lining")
}

test "the drive with the most treatments has a row for each" {
  set_time_limit(120s)
  tab = open_drive(meters(0, 120).flat_map(_ => [Order.probe, drain, grout, dig(1, :arches)]))
  tab.click("Ground treatment")
  listed = scrolled_rows(tab, 3).map(row => row.split_text(" | ").list()[..2].join(" "))
  expect listed.filter(row => row.starts_with("Grout"))
    == ["Grout 0–8 m"] + meters(8, 120).map(at => "Grout {at}–{at + 1} m")
  expect listed.filter(row => row.starts_with("Drain"))
    == (meters(39, 79) + meters(100, 105)).map(at => "Drain {at}–{at + 1} m")
  expect tab.count(css(".treated .treatment")) == 165
}

test "the markers are listed from the face back, and each leads to its chart" {
  tab = open_drive([dig(4, :shotcrete), :read_markers, :probe, dig(6, :arches)])
  expect rows(tab, 6) == [
    "S2 | Too early | 0.0 mm | – | 1 | in 24 h",
    "S1 | Too early | 0.8 mm | 9.3 mm/day | 2 | 3 h overdue",
  ]
  tab.click("Chart S2")
  expect tab.texts(css(".creep h3")) == ["S2 4–10 m, class IV in gneiss"]
}

test "the diary marks a round that was begun against a hold" {
  tab = open_drive(List.filled(6, dig(4, :shotcrete)))
  tab.click("Diary")
  expect rows(tab, 2)[..2] == [
    "Day 3, 06:00 | Dug S6 with class II: schist at 20–24 m. The round was begun against a hold.",
    "Day 2, 22:00 | Dug S5 with class II: gneiss at 16–19 m, schist at 19–20 m.",
  ]
}
