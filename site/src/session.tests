import test_tabs { css, open_tab }

with test_tabs

test "a drive outlasts a reload" {
  tab = open_tab("/")
  for _ in 0..3 { tab.click("Follow the advice") }
  tab.reload()
  expect tab.texts(css("header .figures dd"))[..3] == ["8 of 120 m", "Day 2, 03:00", "21 h"]
  expect tab.texts(css(".news li")) == [
    "Dug S2 with class II: gneiss at 4–8 m.",
    "Dug S1 with class II: gneiss at 0–4 m.",
    "Probed gneiss at 0–19 m, schist at 19–20 m.",
  ]
}

test "a damaged save gives a fresh drive" {
  tab = open_tab("/")
  tab.store(:local, "drive", each("nonsense", `{"mountain":0}`))
  tab.reload()
  tab.click("Advance 4 m with class II")
  expect tab.count(css(".dug")) == 1
}

test "two tabs share a drive, and one's question goes when the other moves on" {
  set_time_limit(120s)
  (first, second) = (open_tab("/"), open_tab("/"))
  for _ in 0..3 { first.click("Advance 4 m with class II") }
  for _ in 0..2 { second.click("Advance 4 m with class II") }
  first.click("Advance 4 m with class II")
  second.click("Advance 4 m with class II")
  expect first.is_visible("Advance anyway")
  second.click("Advance anyway")
  expect not first.is_visible("Advance anyway")
  expect first.count(css(".dug")) == 6 and second.count(css(".dug")) == 6
}

test "after a reload, the planned round is like the last one" {
  tab = open_tab("/")
  tab.click("2 m")
  tab.click("Class IV, Steel arches")
  tab.click("Advance 2 m with class IV")
  tab.reload()
  expect tab.is_visible("Advance 2 m with class IV")
}

test "the drive goes on when the browser can't save it" {
  tab = open_tab("/")
  tab.set_storage_full(true)
  for _ in 0..3 { tab.click("Follow the advice") }
  expect tab.count(css(".dug")) == 2
}
