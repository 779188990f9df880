import json
import test_tabs { BrowserTab, css, open_tab, wait }
import ./helpers { untreated_to_meter, dig }
import ./page_helpers { open_drive, progress }

with test_tabs

test "a drive outlasts a reload" {
  tab = open_tab("/")
  for _ in 0..3 { tab.click("Follow the advice") }
  tab.reload()
  expect progress(tab) == ["8 of 120 m", "Day 2, 03:00", "21 h"]
  expect tab.texts(css(".news li")) == [
    "Dug S2 with class II: gneiss at 4–8 m.",
    "Dug S1 with class II: gneiss at 0–4 m.",
    "Probed gneiss at 0–19 m, schist at 19–20 m.",
  ]
}

test "a damaged save gives a fresh drive" {
  tab = open_tab("/")
  tab.store(:local, "drive", each("nonsense", `{"mountain":0}`))
  tab.reload()
  expect tab.texts(css(".alert")) == ["The saved drive couldn't be read, so this is a new one."]
  tab.click("Advance 4 m with class II")
  expect tab.count(css(".dug")) == 1 and tab.count(css(".alert")) == 0
}

test "two tabs share a drive, and one's question goes when the other moves on" {
  set_time_limit(120s)
  (first, second) = (open_tab("/"), open_tab("/"))
  for _ in 0..3 { first.click("Advance 4 m with class II") }
  for _ in 0..2 { second.click("Advance 4 m with class II") }
  first.click("Advance 4 m with class II")
  second.click("Advance 4 m with class II")
  expect first.is_visible("Advance anyway")
  second.click("Advance anyway")
  expect not first.is_visible("Advance anyway")
  expect first.count(css(".dug")) == 6 and second.count(css(".dug")) == 6
}

// A tab that's frozen, or in the back/forward cache, doesn't hear what another one saves.
fn save_unheard(tab: BrowserTab, newer: Saved) {
  tab.store(:local, "drive", json.encode(newer), is_heard: false)
}

test "a tab that missed the end of the drive can't give an order once the truth is out" {
  set_time_limit(120s)
  orders = untreated_to_meter(120) + [:read_markers]
  ended = each(Saved { orders, has_given_up: true }, Saved { orders: orders + [:read_markers] })
  tab = open_drive(orders)
  save_unheard(tab, ended)
  tab.click(css(".remedies > :last-child"))
  expect tab.stored(:local, "drive") == json.encode(ended)
  expect tab.count(css(".truth")) == 1
}

test "a tab that missed a hold doesn't dig on its old advice" {
  set_time_limit(120s)
  rounds = [Order.probe] + List.filled(5, dig(4, :shotcrete))
  refusal = "That wasn't done, since another tab has changed the drive."
  tab = open_drive(rounds[..1])

  // A second probe is refused too, but not because of another tab.
  tab.press("p")
  expect not tab.is_visible(refusal)
  save_unheard(tab, Saved { orders: rounds })
  tab.click("Follow the advice")
  expect tab.is_visible(refusal)
  expect tab.count(css(".dug")) == 5 and tab.texts(css(".alarm")) == ["Reading overdue: S1."]

  // It has caught up, so its next order counts.
  tab.click("Follow the advice")
  expect tab.texts(css(".news li"))[0] == "Read 5 markers."
}

test "a tab that missed a new drive leaves it alone" {
  set_time_limit(120s)
  tab = open_drive([dig(4, :shotcrete)])
  save_unheard(tab, Saved { mountain: 2 })
  if each(true, false) {
    tab.click("Long bolts for S1")
  } else {
    tab.click("New drive")
    tab.click("stop and see the true rock")
  }

  expect tab.stored(:local, "drive") == json.encode(Saved { mountain: 2 })
  expect tab.has_text(css("hgroup"), "Mountain 2") and tab.count(css(".truth")) == 0
}

test "a tab that still shows an old ending doesn't wipe the drive that has been dug since" {
  set_time_limit(120s)
  tab = open_drive([dig(4, :shotcrete)])
  tab.click("New drive")
  tab.click("stop and see the true rock")
  newer = Saved { mountain: 2, orders: [:probe, dig(6, :spot_bolts)] }
  save_unheard(tab, newer)
  wait(1m)
  tab.click("On to mountain 2")
  expect tab.stored(:local, "drive") == json.encode(newer)
}

test "after a reload, the planned round is like the last one" {
  tab = open_tab("/")
  tab.click("2 m")
  tab.click("Class IV, Steel arches")
  tab.click("Advance 2 m with class IV")
  tab.reload()
  expect tab.is_visible("Advance 2 m with class IV")
}

test "the drive goes on when the browser can't save it" {
  tab = open_tab("/")
  tab.set_storage_full(true)
  for _ in 0..3 { tab.click("Follow the advice") }
  expect tab.count(css(".dug")) == 2
}
