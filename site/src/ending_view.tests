import test_tabs { css, open_tab, wait }
import ./drive { Order }
import ./helpers {
  advised_orders, untreated_to_meter, dig, drain, grout, toward_the_wet_fault, untreated_save,
  up_to_the_schist,
}
import ./page_helpers { open_drive, time_used }

with test_tabs

test "the last round is cut short, and the truth waits until it's seen to settle" {
  set_time_limit(120s)
  tab = open_drive(untreated_to_meter(118))
  expect tab.is_disabled("3 m") and tab.is_disabled("Drill a probe")
  tab.click("Advance 2 m with class II")
  tab.click("Read the markers")
  expect tab.is_visible("Daylight! There's no more rock to dig.") and tab.count(css(".truth")) == 0
  tab.click("Read the markers")

  // This drive treated nothing, and par is 423 h.
  expect tab.texts(css(".verdict p")) == ["It took 449 h, which is 26 h over par."]
  expect tab.texts(css(".debrief dd")) == ["35", "7", "2", "0", "0"]
  expect tab.texts(css(".truth text"))
    == ["Gneiss", "Squeezing schist", "Granite", "Schist", "Fault", "Granite", "Fault", "Gneiss"]
  expect tab.count(css(".truth .water")) == 4

  // The last fault crosses the tunnel from 100 m to 105 m.
  corners = tab.attribute(css(".true-band:nth-child(7) .color"), "points") else ""
  expect corners.contains("1000.0,224") and corners.contains("1045.0,224")
  expect tab.is_disabled("Read the markers") and not tab.is_visible("Follow the advice")
}

test "the advice reads the last section until it settles, and following all of it is exactly par" {
  set_time_limit(120s)
  tab = open_drive(advised_orders(:times(76)))
  expect time_used(tab) == "419 h"
  expect tab.texts(css(".why")) == [
    "The tunnel can't be handed over until S30 is seen to settle. It takes three readings to show a trend.",
  ]
  for _ in 0..2 { tab.click("Follow the advice") }
  expect tab.texts(css(".verdict p")) == ["It took 423 h, which is exactly par."]
  expect tab.texts(css(".debrief dd")) == ["32", "7", "2", "7", "0"]
}

test "a drive that was saved before there were treatments opens as it ended" {
  set_time_limit(120s)
  tab = open_tab("/")
  tab.store(:local, "drive", untreated_save)
  tab.reload()
  expect tab.texts(css(".verdict h3")) == ["Breakthrough, and every section is settling"]
  expect tab.has_text(css(".verdict p"), "It took 451 h")
  expect tab.texts(css(".debrief dd")) == ["35", "7", "2", "0", "0"]
}

test "treatments are tallied on their own, even in a hold, and the true rock keeps its water" {
  set_time_limit(120s)
  tab = open_drive(toward_the_wet_fault() + [grout, drain, grout], mountain: 3)
  tab.click("New drive")
  tab.click("stop and see the true rock")
  expect tab.texts(css(".debrief dt"))
    == ["Rounds", "Probes", "Reinforcements", "Treatments", "Holds ignored"]
  expect tab.texts(css(".debrief dd")) == ["3", "1", "0", "3", "0"]
  expect tab.count(css(".true-band:nth-child(2) .water")) == 1
  expect tab.count(css(".seen [data-rock=fault] .water")) == 3
}

test "a cave-in ends the drive, and her own section stays hatched" {
  set_time_limit(120s)
  tab = open_drive(up_to_the_schist() + [dig(6, :spot_bolts)] + List.filled(3, dig(6, :arches)))
  expect tab.texts(css(".verdict h3")) == ["S6 caved in"] and tab.texts(css(".flag")) == ["S6"]
  expect tab.count(css("[data-support=spot_bolts] .rubble")) == 1
  expect tab.texts(css(".debrief dd")) == ["8", "0", "0", "0", "4"]
  expect tab.has_text(css(".secrets"), "the fault at 100–105 m. The schist at 19–39 m squeezes")
  expect tab.count(css("[aria-label=Forecast] .hatching")) == 7
  expect tab.count(css("[aria-label=Truth] .grain")) == 8
  expect tab.is_disabled("New lining for S6") and tab.count(css(".planned")) == 0
  expect tab.count(css(".truth")) == 1
  tab.click("What you knew")
  expect tab.count(css(".truth")) == 0 and tab.count(css(".seen .patch")) == 37
}

test "the truth is labeled, and comes just as the last button that gives an order goes" {
  set_time_limit(120s)
  (truth, orders) =
    (css(".truth, .secrets, [data-evidence=revealed]"), css("button:enabled .hours"))
  tab = open_drive([dig(4, :shotcrete)])
  tab.click("New drive")
  expect tab.count(truth) == 0 and tab.count(orders) == 7
  tab.click("stop and see the true rock")
  expect tab.count(truth) == 10 and tab.count(orders) == 0
  expect tab.texts(css(".versions [aria-pressed=true]")) == ["The true rock"]
}

test "a time that was gained by ignoring a hold doesn't count" {
  set_time_limit(120s)
  hurried = [dig(4, :arches), dig(4, :arches), dig(2, :shotcrete), :read_markers, :read_markers]
  tab = open_drive(untreated_to_meter(110) + hurried)
  expect tab.has_text(css(".verdict"), "The time doesn't count")
}

test "on a tablet, one click too many on the advice doesn't throw the ending away" {
  set_time_limit(120s)
  tab = open_drive(untreated_to_meter(120) + [:read_markers])
  tab.resize(720, 1200)
  tab.point_at("Follow the advice", 100.0, 16.0)
  for _ in 0..2 {
    tab.pointer_down()
    tab.pointer_up()
  }

  expect tab.texts(css(".verdict h3")) == ["Breakthrough, and every section is settling"]
}

test "however a drive ends, no button can replace it until she has had a second to notice" {
  set_time_limit(120s)
  (orders, clicks): (List<Order>, List<Text>) = each(
    (untreated_to_meter(120) + [:read_markers], ["Read the markers"]),
    ([dig(4, :spot_bolts)] + List.filled(36, Order.read_markers), ["Drill a probe"]),
    ([dig(4, :shotcrete)], ["New drive", "stop and see the true rock"]),
  )
  tab = open_drive(orders)
  for button in clicks { tab.click(button) }
  wait(1s)
  expect tab.count(css(".debrief button:enabled")) == 0
  wait(1s)
  expect tab.count(css(".debrief button:enabled")) == 2
}
