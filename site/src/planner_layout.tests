// The planner has to fit a laptop's first screen, and a phone's width.
import test_tabs { css }
import ./drive { Order }
import ./helpers { advised_orders, dig, drain, grout, toward_the_wet_fault, up_to_the_wet_gneiss }
import ./mountain { MountainNumber }
import ./page_helpers { open_drive }

with test_tabs

test "on a laptop, Advance is on the first screen, and stays put whatever round she chooses" {
  set_time_limit(180s)

  // In some, the words for the ground or for the line run to a second row, or a squeeze adds one.
  treated: List<Order> = [:read_markers, grout, drain, grout, :read_markers, dig(5, :spot_bolts)]
  (mountain, orders) = each<(MountainNumber, List<Order>)>(
    (1, []),
    (1, [:probe]),
    (38, up_to_the_wet_gneiss()),
    (38, up_to_the_wet_gneiss() + [drain]),
    (1, advised_orders(:times(21))),
    (3, toward_the_wet_fault() + treated),
    (1, List.filled(5, dig(4, :shotcrete))),
    (1, [dig(4, :spot_bolts)]),
    (1, advised_orders(:times(24))),
  )
  tab = open_drive(orders, mountain: mountain)
  tab.resize(1280, 800)
  advance = tab.bounding_box(css(".advance"))
  expect tab.bounding_box(css("h1")).y > 0.0 and advance.y + advance.height <= 800.0
  for choice in ["6 m", "Class I, Spot bolts", "Class III, Girders"] {
    tab.click(choice)
    expect tab.bounding_box(css(".advance")) == advance
  }

  expect not tab.overflows_horizontally(css(".planner, .planner button, .creep"))
}

test "on a phone, neither the line nor its button is cut off" {
  set_time_limit(120s)
  tab = open_drive(
    each(
      List<Order>(),
      [dig(4, :spot_bolts)],
      advised_orders(:times(21)),
      List.filled(5, dig(4, :shotcrete)),
    )
  )
  tab.resize(390, 800)
  (words, button) = (tab.bounding_box(css(".recommendation p")), tab.bounding_box("Use it"))
  expect words.x >= 0.0 and button.x + button.width <= 390.0 and not words.overlaps(button)
  expect not tab.overflows_horizontally(css("html, .planner, .recommendation, .recommendation > *"))
}
