import test_tabs { BrowserTab, css, open_tab }
import ./helpers { dig, drain, grout, meters, toward_the_wet_fault }
import ./page_helpers { open_drive }

with test_tabs

test "at first all the rock is hatched, and is what the forecast says" {
  tab = open_tab("/")
  expect tab.count(css(".seen .patch")) == 0
  expect tab.count(css(".band")) == 7 and tab.count(css(".band .hatching")) == 7
  expect tab.texts(css(".band-label"))
    == ["Gneiss?", "Schist?", "Granite?", "Schist?", "Fault?", "Granite?", "Gneiss?"]
}

test "a probe draws twenty meters of core, and moves the schist from 16 m to 19 m" {
  tab = open_tab("/")
  contact = css(".band:nth-child(2) .contact")
  expect tab.attribute(contact, "points")?.contains("244.0,224") == true
  tab.click("Drill a probe")
  expect tab.attribute(contact, "points")?.contains("271.0,224") == true
  expect tab.count(css(".seen [data-evidence=probed][data-rock=gneiss]")) == 19
  expect tab.attribute(css(".seen [data-rock=schist] .color"), "x") == "271"
  expect tab.count(css(".seen .patch")) == 20 and tab.count(css(".band .hatching")) == 7
  expect tab.texts(css(".band-label"))[..3] == ["Gneiss", "Schist", "Granite?"]
}

test "a probe shows only a thin core, from the face to where it stopped" {
  tab = open_tab("/")
  tab.click("Drill a probe")
  tab.click("Advance 4 m with class II")
  tab.click("2 m")
  expect tab.attribute(css(".seen > :nth-child(4) .color"), "height") == "62"
  expect tab.attribute(css(".seen > :nth-child(5) .color"), "height") == "16"
  expect tab.attribute(css(".core"), "x") == "136" and tab.attribute(css(".core"), "width") == "144"
  expect tab.attribute(css(".planned"), "x") == "136"
  expect tab.attribute(css(".planned"), "width") == "18"
}

// The meters that have a treatment's mark, with its middle this far down the drawing.
fn marked(tab: BrowserTab, kind: Treatment, y: Int) -> List<Size> {
  meters(0, 120).filter(meter => {
    place = "translate({104 + 9 * meter}.5 {y})"
    tab.count(css(".treated [transform='{place}'] [data-treatment={kind.name}]")) == 1
  })
}

test "each treated meter is marked below the core, and below the walls once it's dug" {
  set_time_limit(120s)
  tab = open_drive(toward_the_wet_fault() + [:read_markers, grout, drain], mountain: 3)
  expect marked(tab, :drain, 235) == meters(17, 20) and marked(tab, :grout, 244) == meters(12, 17)
  expect tab.count(css(".treated .treatment")) == 8 and tab.count(css(".seen .patch")) == 20
  for button in ["Grout the ground ahead", "Read the markers", "6 m", "Advance 6 m with class II"] {
    tab.click(button)
  }

  expect marked(tab, :drain, 258) == [17] and marked(tab, :drain, 235) == [18, 19]
  expect marked(tab, :grout, 267) == meters(12, 18) and marked(tab, :grout, 244) == [18, 19]
  expect tab.count(css(".treated .treatment")) == 11
}

test "the legend explains the marks of both treatments and of every remedy" {
  tab = open_tab("/")
  for (mark, label) in [
    ("treatment=drain", "Drained"), ("treatment=grout", "Grouted"),
    ("remedy=long_bolts", "Long bolts"), ("remedy=closed_ring", "Closed ring"),
    ("remedy=new_lining", "New lining"),
  ] {
    expect tab.texts(css(".legend li:has([data-{mark}])")) == [label]
  }
}
