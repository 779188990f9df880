import test_tabs { css, open_tab }

with test_tabs

test "at first all the rock is hatched, and is what the forecast says" {
  tab = open_tab("/")
  expect tab.count(css(".seen .patch")) == 0
  expect tab.count(css(".band")) == 7 and tab.count(css(".band .hatching")) == 7
  expect tab.texts(css(".band-label"))
    == ["Gneiss?", "Schist?", "Granite?", "Schist?", "Fault?", "Granite?", "Gneiss?"]
}

test "a probe draws twenty meters of core, and moves the schist from 16 m to 19 m" {
  tab = open_tab("/")
  contact = css(".band:nth-child(2) .contact")
  expect tab.attribute(contact, "points")?.contains("244.0,224") == true
  tab.click("Drill a probe")
  expect tab.attribute(contact, "points")?.contains("271.0,224") == true
  expect tab.count(css(".seen [data-evidence=probed][data-rock=gneiss]")) == 19
  expect tab.attribute(css(".seen [data-rock=schist] .color"), "x") == "271"
  expect tab.count(css(".seen .patch")) == 20 and tab.count(css(".band .hatching")) == 7
  expect tab.texts(css(".band-label"))[..3] == ["Gneiss", "Schist", "Granite?"]
}

test "a probe shows only a thin core, from the face to where it stopped" {
  tab = open_tab("/")
  tab.click("Drill a probe")
  tab.click("Advance 4 m with class II")
  tab.click("2 m")
  expect tab.attribute(css(".seen > :nth-child(4) .color"), "height") == "62"
  expect tab.attribute(css(".seen > :nth-child(5) .color"), "height") == "16"
  expect tab.attribute(css(".core"), "x") == "136" and tab.attribute(css(".core"), "width") == "144"
  expect tab.attribute(css(".planned"), "x") == "136"
  expect tab.attribute(css(".planned"), "width") == "18"
}
