// Looks for the hatching in the pixels that Chromium draws, where the pattern, the style sheets and
// the order of the layers all count. These tests only run with --scripts.
import test_tabs { BoundingBox, BrowserTab, css }
import ./drive { Order }
import ./helpers { dig, drain, grout, toward_the_wet_fault, untreated_to_meter }
import ./page_helpers { open_drive }
import ./scene { axis, x_of }

port Screenshots {
  // The rows of a rectangle in a screenshot. Each pixel is from 0 for black to 255 for white.
  brightness(name: Str, left: Int, top: Int, right: Int, bottom: Int) -> List<List<Int>>
}

with test_tabs
with Screenshots = process("../test-support/screenshots.py")

type Look = hatched | unclear(contrast: Int) | plain

// How much more a typical pixel differs from its neighbors across a diagonal than along it. That's
// nothing for a flat color or a rock's grain. The median ignores a drop of water or a dashed line.
fn stripe_contrast(rows: [List<Int>], step: Size) -> Int {
  var contrasts = List<Int>()
  for y in step..rows.size - step {
    for x in step..rows[y].size - step {
      (pixel, above, below) = (rows[y][x], rows[y - step], rows[y + step])
      across = max((pixel - above[x + step]).abs(), (pixel - below[x - step]).abs())
      along = max((pixel - above[x - step]).abs(), (pixel - below[x + step]).abs())
      contrasts.push(across - along)
    }
  }

  contrasts.sorted()[contrasts.size / 2].abs()
}

fn pixel_at(place: F64) -> Int { place.round().to_int() else panic("no such pixel") }

fn look_of(screenshot: Str, box: BoundingBox) -> Look {
  edges = [box.x, box.y, box.x + box.width, box.y + box.height].map(pixel_at)
  rows = Screenshots.brightness(screenshot, edges[0], edges[1], edges[2], edges[3])

  // The stripes are closer together in a narrow window.
  contrast = max(stripe_contrast(rows, 1), stripe_contrast(rows, 2))
  if contrast >= 14 { :hatched } else if contrast <= 4 { :plain } else { :unclear(contrast) }
}

// A screenshot, and where the cross-section is in it.
data Picture { name: Text, drawing: BoundingBox }

fn Picture.new(tab: BrowserTab, name: Str) -> Picture {
  tab.screenshot(name)
  Picture { name, drawing: tab.bounding_box(css("svg:has(.likely)")) }
}

// How some meters look between two of the drawing's heights.
fn Picture.look(self, from: Int, to: Int, heights: (Int, Int)) -> Look {
  scale = @drawing.width / F64(scene.width)
  look_of(@name, BoundingBox {
    x: @drawing.x + scale * F64(x_of(from)),
    y: @drawing.y + @drawing.height / 2.0 + scale * F64(heights.0 - scene.height / 2),
    width: scale * F64(x_of(to) - x_of(from)),
    height: scale * F64(heights.1 - heights.0),
  })
}

// This tries every stretch of three meters, since a contact between bands can fill most of one.
fn Picture.unhatched_meters(self, from: Int, to: Int, heights: (Int, Int)) -> List<(Int, Look)> {
  var found = List<(Int, Look)>()
  for meter in from..=to - 3 {
    look = @look(meter, meter + 3, heights)
    if look != :hatched { found.push((meter, look)) }
  }

  found
}

const above_the_walls = (axis - 72, axis - 56)
const on_the_axis = (axis - 7, axis + 7)
const in_the_floor = (axis + 18, axis + 31)
const below_the_walls = (axis + 32, axis + 50)

test "all the unprobed rock looks hatched, and the walls and the core don't" {
  set_time_limit(120s)
  is_dark = each(false, true)

  // This has dug to 40 m and probed to 57 m, so there's every rock ahead, and water.
  tab = open_drive(untreated_to_meter(40))
  tab.set_dark_mode(is_dark)
  picture = Picture(tab, "section-dark-{is_dark}")
  expect picture.unhatched_meters(57, 120, on_the_axis) == []
  expect picture.unhatched_meters(40, 120, in_the_floor) == []
  expect picture.unhatched_meters(0, 120, below_the_walls) == []
  expect picture.unhatched_meters(10, 110, above_the_walls) == []
  expect picture.look(0, 19, in_the_floor) == :plain
    and picture.look(19, 39, in_the_floor) == :plain
  expect picture.look(40, 57, on_the_axis) == :plain
}

test "the hatching can be seen on a phone and a tablet, even through the planned round" {
  set_time_limit(120s)
  width = each(390, 720)
  tab = open_drive([dig(4, :shotcrete)])
  tab.resize(width, 800)
  tab.reload()
  picture = Picture(tab, "section-{width}")
  expect picture.unhatched_meters(4, 24, on_the_axis) == []
  expect picture.look(0, 4, in_the_floor) == :plain
}

// How each patch of rock in some part of the page looks.
fn looks_in(tab: BrowserTab, screenshot: Str, selector: Str) -> List<Look> {
  tab.bounding_boxes(css("{selector} .patch")).map(box => look_of(screenshot, box))
}

// The rock to the left of the opening.
fn look_of_face(tab: BrowserTab, screenshot: Str) -> Look {
  tab.screenshot(screenshot)
  box = tab.bounding_box(css(".face"))
  look_of(screenshot, BoundingBox { ..box, width: box.width / 5.0 })
}

test "the face can be seen to be hatched until it's probed, as the legend says" {
  set_time_limit(120s)
  is_dark = each(false, true)
  tab = open_drive([])
  tab.set_dark_mode(is_dark)
  expect look_of_face(tab, "unprobed-dark-{is_dark}") == :hatched
  expect looks_in(tab, "unprobed-dark-{is_dark}", ".legend")
    == List.filled(5, Look.plain) + [:hatched]
  tab.click("Drill a probe")
  expect look_of_face(tab, "probed-dark-{is_dark}") == :plain
}

test "at the end, the forecast and what she knew are still hatched, and the truth isn't" {
  set_time_limit(120s)
  tab = open_drive([dig(4, :shotcrete)])
  tab.click("New drive")
  tab.click("stop and see the true rock")
  expect Picture(tab, "truth").look(4, 120, on_the_axis) == :plain
  expect looks_in(tab, "truth", "[aria-label=Forecast]") == List.filled(7, Look.hatched)
  expect looks_in(tab, "truth", "[aria-label=Truth]") == List.filled(8, Look.plain)
  tab.click("What you knew")
  expect Picture(tab, "knew").unhatched_meters(4, 120, on_the_axis) == []
}

// How much brighter the middle of a box is in one screenshot than in another.
fn brightening(before: Str, after: Str, box: BoundingBox) -> Int {
  (x, y) = (pixel_at(box.x + box.width / 2.0), pixel_at(box.y + box.height / 2.0))
  Screenshots.brightness(after, x, y, x + 1, y + 1)[0][0]
    - Screenshots.brightness(before, x, y, x + 1, y + 1)[0][0]
}

test "every treatment's mark stands out, dug or not, and the rock past the probe stays hatched" {
  set_time_limit(120s)
  is_dark = each(false, true)
  (plain, treated) = ("untreated-dark-{is_dark}", "treated-dark-{is_dark}")
  round = [Order.read_markers, dig(6, :arches)]
  var tab = open_drive(toward_the_wet_fault() + round, mountain: 3)
  tab.set_dark_mode(is_dark)
  tab.screenshot(plain)
  tab = open_drive(toward_the_wet_fault() + [drain, grout] + round, mountain: 3)
  tab.set_dark_mode(is_dark)
  picture = Picture(tab, treated)
  marks = tab.bounding_boxes(css(".treated .treatment"))
  expect marks.size == 11 and marks.all(box => brightening(plain, treated, box).abs() >= 60)
  expect picture.unhatched_meters(20, 40, on_the_axis) == []
  expect picture.unhatched_meters(20, 40, in_the_floor) == []
}

test "a star stands out on a length and on a class, whether or not they're chosen" {
  set_time_limit(120s)
  (is_dark, is_chosen) = (each(false, true), each(false, true))
  (bare, starred) = ("bare-{is_dark}-{is_chosen}", "starred-{is_dark}-{is_chosen}")
  tab = open_drive([])
  tab.set_dark_mode(is_dark)
  tab.resize(1280, 800)
  if not is_chosen {
    tab.click("6 m")
    tab.click("Class IV, Steel arches")
  }

  tab.screenshot(bare)
  buttons = tab.bounding_boxes(css("[aria-pressed]"))
  tab.press("p")
  tab.screenshot(starred)
  expect tab.bounding_boxes(css("[aria-pressed]")) == buttons
  stars = tab.bounding_boxes(css("[aria-pressed={is_chosen}] .star"))
  expect stars.size == 2 and stars.all(box => box.width >= 12.0 and box.height >= 12.0)
  expect stars.all(box => brightening(bare, starred, box).abs() >= 100)
}
