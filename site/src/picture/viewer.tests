// Reads the finished picture back and clicks on it, for the page tests to share. Points and frames
// are in the picture's own units.
import test_tabs { BrowserTab, css, open_blank_tab, wait }
import ../rules/words { Thing }
import ../screens/player { numbers_in }
import ./frame { Frame, Point, standing, whole }

pub fn open_on_phone(code: Str) -> BrowserTab {
  tab = open_blank_tab()
  tab.add_touch_screen()
  open_at_size(tab, code, 390, 800)
}

pub fn open_on_desktop(code: Str) -> BrowserTab { open_at_size(open_blank_tab(), code, 1280, 900) }

fn open_at_size(tab: BrowserTab, code: Str, width: Int, height: Int) -> BrowserTab {
  tab.set_reduced_motion(true)
  tab.resize(width, height)
  tab.visit("/?room={code}")
  tab
}

// Returns the selector for every copy of a thing.
pub fn drawn(thing: Thing) -> Text { "[data-thing={thing.name}]" }

pub fn exists(tab: BrowserTab, selector: Str) -> Bool { tab.count(css(selector)) > 0 }

// One copy of a solid. `place` is its selector, which begins with those of its holders.
pub data DrawnSolid { thing: Thing, frame: Frame, place: Text }

// Returns the square of one copy of a solid.
pub fn frame_at(tab: BrowserTab, selector: Str) -> Frame {
  placing = numbers_in(tab, "{selector} > .body", "transform")
  Frame { x: placing[0], y: placing[1], width: placing[2] * 100.0, height: placing[2] * 100.0 }
}

pub fn frame_of(tab: BrowserTab, solid: Thing) -> Frame {
  frame_at(tab, "{drawn(solid)}:not(.spare)")
}

// Returns a point of a solid's square, which is given in percents.
pub fn point_on(tab: BrowserTab, solid: Thing, x: F64, y: F64) -> Point {
  frame_of(tab, solid).point(Point { x, y })
}

// Returns where the browser really draws an element.
pub fn box_of(tab: BrowserTab, selector: Str) -> Frame {
  (picture, box) = (tab.bounding_box(css(".room-picture")), tab.bounding_box(css(selector)))
  zoom = picture.width / whole.width
  (x, y) = ((box.x - picture.x) / zoom, (box.y - picture.y) / zoom)
  Frame { x, y, width: box.width / zoom, height: box.height / zoom }
}

// Returns the name and the selector of each fitting that has an attribute such as "data-hose".
pub fn fittings_with(tab: BrowserTab, attribute: Str) -> List<(Text, Text)> {
  var found = List<(Text, Text)>()
  for nth in 1..=tab.count(css(".fittings > *")) {
    fitting = ".fittings > :nth-child({nth})"
    if tab.attribute(css(fitting), attribute) is some(name) { found.push((name, fitting)) }
  }

  found
}

// Returns the middles of a hose's two nozzles, with the supplier's first.
pub fn ends_of(tab: BrowserTab, hose: Str) -> (Point, Point) {
  (middle_of(tab, "{hose} > circle:first-of-type"), middle_of(tab, "{hose} > circle:last-of-type"))
}

fn middle_of(tab: BrowserTab, circle: Str) -> Point {
  Point { x: numbers_in(tab, circle, "cx")[0], y: numbers_in(tab, circle, "cy")[0] }
}

fn rectangle_at(tab: BrowserTab, selector: Str) -> Frame {
  [x, y, width, height] = ["x", "y", "width", "height"].map(
    name => numbers_in(tab, selector, name)[0]
  ) else panic("there are four numbers")
  Frame { x, y, width, height }
}

// A cage reaches from its lid to its base.
pub fn cage_at(tab: BrowserTab, cage: Str) -> Frame {
  lid = rectangle_at(tab, "{cage} > rect:first-of-type")
  Frame { ..lid, height: numbers_in(tab, "{cage} > rect:last-of-type", "y")[0] + 7.0 - lid.y }
}

pub fn thermometer_of(tab: BrowserTab, thing: Thing) -> Frame {
  thermometer = ".thermometer:has([data-thermometer={thing.name}])"
  middle = numbers_in(tab, thermometer, "transform")
  case = rectangle_at(tab, "{thermometer} > rect")
  Frame { ..case, x: middle[0] + case.x, y: middle[1] + case.y }
}

// Returns the part of the picture that the diary's close-up shows.
pub fn close_up_of(tab: BrowserTab) -> Frame {
  [x, y, width, height] = numbers_in(tab, ".close-up", "viewBox") else panic("not a rectangle")
  Frame { x, y, width, height }
}

// `target` is just beyond the gap at its tip, and `sweep` is all that it passes over as it bobs.
pub data DrawnArrow { tip: Point, target: Point, sweep: Frame }

// An arrow is 28 long and 26 wide, bobs back by 7, and has an outline of 1.
pub fn arrow_at(tab: BrowserTab, selector: Str) -> DrawnArrow {
  [x, y, degrees] =
    numbers_in(tab, selector, "transform") else panic("an arrow is moved and turned")
  angle = degrees * 3.141592653589793 / 180.0
  (across, down) = (-angle.sin(), angle.cos())
  (width, height) = if down.abs() > 0.5 { (28.0, 37.0) } else { (37.0, 28.0) }
  DrawnArrow {
    tip: Point { x, y },
    target: Point { x: x + across * 8.01, y: y + down * 8.01 },
    sweep: standing(x - across * 17.5, y - down * 17.5 + height / 2.0, width, height),
  }
}

// Returns the name of the thing that a click at a point would go to.
pub fn thing_at(tab: BrowserTab, point: Point) -> Text {
  tab.point_at(css(".room-picture"), point.x, point.y)
  tab.attribute(css("[data-thing]:hover:not(:has([data-thing]:hover))"), "data-thing") else ""
}

pub type Press = click | tap

// Presses a point, and returns the title of the sheet that opens.
pub fn sheet_at(tab: BrowserTab, point: Point, press: Press = :click) -> Text {
  match press {
    :click => {
      tab.point_at(css(".room-picture"), point.x, point.y)
      tab.pointer_down()
      tab.pointer_up()
    }
    :tap => {
      tab.finger_down(css(".room-picture"), point.x, point.y)
      tab.finger_up()
    }
  }

  title = tab.texts(css(".inspector h2")).first() else return "nothing"
  tab.click("Close")
  wait(1s)
  title
}
