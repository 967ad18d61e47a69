// Nothing is hidden by what shares its space.
import test_tabs { BrowserTab, css, open_tab }
import ../rules/helpers { say_all }
import ../rules/words { Thing, capitalized }
import ../screens/player { turn_to }
import ../story/peoples { People }
import ./frame { Point }
import ./layout { Piece }
import ./ruler { chin_of, contains }
import ./scene { check_drawing }
import ./stuff { paint }
import ./viewer {
  box_of, close_up_of, drawn, exists, open_on_desktop, open_on_phone, point_on, sheet_at, thing_at,
}

with test_tabs

// Stuff only rises over a face in a squeeze, and then the face has to show through it.
pub fn check_faces(tab: BrowserTab, pieces: [Piece], people: People) {
  var covered = Map<Thing, Int>()
  for stuff in pieces.filter(it => it.thing.kind == :stuff) {
    holder = pieces[stuff.holder else continue]
    chin = chin_of(holder.thing, people) else continue
    is_over_face = stuff.frame.y < holder.frame.y + holder.frame.height * chin / 100.0
    if is_over_face {
      covered[holder.thing] = pieces.count(it => it.thing == holder.thing)
    }
  }

  for thing, copies in covered {
    expect tab.count(css("{drawn(thing)} > .front .through")) == copies
  }
}

test "a face shows through stuff that a crowded room has squeezed over it" {
  check_drawing(:thrum, say_all(["bed inside snow", "snow inside cat"]))
}

// Tries a grid of points over one copy of a thing, which has to show over a fifth of its box and
// over a patch of 30 by 30. That's 10 pixels square on a phone.
fn check_can_be_seen(tab: BrowserTab, holder: Thing, thing: Thing) {
  box = box_of(tab, "{drawn(holder)} > {drawn(thing)}")
  var hits = List<Point>()
  for down in 0..5 {
    for across in 0..5 {
      point = box.point(Point { x: F64(across * 20 + 10), y: F64(down * 20 + 10) })
      if thing_at(tab, point) == thing.name { hits.push(point) }
    }
  }

  expect hits.size >= 5 and F64(hits.size) / 25.0 * box.width * box.height >= 900.0
  expect sheet_at(tab, hits[2]) == capitalized(thing.noun)
}

test "stuff and a solid that share a space can both be seen and clicked" {
  set_time_limit(180s)
  (code, holder, stuff, solid) = each(
    ("varrow.feathers-inside-host", Thing.host, Thing.feathers, Thing.you),
    ("ollo.water-inside-you.cat-inside-you", Thing.you, Thing.water, Thing.cat),
    ("ollo.cat-inside-air.bees-inside-air", Thing.air, Thing.bees, Thing.cat),
  )
  tab = if each(true, false) { open_on_phone(code) } else { open_on_desktop(code) }
  check_can_be_seen(tab, holder, stuff)
  check_can_be_seen(tab, holder, solid)
}

// The point is in percents of the solid's square, and has to be in the close-up too.
fn check_uncovered(tab: BrowserTab, solid: Thing, x: F64, y: F64) {
  point = point_on(tab, solid, x, y)
  expect sheet_at(tab, point) == capitalized(solid.noun) and contains(close_up_of(tab), point)
}

test "the host's face and body show round the water and the cat in it" {
  set_time_limit(120s)
  tab = open_on_desktop("ollo.cat-inside-water.water-inside-host")
  turn_to(tab, "Sunday")

  // These are the outer eyes, the middle eye and the mouth, and two tentacles.
  for x in [31.0, 69.0] { check_uncovered(tab, :host, x, 35.0) }
  for y in [26.0, 49.5] { check_uncovered(tab, :host, 50.0, y) }
  for x in [16.0, 80.0] { check_uncovered(tab, :host, x, 70.0) }
  check_can_be_seen(tab, :host, :water)
  cat = box_of(tab, "{drawn(:host)} > .dashed-window + {drawn(:water)} > {drawn(:cat)}")
  expect sheet_at(tab, cat.middle()) == "The cat"
  expect exists(tab, "[data-cage=host]")
}

test "the cat's face shows over the water that you're in" {
  set_time_limit(120s)
  tab = open_on_desktop("varrow.you-inside-water.water-inside-cat")
  turn_to(tab, "Friday")

  // These are the eyes and the nose.
  for x in [38.0, 62.0] { check_uncovered(tab, :cat, x, 33.0) }
  check_uncovered(tab, :cat, 50.0, 41.0)
}

test "bees show round the air that's in them" {
  set_time_limit(120s)
  tab = open_on_desktop("varrow.bath-inside-air.air-inside-bees")
  (bees, air) = (box_of(tab, drawn(:bees)), box_of(tab, drawn(:air)))
  expect air.x - bees.x > 25.0 and bees.right() - air.right() > 25.0 and air.y - bees.y > 40.0
  expect sheet_at(tab, Point { x: bees.middle_x(), y: bees.y + 20.0 }) == "Bees"
}

test "the bed's soup is a film over you, unless you have contents whose colors it would muddy" {
  tab = open_tab("/?room=ollo")
  expect tab.count(css(".film")) == 1
  expect tab.attribute(css("{drawn(:bed)} > .front .film"), "fill") == paint(:soup).color

  tab.visit("/?room=ollo.water-inside-you")
  expect [Thing.you, :soup].all(it => exists(tab, "{drawn(:bed)} > {drawn(it)}"))
  expect tab.count(css(".film")) == 0
}
