// What's inside a solid is drawn within it, and between a vessel's walls.
import test_tabs { css, open_tab }
import ../rules/words { Thing }
import ./frame { Frame, whole }
import ./ruler { surrounds, walls_of }
import ./viewer { DrawnSolid, drawn, exists, frame_of }

with test_tabs

// Each solid is within the solids that hold it, and between the walls of those that are vessels.
pub fn check_nesting(solids: [DrawnSolid]) {
  for outer in solids {
    for inner in solids.filter(
      it => it.thing != outer.thing and it.place.starts_with(outer.place)
    ) {
      expect surrounds(outer.frame, inner.frame)
      if walls_of(outer.thing) is some(walls) { expect walls.enclose(outer.frame, inner.frame) }
    }
  }
}

test "the walls that contents are measured against are where the browser draws the glass" {
  set_time_limit(120s)
  tab = open_tab("/?room=ollo")
  picture = tab.bounding_box(css(".room-picture"))
  zoom = picture.width / whole.width
  for vessel in [Thing.bed, :bath, :cup, :lamp] {
    walls = walls_of(vessel) else panic("a vessel has walls")
    frame = frame_of(tab, vessel)
    glass = tab.bounding_box(css("{drawn(vessel)} > .front .glass"))
    unit = frame.width * zoom / 100.0
    left = (glass.x - picture.x - frame.x * zoom) / unit
    top = (glass.y - picture.y - frame.y * zoom) / unit
    expect (left - walls.left).abs() < 0.1
    expect (left + glass.width / unit - walls.right).abs() < 0.1
    expect (top + glass.height / unit - walls.floor).abs() < 0.1
  }
}

fn stand_side_by_side(one: Frame, other: Frame, left: F64, right: F64) -> Bool {
  [one, other].all(it => left <= it.x and it.right() <= right)
    and (one.right() <= other.x or other.right() <= one.x)
}

test "you and the cat stand side by side in the snow, within the cup's bowl" {
  tab = open_tab("/?room=thrum.cat-inside-cup")
  (cup, you, cat) = (frame_of(tab, :cup), frame_of(tab, :you), frame_of(tab, :cat))
  expect tab.count(css("[data-thing=cup] > [data-thing]")) == 3
  expect exists(tab, "[data-thing=cup] > [data-thing=snow]")
  expect stand_side_by_side(you, cat, cup.x + cup.width * 0.09, cup.x + cup.width * 0.77)
  expect cup.width >= you.width * 4.0 / 3.0 and you.width >= cat.width * 4.0 / 3.0
}

test "the host, with you inside, and the cat stand side by side within the lamp's glass" {
  tab = open_tab("/?room=varrow.host-inside-lamp")
  (lamp, host, cat) = (frame_of(tab, :lamp), frame_of(tab, :host), frame_of(tab, :cat))
  expect stand_side_by_side(host, cat, lamp.x + lamp.width * 0.24, lamp.x + lamp.width * 0.76)
  expect surrounds(host, frame_of(tab, :you))
  expect exists(tab, "[data-thing=host] > .dashed-window + [data-thing=you]")
}
