// How large the solids are drawn: a third larger if they're bigger, and a tenth of the picture if
// they're on the floor. layout.tests tries many more rooms, without drawing them.
import test_tabs { css, open_tab }
import ../rules/helpers { say_all }
import ../rules/words { Fact }
import ../screens/player { days_marked_good, turn_to }
import ../story/week { Day }
import ./ruler { contains, share_under, surrounds }
import ./scene { check_drawing }
import ./viewer { DrawnSolid, cage_at, ends_of, exists, frame_of, thermometer_of }

with test_tabs

// Every copy of a bigger solid is a third larger than every copy of the smaller.
pub fn check_sizes(solids: [DrawnSolid], believed: [Fact]) {
  for big in solids {
    for small in solids.filter(it => it.thing != big.thing) {
      if believed.has(Fact { subject: big.thing, relation: :bigger, object: small.thing }) {
        expect big.frame.width > small.frame.width * 4.0 / 3.0
      }
    }
  }
}

test "the Thrum's bath and lamp are a tenth of the picture, and keep their fillings" {
  tab = open_tab("/?room=thrum")
  turn_to(tab, each("Monday", "Guest book"))
  expect frame_of(tab, :bath).width >= 100.0 and frame_of(tab, :lamp).width >= 100.0
  expect exists(tab, "[data-thing=bath] > [data-thing=feathers]")
  expect exists(tab, "[data-thing=lamp] > [data-thing=snow]")
  expect exists(tab, "[data-thing=bed] > [data-thing=host]") and frame_of(tab, :host).width < 100.0
}

test "a lamp that's refilled overnight is large enough on every page" {
  tab = open_tab("/?room=thrum.monday-fire-inside-lamp")
  for page in Day.all.map(day => day.label) + ["Guest book"] {
    turn_to(tab, page)
    filling = if page == "Monday" { "snow" } else { "fire" }
    expect frame_of(tab, :lamp).width >= 100.0
    expect tab.attribute(css("[data-thing=lamp] > [data-thing]"), "data-thing") == filling
  }

  expect days_marked_good(tab) == ["Saturday"]
}

test "a larger lamp has its cage, hose and thermometer" {
  said = ["lamp needs fire", "lamp warmer cat", "cat fears lamp"]
  check_drawing(:thrum, say_all(said))

  tab = open_tab("/?room=thrum.lamp-needs-fire.lamp-warmer-cat.cat-fears-lamp")
  lamp = frame_of(tab, :lamp)
  expect lamp.width >= 100.0 and surrounds(cage_at(tab, "[data-cage=lamp]"), lamp)
  expect contains(lamp, ends_of(tab, "[data-hose='fire to lamp']").1)
  expect share_under(thermometer_of(tab, :lamp), lamp) > 0.0
}
