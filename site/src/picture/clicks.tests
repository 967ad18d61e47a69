// A press on a solid's drawing opens its sheet, and so does one on the square of a small one.
import test_tabs { css }
import ./viewer { drawn, open_on_phone, point_on, sheet_at }

with test_tabs

test "on a phone, the cup is a tenth of the picture, and a tap on its handle opens its sheet" {
  set_time_limit(120s)
  tab = open_on_phone("varrow.soup-inside-cup")
  picture = tab.bounding_box(css(".room-picture"))
  cup = tab.bounding_box(css(drawn(:cup)))
  expect cup.width >= picture.width / 10.0 - 0.01

  soup = tab.bounding_box(css("{drawn(:cup)} > {drawn(:soup)}"))
  glass = tab.bounding_box(css("{drawn(:cup)} > .front .glass"))
  expect glass.x < soup.x and soup.x + soup.width < glass.x + glass.width
  expect not tab.overflows_horizontally(css("html"))

  // These are the handle, the hole in it, an empty corner and the soup.
  expect sheet_at(tab, point_on(tab, :cup, 95.0, 50.0), press: :tap) == "The cup"
  expect sheet_at(tab, point_on(tab, :cup, 83.0, 52.0), press: :tap) == "The cup"
  expect sheet_at(tab, point_on(tab, :cup, 5.0, 5.0), press: :tap) == "The cup"
  expect sheet_at(tab, point_on(tab, :cup, 43.0, 60.0), press: :tap) == "Soup"
}

test "a large lamp's base opens its sheet, and the wall beside it opens the room's" {
  set_time_limit(120s)
  tab = open_on_phone("varrow.host-inside-lamp")
  expect sheet_at(tab, point_on(tab, :lamp, 50.0, 93.0), press: :tap) == "The lamp"
  expect sheet_at(tab, point_on(tab, :lamp, 8.0, 8.0), press: :tap) == "The room"
}
