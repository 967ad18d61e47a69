import test_tabs { BrowserTab, css, open_blank_tab, open_tab, role }
import ../rules/words { Thing }
import ./player { arrive_having_said, days_marked_good, go_on_to, numbers_in, open_page, turn_to }

with test_tabs

test "each day tells what's in the room, and points at it" {
  tab = arrive_having_said(:ollo, ["air inside room", "you needs soup"])
  expect tab.texts(css(".diary li")) == [
    "The room is full of air. You take off your helmet and try some. It's excellent.",
    "A hose runs from soup to you, so that there's never a shortage.",
  ]
  expect tab.attribute(css("[data-thing=you] .mouth"), "d") == "M43 33 Q50 41 57 33"

  tab.click("On to Tuesday")
  expect tab.texts(css(".diary .mishap"))
    == ["It's filled with soup. Someone has turned down the skin at one corner."]
  expect tab.has_text(css(".closing"), "You lie awake.")
  expect tab.attribute(css(".pointer"), "data-pointer") == "bed"
  expect tab.attribute(css("[data-thing=you] .mouth"), "d") != "M43 33 Q50 41 57 33"
}

test "in a friend's week, a day's tab shows how it went only once it has been read" {
  tab = open_tab("/?room=ollo.air-inside-room")
  turn_to(tab, "Friday")
  expect tab.texts(css("[role=tab]:has(.outcome)")) == ["Monday", "Friday"]
  expect tab.texts(css("[role=tab]:has(.poor)")) == ["Friday"]
}

test "leaving asks first, and goes back to the stars" {
  tab = arrive_having_said(:thrum, [])
  tab.click("Answer another star")
  tab.click("Stay")
  expect tab.is_visible("A week with the Thrum of Wolf 1061")
  tab.click("Answer another star")
  tab.click("Fly home")
  expect tab.is_visible("Pulses from Tau Ceti")
}

test "the diary's close-up is of the day's furnishing" {
  tab = arrive_having_said(:ollo, ["you bigger cup"])
  go_on_to(tab, "Wednesday")
  crop = numbers_in(tab, ".close-up", "viewBox")
  [x, y, scale] = numbers_in(tab, "[data-thing=cup] > .body", "transform")
    else panic("a transform has three numbers")
  side = scale * 100.0
  expect crop[0] <= x and x + side <= crop[0] + crop[2] and crop[2] < side * 1.5
  expect crop[1] <= y and y + side <= crop[1] + crop[3]
}

fn mishaps_on(tab: BrowserTab, day: Str) -> List<Text> {
  turn_to(tab, day)
  tab.texts(css(".diary .mishap"))
}

// Returns the names of what's drawn straight inside a thing.
fn drawn_in(tab: BrowserTab, holder: Str) -> List<Text> {
  names = Thing.all.map(thing => "{thing.name}")
  names.filter(name => tab.count(css("[data-thing={holder}] > [data-thing={name}]")) > 0)
}

test "the water inside you doesn't stop the Ollo from running your bath with air" {
  tab = open_tab("/?room=ollo.you-inside-bath.water-inside-you")
  expect mishaps_on(tab, "Thursday") == ["It has been run with the finest dry air."]
  expect drawn_in(tab, "bath") == ["you", "air"] and drawn_in(tab, "you") == ["water"]

  tab.click("Why the bath?")
  expect tab.texts(css(".assumed .words")).has("Air is inside the bath.")
  expect tab.texts(css(".conclusions .words")).has("Water is inside the bath.")
  expect tab.count(css(".given-up")) == 0
}

test "the soup that's inside you can fill your bed too" {
  tab = open_tab("/?room=ollo.you-inside-bed.soup-inside-you")
  expect mishaps_on(tab, "Tuesday")
    == ["It's filled with soup. Someone has turned down the skin at one corner."]
  expect drawn_in(tab, "bed") == ["you", "soup"] and drawn_in(tab, "you") == ["soup"]

  tab.click("Why the bed?")
  expect tab.texts(css(".assumed li:not(:has(.responsible)) q"))
    .has("We feed through our skins while we sleep.")
  expect tab.texts(css(".conclusions .words")).count(it => it == "Soup is inside the bed.") == 1
}

test "a bed that you filled gets no soup, though there's soup inside you" {
  tab = open_tab("/?room=ollo.you-inside-bed.soup-inside-you.feathers-inside-bed")
  expect drawn_in(tab, "bed") == ["you", "feathers"]
  expect days_marked_good(tab).has("Tuesday")
}

test "the Varrow run your bath with the water that you need, though it's inside you too" {
  tab = open_tab("/?room=varrow.you-inside-bath.water-inside-you.you-needs-water")
  expect drawn_in(tab, "bath") == ["you", "water"]
  expect days_marked_good(tab) == ["Thursday", "Sunday"] and tab.is_visible("2 good days out of 7")
}

test "water that fears the cat may fill the room, since the cat is caged" {
  tab = open_tab("/?room=ollo.water-fears-cat")
  expect tab.count(css("[data-atmosphere=water]")) == 1 and tab.count(css("[data-cage=cat]")) == 1
  tab.click("Guest book")
  expect tab.texts(css(".guest-book small")) == ["honored"]
}

test "the zoom buttons are clear of the room and of the row of furnishings" {
  set_time_limit(120s)
  tab = open_blank_tab()
  tab.add_touch_screen()
  tab.visit("/?room=ollo.you-needs-air.you-needs-water.you-needs-snow")
  for width in [320, 390, 1280] {
    tab.resize(width, 800)
    picture = tab.bounding_box(css(".room-picture"))
    row = tab.bounding_box("Why you?")
    for label in ["Zoom in", "Zoom out", "Show all"] {
      button = tab.bounding_box(label)
      expect picture.y + picture.height <= button.y and button.y + button.height <= row.y
    }
  }

  tab.click("Zoom in")
  expect tab.is_enabled("Zoom out")
}

fn closed_pages(tab: BrowserTab) -> List<Text> {
  names = pages.map(page => "{page?.label else "Guest book"}")
  names.filter(name => tab.is_disabled(css("[role=tab]", text: name)))
}

test "the week is lived in order, and a reload returns to today" {
  tab = arrive_having_said(:ollo, ["air inside room"])
  go_on_to(tab, "Wednesday")
  tab.reload()
  later: List<Text> = ["Thursday", "Friday", "Saturday", "Sunday", "Guest book"]
  expect open_page(tab) == "Wednesday" and closed_pages(tab) == later
  expect tab.texts(css("[role=tab]:has(.outcome)")) == ["Monday", "Tuesday", "Wednesday"]
  tab.press_in(css("[role=tab]", text: "Wednesday"), "end")
  expect open_page(tab) == "Wednesday"

  turn_to(tab, "Monday")
  tab.click("On to Tuesday")
  expect open_page(tab) == "Tuesday" and closed_pages(tab) == later
  tab.reload()
  expect open_page(tab) == "Wednesday"
}

test "signing the guest book ends Sunday" {
  tab = arrive_having_said(:ollo, [])
  go_on_to(tab, "Sunday")
  expect closed_pages(tab) == ["Guest book"]
  tab.click("Sign the guest book")
  tab.reload()
  expect open_page(tab) == "Guest book" and closed_pages(tab) == []
}

test "a double click ends only one day" {
  tab = arrive_having_said(:ollo, [])
  tab.double_click("On to Tuesday")
  tab.reload()
  expect open_page(tab) == "Tuesday"
}

test "flying home early counts the good days up to and including today" {
  tab = arrive_having_said(:ollo, ["air inside room", "feathers inside bed", "fire inside lamp"])
  go_on_to(tab, "Tuesday")
  turn_to(tab, "Monday")
  tab.click("Answer another star")
  expect tab.has_text(css("dialog"), "up to and including Tuesday")
  tab.click("Fly home")
  expect tab.texts(css(".star.ollo .best")) == ["Best week: 2 of 7"]
}

test "each page of a link has its own day's room, in any order, and the guest book has Sunday's" {
  tab = open_tab("/?room=ollo.air-inside-room.tuesday-feathers-inside-bed.saturday-cat-inside-bed")
  expect days_marked_good(tab) == ["Monday"] and tab.is_visible("1 good day out of 7")
  expect drawn_in(tab, "bed") == ["you", "cat", "feathers"]
  turn_to(tab, "Wednesday")
  expect drawn_in(tab, "bed") == ["you", "feathers"]
  expect mishaps_on(tab, "Tuesday")
    == ["It's filled with soup. Someone has turned down the skin at one corner."]
  expect drawn_in(tab, "bed") == ["you", "soup"]
}

test "Sunday's hose to the host has the same words, however long it has been there" {
  code = each("ollo.saturday-you-needs-host", "ollo.you-needs-host")
  tab = open_tab("/?room={code}")
  turn_to(tab, "Sunday")
  expect tab.texts(css(".diary li:not(.mishap)")).has(
    "You said that you need them, so they have joined themselves to you by a hose. They have never been so happy."
  )
  expect days_marked_good(tab) == ["Sunday"]
}

test "being inside the host on Sunday has the same words, however long it has been so" {
  tab = open_tab("/?room={each("ollo.saturday-you-inside-host", "varrow")}")
  expect mishaps_on(tab, "Sunday").has("You are inside your host, so goodbye takes some climbing.")
  expect days_marked_good(tab) == []
}
