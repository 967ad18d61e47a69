// These read the finished drawing back, to check that it shows what was said.
import test_tabs { BrowserTab, css, open_blank_tab, open_tab, wait }
import ../rules/helpers { Length, conversation, say, say_all, without_repeats }
import ../rules/words { Fact, Statement, capitalized }
import ../screens/player { arrive, arrive_having_said, days_marked_good, numbers_in, turn_to }
import ../story/week { Day }
import ./ruler { chin_of, share_under, surrounds, walls_of }

with test_tabs

fn drawn(thing: Thing) -> Text { "[data-thing={thing.name}]" }

fn exists(tab: BrowserTab, selector: Str) -> Bool { tab.count(css(selector)) > 0 }

fn frame_at(tab: BrowserTab, selector: Str) -> Frame {
  placing = numbers_in(tab, "{selector} > .body", "transform")
  Frame { x: placing[0], y: placing[1], width: placing[2] * 100.0, height: placing[2] * 100.0 }
}

fn frame_of(tab: BrowserTab, thing: Thing) -> Frame { frame_at(tab, "{drawn(thing)}:not(.spare)") }

fn reading_of(tab: BrowserTab, thing: Thing) -> Int {
  tab.texts(css("[data-thermometer={thing.name}]"))[0].replace("−", "-").to_int()
    else panic("not a number")
}

// Returns a selector for each place where a thing should be drawn: once in each of its holders'
// places, and once by itself if it has no holder or fills the room.
fn places_of(thing: Thing, premises: [Fact]) -> List<Text> {
  holders =
    premises.filter(it => it.relation == :inside and it.subject == thing).map(it => it.object)
  var outer = holders.filter(it => it != :room).flat_map(holder => places_of(holder, premises))
  if holders.is_empty() or holders.has(:room) { outer.push("#scene") }
  outer.map(place => "{place} > {drawn(thing)}")
}

// Every container, hose and cage has to be there for every copy, with none left over.
fn check_fittings(tab: BrowserTab, premises: [Fact]) {
  things = Set.of(premises.flat_map(it => [it.subject, it.object]) + [Thing.room]).keys()
  places = things.flat_map(thing => places_of(thing, premises))
  for place in places { expect tab.count(css(place)) == 1 }
  expect tab.count(css("[data-thing]")) == places.size

  var hoses = 0, cages = Map<Thing, Int>(), atmospheres = 0
  for fact in premises {
    (subject, object) = (fact.subject, fact.object)
    match fact.relation {
      :inside if object == :room => {
        expect tab.count(css("[data-atmosphere={subject.name}]")) == 1
        atmospheres += 1
      }
      :inside => {
        holders = tab.count(css(drawn(object)))
        expect holders > 0 and tab.count(css("{drawn(object)} > {drawn(subject)}")) == holders
      }
      :needs => {
        copies = places_of(subject, premises).size
        expect tab.count(css("[data-hose='{object.name} to {subject.name}']")) == copies
        hoses += copies
      }
      :fears => {
        cages[object] = places_of(object, premises).size
        expect tab.count(css("[data-cage={object.name}]")) == cages[object]
      }
      :bigger | :warmer => {}
    }
  }

  expect tab.count(css(".hose")) == hoses and tab.count(css(".cage")) == cages.values().sum()
  expect tab.count(css(".atmosphere")) == atmospheres
}

// Every copy of a solid is measured. Each has to be within the solids that hold it, and between the
// walls of those that are vessels.
fn check_sizes(tab: BrowserTab, premises: [Fact], believed: [Fact]) {
  var copies: List<(Thing, Text, Frame)> = []
  for thing in Thing.all.filter(it => it.kind == :solid) {
    for place in places_of(thing, premises) { copies.push((thing, place, frame_at(tab, place))) }
  }

  for (subject, outer_place, outer) in copies {
    for (object, inner_place, inner) in copies.filter(it => it.0 != subject) {
      if believed.has(Fact { subject, relation: :bigger, object }) {
        expect outer.width > inner.width * 4.0 / 3.0
      }

      if not inner_place.starts_with(outer_place) { continue }
      expect surrounds(outer, inner)
      if walls_of(subject) is some(walls) { expect walls.enclose(outer, inner) }
    }
  }
}

fn nozzle(tab: BrowserTab, hose: Str, end: Str) -> Frame {
  circle = "{hose} > circle:{end}-of-type"
  Frame {
    x: numbers_in(tab, circle, "cx")[0],
    y: numbers_in(tab, circle, "cy")[0],
    width: 0.0,
    height: 0.0,
  }
}

fn cage_at(tab: BrowserTab, cage: Str) -> Frame {
  [x, y, width] = ["x", "y", "width"].map(
    name => numbers_in(tab, "{cage} > rect:first-of-type", name)[0]
  ) else panic("there are three numbers")
  Frame { x, y, width, height: numbers_in(tab, "{cage} > rect:last-of-type", "y")[0] + 7.0 - y }
}

// Returns the last piece to be drawn whose frame has a point in it.
fn top_piece_at(pieces: [Piece], point: Frame) -> Piece? {
  pieces.last_where(it => surrounds(it.frame, point))
}

// It isn't enough to count hoses and cages, since they might all be on one copy.
fn check_attachments(tab: BrowserTab, premises: [Fact], pieces: [Piece]) {
  var hoses: List<(Text, Frame, Frame)> = [], cages: List<(Text, Frame)> = []
  for nth in 1..=tab.count(css(".fittings > *")) {
    fitting = ".fittings > :nth-child({nth})"
    if tab.attribute(css(fitting), "data-hose") is some(name) {
      hoses.push((name, nozzle(tab, fitting, "first"), nozzle(tab, fitting, "last")))
    } else if tab.attribute(css(fitting), "data-cage") is some(name) {
      cages.push((name, cage_at(tab, fitting)))
    }
  }

  tags = Thing.all
    .filter(it => exists(tab, "[data-thermometer={it.name}]"))
    .map(it => thermometer_of(tab, it))
  for (_, start, end) in hoses {
    expect not tags.any(tag => surrounds(tag, start) or surrounds(tag, end))
  }

  for fact in premises {
    objects = pieces.filter(it => it.thing == fact.object).map(it => it.frame)
    if fact.relation == :fears {
      for frame in objects {
        expect cages.any(
          ((name, cage)) => name == fact.object.name
            and surrounds(cage, frame)
            and cage.width < frame.width + 20.0
        )
      }
    } else if fact.relation == :needs {
      for needy in pieces.filter(it => it.thing == fact.subject) {
        expect hoses.any(((name, start, end)) => {
          name == "{fact.object.name} to {fact.subject.name}"
            and top_piece_at(pieces, start)?.thing == fact.object
            and top_piece_at(pieces, end) == needy
        })
      }
    }
  }
}

fn thermometer_of(tab: BrowserTab, thing: Thing) -> Frame {
  tag = ".thermometer:has([data-thermometer={thing.name}])"
  middle = numbers_in(tab, tag, "transform")
  [x, y, width, height] = ["x", "y", "width", "height"].map(
    name => numbers_in(tab, "{tag} > rect", name)[0]
  ) else panic("there are four numbers")
  Frame { x: middle[0] + x, y: middle[1] + y, width, height }
}

fn check_warmth(tab: BrowserTab, believed: [Fact]) {
  compared = believed.filter(it => it.relation == :warmer)
  things = Set.of(compared.flat_map(it => [it.subject, it.object])).keys()
  readings = Map.of(things, thing => (thing, reading_of(tab, thing)))
  for fact in compared { expect readings[fact.subject] > readings[fact.object] }
  expect tab.count(css(".thermometer")) == things.size

  // Every reading is in the picture, and clear of the others.
  tags = things.map(thing => thermometer_of(tab, thing))
  for index, tag in tags {
    expect surrounds(whole, tag)
    for earlier in tags[..index] { expect share_under(earlier, tag) == 0.0 }
  }
}

// Stuff only rises over a face in a squeeze, and then the face has to show through it.
fn check_faces(tab: BrowserTab, pieces: [Piece], people: People) {
  var covered = Map<Thing, Int>()
  for stuff in pieces.filter(it => it.thing.kind == :stuff) {
    holder = pieces[stuff.holder else continue]
    chin = chin_of(holder.thing, people) else continue
    is_over_face = stuff.frame.y < holder.frame.y + holder.frame.height * chin / 100.0
    if is_over_face {
      covered[holder.thing] = pieces.count(it => it.thing == holder.thing)
    }
  }

  for thing, copies in covered {
    expect tab.count(css("{drawn(thing)} > .front .through")) == copies
  }
}

fn check_drawing(people: People, statements: [Statement]) {
  tab = arrive(people, statements)
  home = people.build_home(statements)
  steps = home.beliefs.steps
  premises = steps.filter(step => step.is_premise()).map(step => step.fact)
  check_fittings(tab, premises)
  check_attachments(tab, premises, lay_out(home.room))
  check_faces(tab, lay_out(home.room), people)
  check_sizes(tab, premises, steps.map(step => step.fact))
  check_warmth(tab, steps.map(step => step.fact))
}

test "the drawing shows all that was said or assumed, on every copy, and nothing else" (
  people: People,
  seed: u32,
  length: Length,
) {
  set_time_limit(180s)
  check_drawing(people, without_repeats(conversation(seed)[..length]))
}

test "a silent guest's room is drawn as it was assumed" { check_drawing(each(People.all), []) }

test "a face shows through stuff that a crowded room has squeezed over it" {
  check_drawing(:thrum, say_all(["bed inside snow", "snow inside cat"]))
}

test "a spare has its own contents, hose and cage" {
  said = [
    "cup inside bed", "cup inside bath", "cat inside cup", "soup inside cat", "cat needs fire",
    "lamp fears cat",
  ]
  tab = arrive_having_said(:ollo, said)
  expect tab.count(css("[data-thing=cup] > [data-thing=cat] > [data-thing=soup]")) == 2
  expect tab.count(css("[data-hose='fire to cat']")) == 2 and tab.count(css("[data-cage=cat]")) == 2
}

test "the drawing has no hose, cage or filling that nobody thought of" {
  tab = arrive_having_said(:ollo, ["you needs host", "feathers inside bed", "room warmer water"])
  expect tab.count(css(".hose")) == 1 and tab.count(css(".cage")) == 0
  expect tab.count(css("[data-thing=bed] > [data-thing]")) == 2 and not exists(tab, drawn(:soup))
  expect tab.texts(css("[data-thermometer]")) == ["−2", "+2", "0"]
}

test "a hose ends on the two things that it joins, and a cage stands round what's feared" {
  tab = arrive_having_said(:ollo, ["lamp needs cat", "you needs host", "cup fears bath"])
  for (end, thing) in [("first", Thing.cat), ("last", Thing.lamp)] {
    nozzle = "[data-hose='cat to lamp'] circle:{end}-of-type"
    frame = frame_of(tab, thing)
    expect frame.x < numbers_in(tab, nozzle, "cx")[0] < frame.right()
    expect frame.y < numbers_in(tab, nozzle, "cy")[0] < frame.bottom()
  }

  bath = frame_of(tab, :bath)
  lid = ["x", "y", "width"].map(
    name => numbers_in(tab, "[data-cage=bath] > rect:first-of-type", name)[0]
  )
  expect bath.x - 10.0 < lid[0] < bath.x and bath.y - 10.0 < lid[1] < bath.y
  expect bath.width < lid[2] < bath.width + 20.0
}

test "two fillings of one small cup both have thermometers that can be read" {
  said = [
    "air inside room", "you bigger cup", "cup inside bed", "soup inside cup", "water inside cup",
    "soup warmer water", "feathers inside bed",
  ]
  tab = arrive_having_said(:ollo, said)
  expect share_under(thermometer_of(tab, :water), thermometer_of(tab, :soup)) == 0.0

  // Both have moved aside, since either would have hidden the cup.
  expect tab.count(css(".string")) == 2
}

test "a whole nest of stuff can have thermometers" {
  nest = ["cat", "air", "water", "soup", "fire", "snow"]
  said = List.filled_by(5, i => [
    say("{nest[i]} inside {nest[i + 1]}"),
    say("{nest[i]} warmer {nest[i + 1]}"),
  ])
  check_drawing(each(People.all), said.flat_map(pair => pair))
}

test "a generated room whose thermometers would collide can be read" {
  check_drawing(:thrum, without_repeats(conversation(256)[..4]))
}

test "the walls that contents are measured against are where the browser draws the glass" {
  set_time_limit(120s)
  tab = open_tab("/?room=ollo")
  picture = tab.bounding_box(css(".room-picture"))
  zoom = picture.width / whole.width
  for vessel in [Thing.bed, :bath, :cup, :lamp] {
    walls = walls_of(vessel) else panic("a vessel has walls")
    frame = frame_of(tab, vessel)
    glass = tab.bounding_box(css("{drawn(vessel)} > .front .glass"))
    unit = frame.width * zoom / 100.0
    left = (glass.x - picture.x - frame.x * zoom) / unit
    top = (glass.y - picture.y - frame.y * zoom) / unit
    expect (left - walls.left).abs() < 0.1
    expect (left + glass.width / unit - walls.right).abs() < 0.1
    expect (top + glass.height / unit - walls.floor).abs() < 0.1
  }
}

fn stand_side_by_side(one: Frame, other: Frame, left: F64, right: F64) -> Bool {
  [one, other].all(it => left <= it.x and it.right() <= right)
    and (one.right() <= other.x or other.right() <= one.x)
}

test "you and the cat stand side by side in the snow, within the cup's bowl" {
  tab = open_tab("/?room=thrum.cat-inside-cup")
  (cup, you, cat) = (frame_of(tab, :cup), frame_of(tab, :you), frame_of(tab, :cat))
  expect tab.count(css("[data-thing=cup] > [data-thing]")) == 3
  expect exists(tab, "[data-thing=cup] > [data-thing=snow]")
  expect stand_side_by_side(you, cat, cup.x + cup.width * 0.09, cup.x + cup.width * 0.77)
  expect cup.width >= you.width * 4.0 / 3.0 and you.width >= cat.width * 4.0 / 3.0
}

test "the host, with you inside, and the cat stand side by side within the lamp's glass" {
  tab = open_tab("/?room=varrow.host-inside-lamp")
  (lamp, host, cat) = (frame_of(tab, :lamp), frame_of(tab, :host), frame_of(tab, :cat))
  expect stand_side_by_side(host, cat, lamp.x + lamp.width * 0.24, lamp.x + lamp.width * 0.76)
  expect surrounds(host, frame_of(tab, :you))
  expect exists(tab, "[data-thing=host] > .dashed-window + [data-thing=you]")
}

test "the Thrum's bath and lamp are a tenth of the picture, and keep their fillings" {
  tab = open_tab("/?room=thrum")
  turn_to(tab, each("Monday", "Guest book"))
  expect frame_of(tab, :bath).width >= 100.0 and frame_of(tab, :lamp).width >= 100.0
  expect exists(tab, "[data-thing=bath] > [data-thing=feathers]")
  expect exists(tab, "[data-thing=lamp] > [data-thing=snow]")
  expect exists(tab, "[data-thing=bed] > [data-thing=host]") and frame_of(tab, :host).width < 100.0
}

// The day's close-up has to show all of its furnishing, and the arrow has to be just over it.
fn check_spotlight(tab: BrowserTab, day: Day) {
  turn_to(tab, day.label)
  frame = frame_of(tab, day.thing)
  [x, y, width, height] = numbers_in(tab, ".close-up", "viewBox") else panic("not a rectangle")
  crop = Frame { x, y, width, height }
  expect surrounds(crop, frame) and surrounds(whole, crop) and width < frame.width * 1.5

  // The arrow is 28 tall, and bobs up by 7.
  tip = numbers_in(tab, "[data-pointer={day.thing.name}]", "transform")
  expect (tip[0] - frame.middle_x()).abs() < 0.01 and frame.y - 10.0 < tip[1] < frame.y
  expect tip[1] >= 35.0
}

test "the close-up and the arrow find the Varrow's larger bed, and the week is no better" {
  tab = open_tab("/?room=varrow")
  expect frame_of(tab, :bed).width >= 100.0 and frame_of(tab, :cup).width >= 100.0
  check_spotlight(tab, :tuesday)
  turn_to(tab, "Guest book")
  expect tab.is_visible("0 good days out of 7")
}

test "a larger lamp has its cage, hose and thermometer" {
  said = ["lamp needs fire", "lamp warmer cat", "cat fears lamp"]
  check_drawing(:thrum, say_all(said))

  tab = open_tab("/?room=thrum.lamp-needs-fire.lamp-warmer-cat.cat-fears-lamp")
  lamp = frame_of(tab, :lamp)
  expect lamp.width >= 100.0 and surrounds(cage_at(tab, "[data-cage=lamp]"), lamp)
  expect surrounds(lamp, nozzle(tab, "[data-hose='fire to lamp']", "last"))
  expect share_under(thermometer_of(tab, :lamp), lamp) > 0.0
}

test "a lamp that's refilled overnight is large enough on every page" {
  tab = open_tab("/?room=thrum.monday-fire-inside-lamp")
  for page in Day.all.map(day => day.label) + ["Guest book"] {
    turn_to(tab, page)
    filling = if page == "Monday" { "snow" } else { "fire" }
    expect frame_of(tab, :lamp).width >= 100.0
    expect tab.attribute(css("[data-thing=lamp] > [data-thing]"), "data-thing") == filling
  }

  expect days_marked_good(tab) == ["Saturday"]
}

test "the close-up and the arrow find a lamp that's nearly as tall as the room" {
  tab = open_tab("/?room=thrum.cup-inside-lamp")
  expect frame_of(tab, :lamp).width > 500.0
  for day in Day.all.filter(it => it.thing != :room) { check_spotlight(tab, day) }
}

// Touches a point of a solid's square, in percents, and returns the title of the sheet that opens.
fn sheet_at(tab: BrowserTab, thing: Thing, across: F64, down: F64) -> Text {
  point = frame_of(tab, thing).part(Frame { x: across, y: down, width: 0.0, height: 0.0 })
  tab.finger_down(css(".room-picture"), point.x, point.y)
  tab.finger_up()
  title = tab.texts(css(".inspector h2")).first() else return "nothing"
  tab.click("Close")
  wait(1s)
  title
}

fn open_on_phone(code: Str) -> BrowserTab {
  tab = open_blank_tab()
  tab.add_touch_screen()
  tab.set_reduced_motion(true)
  tab.resize(390, 800)
  tab.visit("/?room={code}")
  tab
}

test "on a phone, the cup is a tenth of the picture, and a tap on its handle opens its sheet" {
  set_time_limit(120s)
  tab = open_on_phone("varrow.soup-inside-cup")
  picture = tab.bounding_box(css(".room-picture"))
  cup = tab.bounding_box(css(drawn(:cup)))
  expect cup.width >= picture.width / 10.0 - 0.01

  soup = tab.bounding_box(css("{drawn(:cup)} > {drawn(:soup)}"))
  glass = tab.bounding_box(css("{drawn(:cup)} > .front .glass"))
  expect glass.x < soup.x and soup.x + soup.width < glass.x + glass.width
  expect not tab.overflows_horizontally(css("html"))

  // These are the handle, the hole in it, an empty corner and the soup.
  expect sheet_at(tab, :cup, 95.0, 50.0) == "The cup"
  expect sheet_at(tab, :cup, 83.0, 52.0) == "The cup"
  expect sheet_at(tab, :cup, 5.0, 5.0) == "The cup"
  expect sheet_at(tab, :cup, 43.0, 60.0) == "Soup"
}

test "a large lamp's base opens its sheet, and the wall beside it opens the room's" {
  set_time_limit(120s)
  tab = open_on_phone("varrow.host-inside-lamp")
  expect sheet_at(tab, :lamp, 50.0, 93.0) == "The lamp"
  expect sheet_at(tab, :lamp, 8.0, 8.0) == "The room"
}

fn open_on_desktop(code: Str) -> BrowserTab {
  tab = open_blank_tab()
  tab.set_reduced_motion(true)
  tab.resize(1280, 900)
  tab.visit("/?room={code}")
  tab
}

// Returns the name of the thing that a click at a point of the picture would go to.
fn thing_at(tab: BrowserTab, x: F64, y: F64) -> Text {
  tab.point_at(css(".room-picture"), x, y)
  tab.attribute(css("[data-thing]:hover:not(:has([data-thing]:hover))"), "data-thing") else ""
}

// Clicks a point of the picture, and returns the title of the sheet that opens.
fn sheet_at_point(tab: BrowserTab, x: F64, y: F64) -> Text {
  tab.point_at(css(".room-picture"), x, y)
  tab.pointer_down()
  tab.pointer_up()
  title = tab.texts(css(".inspector h2")).first() else return "nothing"
  tab.click("Close")
  wait(1s)
  title
}

// Returns where the browser draws an element, in the picture's own units.
fn box_of(tab: BrowserTab, selector: Str) -> Frame {
  (picture, box) = (tab.bounding_box(css(".room-picture")), tab.bounding_box(css(selector)))
  zoom = picture.width / whole.width
  (x, y) = ((box.x - picture.x) / zoom, (box.y - picture.y) / zoom)
  Frame { x, y, width: box.width / zoom, height: box.height / zoom }
}

// Tries a grid of points over one copy of a thing, which has to show over a fifth of its box and
// over a patch of 30 by 30. That's 10 pixels square on a phone.
fn check_can_be_seen(tab: BrowserTab, holder: Thing, thing: Thing) {
  box = box_of(tab, "{drawn(holder)} > {drawn(thing)}")
  var hits = List<Frame>()
  for down in 0..5 {
    for across in 0..5 {
      point = box.part(Frame {
        x: F64(across * 20 + 10),
        y: F64(down * 20 + 10),
        width: 0.0,
        height: 0.0,
      })

      if thing_at(tab, point.x, point.y) == thing.name { hits.push(point) }
    }
  }

  expect hits.size >= 5 and F64(hits.size) / 25.0 * box.width * box.height >= 900.0
  expect sheet_at_point(tab, hits[2].x, hits[2].y) == capitalized(thing.noun)
}

test "stuff and a solid that share a space can both be seen and clicked" {
  set_time_limit(180s)
  (code, holder, stuff, solid) = each(
    ("varrow.feathers-inside-host", Thing.host, Thing.feathers, Thing.you),
    ("ollo.water-inside-you.cat-inside-you", Thing.you, Thing.water, Thing.cat),
    ("ollo.cat-inside-air.bees-inside-air", Thing.air, Thing.bees, Thing.cat),
  )
  tab = if each(true, false) { open_on_phone(code) } else { open_on_desktop(code) }
  check_can_be_seen(tab, holder, stuff)
  check_can_be_seen(tab, holder, solid)
}

// The points are in percents of the thing's square, and have to be in the close-up too.
fn check_uncovered(tab: BrowserTab, thing: Thing, points: [(F64, F64)]) {
  [left, top, width, height] = numbers_in(tab, ".close-up", "viewBox") else panic("not a rectangle")
  for (x, y) in points {
    point = frame_of(tab, thing).part(Frame { x, y, width: 0.0, height: 0.0 })
    expect sheet_at_point(tab, point.x, point.y) == capitalized(thing.noun)
    expect surrounds(Frame { x: left, y: top, width, height }, point)
  }
}

test "the host's face and body show round the water and the cat in it" {
  set_time_limit(120s)
  tab = open_on_desktop("ollo.cat-inside-water.water-inside-host")
  turn_to(tab, "Sunday")

  // These are the three eyes, the mouth and two tentacles.
  check_uncovered(tab, :host, [
    (31.0, 35.0), (50.0, 26.0), (69.0, 35.0), (50.0, 49.5), (16.0, 70.0), (80.0, 70.0),
  ])
  check_can_be_seen(tab, :host, :water)
  cat = box_of(tab, "{drawn(:host)} > .dashed-window + {drawn(:water)} > {drawn(:cat)}")
  expect sheet_at_point(tab, cat.middle_x(), cat.middle_y()) == "The cat"
  expect exists(tab, "[data-cage=host]")
}

test "the cat's face shows over the water that you're in" {
  set_time_limit(120s)
  tab = open_on_desktop("varrow.you-inside-water.water-inside-cat")
  turn_to(tab, "Friday")
  check_uncovered(tab, :cat, [(38.0, 33.0), (62.0, 33.0), (50.0, 41.0)])
}

test "bees show round the air that's in them" {
  set_time_limit(120s)
  tab = open_on_desktop("varrow.bath-inside-air.air-inside-bees")
  (bees, air) = (box_of(tab, drawn(:bees)), box_of(tab, drawn(:air)))
  expect air.x - bees.x > 25.0 and bees.right() - air.right() > 25.0 and air.y - bees.y > 40.0
  expect sheet_at_point(tab, bees.middle_x(), bees.y + 20.0) == "Bees"
}

// Returns the titles of the sheets that a click opens at a hose's start and at its end.
fn sheets_at_ends(tab: BrowserTab, hose: Str) -> List<Text> {
  ends = ["first", "last"].map(end => nozzle(tab, hose, end))
  ends.map(end => sheet_at_point(tab, end.x, end.y))
}

test "each end of a hose opens its own thing's sheet, and not that of what's in it" {
  set_time_limit(120s)
  (code, supplier, needy) = each(
    ("ollo.bed-needs-lamp", "The lamp", "The bed"),
    ("varrow.lamp-needs-cup", "The cup", "The lamp"),
    ("ollo.soup-needs-cat.you-fears-cat", "The cat", "Soup"),
    ("varrow.host-needs-you", "You", "The host"),
  )
  tab = open_on_desktop(code)
  expect tab.count(css(".hose")) == 1 and sheets_at_ends(tab, ".hose") == [supplier, needy]
}

// A drawing doesn't fill its frame, so only the browser can say that an end is really on it.
test "every kind of thing has its hoses on its own drawing, however full it is" {
  set_time_limit(180s)
  people = each(People.all)
  chain = "you-needs-host.host-needs-cat"
  said = each(
    "{chain}.cat-needs-bed.bed-needs-bath.bath-needs-cup.cup-needs-lamp.you-inside-bed",
    "{chain}.air-inside-you.air-inside-host.air-inside-cat.bees-inside-air.bees-needs-air",
    "{chain}.bath-inside-you.you-inside-host.host-inside-cat.bath-bigger-cup.cup-bigger-lamp",
    "{chain}.bath-inside-cat.cat-inside-host.host-inside-you.bath-bigger-cup.cup-bigger-lamp",
    "bath-inside-air.air-inside-bees.bath-needs-air.air-needs-bees.bees-needs-soup.soup-needs-snow",
  )
  tab = open_on_desktop("{people.name}.{said}")
  expect exists(tab, ".hose")
  for nth in 1..=tab.count(css(".fittings > *")) {
    hose = ".fittings > :nth-child({nth})"
    name = tab.attribute(css(hose), "data-hose") else continue
    (start, end) = (nozzle(tab, hose, "first"), nozzle(tab, hose, "last"))
    expect "{thing_at(tab, start.x, start.y)} to {thing_at(tab, end.x, end.y)}" == name
  }
}

// Returns the point just beyond an arrow's tip, and the frame that it sweeps as it bobs. It's 28
// long and 26 wide, bobs back by 7, and has an outline of 1.
fn arrow_at(tab: BrowserTab, selector: Str) -> (Frame, Frame) {
  placing = numbers_in(tab, selector, "transform")
  angle = (placing.get(2) else 0.0) * 3.141592653589793 / 180.0
  (x, y, across, down) = (placing[0], placing[1], -angle.sin(), angle.cos())
  (width, height) = if down.abs() > 0.5 { (28.0, 37.0) } else { (37.0, 28.0) }
  (
    Frame { x: x + across * 8.01, y: y + down * 8.01, width: 0.0, height: 0.0 },
    standing(x - across * 17.5, y - down * 17.5 + height / 2.0, width, height),
  )
}

test "the whole arrow is in the picture, and points at a globe however high it hangs" {
  set_time_limit(120s)
  high = "thrum.bed-bigger-cat.cat-bigger-cup"
  (code, stuff) =
    each((high, Thing.water), (high, Thing.soup), (high, Thing.bees), ("ollo", Thing.water))
  tab = open_on_desktop(code)
  globe = box_of(tab, "#scene > {drawn(stuff)}")
  tab.click("Why {stuff.noun}?")

  // The globes are drawn first, so theirs is the first arrow.
  arrow = ".fittings + .pointer"
  (target, sweep) = arrow_at(tab, arrow)
  expect surrounds(whole, sweep) and surrounds(sweep, box_of(tab, arrow))
  expect surrounds(globe, target) and share_under(box_of(tab, arrow), globe) < 0.01
}

test "every copy of a thing has a whole arrow, which points at it and at nothing over it" (
  people: People,
  seed: u32,
  length: Length,
) {
  set_time_limit(180s)
  said = without_repeats(conversation(seed)[..length])
  pieces = lay_out(people.build_home(said).room)
  thing = pieces[Int(seed) % pieces.size].thing
  tab = arrive(people, said)
  tab.click("Why {thing.noun}?")

  copies = pieces.filter(it => it.thing == thing)
  expect tab.count(css(".pointer")) == copies.size
  for index, piece in copies {
    (target, sweep) = arrow_at(tab, ".fittings" + " + .pointer".repeat(index + 1))
    expect surrounds(whole, sweep) and top_piece_at(pieces, target) == piece
  }
}

test "a room that loses pieces overnight is drawn whole each day, in either order" {
  tab = open_tab("/?room=ollo.cat-inside-feathers.feathers-inside-you.monday-soup-inside-cup")
  for page in ["Tuesday", "Monday", "Tuesday"] {
    turn_to(tab, page)
    copies = if page == "Monday" { 2 } else { 1 }
    expect tab.count(css("{drawn(:feathers)} > {drawn(:cat)} > .body")) == copies

    // One is a globe.
    expect tab.count(css("pattern[id^=stuff]")) == tab.count(css(".filling")) + 1
  }
}
