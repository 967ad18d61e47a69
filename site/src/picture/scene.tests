// These read the finished drawing back, to check that it shows what was said.
import test_tabs { BrowserTab, css, open_blank_tab, open_tab, wait }
import ../rules/helpers { Length, conversation, say, say_all, without_repeats }
import ../rules/words { Fact, Statement, capitalized }
import ../screens/player { arrive, arrive_having_said, days_marked_good, numbers_in, turn_to }
import ../story/week { Day }
import ./frame { Point }
import ./ruler { chin_of, contains, share_under, surrounds, top_piece_at, walls_of }
import ./viewer {
  DrawnArrow, arrow_at, box_of, cage_at, close_up_of, drawn, ends_of, exists, fittings_with,
  frame_at, frame_of, open_on_desktop, open_on_phone, point_on, sheet_at, thermometer_of, thing_at,
}

with test_tabs

fn reading_of(tab: BrowserTab, thing: Thing) -> Int {
  tab.texts(css("[data-thermometer={thing.name}]"))[0].replace("−", "-").to_int()
    else panic("not a number")
}

// Returns a selector for each place where a thing should be drawn: once in each of its holders'
// places, and once by itself if it has no holder or fills the room.
fn places_of(thing: Thing, premises: [Fact]) -> List<Text> {
  holders =
    premises.filter(it => it.relation == :inside and it.subject == thing).map(it => it.object)
  var outer = holders.filter(it => it != :room).flat_map(holder => places_of(holder, premises))
  if holders.is_empty() or holders.has(:room) { outer.push("#scene") }
  outer.map(place => "{place} > {drawn(thing)}")
}

// Every container, hose and cage has to be there for every copy, with none left over.
fn check_counts(tab: BrowserTab, premises: [Fact]) {
  things = Set.of(premises.flat_map(it => [it.subject, it.object]) + [Thing.room]).keys()
  places = things.flat_map(thing => places_of(thing, premises))
  for place in places { expect tab.count(css(place)) == 1 }
  expect tab.count(css("[data-thing]")) == places.size

  var hoses = 0, cages = Map<Thing, Int>(), atmospheres = 0
  for fact in premises {
    (subject, object) = (fact.subject, fact.object)
    match fact.relation {
      :inside if object == :room => {
        expect tab.count(css("[data-atmosphere={subject.name}]")) == 1
        atmospheres += 1
      }
      :inside => {
        holders = tab.count(css(drawn(object)))
        expect holders > 0 and tab.count(css("{drawn(object)} > {drawn(subject)}")) == holders
      }
      :needs => {
        copies = places_of(subject, premises).size
        expect tab.count(css("[data-hose='{object.name} to {subject.name}']")) == copies
        hoses += copies
      }
      :fears => {
        cages[object] = places_of(object, premises).size
        expect tab.count(css("[data-cage={object.name}]")) == cages[object]
      }
      :bigger | :warmer => {}
    }
  }

  expect tab.count(css(".hose")) == hoses and tab.count(css(".cage")) == cages.values().sum()
  expect tab.count(css(".atmosphere")) == atmospheres
}

// Every copy of a solid is measured. Each has to be within the solids that hold it, and between the
// walls of those that are vessels.
fn check_sizes(tab: BrowserTab, premises: [Fact], believed: [Fact]) {
  var copies: List<(Thing, Text, Frame)> = []
  for thing in Thing.all.filter(it => it.kind == :solid) {
    for place in places_of(thing, premises) { copies.push((thing, place, frame_at(tab, place))) }
  }

  for (subject, outer_place, outer) in copies {
    for (object, inner_place, inner) in copies.filter(it => it.0 != subject) {
      if believed.has(Fact { subject, relation: :bigger, object }) {
        expect outer.width > inner.width * 4.0 / 3.0
      }

      if not inner_place.starts_with(outer_place) { continue }
      expect surrounds(outer, inner)
      if walls_of(subject) is some(walls) { expect walls.enclose(outer, inner) }
    }
  }
}

// It isn't enough to count the hoses, since they might all be on one copy. Each end has to be on
// its own thing, with no other thing or thermometer over it.
fn check_hoses(tab: BrowserTab, premises: [Fact], pieces: [Piece]) {
  hoses = fittings_with(tab, "data-hose").map(((name, hose)) => (name, ends_of(tab, hose)))
  thermometers = Thing.all
    .filter(it => exists(tab, "[data-thermometer={it.name}]"))
    .map(it => thermometer_of(tab, it))
  for (_, (start, end)) in hoses {
    expect not thermometers.any(it => contains(it, start) or contains(it, end))
  }

  for fact in premises.filter(it => it.relation == :needs) {
    for needy in pieces.filter(it => it.thing == fact.subject) {
      expect hoses.any(((name, (start, end))) => {
        name == "{fact.object.name} to {fact.subject.name}"
          and top_piece_at(pieces, start)?.thing == fact.object
          and top_piece_at(pieces, end) == needy
      })
    }
  }
}

// It isn't enough to count the cages, since they might all be on one copy.
fn check_cages(tab: BrowserTab, premises: [Fact], pieces: [Piece]) {
  cages = fittings_with(tab, "data-cage").map(((name, cage)) => (name, cage_at(tab, cage)))
  for fact in premises.filter(it => it.relation == :fears) {
    for feared in pieces.filter(it => it.thing == fact.object) {
      expect cages.any(((name, cage)) => {
        name == fact.object.name
          and surrounds(cage, feared.frame)
          and cage.width < feared.frame.width + 20.0
      })
    }
  }
}

fn check_thermometers(tab: BrowserTab, believed: [Fact]) {
  compared = believed.filter(it => it.relation == :warmer)
  things = Set.of(compared.flat_map(it => [it.subject, it.object])).keys()
  readings = Map.of(things, thing => (thing, reading_of(tab, thing)))
  for fact in compared { expect readings[fact.subject] > readings[fact.object] }
  expect tab.count(css(".thermometer")) == things.size

  // Every reading is in the picture, and clear of the others.
  frames = things.map(thing => thermometer_of(tab, thing))
  for index, frame in frames {
    expect surrounds(whole, frame)
    for earlier in frames[..index] { expect share_under(earlier, frame) == 0.0 }
  }
}

// Stuff only rises over a face in a squeeze, and then the face has to show through it.
fn check_faces(tab: BrowserTab, pieces: [Piece], people: People) {
  var covered = Map<Thing, Int>()
  for stuff in pieces.filter(it => it.thing.kind == :stuff) {
    holder = pieces[stuff.holder else continue]
    chin = chin_of(holder.thing, people) else continue
    is_over_face = stuff.frame.y < holder.frame.y + holder.frame.height * chin / 100.0
    if is_over_face {
      covered[holder.thing] = pieces.count(it => it.thing == holder.thing)
    }
  }

  for thing, copies in covered {
    expect tab.count(css("{drawn(thing)} > .front .through")) == copies
  }
}

fn check_drawing(people: People, statements: [Statement]) {
  tab = arrive(people, statements)
  home = people.build_home(statements)
  steps = home.beliefs.steps
  premises = steps.filter(step => step.is_premise()).map(step => step.fact)
  (believed, pieces) = (steps.map(step => step.fact), lay_out(home.room))
  check_counts(tab, premises)
  check_hoses(tab, premises, pieces)
  check_cages(tab, premises, pieces)
  check_faces(tab, pieces, people)
  check_sizes(tab, premises, believed)
  check_thermometers(tab, believed)
}

test "the drawing shows all that was said or assumed, on every copy, and nothing else" (
  people: People,
  seed: u32,
  length: Length,
) {
  set_time_limit(180s)
  check_drawing(people, without_repeats(conversation(seed)[..length]))
}

test "a silent guest's room is drawn as it was assumed" { check_drawing(each(People.all), []) }

test "a face shows through stuff that a crowded room has squeezed over it" {
  check_drawing(:thrum, say_all(["bed inside snow", "snow inside cat"]))
}

test "a spare has its own contents, hose and cage" {
  said = [
    "cup inside bed", "cup inside bath", "cat inside cup", "soup inside cat", "cat needs fire",
    "lamp fears cat",
  ]
  tab = arrive_having_said(:ollo, said)
  expect tab.count(css("[data-thing=cup] > [data-thing=cat] > [data-thing=soup]")) == 2
  expect tab.count(css("[data-hose='fire to cat']")) == 2 and tab.count(css("[data-cage=cat]")) == 2
}

test "the drawing has no hose, cage or filling that nobody thought of" {
  tab = arrive_having_said(:ollo, ["you needs host", "feathers inside bed", "room warmer water"])
  expect tab.count(css(".hose")) == 1 and tab.count(css(".cage")) == 0
  expect tab.count(css("[data-thing=bed] > [data-thing]")) == 2 and not exists(tab, drawn(:soup))
  expect tab.texts(css("[data-thermometer]")) == ["−2", "+2", "0"]
}

test "a hose ends on the two things that it joins" {
  tab = arrive_having_said(:ollo, ["lamp needs cat", "you needs host", "cup fears bath"])
  (start, end) = ends_of(tab, "[data-hose='cat to lamp']")
  for (point, frame) in [(start, frame_of(tab, :cat)), (end, frame_of(tab, :lamp))] {
    expect frame.x < point.x < frame.right() and frame.y < point.y < frame.bottom()
  }
}

test "a cage stands round what's feared" {
  tab = arrive_having_said(:ollo, ["lamp needs cat", "you needs host", "cup fears bath"])
  (bath, cage) = (frame_of(tab, :bath), cage_at(tab, "[data-cage=bath]"))
  expect bath.x - 10.0 < cage.x < bath.x and bath.y - 10.0 < cage.y < bath.y
  expect bath.width < cage.width < bath.width + 20.0
}

test "two fillings of one small cup both have thermometers that can be read" {
  said = [
    "air inside room", "you bigger cup", "cup inside bed", "soup inside cup", "water inside cup",
    "soup warmer water", "feathers inside bed",
  ]
  tab = arrive_having_said(:ollo, said)
  expect share_under(thermometer_of(tab, :water), thermometer_of(tab, :soup)) == 0.0

  // Both have moved aside, since either would have hidden the cup.
  expect tab.count(css(".string")) == 2
}

test "a whole nest of stuff can have thermometers" {
  nest = ["cat", "air", "water", "soup", "fire", "snow"]
  said = List.filled_by(5, i => [
    say("{nest[i]} inside {nest[i + 1]}"),
    say("{nest[i]} warmer {nest[i + 1]}"),
  ])
  check_drawing(each(People.all), said.flat_map(pair => pair))
}

test "a generated room whose thermometers would collide can be read" {
  check_drawing(:thrum, without_repeats(conversation(256)[..4]))
}

test "the walls that contents are measured against are where the browser draws the glass" {
  set_time_limit(120s)
  tab = open_tab("/?room=ollo")
  picture = tab.bounding_box(css(".room-picture"))
  zoom = picture.width / whole.width
  for vessel in [Thing.bed, :bath, :cup, :lamp] {
    walls = walls_of(vessel) else panic("a vessel has walls")
    frame = frame_of(tab, vessel)
    glass = tab.bounding_box(css("{drawn(vessel)} > .front .glass"))
    unit = frame.width * zoom / 100.0
    left = (glass.x - picture.x - frame.x * zoom) / unit
    top = (glass.y - picture.y - frame.y * zoom) / unit
    expect (left - walls.left).abs() < 0.1
    expect (left + glass.width / unit - walls.right).abs() < 0.1
    expect (top + glass.height / unit - walls.floor).abs() < 0.1
  }
}

fn stand_side_by_side(one: Frame, other: Frame, left: F64, right: F64) -> Bool {
  [one, other].all(it => left <= it.x and it.right() <= right)
    and (one.right() <= other.x or other.right() <= one.x)
}

test "you and the cat stand side by side in the snow, within the cup's bowl" {
  tab = open_tab("/?room=thrum.cat-inside-cup")
  (cup, you, cat) = (frame_of(tab, :cup), frame_of(tab, :you), frame_of(tab, :cat))
  expect tab.count(css("[data-thing=cup] > [data-thing]")) == 3
  expect exists(tab, "[data-thing=cup] > [data-thing=snow]")
  expect stand_side_by_side(you, cat, cup.x + cup.width * 0.09, cup.x + cup.width * 0.77)
  expect cup.width >= you.width * 4.0 / 3.0 and you.width >= cat.width * 4.0 / 3.0
}

test "the host, with you inside, and the cat stand side by side within the lamp's glass" {
  tab = open_tab("/?room=varrow.host-inside-lamp")
  (lamp, host, cat) = (frame_of(tab, :lamp), frame_of(tab, :host), frame_of(tab, :cat))
  expect stand_side_by_side(host, cat, lamp.x + lamp.width * 0.24, lamp.x + lamp.width * 0.76)
  expect surrounds(host, frame_of(tab, :you))
  expect exists(tab, "[data-thing=host] > .dashed-window + [data-thing=you]")
}

test "the Thrum's bath and lamp are a tenth of the picture, and keep their fillings" {
  tab = open_tab("/?room=thrum")
  turn_to(tab, each("Monday", "Guest book"))
  expect frame_of(tab, :bath).width >= 100.0 and frame_of(tab, :lamp).width >= 100.0
  expect exists(tab, "[data-thing=bath] > [data-thing=feathers]")
  expect exists(tab, "[data-thing=lamp] > [data-thing=snow]")
  expect exists(tab, "[data-thing=bed] > [data-thing=host]") and frame_of(tab, :host).width < 100.0
}

fn points_from_above(arrow: DrawnArrow, frame: Frame) -> Bool {
  (arrow.tip.x - frame.middle_x()).abs() < 0.01
    and frame.y - 10.0 < arrow.tip.y < frame.y
    and contains(frame, arrow.target)
}

// The day's close-up has to show all of its furnishing, and the arrow has to be just over it.
fn check_spotlight(tab: BrowserTab, day: Day) {
  turn_to(tab, day.label)
  (frame, close_up) = (frame_of(tab, day.thing), close_up_of(tab))
  expect surrounds(close_up, frame) and surrounds(whole, close_up)
  expect close_up.width < frame.width * 1.5

  arrow = arrow_at(tab, "[data-pointer={day.thing.name}]")
  expect points_from_above(arrow, frame) and surrounds(whole, arrow.sweep)
}

test "the close-up and the arrow find the Varrow's larger bed, and the week is no better" {
  tab = open_tab("/?room=varrow")
  expect frame_of(tab, :bed).width >= 100.0 and frame_of(tab, :cup).width >= 100.0
  check_spotlight(tab, :tuesday)
  turn_to(tab, "Guest book")
  expect tab.is_visible("0 good days out of 7")
}

test "a larger lamp has its cage, hose and thermometer" {
  said = ["lamp needs fire", "lamp warmer cat", "cat fears lamp"]
  check_drawing(:thrum, say_all(said))

  tab = open_tab("/?room=thrum.lamp-needs-fire.lamp-warmer-cat.cat-fears-lamp")
  lamp = frame_of(tab, :lamp)
  expect lamp.width >= 100.0 and surrounds(cage_at(tab, "[data-cage=lamp]"), lamp)
  expect contains(lamp, ends_of(tab, "[data-hose='fire to lamp']").1)
  expect share_under(thermometer_of(tab, :lamp), lamp) > 0.0
}

test "a lamp that's refilled overnight is large enough on every page" {
  tab = open_tab("/?room=thrum.monday-fire-inside-lamp")
  for page in Day.all.map(day => day.label) + ["Guest book"] {
    turn_to(tab, page)
    filling = if page == "Monday" { "snow" } else { "fire" }
    expect frame_of(tab, :lamp).width >= 100.0
    expect tab.attribute(css("[data-thing=lamp] > [data-thing]"), "data-thing") == filling
  }

  expect days_marked_good(tab) == ["Saturday"]
}

test "the close-up and the arrow find a lamp that's nearly as tall as the room" {
  tab = open_tab("/?room=thrum.cup-inside-lamp")
  expect frame_of(tab, :lamp).width > 500.0
  for day in Day.all.filter(it => it.thing != :room) { check_spotlight(tab, day) }
}

test "on a phone, the cup is a tenth of the picture, and a tap on its handle opens its sheet" {
  set_time_limit(120s)
  tab = open_on_phone("varrow.soup-inside-cup")
  picture = tab.bounding_box(css(".room-picture"))
  cup = tab.bounding_box(css(drawn(:cup)))
  expect cup.width >= picture.width / 10.0 - 0.01

  soup = tab.bounding_box(css("{drawn(:cup)} > {drawn(:soup)}"))
  glass = tab.bounding_box(css("{drawn(:cup)} > .front .glass"))
  expect glass.x < soup.x and soup.x + soup.width < glass.x + glass.width
  expect not tab.overflows_horizontally(css("html"))

  // These are the handle, the hole in it, an empty corner and the soup.
  expect sheet_at(tab, point_on(tab, :cup, 95.0, 50.0), press: :tap) == "The cup"
  expect sheet_at(tab, point_on(tab, :cup, 83.0, 52.0), press: :tap) == "The cup"
  expect sheet_at(tab, point_on(tab, :cup, 5.0, 5.0), press: :tap) == "The cup"
  expect sheet_at(tab, point_on(tab, :cup, 43.0, 60.0), press: :tap) == "Soup"
}

test "a large lamp's base opens its sheet, and the wall beside it opens the room's" {
  set_time_limit(120s)
  tab = open_on_phone("varrow.host-inside-lamp")
  expect sheet_at(tab, point_on(tab, :lamp, 50.0, 93.0), press: :tap) == "The lamp"
  expect sheet_at(tab, point_on(tab, :lamp, 8.0, 8.0), press: :tap) == "The room"
}

// Tries a grid of points over one copy of a thing, which has to show over a fifth of its box and
// over a patch of 30 by 30. That's 10 pixels square on a phone.
fn check_can_be_seen(tab: BrowserTab, holder: Thing, thing: Thing) {
  box = box_of(tab, "{drawn(holder)} > {drawn(thing)}")
  var hits = List<Point>()
  for down in 0..5 {
    for across in 0..5 {
      point = box.point(Point { x: F64(across * 20 + 10), y: F64(down * 20 + 10) })
      if thing_at(tab, point) == thing.name { hits.push(point) }
    }
  }

  expect hits.size >= 5 and F64(hits.size) / 25.0 * box.width * box.height >= 900.0
  expect sheet_at(tab, hits[2]) == capitalized(thing.noun)
}

test "stuff and a solid that share a space can both be seen and clicked" {
  set_time_limit(180s)
  (code, holder, stuff, solid) = each(
    ("varrow.feathers-inside-host", Thing.host, Thing.feathers, Thing.you),
    ("ollo.water-inside-you.cat-inside-you", Thing.you, Thing.water, Thing.cat),
    ("ollo.cat-inside-air.bees-inside-air", Thing.air, Thing.bees, Thing.cat),
  )
  tab = if each(true, false) { open_on_phone(code) } else { open_on_desktop(code) }
  check_can_be_seen(tab, holder, stuff)
  check_can_be_seen(tab, holder, solid)
}

// The point is in percents of the solid's square, and has to be in the close-up too.
fn check_uncovered(tab: BrowserTab, solid: Thing, x: F64, y: F64) {
  point = point_on(tab, solid, x, y)
  expect sheet_at(tab, point) == capitalized(solid.noun) and contains(close_up_of(tab), point)
}

test "the host's face and body show round the water and the cat in it" {
  set_time_limit(120s)
  tab = open_on_desktop("ollo.cat-inside-water.water-inside-host")
  turn_to(tab, "Sunday")

  // These are the outer eyes, the middle eye and the mouth, and two tentacles.
  for x in [31.0, 69.0] { check_uncovered(tab, :host, x, 35.0) }
  for y in [26.0, 49.5] { check_uncovered(tab, :host, 50.0, y) }
  for x in [16.0, 80.0] { check_uncovered(tab, :host, x, 70.0) }
  check_can_be_seen(tab, :host, :water)
  cat = box_of(tab, "{drawn(:host)} > .dashed-window + {drawn(:water)} > {drawn(:cat)}")
  expect sheet_at(tab, cat.middle()) == "The cat"
  expect exists(tab, "[data-cage=host]")
}

test "the cat's face shows over the water that you're in" {
  set_time_limit(120s)
  tab = open_on_desktop("varrow.you-inside-water.water-inside-cat")
  turn_to(tab, "Friday")

  // These are the eyes and the nose.
  for x in [38.0, 62.0] { check_uncovered(tab, :cat, x, 33.0) }
  check_uncovered(tab, :cat, 50.0, 41.0)
}

test "bees show round the air that's in them" {
  set_time_limit(120s)
  tab = open_on_desktop("varrow.bath-inside-air.air-inside-bees")
  (bees, air) = (box_of(tab, drawn(:bees)), box_of(tab, drawn(:air)))
  expect air.x - bees.x > 25.0 and bees.right() - air.right() > 25.0 and air.y - bees.y > 40.0
  expect sheet_at(tab, Point { x: bees.middle_x(), y: bees.y + 20.0 }) == "Bees"
}

test "each end of a hose opens its own thing's sheet, and not that of what's in it" {
  set_time_limit(120s)
  (code, supplier, needy) = each(
    ("ollo.bed-needs-lamp", "The lamp", "The bed"),
    ("varrow.lamp-needs-cup", "The cup", "The lamp"),
    ("ollo.soup-needs-cat.you-fears-cat", "The cat", "Soup"),
    ("varrow.host-needs-you", "You", "The host"),
  )
  tab = open_on_desktop(code)
  expect tab.count(css(".hose")) == 1
  (start, end) = ends_of(tab, ".hose")
  expect sheet_at(tab, start) == supplier and sheet_at(tab, end) == needy
}

// A drawing doesn't fill its frame, so only the browser can say that an end is really on it.
test "every kind of thing has its hoses on its own drawing, however full it is" {
  set_time_limit(180s)
  people = each(People.all)
  chain = "you-needs-host.host-needs-cat"
  said = each(
    "{chain}.cat-needs-bed.bed-needs-bath.bath-needs-cup.cup-needs-lamp.you-inside-bed",
    "{chain}.air-inside-you.air-inside-host.air-inside-cat.bees-inside-air.bees-needs-air",
    "{chain}.bath-inside-you.you-inside-host.host-inside-cat.bath-bigger-cup.cup-bigger-lamp",
    "{chain}.bath-inside-cat.cat-inside-host.host-inside-you.bath-bigger-cup.cup-bigger-lamp",
    "bath-inside-air.air-inside-bees.bath-needs-air.air-needs-bees.bees-needs-soup.soup-needs-snow",
  )
  tab = open_on_desktop("{people.name}.{said}")
  expect exists(tab, ".hose")
  for (name, hose) in fittings_with(tab, "data-hose") {
    (start, end) = ends_of(tab, hose)
    expect "{thing_at(tab, start)} to {thing_at(tab, end)}" == name
  }
}

test "the whole arrow is in the picture, and points at a globe however high it hangs" {
  set_time_limit(120s)
  high = "thrum.bed-bigger-cat.cat-bigger-cup"
  (code, stuff) =
    each((high, Thing.water), (high, Thing.soup), (high, Thing.bees), ("ollo", Thing.water))
  tab = open_on_desktop(code)
  globe = box_of(tab, "#scene > {drawn(stuff)}")
  tab.click("Why {stuff.noun}?")

  // The globes are drawn first, so theirs is the first arrow.
  (arrow, box) = (arrow_at(tab, ".fittings + .pointer"), box_of(tab, ".fittings + .pointer"))
  expect surrounds(whole, arrow.sweep) and surrounds(arrow.sweep, box)
  expect contains(globe, arrow.target) and share_under(box, globe) < 0.01
}

test "every copy of a thing has a whole arrow, which points at it and at nothing over it" (
  people: People,
  seed: u32,
  length: Length,
) {
  set_time_limit(180s)
  said = without_repeats(conversation(seed)[..length])
  pieces = lay_out(people.build_home(said).room)
  thing = pieces[Int(seed) % pieces.size].thing
  tab = arrive(people, said)
  tab.click("Why {thing.noun}?")

  copies = pieces.filter(it => it.thing == thing)
  expect tab.count(css(".pointer")) == copies.size
  for index, piece in copies {
    arrow = arrow_at(tab, ".fittings" + " + .pointer".repeat(index + 1))
    expect surrounds(whole, arrow.sweep) and top_piece_at(pieces, arrow.target) == piece
  }
}

test "a room that loses pieces overnight is drawn whole each day, in either order" {
  tab = open_tab("/?room=ollo.cat-inside-feathers.feathers-inside-you.monday-soup-inside-cup")
  for page in ["Tuesday", "Monday", "Tuesday"] {
    turn_to(tab, page)
    copies = if page == "Monday" { 2 } else { 1 }
    expect tab.count(css("{drawn(:feathers)} > {drawn(:cat)} > .body")) == copies

    // One is a globe.
    expect tab.count(css("pattern[id^=stuff]")) == tab.count(css(".filling")) + 1
  }
}
