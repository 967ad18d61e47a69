// The arrow and the diary's close-up find their own thing, and stay in the picture.
import test_tabs { BrowserTab, css, open_tab }
import ../rules/helpers { Length, conversation, without_repeats }
import ../rules/words { Thing }
import ../screens/player { arrive, turn_to }
import ../story/peoples { People }
import ../story/visits { room_of }
import ../story/week { Day }
import ./layout { lay_out }
import ./ruler { contains, share_under, surrounds, top_piece_at }
import ./viewer {
  DrawnArrow, arrow_at, box_of, close_up_of, drawn, exists, frame_of, open_on_desktop,
}

with test_tabs

fn points_from_above(arrow: DrawnArrow, frame: Frame) -> Bool {
  (arrow.tip.x - frame.middle_x()).abs() < 0.01
    and frame.y - 10.0 < arrow.tip.y < frame.y
    and contains(frame, arrow.target)
}

// The day's close-up has to show all of its furnishing, and the arrow has to be just over it.
fn check_spotlight(tab: BrowserTab, day: Day) {
  turn_to(tab, day.label)
  (frame, close_up) = (frame_of(tab, day.thing), close_up_of(tab))
  expect surrounds(close_up, frame) and surrounds(whole, close_up)
  expect close_up.width < frame.width * 1.5

  arrow = arrow_at(tab, "[data-pointer={day.thing.name}]")
  expect points_from_above(arrow, frame) and surrounds(whole, arrow.sweep)
}

test "the close-up and the arrow find the Varrow's larger bed, and the week is no better" {
  tab = open_tab("/?room=varrow")
  expect frame_of(tab, :bed).width >= 100.0 and frame_of(tab, :cup).width >= 100.0
  check_spotlight(tab, :tuesday)
  turn_to(tab, "Guest book")
  expect tab.is_visible("0 good days out of 7")
}

test "the close-up and the arrow find a lamp that's nearly as tall as the room" {
  tab = open_tab("/?room=thrum.cup-inside-lamp")
  expect frame_of(tab, :lamp).width > 500.0
  for day in Day.all.filter(it => it.thing != :room) { check_spotlight(tab, day) }
}

test "the whole arrow is in the picture, and points at a globe however high it hangs" {
  set_time_limit(120s)
  high = "thrum.bed-bigger-cat.cat-bigger-cup"
  (code, stuff) =
    each((high, Thing.water), (high, Thing.soup), (high, Thing.bees), ("ollo", Thing.water))
  tab = open_on_desktop(code)
  globe = box_of(tab, "#scene > {drawn(stuff)}")
  tab.click("Why {stuff.noun}?")

  // The globes are drawn first, so theirs is the first arrow.
  (arrow, box) = (arrow_at(tab, ".fittings + .pointer"), box_of(tab, ".fittings + .pointer"))
  expect surrounds(whole, arrow.sweep) and surrounds(arrow.sweep, box)
  expect contains(globe, arrow.target) and share_under(box, globe) < 0.01
}

test "every copy of a thing has a whole arrow, which points at it and at nothing over it" (
  people: People,
  seed: u32,
  length: Length,
) {
  set_time_limit(180s)
  said = without_repeats(conversation(seed)[..length])
  pieces = lay_out(people.build_home(said).room)
  thing = pieces[Int(seed) % pieces.size].thing
  tab = arrive(people, said)
  tab.click("Why {thing.noun}?")

  copies = pieces.filter(it => it.thing == thing)
  expect tab.count(css(".pointer")) == copies.size
  for index, piece in copies {
    arrow = arrow_at(tab, ".fittings" + " + .pointer".repeat(index + 1))
    expect surrounds(whole, arrow.sweep) and top_piece_at(pieces, arrow.target) == piece
  }
}

test "the arrow is on the day's furnishing, or the open sheet's, and never on the room" {
  tab = open_tab("/?room=ollo")
  for page in ["Monday", "Guest book"] {
    turn_to(tab, page)
    expect not exists(tab, ".pointer")
  }

  turn_to(tab, "Tuesday")
  expect points_from_above(arrow_at(tab, "[data-pointer=bed]"), frame_of(tab, :bed))

  // From above, it would point at you, since you float in the soup.
  tab.click("Why soup?")
  soup = lay_out(room_of("ollo")).first_where(it => it.thing == :soup) else panic("soup is drawn")
  arrow = arrow_at(tab, "[data-pointer=soup]")
  expect tab.count(css(".pointer")) == 1 and contains(soup.frame, arrow.target)
  expect arrow.tip.x < soup.frame.x and (arrow.tip.y - soup.frame.middle_y()).abs() < 0.01
}
