// Each end of a hose is on a visible part of its own thing.
import test_tabs { BrowserTab, css }
import ../rules/words { Fact }
import ../screens/player { arrive_having_said }
import ./ruler { contains, top_piece_at }
import ./viewer {
  ends_of, exists, fittings_with, frame_of, open_on_desktop, sheet_at, thermometer_of, thing_at,
}

with test_tabs

// It isn't enough to count the hoses, since they might all be on one copy. Each end has to be on
// its own thing, with no other thing or thermometer over it.
pub fn check_hoses(tab: BrowserTab, premises: [Fact], pieces: [Piece]) {
  hoses = fittings_with(tab, "data-hose").map(((name, hose)) => (name, ends_of(tab, hose)))
  thermometers = Thing.all
    .filter(it => exists(tab, "[data-thermometer={it.name}]"))
    .map(it => thermometer_of(tab, it))
  for (_, (start, end)) in hoses {
    expect not thermometers.any(it => contains(it, start) or contains(it, end))
  }

  for fact in premises.filter(it => it.relation == :needs) {
    for needy in pieces.filter(it => it.thing == fact.subject) {
      expect hoses.any(((name, (start, end))) => {
        name == "{fact.object.name} to {fact.subject.name}"
          and top_piece_at(pieces, start)?.thing == fact.object
          and top_piece_at(pieces, end) == needy
      })
    }
  }
}

test "a hose ends on the two things that it joins" {
  tab = arrive_having_said(:ollo, ["lamp needs cat", "you needs host", "cup fears bath"])
  (start, end) = ends_of(tab, "[data-hose='cat to lamp']")
  for (point, frame) in [(start, frame_of(tab, :cat)), (end, frame_of(tab, :lamp))] {
    expect frame.x < point.x < frame.right() and frame.y < point.y < frame.bottom()
  }
}

test "each end of a hose opens its own thing's sheet, and not that of what's in it" {
  set_time_limit(120s)
  (code, supplier, needy) = each(
    ("ollo.bed-needs-lamp", "The lamp", "The bed"),
    ("varrow.lamp-needs-cup", "The cup", "The lamp"),
    ("ollo.soup-needs-cat.you-fears-cat", "The cat", "Soup"),
    ("varrow.host-needs-you", "You", "The host"),
  )
  tab = open_on_desktop(code)
  expect tab.count(css(".hose")) == 1
  (start, end) = ends_of(tab, ".hose")
  expect sheet_at(tab, start) == supplier and sheet_at(tab, end) == needy
}

// A drawing doesn't fill its frame, so only the browser can say that an end is really on it.
test "every kind of thing has its hoses on its own drawing, however full it is" {
  set_time_limit(180s)
  people = each(People.all)
  chain = "you-needs-host.host-needs-cat"
  said = each(
    "{chain}.cat-needs-bed.bed-needs-bath.bath-needs-cup.cup-needs-lamp.you-inside-bed",
    "{chain}.air-inside-you.air-inside-host.air-inside-cat.bees-inside-air.bees-needs-air",
    "{chain}.bath-inside-you.you-inside-host.host-inside-cat.bath-bigger-cup.cup-bigger-lamp",
    "{chain}.bath-inside-cat.cat-inside-host.host-inside-you.bath-bigger-cup.cup-bigger-lamp",
    "bath-inside-air.air-inside-bees.bath-needs-air.air-needs-bees.bees-needs-soup.soup-needs-snow",
  )
  tab = open_on_desktop("{people.name}.{said}")
  expect exists(tab, ".hose")
  for (name, hose) in fittings_with(tab, "data-hose") {
    (start, end) = ends_of(tab, hose)
    expect "{thing_at(tab, start)} to {thing_at(tab, end)}" == name
  }
}
