// A warmer thing's thermometer reads higher, and every reading can be seen.
import test_tabs { BrowserTab, css }
import ../rules/helpers { conversation, say, without_repeats }
import ../rules/words { Fact }
import ../screens/player { arrive_having_said }
import ./ruler { share_under, surrounds }
import ./scene { check_drawing }
import ./viewer { thermometer_of }

with test_tabs

fn reading_of(tab: BrowserTab, thing: Thing) -> Int {
  tab.texts(css("[data-thermometer={thing.name}]"))[0].replace("−", "-").to_int()
    else panic("not a number")
}

pub fn check_thermometers(tab: BrowserTab, believed: [Fact]) {
  compared = believed.filter(it => it.relation == :warmer)
  things = Set.of(compared.flat_map(it => [it.subject, it.object])).keys()
  readings = Map.of(things, thing => (thing, reading_of(tab, thing)))
  for fact in compared { expect readings[fact.subject] > readings[fact.object] }
  expect tab.count(css(".thermometer")) == things.size

  // Every reading is in the picture, and clear of the others.
  frames = things.map(thing => thermometer_of(tab, thing))
  for index, frame in frames {
    expect surrounds(whole, frame)
    for earlier in frames[..index] { expect share_under(earlier, frame) == 0.0 }
  }
}

test "two fillings of one small cup both have thermometers that can be read" {
  said = [
    "air inside room", "you bigger cup", "cup inside bed", "soup inside cup", "water inside cup",
    "soup warmer water", "feathers inside bed",
  ]
  tab = arrive_having_said(:ollo, said)
  expect share_under(thermometer_of(tab, :water), thermometer_of(tab, :soup)) == 0.0

  // Both have moved aside, since either would have hidden the cup.
  expect tab.count(css(".string")) == 2
}

test "a whole nest of stuff can have thermometers" {
  nest = ["cat", "air", "water", "soup", "fire", "snow"]
  said = List.filled_by(5, i => [
    say("{nest[i]} inside {nest[i + 1]}"),
    say("{nest[i]} warmer {nest[i + 1]}"),
  ])
  check_drawing(each(People.all), said.flat_map(pair => pair))
}

test "a generated room whose thermometers would collide can be read" {
  check_drawing(:thrum, without_repeats(conversation(256)[..4]))
}
