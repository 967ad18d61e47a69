// The drawing as a whole shows all that was said or assumed, and nothing else. Each finer rule has
// its tests in the file that's named for its subject.
import test_tabs { BrowserTab, css, open_tab }
import ../rules/helpers { Length, conversation, without_repeats }
import ../rules/words { Fact, Statement }
import ../screens/player { arrive, arrive_having_said, turn_to }
import ./cages { check_cages }
import ./hoses { check_hoses }
import ./nesting { check_nesting }
import ./sight { check_faces }
import ./sizes { check_sizes }
import ./thermometers { check_thermometers }
import ./viewer { DrawnSolid, drawn, exists, frame_at }

with test_tabs

// Returns a selector for each place where a thing should be drawn: once in each of its holders'
// places, and once by itself if it has no holder or fills the room.
fn places_of(thing: Thing, premises: [Fact]) -> List<Text> {
  holders =
    premises.filter(it => it.relation == :inside and it.subject == thing).map(it => it.object)
  var outer = holders.filter(it => it != :room).flat_map(holder => places_of(holder, premises))
  if holders.is_empty() or holders.has(:room) { outer.push("#scene") }
  outer.map(place => "{place} > {drawn(thing)}")
}

// Every container, hose and cage has to be there for every copy, with none left over.
fn check_counts(tab: BrowserTab, premises: [Fact]) {
  things = Set.of(premises.flat_map(it => [it.subject, it.object]) + [Thing.room]).keys()
  places = things.flat_map(thing => places_of(thing, premises))
  for place in places { expect tab.count(css(place)) == 1 }
  expect tab.count(css("[data-thing]")) == places.size

  var hoses = 0, cages = Map<Thing, Int>(), atmospheres = 0
  for fact in premises {
    (subject, object) = (fact.subject, fact.object)
    match fact.relation {
      :inside if object == :room => {
        expect tab.count(css("[data-atmosphere={subject.name}]")) == 1
        atmospheres += 1
      }
      :inside => {
        holders = tab.count(css(drawn(object)))
        expect holders > 0 and tab.count(css("{drawn(object)} > {drawn(subject)}")) == holders
      }
      :needs => {
        copies = places_of(subject, premises).size
        expect tab.count(css("[data-hose='{object.name} to {subject.name}']")) == copies
        hoses += copies
      }
      :fears => {
        cages[object] = places_of(object, premises).size
        expect tab.count(css("[data-cage={object.name}]")) == cages[object]
      }
      :bigger | :warmer => {}
    }
  }

  expect tab.count(css(".hose")) == hoses and tab.count(css(".cage")) == cages.values().sum()
  expect tab.count(css(".atmosphere")) == atmospheres
}

fn solids_drawn(tab: BrowserTab, premises: [Fact]) -> List<DrawnSolid> {
  Thing.all.filter(it => it.kind == :solid).flat_map(thing => {
    places_of(thing, premises)
      .map(place => DrawnSolid { thing, frame: frame_at(tab, place), place })
  })
}

// Opens a room once, and holds it to every subject's rule.
pub fn check_drawing(people: People, statements: [Statement]) {
  tab = arrive(people, statements)
  home = people.build_home(statements)
  steps = home.beliefs.steps
  premises = steps.filter(step => step.is_premise()).map(step => step.fact)
  (believed, pieces) = (steps.map(step => step.fact), lay_out(home.room))
  check_counts(tab, premises)
  check_hoses(tab, premises, pieces)
  check_cages(tab, premises, pieces)
  check_faces(tab, pieces, people)
  check_thermometers(tab, believed)

  solids = solids_drawn(tab, premises)
  check_sizes(solids, believed)
  check_nesting(solids)
}

test "the drawing shows all that was said or assumed, on every copy, and nothing else" (
  people: People,
  seed: u32,
  length: Length,
) {
  set_time_limit(180s)
  check_drawing(people, without_repeats(conversation(seed)[..length]))
}

test "a silent guest's room is drawn as it was assumed" { check_drawing(each(People.all), []) }

test "a spare has its own contents, hose and cage" {
  said = [
    "cup inside bed", "cup inside bath", "cat inside cup", "soup inside cat", "cat needs fire",
    "lamp fears cat",
  ]
  tab = arrive_having_said(:ollo, said)
  expect tab.count(css("[data-thing=cup] > [data-thing=cat] > [data-thing=soup]")) == 2
  expect tab.count(css("[data-hose='fire to cat']")) == 2 and tab.count(css("[data-cage=cat]")) == 2
}

test "the drawing has no hose, cage or filling that nobody thought of" {
  tab = arrive_having_said(:ollo, ["you needs host", "feathers inside bed", "room warmer water"])
  expect tab.count(css(".hose")) == 1 and tab.count(css(".cage")) == 0
  expect tab.count(css("[data-thing=bed] > [data-thing]")) == 2 and not exists(tab, drawn(:soup))
  expect tab.texts(css("[data-thermometer]")) == ["−2", "+2", "0"]
}

test "a room that loses pieces overnight is drawn whole each day, in either order" {
  tab = open_tab("/?room=ollo.cat-inside-feathers.feathers-inside-you.monday-soup-inside-cup")
  for page in ["Tuesday", "Monday", "Tuesday"] {
    turn_to(tab, page)
    copies = if page == "Monday" { 2 } else { 1 }
    expect tab.count(css("{drawn(:feathers)} > {drawn(:cat)} > .body")) == copies

    // One is a globe.
    expect tab.count(css("pattern[id^=stuff]")) == tab.count(css(".filling")) + 1
  }
}
