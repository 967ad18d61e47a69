// The seven days of the visit. Each is spent with one furnishing, and tells only what's true of it.
import json { Json }
import ../rules/beliefs { knows }
import ../rules/home { Home }
import ../rules/room { is_fitting }
import ../rules/words { Fact, Relation, Thing }
import ./comfort { is_welcome }
import ./lines { is_plain_hose }

pub table Day | label: Str  | thing: Thing | plan: Str {
  monday      | "Monday"    | :room        | "Settle in"
  tuesday     | "Tuesday"   | :bed         | "Sleep it off"
  wednesday   | "Wednesday" | :cup         | "Have supper"
  thursday    | "Thursday"  | :bath        | "Take a bath"
  friday      | "Friday"    | :cat         | "Find the cat"
  saturday    | "Saturday"  | :lamp        | "Read a book"
  sunday      | "Sunday"    | :host        | "Say goodbye"
}

Day is Json

pub fn Day.previous(self) -> Day? { Day.all.get(Int(self) - 1) }

pub fn Day.next(self) -> Day? { Day.all.get(Int(self) + 1) }

pub data Happening { text: Text, is_mishap: Bool }
pub data Entry { day: Day, happenings: List<Happening> }

pub fn Entry.went_well(self) -> Bool { not @happenings.any(happening => happening.is_mishap) }

pub fn narrate(day: Day, home: Home) -> Entry {
  var happenings = in_sentences(noticed(day.thing, home)).map(facts => {
    Happening { text: describe(facts), is_mishap: not facts.all(fact => is_welcome(fact)) }
  })

  if lack(day.thing, home) is some(text) { happenings.push(Happening { text, is_mishap: true }) }

  Entry { day, happenings }
}

// Each fact has a sentence of its own, except that plain hoses to one thing share the first one's.
fn in_sentences(facts: [Fact]) -> List<List<Fact>> {
  var sentences = List<List<Fact>>()
  for fact in facts {
    shared = sentences.find_where(it => {
      is_plain_hose(it[0]) and is_plain_hose(fact) and it[0].subject == fact.subject
    })

    if shared is some(index) { sentences[index].push(fact) } else { sentences.push([fact]) }
  }

  sentences
}

fn describe(facts: [Fact]) -> Text {
  if facts is [only] { return lines.describe(only) }
  lines.plain_hoses(facts[0].subject, facts.map(fact => fact.object))
}

// Returns the line for a thing that should have a filling, if it has none.
fn lack(thing: Thing, home: Home) -> Str? {
  if home.room.contents(thing).is_empty() { return lines.when_empty(thing) }
  if fillings(thing, home).is_empty() { lines.when_unfilled(thing) } else { none }
}

// Returns the facts that you'd notice in a day with `thing`, in the order that you'd notice them.
pub fn noticed(thing: Thing, home: Home) -> List<Fact> {
  fittings = built(home, fact => shows_on(thing, fact))
  var facts = beside_you(thing, :bigger, home) + fittings.sorted_by(it => it.subject.kind != :stuff)
  for stuff in fillings(thing, home) {
    facts.extend(built(home, fact => fact.object == stuff and fact.relation != :needs))
    if (stuff, thing) is (:water, :bath) | (:soup, :cup) {
      facts.extend(beside_you(stuff, :warmer, home))
    }
  }

  if thing == :room {
    facts.extend(beside_you(:room, :warmer, home))
    facts.extend(built(home, fact => is_personal(fact)))
  }

  Set.of(facts).keys()
}

// It's the feared thing that gets the cage, so a fear doesn't show on the one who has it.
fn shows_on(thing: Thing, fact: Fact) -> Bool {
  fact.object == thing or (fact.subject == thing and fact.relation != :fears)
}

// What's been done to you is Monday's news, unless it involves something that has its own day.
fn is_personal(fact: Fact) -> Bool {
  if fact.object == :you {
    return fact.subject.kind == :stuff or fact.relation == :fears
  }

  fact.subject == :you and fact.object.kind == :stuff and fact.relation != :fears
}

// Returns the containers, hoses and cages that pass a test.
fn built(home: Home, is_wanted: fn(Fact) -> Bool) -> List<Fact> {
  facts = home.beliefs.steps.filter(step => step.is_premise()).map(step => step.fact)
  facts.filter(fact => is_fitting(fact) and is_wanted(fact))
}

fn beside_you(thing: Thing, relation: Relation, home: Home) -> List<Fact> {
  both_ways = [
    Fact { subject: thing, relation, object: :you },
    Fact { subject: :you, relation, object: thing },
  ]

  both_ways.filter(fact => knows(home.beliefs.steps, fact))
}

fn fillings(thing: Thing, home: Home) -> List<Thing> {
  home.room.contents(thing).filter(content => content.kind == :stuff)
}
