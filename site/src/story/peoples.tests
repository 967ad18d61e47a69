import ../rules/helpers { Length, conversation }
import ../rules/no_bearing { guesses_chain }
import ../rules/paths { follows, is_possible }
import ../rules/words { Fact, Relation, Thing }
import ./comfort { is_welcome }
import ./visits { home_of }

fn bed_filling(people: People, said: [Str]) -> List<Thing> {
  bed = home_of(people, said).room.furnishings.get(:bed) else return []
  bed.contents.filter(thing => thing.kind == :stuff)
}

test "each people fills the bed in its own way, until you say otherwise" {
  expect People.all.map(people => bed_filling(people, []))
    == [[Thing.soup], [Thing.snow], [Thing.bees]]
  for people in People.all {
    expect bed_filling(people, ["you needs soup", "feathers inside bed"]) == [Thing.feathers]
  }
}

test "one guess can be the cue for the next" {
  expect bed_filling(:thrum, ["you needs water"]) == [Thing.water]
}

test "every mistaken instinct has a question that hints at it" (people: People) {
  for instinct in people.instincts() {
    expect is_welcome(instinct.guess) or not instinct.question.is_empty()
  }
}

test "whatever you say, every solid is built and sized beside you" (people: People, seed: u32) {
  home = people.build_home(conversation(seed))
  for thing in Thing.all.filter(it => it.kind == :solid and it != :you) {
    expect home.beliefs.steps.any(step => {
      step.fact.relation == :bigger and step.fact.mentions(:you) and step.fact.mentions(thing)
    })
  }
}

test "no people's guesses chain, so a sheet that lists no statement can be trusted" {
  expect People.all.filter(people => guesses_chain(people.instincts())) == []
}

// This model of a people's whole reasoning is written from README.md, and only follows paths.
fn premises_by_paths(people: People, said: [Statement]) -> List<Statement> {
  var premises: List<Statement> = []
  for statement in said {
    if is_possible(premises + [statement]) { premises.push(statement) }
  }

  for instinct in people.instincts() {
    if instinct.cue is some(cue) and not follows(cue, premises) { continue }
    if is_settled(instinct.guess, premises) { continue }
    if is_possible(premises + [instinct.guess]) { premises.push(instinct.guess) }
  }

  premises
}

fn is_settled(guess: Fact, premises: [Statement]) -> Bool {
  (a, b) = (guess.subject, guess.object)

  // Only stuff that was said or assumed to be straight inside a thing answers what fills it.
  if guess.relation == :inside and a.kind == :stuff {
    held = premises.filter(it => it.relation == :inside and it.object == b)
    if held.any(it => it.subject.kind == :stuff) { return true }
  }

  rivals: List<(Thing, Relation, Thing)> = match guess.relation {
    :inside if a.kind == :solid => Thing.all.map(holder => (a, Relation.inside, holder))
    :inside => [(Thing.you, Relation.fears, a)]
    :bigger | :warmer => [(a, guess.relation, b), (b, guess.relation, a)]
    :needs | :fears => [(a, :needs, b), (a, :fears, b)]
  }

  rivals.any(((subject, relation, object)) => {
    subject != object and follows(Fact { subject, relation, object }, premises)
  })
}

test "each people guesses and deduces just what a plain model does" (
  people: People,
  seed: u32,
  length: Length,
) {
  said = conversation(seed)[..length]
  steps = people.build_home(said).beliefs.steps
  premises = premises_by_paths(people, said)
  expect steps.filter(step => step.is_premise()).map(step => step.fact)
    == premises.map(it => Fact { ..it })
  for subject in Thing.all {
    for object in Thing.all.filter(it => it != subject) {
      for relation in Relation.all {
        fact = Fact { subject, relation, object }
        expect steps.any(step => step.fact == fact) == follows(fact, premises)
      }
    }
  }
}

test "a question about bees or feathers doesn't treat them as one thing" (people: People) {
  stuff = each("bees", "feathers")
  for instinct in people.instincts() {
    for wrong in ["Does the {stuff}", "Is the {stuff}", "{stuff} is", "{stuff} has"] {
      expect not instinct.question.contains(wrong)
    }
  }
}
