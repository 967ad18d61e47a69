import ../rules/helpers { conversation, say }
import ../rules/no_bearing { guesses_chain }
import ../rules/words { Thing }
import ./comfort { is_welcome }

fn bed_filling(people: People, said: [Str]) -> List<Thing> {
  bed = people.build_home(said.map(text => say(text))).room.furnishings.get(:bed) else return []
  bed.contents.filter(thing => thing.kind == :stuff)
}

test "each people fills the bed in its own way, until you say otherwise" {
  expect People.all.map(people => bed_filling(people, []))
    == [[Thing.soup], [Thing.snow], [Thing.bees]]
  for people in People.all {
    expect bed_filling(people, ["you needs soup", "feathers inside bed"]) == [Thing.feathers]
  }
}

test "one guess can be the cue for the next" {
  expect bed_filling(:thrum, ["you needs water"]) == [Thing.water]
}

test "every mistaken instinct has a question that hints at it" (people: People) {
  for instinct in people.instincts() {
    expect is_welcome(instinct.guess) or not instinct.question.is_empty()
  }
}

test "whatever you say, every solid is built and sized beside you" (people: People, seed: u32) {
  home = people.build_home(conversation(seed))
  for thing in Thing.all.filter(it => it.kind == :solid and it != :you) {
    expect home.beliefs.steps.any(step => {
      step.fact.relation == :bigger and step.fact.mentions(:you) and step.fact.mentions(thing)
    })
  }
}

test "no people's guesses chain, so a sheet that lists no statement can be trusted" {
  expect People.all.filter(people => guesses_chain(people.instincts())) == []
}
