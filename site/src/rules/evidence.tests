import ./helpers { believing, conversation, say, say_all }
import ./home { Home }
import ./instincts { Instinct }
import ./room { furnish }

fn premises_of(thing: Thing, home: Home) -> List<Step> {
  premises_behind(home.beliefs.steps, findings(home.beliefs.steps, thing))
}

fn sleeping_in_soup() -> List<Instinct> {
  [
    Instinct { guess: say("soup inside bed"), cue: say("you needs soup"), nature: "" },
    Instinct { guess: say("you inside bed"), nature: "" },
    Instinct { guess: say("bees inside lamp"), nature: "" },
  ]
}

test "a furnishing's premises include what cued an assumption, and nothing about other things" {
  said = ["you needs cat", "fire inside cup", "cat needs soup", "bath bigger lamp"]
  home = Home(say_all(said), sleeping_in_soup())
  expect premises_of(:bed, home).map(step => step.fact.clause()) == [
    "you need the cat",
    "the cat needs soup",
    "soup is inside the bed",
    "you are inside the bed",
  ]
  expect premises_of(:cup, home) == [Step { fact: say("fire inside cup"), reason: :told(1) }]
  expect premises_of(:snow, home) == []
}

test "a furnishing's premises are enough to build it again" (seed: u32) {
  home = Home(conversation(seed), sleeping_in_soup())
  for thing, furnishing in home.room.furnishings {
    again = believing(premises_of(thing, home).map(step => step.fact))
    expect furnish(thing, again.steps) == furnishing
  }
}
