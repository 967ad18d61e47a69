import ./hearing { hear_all }
import ./helpers { say, say_all }

fn always(guess: Str) -> Instinct { Instinct { guess: say(guess), nature: "" } }

fn assumed(said: [Str], instincts: [Instinct]) -> List<Text> {
  beliefs = fill_gaps(hear_all(say_all(said)), instincts)
  beliefs.steps.filter(step => step.reason is :assumed(_, _)).map(step => step.fact.clause())
}

test "the first instinct about a question fills the gap, and leaves none for the next" {
  instincts = [always("soup inside bed"), always("water inside bed"), always("air inside bath")]
  expect assumed([], instincts) == ["soup is inside the bed", "air is inside the bath"]
}

test "any stuff in the bed closes the gap, but a cat doesn't" {
  expect assumed(["feathers inside bed"], [always("soup inside bed")]) == []
  expect assumed(["cat inside bed"], [always("soup inside bed")]) == ["soup is inside the bed"]
}

test "what follows from your statements closes a gap too" {
  expect assumed(["you bigger cat", "cup inside cat"], [always("cup bigger you")]) == []
}

test "stuff that's only deduced to be in the bed leaves the gap open, until you say so yourself" {
  said = ["you inside bed", "soup inside you"]
  instincts = [always("soup inside bed"), always("water inside bed")]
  expect assumed(said, instincts) == ["soup is inside the bed"]
  expect assumed(said, instincts[1..]) == ["water is inside the bed"]
  expect assumed(said + ["soup inside bed"], instincts) == []
}

test "a guess at one vessel's filling doesn't fill the vessel that it's in" {
  expect assumed(["cup inside bed"], [always("snow inside cup"), always("bees inside bed")])
    == ["snow is inside the cup", "bees are inside the bed"]
}

test "a statement that was set aside closes no gap" {
  said = ["bed inside soup", "soup inside bed"]
  expect assumed(said, [always("snow inside bed")]) == ["snow is inside the bed"]
}

test "a guess that would contradict you is dropped" {
  expect assumed(["you bigger bed"], [always("you inside bed")]) == []
}

test "nothing is filled with what you fear" {
  instincts = [always("soup inside bed"), always("water inside bed")]
  expect assumed(["you fears soup"], instincts) == ["water is inside the bed"]
  expect assumed(["cat fears soup", "cat inside you"], instincts) == ["water is inside the bed"]
}

test "an instinct waits for its cue" {
  instincts = [Instinct { ..always("soup inside bed"), cue: say("you needs soup") }]
  expect assumed([], instincts) == []
  expect assumed(["you needs cat", "cat needs soup"], instincts) == ["soup is inside the bed"]
}
