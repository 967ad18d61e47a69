import ./helpers { believing, say, say_all }

test "a premise that joins two chains brings every consequence with it" {
  beliefs = believing(say_all(["cat inside cup", "bath inside bed", "cup inside bath"]))
  for text in ["cat inside bath", "cat inside bed", "cup inside bed", "bed bigger cat"] {
    expect knows(beliefs.steps, say(text))
  }

  // Each of the six pairs is ordered by both containment and size.
  expect beliefs.steps.size == 12
}

test "a premise that leads to a clash is refused, and changes nothing" {
  var beliefs = believing(say_all(["you inside bed", "cup bigger bed"]))
  before = beliefs
  expect beliefs.adopt(Step { fact: say("cup inside you"), reason: :told(2) }) is not none
  expect beliefs == before
}
