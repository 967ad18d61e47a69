import ./helpers { say }

test "facts of one relation join end to end" {
  expect combine(say("cat inside cup"), say("cup inside bed")) == say("cat inside bed")
  expect combine(say("you needs cat"), say("cat needs soup")) == say("you needs soup")
  expect combine(say("cup inside bed"), say("cat inside cup")) is none
  expect combine(say("cat inside cup"), say("cup bigger bed")) is none
}

test "fear isn't passed on, and what floats in the air doesn't fill the room" {
  expect combine(say("you fears cat"), say("cat fears water")) is none
  expect combine(say("bees inside air"), say("air inside room")) is none
}

test "a holder is bigger than the solid that it holds" {
  expect fit(say("you inside bed")) == say("bed bigger you")
  expect fit(say("soup inside bed")) is none
}

test "opposites clash, but two things may need or fear each other" {
  expect clash(say("cat bigger you"), say("you bigger cat"))
  expect clash(say("soup inside you"), say("you inside soup"))
  expect not clash(say("cat needs you"), say("you needs cat"))
  expect not clash(say("cat fears you"), say("you fears cat"))
}

test "nothing can be kept from what it needs, holds, is held by or is surrounded by" {
  for other in ["you needs bees", "bees inside you", "you inside bees", "bees inside room"] {
    expect clash(say(other), say("you fears bees"))
  }

  expect not clash(say("bees needs you"), say("you fears bees"))
  expect not clash(say("bees inside lamp"), say("you fears bees"))
}

test "a holder takes on the fears of what it holds" {
  expect combine(say("you fears bees"), say("you inside bed")) == say("bed fears bees")
  expect combine(say("bed fears bees"), say("you inside bed")) is none
}
