test "a fact reads as a sentence whose verb agrees with its subject" {
  expect statement(:you, :needs, :soup)?.sentence() == "You need soup."
  expect statement(:cat, :bigger, :you)?.sentence() == "The cat is bigger than you."
  expect statement(:bees, :inside, :bed)?.sentence() == "Bees are inside the bed."
}

test "nothing can be related to itself" (thing: Thing, relation: Relation) {
  expect statement(thing, relation, thing) is none
}

test "stuff has no size, and only stuff can fill the room" {
  expect statement(:soup, :bigger, :cat) is none
  expect statement(:cat, :bigger, :soup) is none
  expect statement(:cat, :inside, :room) is none
  expect statement(:room, :inside, :cup) is none
  expect statement(:air, :inside, :room) is not none
  expect statement(:room, :warmer, :soup) is not none
}

test "phrases are listed as they are in English" {
  expect listed([]) == ""
  expect listed(["air"]) == "air"
  expect listed(["air", "soup"]) == "air and soup"
  expect listed(["air", "soup", "bees"]) == "air, soup and bees"
}
