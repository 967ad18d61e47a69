import ./hearing { hear_all }
import ./helpers { conversation, say, say_all }

fn room_from(said: [Str]) -> Room { build(hear_all(say_all(said)).beliefs) }

test "sizes are ranked by everything that's known about them" {
  room = room_from(["you inside bed", "you bigger cat", "you bigger cup"])
  sizes = room.furnishings.values().map(it => (it.thing, it.size))
  expect sizes == [(Thing.you, 1), (Thing.cat, -2), (Thing.bed, 3), (Thing.cup, -2)]
}

test "a thing is listed as bigger than just what it's believed to be, whatever their ranks" {
  room = room_from(["you inside bed", "you bigger cat", "bath bigger cup"])
  expect room.furnishings.get(:bed)?.bigger_than == [Thing.you, Thing.cat]
  expect room.furnishings.get(:bath)?.bigger_than == [Thing.cup]
  expect not room.honors(say("bed bigger cup"))
}

test "a thing is only put where it was said to be" {
  room = room_from(["cat inside cup", "cup inside bed"])
  expect room.furnishings.get(:cat)?.holders == [Thing.cup]
  expect room.furnishings.get(:bed)?.contents == [Thing.cup]
}

test "a room doesn't honor what nobody said" {
  room = room_from(["cat bigger you", "cat needs soup", "cat fears bath", "soup warmer cat"])
  for text in ["you bigger cat", "soup needs cat", "bath fears cat", "cat warmer soup"] {
    expect not room.honors(say(text))
  }

  expect not room.honors(say("soup inside cat")) and not room.honors(say("bed bigger you"))
}

test "every statement is honored unless it was reported" (seed: u32) {
  hearing = hear_all(conversation(seed))
  room = build(hearing.beliefs)
  for index, statement in hearing.statements {
    expect hearing.reports[index] is not none or room.honors(statement)
  }
}
