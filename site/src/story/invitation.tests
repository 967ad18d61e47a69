import ../rules/helpers { conversation, without_repeats }

test "a code reads back as the game that it was written from" (
  people: People,
  seed: u32,
  count: u8,
) {
  game = finished(people, without_repeats(conversation(seed)[..count % 11]))
    else panic("ten different statements can be sent")
  expect read(write(game)) == game
}

test "a code that no game could have made is refused" {
  for code in [
    "", "mars", "ollo.", "ollo.you-needs", "ollo.you-needs-you", "ollo.soup-bigger-cat",
  ] {
    expect read(code) is none
  }

  expect read("ollo" + ".you-needs-air".repeat(11)) is none
}

test "a code can hold ten different statements, but not eleven" {
  parts = Thing.all[1..].map(thing => ".you-warmer-{thing.name}")
  expect read("ollo" + parts[..10].join(""))?.statements.size == 10
  expect read("ollo" + parts[..11].join("")) is none
}

test "a code that repeats a statement is refused, even if it was set aside" {
  expect read("varrow.air-inside-room.air-inside-room") is none
  expect read("ollo.you-needs-air.you-fears-air.cat-inside-bed.you-fears-air") is none
  expect read("ollo.you-needs-cat.cat-needs-you") is not none
}
