import ../rules/helpers { conversation }

test "a code reads back as the game that it was written from" (
  people: People,
  seed: u32,
  count: u8,
) {
  game = Game { people, stage: :visiting, statements: conversation(seed)[..count % 11] }
  expect read(write(game)) == game
}

test "a code that no game could have made is refused" {
  for code in [
    "", "mars", "ollo.", "ollo.you-needs", "ollo.you-needs-you", "ollo.soup-bigger-cat",
  ] {
    expect read(code) is none
  }

  expect read("ollo" + ".you-needs-air".repeat(11)) is none
}
