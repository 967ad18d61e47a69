import ../rules/helpers { conversation, without_repeats }

test "a code reads back as the game that it was written from" (
  people: People,
  seed: u32,
  count: u8,
  days: List<Day>,
) {
  statements = without_repeats(conversation(seed)[..count % 11])
  var evenings = Day.all.filter(day => day != :sunday and days.has(day))
  evenings.truncate(statements.size)
  game = finished(people, statements, evenings) else panic("that week can be played")
  expect read(write(game)) == game
}

test "a code that no game could have made is refused" {
  for code in [
    "", "mars", "ollo.", "ollo.you-needs", "ollo.you-needs-you", "ollo.soup-bigger-cat",
  ] {
    expect read(code) is none
  }

  expect read("ollo" + ".you-needs-air".repeat(11)) is none
}

test "a code can hold ten different statements, but not eleven" {
  parts = Thing.all[1..].map(thing => ".you-warmer-{thing.name}")
  expect read("ollo" + parts[..10].join(""))?.statements.size == 10
  expect read("ollo" + parts[..11].join("")) is none
}

test "a code that repeats a statement is refused, even if it was set aside" {
  expect read("varrow.air-inside-room.air-inside-room") is none
  expect read("ollo.you-needs-air.you-fears-air.cat-inside-bed.you-fears-air") is none
  expect read("ollo.you-needs-cat.cat-needs-you") is not none
}

test "a code gives each evening's statement its day" {
  code = "ollo.air-inside-room.monday-feathers-inside-bed.saturday-you-needs-host"
  game = read(code) else panic("that week can be played")
  expect [0, 1, 2].map(index => game.evening_of(index))
    == [none, some(Day.monday), some(Day.saturday)]
  expect write(game) == code
}

test "a code whose evenings couldn't have happened is refused" {
  for code in [
    "ollo.sunday-air-inside-room",
    "ollo.monday-air-inside-room.monday-fire-inside-lamp",
    "ollo.tuesday-air-inside-room.monday-fire-inside-lamp",
    "ollo.monday-air-inside-room.fire-inside-lamp",
    "ollo.air-inside-room.monday-air-inside-room",
    "ollo.monday",
    "ollo.monday-",
    "ollo.monday-tuesday-air-inside-room",
  ] {
    expect read(code) is none
  }
}

test "an evening's statement counts toward a code's ten" {
  parts = Thing.all[1..].map(thing => ".you-warmer-{thing.name}")
  expect read("ollo" + parts[..9].join("") + ".monday-air-inside-room")?.statements.size == 10
  expect read("ollo" + parts[..10].join("") + ".monday-air-inside-room") is none
}
