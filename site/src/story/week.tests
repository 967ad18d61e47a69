import ../rules/helpers { Length, conversation, say, say_all }
import ../rules/words { statement }
import ./peoples { People }
import ./visits { days_enjoyed, home_of, week_having_said }

fn narrate_week(home: Home) -> List<Entry> { Day.all.map(day => narrate(day, home)) }

fn mishaps(day: Day, people: People, said: [Str]) -> List<Text> {
  narrate(day, home_of(people, said)).happenings.filter(it => it.is_mishap).map(it => it.text)
}

test "a guest who says nothing has hardly a good day" {
  expect days_enjoyed(week_having_said(:ollo, [])) == []
  expect days_enjoyed(week_having_said(:varrow, [])) == []
  expect days_enjoyed(week_having_said(:thrum, [])) == []
}

const perfect_messages: List<(People, List<Text>)> = [
  (
    :ollo,
    [
      "air inside room",
      "feathers inside bed",
      "soup inside cup",
      "you bigger cup",
      "water inside bath",
      "you bigger cat",
      "cat inside bed",
      "fire inside lamp",
      "you needs host",
    ],
  ),
  (
    :varrow,
    [
      "air inside room",
      "you warmer room",
      "feathers inside bed",
      "you inside bed",
      "water inside cup",
      "you needs water",
      "cat bigger lamp",
    ],
  ),
  (
    :thrum,
    [
      "air inside room",
      "you warmer room",
      "feathers inside bed",
      "host bigger bed",
      "you needs soup",
      "you inside bath",
      "water inside bath",
      "you needs water",
      "you needs cat",
      "fire inside lamp",
    ],
  ),
]

test "ten statements are enough for a perfect week with each people" {
  expect perfect_messages.map(it => it.0) == People.all
  for (people, said) in perfect_messages {
    expect said.size <= 10
      and days_enjoyed(week_having_said(people, said.map(it => it[..]))) == Day.all
  }
}

test "the right filling doesn't save a day if it's cold, caged or shared" {
  expect mishaps(:thursday, :varrow, ["water inside bath", "you warmer water"])
    == ["Water is behind bars, for the sake of your nerves.", "The water is so cold that it rings."]
  expect mishaps(:wednesday, :ollo, ["you bigger cup", "soup inside cup", "bees inside soup"])
    == ["Bees are kept inside soup. It was clearly a lot of work."]
}

test "a room that they dare not fill is left empty" {
  expect mishaps(:monday, :ollo, ["you fears water", "you fears soup"])
    == ["Nothing fills the room at all, not even air. You keep your helmet on."]
}

test "a cat's fears don't spoil its own day" {
  expect mishaps(:friday, :ollo, ["cat inside bed", "you bigger cat", "cat fears bath"]) == []
}

test "the narrator tells only what's true of the room" (people: People, seed: u32) {
  home = people.build_home(conversation(seed))
  for day in Day.all {
    expect not narrate(day, home).happenings.is_empty()
    for fact in noticed(day.thing, home) { expect home.room.honors(fact) }
  }
}

fn told(day: Day, people: People, said: [Str]) -> Text {
  narrate(day, home_of(people, said)).happenings.map(it => it.text).join(" ")
}

test "a cup with the cat in it isn't called empty" {
  supper = told(:wednesday, :ollo, ["you fears feathers", "you bigger cat"])
  expect supper.contains("The cat has been arranged in the cup") and not supper.contains("empty")
}

test "a cup that has the cat but no stuff ends its day with that" {
  supper = narrate(:wednesday, home_of(:ollo, ["you fears feathers", "you bigger cat"]))
  expect supper.happenings.last()?.text
    == "Nothing has been poured into the cup. Everyone leans in to see how you'll like it."
}

test "a cage is put down to the nerves of each thing that fears it, in order" {
  said = ["bees fears cat", "feathers fears cat", "you fears cat", "bed fears cat"]
  expect mishaps(:friday, :ollo, said).filter(it => it.contains("behind bars")) == [
    "The cat is behind bars, for the sake of the bees' nerves.",
    "The cat is behind bars, for the sake of the feathers' nerves.",
    "The cat is behind bars, for the sake of your nerves.",
    "The cat is behind bars, for the sake of the bed's nerves.",
  ]
}

test "air that's shared with the cat isn't said to be all yours" {
  arrival = told(:monday, :ollo, ["you inside air", "cat inside air"])
  expect arrival.contains("bubble of air") and not arrival.contains("all to yourself")
}

test "a vessel is called empty just when nothing is in it, and is a mishap if no stuff is" (
  people: People,
  seed: u32,
  length: Length,
) {
  home = people.build_home(conversation(seed)[..length])
  for day in Day.all {
    empty_line = lines.when_empty(day.thing) else continue
    entry = narrate(day, home)
    contents = home.room.furnishings.get(day.thing)?.contents else []
    expect entry.happenings.any(it => it.text == empty_line) == contents.is_empty()
    expect contents.any(it => it.kind == :stuff) or not entry.went_well()
  }
}

test "fire in the air spoils Monday" {
  said = ["air inside room", "fire inside air", "you warmer room"]
  expect mishaps(:monday, :thrum, said)
    == ["Fire is kept inside air. It was clearly a lot of work."]
  expect days_enjoyed(week_having_said(:thrum, said)) == []
}

test "bees in the air spoil an air bed" {
  expect mishaps(:tuesday, :ollo, ["air inside bed"]) == []
  expect mishaps(:tuesday, :ollo, ["air inside bed", "bees inside air"])
    == ["Bees are kept inside air. It was clearly a lot of work."]
}

test "the flame of a lamp isn't in the air that the lamp is in" {
  said = ["air inside room", "you warmer room", "lamp inside air", "fire inside lamp"]
  expect days_enjoyed(week_having_said(:thrum, said)) == [Day.monday, Day.saturday]
}

test "wherever the air is, stuff in it is a mishap on each day that mentions it" (people: People) {
  day = each(Day.all)
  stuff = each(Thing.all.filter(it => it.kind == :stuff and it != :air))
  said = say_all(["air inside {day.thing.name}", "{stuff.name} inside air"])
  mentions = narrate_week(people.build_home(said))
    .flat_map(entry => entry.happenings)
    .filter(it => it.text == lines.describe(said[1]))
  expect not mentions.is_empty() and mentions.all(it => it.is_mishap)
}

test "an instinct has one turn, so a cue that comes from a later guess leaves the cup empty" {
  said = ["bed inside you", "you fears feathers"]
  expect knows(home_of(:ollo, said).beliefs.steps, say("soup inside you"))
  expect told(:wednesday, :ollo, said).contains("The cup is empty.")
}

fn hose_lines(day: Day, said: [Str]) -> List<Text> {
  lines_told = narrate(day, home_of(:ollo, said)).happenings.map(it => it.text)
  lines_told.filter(it => it.contains("hose") or it.contains("Hoses"))
}

test "several hoses to one thing are one sentence" {
  said = ["air inside room", "you needs air", "you needs water", "you needs soup"]
  expect hose_lines(:monday, said)
    == ["Hoses run from air, water and soup to you, so that there's never a shortage."]
  expect days_enjoyed(week_having_said(:ollo, said)).has(:monday)
}

test "hoses to different things stay apart, and the host's hose to you has its own line" {
  said = ["host needs cat", "you needs host", "lamp needs host", "host needs bed", "cup needs host"]
  expect hose_lines(:sunday, said) == [
    "Hoses run from the cat and the bed to the host, so that there's never a shortage.",
    "You said that you need them, so they have joined themselves to you by a hose. They have never been so happy.",
    "A hose runs from the host to the lamp, so that there's never a shortage.",
    "A hose runs from the host to the cup, so that there's never a shortage.",
  ]
}

// The narrator sees only today's room, and any of it may have been built last night.
test "after Monday, no sentence says how long anything has been so" {
  spans = ["week", "days", "years", "since", "always", "yesterday", "all along"]
  said = statement(each(Thing.all), each(Relation.all), each(Thing.all)) else return

  // The room itself is only described on Monday, and a plan for the week isn't about its past.
  if said.mentions(:room) { return }
  words = lines.describe(said).replace("means to stay there all week", "")
  expect spans.filter(span => words.contains(span)) == []
}
