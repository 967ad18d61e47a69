import ../rules/helpers { Length, conversation, without_repeats }
import ../rules/words { Statement, Thing }
import ./game { arrived }
import ./invitation
import ./peoples { People }
import ./visits { days_enjoyed, week_of }

fn days_with(thing: Thing, holder: Thing, code: Str) -> List<Day> {
  Day.all.filter(day => {
    home_on(day, week_of(code)).room.furnishings.get(holder)?.contents.has(thing) == true
  })
}

test "a word on Monday evening mends Tuesday's bed, and leaves Monday's alone" {
  code = "ollo.air-inside-room.monday-feathers-inside-bed"
  expect days_with(:soup, :bed, code) == [Day.monday]
  expect days_with(:feathers, :bed, code) == Day.all[1..]
  expect days_enjoyed(week_of(code)) == [Day.monday, Day.tuesday]
}

test "a word on the day itself is too late" {
  code = "ollo.air-inside-room.tuesday-feathers-inside-bed"
  expect days_with(:feathers, :bed, code) == Day.all[2..]
  expect days_enjoyed(week_of(code)) == [Day.monday]
  expect days_enjoyed(week_of("ollo.monday-air-inside-room")) == []
}

const garnish =
  "ollo.soup-inside-cup.you-bigger-cup.wednesday-you-bigger-cat.thursday-cat-inside-bed"

test "the cat is in the cup for just the day between two evenings" {
  expect days_with(:cat, :cup, garnish) == [Day.thursday]
  expect days_enjoyed(week_of(garnish)) == [Day.wednesday, Day.friday]
}

const just_in_time = "ollo.air-inside-room.you-bigger-cup.cat-inside-bed.monday-feathers-inside-bed.tuesday-soup-inside-cup.wednesday-water-inside-bath.thursday-you-bigger-cat.friday-fire-inside-lamp.saturday-you-needs-host"

test "a perfect week can be had by mending each thing the night before" {
  expect days_enjoyed(week_of(just_in_time)) == Day.all
  for morning in Day.all[1..] {
    news = overnight(morning, week_of(just_in_time)) else panic("every evening has a statement")
    expect news.dropped.size == 1 and news.taken_up.is_empty()
  }
}

test "a statement that's set aside leaves the next day's room as it was" {
  game = week_of("ollo.air-inside-room.monday-you-fears-air")
  expect home_on(:tuesday, game).room == home_on(:monday, game).room
  expect game.statements_left() == 8
}

// How many times a guest tries to speak on each day. Only a first try can count.
type Tries = Int where 0 <= it <= 2

test "a played week agrees with a plain model, which keeps each room as it was that morning" (
  people: People,
  seed: u32,
  length: Length,
  tries: [Tries; 7],
) {
  var said = without_repeats(conversation(seed)[..length])
  var game = arrived(people, said) else panic("those statements can be sent")
  var rooms = List<Home>(), candidates = conversation(seed) + conversation(seed +% 1)
  for day in Day.all {
    rooms.push(people.build_home(said))
    var has_spoken = false
    for _ in 0..tries[Int(day)] {
      statement = candidates.remove(Int(seed) % candidates.size)
      game.say(statement)
      if has_spoken or day == :sunday or said.size == 10 or said.has(statement) { continue }
      said.push(statement)
      has_spoken = true
    }

    expect game.statements == said and home_on(day, game) == rooms[Int(day)]
    expect days_lived(game) == Day.all[..rooms.size].map(it => narrate(it, rooms[Int(it)]))
    game.end_day()
  }

  expect Day.all.map(day => home_on(day, game)) == rooms
  expect invitation.read(invitation.write(game)) == game
}
