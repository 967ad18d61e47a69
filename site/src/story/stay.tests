import ../rules/words { Thing }
import ./invitation

fn week_of(code: Str) -> Game { invitation.read(code) else panic("{code} is damaged") }

fn days_enjoyed(code: Str) -> List<Day> {
  days_lived(week_of(code)).filter(entry => entry.went_well()).map(entry => entry.day)
}

fn days_with(thing: Thing, holder: Thing, code: Str) -> List<Day> {
  Day.all.filter(day => {
    home_on(day, week_of(code)).room.furnishings.get(holder)?.contents.has(thing) == true
  })
}

test "a word on Monday evening mends Tuesday's bed, and leaves Monday's alone" {
  code = "ollo.air-inside-room.monday-feathers-inside-bed"
  expect days_with(:soup, :bed, code) == [Day.monday]
  expect days_with(:feathers, :bed, code) == Day.all[1..]
  expect days_enjoyed(code) == [Day.monday, Day.tuesday]
}

test "a word on the day itself is too late" {
  code = "ollo.air-inside-room.tuesday-feathers-inside-bed"
  expect days_with(:feathers, :bed, code) == Day.all[2..]
  expect days_enjoyed(code) == [Day.monday]
  expect days_enjoyed("ollo.monday-air-inside-room") == []
}

const garnish =
  "ollo.soup-inside-cup.you-bigger-cup.wednesday-you-bigger-cat.thursday-cat-inside-bed"

test "the cat is in the cup for just the day between two evenings" {
  expect days_with(:cat, :cup, garnish) == [Day.thursday]
  expect days_enjoyed(garnish) == [Day.wednesday, Day.friday]
}

const just_in_time = "ollo.air-inside-room.you-bigger-cup.cat-inside-bed.monday-feathers-inside-bed.tuesday-soup-inside-cup.wednesday-water-inside-bath.thursday-you-bigger-cat.friday-fire-inside-lamp.saturday-you-needs-host"

test "a perfect week can be had by mending each thing the night before" {
  expect days_enjoyed(just_in_time) == Day.all
  for morning in Day.all[1..] {
    news = overnight(morning, week_of(just_in_time)) else panic("every evening has a statement")
    expect news.dropped.size == 1 and news.taken_up.is_empty()
  }
}

test "a statement that's set aside leaves the next day's room as it was" {
  game = week_of("ollo.air-inside-room.monday-you-fears-air")
  expect home_on(:tuesday, game).room == home_on(:monday, game).room
  expect game.statements_left() == 8
}
