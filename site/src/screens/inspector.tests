import test_tabs { BrowserTab, css, open_blank_tab, open_tab, role, wait }
import ../rules/helpers { Length, conversation, without_repeats }
import ./player { arrive, arrive_having_said, go_on_to, turn_to }

with test_tabs

const no_bearing = "None. Nothing that you said had any bearing on it."

test "the cup shows just the statements and assumptions behind it" {
  said = [
    "air inside room", "soup inside you", "you inside soup", "bed bigger bath", "you bigger lamp",
  ]
  tab = arrive_having_said(:ollo, said)
  tab.click("Why the cup?")
  expect tab.texts(css(".conclusions .words")) == [
    "Soup is inside the cup.",
    "The cup is bigger than you.",
    "The cup is bigger than the lamp.",
  ]
  expect [1, 2, 3].map(row => tab.texts(css(".conclusions li:nth-child({row}) .disc")).join(" "))
    == ["2 A", "B", "5 B"]
  expect tab.texts(css(".said .disc")) == ["2", "5"]
  expect tab.texts(css(".said .words")) == ["Soup is inside you.", "You are bigger than the lamp."]
  expect tab.texts(css(".assumed .claim .disc")) == ["A", "B"]
  expect tab.texts(css(".assumed q"))
    == ["We only drink what we are already full of.", "We climb into our meals."]
  expect tab.texts(css(".assumed small")) == [
    "They didn't know what fills the cup, but they believed that soup is inside you.",
    "They didn't know which is bigger, the cup or you.",
  ]
  expect bearing_shown(tab)
    == ["2 5", "Feathers are inside the cup. given up (2)", "Soup is inside the cup. new (2)"]
}

test "a click on something inside the bed asks about it, and not about the bed" {
  tab = arrive_having_said(:ollo, [])
  tab.click(css("[data-thing=bed] > [data-thing=you]"))
  expect tab.texts(css("dialog h2")) == ["You"]
  tab.press("escape")
  expect tab.count(css("dialog")) == 0
}

test "the diary asks about its own day's furnishing" {
  tab = arrive_having_said(:ollo, ["air inside room"])
  tab.click("Why is it like this?")
  expect tab.texts(css("dialog h2")) == ["The room"]
    and tab.is_visible("Nothing. They assumed nothing about it.")
  tab.click("Close")
  tab.click("On to Tuesday")
  tab.click("Why is it like this?")
  expect tab.texts(css("dialog h2")) == ["The bed"]
  expect tab.is_visible(no_bearing)
}

test "a room that nothing is believed about says so" {
  tab = arrive_having_said(:ollo, ["you fears water", "you fears soup"])
  tab.click("Why is it like this?")
  expect tab.is_visible("Nothing at all, so they left it bare.")
}

test "the room has one button, even if it's bare" {
  tab = arrive_having_said(:ollo, ["you fears water", each("you fears soup", "you needs soup")])
  tab.click("Why the room?")
  expect tab.texts(css("dialog h2")) == ["The room"]
}

test "a spare guest is drawn and explained" {
  tab = arrive_having_said(:ollo, ["you inside bed", "you inside bath"])
  tab.click(css("[data-thing=bath] > .spare[data-thing=you]"))
  expect tab.texts(css(".spares"))
    == ["That takes being in 2 places at once, so they made 1 spare, out of wool. From 12"]
}

test "a fear of fire is named as the reason for a snowy room, an empty cup and an empty lamp" {
  tab = arrive_having_said(:varrow, ["you fears fire"])
  tab.click("Why {each("the room", "the cup", "the lamp")}?")
  expect not tab.is_visible(no_bearing)
  expect tab.texts(css(".said .disc")) == ["1"]
  expect tab.texts(css(".said .words")) == ["You fear fire."]
}

// Reads the open sheet's statement numbers, and then each guess that names a responsible statement.
fn bearing_shown(tab: BrowserTab) -> List<Text> {
  var lines: List<Text> = [tab.texts(css(".said .disc")).join(" ")]
  for (cards, kind) in [(".given-up li", "given up"), (".assumed li:has(.responsible)", "new")] {
    numbers = tab.texts(css("{cards} .responsible .disc"))
    for index, words in tab.texts(css("{cards} .words")) {
      lines.push("{words} {kind} ({numbers[index]})")
    }
  }

  lines
}

fn ask_why(tab: BrowserTab, day: Str) -> List<Text> {
  if tab.count(css("dialog")) > 0 { tab.click("Close") }
  go_on_to(tab, day)
  tab.click("Why is it like this?")
  bearing_shown(tab)
}

test "each sheet shows the fire that was given up, and the room's shows the snow that's new" {
  tab = arrive_having_said(:varrow, ["you fears fire"])
  expect ask_why(tab, "Monday")
    == ["1", "Fire is inside the room. given up (1)", "Snow is inside the room. new (1)"]
  expect ask_why(tab, "Wednesday") == ["1", "Fire is inside the cup. given up (1)"]
  expect ask_why(tab, "Saturday") == ["1", "Fire is inside the lamp. given up (1)"]
}

test "a given-up guess is pictured, and is set apart from what was built" {
  tab = arrive_having_said(:varrow, ["you fears fire"])
  tab.click("Why the room?")
  expect tab.is_visible("What they didn't build")
  expect tab.texts(css(".given-up s")) == ["Fire is inside the room."]
  expect [1, 2, 3].map(
    at => tab.attribute(css(".given-up .pictured > :nth-child({at})"), "data-picture") else ""
  ) == ["fire", "inside", "room"]
  expect tab.texts(css(".responsible"))
    == ["A guess given up, because of statement 1", "A new guess, because of statement 1"]
  expect tab.texts(css(".conclusions .words"))
    == ["Snow is inside the room.", "The room is warmer than you.", "The room is warmer than soup."]
}

test "a bare room names the statement that emptied it, and not one that only stopped a second guess" {
  tab = arrive_having_said(:ollo, ["you fears water", "bed bigger cat", "you fears soup"])
  expect ask_why(tab, "Monday") == ["1", "Water is inside the room. given up (1)"]
  expect tab.is_visible("Nothing at all, so they left it bare.") and not tab.is_visible(no_bearing)

  // Since you're in the bed, it fears water too, which is argued from the first statement.
  expect ask_why(tab, "Tuesday") == ["1 2 3", "Soup is inside the bed. given up (3)"]
}

test "a later statement that would have done the same isn't named" {
  tab = arrive_having_said(:ollo, ["cat fears water", "you fears water"])
  expect ask_why(tab, "Monday")
    == ["1", "Water is inside the room. given up (1)", "Soup is inside the room. new (1)"]
}

test "a guess that came and went leaves no trace" {
  tab = arrive_having_said(:ollo, ["you fears water", "air inside room"])
  expect ask_why(tab, "Monday") == ["1 2", "Water is inside the room. given up (1)"]
  expect not tab.texts(css("dialog"))[0].lower_ascii().contains("soup")
}

test "a statement that was set aside has no bearing, and one with two jobs is listed once" {
  tab = arrive_having_said(:ollo, ["you needs water", "you fears water"])
  expect ask_why(tab, "Monday") == [""] and tab.is_visible(no_bearing)
  expect tab.texts(css(".conclusions .words")) == ["Water is inside the room."]
  expect ask_why(tab, "Tuesday")
    == ["1", "Soup is inside the bed. given up (1)", "Water is inside the bed. new (1)"]
}

test "a guess that you said yourself isn't given up" {
  tab = arrive_having_said(:ollo, ["water inside room"])
  expect ask_why(tab, "Monday") == ["1"] and not tab.is_visible("What they didn't build")
}

test "a friend's link shows the changed guesses too, and they fit a phone" {
  set_time_limit(120s)
  tab = open_blank_tab()
  tab.resize(390, 800)
  tab.visit("/?room=thrum.you-fears-bees")
  tab.click("Why the room?")
  expect bearing_shown(tab)
    == ["1", "Bees are inside the room. given up (1)", "Feathers are inside the room. new (1)"]
  wait(1s)
  sheet = tab.bounding_box(css("dialog"))
  expect sheet.x >= 0.0 and sheet.x + sheet.width <= 390.0
  expect not tab.overflows_horizontally(css("dialog"))
  for card in [".given-up li", ".assumed li:has(.responsible)"] {
    [whole, words, pictures, note] = ["", ".words", ".pictured", ".responsible"].map(
      part => tab.bounding_box(css("{card} {part}"))
    ) else panic("there are four parts")
    expect not tab.overflows_horizontally(css(card))
    expect words.x + words.width <= pictures.x
      and pictures.x + pictures.width <= whole.x + whole.width
    expect max(words.y + words.height, pictures.y + pictures.height) <= note.y
    expect note.y + note.height <= whole.y + whole.height
  }
}

// Expects the cards or rows of one list to have these words and, each in its own place, these
// marks.
fn check_rows(tab: BrowserTab, list: Str, rows: [(Text, List<Text>)]) {
  expect tab.texts(css("{list} > li .words")) == rows.map(row => row.0)
  for index, row in rows {
    expect tab.texts(css("{list} > li:nth-child({index + 1}) .disc")) == row.1
  }
}

test "a sheet draws the whole of its account" (people: People, seed: u32, length: Length) {
  set_time_limit(180s)
  said = without_repeats(conversation(seed)[..length])
  home = people.build_home(said)
  things = home.room.furnishings.keys()
  thing = things[Int(seed) % things.size]
  tab = arrive(people, said)
  tab.click("Why {thing.noun}?")

  account = account_for(thing, home)
  numbered = account.cards.filter(it => it.mark.to_int() is not none)
  lettered = account.cards.filter(it => it.mark.to_int() is none)
  check_rows(tab, ".conclusions", account.conclusions.map(it => (it.fact.sentence(), it.marks)))
  check_rows(tab, ".given-up", account.given_up.map(it => (it.fact.sentence(), [it.responsible])))
  check_rows(tab, ".said", numbered.map(it => (it.fact.sentence(), [it.mark])))
  check_rows(tab, ".assumed", lettered.map(it => {
    (it.fact.sentence(), [some(it.mark), it.assumption?.responsible].filter_map(mark => mark))
  }))

  expect tab.texts(css(".spares .disc")) == (account.spares?.marks else [])
  expect tab.texts(css(".assumed q")) == lettered.filter_map(it => it.assumption?.nature)
  expect tab.is_visible(no_bearing) == numbered.is_empty()
  expect tab.is_visible("Nothing. They assumed nothing about it.") == lettered.is_empty()
}

test "a sheet has a statement made in person from the next day on, and names its evening" {
  tab = open_tab("/?room=ollo.air-inside-room.you-bigger-cat.monday-feathers-inside-bed")
  tab.click("Why the bed?")
  expect tab.texts(css(".said .disc")) == ["2"] and tab.texts(css(".said small")) == []
  expect ask_why(tab, "Tuesday") == ["2 3", "Soup is inside the bed. given up (3)"]
  expect tab.texts(css(".said li:last-child small")) == ["Said on Monday evening."]
  expect tab.count(css(".said small")) == 1
}

test "a guess that you say in person is an assumption that day, and a statement the next" {
  tab = open_tab("/?room=ollo.air-inside-room.monday-you-fears-air.tuesday-soup-inside-bed")
  soup = "Soup is inside the bed."
  expect ask_why(tab, "Tuesday") == [""] and tab.texts(css(".assumed .words")).has(soup)
  tab.click("Close")
  tab.click("On to Wednesday")
  tab.click("Why the bed?")
  expect tab.texts(css(".said :is(.disc, .words, small)"))
    == ["3", soup, "Said on Tuesday evening."]
  expect not tab.texts(css(".assumed .words")).has(soup)
}

fn open_sheet(code: Str, noun: Str) -> BrowserTab {
  tab = open_tab("/?room={code}")
  tab.click("Why {noun}?")
  tab
}

// Reads the marks on the sentence about spares, with an assumption's words in place of its letter.
fn behind_spares(tab: BrowserTab) -> List<Text> {
  letters = tab.texts(css(".assumed .claim .disc"))
  tab.texts(css(".spares .disc")).map(mark => {
    if letters.find(mark) is some(at) { tab.texts(css(".assumed .words"))[at] } else { mark }
  })
}

test "a spare cat is put down to both of the places where its feathers are" {
  tab = open_sheet("ollo.cat-inside-feathers.feathers-inside-room", "the cat")
  expect tab.texts(css(".said .disc")) == ["1", "2"] and tab.has_text(css(".spares"), "1 spare.")
  expect behind_spares(tab) == ["1", "2", "Feathers are inside the cup."]
}

test "a cat with no spare has no sentence about them, and no card for one" {
  tab = open_sheet("ollo.cat-inside-feathers", "the cat")
  expect tab.count(css(".spares")) == 0 and tab.texts(css(".said .disc")) == ["1"]
  expect tab.texts(css(".assumed .words")) == [
    "Feathers are inside the cup.",
    "The cat is bigger than you.",
    "You are bigger than the lamp.",
  ]
}

test "an assumption that only causes a spare has a card" {
  tab = open_sheet("ollo.cat-inside-water.water-inside-cup", "the cat")
  expect behind_spares(tab) == ["1", "2", "Water is inside the room."]
}

test "a statement that they had already deduced is listed for the spare that it causes" {
  tab = open_sheet("ollo.lamp-inside-cat.cat-inside-cup.cup-inside-bed.cat-inside-bed", "the lamp")
  expect tab.texts(css(".said .disc")) == ["1", "2", "3", "4"]
  expect tab.has_text(css(".spares"), "1 spare.") and behind_spares(tab) == ["1", "2", "3", "4"]
}

test "a spare's marks include what prompted an assumption, and not what was set aside" {
  code = "ollo.cat-inside-snow.snow-inside-cat.you-needs-snow.snow-inside-bath.bath-bigger-cup"
  tab = open_sheet(code, "the cat")
  expect behind_spares(tab) == ["1", "3", "4", "Snow is inside the bed."]
}

test "a cat in three places has two spares, and an arrow for each copy" {
  tab = open_sheet("ollo.cat-inside-bed.cat-inside-bath.cat-inside-cup", "the cat")
  expect tab.has_text(
    css(".spares"),
    "That takes being in 3 places at once, so they made 2 spares.",
  )
  expect behind_spares(tab) == ["1", "2", "3"] and tab.count(css(".pointer")) == 3
}

test "stuff in three places has an arrow for each, but no spares" {
  tab = open_sheet("ollo.soup-inside-cup.soup-inside-bath", "soup")
  expect tab.count(css("[data-thing=soup]")) == 3 and tab.count(css(".pointer")) == 3
  expect tab.count(css(".spares")) == 0
}

test "an evening's statement can make a spare without changing a guess" {
  tab = open_sheet("thrum.cat-inside-cup.cup-inside-bed.monday-cat-inside-bed", "the cat")
  expect tab.count(css("[data-thing=cat]")) == 1 and tab.count(css(".spares")) == 0
  tab.click("Close")
  turn_to(tab, "Tuesday")
  expect tab.is_visible("No guess changed.") and tab.count(css("[data-thing=cat]")) == 2

  tab.click("Why the cat?")
  expect tab.has_text(css(".spares"), "1 spare.") and behind_spares(tab) == ["1", "2", "3"]
  expect tab.texts(css(".said li:last-child :is(.disc, small)")) == ["3", "Said on Monday evening."]
}
