import test_tabs { BrowserTab, css, open_tab }
import ./rules/helpers { say }
import ./screens/player { arrive_having_said, compose, go_on_to, open_page, send_all, turn_to }
import ./screens/saves { open_save, save_by_hand, save_elsewhere, save_key }
import ./story/game { Stage }

with test_tabs

test "flying home from a room that you've already left doesn't erase your next game" {
  set_time_limit(120s)
  tab = arrive_having_said(:ollo, ["air inside room"])
  tab.click("Answer another star")

  other = open_tab("/")
  other.click("Answer another star")
  other.click("Fly home")
  other.click("Send 11 pulses")
  send_all(other, ["you needs soup", "you needs air"])

  tab.click("Fly home")
  expect other.texts(css(".sent .words")) == ["You need soup.", "You need air."]
}

// The moves that can't be taken back, each with the stage that offers it and the one it leads to.
table Move   | opener: Str           | yes: Str        | from: Stage | to: Stage {
  set_out    | "Set out early"       | "Go anyway"     | :writing    | :visiting
  start_over | "Start over"          | "Forget it all" | :writing    | :listening
  fly_home   | "Answer another star" | "Fly home"      | :visiting   | :listening
}

fn game_at(stage: Stage, people: People, said: [Str]) -> Game {
  var made = Game()
  if stage != :listening { made.make_contact(people) }
  for text in said { made.send(say(text)) }
  if stage == :visiting { made.set_out() }
  made
}

fn saved_in(tab: BrowserTab) -> Saved {
  json.try_decode<Saved>(tab.stored(:local, save_key) else "") else panic("nothing is saved")
}

test "a yes acts on the game that was asked about, and never on any other" {
  set_time_limit(300s)
  move = each(Move.all)
  asked = game_at(move.from, :ollo, ["you needs soup"])
  tab = open_tab("/")
  save_elsewhere(tab, json.encode(Saved { game: asked }))
  tab.click(move.opener)

  // Another tab saves one of these meanwhile, and the news may not have arrived yet.
  meanwhile = Saved {
    game: each(
      game_at(move.from, :thrum, ["you needs soup"]),
      game_at(move.from, :ollo, ["you needs air"]),
      game_at(move.from, :ollo, ["you needs soup", "you needs air"]),
      game_at(:writing, :ollo, ["you needs soup"]),
      game_at(:visiting, :ollo, ["you needs soup"]),
      Game(),
    ),
  }

  save_elsewhere(tab, json.encode(meanwhile), is_heard: each(true, false))
  tab.click(move.yes)

  if meanwhile.game == asked {
    expect saved_in(tab).game == game_at(move.to, :ollo, ["you needs soup"])
  } else {
    expect saved_in(tab) == meanwhile
  }

  expect tab.count(css(".toast")) == Int(meanwhile.game != asked)
}

test "a saved game is scored by today's rules, and a better week that's saved with it is kept" {
  said = ["air inside room", "fire inside air", "you warmer room"]
  best = `[{"people":"thrum","good_days":1}]`
  tab = open_save(save_by_hand(said, `"stage":"visiting","people":"thrum"`, best_weeks: best))
  tab.click("Guest book")
  expect tab.is_visible("0 good days out of 7")
  tab.click("Answer another star")
  tab.click("Fly home")
  expect tab.texts(css(".star.thrum .best")) == ["Best week: 1 of 7"]
}

test "a visit that was saved before there were evenings opens as a finished week" {
  visit = `"people":"ollo","stage":"visiting"`
  best = `[{"people":"ollo","good_days":4},{"people":"thrum","good_days":2}]`
  tab = open_save(save_by_hand(["air inside room"], visit, best_weeks: best))
  expect tab.is_visible("1 good day out of 7")
  for day in ["Sunday", "Monday", "Thursday"] {
    turn_to(tab, day)
    expect open_page(tab) == day and tab.count(css(".evening")) == 0
  }

  tab.click("Answer another star")
  tab.click("Fly home")
  expect tab.texts(css(".star .best")) == ["Best week: 4 of 7", "Best week: 2 of 7"]
}

test "a tab that hasn't caught up can't end a day that it hasn't shown" {
  tab = arrive_having_said(:ollo, [])
  var meanwhile = saved_in(tab)
  meanwhile.game.end_day()
  save_elsewhere(tab, json.encode(meanwhile), is_heard: false)
  tab.click("On to Tuesday")
  expect saved_in(tab) == meanwhile and open_page(tab) == "Tuesday"
  expect tab.count(css(".toast")) == 1
}

test "a page that was open in the last week isn't shown early in the next" {
  tab = arrive_having_said(:ollo, [])
  go_on_to(tab, "Thursday")
  save_elsewhere(tab, json.encode(Saved { game: game_at(:visiting, :thrum, []) }))
  expect open_page(tab) == "Monday"
}

test "a word from a tab that hasn't caught up isn't a second that evening, or said on another" {
  tab = arrive_having_said(:ollo, [])
  tab.click("Have a word with your host")
  compose(tab, "you needs air")
  var meanwhile = saved_in(tab)
  if each(true, false) {
    meanwhile.game.say(say("you needs soup"))
  } else {
    meanwhile.game.end_day()
  }

  save_elsewhere(tab, json.encode(meanwhile), is_heard: false)
  tab.click("Say it")
  expect saved_in(tab) == meanwhile and tab.count(css(".toast")) == 1
}
