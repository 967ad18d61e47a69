import test_tabs { css, open_tab }
import ./rules/words { Thing }
import ./screens/player { arrive_having_said, contact_ollo, send_all }
import ./screens/saves { open_save, save_by_hand }

with test_tabs

test "the short game in README.md runs as it's told" {
  tab = contact_ollo()
  expect tab.texts(css(".question")).has("Do you sleep better with noodles, or without?")
  for label in ["Feathers", "inside", "Bed", "Send", "Set out early", "Go anyway"] {
    tab.click(label)
  }

  expect tab.has_text(css(".diary"), "The room is full of water.")
  tab.click("On to Tuesday")
  expect tab.has_text(css(".diary"), "It's filled with feathers, each one put in by hand.")
  tab.click("Why is it like this?")
  expect tab.texts(css(".conclusions li"))[..2]
    == ["Feathers are inside the bed. From 1", "You are inside the bed. From A"]
  expect tab.is_visible("What they didn't build")
  expect tab.texts(css(".given-up .words")) == ["Soup is inside the bed."]
}

test "left to themselves, the Ollo put you to bed in soup" {
  tab = contact_ollo()
  tab.click("Set out early")
  tab.click("Go anyway")
  expect tab.count(css("[data-thing=bed] > [data-thing=soup]")) == 1
  expect tab.count(css("[data-thing=bed] > [data-thing=you]")) == 1
}

test "a whole game on a phone, from the primes to a perfect week" {
  set_time_limit(120s)
  tab = open_tab("/")
  tab.resize(360, 740)
  expect not tab.overflows_horizontally(css("html"))
  tab.click("Send 11 pulses")
  send_all(tab, [
    "air inside room",
    "feathers inside bed",
    "soup inside cup",
    "you bigger cup",
    "water inside bath",
  ])
  send_all(tab, [
    "you bigger cat", "cat inside bed", "fire inside lamp", "you needs host", "cat needs you",
  ])
  expect tab.is_visible("You've cleared up everything that they've asked.")
  expect not tab.overflows_horizontally(css("html"))

  tab.click("Set out for Tau Ceti")
  for day in ["Tuesday", "Wednesday", "Thursday", "Friday", "Saturday", "Sunday"] {
    expect tab.count(css(".mishap")) == 0
    tab.click("On to {day}")
  }

  tab.click("Sign the guest book")
  expect tab.is_visible("7 good days out of 7")
  expect not tab.overflows_horizontally(css("html"))
}

// Saves a game by hand, with a statement about each thing, and counts those that the page shows.
fn sent_after_loading(things: [Thing]) -> Int {
  said = things.map(it => "you warmer {it.name}")
  open_save(save_by_hand(said.map(it => it[..]), `"stage":"writing"`)).count(css(".sent"))
}

test "a saved game with eleven statements isn't loaded" {
  expect sent_after_loading(Thing.all[1..=10]) == 10
  expect sent_after_loading(Thing.all[1..=11]) == 0
}

test "a saved game that repeats a statement isn't loaded" {
  expect sent_after_loading([:air, :cat, :bed]) == 3
  expect sent_after_loading([:air, :cat, :air]) == 0
}

test "a save that's cut short is kept aside, and a new game starts without a word" {
  tab = open_save(`{"game":`)
  expect tab.is_visible("Pulses from Tau Ceti") and tab.count(css(".toast")) == 0
  tab.click("Send 11 pulses")
  expect tab.is_visible("10 left") and tab.stored(:local, "guest-room.unread") == `{"game":`
}

test "clicking about at random breaks nothing" {
  set_time_limit(240s)
  contact_ollo().run_random_steps(60)
  arrive_having_said(:thrum, ["you inside soup", "cat fears bees"]).run_random_steps(60)
}

// Saves a visit by hand, with two statements, and says whether the page opens it.
fn loads_visit(fields: Str) -> Bool {
  tab = open_save(save_by_hand(["you needs air", "you needs snow"], fields))
  not tab.is_visible("Pulses from Tau Ceti")
}

test "a saved game whose evenings couldn't have happened isn't loaded" {
  expect loads_visit(`"stage":"visiting","evenings":["monday","friday"],"today":"friday"`)
  expect not loads_visit(
    each(
      `"stage":"visiting","evenings":["friday","monday"]`,
      `"stage":"visiting","evenings":["monday","monday"]`,
      `"stage":"visiting","evenings":["sunday"]`,
      `"stage":"visiting","evenings":["monday","tuesday","friday"]`,
      `"stage":"visiting","evenings":["friday"],"today":"thursday"`,
      `"stage":"writing","evenings":["monday"]`,
    )
  )
}
