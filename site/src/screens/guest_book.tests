import test_tabs { css, open_tab, role }
import ./player {
  arrive_having_said, contact_ollo, days_marked_good, go_on_to, have_a_word, send_all,
}

with test_tabs

test "the guest book adds up the week, and says what became of each statement" {
  tab = arrive_having_said(:ollo, ["air inside room", "you fears air", "fire inside lamp"])
  go_on_to(tab, "Guest book")
  expect tab.is_visible("2 good days out of 7")
  expect days_marked_good(tab) == ["Monday", "Saturday"]
  expect tab.texts(css(".guest-book .words"))
    == ["Air is inside the room.", "You fear air.", "Fire is inside the lamp."]
  expect tab.texts(css(".guest-book small")) == ["honored", "set aside", "honored"]

  // They fill three vessels, put you to bed, cage the host, warm the water and size five things.
  // The bed's size isn't assumed, since it follows from your being in it.
  expect tab.is_visible("They filled in the rest with 11 assumptions.")
}

test "a link shows the room to a friend, without touching their own game" {
  set_time_limit(120s)
  tab = arrive_having_said(:varrow, ["you needs soup", "cat inside cup"])
  go_on_to(tab, "Guest book")
  tab.click("Copy a link to it")
  address = "/?room=varrow.you-needs-soup.cat-inside-cup"
  expect tab.copied() is some(link) and link.starts_with("http") and link.ends_with(address)

  friend = open_tab("/", browser: "friend")
  friend.click("Send 11 pulses")
  send_all(friend, ["bees inside bed"])
  friend.visit(address)
  expect friend.is_visible("A week with the Varrow of Epsilon Eridani")
  expect friend.count(css("[data-thing=cup] > [data-thing=cat]")) == 1
  friend.click("Play for yourself")
  expect friend.texts(css(".sent .words")) == ["Bees are inside the bed."]
}

test "a damaged link says so, as does one that repeats a statement" {
  code =
    each("ollo.you-needs", "varrow.air-inside-room.air-inside-room", "ollo.sunday-air-inside-room")
  tab = open_tab("/?room={code}")
  expect tab.has_text(css(".toast"), "That link to a room is damaged, so here's your own game.")
  expect tab.is_visible("Pulses from Tau Ceti") and tab.address() == "/"
}

test "the guest book names each evening, and counts the days as they were lived" {
  tab = arrive_having_said(:ollo, ["air inside room"])
  go_on_to(tab, "Tuesday")
  have_a_word(tab, "feathers inside bed")
  go_on_to(tab, "Saturday")
  have_a_word(tab, "you fears air")
  go_on_to(tab, "Guest book")
  expect tab.is_visible("1 good day out of 7")
  expect tab.texts(css(".guest-book :is(.disc, .when, small)"))
    == ["1", "honored", "2", "Tuesday evening", "honored", "3", "Saturday evening", "set aside"]

  tab.click("Back to Earth")
  tab.click("Fly home")
  expect tab.texts(css(".star.ollo .best")) == ["Best week: 1 of 7"]
}

test "flying home on Thursday doesn't count the Friday that was just mended" {
  tab = arrive_having_said(:ollo, ["soup inside cup", "you bigger cup"])
  go_on_to(tab, "Wednesday")
  have_a_word(tab, "you bigger cat")
  go_on_to(tab, "Thursday")
  have_a_word(tab, "cat inside bed")
  expect tab.count(css("[data-thing=cup] > [data-thing=cat]")) == 1
  tab.click("Answer another star")
  tab.click("Fly home")
  expect tab.texts(css(".star.ollo .best")) == ["Best week: 1 of 7"]
}
