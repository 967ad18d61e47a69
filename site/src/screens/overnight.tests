import test_tabs { BrowserTab, css, open_tab, wait }
import ./player { turn_to }

with test_tabs

fn news_on(tab: BrowserTab, day: Str) -> List<Text> {
  turn_to(tab, day)
  tab.texts(css(".overnight :is(.disc, .words, p:not(.spoken))"))
}

test "only the morning after a statement opens with what was rebuilt" {
  tab = open_tab("/?room=ollo.air-inside-room.monday-feathers-inside-bed")
  expect news_on(tab, "Monday") == [] and news_on(tab, "Wednesday") == []
  expect news_on(tab, "Tuesday") == [
    "2",
    "Feathers are inside the bed.",
    "They dropped 1 guess:",
    "Soup is inside the bed.",
    "They took up no guesses.",
  ]
  expect tab.texts(css(".diary header + section h3")) == ["Overnight"]
}

test "a guess can be taken up one night and dropped the next" {
  tab = open_tab(
    "/?room=ollo.soup-inside-cup.you-bigger-cup.wednesday-you-bigger-cat.thursday-cat-inside-bed"
  )
  expect news_on(tab, "Thursday") == [
    "3", "You are bigger than the cat.", "They dropped 1 guess:", "The cat is bigger than you.",
    "They took up 1 guess:", "The cat is inside the cup.",
  ]
  expect news_on(tab, "Friday") == [
    "4",
    "The cat is inside the bed.",
    "They dropped 1 guess:",
    "The cat is inside the cup.",
    "They took up no guesses.",
  ]
}

test "the morning says if the statement was set aside, or changed no guess" {
  tab = open_tab("/?room=ollo.air-inside-room.monday-you-fears-air.tuesday-soup-inside-bed")
  expect news_on(tab, "Tuesday")
    == ["2", "You fear air.", "It was set aside as a contradiction, so the room is as it was."]
  expect news_on(tab, "Wednesday") == ["3", "Soup is inside the bed.", "No guess changed."]
}

test "going on from a long page to another starts at the top of the morning" {
  set_time_limit(120s)
  tab = open_tab(
    "/?room=ollo.air-inside-room.you-bigger-cup.cat-inside-bed.monday-feathers-inside-bed.tuesday-soup-inside-cup.wednesday-water-inside-bath.thursday-you-bigger-cat.friday-fire-inside-lamp.saturday-you-needs-host"
  )
  tab.resize(each(320, 360, 1280), 640)
  for day in Day.all[1..] {
    tab.click("On to {day.label}")
    wait(1s)
    news = tab.bounding_box(css(".overnight"))
    expect tab.bounding_box(css(".diary h2")).y >= 0.0 and news.y + news.height <= 640.0
    expect not tab.overflows_horizontally(css("html"))
  }
}
