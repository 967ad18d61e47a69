import test_tabs { css, role }
import ./player { arrive_having_said, numbers_in }

with test_tabs

test "each day tells what's in the room, and points at it" {
  tab = arrive_having_said(:ollo, ["air inside room", "you needs soup"])
  expect tab.texts(css(".diary li")) == [
    "The room is full of air. You take off your helmet and try some. It's excellent.",
    "A hose runs from soup to you, so that there's never a shortage.",
  ]
  expect tab.attribute(css("[data-thing=you] .mouth"), "d") == "M43 33 Q50 41 57 33"

  tab.click("On to Tuesday")
  expect tab.texts(css(".diary .mishap"))
    == ["It's filled with soup. Someone has turned down the skin at one corner."]
  expect tab.has_text(css(".closing"), "You lie awake.")
  expect tab.attribute(css(".pointer"), "data-pointer") == "bed"
  expect tab.attribute(css("[data-thing=you] .mouth"), "d") != "M43 33 Q50 41 57 33"
}

test "a day's tab shows how it went only once it has been read" {
  tab = arrive_having_said(:ollo, ["air inside room"])
  tab.click(css("[role=tab]", text: "Friday"))
  expect tab.texts(css("[role=tab]:has(.outcome)")) == ["Monday", "Friday"]
  expect tab.texts(css("[role=tab]:has(.poor)")) == ["Friday"]
}

test "leaving asks first, and goes back to the stars" {
  tab = arrive_having_said(:thrum, [])
  tab.click("Answer another star")
  tab.click("Stay")
  expect tab.is_visible("A week with the Thrum of Wolf 1061")
  tab.click("Answer another star")
  tab.click("Fly home")
  expect tab.is_visible("Pulses from Tau Ceti")
}

test "the diary's close-up is of the day's furnishing" {
  tab = arrive_having_said(:ollo, ["you bigger cup"])
  tab.click(css("[role=tab]", text: "Wednesday"))
  crop = numbers_in(tab, ".close-up", "viewBox")
  [x, y, scale] = numbers_in(tab, "[data-thing=cup] > .body", "transform")
    else panic("a transform has three numbers")
  side = scale * 100.0
  expect crop[0] <= x and x + side <= crop[0] + crop[2] and crop[2] < side * 1.5
  expect crop[1] <= y and y + side <= crop[1] + crop[3]
}
