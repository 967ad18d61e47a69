import test_tabs { css, open_tab }
import ./screens/player { arrive_having_said, send_all }

with test_tabs

test "flying home from a room that you've already left doesn't erase your next game" {
  tab = arrive_having_said(:ollo, ["air inside room"])
  tab.click("Answer another star")

  other = open_tab("/")
  other.click("Answer another star")
  other.click("Fly home")
  other.click("Send 11 pulses")
  send_all(other, ["you needs soup", "you needs air"])

  tab.click("Fly home")
  expect other.texts(css(".sent .words")) == ["You need soup.", "You need air."]
}
