// Every copy of whatever is feared has a cage round it.
import test_tabs { BrowserTab }
import ../rules/words { Fact }
import ../screens/player { arrive_having_said }
import ./layout { Piece }
import ./ruler { surrounds }
import ./viewer { cage_at, fittings_with, frame_of }

with test_tabs

// It isn't enough to count the cages, since they might all be on one copy.
pub fn check_cages(tab: BrowserTab, premises: [Fact], pieces: [Piece]) {
  cages = fittings_with(tab, "data-cage").map(((name, cage)) => (name, cage_at(tab, cage)))
  for fact in premises.filter(it => it.relation == :fears) {
    for feared in pieces.filter(it => it.thing == fact.object) {
      expect cages.any(((name, cage)) => {
        name == fact.object.name
          and surrounds(cage, feared.frame)
          and cage.width < feared.frame.width + 20.0
      })
    }
  }
}

test "a cage stands round what's feared" {
  tab = arrive_having_said(:ollo, ["lamp needs cat", "you needs host", "cup fears bath"])
  (bath, cage) = (frame_of(tab, :bath), cage_at(tab, "[data-cage=bath]"))
  expect bath.x - 10.0 < cage.x < bath.x and bath.y - 10.0 < cage.y < bath.y
  expect bath.width < cage.width < bath.width + 20.0
}
