import ../picture/layout { lay_out }
import ../rules/helpers { Length, believing, conversation, say, without_repeats }
import ../rules/paths { follows }
import ../rules/room { Room, build, furnish }
import ../rules/words { Statement }
import ./peoples { People }
import ./visits { home_of }

test "a fact that was deduced and then said is one conclusion, with both marks" {
  home = home_of(:ollo, ["lamp inside you", "you bigger lamp"])
  conclusions = account_for(:lamp, home).conclusions.filter(it => it.fact == say("you bigger lamp"))
  expect conclusions.map(it => it.marks.join(" ")) == ["1 2"]
}

fn spare_marks_on(account: Account) -> List<Text> { account.spares?.marks else [] }

test "every card is used by a conclusion, a spare or a changed guess, and every mark names one" (
  people: People,
  seed: u32,
) {
  home = people.build_home(conversation(seed))
  for thing, _ in home.room.furnishings {
    account = account_for(thing, home)
    marks = account.cards.map(card => card.mark)
    expect not marks.is_empty() and Set.of(marks).size == marks.size
    used = account.conclusions.flat_map(it => it.marks)
      + spare_marks_on(account)
      + account.given_up.map(it => it.responsible)
      + account.cards.filter_map(it => it.assumption?.responsible)
    expect Set.of(used) == Set.of(marks)
    expect marks.all(it => it[0] is '1'..='9' | 'A'..='Z')
  }
}

test "with each people, the cards on a sheet are enough to build its furnishing again" (
  people: People,
  seed: u32,
  length: Length,
) {
  home = people.build_home(conversation(seed)[..length])
  for thing, furnishing in home.room.furnishings {
    account = account_for(thing, home)
    traced = account.conclusions.flat_map(it => it.marks)
    for cards in [account.cards, account.cards.filter(it => traced.has(it.mark))] {
      expect furnish(thing, believing(cards.map(it => it.fact)).steps) == furnishing
    }

    // Each conclusion also follows from just the cards that it's marked with.
    for conclusion in account.conclusions {
      cards = account.cards.filter(it => conclusion.marks.has(it.mark))
      expect follows(conclusion.fact, cards.filter_map(it => Statement.of(it.fact)))
    }
  }
}

fn copies_of(thing: Thing, room: Room) -> Int { lay_out(room).count(it => it.thing == thing) }

test "the cards on a solid's sheet are enough to build each of its spares again" (
  people: People,
  seed: u32,
  length: Length,
) {
  home = people.build_home(conversation(seed)[..length])
  for thing in home.room.furnishings.keys().filter(it => it.kind == :solid) {
    again = build(believing(account_for(thing, home).cards.map(it => it.fact)))
    expect copies_of(thing, again) == copies_of(thing, home.room)
  }
}

test "a sheet tells of spares just when a solid is drawn more than once, and counts every copy" (
  people: People,
  seed: u32,
  length: Length,
) {
  home = people.build_home(conversation(seed)[..length])
  for thing in Thing.all {
    drawn = copies_of(thing, home.room)
    expected = if thing.kind == :solid and drawn > 1 { some(drawn) } else { none }
    expect account_for(thing, home).spares?.copies == expected
  }
}

test "the spares of a solid's holders multiply its own" {
  said = [
    "cat inside cup", "cat inside lamp", "cup inside bed", "cup inside bath", "bed inside water",
    "water inside room", "water inside bath",
  ]
  home = home_of(:ollo, said)
  expect account_for(:cat, home).spares?.copies == 4 and copies_of(:cat, home.room) == 4
}

// This model walks outward through the built room, and owes nothing to what was deduced.
fn ways_out(thing: Thing, room: Room) -> List<Fact> {
  holders = room.furnishings.get(thing)?.holders else []
  holders.flat_map(object => {
    [Fact { subject: thing, relation: :inside, object }] + ways_out(object, room)
  })
}

test "spares are marked with just what puts the copies where they are, and what prompted that" (
  people: People,
  seed: u32,
  length: Length,
) {
  home = people.build_home(without_repeats(conversation(seed)[..length]))
  steps = home.beliefs.steps
  for thing in Thing.all {
    account = account_for(thing, home)
    has_sentence = thing.kind == :solid and copies_of(thing, home.room) > 1
    placed = if has_sentence { ways_out(thing, home.room) } else { [] }
    cues = steps.filter(it => placed.has(it.fact)).filter_map(it => {
      if it.reason is :assumed(_, cue) { cue } else { none }
    })

    expected = placed + premises_behind(steps, cues).map(it => it.fact)
    expect expected.all(fact => account.cards.count(it => it.fact == fact) == 1)
    expect spare_marks_on(account)
      == account.cards.filter(it => expected.has(it.fact)).map(it => it.mark)
  }
}

fn numbers_on(account: Account) -> List<Int> { account.cards.filter_map(it => it.mark.to_int()) }

test "a furnishing that lists no statement is fitted out as for a silent guest" (
  people: People,
  seed: u32,
  length: Length,
) {
  home = people.build_home(conversation(seed)[..length])
  silent = people.build_home([])
  for thing in Thing.all.filter(it => numbers_on(account_for(it, home)).is_empty()) {
    (mine, theirs) = (furnish(thing, home.beliefs.steps), furnish(thing, silent.beliefs.steps))
    expect mine.contents == theirs.contents and mine.holders == theirs.holders
    expect mine.suppliers == theirs.suppliers and mine.feared_by == theirs.feared_by
  }
}

test "a statement that was set aside is never listed" (people: People, seed: u32) {
  home = people.build_home(conversation(seed))
  for thing in Thing.all {
    for number in numbers_on(account_for(thing, home)) {
      expect home.hearing.reports[number - 1] is none
    }
  }
}

// This model sends the statements one at a time, and watches each guess come and go.
data Turn { guess: Fact, number: Int, is_new: Bool }

fn turns_in(people: People, said: [Statement]) -> List<Turn> {
  silent = people.build_home([])
  var before = silent, last_changed = Map<Fact, Int>()
  for index in 0..said.size {
    after = people.build_home(said[..=index])
    for instinct in people.instincts() {
      if believes(before, instinct.guess) != believes(after, instinct.guess) {
        last_changed[instinct.guess] = index + 1
      }
    }

    before = after
  }

  var turns = List<Turn>()
  for guess, number in last_changed {
    is_given_up = assumes(silent, guess) and not believes(before, guess)
    is_new = assumes(before, guess) and not believes(silent, guess)
    if is_given_up or is_new { turns.push(Turn { guess, number, is_new }) }
  }

  turns
}

fn believes(home: Home, fact: Fact) -> Bool { home.beliefs.steps.any(it => it.fact == fact) }

fn assumes(home: Home, fact: Fact) -> Bool {
  home.beliefs.steps.any(it => it.fact == fact and it.reason is :assumed(_, _))
}

test "the statements listed are those argued from and those responsible, once each and in order" (
  people: People,
  seed: u32,
  length: Length,
) {
  said = conversation(seed)[..length]
  home = people.build_home(said)
  turns = turns_in(people, said)
  for thing in Thing.all {
    account = account_for(thing, home)
    marks = account.conclusions.flat_map(it => it.marks) + spare_marks_on(account)
    argued_from = marks.filter_map(it => it.to_int())
    responsible = turns.filter(it => it.guess.mentions(thing)).map(it => it.number)
    expect numbers_on(account) == Set.of(argued_from + responsible).keys().sorted()
    for card in account.cards {
      if card.mark.to_int() is some(number) { expect card.fact == said[number - 1] }
    }
  }
}

test "each given-up and new guess is on the sheets of the things it mentions, and no others" (
  people: People,
  seed: u32,
  length: Length,
) {
  said = conversation(seed)[..length]
  home = people.build_home(said)
  turns = turns_in(people, said)
  for thing in Thing.all {
    account = account_for(thing, home)
    given_up = account.given_up.map(it => (it.fact, it.responsible, false))
    new = account.cards.filter_map(it => (it.fact, try it.assumption?.responsible, true))
    expected =
      turns.filter(it => it.guess.mentions(thing)).map(it => (it.guess, "{it.number}", it.is_new))
    expect (given_up + new).size == expected.size and Set.of(given_up + new) == Set.of(expected)
  }
}

fn given_up_on(thing: Thing, people: People, said: [Str]) -> List<Text> {
  account_for(thing, home_of(people, said)).given_up
    .map(it => "{it.fact.clause()} ({it.responsible})")
}

test "a guess that went, came back and went again is put down to the last change" {
  // The second statement brings the snow back, since it's in the lamp, in you, in the cup.
  said = ["air inside cup", "lamp inside you", "cup fears you", "bed warmer cat"]
  expect given_up_on(:cup, :thrum, said[..1]) == ["snow is inside the cup (1)"]
  expect given_up_on(:cup, :thrum, said[..2]) == []
  expect given_up_on(:cup, :thrum, said)
    == ["snow is inside the cup (3)", "you are inside the cup (3)"]
}

test "of two statements that would each have stopped a guess, the one that did is named" {
  said = ["you fears water", "cat fears water"]
  expect given_up_on(:room, :ollo, said) == ["water is inside the room (1)"]
  expect given_up_on(:room, :ollo, said.reversed()) == ["water is inside the room (1)"]
}
