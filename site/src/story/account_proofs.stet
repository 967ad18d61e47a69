// Proves that a sheet's marks tell its cards apart, and that every source has a card.
part of account

spec fn is_letter(text: Str, rank: Size) -> Bool {
  rank <= 255 - 65 and text == "{Char(u8(65 + rank))}"
}

spec fn is_mark_of(premise: Step, text: Str, assumed: [Step]) -> Bool {
  if premise.reason is :told(index) { return text == "{index + 1}" }
  assumed.find(premise) is some(rank) and is_letter(text, rank)
}

spec fn are_marks_of(premises: [Step], marks: [Text], assumed: [Step]) -> Bool {
  marks.size == premises.size
    and every i, premise in premises { is_mark_of(premise, marks[i], assumed) }
}

spec fn are_cards_for(cards: [Card], bearing: Bearing, assumed: [Step], home: Home) -> Bool {
  said = bearing.statements
  cards.size == said.size + assumed.size
    and (every i, index in said {
      index < home.hearing.statements.size
        and cards[i]
          == Card { mark: "{index + 1}", fact: home.hearing.statements[index], assumption: none }
    })
    and (every i, guess in assumed {
      is_letter(cards[said.size + i].mark, i) and shows(cards[said.size + i], guess, home, bearing)
    })
}

proof fn marks_name_cards(
  conclusion: Conclusion,
  thing: Thing,
  cards: [Card],
  bearing: Bearing,
  assumed: [Step],
  home: Home,
) {
  spec steps = home.beliefs.steps
  spec goals = positions_of(conclusion.fact, thing, steps)

  require are_cards_for(cards, bearing, assumed, home)
  require are_marks_of(premises_behind(steps, goals), conclusion.marks, assumed)
  require every premise in premises_behind(steps, findings(steps, thing)) {
    if premise.reason is :told(index) {
      bearing.statements.has(index)
    } else {
      assumed.has(premise)
    }
  }

  claim is_marked(conclusion, thing, cards, home, bearing)

  premises_within(steps, goals, findings(steps, thing))
  prove every i, premise in premises_behind(steps, goals) {
    cards.any(card => card.mark == conclusion.marks[i] and shows(card, premise, home, bearing))
  } by {
    has_card(premise, conclusion.marks[i], cards, bearing, assumed, home)
  }
}

proof fn has_card(
  premise: Step,
  text: Str,
  cards: [Card],
  bearing: Bearing,
  assumed: [Step],
  home: Home,
) {
  require are_cards_for(cards, bearing, assumed, home) and home.beliefs.steps.has(premise)
  require if premise.reason is :told(index) {
    bearing.statements.has(index)
  } else {
    assumed.has(premise)
  }

  require is_mark_of(premise, text, assumed)
  claim cards.any(card => card.mark == text and shows(card, premise, home, bearing))
}

proof fn marks_differ(cards: [Card], bearing: Bearing, assumed: [Step], home: Home) {
  spec said = bearing.statements

  require are_cards_for(cards, bearing, assumed, home)
  require every i in 1..said.size { said[i - 1] < said[i] }

  claim has_distinct_marks(cards)
}
