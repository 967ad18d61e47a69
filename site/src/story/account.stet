// A furnishing's account of itself: what the aliens concluded about it, and from what.
import ../rules/bearing { Bearing, bearing_on, grounds_for }
import ../rules/beliefs { Step, knows }
import ../rules/evidence { findings, premises_behind, premises_within }
import ../rules/home { Home }
import ../rules/spares { copy_count, has_spares, placings }
import ../rules/words { Fact, Thing }
import ./cards { Card, Deck, has_distinct_marks, number, shows }

// A guess that they'd have built for a silent guest, and the mark of the statement that stopped it.
pub data GivenUp { key fact: Fact, responsible: Text }

// `marks` names the cards that this one conclusion rests on.
pub data Conclusion { key fact: Fact, marks: List<Text> }

// `copies` counts the original too, and `marks` names the cards that put them where they are.
pub data Spares { copies: Int, marks: List<Text> }

pub data Account {
  conclusions: List<Conclusion>,
  spares: Spares?,
  given_up: List<GivenUp>,
  cards: List<Card>,
}

// Whether a conclusion has the mark of a card for each premise that it rests on, and no other mark.
spec fn is_marked(
  conclusion: Conclusion,
  thing: Thing,
  cards: [Card],
  home: Home,
  bearing: Bearing,
) -> Bool {
  steps = home.beliefs.steps
  grounds = premises_behind(steps, positions_of(conclusion.fact, thing, steps))
  conclusion.marks.size == grounds.size and every i, premise in grounds {
    cards.any(card => card.mark == conclusion.marks[i] and shows(card, premise, home, bearing))
  }
}

// Whether each premise has a card with one of the marks, and each mark is on such a card.
spec fn mark_just(
  marks: [Text],
  premises: [Step],
  cards: [Card],
  home: Home,
  bearing: Bearing,
) -> Bool {
  (every premise in premises {
    cards.any(card => marks.has(card.mark) and shows(card, premise, home, bearing))
  })
    and every text in marks {
      any premise in premises {
        cards.any(card => card.mark == text and shows(card, premise, home, bearing))
      }
    }
}

pub fn account_for(thing: Thing, home: Home) -> Account {
  spec believed = home.beliefs.steps
  spec found = bearing_on(thing, home)
  spec guesses = grounds_for(thing, believed).filter(it => it.reason is :assumed(_, _))
  spec behind_spares = premises_behind(believed, placings(believed, thing))

  // The cards are the statements that had a bearing, in order, and then the traced assumptions.
  claim result.cards.size == found.statements.size + guesses.size
  claim every i, index in found.statements {
    result.cards[i]
      == Card { mark: "{index + 1}", fact: home.hearing.statements[index], assumption: none }
  }

  claim every i, guess in guesses {
    shows(result.cards[found.statements.size + i], guess, home, found)
  }

  claim has_distinct_marks(result.cards)

  // Each given-up guess has the number of the responsible statement.
  claim result.given_up.size == found.given_up.size
  claim every i, it in found.given_up {
    result.given_up[i] == GivenUp { fact: it.guess, responsible: "{it.statement + 1}" }
  }

  // The conclusions are all that's believed about the thing, once each, marked with their premises.
  claim every fact: Fact {
    result.conclusions.any(it => it.fact == fact)
      == (fact.mentions(thing) and knows(believed, fact))
  }

  claim every later in 0..result.conclusions.size {
    every earlier in 0..later {
      result.conclusions[earlier].fact != result.conclusions[later].fact
    }
  }

  claim every it in result.conclusions { is_marked(it, thing, result.cards, home, found) }

  // It tells of spares just if there are some. They have the mark of a card for each premise that
  // they rest on, and no other mark.
  claim (result.spares is not none) == has_spares(thing, believed)
  claim if result.spares is some(it) {
    mark_just(it.marks, behind_spares, result.cards, home, found)
  }

  bearing = bearing_on(thing, home)
  assumed = grounds_for(thing, home.beliefs.steps).filter(it => it.reason is :assumed(_, _))
  deck = Deck(home, bearing, assumed)
  Account {
    conclusions: conclusions_about(thing, deck),
    spares: spares_of(thing, deck),
    given_up: bearing.given_up.map(it => GivenUp {
      fact: it.guess,
      responsible: number(it.statement),
    }),
    cards: deck.cards,
  }
}

fn spares_of(thing: Thing, deck: Deck) -> Spares? {
  spec believed = deck.home.beliefs.steps
  spec behind = premises_behind(believed, placings(believed, thing))

  proved require every premise in behind { deck.has_card_for(premise) }
  claim (result is not none) == has_spares(thing, believed)
  claim if result is some(it) {
    mark_just(it.marks, behind, deck.cards, deck.home, deck.bearing)
  }

  steps = deck.home.beliefs.steps
  if not has_spares(thing, steps) { return none }
  marks = deck.marks_of(premises_behind(steps, placings(steps, thing)))
  in_order_of_cards = deck.cards.map(card => card.mark).filter(mark => marks.has(mark))
  Spares { copies: copy_count(thing, deck.home.room), marks: in_order_of_cards }
}

// Returns each fact once. What was built outright comes before what only follows from it.
fn facts_about(thing: Thing, steps: [Step]) -> List<Fact> {
  claim every fact: Fact {
    result.has(fact) == (fact.mentions(thing) and knows(steps, fact))
  }

  claim every later in 0..result.size {
    every earlier in 0..later { result[earlier] != result[later] }
  }

  in_order = findings(steps, thing).sorted_by(position => not steps[position].is_premise())
  Set.of(in_order.map(position => steps[position].fact)).keys()
}

// A fact can be there twice, if it was deduced and then said.
fn positions_of(fact: Fact, thing: Thing, steps: [Step]) -> List<Size> {
  claim every at: Size {
    result.has(at) == (at < steps.size and steps[at].fact == fact and fact.mentions(thing))
  }

  findings(steps, thing).filter(at => steps[at].fact == fact)
}

fn conclusions_about(thing: Thing, deck: Deck) -> List<Conclusion> {
  spec believed = deck.home.beliefs.steps

  proved require every premise in premises_behind(believed, findings(believed, thing)) {
    deck.has_card_for(premise)
  }

  claim result.map(it => it.fact) == facts_about(thing, believed)
  claim every fact: Fact {
    result.any(it => it.fact == fact) == (fact.mentions(thing) and knows(believed, fact))
  }

  claim every it in result { is_marked(it, thing, deck.cards, deck.home, deck.bearing) }

  steps = deck.home.beliefs.steps
  var conclusions = List<Conclusion>()
  for fact in facts_about(thing, steps) {
    positions = positions_of(fact, thing, steps)
    proof premises_within(steps, positions, findings(steps, thing))
    conclusions.push(Conclusion { fact, marks: deck.marks_of(premises_behind(steps, positions)) })
  }

  conclusions
}
