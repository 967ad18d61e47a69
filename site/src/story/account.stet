// A furnishing's account of itself: what the aliens concluded about it, and from what.
import ../rules/bearing { Bearing, bearing_on, grounds_for }
import ../rules/beliefs { Step, knows }
import ../rules/evidence { findings, premises_behind, premises_within }
import ../rules/home { Home }
import ../rules/spares { copy_count, has_spares, placings }
import ../rules/words { Fact, Thing }

part account_proofs

// `mark` is a statement's number, or a letter for an assumption.
pub data Card { key mark: Text, fact: Fact, assumption: Assumption? }

// If the guess is a new one about this furnishing, `responsible` marks the statement behind it.
pub data Assumption { gap: Text, nature: Text, cue: Fact?, responsible: Text? }

// A guess that they'd have built for a silent guest, and the mark of the statement that stopped it.
pub data GivenUp { key fact: Fact, responsible: Text }

// `marks` names the cards that this one conclusion rests on.
pub data Conclusion { key fact: Fact, marks: List<Text> }

// `copies` counts the original too, and `marks` names the cards that put them where they are.
pub data Spares { copies: Int, marks: List<Text> }

pub data Account {
  conclusions: List<Conclusion>,
  spares: Spares?,
  given_up: List<GivenUp>,
  cards: List<Card>,
}

// Whether a card shows a premise. A statement has its number, counting from one. An assumption has
// its instinct's reason and cue, and names the responsible statement just if it's a new guess.
spec fn shows(card: Card, premise: Step, home: Home, bearing: Bearing) -> Bool {
  card.fact == premise.fact and match (premise.reason, card.assumption) {
    (:told(index), none) => card.mark == "{index + 1}"
    (:assumed(index, _), some(shown)) => index < home.instincts.size
      and shown.nature == home.instincts[index].nature
      and shown.cue == home.instincts[index].cue
      and (shown.responsible is none) == not bearing.new.any(it => it.guess == card.fact)
      and every it in bearing.new {
        it.guess != card.fact or shown.responsible == "{it.statement + 1}"
      }
    else => false
  }
}

spec fn has_distinct_marks(cards: [Card]) -> Bool {
  every later in 0..cards.size {
    every earlier in 0..later { cards[earlier].mark != cards[later].mark }
  }
}

// Whether a conclusion has the mark of a card for each premise that it rests on, and no other mark.
spec fn is_marked(
  conclusion: Conclusion,
  thing: Thing,
  cards: [Card],
  home: Home,
  bearing: Bearing,
) -> Bool {
  steps = home.beliefs.steps
  grounds = premises_behind(steps, positions_of(conclusion.fact, thing, steps))
  conclusion.marks.size == grounds.size and every i, premise in grounds {
    cards.any(card => card.mark == conclusion.marks[i] and shows(card, premise, home, bearing))
  }
}

// Whether each premise has a card with one of the marks, and each mark is on such a card.
spec fn mark_just(
  marks: [Text],
  premises: [Step],
  cards: [Card],
  home: Home,
  bearing: Bearing,
) -> Bool {
  (every premise in premises {
    cards.any(card => marks.has(card.mark) and shows(card, premise, home, bearing))
  })
    and every text in marks {
      any premise in premises {
        cards.any(card => card.mark == text and shows(card, premise, home, bearing))
      }
    }
}

pub fn account_for(thing: Thing, home: Home) -> Account {
  spec believed = home.beliefs.steps
  spec found = bearing_on(thing, home)
  spec guesses = grounds_for(thing, believed).filter(it => it.reason is :assumed(_, _))
  spec behind_spares = premises_behind(believed, placings(believed, thing))

  // The cards are the statements that had a bearing, in order, and then the traced assumptions.
  claim result.cards.size == found.statements.size + guesses.size
  claim every i, index in found.statements {
    result.cards[i]
      == Card { mark: "{index + 1}", fact: home.hearing.statements[index], assumption: none }
  }

  claim every i, guess in guesses {
    shows(result.cards[found.statements.size + i], guess, home, found)
  }

  claim has_distinct_marks(result.cards)

  // Each given-up guess has the number of the responsible statement.
  claim result.given_up.size == found.given_up.size
  claim every i, it in found.given_up {
    result.given_up[i] == GivenUp { fact: it.guess, responsible: "{it.statement + 1}" }
  }

  // The conclusions are all that's believed about the thing, once each, marked with their premises.
  claim every fact: Fact {
    result.conclusions.any(it => it.fact == fact)
      == (fact.mentions(thing) and knows(believed, fact))
  }

  claim every later in 0..result.conclusions.size {
    every earlier in 0..later {
      result.conclusions[earlier].fact != result.conclusions[later].fact
    }
  }

  claim every it in result.conclusions { is_marked(it, thing, result.cards, home, found) }

  // It tells of spares just if there are some. They have the mark of a card for each premise that
  // they rest on, and no other mark.
  claim (result.spares is not none) == has_spares(thing, believed)
  claim if result.spares is some(it) {
    mark_just(it.marks, behind_spares, result.cards, home, found)
  }

  steps = home.beliefs.steps
  assumed = grounds_for(thing, steps).filter(premise => premise.reason is :assumed(_, _))
  bearing = bearing_on(thing, home)
  cards = cards_for(bearing, assumed, home)
  conclusions = conclusions_about(thing, steps, assumed)
  spares = if has_spares(thing, steps) {
    marks = spare_marks_for(thing, cards, bearing, assumed, home)
    some(Spares { copies: copy_count(thing, home.room), marks })
  } else {
    none
  }

  proof marks_differ(cards, bearing, assumed, home)
  prove every it in conclusions { is_marked(it, thing, cards, home, bearing) } by {
    marks_name_cards(it, thing, cards, bearing, assumed, home)
  }

  Account {
    conclusions,
    spares,
    given_up: bearing.given_up.map(it => GivenUp {
      fact: it.guess,
      responsible: number(it.statement),
    }),
    cards,
  }
}

fn cards_for(bearing: Bearing, assumed: [Step], home: Home) -> List<Card> {
  proved require every step in assumed { step.reason is :assumed(_, _) }
  proved require every one in bearing.new {
    every other in bearing.new { one.guess != other.guess or one == other }
  }

  claim are_cards_for(result, bearing, assumed, home)

  var cards = bearing.statements.map(index => {
    Card { mark: number(index), fact: home.hearing.statements[index], assumption: none }
  })

  for rank, guess in assumed {
    invariant are_cards_for(cards, bearing, assumed[..rank], home)

    cards.push(Card {
      mark: letter(rank),
      fact: guess.fact,
      assumption: assumption(guess, home, bearing),
    })
  }

  cards
}

// The marks are in the same order as the cards.
fn spare_marks_for(
  thing: Thing,
  cards: [Card],
  bearing: Bearing,
  assumed: [Step],
  home: Home,
) -> List<Text> {
  spec behind = premises_behind(home.beliefs.steps, placings(home.beliefs.steps, thing))

  proved require are_cards_for(cards, bearing, assumed, home)
  proved require every premise in behind {
    if premise.reason is :told(index) {
      bearing.statements.has(index)
    } else {
      assumed.has(premise)
    }
  }

  claim mark_just(result, behind, cards, home, bearing)

  steps = home.beliefs.steps
  marks = marks_of(premises_behind(steps, placings(steps, thing)), assumed)
  prove every i, premise in behind {
    cards.any(card => card.mark == marks[i] and shows(card, premise, home, bearing))
  } by {
    has_card(premise, marks[i], cards, bearing, assumed, home)
  }

  cards.map(card => card.mark).filter(text => marks.has(text))
}

// Returns each fact once. What was built outright comes before what only follows from it.
fn facts_about(thing: Thing, steps: [Step]) -> List<Fact> {
  claim every fact: Fact {
    result.has(fact) == (fact.mentions(thing) and knows(steps, fact))
  }

  claim every later in 0..result.size {
    every earlier in 0..later { result[earlier] != result[later] }
  }

  in_order = findings(steps, thing).sorted_by(position => not steps[position].is_premise())
  Set.of(in_order.map(position => steps[position].fact)).keys()
}

// A fact can be there twice, if it was deduced and then said.
fn positions_of(fact: Fact, thing: Thing, steps: [Step]) -> List<Size> {
  claim every at: Size {
    result.has(at) == (at < steps.size and steps[at].fact == fact and fact.mentions(thing))
  }

  findings(steps, thing).filter(at => steps[at].fact == fact)
}

fn conclusions_about(thing: Thing, steps: [Step], assumed: [Step]) -> List<Conclusion> {
  claim result.map(it => it.fact) == facts_about(thing, steps)
  claim every fact: Fact {
    result.any(it => it.fact == fact) == (fact.mentions(thing) and knows(steps, fact))
  }

  claim every it in result {
    are_marks_of(premises_behind(steps, positions_of(it.fact, thing, steps)), it.marks, assumed)
  }

  var conclusions = List<Conclusion>()
  for fact in facts_about(thing, steps) {
    behind = premises_behind(steps, positions_of(fact, thing, steps))
    conclusions.push(Conclusion { fact, marks: marks_of(behind, assumed) })
  }

  conclusions
}

fn marks_of(premises: [Step], assumed: [Step]) -> List<Text> {
  claim are_marks_of(premises, result, assumed)

  premises.map(premise => mark(premise, assumed))
}

fn number(statement: Size) -> Text { "{statement + 1}" }

fn letter(rank: Size) -> Text { "{Char('A' + u8(rank))}" }

fn mark(premise: Step, assumed: [Step]) -> Text {
  if premise.reason is :told(index) { return number(index) }
  letter(assumed.find(premise) else panic("whatever is marked has a card"))
}

fn assumption(premise: Step, home: Home, bearing: Bearing) -> Assumption? {
  :assumed(index, _) = premise.reason else return none
  instinct = home.instincts[index]
  responsible =
    bearing.new.first_where(it => it.guess == premise.fact).map(it => number(it.statement))
  Assumption { gap: gap(premise.fact), nature: instinct.nature, cue: instinct.cue, responsible }
}

// Returns the question that a guess answers.
fn gap(guess: Fact) -> Text {
  (subject, object) = (guess.subject.noun, guess.object.noun)
  match guess.relation {
    :inside if guess.subject.kind == :stuff => "what fills {object}"
    :inside => "where to keep {subject}"
    :bigger => "which is bigger, {subject} or {object}"
    :warmer => "which is warmer, {subject} or {object}"
    :needs | :fears => "what {object} means to {subject}"
  }
}
