// The cards on a furnishing's sheet, one for each statement and assumption that had a bearing on
// it.
import ../rules/bearing { Bearing }
import ../rules/beliefs { Step }
import ../rules/home { Home }
import ../rules/words { Fact }

// `mark` is a statement's number, or a letter for an assumption.
pub data Card { key mark: Text, fact: Fact, assumption: Assumption? }

// If the guess is a new one about this furnishing, `responsible` marks the statement behind it.
pub data Assumption { gap: Text, nature: Text, cue: Fact?, responsible: Text? }

// Whether a card shows a premise. A statement has its number, counting from one. An assumption has
// its instinct's reason and cue, and names the responsible statement just if it's a new guess.
pub spec fn shows(card: Card, premise: Step, home: Home, bearing: Bearing) -> Bool {
  card.fact == premise.fact and match (premise.reason, card.assumption) {
    (:told(index), none) => card.mark == "{index + 1}"
    (:assumed(index, _), some(shown)) => index < home.instincts.size
      and shown.nature == home.instincts[index].nature
      and shown.cue == home.instincts[index].cue
      and (shown.responsible is none) == not bearing.new.any(it => it.guess == card.fact)
      and every it in bearing.new {
        it.guess != card.fact or shown.responsible == "{it.statement + 1}"
      }
    else => false
  }
}

pub spec fn has_distinct_marks(cards: [Card]) -> Bool {
  every later in 0..cards.size {
    every earlier in 0..later { cards[earlier].mark != cards[later].mark }
  }
}

spec fn is_letter(text: Str, rank: Size) -> Bool {
  rank <= 255 - 65 and text == "{Char(u8(65 + rank))}"
}

// Whether there's a numbered card for each statement, and then a lettered one for each assumption.
spec fn are_cards_for(cards: [Card], home: Home, bearing: Bearing, assumed: [Step]) -> Bool {
  said = bearing.statements
  cards.size == said.size + assumed.size
    and (every i, index in said {
      index < home.hearing.statements.size
        and cards[i]
          == Card { mark: "{index + 1}", fact: home.hearing.statements[index], assumption: none }
    })
    and (every i, guess in assumed {
      is_letter(cards[said.size + i].mark, i) and shows(cards[said.size + i], guess, home, bearing)
    })
}

// One sheet's cards, with what they were made from, so that it can say which card shows a premise.
pub type Deck {
  pub readonly home: read Home,
  pub readonly bearing: read Bearing,
  pub readonly assumed: List<Step>,
  pub readonly cards: List<Card>,
}
  claim are_cards_for(@cards, @home, @bearing, @assumed)

pub fn Deck.new(home: Home, bearing: Bearing, take assumed: List<Step>) -> Deck {
  proved require every step in assumed { step.reason is :assumed(_, _) }
  proved require every i in 1..bearing.statements.size {
    bearing.statements[i - 1] < bearing.statements[i]
  }

  proved require every one in bearing.new {
    every other in bearing.new { one.guess != other.guess or one == other }
  }

  claim identical(result.home, home) and result.bearing == bearing and result.assumed == assumed
  claim has_distinct_marks(result.cards)

  var cards = bearing.statements.map(index => {
    Card { mark: number(index), fact: home.hearing.statements[index], assumption: none }
  })

  for rank, guess in assumed {
    invariant are_cards_for(cards, home, bearing, assumed[..rank])

    cards.push(Card {
      mark: letter(rank),
      fact: guess.fact,
      assumption: assumption(guess, home, bearing),
    })
  }

  Deck { home, bearing, assumed, cards }
}

pub spec fn Deck.has_card_for(self, premise: Step) -> Bool {
  @home.beliefs.steps.has(premise)
    and if premise.reason is :told(index) {
      @bearing.statements.has(index)
    } else {
      @assumed.has(premise)
    }
}

// Whether the card that has this mark shows the premise.
pub spec fn Deck.is_mark_of(self, mark: Str, premise: Step) -> Bool {
  @cards.any(card => card.mark == mark and shows(card, premise, @home, @bearing))
}

pub fn Deck.marks_of(self, premises: [Step]) -> List<Text> {
  proved require every premise in premises { @has_card_for(premise) }
  claim result.size == premises.size
  claim every i, premise in premises { @is_mark_of(result[i], premise) }

  premises.map(premise => @mark_of(premise))
}

fn Deck.mark_of(self, premise: Step) -> Text {
  proved require @has_card_for(premise)
  claim @is_mark_of(result, premise)

  if premise.reason is :told(index) { return number(index) }
  letter(@assumed.find(premise) else panic("whatever is marked has a card"))
}

pub fn number(statement: Size) -> Text { "{statement + 1}" }

fn letter(rank: Size) -> Text { "{Char('A' + u8(rank))}" }

fn assumption(premise: Step, home: Home, bearing: Bearing) -> Assumption? {
  :assumed(index, _) = premise.reason else return none
  instinct = home.instincts[index]
  responsible =
    bearing.new.first_where(it => it.guess == premise.fact).map(it => number(it.statement))
  Assumption { gap: gap(premise.fact), nature: instinct.nature, cue: instinct.cue, responsible }
}

// Returns the question that a guess answers.
fn gap(guess: Fact) -> Text {
  (subject, object) = (guess.subject.noun, guess.object.noun)
  match guess.relation {
    :inside if guess.subject.kind == :stuff => "what fills {object}"
    :inside => "where to keep {subject}"
    :bigger => "which is bigger, {subject} or {object}"
    :warmer => "which is warmer, {subject} or {object}"
    :needs | :fears => "what {object} means to {subject}"
  }
}
