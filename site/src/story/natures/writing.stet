// Short ways to write down a people's instincts.
import ../../rules/instincts { Instinct }
import ../../rules/words { Relation, Statement, Thing, statement }

pub type Phrase = (Thing, Relation, Thing)

// When several kinds of stuff have a cue, the one that's earliest here is thought of first.
pub const every_stuff: List<Thing> = [:soup, :fire, :bees, :snow, :water, :feathers, :air]

pub fn assume(guess: Phrase, nature: Str, question: Str = "") -> Instinct {
  Instinct { guess: said(guess), nature, question }
}

pub fn on_cue(cue: Phrase, guess: Phrase, nature: Str, question: Str = "") -> Instinct {
  Instinct { guess: said(guess), cue: said(cue), nature, question }
}

fn said(phrase: Phrase) -> Statement {
  statement(phrase.0, phrase.1, phrase.2) else panic("an instinct has to be a statement")
}
