// The whole of the aliens' work: they hear you, fill the gaps, and build.
import ./beliefs { Beliefs, Step, covers, knows }
import ./hearing { Hearing, hear_all }
import ./instincts { Instinct, answers, before_turn, fill_gaps, had_its_turn, is_refuted }
import ./room { Room, build, furnish }
import ./words { Fact, Statement, Thing }

pub type Home {
  pub readonly hearing: Hearing,
  pub readonly instincts: List<Instinct>,
  pub readonly beliefs: Beliefs,
  pub readonly room: Room,
}
  // The room honors every statement, unless the aliens reported a contradiction.
  claim every i, statement in @hearing.statements {
    @hearing.reports[i] is not none or @room.honors(statement)
  }
  // It honors their guesses too.
  claim every step in @beliefs.steps { not step.is_premise() or @room.honors(step.fact) }
  // It has no contents, hose or cage but those that you asked for or they assumed.
  claim every fact: Fact {
    not @room.has_fitting(fact)
      or @beliefs.steps.any(step => step.is_premise() and step.fact == fact)
  }
  // Nothing is assumed about a question that your statements answer. They may do that by deduction,
  // unless it's what fills a thing.
  claim every step in @beliefs.steps {
    step.reason is not :assumed(_, _)
      or every known in @hearing.beliefs.steps { not answers(known, step.fact) }
  }
  // Your statements are all heard first, and then each instinct has its turn to fill a gap.
  claim @hearing.beliefs.steps.is_prefix_of(@beliefs.steps)
  claim every index, instinct in @instincts { had_its_turn(@beliefs.steps, index, instinct) }
  // A premise says just what the statement or the instinct that it cites says.
  claim every step in @beliefs.steps {
    match step.reason {
      :told(i) => @hearing.statements.get(i) == step.fact and @hearing.reports[i] is none
      :assumed(i, _) => i < @instincts.size and @instincts[i].guess == step.fact
      else => true
    }
  }
  claim every thing, furnishing in @room.furnishings {
    furnishing == furnish(thing, @beliefs.steps)
  }
  // The same statements and instincts always lead to the same beliefs, so they can be replayed.
  claim @hearing == hear_all(@hearing.statements) and @beliefs == fill_gaps(@hearing, @instincts)

pub fn Home.new(statements: [Statement], instincts: [Instinct]) -> Home {
  claim result.hearing.statements == statements and result.instincts == instincts

  hearing = hear_all(statements)
  beliefs = fill_gaps(hearing, instincts)
  Home { room: build(beliefs), hearing, instincts, beliefs }
}

// Whatever counts as a gap, it would be a poor welcome if they topped up your feather bed with
// soup, or filled anything with stuff that you'd said you fear.
pub proof fn never_overrules(home: Home, index: Size, guess: Step) {
  require index < home.hearing.statements.size and home.hearing.reports[index] is none
  require home.beliefs.steps.has(guess) and guess.reason is :assumed(_, _)
  require guess.fact.relation == :inside and guess.fact.subject.kind == :stuff

  spec said = home.hearing.statements[index]
  claim not (said.relation == :inside
    and said.subject.kind == :stuff
    and said.object == guess.fact.object)
  claim not (said.subject == :you and said.relation == :fears and said.object == guess.fact.subject)
}

// Nor would it do to leave a question open when they had a guess at it that could be true.
pub proof fn leaves_no_gap(home: Home, instinct: Instinct) {
  require home.instincts.has(instinct) and covers(home.hearing.beliefs.steps, instinct.cue)
  claim home.beliefs.steps.any(step => answers(step, instinct.guess))
    or is_refuted(instinct.guess, home.beliefs.steps)

  index = home.instincts.find(instinct) else return
  known = before_turn(home.beliefs.steps, index)
  prove had_its_turn(home.beliefs.steps, index, instinct)
  prove if is_refuted(instinct.guess, known) { is_refuted(instinct.guess, home.beliefs.steps) }
}

// Whatever they believe, it's the room that you have to live in. If they have a guess at what fills
// a thing, then some stuff is really built in it, unless you fear their guess or it can't be true.
pub proof fn leaves_nothing_bare(home: Home, instinct: Instinct) {
  spec guess = instinct.guess

  require home.instincts.has(instinct) and covers(home.hearing.beliefs.steps, instinct.cue)
  require guess.relation == :inside and guess.subject.kind == :stuff

  spec is_filled = home.room.furnishings.get(guess.object) is some(holder)
    and holder.contents.any(held => held.kind == :stuff)
  claim is_filled
    or knows(home.beliefs.steps, Fact { subject: :you, relation: :fears, object: guess.subject })
    or is_refuted(guess, home.beliefs.steps)

  leaves_no_gap(home, instinct)
}
