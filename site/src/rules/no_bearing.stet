// Proves that a sheet can be trusted when it says that nothing you said had any bearing.
import ./bearing { bearing_on, beliefs_after, is_only_in }
import ./evidence { findings, premises_behind, trace }
import ./home { Home }
import ./instincts { Instinct }
import ./room { fitted_out_alike, is_fitted_out_alike, is_fitting, furnish }
import ./words { Fact, Thing }

// Whether one guess names a holder or a supplier, and another goes on to say where that is kept or
// what it needs or fears. Then a third might be deduced for one guest and built for another, which
// is neither given up nor new.
pub fn guesses_chain(instincts: [Instinct]) -> Bool {
  instincts.any(first => {
    first.guess.relation is :inside | :needs
      and instincts.any(next => next.guess.subject == first.guess.object and is_fitting(next.guess))
  })
}

// A furnishing that lists no statement has the silent guest's contents, holders, hoses and cage.
pub proof fn is_as_for_silent_guest(thing: Thing, home: Home, silent: Home) {
  require silent.hearing.statements.is_empty() and silent.instincts == home.instincts
  require not guesses_chain(home.instincts)
  require bearing_on(thing, home) returns _ and beliefs_after(home, 0) returns _
  require bearing_on(thing, home).statements.is_empty()
  claim is_fitted_out_alike(
    furnish(thing, home.beliefs.steps),
    furnish(thing, silent.beliefs.steps),
  )

  prove silent.beliefs == beliefs_after(home, 0)

  spec bearing = bearing_on(thing, home)
  prove if (bearing.given_up + bearing.new).first() is some(it) {
    bearing.statements.has(it.statement)
  }

  prove (bearing.given_up + bearing.new).is_empty()
  prove every step in premises_behind(home.beliefs.steps, findings(home.beliefs.steps, thing)) {
    if step.reason is :told(index) { bearing.statements.has(index) }
  }

  only_assumes(thing, home)
  only_assumes(thing, silent)
  prove every guess: Fact {
    if guess.mentions(thing) {
      not is_only_in(silent.beliefs, home.beliefs, guess)
        and not is_only_in(home.beliefs, silent.beliefs, guess)
    }
  }

  fitted_out_alike(thing, home.beliefs.steps, silent.beliefs.steps)
}

spec fn is_guess(home: Home, fact: Fact) -> Bool { home.instincts.any(it => it.guess == fact) }

spec fn cites_no_statement(thing: Thing, home: Home) -> Bool {
  every step in premises_behind(home.beliefs.steps, findings(home.beliefs.steps, thing)) {
    step.reason is not :told(_)
  }
}

// With no statement to argue from, a fitting that they could guess at is only believed by guessing.
proof fn only_assumes(thing: Thing, home: Home) {
  require not guesses_chain(home.instincts) and cites_no_statement(thing, home)
  claim every position, step in home.beliefs.steps {
    if step.fact.mentions(thing)
        and is_fitting(step.fact)
        and (step.is_premise() or is_guess(home, step.fact)) {
      step.reason is :assumed(_, _)
    }
  } by {
    is_never_deduced(thing, home, position)
  }
}

proof fn is_never_deduced(thing: Thing, home: Home, position: Size) {
  spec steps = home.beliefs.steps

  require not guesses_chain(home.instincts) and cites_no_statement(thing, home)
  require trace(steps, findings(steps, thing)).has(position)
  decreases position

  spec step = steps[position]
  claim if step.fact.relation is :inside | :needs
      or (step.fact.relation == :fears and is_guess(home, step.fact)) {
    step.reason is :assumed(_, _)
  }

  if step.reason is :combined(first, second) {
    is_never_deduced(thing, home, first)
    is_never_deduced(thing, home, second)
  }
}
