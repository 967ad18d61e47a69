// The sheet that shows why a furnishing is the way it is.
import icons { Icon }
import widgets/dialog
import ../picture/pictograms { Pictogram, Pictured }
import ../rules/home { Home }
import ../rules/words { Thing, capitalized }
import ../story/account { GivenUp, account_for }
import ../story/cards { Card }
import ../story/game { Game }
import ../story/peoples { People }
import ../story/week { Day }

// `home` is one of the game's days' rooms.
pub view Inspector(thing: Thing, home: Home, game: Game, on.close) {
  live account = account_for(thing, home)
  live said = @account.cards.filter(card => card.assumption is none)
  live assumed = @account.cards.filter(card => card.assumption is not none)

  <dialog.Sheet
    side={:right}
    class="inspector"
    aria-label="How they arrived at {thing.noun}"
    on.close={on.close()}
  >
    <header>
      <span class="portrait"><Pictogram thing={thing} people={game.people}/></span>
      <h2>{capitalized(thing.noun)}</h2>
      <button class="ghost icon" aria-label="Close" on.click={on.close()}>
        <Icon name={icons.x}/>
      </button>
    </header>
    <h3 class="eyebrow">"What they concluded"</h3>
    <ul class="conclusions">
      for conclusion in @account.conclusions {
        <li>
          <span class="words">{conclusion.fact.sentence()}</span>
          <span class="sr-only">" From "</span>
          for mark in conclusion.marks { <Mark mark={mark}/> }
        </li>
      }
    </ul>
    if @account.conclusions.is_empty() { <p>"Nothing at all, so they left it bare."</p> }
    if @account.spares is some(spares) {
      <p class="spares">
        "That takes being in {spares.copies} places at once, so they made {(spares.copies - 1).with_noun("spare", "spares")}"
        if thing == :you { ", out of wool." } else { "." }
        <span class="sr-only">" From "</span>
        for mark in spares.marks { <Mark mark={mark}/> }
      </p>
    }
    if not @account.given_up.is_empty() {
      <h3 class="eyebrow">"What they didn't build"</h3>
      <ul class="given-up">
        for guess in @account.given_up { <GivenUpCard guess={guess} people={game.people}/> }
      </ul>
    }
    <h3 class="eyebrow">"From your statements"</h3>
    <ul class="said">
      for card in @said {
        <PremiseCard card={card} people={game.people} evening={evening_of(card, game)}/>
      }
    </ul>
    if @said.is_empty() { <p>"None. Nothing that you said had any bearing on it."</p> }
    <h3 class="eyebrow">"From their own nature"</h3>
    <ul class="assumed">
      for card in @assumed { <PremiseCard card={card} people={game.people}/> }
    </ul>
    if @assumed.is_empty() { <p>"Nothing. They assumed nothing about it."</p> }
  </dialog.Sheet>
}

// A game never repeats a statement, so a card's words say which one it is.
fn evening_of(card: Card, game: Game) -> Day? {
  game.evening_of(try game.statements.find_where(said => said == card.fact))
}

view Mark(mark: Str) {
  <span class="disc" class.lettered={mark.to_int() is none}>{mark}</span>
}

view PremiseCard(card: Card, people: People, evening: Day? = none) {
  <li class="sheet-card paper">
    <div class="claim">
      <Mark mark={card.mark}/>
      <span class="words">{card.fact.sentence()}</span>
      <Pictured fact={card.fact} people={people}/>
    </div>
    if evening is some(day) { <small>"Said on {day.label} evening."</small> }
    if card.assumption is some(assumption) {
      <q>{assumption.nature}</q>
      <small>
        "They didn't know {assumption.gap}"
        if assumption.cue is some(cue) { ", but they believed that {cue.clause()}" }
        "."
      </small>
      if assumption.responsible is some(mark) {
        <div class="responsible">"A new guess, because of statement " <Mark mark={mark}/></div>
      }
    }
  </li>
}

view GivenUpCard(guess: GivenUp, people: People) {
  <li class="sheet-card">
    <div class="claim">
      <s class="words">{guess.fact.sentence()}</s>
      <Pictured fact={guess.fact} people={people}/>
    </div>
    <div class="responsible">
      "A guess given up, because of statement " <Mark mark={guess.responsible}/>
    </div>
  </li>
}

// These buttons do for the keyboard what clicking on the picture does for a pointer.
pub view Inventory(home: Home, people: People, on.choose: Thing) {
  <div class="inventory" role="group" aria-label="Furnishings">
    <p>"Click anything to ask why."</p>
    for thing in Thing.all.filter(it => it == :room or home.room.furnishings.has(it)) {
      <button
        class="plain paper"
        aria-label="Why {thing.noun}?"
        data-tip={thing.label}
        on.click={on.choose(thing)}
      >
        <Pictogram thing={thing} people={people}/>
      </button>
    }
  </div>
}
