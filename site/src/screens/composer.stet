// Where a statement is put together from two pictures and a relation.
import icons { Icon }
import ../picture/pictograms { Pictogram, Sign }
import ../rules/words { Relation, Statement, Thing, statement }
import ../story/game { Game }
import ../story/peoples { People }

type Side = first | second

// `filling` is the side that the next picture will go to.
data Draft {
  subject: Thing? = none,
  relation: Relation? = none,
  object: Thing? = none,
  filling: Side = :first,
}

fn Draft.pick(edit self, thing: Thing) {
  if @filling == :first { @subject = thing } else { @object = thing }
  @filling = if @subject is none { :first } else { :second }
}

fn Draft.swap(edit self) {
  (@subject, @object) = (@object, @subject)
  @filling = if @subject is none { :first } else { :second }
}

fn Draft.finished(self) -> Statement? { statement(try @subject, try @relation, try @object) }

// Returns the draft in words, or else what has to be done to it.
fn Draft.caption(self, game: Game) -> Text {
  subject = @subject else return "Pick a picture to begin."
  relation = @relation else return "Pick a relation."
  object = @object else return "Pick a second picture. {meaning(relation)}"
  if @finished() is some(made) {
    if not game.statements.has(made) { return made.sentence() }
    return if game.stage == :visiting {
      "You've already told them that."
    } else {
      "You've already sent that."
    }
  }

  if subject == object { return "The two pictures have to be different." }
  if subject == :room or object == :room {
    return "You can only say what stuff is inside the room, or how warm it is."
  }

  "Stuff has no size, so only things can be {relation.label} each other."
}

table meaning(relation: Relation) -> Str {
  :inside => "They'll put the first in the second."
  :needs  => "They'll run a hose to the first from the second."
  :bigger => "They'll make the first larger."
  :warmer => "They'll keep the first hotter."
  :fears  => "They'll keep the two apart, and cage the second."
}

pub view Composer(game: Game, on.send: Statement) {
  var draft = Draft {}
  live can_send = @draft.finished() is some(made) and (game.can_send(made) or game.can_say(made))

  fn send() {
    made = @draft.finished() else return
    @draft = Draft {}
    on.send(made)
  }

  <section class="composer panel" aria-label="Compose a statement">
    <h2 class="eyebrow">"Statement {game.statements.size + 1} of 10"</h2>
    <div class="draft">
      <Slot
        side={:first}
        thing={@draft.subject}
        people={game.people}
        filling={edit @draft.filling}
      />
      <span class="joint">
        if @draft.relation is some(relation) { <Sign relation={relation}/> } else { "…" }
      </span>
      <Slot
        side={:second}
        thing={@draft.object}
        people={game.people}
        filling={edit @draft.filling}
      />
      <button
        class="ghost icon"
        aria-label="Swap the pictures"
        data-tip="Swap"
        on.click={@draft.swap()}
      >
        <Icon name={icons.arrow_left_right}/>
      </button>
      <p class="caption" class.ready={@can_send} role="status">{@draft.caption(game)}</p>
      <button class="primary" disabled={not @can_send} on.click={send()}>
        if game.stage == :visiting { "Say it" } else { "Send" }
      </button>
    </div>
    <Palette label="Things" of_stuff={false} people={game.people} on.pick={@draft.pick(value)}/>
    <Palette label="Stuff" of_stuff={true} people={game.people} on.pick={@draft.pick(value)}/>
    <div class="keys relations" role="group" aria-label="Relations">
      for relation in Relation.all {
        <button
          class="plain"
          aria-pressed={@draft.relation == relation}
          data-tip={meaning(relation)}
          on.click={@draft.relation = relation}
        >
          <Sign relation={relation}/>
          {relation.label}
        </button>
      }
    </div>
  </section>
}

view Slot(side: Side, thing: Thing?, people: People, edit filling: Side) {
  <button
    class="plain slot"
    aria-label="The {side.name} picture: {thing?.label else "empty"}"
    aria-pressed={@filling == side}
    on.click={@filling = side}
  >
    if thing is some(chosen) { <Pictogram thing={chosen} people={people}/> }
  </button>
}

view Palette(label: Str, of_stuff: Bool, people: People, on.pick: Thing) {
  <div class="keys" role="group" aria-label={label}>
    if of_stuff {
      <span class="aside" aria-hidden="true">"Stuff to fill things with"</span>
    }
    for thing in Thing.all.filter(it => (it.kind == :stuff) == of_stuff) {
      <button class="plain" on.click={on.pick(thing)}>
        <Pictogram thing={thing} people={people}/>
        {thing.label}
      </button>
    }
  </div>
}
