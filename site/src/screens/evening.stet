// The end of a day's page, where you can have a word with your host.
import ../story/game { Game }
import ../story/replies { converse }
import ../story/week { Day }
import ./transcript { Exchanged }

pub view Evening(game: Game, day: Day) {
  if game.said_on(day) is some(index) {
    <section class="evening" aria-label="{day.label} evening">
      <h3 class="eyebrow">"{day.label} evening"</h3>
      <Exchanged
        exchange={converse(game.people, game.statements).exchanges[index]}
        index={index}
        people={game.people}
        evening={day}
      />
    </section>
  }
}
