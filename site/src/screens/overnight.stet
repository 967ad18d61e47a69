// The note that opens the morning after a word with your host.
import ../picture/pictograms { Pictured }
import ../rules/words { Fact }
import ../story/game { Game }
import ../story/peoples { People }
import ../story/stay { overnight }
import ../story/week { Day }

pub view Overnight(game: Game, morning: Day) {
  if overnight(morning, game) is some(news) {
    <section class="overnight" aria-label="Overnight">
      <h3 class="eyebrow">"Overnight"</h3>
      <p class="spoken" class.set-aside={news.is_set_aside}>
        <span class="sr-only">"Statement "</span>
        <span class="disc">{news.index + 1}</span>
        <span class="words">{game.statements[news.index].sentence()}</span>
      </p>
      if news.is_set_aside {
        <p>"It was set aside as a contradiction, so the room is as it was."</p>
      } else if news.dropped.is_empty() and news.taken_up.is_empty() {
        <p>"No guess changed."</p>
      } else {
        <Guesses class="dropped" verb="dropped" guesses={news.dropped} people={game.people}/>
        <Guesses class="taken-up" verb="took up" guesses={news.taken_up} people={game.people}/>
      }
    </section>
  }
}

view Guesses(verb: Str, guesses: [Fact], people: People, ...div) {
  <div ...>
    if guesses.is_empty() {
      <p>"They {verb} no guesses."</p>
    } else {
      <p>"They {verb} {guesses.size.with_noun("guess", "guesses")}:"</p>
      <ul>
        for guess in guesses key guess {
          <li>
            <span class="words">{guess.sentence()}</span>
            <Pictured fact={guess} people={people}/>
          </li>
        }
      </ul>
    }
  </div>
}
