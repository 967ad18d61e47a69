// One day's page of the narration.
import icons { Icon }
import ../picture/scene { CloseUp }
import ../rules/room { Room }
import ../story/lines
import ../story/week { Entry }

// `children` is what the day opens with.
pub view Diary(entry: Entry, room: Room, children: view()) {
  <article key={entry.day}>
    <header>
      <h2>{entry.day.label} <small>{entry.day.plan}</small></h2>
      <CloseUp room={room} thing={entry.day.thing}/>
    </header>
    children()
    <p>{lines.opening(entry.day)}</p>
    <ul>
      for index, happening in entry.happenings key index {
        <li class.mishap={happening.is_mishap} style.animation-delay="{200 + index * 200}ms">
          <Outcome went_well={not happening.is_mishap}/>
          {happening.text}
        </li>
      }
    </ul>
    <p class="closing">{lines.closing(entry.day, entry.went_well())}</p>
  </article>
}

pub view Outcome(went_well: Bool) {
  <span
    class="outcome"
    class.poor={not went_well}
    role="img"
    aria-label={if went_well { "good" } else { "not good" }}
  >
    <Icon name={if went_well { icons.heart } else { icons.zap }}/>
  </span>
}
