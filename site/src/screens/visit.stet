// The week in the room, a day at a time.
import icons { Icon }
import extra/zoomable { Zoomable }
import widgets/tabs
import ../picture/scene { CloseUp, Scene }
import ../rules/room { Room }
import ../rules/words { Statement, Thing }
import ../story/lines
import ../story/peoples { People }
import ../story/week { Day, Entry, narrate_week }
import ./inspector { Inspector, Inventory }
import ./masthead { Masthead }

pub view Visit(people: People, statements: [Statement], on.leave) {
  var day = Day.monday
  var days_read: List<Day> = [:monday]
  var inspected: Thing? = none
  live home = people.build_home(statements)
  live week = narrate_week(@home)
  live entry = @week[Int(@day)]

  fn turn_to(next: Day) {
    @day = next
    if not @days_read.has(next) { @days_read.push(next) }
  }

  <main class="visit {people.name}">
    <Masthead subtitle="A week with the {people.label} of {people.star}">
      <button class="ghost" on.click={on.leave()}>"Answer another star"</button>
    </Masthead>
    <tabs.Tabs
      id="days"
      class="days"
      aria-label="Days"
      items={Day.all}
      selected={@day}
      on.select={turn_to(value)}
    >
      view label(it) {
        {it.label}
        if @days_read.has(it) { <Outcome went_well={@week[Int(it)].went_well()}/> }
      }
    </tabs.Tabs>
    <div class="stay">
      <div class="room">
        <Zoomable label="The guest room">
          <Scene
            room={@home.room}
            people={people}
            spotlit={@inspected else @day.thing}
            is_dismayed={not @entry.went_well()}
            on.choose={@inspected = value}
          />
        </Zoomable>
        <Inventory home={@home} people={people} on.choose={@inspected = value}/>
      </div>
      <tabs.Panel id="days" class="diary paper">
        <Diary entry={@entry} room={@home.room}/>
        <footer>
          <button class="why" on.click={@inspected = @day.thing}>"Why is it like this?"</button>
          if Day.all.get(Int(@day) + 1) is some(next) {
            <button class="primary" on.click={turn_to(next)}>"On to {next.label}"</button>
          }
        </footer>
      </tabs.Panel>
    </div>
    if @inspected is some(thing) {
      <Inspector thing={thing} home={@home} people={people} on.close={@inspected = none}/>
    }
  </main>
}

view Diary(entry: Entry, room: Room) {
  <article key={entry.day}>
    <header>
      <h2>{entry.day.label} <small>{entry.day.plan}</small></h2>
      <CloseUp room={room} thing={entry.day.thing}/>
    </header>
    <p>{lines.opening(entry.day)}</p>
    <ul>
      for index, happening in entry.happenings key index {
        <li class.mishap={happening.is_mishap} style.animation-delay="{200 + index * 200}ms">
          <Outcome went_well={not happening.is_mishap}/>
          {happening.text}
        </li>
      }
    </ul>
    <p class="closing">{lines.closing(entry.day, entry.went_well())}</p>
  </article>
}

pub view Outcome(went_well: Bool) {
  <span
    class="outcome"
    class.poor={not went_well}
    role="img"
    aria-label={if went_well { "good" } else { "not good" }}
  >
    <Icon name={if went_well { icons.heart } else { icons.zap }}/>
  </span>
}
