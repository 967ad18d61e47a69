// The week in the room, a day at a time, and then the guest book.
import extra/zoomable { Zoomable }
import widgets/tabs
import ../picture/scene { Scene }
import ../rules/words { Thing }
import ../state
import ../story/game { Game }
import ../story/stay { days_lived, home_on }
import ../story/week { Day }
import ./diary { Diary, Outcome }
import ./evening { Evening }
import ./guest_book { GuestBook, ShareButton }
import ./inspector { Inspector, Inventory }
import ./masthead { Masthead }
import ./overnight { Overnight }

// Each day has a page, and the page with no day is the guest book.
const pages: List<Day?> = Day.all.map(day => some(day)) + [none]

fn can_open(page: Day?, game: Game) -> Bool {
  if page is some(day) { game.has_reached(day) } else { game.today is none }
}

fn closed_tabs(game: Game) -> List<Int> {
  List.filled_by(pages.size, index => Int(index)).filter(index => not can_open(pages[index], game))
}

// A week that isn't yours came from a link. It's over, and is read from the start.
pub view Visit(game: Game, is_yours: Bool, on.leave) {
  var chosen: Day? = if is_yours { game.today } else { :monday }
  var pages_read: List<Day?> = [:monday]
  var inspected: Thing? = none

  // The chosen page may not have come yet, if another tab has begun a new week since.
  live day = if can_open(@chosen, game) { @chosen } else { game.today }
  live home = home_on(@day else :sunday, game)
  live week = days_lived(game)
  live entry = @week.first_where(entry => entry.day == @day)

  fn turn_to(page: Day?) {
    @chosen = page
    if not @pages_read.has(page) { @pages_read.push(page) }
  }

  // The button that was pressed may be about to go, and on a phone the new page starts further up.
  fn read_on(page: Day?) {
    turn_to(page)
    Window.focus("page")
    Window.scroll_to("page")
  }

  fn go_on_from(day: Day, clicks: Int) {
    if game.today == day {
      // The second click of a double click would end a day that hasn't been read.
      if clicks > 1 { return }
      state.end_day(game)
    }

    read_on(day.next())
  }

  <main class="visit {game.people.name}">
    <Masthead subtitle="A week with the {game.people.label} of {game.people.star}">
      <button class="ghost" on.click={on.leave()}>
        if is_yours { "Answer another star" } else { "Play for yourself" }
      </button>
    </Masthead>
    <tabs.Tabs
      id="days"
      aria-label="Days"
      items={pages}
      selected={@day}
      disabled={closed_tabs(game)}
      on.select={turn_to(value)}
    >
      view label(page) {
        <span class="tab-name" data-short={page?.label.first_bytes(3) else "End"}>
          {page?.label else "Guest book"}
        </span>
        is_told = is_yours or @pages_read.has(page) or @pages_read.has(none)
        if is_told and @week.first_where(entry => entry.day == page) is some(entry) {
          <Outcome went_well={entry.went_well()}/>
        }
      }
    </tabs.Tabs>
    <div class="stay">
      <div class="room">
        <Zoomable label="The guest room">
          <Scene
            room={@home.room}
            people={game.people}
            spotlit={if @inspected is none { @day?.thing } else { @inspected }}
            is_dismayed={@entry?.went_well() == false}
            on.choose={@inspected = value}
          />
        </Zoomable>
        <Inventory home={@home} people={game.people} on.choose={@inspected = value}/>
      </div>
      <tabs.Panel id="days" class="diary paper">
        <div id="page" tabindex="-1">
          if @entry is some(entry) {
            <Diary entry={entry} room={@home.room}>
              <Overnight game={game} morning={entry.day}/>
            </Diary>
            <Evening key={entry.day} game={game} day={entry.day}/>
          } else {
            <GuestBook game={game} home={@home}/>
          }
        </div>
        <footer>
          if @day is some(day) {
            <button class="aside" on.click={@inspected = day.thing}>"Why is it like this?"</button>
            <button class="primary" on.click={go_on_from(day, event.click_count)}>
              if day.next() is some(it) { "On to {it.label}" } else { "Sign the guest book" }
            </button>
          } else {
            <ShareButton class="aside" game={game}/>
            <button class="primary" on.click={on.leave()}>"Back to Earth"</button>
          }
        </footer>
      </tabs.Panel>
    </div>
    if @inspected is some(thing) {
      <Inspector thing={thing} home={@home} game={game} on.close={@inspected = none}/>
    }
  </main>
}
