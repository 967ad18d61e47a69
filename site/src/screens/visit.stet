// The week in the room, a day at a time, and then the guest book.
import extra/zoomable { Zoomable }
import widgets/tabs
import ../picture/scene { Scene }
import ../rules/words { Thing }
import ../story/game { Game }
import ../story/week { Day, narrate_week }
import ./diary { Diary, Outcome }
import ./guest_book { GuestBook, ShareButton }
import ./inspector { Inspector, Inventory }
import ./masthead { Masthead }

// Each day has a page, and the page with no day is the guest book.
const pages: List<Day?> = Day.all.map(day => some(day)) + [none]

pub view Visit(game: Game, leave_label: Str, on.leave) {
  var day: Day? = :monday
  var pages_read: List<Day?> = [:monday]
  var inspected: Thing? = none
  live home = game.people.build_home(game.statements)
  live week = narrate_week(@home)
  live entry = @week.first_where(entry => entry.day == @day)

  fn turn_to(page: Day?) {
    @day = page
    if not @pages_read.has(page) { @pages_read.push(page) }
  }

  // The button that was pressed may be about to go, and on a phone the new page starts further up.
  fn read_on(page: Day?) {
    turn_to(page)
    Window.focus("page")
  }

  <main class="visit {game.people.name}">
    <Masthead subtitle="A week with the {game.people.label} of {game.people.star}">
      <button class="ghost" on.click={on.leave()}>{leave_label}</button>
    </Masthead>
    <tabs.Tabs id="days" aria-label="Days" items={pages} selected={@day} on.select={turn_to(value)}>
      view label(page) {
        <span class="tab-name" data-short={page?.label.first_bytes(3) else "End"}>
          {page?.label else "Guest book"}
        </span>
        if page is some(it) and (@pages_read.has(page) or @pages_read.has(none)) {
          <Outcome went_well={@week[Int(it)].went_well()}/>
        }
      }
    </tabs.Tabs>
    <div class="stay">
      <div class="room">
        <Zoomable label="The guest room">
          <Scene
            room={@home.room}
            people={game.people}
            spotlit={if @inspected is none { @day?.thing } else { @inspected }}
            is_dismayed={@entry?.went_well() == false}
            on.choose={@inspected = value}
          />
        </Zoomable>
        <Inventory home={@home} people={game.people} on.choose={@inspected = value}/>
      </div>
      <tabs.Panel id="days" class="diary paper">
        <div id="page" tabindex="-1">
          if @entry is some(entry) {
            <Diary entry={entry} room={@home.room}/>
          } else {
            <GuestBook game={game} home={@home}/>
          }
        </div>
        <footer>
          if @day is some(day) {
            next = Day.all.get(Int(day) + 1)
            <button class="aside" on.click={@inspected = day.thing}>"Why is it like this?"</button>
            <button class="primary" on.click={read_on(next)}>
              if next is some(it) { "On to {it.label}" } else { "Sign the guest book" }
            </button>
          } else {
            <ShareButton class="aside" game={game}/>
            <button class="primary" on.click={on.leave()}>"Back to Earth"</button>
          }
        </footer>
      </tabs.Panel>
    </div>
    if @inspected is some(thing) {
      <Inspector thing={thing} home={@home} people={game.people} on.close={@inspected = none}/>
    }
  </main>
}
