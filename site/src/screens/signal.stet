// The first screen, where you choose a star and answer its primes.
import ../state
import ../story/peoples { People }
import ../story/primes { is_prime, primes_to, replies_to, rows_for }
import ./sky { Sky }

pub view Signal() {
  var people = People.ollo

  <main class="signal {@people.name}">
    <header>
      <h1>"The Guest Room " <em>"They Built"</em></h1>
      <p>
        "A star is calling. Tell its people ten things about yourself, in pictures, and then go and stay in the room that they make for you."
      </p>
    </header>
    <Sky calling={@people} on.choose={@people = value}/>
    <Primes key={@people} people={@people}/>
  </main>
}

view Primes(people: People) {
  var wrong_reply: Int? = none

  fn reply(count: Int) {
    if is_prime(count) { state.make_contact(people) } else { @wrong_reply = count }
  }

  <section class="receiver panel" aria-label="The signal">
    <h2 class="eyebrow">"Pulses from {people.star}"</h2>
    <ol class="pulses">
      for index, prime in primes_to(people.last_prime) key prime {
        <li style.animation-delay="{index * 250}ms">
          <Dots count={prime} columns={3}/><b>{prime}</b>
        </li>
      }
      <li class="awaited"><b>"?"</b></li>
    </ol>
    <div class="replies" role="group" aria-label="Your reply">
      <p>"Then it stops, and waits. How many do you send back?"</p>
      for count in replies_to(people.last_prime) {
        <button aria-label="Send {count} pulses" on.click={reply(count)}>{count}</button>
      }
    </div>
    <p class="echo" role="status">
      if @wrong_reply is some(count) {
        rows = rows_for(count)
        <Dots count={count} columns={count / rows}/>
        "Your {count} come back as {rows} neat rows of {count / rows}. None of theirs will make a rectangle. They wait again."
      }
    </p>
  </section>
}

view Dots(count: Int, columns: Int) {
  width = min(count, columns) * 11
  height = count.ceil_div(columns) * 11

  <svg class="dots" width={width} height={height} aria-hidden="true">
    for dot in 0..count {
      <circle cx={dot % columns * 11 + 5} cy={height - dot / columns * 11 - 5} r="4"/>
    }
  </svg>
}
