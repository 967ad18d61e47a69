// The night sky, with a radio dish that turns to whichever star you choose.
import ../state
import ../story/peoples { People }

// The drawing is 900 by 300, and the dish pivots here.
const dish_x = 450.0
const dish_y = 243.0

table position(people: People) -> (F64, F64) {
  :ollo   => (140.0, 84.0)
  :varrow => (450.0, 34.0)
  :thrum  => (760.0, 84.0)
}

pub view Sky(calling: People, on.choose: People) {
  (star_x, star_y) = position(calling)
  degrees = (star_x - dish_x).atan2(dish_y - star_y).to_degrees()

  <div class="sky">
    <svg viewBox="0 0 900 300" aria-hidden="true">
      <path class="beam" d="M{star_x} {star_y} L{dish_x} {dish_y}"/>
      <path class="hill" d="M90 300 Q280 290 380 280 Q450 272 520 280 Q620 290 810 300 Z"/>
      <path class="house" d="M540 286 V264 L560 250 L580 264 V290 Z"/>
      <rect class="window" x="554" y="266" width="12" height="12" rx="1"/>
      <path class="mount" d="M430 280 L450 243 L470 280 M438 266 H462"/>
      <g transform="translate({dish_x} {dish_y})">
        <g class="dish" style.rotate="{degrees}deg">
          <path class="mount" d="M-30 -24 L0 -54 L30 -24"/>
          <path class="bowl" d="M-48 -24 Q0 26 48 -24 Z"/>
          <circle class="window" cy="-54" r="5"/>
        </g>
      </g>
    </svg>
    <div role="group" aria-label="Choose a star">
      for people in People.all {
        (x, y) = position(people)
        <button
          class="plain star {people.name}"
          style.left="{x / 9.0}%"
          style.top="{y / 3.0}%"
          aria-label={people.star}
          aria-pressed={people == calling}
          on.click={on.choose(people)}
        >
          <span class="glow"></span>
          <b>{people.star}</b>
          <small>{people.temper}</small>
          if state.best_week(people) is some(days) {
            <small class="best">"Best week: {days} of 7"</small>
          }
        </button>
      }
    </div>
  </div>
}
