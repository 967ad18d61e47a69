// Makes the solids on the floor large enough to see, and finds the space for that.
import ../rules/room { Room }
import ../rules/words { Thing }
import ./bays { rows_in_bays }
import ./extents { Squeezes, Wishes, is_plainly_filled, measure }
import ./frame { whole }
import ./plan { Plan }
import ./rows { are_in_rows, usual_rows }

const least_side = whole.width / 10.0

// What's inside something may shrink to this to make space, but it mustn't vanish.
const speck = 8.0

// A solid in a window or in stuff takes up little of its holder. So in a room that has one, every
// solid grows to this if it can.
const legible = 60.0

// A solid grows to its goal, and a holder eases from the tightest squeeze to none, in this many
// steps.
const step_count = 20

// The wishes and squeezes that have been granted so far, and the last plan that fitted. A `try_`
// method returns false, and changes nothing, if what it asks for doesn't fit.
type Draft { room: Room, free: List<Thing>, wishes: Wishes, squeezes: Squeezes, plan: Plan }
  claim are_in_rows(@free, @plan.rows)

// `free` are the things that stand on the floor or hang from the ceiling.
pub fn enlarged(usual: Plan, room: Room, free: [Thing]) -> Plan {
  proved require are_in_rows(free, usual.rows)
  claim are_in_rows(free, result.rows)

  on_floor = free.filter(it => it.kind == :solid)
  if on_floor.all(it => usual.width(it) >= least_side) { return usual }

  solids = Thing.all.filter(it => it.kind == :solid)
  plain_vessels = Thing.all.filter(it => is_plainly_filled(it, room))
  other_holders = Thing.all.filter(it => it != :room and not plain_vessels.has(it))

  // Everything starts tiny and tightly packed, and each pass gets the space that's left by then.
  wishes = Map.of(solids, it => (it, min(usual.width(it), speck)))
  squeezes = Map.of(Thing.all, it => (it, 1.0))
  var draft = Draft { room, free, wishes, squeezes, plan: usual }

  // 1. The solids on the floor get their least size.
  draft.grow_in_turns(Map.of(on_floor, it => (it, least_side)))

  // 2. Stuff gets enough space to be seen.
  draft.ease_in_turns(other_holders.filter(it => is_or_holds_stuff(it, room)), step_count / 2)

  // 3. No solid is left as a speck in a window or a border.
  if other_holders.any(it => room.contents(it).any(held => held.kind == :solid)) {
    draft.grow_in_turns(Map.of(solids, it => (it, legible)))
  }

  // 4. Windows and borders get the rest of their usual space.
  draft.ease_in_turns(other_holders, step_count)

  // 5. The solids go back to their usual proportions.
  draft.grow_in_turns(usual_proportions(usual, draft.plan, room, free))

  // 6. What's in a plainly filled vessel gets its elbow room.
  draft.ease_together(plain_vessels)
  draft.plan
}

fn is_or_holds_stuff(thing: Thing, room: Room) -> Bool {
  thing.kind == :stuff or room.contents(thing).any(it => it.kind == :stuff)
}

// If the goals don't all fit, the solids take turns to grow, so that none takes all of the space.
fn Draft.grow_in_turns(edit self, goals: Wishes) {
  claim @free == old @free

  if @try_growing(goals) { return }
  for step in 1..=step_count {
    for solid, goal in goals {
      _ = @try_growing(Map.of([solid], it => (it, goal * F64(step) / F64(step_count))))
    }
  }
}

// If the holders can't all be eased as far as `last_step`, they take turns until each can go no
// further.
fn Draft.ease_in_turns(edit self, holders: [Thing], last_step: Int) {
  claim @free == old @free

  if @try_easing(holders, last_step) { return }
  var easing = holders.filter(it => not @room.contents(it).is_empty())
  for step in 1..=last_step {
    var eased = List<Thing>()
    for holder in easing {
      if @try_easing([holder], step) { eased.push(holder) }
    }

    easing = eased
  }
}

// Eases all of the holders alike, to the furthest step that fits.
fn Draft.ease_together(edit self, holders: [Thing]) {
  claim @free == old @free

  for step in reverse 1..=step_count {
    if @try_easing(holders, step) { return }
  }
}

// No solid loses what it was granted before.
fn Draft.try_growing(edit self, more: Wishes) -> Bool {
  claim @free == old @free

  var wishes = @wishes
  for solid, side in more { wishes[solid] = max(wishes[solid], side) }
  @plan = fitting_plan(@room, @free, wishes, @squeezes) else return false
  @wishes = wishes
  true
}

// No holder is packed more tightly than before.
fn Draft.try_easing(edit self, holders: [Thing], step: Int) -> Bool {
  claim @free == old @free

  var squeezes = @squeezes
  for holder in holders {
    squeezes[holder] = min(squeezes[holder], squeeze_at(step, holder))
  }

  @plan = fitting_plan(@room, @free, @wishes, squeezes) else return false
  @squeezes = squeezes
  true
}

// Living things are eased twice as fast, since they have faces to clear.
fn squeeze_at(step: Int, holder: Thing) -> F64 {
  share_left = F64(step_count - step) / F64(step_count)
  if holder.is_alive() { max(0.0, 2.0 * share_left - 1.0) } else { share_left }
}

// Returns none if the picture can't hold everything at these sizes.
fn fitting_plan(room: Room, free: [Thing], wishes: Wishes, squeezes: Squeezes) -> Plan? {
  claim if result is some(plan) { are_in_rows(free, plan.rows) }

  extents = measure(room, :as_wished(wishes), squeezes)

  // A thing that filled its row exactly may now be over by a rounding error.
  (usual, scale) = usual_rows(extents, free)
  rows = if scale > 0.999999 { usual } else { try rows_in_bays(extents, free) }
  Plan { extents, scale: 1.0, squeezes, rows }
}

// Wishes each solid its usual size, or more if it's in something that has grown.
fn usual_proportions(usual: Plan, grown: Plan, room: Room, free: [Thing]) -> Wishes {
  var wishes = Wishes()
  for outer in free {
    for solid in solids_of(outer, room) {
      side = usual.width(solid) * max(1.0, grown.width(outer) / usual.width(outer))
      wishes[solid] = max(side, wishes.get(solid) else 0.0)
    }
  }

  wishes
}

// Returns the thing, if it's a solid, and the solids in it, however deeply.
fn solids_of(thing: Thing, room: Room) -> List<Thing> {
  inner = room.contents(thing).flat_map(held => solids_of(held, room))
  if thing.kind == :solid { [thing] + inner } else { inner }
}
