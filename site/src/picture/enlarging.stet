// Makes the solids on the floor large enough to see, and finds the space for that.
import ../rules/room { Room }
import ../rules/words { Thing }
import ./bays { rows_in_bays }
import ./extents { Squeezes, Wishes, is_plainly_filled, measure }
import ./frame { whole }
import ./plan { Plan }
import ./rows { are_in_rows, usual_rows }

const least_side = whole.width / 10.0

// What's inside something may shrink to this to make space, but it mustn't vanish.
const speck = 8.0

// A solid in a window or in stuff takes up little of its holder. So in a room that has one, every
// solid grows to this if it can.
const legible = 60.0

// Whatever doesn't fit all at once is tried in this many steps.
const step_count = 20

// The wishes and squeezes that have been granted so far, and the last plan that fitted.
type Draft { room: Room, free: List<Thing>, wishes: Wishes, squeezes: Squeezes, plan: Plan }
  claim are_in_rows(@free, @plan.rows)

// `free` are the things that stand on the floor or hang from the ceiling.
pub fn enlarged(usual: Plan, room: Room, free: [Thing]) -> Plan {
  proved require are_in_rows(free, usual.rows)
  claim are_in_rows(free, result.rows)

  on_floor = free.filter(it => it.kind == :solid)
  if on_floor.all(it => usual.width(it) >= least_side) { return usual }

  // Everything starts tiny and tightly packed, so that the floor's solids have first call on the
  // space.
  solids = Thing.all.filter(it => it.kind == :solid)
  wishes = Map.of(solids, it => (it, min(usual.width(it), speck)))
  squeezes = Map.of(Thing.all, it => (it, 1.0))
  var draft = Draft { room, free, wishes, squeezes, plan: usual }
  draft.grow_toward(Map.of(on_floor, it => (it, least_side)))

  // Next, stuff gets enough space to be seen, and windows and borders leave no solid as a speck.
  bordered = Thing.all.filter(it => it != :room and not is_plainly_filled(it, room))
  draft.ease(bordered.filter(it => is_or_holds_stuff(it, room)), step_count / 2)
  if bordered.any(it => room.contents(it).any(held => held.kind == :solid)) {
    draft.grow_toward(Map.of(solids, it => (it, legible)))
  }

  // What's left goes to the rest of those windows and borders, then to putting the solids back in
  // proportion, and then to easing the squeeze in the other vessels.
  draft.ease(bordered, 0)
  draft.grow_toward(in_proportion(usual, draft.plan, room, free))
  for step in 0..step_count {
    if draft.grant(Wishes(), squeezes_at(step, Thing.all.filter(it => not bordered.has(it)))) {
      break
    }
  }

  draft.plan
}

fn is_or_holds_stuff(thing: Thing, room: Room) -> Bool {
  thing.kind == :stuff or room.contents(thing).any(it => it.kind == :stuff)
}

// If the goals don't all fit, the solids take turns to grow, so that none takes all of the space.
fn Draft.grow_toward(edit self, goals: Wishes) {
  claim @free == old @free

  if @grant(goals, Squeezes()) { return }
  for step in 1..=step_count {
    for solid, goal in goals {
      _ = @grant(Map.of([solid], it => (it, goal * F64(step) / F64(step_count))), Squeezes())
    }
  }
}

// Eases the holders' squeezes as far as `last_step`. If that doesn't fit, they take turns until
// each can go no further.
fn Draft.ease(edit self, holders: [Thing], last_step: Int) {
  claim @free == old @free

  if @grant(Wishes(), squeezes_at(last_step, holders)) { return }
  var easing = holders.filter(it => not @room.contents(it).is_empty())
  for step in reverse last_step..step_count {
    var eased = List<Thing>()
    for holder in easing {
      if @grant(Wishes(), squeezes_at(step, [holder])) { eased.push(holder) }
    }

    easing = eased
  }
}

// Living things are eased twice as fast, since they have faces to clear.
fn squeezes_at(step: Int, holders: [Thing]) -> Squeezes {
  share = F64(step) / F64(step_count)
  Map.of(holders, it => (it, if it.is_alive() { max(0.0, 2.0 * share - 1.0) } else { share }))
}

// Adds more wishes and easier squeezes to those already granted. Returns false, and changes
// nothing, if they don't fit.
fn Draft.grant(edit self, more: Wishes, easier: Squeezes) -> Bool {
  claim @free == old @free

  wishes = Map.of(@wishes.keys(), it => (it, max(@wishes[it], more.get(it) else 0.0)))
  squeezes = Map.of(Thing.all, it => (it, min(@squeezes[it], easier.get(it) else 1.0)))
  extents = measure(@room, :as_wished(wishes), squeezes)

  // A thing that filled its row exactly may now be over by a rounding error.
  (usual, scale) = usual_rows(extents, @free)
  rows = if scale > 0.999999 {
    usual
  } else {
    rows_in_bays(extents, @free) else return false
  }

  @plan = Plan { extents, scale: 1.0, squeezes, rows }
  @wishes = wishes
  @squeezes = squeezes
  true
}

// Wishes each solid its usual size, or more if it's in something that has grown.
fn in_proportion(usual: Plan, grown: Plan, room: Room, free: [Thing]) -> Wishes {
  var wishes = Wishes()
  for outer in free {
    for solid in solids_of(outer, room) {
      side = usual.width(solid) * max(1.0, grown.width(outer) / usual.width(outer))
      wishes[solid] = max(side, wishes.get(solid) else 0.0)
    }
  }

  wishes
}

// Returns the thing, if it's a solid, and the solids in it, however deeply.
fn solids_of(thing: Thing, room: Room) -> List<Thing> {
  inner = room.contents(thing).flat_map(held => solids_of(held, room))
  if thing.kind == :solid { [thing] + inner } else { inner }
}
