import ../rules/helpers { Length, conversation, say, say_all }
import ../rules/words { Fact, Relation, Statement, statement }
import ../story/peoples { People }
import ../story/visits { room_of, week_of }
import ./frame { whole }
import ./ruler { chin_of, clearing, share_under, surrounds, walls_of }

// This looks only at the rectangles, as someone with a ruler would.
fn shows(pieces: [Piece], fact: Fact) -> Bool {
  subjects = pieces.filter(piece => piece.thing == fact.subject)
  objects = pieces.filter(piece => piece.thing == fact.object)
  are_drawn =
    (fact.subject == :room or subjects.size > 0) and (fact.object == :room or objects.size > 0)
  are_drawn and match fact.relation {
    :inside => objects.all(outer => subjects.any(inner => surrounds(outer.frame, inner.frame)))
    :bigger => subjects.all(big => objects.all(small => big.frame.width > small.frame.width * 1.33))
    else => true
  }
}

// Each piece is within its holder, so only one with the same holder could hide it. Solids may stand
// in a filling that holds nothing, since a film of it goes over them.
fn check_nothing_is_hidden(pieces: [Piece]) {
  for position, piece in pieces {
    is_plain_filling = piece.thing.kind == :stuff
      and piece.holder is not none
      and not pieces.any(it => it.holder == position)
    for later in pieces[position + 1..].filter(it => it.holder == piece.holder) {
      expect share_under(piece.frame, later.frame) < 0.001
        or (is_plain_filling and later.thing.kind == :solid)
    }
  }
}

// Each piece of stuff has a square of itself that nothing is drawn over, whose side is at least
// this share of the stuff's shorter side.
fn check_stuff_shows(pieces: [Piece], share: F64) {
  for position, piece in pieces {
    if piece.thing.kind != :stuff { continue }
    covers =
      pieces[position + 1..].map(it => it.frame).filter(it => share_under(piece.frame, it) > 0.0)
    expect clearing(piece.frame, covers) >= min(piece.frame.width, piece.frame.height) * share
  }
}

// Whether each living thing's contents are below its face, and leave most of its square alone.
fn are_faces_clear(pieces: [Piece], people: People) -> Bool {
  for position, piece in pieces {
    chin = chin_of(piece.thing, people) else continue
    head = piece.frame.part(Frame { x: 0.0, y: 0.0, width: 100.0, height: chin })
    held = pieces.filter(it => it.holder == position).map(it => it.frame)
    if held.any(it => share_under(head, it) > 0.0) { return false }
    if held.sum(it => share_under(piece.frame, it)) > 0.5 { return false }
  }

  true
}

// Each piece, solid or stuff, is measured against every vessel that it's in, however deeply.
fn check_walls(pieces: [Piece]) {
  for piece in pieces {
    var holder = piece.holder
    while holder is some(position) {
      outer = pieces[position]
      if walls_of(outer.thing) is some(walls) { expect walls.enclose(outer.frame, piece.frame) }
      holder = outer.holder
    }
  }
}

// Whatever isn't hanging has its foot on the floor, and leaves space for the arrow and a cage.
fn check_floor(pieces: [Piece]) {
  for piece in pieces.filter(it => it.holder is none and not it.is_hanging) {
    expect piece.frame.bottom() > 402.0
    expect surrounds(Frame { x: 4.0, y: 43.0, width: 992.0, height: 610.0 }, piece.frame)
  }
}

fn check_picture(people: People, statements: [Statement]) {
  home = people.build_home(statements)
  pieces = lay_out(home.room)
  for step in home.beliefs.steps { expect shows(pieces, step.fact) }
  check_nothing_is_hidden(pieces)
  check_stuff_shows(pieces, 0.079)
  check_walls(pieces)
  check_floor(pieces)
  for piece in pieces {
    expect surrounds(whole, piece.frame) and piece.frame.width > 0.0
  }
}

test "the picture shows every size and container that's believed" (people: People, seed: u32) {
  check_picture(people, conversation(seed))
}

test "the deepest nests still fit" (people: People) {
  solids = ["cat", "cup", "you", "lamp", "host", "bed", "bath"]
  stuff = ["cat", "air", "water", "soup", "fire", "snow", "feathers", "bees", "cup"]
  for nest in [solids[..], stuff[..]] {
    check_picture(people, List.filled_by(nest.size - 1, i => say("{nest[i]} inside {nest[i + 1]}")))
  }
}

test "a crowded vessel keeps everything between its walls" (people: People) {
  vessel = each("bed", "bath", "cup", "lamp")
  crowd = each(
    "you host cat bed bath cup lamp",
    "air water soup fire snow feathers bees",
    "you host cat air water soup fire snow feathers bees",
  )
  held = crowd.words().list().filter(it => it != vessel)
  check_picture(people, held.map(it => say("{it} inside {vessel}")))
}

test "spares within spares are all between their walls" (people: People) {
  said = [
    "cat inside cup", "cat inside lamp", "cup inside you", "lamp inside you", "you inside bed",
    "you inside bath", "bed inside host", "bath inside host", "host inside air",
    "host inside water",
  ]
  check_picture(people, say_all(said))
}

test "things in one row never overlap" (people: People, seed: u32) {
  free = lay_out(people.build_home(conversation(seed)).room).filter(piece => piece.holder is none)
  for index in 1..free.size {
    (left, right) = (free[index - 1].frame, free[index].frame)
    expect (left.bottom() - right.bottom()).abs() > 1.0 or left.right() < right.x
  }
}

test "a guest who has to be in two places is built twice" {
  pieces = lay_out(room_of("ollo.you-inside-bed.you-inside-bath"))
  expect pieces
      .filter(it => it.thing == :you)
      .map(it => (pieces[it.holder else 0].thing, it.is_spare))
    == [(Thing.bed, false), (Thing.bath, true)]
}

test "a cat in the soup isn't hidden behind the guest who shares the bed" {
  pieces = lay_out(room_of("ollo.you-bigger-cat.cat-inside-soup"))
  [you, cat] = pieces.filter(it => it.thing is :you | :cat).sorted_by(it => Int(it.thing))
    else panic("each is drawn once")
  expect cat.frame.right() <= you.frame.x or you.frame.right() <= cat.frame.x
}

test "a room whose floor has nothing small on it keeps its places and sizes" {
  pieces = lay_out(room_of("ollo.lamp-bigger-you"))
  free = pieces.filter(it => it.holder is none).map(it => {
    "{it.thing.name} {it.frame.x.to_fixed(2)} {it.frame.y.to_fixed(2)} {it.frame.width.to_fixed(2)}"
  })

  expect free == [
    "water 465.00 34.00 70.00", "host 110.00 310.00 165.00", "cat 315.00 310.00 165.00",
    "bed 520.00 310.00 165.00", "bath 725.00 310.00 165.00", "cup 233.33 475.00 165.00",
    "lamp 601.67 475.00 165.00",
  ]
}

fn frames_of(thing: Thing, pieces: [Piece]) -> List<Frame> {
  pieces.filter(it => it.thing == thing).map(it => it.frame)
}

fn widths_of(thing: Thing, pieces: [Piece]) -> List<Text> {
  frames_of(thing, pieces).map(it => it.width.to_fixed(1))
}

fn holders_of(thing: Thing, pieces: [Piece]) -> List<Thing?> {
  pieces.filter(it => it.thing == thing).map(it => it.holder.map(at => pieces[at].thing))
}

test "a room that's enlarged within the usual rows keeps its places and sizes" {
  pieces = lay_out(room_of("thrum"))
  floor = pieces.filter(it => it.holder is none and not it.is_hanging).map(it => {
    "{it.thing.name} {it.frame.x.to_fixed(1)} {it.frame.y.to_fixed(1)} {it.frame.width.to_fixed(1)}"
  })

  expect floor == [
    "cat 87.2 224.9 250.1", "bed 354.5 224.9 250.1", "cup 621.8 184.0 291.0",
    "bath 276.7 540.0 100.0", "lamp 623.3 540.0 100.0",
  ]
  expect holders_of(:host, pieces) == [some(Thing.bed)] and widths_of(:host, pieces) == ["76.3"]
  expect holders_of(:you, pieces) == [some(Thing.cup)] and widths_of(:you, pieces) == ["138.1"]
}

test "a room that's squeezed into bays keeps its sizes, and its globes shrink" {
  pieces = lay_out(room_of("thrum.bed-inside-snow.snow-inside-cat"))
  expect [Thing.cup, :lamp, :cat, :bath, :bed].map(it => widths_of(it, pieces).join(" "))
    == ["602.1", "361.2", "237.4", "100.0", "178.0 178.0 178.0"]
  globes = pieces.filter(it => it.is_hanging).map(it => it.frame)
  expect globes.map(it => "{it.width.to_fixed(1)} at {it.y.to_fixed(1)}")
    == ["28.8 at 8.0", "28.8 at 8.0", "28.8 at 8.0"]
}

test "stuff that holds only stuff hangs from the ceiling" {
  pieces = lay_out(room_of("ollo.bees-inside-water"))
  expect pieces.filter(it => it.is_hanging).map(it => it.thing) == [Thing.water]
  expect widths_of(:water, pieces) == ["70.0"] and holders_of(:bees, pieces).has(Thing.water)
}

test "stuff that holds a solid stands on the floor" {
  pieces = lay_out(room_of("ollo.cat-inside-water"))
  expect not pieces.any(it => it.is_hanging) and holders_of(:cat, pieces) == [some(Thing.water)]
  expect frames_of(:water, pieces).map(it => "{it.width.to_fixed(1)} by {it.height.to_fixed(1)}")
    == ["252.9 by 234.2"]
}

// Checks a room's picture, and returns how wide each solid on its floor is.
fn floor_of(code: Str) -> Map<Thing, F64> {
  game = week_of(code)
  check_picture(game.people, game.statements)
  on_floor = lay_out(room_of(code)).filter(it => it.holder is none and it.thing.kind == :solid)
  Map.of(on_floor, it => (it.thing, it.frame.width))
}

const six_in_order =
  "ollo.cat-bigger-you.you-bigger-bed.bed-bigger-bath.bath-bigger-cup" + ".cup-bigger-lamp"

test "the floor's solids are large enough though the rest outgrow the usual rows" {
  code = each(
    "ollo",
    "thrum.cup-inside-lamp",
    "thrum.cup-inside-bed",
    "varrow.host-inside-lamp",
    "thrum.cup-inside-bed.bed-inside-lamp",
    six_in_order + ".bed-bigger-host",
  )
  expect floor_of(code).all((_, width) => width >= 100.0)
}

test "seven solids in order keep their order, and share what space there is" {
  // With the lamp at 100, the three largest would be 562, 421 and 316 wide.
  floor = floor_of(six_in_order + ".host-bigger-cat")
  expect floor.size == 7 and floor.all((_, width) => width >= 75.0)
}

test "what's smaller than a guest who is four deep stays smaller, and as large as it can be" {
  // With the bath at 100, the cat would be at least 670 tall, in a picture of 660.
  floor = floor_of("thrum.cup-inside-lamp.lamp-inside-bed.bed-inside-cat")
  expect floor[:cat] > 580.0 and 80.0 <= floor[:bath] < 100.0
}

fn narrowest_on_floor(pieces: [Piece]) -> F64 {
  on_floor = pieces.filter(it => it.holder is none and it.thing.kind == :solid)
  on_floor.map(it => it.frame.width).min() else whole.width
}

test "no one statement about two solids leaves anything too small" {
  set_time_limit(120s)
  solids = Thing.all.filter(it => it.kind == :solid)
  said = statement(each(solids), each(Relation.inside, :bigger), each(solids)) else return
  expect narrowest_on_floor(lay_out(each(People.all).build_home([said]).room)) >= 100.0
}

// The least width that README.md's rules allow a thing, with nothing to spare. This goes by the
// beliefs and the drawn walls, and owes nothing to the layout.
fn least_width(thing: Thing, home: Home) -> F64 {
  steps = home.beliefs.steps
  held = steps.filter(it => it.is_premise() and it.fact.relation == :inside).map(it => it.fact)
  var width = held.filter(it => it.object == thing).sum(it => least_width(it.subject, home))
  if walls_of(thing) is some(walls) { width *= 100.0 / (walls.right - walls.left) }
  if thing.kind == :solid and not held.any(it => it.subject == thing) { width = max(width, 100.0) }
  for step in steps.filter(it => it.fact.relation == :bigger and it.fact.subject == thing) {
    width = max(width, least_width(step.fact.object, home) * 4.0 / 3.0)
  }

  width
}

// The share of the picture that the floor's squares would cover, at their least widths.
fn least_cover(home: Home) -> F64 {
  free = lay_out(home.room).filter(it => it.holder is none)
  free.sum(it => least_width(it.thing, home).pow(2.0)) / (whole.width * whole.height)
}

test "a solid on the floor is only too small in a room that's bound to be crowded" (
  people: People,
  seed: u32,
  length: Length,
) {
  home = people.build_home(conversation(seed)[..length])

  // Squares don't tile the picture, and the model allows nothing for curves, gaps or specks. Three
  // squares of 330 already span the floor, and cover only half of the picture.
  expect narrowest_on_floor(lay_out(home.room)) >= 100.0 or least_cover(home) > 0.38
}

// The room as it would be with no least size.
fn usual_pieces(room: Room) -> List<Piece> { follow(usual_plan(room, free_things(room)), room) }

test "a room is only rearranged to make its smallest solid larger" (people: People, seed: u32) {
  room = people.build_home(conversation(seed)).room
  (usual, drawn) = (usual_pieces(room), lay_out(room))
  if narrowest_on_floor(usual) >= 100.0 {
    expect drawn == usual
  } else {
    expect narrowest_on_floor(drawn) > narrowest_on_floor(usual)
  }
}

test "where space allows, stuff shows plainly round its contents, and so do faces" (
  people: People,
  seed: u32,
  length: Length,
) {
  pieces = usual_pieces(people.build_home(conversation(seed)[..length]).room)
  check_stuff_shows(pieces, 0.17)
  expect are_faces_clear(pieces, people)
}

fn share_of_holder(pieces: [Piece], thing: Thing) -> F64 {
  piece = pieces.first_where(it => it.thing == thing) else panic("it isn't drawn")
  piece.frame.width / pieces[piece.holder else panic("it has no holder")].frame.width
}

test "a solid in a small vessel grows with it" {
  room = room_of("thrum.host-inside-bath.cup-inside-cat")
  (usual, drawn) = (usual_pieces(room), lay_out(room))
  expect usual.any(it => it.thing == :bath and it.holder is none and it.frame.width < 90.0)
  expect narrowest_on_floor(drawn) >= 100.0
  expect (share_of_holder(drawn, :host) - share_of_holder(usual, :host)).abs() < 0.001
}
