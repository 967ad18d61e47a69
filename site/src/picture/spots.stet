// Finds the parts of each piece that show, with its contents and its neighbors in place.
import ../rules/words { Thing }
import ../story/peoples { People }
import ./frame { Frame, standing }
import ./hollows { roomy_space }
import ./layout { Piece }
import ./stuff { motif_side }

// A motif grows to this where there's space, so that it can be made out on a phone.
const largest_motif = 40.0

// A thermometer could hide most of a solid that's narrower than this.
const small = 60.0

pub fn held_by(pieces: [Piece], position: Size) -> List<Piece> {
  pieces.filter(it => it.holder == position)
}

// Returns the solids that float in a piece of stuff, which share its holder.
pub fn floating_in(pieces: [Piece], stuff: Piece) -> List<Piece> {
  if stuff.holder is none or stuff.thing.kind != :stuff { return [] }
  pieces.filter(
    it => it.holder == stuff.holder and it.thing.kind == :solid and it.frame.overlaps(stuff.frame)
  )
}

// A film of a filling goes over the solids that float in it, so that they look sunk. It's left off
// if any of them has contents, whose colors it would muddy.
pub fn has_film(pieces: [Piece], stuff: Piece) -> Bool {
  floating = floating_in(pieces, stuff)
  not floating.is_empty()
    and not pieces.any(it => it.holder is some(holder) and floating.has(pieces[holder]))
}

// Returns a strip of a piece of stuff that has nothing over it. That's above its contents, or under
// the solids that float in it.
pub fn bare_part(pieces: [Piece], position: Size) -> Frame {
  frame = pieces[position].frame
  top = floating_in(pieces, pieces[position]).map(it => it.frame.bottom()).max() else frame.y
  bottom = held_by(pieces, position).map(it => it.frame.y).min() else frame.bottom()
  Frame { ..frame, y: top, height: bottom - top }
}

// Returns where stuff has one whole motif, by which it can be told. That's to the left of the
// middle, where a cage has its padlock.
pub fn motif_in(bare: Frame) -> Frame {
  space = min(bare.width, bare.height)
  side = min(space, (space * 0.4).clamp(motif_side, largest_motif))
  standing(bare.x + bare.width * 0.3, bare.middle_y() + side / 2.0, side, side).within(bare)
}

// Where a living thing has its eyes and mouth, in percents of its frame.
table face(thing: Thing, people: People) -> Frame? {
  :you  | _       => Frame { x: 36.0, y: 20.0, width: 28.0, height: 20.0 }
  :cat  | _       => Frame { x: 34.0, y: 28.0, width: 32.0, height: 20.0 }
  :host | :ollo   => Frame { x: 23.0, y: 16.0, width: 54.0, height: 35.0 }
  :host | :varrow => Frame { x: 30.0, y: 39.0, width: 40.0, height: 23.0 }
  :host | :thrum  => Frame { x: 31.0, y: 27.0, width: 38.0, height: 25.0 }
  _     | _       => none
}

// Returns the parts that things are recognized by, which a fitting shouldn't cover. Those are the
// faces, a motif of each piece of stuff, and the middle of any solid that's small.
pub fn landmarks(pieces: [Piece], people: People) -> List<Frame> {
  middle = Frame { x: 20.0, y: 20.0, width: 60.0, height: 60.0 }
  var found = List<Frame>()
  for position, piece in pieces {
    if piece.thing.kind == :stuff {
      found.push(motif_in(bare_part(pieces, position)).part(middle))
    } else if piece.frame.width < small {
      found.push(piece.frame.part(middle))
    } else if face(piece.thing, people) is some(percents) {
      found.push(piece.frame.part(percents))
    }
  }

  found
}

// In a squeeze, contents may rise over a face, or stuff over the top of a vessel. This returns the
// part that then has to show through them. One face isn't drawn over another, which would spoil
// both.
pub fn covered_top(pieces: [Piece], position: Size, people: People) -> Frame? {
  Piece { thing, frame, .. } = pieces[position]
  if thing.kind != :solid { return none }
  height = face(thing, people)?.bottom() else roomy_space(thing).y
  top = frame.part(Frame { x: 0.0, y: 0.0, width: 100.0, height })
  held = held_by(pieces, position).filter(it => {
    it.thing.kind == :stuff or (thing.is_alive() and not it.thing.is_alive())
  })

  if held.any(it => it.frame.overlaps(top)) { top } else { none }
}
