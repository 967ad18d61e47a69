// Finds the parts of each piece that show, with its contents and its neighbors in place.
import ../story/peoples { People }
import ./frame { Frame, standing }
import ./layout { Piece }
import ./shapes { shape_of }
import ./stuff { motif_side }

// A motif grows to this where there's space, so that it can be made out on a phone.
const largest_motif = 40.0

// A thermometer could hide most of a solid that's narrower than this.
const small = 60.0

pub fn held_by(pieces: [Piece], position: Size) -> List<Piece> {
  pieces.filter(it => it.holder == position)
}

// Returns the solids that float in a piece of stuff, which share its holder.
pub fn floating_in(pieces: [Piece], stuff: Piece) -> List<Piece> {
  if stuff.holder is none or stuff.thing.kind != :stuff { return [] }
  pieces.filter(
    it => it.holder == stuff.holder and it.thing.kind == :solid and it.frame.overlaps(stuff.frame)
  )
}

// A film of a filling goes over the solids that float in it, so that they look sunk. It's left off
// if any of them has contents, whose colors it would muddy.
pub fn has_film(pieces: [Piece], stuff: Piece) -> Bool {
  floating = floating_in(pieces, stuff)
  not floating.is_empty()
    and not pieces.any(it => it.holder is some(holder) and floating.has(pieces[holder]))
}

// Returns a strip of a piece of stuff that has nothing over it. That's above its contents, or under
// the solids that float in it.
pub fn bare_part(pieces: [Piece], position: Size) -> Frame {
  frame = pieces[position].frame
  top = floating_in(pieces, pieces[position]).map(it => it.frame.bottom()).max() else frame.y
  bottom = held_by(pieces, position).map(it => it.frame.y).min() else frame.bottom()
  Frame { ..frame, y: top, height: bottom - top }
}

// Returns where stuff has one whole motif, by which it can be told. That's to the left of the
// middle, where a cage has its padlock.
pub fn motif_in(bare: Frame) -> Frame {
  space = min(bare.width, bare.height)
  side = min(space, (space * 0.4).clamp(motif_side, largest_motif))
  standing(bare.x + bare.width * 0.3, bare.middle_y() + side / 2.0, side, side).within(bare)
}

// Returns the parts that things are recognized by, which a fitting shouldn't cover. Those are the
// faces, a motif of each piece of stuff, and the middle of any solid that's small.
pub fn landmarks(pieces: [Piece], people: People) -> List<Frame> {
  middle = Frame { x: 20.0, y: 20.0, width: 60.0, height: 60.0 }
  var found = List<Frame>()
  for position, piece in pieces {
    if piece.thing.kind == :stuff {
      found.push(motif_in(bare_part(pieces, position)).part(middle))
    } else if piece.frame.width < small {
      found.push(piece.frame.part(middle))
    } else if shape_of(piece.thing, people).face is some(percents) {
      found.push(piece.frame.part(percents))
    }
  }

  found
}

// In a squeeze, contents may rise over a face, or stuff over the top of a vessel. This returns the
// part that then has to show through them. One face isn't drawn over another, which would spoil
// both.
pub fn covered_top(pieces: [Piece], position: Size, people: People) -> Frame? {
  Piece { thing, frame, .. } = pieces[position]
  if thing.kind != :solid { return none }
  shape = shape_of(thing, people)
  height = shape.face?.bottom() else shape.interior.roomy.y
  top = frame.part(Frame { x: 0.0, y: 0.0, width: 100.0, height })
  held = held_by(pieces, position).filter(it => {
    it.thing.kind == :stuff or (thing.is_alive() and not it.thing.is_alive())
  })

  if held.any(it => it.frame.overlaps(top)) { top } else { none }
}
