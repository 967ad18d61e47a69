// The picture of the whole room.
import ../rules/room { Room }
import ../rules/words { Thing }
import ../story/peoples { People }
import ./arrows { Arrow, aim }
import ./fittings { Cage, Hose, Thermometer }
import ./frame { Frame, standing, whole }
import ./hoses { Run, run_hoses }
import ./layout { Piece, lay_out }
import ./solids { Body, Front }
import ./spots { bare_part, covered_top, has_film, landmarks, motif_in }
import ./stuff { Patterns, globe, motif_side, paint, rounded_box, settled }
import ./thermometers { PlacedThermometer, place_thermometers }
import ./walls { Walls }

// A finger would miss a narrower drawing than this, so on the floor its whole square takes a click.
const fingertip = 150.0

data Stage { room: Room, pieces: List<Piece>, people: People, is_dismayed: Bool }

// `spotlit` is the thing to point at, and `on.choose` hears which one was clicked. That
// takes a pointer, so whoever draws a scene should offer buttons too.
pub view Scene(
  room: Room,
  people: People,
  spotlit: Thing? = none,
  is_dismayed: Bool = false,
  on.choose: Thing,
) {
  live stage = Stage { room, pieces: lay_out(room), people, is_dismayed }
  live runs = run_hoses(room, @stage.pieces, people)
  live sights = landmarks(@stage.pieces, people) + @runs.flat_map(run => [run.from, run.to])
  live thermometers = place_thermometers(room, @stage.pieces, people, @sights)
  live all_sights = @sights + @thermometers.map(it => it.frame())
  live atmosphere = room.contents(:room)

  <svg
    class="room-picture"
    viewBox="0 0 {whole.width} {whole.height}"
    role="img"
    aria-label="The guest room"
  >
    <defs class="drawing"><Patterns/></defs>
    <g id="scene" class="scene drawing">
      <g role="presentation" data-thing="room" on.click={on.choose(:room)}>
        <Walls people={people}/>
      </g>
      for index, stuff in @atmosphere key stuff {
        <Atmosphere stuff={stuff} frame={whole.column(index, @atmosphere.size)}/>
      }
      for position, piece in @stage.pieces key (position, piece.thing) {
        if piece.holder is none {
          <Footing piece={piece}/>
          <Furnishing
            stage={@stage}
            position={position}
            piece={piece}
            on.choose={on.choose(value)}
          />
        }
      }
      <Fittings stage={@stage} runs={@runs} thermometers={@thermometers}/>
      for position, piece in @stage.pieces key position {
        if piece.thing == spotlit {
          <Pointer thing={piece.thing} arrow={aim(@stage.pieces, position, @all_sights)}/>
        }
      }
    </g>
  </svg>
}

// Shows the part of the page's Scene that's around one thing. For the room, that's you.
pub view CloseUp(room: Room, thing: Thing) {
  live subject = if thing == :room { Thing.you } else { thing }
  live frame = lay_out(room).first_where(piece => piece.thing == @subject)?.frame else whole
  live side = min(@frame.width * 1.3, whole.height)
  live crop =
    standing(@frame.middle_x(), @frame.middle_y() + @side / 2.0, @side, @side).within(whole)

  <svg
    class="close-up"
    viewBox="{@crop.x} {@crop.y} {@crop.width} {@crop.height}"
    aria-hidden="true"
  >
    <use href="#scene"/>
  </svg>
}

view Atmosphere(stuff: Thing, frame: Frame) {
  <svg
    class="atmosphere"
    data-atmosphere={stuff.name}
    x={frame.x}
    width={frame.width}
    height={frame.height}
  >
    <rect class="tint" width={frame.width} height={frame.height} fill={paint(stuff).color}/>
    <rect
      class="drift"
      width={frame.width + 190.0}
      height={frame.height + 150.0}
      fill={paint(stuff).coarse}
    />
  </svg>
}

view Footing(piece: Piece) {
  frame = piece.frame

  if piece.is_hanging {
    <path d="M{frame.middle_x()} 0 V{frame.y}"/>
    <rect
      x={frame.middle_x() - 9.0}
      y={frame.y - 7.0}
      width="18"
      height="12"
      rx="3"
      fill="#d9a441"
    />
  } else {
    <ellipse
      class="shadow"
      cx={frame.middle_x()}
      cy={frame.bottom()}
      rx={frame.width * 0.54}
      ry={frame.width * 0.05}
    />
  }
}

view Furnishing(stage: Stage, position: Size, piece: Piece, on.choose: Thing) {
  <g
    role="presentation"
    data-thing={piece.thing.name}
    class.spare={piece.is_spare}
    on.click={
      event.stop_propagation()
      on.choose(piece.thing)
    }
  >
    if piece.thing.kind == :stuff {
      <Stuff pieces={stage.pieces} position={position}/>
    } else {
      if piece.holder is none and piece.frame.width < fingertip {
        Frame { x, y, width, height } = piece.frame
        <rect x={x} y={y} width={width} height={height} fill="transparent" stroke="none"/>
      }
      <OnGrid frame={piece.frame} class="body">
        <Body thing={piece.thing} people={stage.people} is_dismayed={stage.is_dismayed}/>
      </OnGrid>
    }
    for index, held in stage.pieces key (index, held.thing) {
      if held.holder == position {
        if piece.thing.is_alive() {
          <path class="dashed-window" d={rounded_box(held.frame)}/>
        }
        <Furnishing stage={stage} position={index} piece={held} on.choose={on.choose(value)}/>
      }
    }
    <g class="front">
      for index, held in stage.pieces key index {
        if held.holder == position and has_film(stage.pieces, held) {
          <Film pieces={stage.pieces} position={index}/>
        }
      }
      if covered_top(stage.pieces, position, stage.people) is some(top) {
        <ShowingThrough stage={stage} piece={piece} top={top}/>
      }
      <OnGrid frame={piece.frame}><Front thing={piece.thing}/></OnGrid>
    </g>
  </g>
}

// Stuff fills a dashed window, and settles in any other holder. Without one, it hangs or stands.
fn outline(pieces: [Piece], position: Size) -> Text {
  piece = pieces[position]
  if piece.holder is some(holder) and not pieces[holder].thing.is_alive() {
    return settled(piece.frame, bare_part(pieces, position).height)
  }

  if piece.is_hanging { globe(piece.frame) } else { rounded_box(piece.frame) }
}

// Its pattern is moved and scaled, so that the part that's bare has a whole motif.
view Stuff(pieces: [Piece], position: Size) {
  piece = pieces[position]
  motif = motif_in(bare_part(pieces, position))
  course = outline(pieces, position)

  <pattern
    id="stuff-{position}"
    href="#fine-{piece.thing.name}"
    patternTransform="translate({motif.x} {motif.y}) scale({motif.width / motif_side})"
  />
  <path fill={paint(piece.thing).color} class.filling={piece.holder is not none} d={course}/>
  <path fill="url(#stuff-{position})" stroke="none" d={course}/>
}

// It stops short of the part that's bare, where it would only dim the motifs.
view Film(pieces: [Piece], position: Size) {
  piece = pieces[position]

  <Cropped frame={Frame { ..piece.frame, height: bare_part(pieces, position).y - piece.frame.y }}>
    <path class="film" fill={paint(piece.thing).color} d={outline(pieces, position)}/>
  </Cropped>
}

// Draws the top of a solid again, faintly, over the contents that cover it.
view ShowingThrough(stage: Stage, piece: Piece, top: Frame) {
  <Cropped frame={top}>
    <OnGrid frame={piece.frame} class="through">
      <Body thing={piece.thing} people={stage.people} is_dismayed={stage.is_dismayed}/>
    </OnGrid>
  </Cropped>
}

view Cropped(frame: Frame, children: view()) {
  Frame { x, y, width, height } = frame

  <svg x={x} y={y} width={width} height={height} viewBox="{x} {y} {width} {height}">children()</svg>
}

// Fits a drawing that's 100 by 100 to a frame. Its lines get only a little thicker as it grows.
view OnGrid(frame: Frame, children: view(), ...g) {
  scale = frame.width / 100.0
  <g transform="translate({frame.x} {frame.y}) scale({scale})" stroke-width={1.2 / scale + 0.6} ...>
    children()
  </g>
}

view Fittings(stage: Stage, runs: [Run], thermometers: [PlacedThermometer]) {
  <g class="fittings">
    for position, piece in stage.pieces key position {
      furnishing = stage.room.furnishings.get(piece.thing) else continue
      if not furnishing.feared_by.is_empty() { <Cage thing={piece.thing} frame={piece.frame}/> }
    }
    for index, run in runs key index { <Hose run={run}/> }
    for placed in thermometers {
      if placed.tied_to is some(knot) {
        <path class="string" d="M{placed.middle.x} {placed.middle.y} L{knot.x} {knot.y}"/>
      }
    }
    for placed in thermometers { <Thermometer placed={placed}/> }
  </g>
}

view Pointer(thing: Thing, arrow: Arrow) {
  <g
    class="pointer"
    data-pointer={thing.name}
    transform="translate({arrow.tip.x} {arrow.tip.y}) rotate({arrow.angle})"
  >
    <path d="M0 0 L-13 -16 H-5 V-28 H5 V-16 H13 Z"/>
  </g>
}
