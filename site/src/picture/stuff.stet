// The drawings of stuff, which is a color with a motif scattered over it.
import ../rules/words { Thing }
import ./frame { Frame }

// How wide a motif is in the fine patterns.
pub const motif_side = 25.0

// `coarse` names the pattern that the stuff has where it fills the whole room.
pub data Paint { color: Literal, coarse: Literal }

pub table paint(stuff: Thing) -> Paint {
  :water    => Paint { color: "#4fa8e0", coarse: "url(#coarse-water)" }
  :soup     => Paint { color: "#e8823a", coarse: "url(#coarse-soup)" }
  :fire     => Paint { color: "#e4483a", coarse: "url(#coarse-fire)" }
  :snow     => Paint { color: "#b9cdf2", coarse: "url(#coarse-snow)" }
  :feathers => Paint { color: "#f0c9dc", coarse: "url(#coarse-feathers)" }
  :bees     => Paint { color: "#f3c33c", coarse: "url(#coarse-bees)" }
  _         => Paint { color: "#d3f1ee", coarse: "url(#coarse-air)" }
}

// A motif is drawn on a grid of 100 by 100.
pub view Motif(stuff: Thing) {
  match stuff {
    :air => <path
      d="M12 42 H58 A12 12 0 1 0 46 28 M20 56 H76 A11 11 0 1 0 66 41 M14 70 H50 A9 9 0 1 1 42 83"
      fill="none"
      stroke="#4d9f9a"
      stroke-width="6"
    />
    :water => {
      <path
        d="M50 12 Q76 46 76 62 A26 26 0 0 1 24 62 Q24 46 50 12 Z"
        fill="#cdecff"
        stroke="#2a6fb0"
        stroke-width="4"
      />
      <path d="M36 62 Q37 73 46 76" fill="none" stroke="#fff" stroke-width="5"/>
    }
    :soup => {
      <path
        d="M12 60 q10 -18 19 0 t19 0 t19 0 t19 0"
        fill="none"
        stroke="#ffe9a8"
        stroke-width="8"
      />
      <circle cx="38" cy="29" r="13" fill="#d4451f" stroke="#ffb070" stroke-width="4"/>
      <path d="M68 32 h0 M60 81 h0 M36 80 h0" stroke="#6fb23e" stroke-width="14"/>
    }
    :fire => {
      <path
        d="M52 8 Q54 28 70 42 Q84 58 74 76 Q66 90 50 90 Q24 88 22 62 Q22 48 32 36 Q34 48 41 48 Q36 26 52 8 Z"
        fill="#ffa630"
        stroke="none"
      />
      <path d="M52 50 Q68 68 60 80 Q50 90 41 80 Q35 68 52 50 Z" fill="#fff0a0" stroke="none"/>
    }
    :snow => for angle in [0, 60, 120] {
      <path
        d="M50 12 V88 M39 19 L50 30 L61 19 M39 81 L50 70 L61 81"
        transform="rotate({angle} 50 50)"
        fill="none"
        stroke="#fff"
        stroke-width="6"
      />
    }
    :feathers => {
      <path
        d="M28 72 Q18 30 82 14 Q84 36 72 48 L62 50 L67 55 Q54 76 28 72 Z"
        fill="#fff"
        stroke="#9c5a80"
        stroke-width="4.5"
      />
      <path d="M17 86 Q42 52 66 31" fill="none" stroke="#9c5a80" stroke-width="4"/>
    }
    :bees => <g stroke="#3a2a1c" stroke-width="4">
      <path d="M48 44 Q22 30 34 16 Q52 10 50 44 Q56 12 70 20 Q76 34 48 44 Z" fill="#fff"/>
      <path d="M22 60 H11"/>
      <ellipse cx="52" cy="60" rx="30" ry="20" fill="#ffe680"/>
      <path d="M38 46 V74 M55 44 V76" stroke-width="8"/>
      <path d="M70 56 h0" stroke-width="7"/>
    </g>
    else => {}
  }
}

// These go in the `<defs>` of any picture that has stuff in it.
pub view Patterns() {
  for stuff in Thing.all.filter(thing => thing.kind == :stuff) {
    <pattern id="fine-{stuff.name}" width="52" height="44" patternUnits="userSpaceOnUse">
      <g transform="scale(0.25)"><Motif stuff={stuff}/></g>
      <g transform="translate(30 18) rotate(14) scale(0.22)"><Motif stuff={stuff}/></g>
    </pattern>
    <pattern id="coarse-{stuff.name}" width="190" height="150" patternUnits="userSpaceOnUse">
      <g transform="translate(10 10) scale(0.42)"><Motif stuff={stuff}/></g>
      <g transform="translate(112 78) rotate(14) scale(0.3)"><Motif stuff={stuff}/></g>
    </pattern>
  }
}

// Returns the outline of stuff that has settled in a frame, with a rippled top and a round bottom.
// The ripples take up less than half of `headroom`.
pub fn settled(frame: Frame, headroom: F64) -> Text {
  ripples = max(2, (frame.width / 34.0).to_int_clamped(0, 12))
  step = frame.width / F64(ripples)
  swell = min(step * 0.2, min(frame.height * 0.1, headroom * 0.2))
  corner = min(frame.width, frame.height) * 0.3
  "M{frame.x} {frame.y + swell}"
    + " q{step / 4.0} {-swell * 2.0} {step / 2.0} 0 t{step / 2.0} 0".repeat(ripples)
    + " V{frame.bottom() - corner} q0 {corner} {-corner} {corner}"
    + " H{frame.x + corner} q{-corner} 0 {-corner} {-corner} Z"
}

// Returns the outline of a globe that hangs from the ceiling.
pub fn globe(frame: Frame) -> Text { with_corners(frame, 0.5) }

// Returns the outline of a dashed window, or of stuff that stands on the floor.
pub fn rounded_box(frame: Frame) -> Text { with_corners(frame, 0.26) }

// The corners' radius is `share` of the frame's shorter side.
fn with_corners(frame: Frame, share: F64) -> Text {
  radius = min(frame.width, frame.height) * share
  (across, down) = (frame.width - 2.0 * radius, frame.height - 2.0 * radius)
  arc = "a{radius} {radius} 0 0 1"
  "M{frame.x + radius} {frame.y} h{across} {arc} {radius} {radius} v{down} {arc} {-radius} {radius}"
    + " h{-across} {arc} {-radius} {-radius} v{-down} {arc} {radius} {-radius} Z"
}
