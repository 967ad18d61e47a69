// Where each thing's drawing has space for contents, in percents of its frame.
import ../rules/words { Thing }
import ./frame { Frame }

pub fn is_vessel(thing: Thing) -> Bool { thing.kind == :solid and not thing.is_alive() }

// This is what a plain filling takes up. A vessel's is wholly between its walls, even where they
// curve in at the bottom, and above the rail or base that's drawn in front.
pub table hollow(thing: Thing) -> Frame {
  :bed  => Frame { x: 10.0, y: 55.0, width: 80.0, height: 29.0 }
  :bath => Frame { x: 11.5, y: 53.0, width: 77.0, height: 32.0 }
  :cup  => Frame { x: 15.0, y: 30.0, width: 56.0, height: 54.5 }
  :lamp => Frame { x: 27.0, y: 36.0, width: 46.0, height: 48.0 }
  :you  => Frame { x: 37.0, y: 51.0, width: 26.0, height: 26.0 }
  :cat  => Frame { x: 35.0, y: 60.0, width: 30.0, height: 28.0 }
  :host => Frame { x: 35.0, y: 64.0, width: 30.0, height: 26.0 }
  _     => Frame { x: 22.0, y: 36.0, width: 56.0, height: 48.0 }
}

// Contents may take up this much, and still leave their holder plain to see. It's below a living
// thing's face, the bed's canopy and the bath's shower, and leaves a border of stuff.
pub table roomy_space(thing: Thing) -> Frame {
  :bed  => Frame { x: 10.0, y: 30.0, width: 80.0, height: 54.0 }
  :bath => Frame { x: 11.5, y: 29.0, width: 77.0, height: 56.0 }
  :cup  => Frame { x: 15.0, y: 27.0, width: 56.0, height: 57.5 }
  :lamp => Frame { x: 27.0, y: 33.0, width: 46.0, height: 51.0 }
  :you  => Frame { x: 24.0, y: 49.0, width: 52.0, height: 38.0 }
  :cat  => Frame { x: 23.0, y: 54.0, width: 54.0, height: 44.0 }
  :host => Frame { x: 22.0, y: 62.0, width: 56.0, height: 38.0 }
  _     => Frame { x: 12.0, y: 18.0, width: 76.0, height: 76.0 }
}

// In the tightest squeeze, a vessel's contents rise a little, to where its walls are further apart.
// Anything else keeps only a strip along its top.
table tight_space(thing: Thing) -> Frame {
  :bed                  => Frame { x: 8.5, y: 0.0, width: 83.0, height: 84.0 }
  :bath                 => Frame { x: 9.0, y: 0.0, width: 82.0, height: 82.0 }
  :cup                  => Frame { x: 11.0, y: 0.0, width: 64.0, height: 79.0 }
  :lamp                 => Frame { x: 24.5, y: 0.0, width: 51.0, height: 82.0 }
  :you or :cat or :host => Frame { x: 0.0, y: 16.0, width: 100.0, height: 84.0 }
  _                     => Frame { x: 0.0, y: 8.0, width: 100.0, height: 92.0 }
}

pub fn lane_space(thing: Thing, squeeze: F64) -> Frame {
  roomy_space(thing).toward(tight_space(thing), squeeze)
}
