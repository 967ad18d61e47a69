// All that the picture needs to know about each drawing, in percents of its frame. These are read
// off solids.stet and hosts.stet, and have to change when a drawing does.
import ../rules/words { Thing }
import ../story/peoples { People }
import ./frame { Frame, Point }

// Where a thing has space for contents.
pub data Interior {
  // This is what a plain filling takes up. A vessel's is wholly between its walls, even where they
  // curve in at the bottom, and above the rail or base that's drawn in front.
  hollow: Frame,
  // Contents may take up this much, and still leave their holder plain to see. It's below a living
  // thing's face, the bed's canopy and the bath's shower, and leaves a border of stuff.
  roomy: Frame,
  // In the tightest squeeze, a vessel's contents rise a little, to where its walls are further
  // apart. Anything else keeps only a strip along its top.
  tight: Frame,
}

pub fn Interior.lane_space(self, squeeze: F64) -> Frame { @roomy.toward(@tight, squeeze) }

pub data Shape {
  interior: Interior,
  // Where a living thing has its eyes and mouth.
  face: Frame?,
  // Where a hose can be plugged in, with the best first. Contents never reach the last. A vessel's
  // is on its foot, and a living thing's go from its belly to the top of its head.
  sockets: List<Point>,
}

const you = Shape {
  interior: Interior {
    hollow: Frame { x: 37.0, y: 51.0, width: 26.0, height: 26.0 },
    roomy: Frame { x: 24.0, y: 49.0, width: 52.0, height: 38.0 },
    tight: Frame { x: 0.0, y: 16.0, width: 100.0, height: 84.0 },
  },
  face: Frame { x: 36.0, y: 20.0, width: 28.0, height: 20.0 },
  sockets: [Point { x: 50.0, y: 66.0 }, Point { x: 82.0, y: 28.0 }, Point { x: 50.0, y: 7.0 }],
}

const cat = Shape {
  interior: Interior {
    hollow: Frame { x: 35.0, y: 60.0, width: 30.0, height: 28.0 },
    roomy: Frame { x: 23.0, y: 54.0, width: 54.0, height: 44.0 },
    tight: Frame { x: 0.0, y: 16.0, width: 100.0, height: 84.0 },
  },
  face: Frame { x: 34.0, y: 28.0, width: 32.0, height: 20.0 },
  sockets: [Point { x: 50.0, y: 76.0 }, Point { x: 93.0, y: 72.0 }, Point { x: 28.0, y: 11.0 }],
}

const bed = Shape {
  interior: Interior {
    hollow: Frame { x: 10.0, y: 55.0, width: 80.0, height: 29.0 },
    roomy: Frame { x: 10.0, y: 30.0, width: 80.0, height: 54.0 },
    tight: Frame { x: 8.5, y: 0.0, width: 83.0, height: 84.0 },
  },
  face: none,
  sockets: [Point { x: 4.5, y: 89.0 }],
}

const bath = Shape {
  interior: Interior {
    hollow: Frame { x: 11.5, y: 53.0, width: 77.0, height: 32.0 },
    roomy: Frame { x: 11.5, y: 29.0, width: 77.0, height: 56.0 },
    tight: Frame { x: 9.0, y: 0.0, width: 82.0, height: 82.0 },
  },
  face: none,
  sockets: [Point { x: 25.0, y: 93.5 }],
}

const cup = Shape {
  interior: Interior {
    hollow: Frame { x: 15.0, y: 30.0, width: 56.0, height: 54.5 },
    roomy: Frame { x: 15.0, y: 27.0, width: 56.0, height: 57.5 },
    tight: Frame { x: 11.0, y: 0.0, width: 64.0, height: 79.0 },
  },
  face: none,
  sockets: [Point { x: 30.0, y: 94.0 }],
}

const lamp = Shape {
  interior: Interior {
    hollow: Frame { x: 27.0, y: 36.0, width: 46.0, height: 48.0 },
    roomy: Frame { x: 27.0, y: 33.0, width: 46.0, height: 51.0 },
    tight: Frame { x: 24.5, y: 0.0, width: 51.0, height: 82.0 },
  },
  face: none,
  sockets: [Point { x: 32.0, y: 92.0 }],
}

// A room is laid out the same way whoever its host is, so this has to suit all of them.
const host_interior = Interior {
  hollow: Frame { x: 35.0, y: 64.0, width: 30.0, height: 26.0 },
  roomy: Frame { x: 22.0, y: 62.0, width: 56.0, height: 38.0 },
  tight: Frame { x: 0.0, y: 16.0, width: 100.0, height: 84.0 },
}

const ollo_host = Shape {
  interior: host_interior,
  face: Frame { x: 23.0, y: 16.0, width: 54.0, height: 35.0 },
  sockets: [Point { x: 85.0, y: 38.0 }, Point { x: 50.0, y: 8.0 }],
}

const varrow_host = Shape {
  interior: host_interior,
  face: Frame { x: 30.0, y: 39.0, width: 40.0, height: 23.0 },
  sockets: [Point { x: 50.0, y: 82.0 }, Point { x: 93.5, y: 60.0 }, Point { x: 52.0, y: 11.0 }],
}

const thrum_host = Shape {
  interior: host_interior,
  face: Frame { x: 31.0, y: 27.0, width: 38.0, height: 25.0 },
  sockets: [Point { x: 50.0, y: 70.0 }, Point { x: 85.0, y: 44.0 }, Point { x: 32.0, y: 10.0 }],
}

const stuff_interior = Interior {
  hollow: Frame { x: 22.0, y: 36.0, width: 56.0, height: 48.0 },
  roomy: Frame { x: 12.0, y: 18.0, width: 76.0, height: 76.0 },
  tight: Frame { x: 0.0, y: 8.0, width: 100.0, height: 92.0 },
}

// Neither table has a row for "anything else", so the compiler asks about a new thing or people.
pub table shape_of(solid: Thing, people: People) -> Shape {
  :you  | _       => you
  :cat  | _       => cat
  :bed  | _       => bed
  :bath | _       => bath
  :cup  | _       => cup
  :lamp | _       => lamp
  :host | :ollo   => ollo_host
  :host | :varrow => varrow_host
  :host | :thrum  => thrum_host
  :room or :air or :water or :soup or :fire or :snow or :feathers or :bees | _ => panic("only a solid has a drawing")
}

pub table interior_of(thing: Thing) -> Interior {
  :you  => you.interior
  :cat  => cat.interior
  :bed  => bed.interior
  :bath => bath.interior
  :cup  => cup.interior
  :lamp => lamp.interior
  :host => host_interior
  :room or :air or :water or :soup or :fire or :snow or :feathers or :bees => stuff_interior
}

pub fn is_vessel(thing: Thing) -> Bool { thing.kind == :solid and not thing.is_alive() }
