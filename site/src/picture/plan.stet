// What's decided before anything is placed: how large each thing is, and which row it's in.
import ../rules/room { Room }
import ../rules/words { Thing }
import ./extents { Extents, Squeezes, measure }
import ./rows { Row, are_in_rows, usual_rows }

// `scale` turns the extents into the picture's units. Only free-standing things are in the rows.
pub data Plan { extents: Extents, scale: F64, squeezes: Squeezes, rows: List<Row> }

pub fn Plan.width(self, thing: Thing) -> F64 { @extents[thing].width * @scale }
pub fn Plan.height(self, thing: Thing) -> F64 { @extents[thing].height * @scale }
pub fn Plan.hangs(self, thing: Thing) -> Bool { @extents[thing].hangs() }

// Draws everything in proportion, as large as the usual rows allow.
pub fn usual_plan(room: Room, free: [Thing]) -> Plan {
  claim are_in_rows(free, result.rows)

  squeezes = Map.of(Thing.all, it => (it, 0.0))
  extents = measure(room, :in_proportion, squeezes)
  (rows, scale) = usual_rows(extents, free)
  Plan { extents, scale, squeezes, rows }
}
