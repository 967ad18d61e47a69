// What's added to the furnishings to honor needs, fears and warmth.
import ../rules/words { Thing }
import ./frame { Frame }
import ./hoses { Run, nozzle_radius }
import ./thermometers { PlacedThermometer, thermometer_height, thermometer_width }

pub view Hose(run: Run) {
  (start, end) = (run.from.middle(), run.to.middle())
  sag = min(max(start.y, end.y) + 70.0, 655.0)
  course = "M{start.x} {start.y} C{start.x - 30.0} {sag} {end.x + 60.0} {sag} {end.x} {end.y}"

  <g class="hose" data-hose="{run.supplier.name} to {run.needy.name}">
    <path class="casing" d={course}/>
    <path class="bore" d={course}/>
    <path class="flow" d={course}/>
    <circle cx={start.x} cy={start.y} r={nozzle_radius}/>
    <circle cx={end.x} cy={end.y} r={nozzle_radius}/>
  </g>
}

pub view Cage(thing: Thing, frame: Frame) {
  gaps = (frame.width / 24.0).to_int_clamped(4, 10)

  <g class="cage" data-cage={thing.name}>
    for bar in 0..=gaps {
      <path d="M{frame.x + frame.width * F64(bar) / F64(gaps)} {frame.y} v{frame.height}"/>
    }
    <rect x={frame.x - 4.0} y={frame.y - 4.0} width={frame.width + 8.0} height="7" rx="3"/>
    <rect x={frame.x - 4.0} y={frame.bottom() - 3.0} width={frame.width + 8.0} height="7" rx="3"/>
    <g class="padlock" transform="translate({frame.middle_x()} {frame.bottom() - 4.0})">
      <path d="M-4 -3 v-4 a4 4 0 0 1 8 0 v4"/>
      <rect x="-7" y="-3" width="14" height="11" rx="2"/>
    </g>
  </g>
}

// The aliens have no degrees in common with you, so a thermometer shows a rank.
pub view Thermometer(placed: PlacedThermometer) {
  PlacedThermometer { thing, warmth, middle, .. } = placed

  <g
    class="thermometer"
    class.hot={warmth > 0}
    class.cold={warmth < 0}
    transform="translate({middle.x} {middle.y})"
  >
    <rect
      x={-thermometer_width / 2.0}
      y={-thermometer_height / 2.0}
      width={thermometer_width}
      height={thermometer_height}
      rx="11"
    />
    <path d="M-14 3 v{-5.0 - F64(warmth.clamp(-3, 3))}"/>
    <circle cx="-14" cy="4" r="3.6"/>
    <text x="6" y="4.5" data-thermometer={thing.name}>
      "{if warmth > 0 { "+" } else if warmth < 0 { "−" } else { "" }}{warmth.abs()}"
    </text>
  </g>
}
