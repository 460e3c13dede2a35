// A dial that's turned with the pointer. A hidden slider gives it keys and a screen reader's name.
import math { tau }

// The dial turns this many degrees each way from upright.
const sweep = 125.0

// `stops` are printed round the dial, and `at` is the index of the one that it points to.
pub view Knob(label: Str, stops: [Text], at: Int, reading: Str, on.turn: Int, ...div) {
  var is_held = false

  fn point(event: PointerEvent) {
    (x, y) = (event.x / event.width - 0.5, event.y / event.height - 0.5)
    if stop_toward(x, y, stops.size) is some(stop) and stop != at { on.turn(stop) }
  }

  <div class="knob" ...>
    <input
      class="sr-only"
      type="range"
      aria-label={label}
      aria-valuetext={reading}
      min="0"
      max={stops.size - 1}
      value={at}
      on.input={on.turn(value)}
    />
    <svg
      viewBox="-100 -100 200 200"
      aria-hidden="true"
      on.pointerdown={
        if event.button != 0 { return }
        @is_held = true
        point(event)
      }
      on.pointermove={if @is_held { point(event) }}
      on.pointerup={@is_held = false}
      on.pointercancel={@is_held = false}
    >
      for i, stop in stops key i {
        <Stop text={stop} angle={angle_of(i, stops.size)} is_chosen={i == at}/>
      }
      <g class="cap" style.rotate="{angle_of(at, stops.size)}deg">
        <circle class="knurl" r="46"/>
        <circle class="face" r="39"/>
        <line y1="-14" y2="-42"/>
      </g>
    </svg>
    <p aria-hidden="true"><small>{label}</small><strong>{reading}</strong></p>
  </div>
}

view Stop(text: Str, angle: F64, is_chosen: Bool) {
  radians = angle * tau / 360.0

  <g class="stop" class.is-chosen={is_chosen}>
    <line y1="-53" y2="-59" transform="rotate({angle})"/>
    <text x={(79.0 * radians.sin()).round()} y={(6.0 - 75.0 * radians.cos()).round()}>{text}</text>
  </g>
}

fn angle_of(stop: Int, stops: Int) -> F64 { sweep * (2.0 * F64(stop) / F64(stops - 1) - 1.0) }

// The stop in the direction of a point, which is given in widths from the dial's center. There's
// none at the very center, or straight down, where the dial would flip from one end to the other.
fn stop_toward(x: F64, y: F64, stops: Int) -> Int? {
  angle = x.atan2(-y) * 360.0 / tau
  if x.hypot(y) < 0.06 or angle.abs() > 165.0 { return none }
  ((angle / sweep + 1.0) / 2.0 * F64(stops - 1)).round().to_int_clamped(0, stops - 1)
}
