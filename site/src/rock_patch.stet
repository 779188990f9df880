// A rectangle of ground. Its evidence decides how it looks: hatched if it's inferred, and otherwise
// in full color with its rock's pattern.
import ./outlook { Meter }

pub view RockPatch(meter: Meter, x: Int, y: Int, width: Int, height: Int) {
  <g class="patch" data-rock={meter.ground.rock} data-evidence={meter.evidence}>
    <rect class="color" x={x} y={y} width={width} height={height}/>
    <rect
      class={if meter.evidence == :inferred { "hatching" } else { "grain" }}
      x={x}
      y={y}
      width={width}
      height={height}
    />
    if meter.ground.is_wet {
      <rect class="water" x={x} y={y} width={width} height={height}/>
    }
  </g>
}
