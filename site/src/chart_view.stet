// One marker's readings against time, with the curve that's fitted to them.
import ./chart { Scales }
import ./creep { Curve, collapse_millimeters }
import ./logbook { Reinforcement }
import ./marker { Marker }

pub view CreepChart(marker: Marker, curve: Curve?, reinforcements: [Reinforcement], now: Int) {
  live scales = Scales(marker, curve, now)

  <svg
    class="chart"
    viewBox="0 0 {chart.width} {chart.height}"
    role="img"
    aria-label="Closure against hours since the section was dug"
  >
    <rect
      class="future"
      x={@scales.x(F64(now))}
      y={chart.top}
      width={chart.right - @scales.x(F64(now))}
      height={chart.bottom - chart.top}
    />
    <text class="now" x={@scales.x(F64(now))} y={chart.top - 4.0}>"now"</text>
    <Axes scales={@scales}/>
    <CollapseLine y={@scales.y(collapse_millimeters)}/>
    for added in reinforcements key added.hour {
      x = @scales.x(F64(added.hour))
      <path class="remedy" d="M {x} {chart.top} V {chart.bottom}"/>
      <text class="remedy-label" transform="translate({x + 11.0} {chart.bottom - 4.0}) rotate(-90)">
        {added.remedy.label}
      </text>
    }
    <polyline class="course" points={@scales.trace_readings(marker)}/>
    if curve is some(fitted) {
      <polyline class="fit" points={@scales.trace_curve(fitted)}/>
    }
    for reading in marker.readings key reading.hour {
      <circle
        class="reading"
        cx={@scales.x(F64(reading.hour)).to_fixed(1)}
        cy={@scales.y(reading.millimeters()).to_fixed(1)}
        r="3"
      />
    }
  </svg>
}

view Axes(scales: Scales) {
  for step in 0..=chart.steps {
    (millimeters, hours) = (step * scales.millimeter_step, step * scales.hour_step)
    y = scales.y(F64(millimeters))
    <path class="rule" d="M {chart.left} {y} H {chart.right}"/>
    <text class="y-label" x={chart.left - 7.0} y={y + 4.0}>"{millimeters} mm"</text>
    <text class="x-label" x={scales.x(F64(scales.first_hour + hours))} y={chart.bottom + 16.0}>
      "{hours} h"
    </text>
  }
}

view CollapseLine(y: F64) {
  if y >= chart.top {
    <path class="limit" d="M {chart.left} {y} H {chart.right}"/>
    <text class="limit-label" x={chart.left + 4.0} y={y + 12.0}>"Caves in"</text>
  }
}
