// The finished sections in the cross-section, each with its support and its marker.
import ./creep { Trend }
import ./logbook { Section, section_name }
import ./scene { x_of }
import ./scenery { Rig }
import ./session
import ./support { Remedy }

pub view Tunnel() {
  for section, dug in session.book.sections key section {
    <DugSection section={section} dug={dug}/>
  }
  if session.plan is some(plan) {
    <rect
      class="planned"
      x={x_of(session.book.face)}
      y={scene.roof}
      width={plan.length * scene.pixels_per_meter}
      height={scene.floor - scene.roof}
    />
  }
  <Rig face={session.book.face}/>

  // The lamps come last, so that the rig never hides an alarm.
  <g class="lamps">
    for section, dug in session.book.sections key section {
      <g transform="translate({scene.middle_of(dug.from, dug.to())} {scene.axis + 3})">
        <Lamp
          trend={session.trends[section]}
          is_overdue={session.book.markers[section].is_overdue(session.book.hour)}
        />
      </g>
    }
  </g>
}

view DugSection(section: Size, dug: Section) {
  live left = x_of(dug.from)
  live width = dug.length * scene.pixels_per_meter
  live middle = scene.middle_of(dug.from, dug.to())

  // The click is a shortcut. The keyboard has the buttons above the chart and in the tables.
  <g class="dug" role="presentation" data-support={dug.support} on.click={session.select(section)}>
    <rect class="bore" x={@left} y={scene.roof} width={@width} height={scene.floor - scene.roof}/>
    <rect class="lining" x={@left} y={scene.roof} width={@width} height="11"/>
    <text class="support-class" x={@middle} y={scene.roof + 9}>{dug.support.numeral}</text>
    for added in session.book.reinforcements_of(section) key added.remedy {
      <path class="added" data-remedy={added.remedy} d={remedy_path(added.remedy, dug)}/>
    }
    if session.ending == :caved_in(section) {
      <path
        class="rubble"
        d="M {@left} {scene.floor} V {scene.roof} l {@width / 3} -22 l {@width / 3} 7 L {@left + @width} {scene.roof} V {scene.floor} z"
      />
    }
    if session.selected == section {
      <g class="flag" transform="translate({@middle} {scene.axis - scene.exposed_depth - 2})">
        <path d="M 0 0 l -5 -6 h -11 v -16 h 32 v 16 h -11 z"/>
        <text y="-10">{section_name(section)}</text>
      </g>
    }
  </g>
}

fn remedy_path(remedy: Remedy, dug: Section) -> Text {
  (left, right) = (x_of(dug.from) + 1, x_of(dug.to()) - 1)
  match remedy {
    :long_bolts =>
      "M {left + 4} {scene.roof} " + "v -13 m {scene.pixels_per_meter} 13 ".repeat(dug.length)
    :closed_ring => "M {left} {scene.floor + 3} H {right}"
    :new_lining => "M {left} {scene.roof - 1} H {right} V {scene.floor - 1} H {left} z"
  }
}

// A short section with just this remedy, for the legend.
pub view RemedySample(remedy: Remedy) {
  live dug = Section { from: 0, length: 4, support: :shotcrete, finished_hour: 0 }
  live width = @dug.length * scene.pixels_per_meter

  <svg viewBox="{x_of(0) - 2} {scene.roof - 14} {@width + 4} 56" aria-hidden="true">
    <rect
      class="sample-bore"
      x={x_of(0)}
      y={scene.roof}
      width={@width}
      height={scene.floor - scene.roof}
    />
    <path class="sample" data-remedy={remedy} d={remedy_path(remedy, @dug)}/>
  </svg>
}

// Each trend has a sign as well as a color.
table sign(trend: Trend) -> Str {
  :accelerating => "M 0 -6 L 5.5 4 H -5.5 z"
  :not_settling => "M -4 -4 h 8 v 8 h -8 z"
  :too_early    => "M -4 -1.5 h 8 v 3 h -8 z"
  :settling     => "M 0 5 L 4.5 -3.5 H -4.5 z"
  :settled      => "M -3.5 0 a 3.5 3.5 0 0 0 7 0 a 3.5 3.5 0 0 0 -7 0"
}

pub view Lamp(trend: Trend, is_overdue: Bool = false) {
  <path class="lamp" data-trend={trend} d={sign(trend)}/>
  if is_overdue { <circle class="overdue" r="8"/> }
}
