// The finished sections in the cross-section, each with its support and its marker.
import ./creep { Trend }
import ./logbook { Section, section_name }
import ./scene { x_of }
import ./scenery { Rig }
import ./session
import ./support { Remedy }

pub view Tunnel() {
  for index, section in session.book.sections key index {
    <DugSection index={index} section={section}/>
  }
  if session.plan is some(plan) {
    <rect
      class="planned"
      x={x_of(session.book.face)}
      y={scene.roof}
      width={plan.length * scene.pixels_per_meter}
      height={scene.floor - scene.roof}
    />
  }
  <Rig face={session.book.face}/>

  // The lamps come last, so that the rig never hides an alarm.
  <g class="lamps">
    for index, section in session.book.sections key index {
      <g transform="translate({scene.middle_of(section.from, section.to())} {scene.axis + 3})">
        <Lamp
          trend={session.trends[index]}
          is_overdue={session.book.markers[index].is_overdue(session.book.hour)}
        />
      </g>
    }
  </g>
}

view DugSection(index: Size, section: Section) {
  live left = x_of(section.from)
  live width = section.length * scene.pixels_per_meter
  live middle = scene.middle_of(section.from, section.to())

  // The click is a shortcut. The keyboard has the buttons above the chart and in the tables.
  <g
    class="dug"
    role="presentation"
    data-support={section.support}
    on.click={session.select(index)}
  >
    <rect class="bore" x={@left} y={scene.roof} width={@width} height={scene.floor - scene.roof}/>
    <rect class="lining" x={@left} y={scene.roof} width={@width} height="11"/>
    <text class="support-class" x={@middle} y={scene.roof + 9}>{section.support.numeral}</text>
    for added in session.book.reinforcements_of(index) key added.remedy {
      <path class="added" data-remedy={added.remedy} d={remedy_path(added.remedy, section)}/>
    }
    if session.ending == :caved_in(index) {
      <path
        class="rubble"
        d="M {@left} {scene.floor} V {scene.roof} l {@width / 3} -22 l {@width / 3} 7 L {@left + @width} {scene.roof} V {scene.floor} z"
      />
    }
    if session.selected == index {
      <g class="flag" transform="translate({@middle} {scene.axis - scene.exposed_depth - 2})">
        <path d="M 0 0 l -5 -6 h -11 v -16 h 32 v 16 h -11 z"/>
        <text y="-10">{section_name(index)}</text>
      </g>
    }
  </g>
}

fn remedy_path(remedy: Remedy, section: Section) -> Text {
  (left, right) = (x_of(section.from) + 1, x_of(section.to()) - 1)
  match remedy {
    :long_bolts =>
      "M {left + 4} {scene.roof} " + "v -13 m {scene.pixels_per_meter} 13 ".repeat(section.length)
    :closed_ring => "M {left} {scene.floor + 3} H {right}"
    :new_lining => "M {left} {scene.roof - 1} H {right} V {scene.floor - 1} H {left} z"
  }
}

// A short section with just this remedy, for the legend.
pub view RemedySample(remedy: Remedy) {
  live section = Section { from: 0, length: 4, support: :shotcrete, finished_hour: 0 }
  live width = @section.length * scene.pixels_per_meter

  <svg viewBox="{x_of(0) - 2} {scene.roof - 14} {@width + 4} 56" aria-hidden="true">
    <rect
      class="sample-bore"
      x={x_of(0)}
      y={scene.roof}
      width={@width}
      height={scene.floor - scene.roof}
    />
    <path class="sample" data-remedy={remedy} d={remedy_path(remedy, @section)}/>
  </svg>
}

// Each trend has a sign as well as a color.
table sign(trend: Trend) -> Str {
  :accelerating => "M 0 -6 L 5.5 4 H -5.5 z"
  :creeping     => "M -4 -4 h 8 v 8 h -8 z"
  :too_early    => "M -4 -1.5 h 8 v 3 h -8 z"
  :settling     => "M 0 5 L 4.5 -3.5 H -4.5 z"
  :settled      => "M -3.5 0 a 3.5 3.5 0 0 0 7 0 a 3.5 3.5 0 0 0 -7 0"
}

pub view Lamp(trend: Trend, is_overdue: Bool = false) {
  <path class="lamp" data-trend={trend} d={sign(trend)}/>
  if is_overdue { <circle class="overdue" r="8"/> }
}
