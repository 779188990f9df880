// The finished sections in the cross-section, each with its support and its marker.
import ./logbook { Section }
import ./scene { x_of }
import ./session

pub view Tunnel() {
  for index, section in session.book.sections key index {
    <DugSection section={section}/>
  }
  if session.plan is some(plan) {
    <rect
      class="planned"
      x={x_of(session.book.face)}
      y={scene.roof}
      width={plan.length * scene.pixels_per_meter}
      height={scene.floor - scene.roof}
    />
  }
}

view DugSection(section: Section) {
  live left = x_of(section.from)
  live width = section.length * scene.pixels_per_meter
  live middle = F64(@left) + F64(@width) / 2.0

  <g class="dug" data-support={section.support}>
    <rect class="bore" x={@left} y={scene.roof} width={@width} height={scene.floor - scene.roof}/>
    <rect class="lining" x={@left} y={scene.roof} width={@width} height="11"/>
    <text class="support-class" x={@middle} y={scene.roof + 9}>{section.support.numeral}</text>
  </g>
}
