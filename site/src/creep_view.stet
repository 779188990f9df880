// The panel that shows how one finished section is moving.
import icons { Icon }
import ./chart_view { CreepChart }
import ./creep { Curve, Trend }
import ./logbook { section_name }
import ./marker { Marker }
import ./order_button { OrderButton }
import ./session
import ./support { Remedy }
import ./wording

pub view CreepPanel() {
  <section id="creep" class="panel creep">
    <header>
      <h2>"Behind · how the walls close"</h2>
      <OrderButton order={:read_markers} class="small">
        <Icon name={icons.ruler}/>"Read the markers"
      </OrderButton>
    </header>
    if session.selected is some(index) {
      <SectionCreep index={index}/>
    } else {
      <p class="empty">
        "Each section that you dig gets a marker. Read them at least every {marker.reading_interval} hours. After three readings, a fitted curve shows whether the walls are settling."
      </p>
    }
  </section>
}

view SectionCreep(index: Size) {
  live watched = session.book.markers[index]
  live curve = creep.curve_of(session.book, index)

  <Heading index={index}/>
  <div class="plot" data-trend={session.trends[index]}>
    <CreepChart
      marker={@watched}
      curve={@curve}
      reinforcements={session.book.reinforcements_of(index)}
      now={session.book.hour}
    />
  </div>
  <Figures watched={@watched} curve={@curve}/>
  <Remedies index={index}/>
}

view Remedies(index: Size) {
  <div class="remedies" role="group" aria-label="Reinforce this section">
    for remedy in Remedy.all {
      <OrderButton order={:reinforce(index, remedy)} class="small">
        if session.book.has_remedy(index, remedy) { <Icon name={icons.check}/> }
        "{remedy.label} +{remedy.strength}"
      </OrderButton>
    }
  </div>
}

view Heading(index: Size) {
  live section = session.book.sections[index]

  <div class="heading">
    <button
      class="icon small ghost"
      aria-label="Previous section"
      disabled={index == 0}
      on.click={session.select(index - 1)}
    >
      <Icon name={icons.chevron_left}/>
    </button>
    <button
      class="icon small ghost"
      aria-label="Next section"
      disabled={index + 1 == session.book.sections.size}
      on.click={session.select(index + 1)}
    >
      <Icon name={icons.chevron_right}/>
    </button>
    <h3>
      "{section_name(index)} "
      <small>
        "{wording.stretch(@section.from, @section.to())}, class {@section.support.numeral} in {session.book.worst_ground(@section).noun()}"
      </small>
    </h3>
    <TrendBadge trend={session.trends[index]}/>
  </div>
}

pub view TrendBadge(trend: Trend) {
  <span class="trend" data-trend={trend}>{trend.label}</span>
}

view Figures(watched: Marker, curve: Curve?) {
  <dl class="figures">
    <div><dt>"Last read"</dt><dd>"{watched.latest().millimeters().to_fixed(1)} mm"</dd></div>
    <div><dt>"Speed"</dt><dd>{wording.measure(watched.speed(), "mm/day")}</dd></div>
    <div><dt>"Levels off at"</dt><dd>{wording.measure(curve?.final_millimeters(), "mm")}</dd></div>
    <div>
      <dt>"Reading due"</dt>
      <dd class.danger={watched.is_overdue(session.book.hour)}>
        {wording.due(watched.due_hour() - session.book.hour)}
      </dd>
    </div>
  </dl>
}
