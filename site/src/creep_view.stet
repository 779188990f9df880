// The panel that shows how one finished section is moving.
import icons { Icon }
import ./chart_view { CreepChart }
import ./creep { Curve, Trend }
import ./logbook { section_name }
import ./marker { Marker }
import ./order_button { OrderButton }
import ./session
import ./support { Remedy }
import ./wording

pub view CreepPanel() {
  <section id="creep" class="panel creep">
    <header>
      <h2>"Behind · how the walls close"</h2>
      <OrderButton order={:read_markers} class="small">
        <Icon name={icons.ruler}/>"Read the markers"
      </OrderButton>
    </header>
    if session.selected is some(section) {
      <SectionCreep section={section}/>
    } else {
      <p class="empty">
        "Each section that you dig gets a marker. Read them at least every {marker.reading_interval} hours. After three readings, a fitted curve shows whether the walls are settling."
      </p>
    }
  </section>
}

view SectionCreep(section: Size) {
  live watched = session.book.markers[section]
  live curve = creep.shown_curve(session.book, section)

  <Heading section={section}/>
  <div class="plot" data-trend={session.trends[section]}>
    <CreepChart
      marker={@watched}
      curve={@curve}
      reinforcements={session.book.reinforcements_of(section)}
      now={session.book.hour}
    />
  </div>
  <Figures watched={@watched} curve={@curve}/>
  <Remedies section={section}/>
}

view Remedies(section: Size) {
  <div class="remedies" role="group" aria-label="Reinforce this section">
    for remedy in Remedy.all {
      <OrderButton order={:reinforce(section, remedy)} class="small">
        if session.book.has_remedy(section, remedy) { <Icon name={icons.check}/> }
        "{remedy.label} +{remedy.strength}"
      </OrderButton>
    }
  </div>
}

view Heading(section: Size) {
  live dug = session.book.sections[section]

  <div class="heading">
    <button
      class="icon small ghost"
      aria-label="Previous section"
      disabled={section == 0}
      on.click={session.select(section - 1)}
    >
      <Icon name={icons.chevron_left}/>
    </button>
    <button
      class="icon small ghost"
      aria-label="Next section"
      disabled={section + 1 == session.book.sections.size}
      on.click={session.select(section + 1)}
    >
      <Icon name={icons.chevron_right}/>
    </button>
    <h3>
      "{section_name(section)} "
      <small>
        "{wording.stretch(@dug.from, @dug.to())}, class {@dug.support.numeral} in {session.book.worst_ground(section).noun()}"
      </small>
    </h3>
    <TrendBadge trend={session.trends[section]}/>
  </div>
}

pub view TrendBadge(trend: Trend) {
  <span class="trend" data-trend={trend}>{trend.label}</span>
}

view Figures(watched: Marker, curve: Curve?) {
  <dl class="figures">
    <div><dt>"Last read"</dt><dd>"{watched.latest().millimeters().to_fixed(1)} mm"</dd></div>
    <div><dt>"Speed"</dt><dd>{wording.measure(watched.speed(), "mm/day")}</dd></div>
    <div><dt>"Levels off at"</dt><dd>{wording.measure(curve?.final_millimeters(), "mm")}</dd></div>
    <div>
      <dt>"Reading due"</dt>
      <dd class.danger={watched.is_overdue(session.book.hour)}>
        {wording.due(watched.due_hour() - session.book.hour)}
      </dd>
    </div>
  </dl>
}
