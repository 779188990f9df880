// The logbook's tables.
import extra/data_table { Table, column }
import widgets/tabs
import ./creep_view { TrendBadge }
import ./logbook { section_name }
import ./records
import ./session
import ./wording

const section_column = column("section", "Section", width: 90)

table Record    | label: Str {
  markers       | "Markers"
  support       | "Initial support"
  reinforcement | "Later reinforcement"
  treatment     | "Ground treatment"
  diary         | "Diary"
}

pub view Records() {
  var shown = Record.markers

  <section class="panel records" aria-label="Logbook">
    <tabs.Tabs
      id="records"
      class="lists"
      aria-label="Logbook"
      items={Record.all}
      selected={@shown}
      on.select={@shown = value}
    >
      view label(record) { {record.label} }
    </tabs.Tabs>
    <tabs.Panel id="records">
      match @shown {
        :markers => <Markers/>
        :support => <InitialSupport/>
        :reinforcement => <LaterReinforcement/>
        :treatment => <GroundTreatment/>
        :diary => <Diary/>
      }
    </tabs.Panel>
  </section>
}

view Markers() {
  live columns = [
    section_column, column("trend", "Trend", width: 170), column("closed", "Last read"),
    column("speed", "Speed"), column("readings", "Readings"), column("hours_left", "Reading due"),
  ]
  live table = data_table.table(
    records.marker_rows(session.book),
    row => "{row.section}",
    @columns,
    default_sort: "-section",
    is_paged: false,
  )

  <Table
    table={@table}
    label="Markers"
    class="record"
    empty="The first round will set the first marker."
  >
    view cell(row, field) {
      match field {
        "section" => <SectionLink section={row.section}/>
        "trend" => <TrendBadge trend={row.trend}/>
        "closed" => "{wording.measure(row.closed, "mm")}"
        "speed" => "{wording.measure(row.speed, "mm/day")}"
        "hours_left" => <span class.danger={row.hours_left < 0}>{wording.due(row.hours_left)}</span>
        else => "{@table.cell_text(row, field)}"
      }
    }
  </Table>
}

view InitialSupport() {
  live columns = [
    section_column, column("from", "Meters"), column("support", "Class"),
    column("ground", "Worst ground"), column("hour", "Finished"),
  ]
  live table = data_table.table(
    records.support_rows(session.book),
    row => "{row.section}",
    @columns,
    is_paged: false,
  )

  <Table table={@table} label="Initial support" class="record" empty="Nothing has been dug yet.">
    view cell(row, field) {
      match field {
        "section" => <SectionLink section={row.section}/>
        "from" => "{wording.stretch(row.from, row.to)}"
        "support" => <span>
          <span class="numeral" data-support={row.support}>{row.support.numeral}</span>
          " {row.support.label}"
        </span>
        "hour" => "{wording.clock(row.hour)}"
        else => "{@table.cell_text(row, field)}"
      }
    }
  </Table>
}

view LaterReinforcement() {
  live columns = [
    section_column,
    column("from", "Meters"),
    column("remedy", "Added"),
    column("hour", "Begun"),
  ]
  live table = data_table.table(
    records.reinforcement_rows(session.book),
    row => "{row.hour}",
    @columns,
    is_paged: false,
  )

  <Table
    table={@table}
    label="Later reinforcement"
    class="record"
    empty="No section has been reinforced."
  >
    view cell(row, field) {
      match field {
        "section" => <SectionLink section={row.section}/>
        "from" => "{wording.stretch(row.from, row.to)}"
        "hour" => "{wording.clock(row.hour)}"
        else => "{@table.cell_text(row, field)}"
      }
    }
  </Table>
}

view GroundTreatment() {
  live columns = [
    column("kind", "Treatment"),
    column("from", "Meters", cell_class: "wrap"),
    column("hour", "Finished"),
  ]
  live table = data_table.table(
    records.treatment_rows(session.book),
    row => "{row.hour}",
    @columns,
    is_paged: false,
  )

  <Table table={@table} label="Ground treatment" class="record" empty="No ground has been treated.">
    view cell(row, field) {
      match field {
        "from" => "{row.meters}"
        "hour" => "{wording.clock(row.hour)}"
        else => "{@table.cell_text(row, field)}"
      }
    }
  </Table>
}

view Diary() {
  live columns = [
    column("hour", "When", width: 140),
    column("text", "What happened", sortable: false, cell_class: "wrap"),
  ]
  live table = data_table.table(
    session.diary,
    entry => "{entry.hour}",
    @columns,
    default_sort: "-hour",
    is_paged: false,
  )

  <Table table={@table} label="Diary" class="record" empty="The first shift hasn't begun.">
    view cell(entry, field) {
      if field == "hour" {
        {wording.clock(entry.hour)}
      } else {
        {entry.text}
        if entry.is_against_hold {
          <span class="danger">" The round was begun against a hold."</span>
        }
      }
    }
  </Table>
}

view SectionLink(section: Size) {
  fn show_chart() {
    session.select(section)
    Window.scroll_into_view("creep")
  }

  <button class="link" aria-label="Chart {section_name(section)}" on.click={show_chart()}>
    {section_name(section)}
  </button>
}
