// The chart of where the selected lens's beam goes, from sunrise to sunset.
import fields
import icons { Icon }
import extra/data_table
import ../beam { Figures, Row }
import ../diary
import ../lens { Lens }
import ../lookahead
import ../sun { sunrise, sunset, tick }
import ../town { Building }
import ../workshop

// The panel stays when it has no chart, so that nothing on the page moves.
pub view Sweep() {
  <section class="panel sweep" aria-label="Where the beam goes">
    if not lookahead.is_shown {
      <p class="muted">"The chart of a lens's beam returns after the run."</p>
    } else if lookahead.lens is some(lens) {
      <Chart lens={lens}/>
    } else {
      <p class="muted">"Select a mounted lens to see where its beam goes."</p>
    }
  </section>
}

// `row` and `figures` are none until this lens's light has been worked out.
data Line { building: Building, row: Row?, figures: Figures? }
Line is fields.Fields

view Chart(lens: Lens) {
  live top = lookahead.beam?.top() else 1
  live lines = Building.all.map(building => {
    row = lookahead.beam.map(beam => beam.rows[Int(building)])
    Line { building, row, figures: row?.figures() }
  })

  live columns = [
    data_table.column("building", "Building", sortable: false),
    data_table.column("plot", "From sunrise to sunset", cell_class: "plot", has_data: false),
    data_table.column("warmth", "Warmth", cell_class: "figure", has_data: false),
    data_table.column("strongest", "Peak", cell_class: "figure", has_data: false),
  ]
  live table = data_table.table(@lines, line => line.building.name, @columns)

  <header>
    <h3>"{lens.label}'s beam"</h3>
    if not lookahead.is_beam_current {
      <i class="progress">
        if lookahead.beam is none { "Working…" } else { "Out of date" }
      </i>
    } else {
      <span class="legend muted">
        <span class="thatched"><Icon name={icons.wheat}/>"thatch"</span>
        <span class="ordered">"order"</span>
        <span class="held">"sun"</span>
      </span>
    }
  </header>
  <div class="rows" class.stale={not lookahead.is_beam_current}>
    <data_table.Table table={@table} label="This lens's light on each building" cards={false}>
      view header(index, column) {
        if column.field == "plot" {
          <th scope="col" aria-label={column.label}><Axis/></th>
        } else {
          <data_table.Header table={@table} index={index} column={column}/>
        }
      }
      view cell(line, field) {
        match field {
          "building" => <Name line={line}/>
          "plot" => <Plot line={line} top={@top}/>
          "warmth" => if line.figures is some(figures) { {figures.warmth.with_commas()} }
          else => if line.figures is some(figures) { {sun.clock(figures.strongest)} }
        }
      }
    </data_table.Table>
  </div>
}

view Axis() {
  <div class="axis" aria-hidden="true">
    for hour in 6..=18 by 6 {
      <span style.left="{sun.percent_of_day(hour * 60 - sunrise)}%">{sun.clock(hour * 60)}</span>
    }
  </div>
}

// The button covers its whole row.
view Name(line: Line) {
  claim never uses diary.save
  claim never uses diary.end_step

  <button
    class="plain row-link"
    disabled={line.figures is none}
    aria-description={line.figures.map(it => "Hold the sun at {sun.clock(it.strongest)}")}
    on.click={if line.figures is some(figures) { workshop.hold_sun(figures.strongest) }}
  >
    {line.building.label}
    if line.building.roof == :thatch {
      <span class="thatched"><Icon name={icons.wheat} aria-label="thatched"/></span>
    }
  </button>
}

// The drawing's x is the minute, and its y is minus the energy.
view Plot(line: Line, top: Int) {
  live order = workshop.rig.weekday.orders().first_where(it => it.building == line.building)
  live outline = line.row.map(row => points(row.energy))

  <svg
    class="for-{line.building.name}"
    viewBox="{sunrise} {-top} {sunset - sunrise} {top}"
    preserveAspectRatio="none"
    aria-hidden="true"
  >
    if @outline is some(drawn) { <polygon points="{sunrise},0 {drawn} {sunset},0"/> }
    if @order is some(hours) {
      <rect x={hours.from} y={-top} width={hours.until - hours.from} height={top}/>
    }
    <line x1={workshop.minute} x2={workshop.minute} y1="0" y2={-top}/>
  </svg>
}

fn points(energy: [Int]) -> Text {
  List.filled_by(energy.size, i => "{sunrise + i * tick + tick / 2},{-energy[i]}").join(" ")
}
