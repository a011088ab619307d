// The evening report's table, which charts each building's warmth through the day.
import extra/data_table
import ../day { Day }
import ../order { Order }
import ../report { Account, bare_accounts, span }
import ../sun { sunrise, sunset }

pub view Charts(day: Day) {
  live accounts = report.accounts(day)
  live top = report.chart_top(@accounts)
  live columns = [
    data_table.column("name", "Building"),
    data_table.column("chart", "From sunrise to sunset", cell_class: "chart-cell", has_data: false),
    data_table.column("warmth", "Warmth"),
    data_table.column("hottest", "Thatch peak"),
  ]
  live table = data_table.table(@accounts, account => account.name, @columns)

  <section class="charts">
    <data_table.Table table={@table} label="The warmth that each building received">
      view cell(account, field) {
        smoke = day.smoke_from(account.building)
        match field {
          "chart" => <Chart
            account={account}
            top={@top}
            order={day.rig.weekday.orders()
              .first_where(order => order.building == account.building)}
            smoked_at={smoke?.minute}
          />
          "warmth" => <span class="total">{account.warmth.with_commas()}</span>
          "hottest" => if account.hottest is some(tenths) {
            <span class="peak" class.danger={smoke is not none}>{report.suns(tenths)}</span>
          } else {
            <span class="muted">"no thatch"</span>
          }
          else => <b>{account.name}</b>
        }
      }
    </data_table.Table>
    <p class="legend">
      <span class="received">"Warmth received"</span>
      <span class="bare">"With no lenses"</span>
      <span class="ordered">"Hours that count"</span>
      <span class="smoked">"First smoke"</span>
    </p>
  </section>
}

// The drawing's x is the minute, and its y is minus the warmth.
view Chart(account: Account, top: Int, order: Order?, smoked_at: Int?) {
  live warmest = account.spans.find(account.spans.max() else 0) else 0

  <div class="chart for-{account.building.name}">
    <svg
      viewBox="{sunrise} {-top} {sunset - sunrise} {top}"
      preserveAspectRatio="none"
      role="img"
      aria-label="Warmest at {sun.clock(sunrise + @warmest * span)}"
    >
      if order is some(hours) {
        <rect x={hours.from} y={-top} width={hours.until - hours.from} height={top}/>
      }
      <polygon points="{sunrise},0 {points(account.spans)} {sunset},0"/>
      <polyline points={points(bare_accounts[Int(account.building)].spans)}/>
      if smoked_at is some(minute) { <line x1={minute} x2={minute} y1="0" y2={-top}/> }
    </svg>
    <div class="axis" aria-hidden="true">
      for hour in 6..=18 by 3 {
        <span style.left="{sun.percent_of_day(hour * 60 - sunrise)}%">{sun.clock(hour * 60)}</span>
      }
    </div>
  </div>
}

fn points(spans: [Int]) -> Text {
  List.filled_by(spans.size, i => "{sunrise + i * span + span / 2},{-spans[i]}").join(" ")
}
