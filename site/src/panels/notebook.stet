// A chart of temperatures, and the ledger of heat and carbon.
import extra/data_table { column }
import widgets/tabs
import ../records
import ../rules/grain
import ../rules/overheating
import ../rules/shape
import ../session

table Leaf | label: Str {
  chart    | "Last minute"
  ledger   | "Ledger"
}

pub view Notebook() {
  var leaf = Leaf.chart

  <section class="notebook">
    <tabs.Tabs
      id="notebook"
      aria-label="Notebook"
      items={Leaf.all}
      selected={@leaf}
      on.select={@leaf = value}
    >
      view label(item) { {item.label} }
    </tabs.Tabs>
    <tabs.Panel id="notebook">
      match @leaf {
        :chart => <Chart/>
        :ledger => <Ledger/>
      }
    </tabs.Panel>
  </section>
}

// How far down the chart a temperature is, as a percentage.
fn depth(degrees: Int) -> F64 { 100.0 - F64(degrees) / 11.0 }

fn points(temperatures: [Int]) -> Text {
  List.filled_by(temperatures.size, k => "{k},{depth(temperatures[k]).to_fixed(1)}").join(" ")
}

expect points([0, 550, 1100]) == "0,100.0 1,50.0 2,0.0"

view Chart() {
  <div class="chart">
    <span class="level" style.top="{depth(overheating.too_hot)}%">
      "{overheating.too_hot.with_commas()} °C, too hot"
    </span>
    <span class="level" style.top="{depth(grain.critical)}%">
      "{grain.critical} °C, hot enough"
    </span>
    <span class="level" style.top="{depth(grain.slow_above)}%">
      "{grain.slow_above} °C, get here fast"
    </span>
    <span class="level" style.top="{depth(grain.sets_at)}%">"{grain.sets_at} °C, sets hard"</span>
    <svg
      viewBox="0 0 {records.most_entries} 100"
      preserveAspectRatio="none"
      role="img"
      aria-label="The temperatures of the ringed cell and of the core"
    >
      <polyline class="core" points={points(session.diary.of(shape.core))}/>
      <polyline class="probe" points={points(session.diary.of(session.probe))}/>
    </svg>
    <small class="key">
      <span class="probe">"Ringed cell"</span><span class="core">"Core"</span>
    </small>
  </div>
}

view Ledger() {
  live columns = [
    column("name", "With", sortable: false),
    column("heat_in", "Heat in", sortable: false, numeric: true),
    column("heat_out", "Heat out", sortable: false, numeric: true),
    column("carbon_in", "Carbon in", sortable: false, numeric: true),
    column("carbon_out", "Carbon out", sortable: false, numeric: true),
  ]
  live books =
    data_table.table(records.accounts(session.noted), row => row.name, @columns, is_paged: false)

  <p class="balance">
    "The chisel holds {session.noted.heat.total().with_commas()} units of heat and {session.noted.carbon.total().with_commas()} of carbon."
  </p>
  <data_table.Table table={@books} label="Gains and losses" cards={false}>
    view cell(row, field) { {entry(row, field)} }
  </data_table.Table>
}

fn entry(row: records.Account, field: Str) -> Text {
  match field {
    "heat_in" => row.heat_in.with_commas()
    "heat_out" => row.heat_out.with_commas()
    "carbon_in" => row.carbon_in.with_commas()
    "carbon_out" => row.carbon_out.with_commas()
    else => row.name
  }
}
