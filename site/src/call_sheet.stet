// What to tell each customer this morning.
import fields
import icons { Icon }
import extra/data_table
import widgets/toasts
import ./planner
import ./rules/cars { Car }
import ./rules/clashes { Clash }
import ./words

table Outlook | title: Str | tone: Literal {
  late        | "Late"     | "danger"
  unsure      | "Not firm" | "warning"
  firm        | "On time"  | "success"
}

data Call {
  id: Int,
  customer: Text,
  job: Text,
  promise: Int,
  ready: Int,
  outlook: Outlook,
  advice: Text,
}

Call is fields.Fields

const columns = [
  data_table.column("customer", "Who", cell_class: "wrap"),
  data_table.column("job", "Job", cell_class: "wrap"),
  data_table.column("promise", "Promised"),
  data_table.column("ready", "Ready"),
  data_table.column("outlook", "Outlook"),
  data_table.column("advice", "What to say", sortable: false, cell_class: "wrap"),
]

live calls = planner.plan.cars.map(car => call_for(car, planner.found))

fn call_for(car: Car, found: [Clash]) -> Call {
  doubts = doubts_about(car, found)
  Call {
    id: car.id,
    customer: car.customer,
    job: if car.damage.is_empty() { car.vehicle } else { "{car.vehicle} · {car.damage}" },
    promise: car.promise,
    ready: car.ready(),
    outlook: if car.is_late() { :late } else if doubts.is_empty() { :firm } else { :unsure },
    advice: advice(car, doubts),
  }
}

// The numbers of the clashes that have to be cleared before the car's ready time can be trusted.
fn doubts_about(car: Car, found: [Clash]) -> List<Text> {
  var numbers = List<Text>()
  for index, clash in found {
    if clash.involves(car.id) and clash is not :late(_) { numbers.push("{index + 1}") }
  }

  numbers
}

fn advice(car: Car, doubts: [Text]) -> Text {
  ready = words.moment(car.ready())
  to_clear = "{if doubts.size == 1 { "clash" } else { "clashes" }} {words.list(doubts)}"
  match (car.is_late(), doubts.is_empty()) {
    (false, true) => "It can be picked up from {ready}."
    (true, true) => "Apologize, and offer {ready} instead."
    (false, false) => "Clear {to_clear} before you confirm."
    (true, false) => "Warn of a delay, and clear {to_clear} before you give a time."
  }
}

action copy_calls() {
  skip if running

  lines = @calls.map(call => "{call.customer} ({call.job}): {call.advice}")
  if await Clipboard.write(lines.join("\n")) {
    toasts.show("The call sheet was copied.")
  } else {
    toasts.show("This browser wouldn’t copy it.", kind: :error)
  }
}

pub view CallSheet() {
  live table = data_table.table(@calls, call => "{call.id}", columns, is_paged: false)

  <section id="calls" class="panel" aria-labelledby="calls-title">
    <header>
      <h2 id="calls-title">"Morning calls"</h2>
      <button class="ghost small screen-only" disabled={@calls.is_empty()} on.click={copy_calls()}>
        <Icon name={icons.clipboard}/>"Copy"
      </button>
    </header>
    <data_table.Table table={@table} label="Morning calls" empty="There’s nobody to call.">
      view cell(call, field) {
        match field {
          "promise" => "{words.moment(call.promise)}"
          "ready" => <b>{words.moment(call.ready)}</b>
          "outlook" => <span class="status {call.outlook.tone}">{call.outlook.title}</span>
          else => "{@table.cell_text(call, field)}"
        }
      }
    </data_table.Table>
  </section>
}
