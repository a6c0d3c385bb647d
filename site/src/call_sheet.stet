// What to tell each customer this morning.
import fields
import icons { Icon }
import extra/data_table
import widgets/toasts
import ./planner
import ./ready_time { ReadyTime }
import ./rules/calls { Call, Outlook }
import ./rules/names { Names }
import ./words

table status(outlook: Outlook) -> (Str, Literal) {
  :late     => ("Late", "danger")
  :not_firm => ("Not firm", "warning")
  :on_time  => ("On time", "success")
}

data Row {
  id: Int,
  customer: Text,
  job: Text,
  promise: Int,
  ready: Int,
  outlook: Outlook,
  advice: Text,
}

Row is fields.Fields

const columns = [
  data_table.column("customer", "Who", cell_class: "wrap"),
  data_table.column("job", "Job", cell_class: "wrap"),
  data_table.column("promise", "Promised", cell_class: "wrap"),
  data_table.column("ready", "Ready", cell_class: "wrap"),
  data_table.column("outlook", "Outlook"),
  data_table.column("advice", "What to say", sortable: false, cell_class: "wrap"),
]

live sheet = planner.morning_calls
  .filter(call => not planner.plan.is_collected(call.car))
  .map(call => row_for(call, planner.names))

fn row_for(call: Call, names: Names) -> Row {
  car = call.car
  Row {
    id: car.id,
    customer: words.customer_parts(car, names).join(" "),
    job: if car.damage.is_empty() { car.vehicle } else { "{car.vehicle} · {car.damage}" },
    promise: car.promise,
    ready: car.ready(),
    outlook: call.outlook(),
    advice: advice(call),
  }
}

fn advice(call: Call) -> Text {
  match call.answer {
    :give(_) if call.is_ready_now and call.is_late => "Apologize. It’s ready now."
    :give(_) if call.is_ready_now => "It’s ready now."
    :give(time) if call.is_late => "Apologize, and offer {words.moment(time)} instead."
    :give(time) => "It can be picked up from {words.moment(time)}."
    :hold_back(doubts) if call.is_late =>
      "Warn of a delay, and clear {named(doubts)} before you give a time."
    :hold_back(doubts) => "Clear {named(doubts)} before you confirm."
  }
}

fn named(numbers: [Int]) -> Text {
  noun = if numbers.size == 1 { "clash" } else { "clashes" }
  "{noun} {words.list(numbers.map(number => "{number}"))}"
}

action copy_calls() {
  skip if running

  lines = @sheet.map(row => "{row.customer} ({row.job}): {row.advice}")
  if await Clipboard.write(lines.join("\n")) {
    toasts.show("The call sheet was copied.")
  } else {
    toasts.show("This browser wouldn’t copy it.", kind: :error)
  }
}

pub view CallSheet() {
  live table = data_table.table(@sheet, row => "{row.id}", columns, is_paged: false)

  <section id="calls" class="panel" aria-labelledby="calls-title">
    <header>
      <h2 id="calls-title">"Morning calls"</h2>
      <button class="ghost small screen-only" disabled={@sheet.is_empty()} on.click={copy_calls()}>
        <Icon name={icons.clipboard}/>"Copy"
      </button>
    </header>
    <data_table.Table table={@table} label="Morning calls" empty="There’s nobody to call.">
      view cell(row, field) {
        match field {
          "promise" => "{words.moment(row.promise)}"
          "ready" => <b><ReadyTime id={row.id}/></b>
          "outlook" => {
            (title, tone) = status(row.outlook)
            <span class="status {tone}">{title}</span>
          }
          else => "{@table.cell_text(row, field)}"
        }
      }
    </data_table.Table>
  </section>
}
