import ./rules/clashes
import ./rules/helpers { at, golf, moved, span }
import ./sample

fn explained(clash: Clash) -> Text { explanation(clash, Names(sample.week)) }

test "a time is written as it's read" {
  text = each("Mon 00:00", "Tue 09:15", "Sun 23:45", "next Mon 08:30", "next Fri 17:00")
  expect moment(at(text)) == text
}

test "so is a time in an earlier week" {
  text = each("last Sun 23:45", "last Mon 00:00", "Fri 2 weeks ago 14:15", "Mon 4 weeks ago 08:00")
  expect moment(at(text)) == text
}

expect period(span("last Fri 14:00", "last Fri 17:00")) == "last Fri 14:00–17:00"
expect period(span("last Sun 17:00", "Mon 05:00")) == "last Sun 17:00 – Mon 05:00"
expect moment(at("next next Mon 08:00")) == "Mon after next 08:00"
expect period(span("Tue 08:00", "Tue 10:30")) == "Tue 08:00–10:30"
expect period(span("Tue 17:00", "Wed 00:00")) == "Tue 17:00 – Wed 00:00"
expect [0, 3, 4, 50].map(duration) == ["0 h", "45 min", "1 h", "12 h 30 min"]

test "each kind of clash is explained in a sentence" {
  expect clashes.find(sample.week.cars).map(explained) == [
    "The Golf and the Outback both need the booth Tue 10:30–12:00, because the Golf is still too wet to move.",
    "The F-150’s reassembly starts Thu 09:00, but its paint is soft until Thu 13:00.",
    "The Corolla is promised to Dr Nair for Thu 16:00, but won’t be ready until Fri 12:00.",
    "Spraying the Transit’s paint from Thu 15:00 would run 1 h past closing, and a coat can’t be left half done.",
  ]
}

test "the car that's in the booth first is named first, whatever its row" {
  mini = moved(Car { ..golf(), id: 2, vehicle: "Mini" }, :paint, "Tue 09:00")
  expect explained(:booth(mini, golf()))
    == "The Golf and the Mini both need the booth Tue 09:00–12:00, because the Golf’s spraying isn’t finished."
}

test "primer past closing is explained by its own times, and not by the paint's" {
  expect explained(:past_closing(moved(golf(), :primer, "Mon 15:30"), :primer))
    == "Spraying the Golf’s primer from Mon 15:30 would run 30 min past closing, and a coat can’t be left half done."
}

expect turnover(1, 1) == "1 car leaves and 1 carries over."
expect turnover(0, 6) == "0 cars leave and 6 carry over."
