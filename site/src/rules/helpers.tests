// Times, cars and weeks for tests. A time is written as a person would, and is read without the
// clock's own arithmetic.
import ../sample
import ./cars { Car, Drying, Step }
import ./clock { ShopTime, Span, WallTime }
import ./plans { Plan }
import ./work { Work }

const days = ["Mon", "Tue", "Wed", "Thu", "Fri", "Sat", "Sun"]

// Reads a time such as "Tue 15:30", "next Mon 08:00" or "Fri 2 weeks ago 14:00".
pub fn at(text: Str) -> WallTime {
  if text.strip_prefix("next ") is some(rest) { return 7 * 96 + at(rest) }
  if text.strip_prefix("last ") is some(rest) { return at(rest) - 7 * 96 }
  if text.cut_text(" weeks ago") is (start, some(rest)) {
    weeks = start[4..].to_int() else panic("no such week")
    return at("{start[..3]}{rest}") - weeks * 7 * 96
  }

  day = days.find(text[..3]) else panic("no such day")
  hours = text[4..6].to_int() else panic("no such hour")
  minutes = text[7..].to_int() else panic("no such minute")
  day * 96 + hours * 4 + minutes / 15
}

pub fn shop(text: Str) -> ShopTime { clock.shop_time(at(text)) }

pub fn span(from: Str, to: Str) -> Span { Span { from: at(from), to: at(to) } }

pub fn hours_from(start: Str, hours: Int) -> Work { Work { start: shop(start), length: hours * 4 } }

// A car with nothing wrong in its plan. It's in the booth on Tuesday from 08:00 to 12:00, and its
// paint is hard at 22:00.
pub fn golf() -> Car {
  Car {
    id: 1,
    vehicle: "Golf",
    customer: "Mr Brandt",
    damage: "Rear quarter",
    repair: hours_from("Mon 08:00", 4),
    primer: hours_from("Mon 13:00", 2),
    paint: hours_from("Tue 08:00", 2),
    drying: Drying { to_move: 2 * 4, to_harden: 12 * 4 },
    reassembly: hours_from("Wed 08:00", 4),
    promise: at("Wed 14:00"),
  }
}

pub fn moved(car: Car, step: Step, start: Str) -> Car {
  car.with_start(step, shop(start)) else panic("the move was refused")
}

// One of the sample week's rows.
pub type Row = Int where 0 <= it < 6

// The sample week, after moving each of these steps as near to its start as it fits. Each test has
// its own range of starts, and Stet needs `as_time` to take those as times.
pub fn disturbed<Start>(
  moves: [(Row, Step, Start)],
  as_time: fn(Start) -> ShopTime,
  week: Plan = sample.week,
) -> Plan {
  var plan = week
  for (row, step, start) in moves {
    plan = plan.with_car(plan.cars[row].with_start_near(step, as_time(start)))
  }

  plan
}
