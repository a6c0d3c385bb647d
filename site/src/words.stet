// How the page writes times, cars, clashes and fixes. What a change did, or why it wasn't made, is
// worded in changes/reports.stet.
import ./rules/cars { Car, Step }
import ./rules/clashes { Clash }
import ./rules/clock { Span, WallTime, hour }
import ./rules/fixes { Fix }
import ./rules/lengthening { Lengthened }
import ./rules/names { Names }

pub const unsaved = "Leave without saving what you’ve typed?"

const day_names = ["Mon", "Tue", "Wed", "Thu", "Fri", "Sat", "Sun"]

pub fn day(time: WallTime) -> Text {
  days = clock.day_of(time)
  weekday = day_names[days.floor_mod(7)]
  match days.floor_div(7) {
    weeks if weeks < -1 => "{weekday} {-weeks} weeks ago"
    -1 => "last {weekday}"
    0 => "{weekday}"
    1 => "next {weekday}"
    else => "{weekday} after next"
  }
}

// Typing in a list picks the next option that begins that way, so only this week's days may begin
// with a weekday.
pub fn day_in_list(time: WallTime) -> Text {
  days = clock.day_of(time)
  weeks = days.floor_div(7)
  if weeks < -1 { "{-weeks} weeks ago, {day_names[days.floor_mod(7)]}" } else { day(time) }
}

pub fn time_of_day(time: WallTime) -> Text {
  quarters = clock.time_of_day(time)
  "{(quarters / hour).zero_pad(2)}:{(quarters % hour * 60 / hour).zero_pad(2)}"
}

pub fn moment(time: WallTime) -> Text { "{day(time)} {time_of_day(time)}" }

pub fn period(span: Span) -> Text {
  if clock.day_of(span.from) == clock.day_of(span.to) {
    "{moment(span.from)}–{time_of_day(span.to)}"
  } else {
    "{moment(span.from)} – {moment(span.to)}"
  }
}

pub fn duration(length: Int) -> Text {
  (hours, minutes) = (length / hour, length % hour * 60 / hour)
  if minutes == 0 { return "{hours} h" }
  if hours == 0 { "{minutes} min" } else { "{hours} h {minutes} min" }
}

// What a car is called wherever its customer isn't beside it, as in "Golf (Mr Brandt, 2)".
pub fn name(car: Car, names: Names) -> Text { name_parts(car, names).join("") }

// The same in parts, so that each can be cut short by itself where there's little room.
pub fn name_parts(car: Car, names: Names) -> List<Text> {
  match names.tag(car) {
    :plain => [car.vehicle]
    :customer => [car.vehicle, " ({car.customer})"]
    :numbered(number) => [car.vehicle, " ({car.customer},", " {number})"]
  }
}

// For where the customer is already beside the vehicle, which only leaves the number to add.
pub fn customer_parts(car: Car, names: Names) -> List<Text> {
  if names.tag(car) is :numbered(number) { ["{car.customer},", "{number}"] } else { [car.customer] }
}

pub fn offer(fix: Fix, names: Names) -> Text {
  car = fix.car
  match fix.remedy {
    :move(step) => {
      move = "Move the {name(car, names)}’s {step.name} to {moment(car.work(step).span().from)}"
      if car.is_late() { "{move}, to be ready {moment(car.ready())}" } else { move }
    }
    :close_up => "Close up the {name(car, names)}’s steps, to be ready {moment(car.ready())}"
    :new_promise => "Promise the {name(car, names)} for {moment(car.promise)} instead"
  }
}

pub fn warning(clash: Lengthened) -> Text {
  "This lengthens clash {clash.number} to {duration(clash.overlap)}."
}

pub fn turnover(leaving: Int, staying: Int) -> Text {
  "{leaving.with_noun("car leaves", "cars leave")} and {staying.with_noun("carries", "carry")} over."
}

// Joins names as in "a, b and c".
pub fn list(names: [Text]) -> Text {
  if names.size < 2 { return names.join("") }
  "{names[..names.size - 1].join(", ")} and {names[names.size - 1]}"
}

pub fn heading(clash: Clash) -> Text {
  match clash {
    :booth(_, _) => "Booth taken"
    :past_closing(_, _) => "Past closing"
    :soft_paint(_) => "Soft paint"
    :late(_) => "Promise missed"
  }
}

pub fn explanation(clash: Clash, names: Names) -> Text {
  match clash {
    :booth(a, b) if a.paint.start <= b.paint.start => booth_taken(a, b, clash.span(), names)
    :booth(a, b) => booth_taken(b, a, clash.span(), names)
    :past_closing(car, step) => past_closing(car, step, names)
    :soft_paint(car) => "The {name(car, names)}’s reassembly starts {moment(clash.span().from)}, "
      + "but its paint is soft until {moment(car.cure().to)}."
    :late(car) => "The {name(car, names)} is promised to {car.customer} for {moment(car.promise)}, "
      + "but won’t be ready until {moment(car.ready())}."
  }
}

fn booth_taken(first: Car, second: Car, shared: Span, names: Names) -> Text {
  reason = if first.paint.end() <= second.paint.start {
    "the {name(first, names)} is still too wet to move"
  } else {
    "the {name(first, names)}’s spraying isn’t finished"
  }

  "The {name(first, names)} and the {name(second, names)} both need the booth "
    + "{period(shared)}, because {reason}."
}

fn past_closing(car: Car, step: Step, names: Names) -> Text {
  work = car.work(step)
  "Spraying the {name(car, names)}’s {step.name} from {moment(work.span().from)} would run "
    + "{duration(work.overrun())} past closing, and a coat can’t be left half done."
}
