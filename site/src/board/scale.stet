// Where a time goes across the board. Each working day has a column, with its open hours to scale
// and then a narrow band that the whole night, or the whole weekend, is squeezed into.
//
// A position is measured in the width of one open quarter hour. The board begins as the shop opens
// this Monday, so whatever began earlier is cut off there.
import ../rules/cars { Car }
import ../rules/clock { ShopTime, Span, WallTime, shift }

pub const left_edge: WallTime = clock.opening
pub const night_width = 2 * clock.hour
pub const day_width = shift + night_width

pub fn open_hours(workday: Size) -> Span {
  midnight = clock.midnight(workday)
  Span { from: midnight + clock.opening, to: midnight + clock.closing }
}

pub fn closed_hours(workday: Size) -> Span {
  Span { from: open_hours(workday).to, to: open_hours(workday + 1).from }
}

// Whether any of a span is left to draw.
pub fn shows(span: Span) -> Bool { span.to > left_edge }

pub fn position(time: WallTime) -> F64 {
  if time <= left_edge { return 0.0 }

  worked = clock.shop_time(time)
  days_done = worked / shift
  next_open = F64(days_done * day_width + worked % shift)
  if days_done == 0 { return next_open }

  night = closed_hours(days_done - 1)
  night_left = max(0, night.to - time)
  next_open - F64(night_width * night_left) / F64(night.length())
}

pub fn width(span: Span) -> F64 { position(span.to) - position(span.from) }

// The start for a step whose left edge is dropped here. In a night, that's the next morning.
pub fn start_at(position: F64) -> ShopTime {
  nearest = position.round().to_int_clamped(0, clock.workdays * day_width)
  nearest / day_width * shift + min(nearest % day_width, shift)
}

// How many working days the board shows: this week's, and any more that the cars reach.
pub fn days_for(cars: [Car]) -> Size {
  last = cars.map(car => max(car.ready(), car.promise)).max() else 0
  max(clock.workdays_a_week, clock.workday_of(last) + 1)
}
