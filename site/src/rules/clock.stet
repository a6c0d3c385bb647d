// The shop's two clocks. Both count quarter hours, so every time in a plan falls on one.
//
// Paint dries by the wall clock, which never stops. People work by the shop clock, which stands
// still from closing until the next opening. Hands-on work is kept in shop time, so there's no way
// to write down work that happens at night.

pub const hour = 4
pub const whole_day = 24 * hour
pub const week = 7 * whole_day
pub const opening = 8 * hour
pub const closing = 17 * hour
pub const shift = closing - opening
pub const workdays_a_week = 5
pub const working_week = workdays_a_week * shift

// A plan covers this week, and has the next for work that spills over.
pub const workdays = 2 * workdays_a_week
pub const horizon = workdays * shift

// It also remembers what was done in the weeks before, whose times are negative.
pub const weeks_kept = 4
pub const first_workday = -weeks_kept * workdays_a_week
pub const oldest = first_workday * shift

// Quarter hours since the midnight that began this Monday.
pub type WallTime = Int

// Quarter hours that the shop has been open since then.
pub type ShopTime = Int

// What time it is, as the manager has set it. That's this week, in open hours or just at closing.
pub type Now = Int
  where 0 <= it < workdays_a_week * whole_day and opening <= it % whole_day <= closing

// A stretch of wall time. It includes `from`, and leaves out `to`.
pub data Span { from: WallTime, to: WallTime }

pub fn Span.length(self) -> Int { @to - @from }

// The time that's in both spans, which may be none at all.
pub fn Span.overlap(self, other: Span) -> Span {
  from = max(@from, other.from)
  Span { from, to: max(from, min(@to, other.to)) }
}

pub spec fn is_open(time: Int) -> Bool {
  time.floor_div(whole_day).floor_mod(7) < 5 and opening <= time.floor_mod(whole_day) < closing
}

// Days are counted from this Monday, which is 0.
pub fn day_of(time: WallTime) -> Int { time.floor_div(whole_day) }

pub const friday = 4

pub fn time_of_day(time: WallTime) -> Int { time.floor_mod(whole_day) }

// The midnight that begins a working day. Those are counted likewise, but skip the weekends.
pub fn midnight(workday: Int) -> WallTime {
  (workday.floor_div(workdays_a_week) * 7 + workday.floor_mod(workdays_a_week)) * whole_day
}

// The working day that a time falls on. A weekend counts as part of its Friday.
pub fn workday_of(time: WallTime) -> Int {
  day = day_of(time)
  day.floor_div(7) * workdays_a_week + min(day.floor_mod(7), workdays_a_week - 1)
}

// What the shop clock reads at a time on the wall.
pub fn shop_time(time: WallTime) -> ShopTime {
  workday = workday_of(time)
  workday * shift + (time - midnight(workday) - opening).clamp(0, shift)
}

// When work that starts at this reading of the shop clock begins. Between two days, that's the
// morning.
pub fn starting(time: ShopTime) -> WallTime {
  claim is_open(result)
  claim shop_time(result) == time

  midnight(time.floor_div(shift)) + opening + time.floor_mod(shift)
}

// When work that runs up to this reading is over. Between two days, that's the evening.
pub fn ending(time: ShopTime) -> WallTime {
  claim is_open(result - 1)
  claim shop_time(result) == time

  starting(time - 1) + 1
}

// The first time from this one on at which somebody is there to hand over the keys.
pub fn next_pickup(time: WallTime) -> WallTime {
  claim result >= time and shop_time(result) == shop_time(time)
  claim is_open(result) or is_open(result - 1)
  claim is_open(result - 1) or time > ending(shop_time(time))

  if time == midnight(workday_of(time)) + closing { time } else { starting(shop_time(time)) }
}

// How much of a span the shop is open for.
pub fn Span.open_length(self) -> Int { shop_time(@to) - shop_time(@from) }

pub proof fn shop_clock_runs_only_while_open(time: i32) {
  claim shop_time(0) == 0
  claim shop_time(Int(time) + 1) == shop_time(time) + (if is_open(time) { 1 } else { 0 })
}

// The two clocks agree about which of two things comes first.
pub proof fn never_runs_back(earlier: WallTime, later: WallTime) {
  claim if earlier <= later { shop_time(earlier) <= shop_time(later) }
}

// Every week is like the last, by either clock.
pub proof fn starts_are_alike(time: i32) {
  claim starting(Int(time) - working_week) == starting(time) - week

  proof midnights_are_alike(Int(time).floor_div(shift))
}

pub proof fn pickups_are_alike(time: i16) {
  claim next_pickup(Int(time) - week) == next_pickup(time) - week

  prove day_of(Int(time) - week) == day_of(time) - 7
  prove workday_of(Int(time) - week) == workday_of(time) - workdays_a_week
  proof midnights_are_alike(workday_of(time))
  prove shop_time(Int(time) - week) == shop_time(time) - working_week
  proof starts_are_alike(i32(shop_time(time)))
}

proof fn midnights_are_alike(workday: Int) {
  require -100_000_000 < workday < 100_000_000
  claim midnight(workday - workdays_a_week) == midnight(workday) - week
}

pub proof fn no_pickup_is_sooner(time: WallTime, other: WallTime) {
  claim if other >= time and (is_open(other) or is_open(other - 1)) { next_pickup(time) <= other }
}
