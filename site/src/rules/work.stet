// A piece of hands-on work, which stops at closing and goes on at the next opening.
import json { Json }
import ./clock { ShopTime, Span, shift }

pub const longest = clock.working_week

pub type Length = Int where 1 <= it <= longest

pub data Work is Json { start: ShopTime, length: Length }
  where clock.oldest <= start <= clock.horizon - length

// Returns none if the work wouldn't be finished by the end of next week.
pub fn Work.fit(start: ShopTime, length: Length) -> Work? {
  require start >= clock.oldest

  if start <= clock.horizon - length { Work { start, length } } else { none }
}

pub fn Work.no_earlier_than(self, time: ShopTime) -> Work? { Work.fit(max(@start, time), @length) }

pub fn Work.end(self) -> ShopTime { @start + @length }

// From when it's begun until it's finished, with any nights in between.
pub fn Work.span(self) -> Span {
  claim result.open_length() == @length and clock.shop_time(result.from) == @start
  claim -5 * clock.week <= result.from < result.to <= 2 * clock.week
  claim never panics
  claim clock.is_open(result.from) and clock.is_open(result.to - 1)

  Span { from: clock.starting(@start), to: clock.ending(@end()) }
}

// The part that's done on each day.
pub fn Work.stretches(self) -> List<Span> {
  claim every stretch in result {
    every time in stretch.from..stretch.to { clock.is_open(time) }
  }

  claim result.sum(stretch => stretch.length()) == @length
  claim every stretch in result { @span().from <= stretch.from < stretch.to <= @span().to }
  claim every day in 1..result.size { result[day - 1].to < result[day].from }

  var stretches = List<Span>(), done = 0
  while done < @length {
    start = @start + done
    length = min(@length - done, shift - start.floor_mod(shift))
    from = clock.starting(start)
    stretches.push(Span { from, to: from + length })
    done += length
  }

  stretches
}

// How far past closing it would run, if it were done in one go.
pub fn Work.overrun(self) -> Size {
  spec from = clock.starting(@start)
  claim (result > 0) == any time in from..from + @length { not clock.is_open(time) }
  claim result == max(0, from.floor_mod(clock.whole_day) + @length - clock.closing)

  left_today = shift - @start.floor_mod(shift)

  // Closing time is the first closed time that the work would reach.
  prove not clock.is_open(from + left_today)
  max(0, @length - left_today)
}

// The two clocks agree about which of two things comes first.
pub proof fn ends_in_order(first: Work, second: Work) {
  claim if first.end() <= second.end() { first.span().to <= second.span().to }
}

pub proof fn starts_in_order(work: Work, time: clock.WallTime) {
  claim (work.span().from >= time) == (work.start >= clock.shop_time(time))
}
