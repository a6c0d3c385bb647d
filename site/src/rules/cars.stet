// One car's way through the shop, and how moving one of its steps pushes the later ones.
import json { Json }
import ./clock { ShopTime, Span, WallTime, whole_day }
import ./work { Length, Work }

// The hands-on steps, in order. The cure isn't one of them: it begins by itself when the paint is
// on.
pub table Step | title: Str {
  repair       | "Repair"
  primer       | "Primer"
  paint        | "Paint"
  reassembly   | "Reassembly"
}

pub const longest_drying = 3 * whole_day

// How long the paint needs, counted from the last coat.
pub data Drying is Json { to_move: Int, to_harden: Int }
  where 0 <= to_move <= to_harden <= longest_drying

// A time at which a customer can collect a car, which may be just at closing.
pub type Pickup = WallTime where is_pickup_time(it)

fn is_pickup_time(time: Int) -> Bool {
  day = time.floor_div(whole_day)
  -7 * clock.weeks_kept <= day < 14
    and day.floor_mod(7) < clock.workdays_a_week
    and clock.opening <= time.floor_mod(whole_day) <= clock.closing
}

pub data Car is Json {
  key id: Int,
  vehicle: Text,
  customer: Text,
  damage: Text,
  repair: Work,
  primer: Work,
  paint: Work,
  drying: Drying,
  reassembly: Work,
  promise: Pickup,
}
  where repair.end() <= primer.start
    and primer.end() <= paint.start
    and paint.end() <= reassembly.start

pub fn Car.work(self, step: Step) -> Work {
  match step {
    :repair => @repair
    :primer => @primer
    :paint => @paint
    :reassembly => @reassembly
  }
}

// From the last coat until the paint is hard.
pub fn Car.cure(self) -> Span {
  claim result.from == @paint.span().to and result.length() == @drying.to_harden

  cure_after(@paint, @drying)
}

pub fn cure_after(paint: Work, drying: Drying) -> Span {
  sprayed = paint.span().to
  Span { from: sprayed, to: sprayed + drying.to_harden }
}

// From the first coat until the paint is dry enough for the car to be moved.
pub fn Car.booth(self) -> Span { booth_for(@paint, @drying) }

pub fn booth_for(paint: Work, drying: Drying) -> Span {
  spraying = paint.span()
  Span { from: spraying.from, to: spraying.to + drying.to_move }
}

// The part of the cure that uses up open hours.
pub fn Car.wait(self) -> Int { @cure().open_length() }

// The time to give the customer. A car that's reassembled too soon still has to wait for its paint.
pub fn Car.ready(self) -> WallTime {
  // Nobody is called in for a car that's unfinished or soft, or to a shop that's closed.
  claim every step: Step { result >= @work(step).span().to }
  claim result >= @paint.span().to + @drying.to_harden
  claim clock.is_open(result) or clock.is_open(result - 1)

  // Nor are they kept waiting while the shop is open.
  claim clock.shop_time(result) == max(@reassembly.end(), clock.shop_time(@cure().to))

  // A car that's done by closing time is ready that evening, and not the next morning.
  claim clock.is_open(result - 1) or @cure().to > clock.ending(clock.shop_time(result))

  (finished, hard) = (@reassembly.span().to, @cure().to)
  prove every step: Step { @work(step).span().to <= finished } by {
    work.ends_in_order(@work(step), @reassembly)
  }

  proof clock.never_runs_back(finished, hard)
  if hard <= finished { finished } else { clock.next_pickup(hard) }
}

pub fn Car.is_late(self) -> Bool { @ready() > @promise }

// When the hands-on step before this one ends. A step can't be moved any earlier.
pub fn Car.earliest_after_work(self, step: Step) -> ShopTime {
  match step {
    :repair => clock.oldest
    :primer => @repair.end()
    :paint => @primer.end()
    :reassembly => @paint.end()
  }
}

// The same, except that reassembly also waits for the paint to be hard.
pub fn Car.earliest_after_cure(self, step: Step) -> ShopTime {
  if step == :reassembly { clock.shop_time(@cure().to) } else { @earliest_after_work(step) }
}

// The car with one step moved or resized, and the later ones pushed out of its way. Returns none if
// they'd be pushed past the end of next week.
pub fn Car.with_work(self, step: Step, wanted: Work) -> Car? {
  claim never panics
  claim is_done_if_it_fits(self, result, step, wanted.start, wanted.length)

  // A step can always be brought forward or shortened.
  claim if wanted.start <= @work(step).start and wanted.length <= @work(step).length {
    result is not none
  }

  repair = if step == :repair { wanted } else { @repair }
  primer = try (if step == :primer { wanted } else { @primer }).no_earlier_than(repair.end())
  paint = try (if step == :paint { wanted } else { @paint }).no_earlier_than(primer.end())

  // Paint that ends later takes its cure along, and that pushes the reassembly. Otherwise the
  // reassembly may be put on soft paint, which is flagged as a clash.
  hard = clock.shop_time(cure_after(paint, @drying).to)
  prove every other: Car {
    if other.drying == @drying
        and paint.end() <= other.paint.end()
        and other.reassembly.span().from >= other.cure().to {
      hard <= other.reassembly.start
    }
  } by {
    hardens_in_order(paint, other)
  }

  prove every later: Work {
    (later.span().from >= cure_after(paint, @drying).to) == (later.start >= hard)
  } by {
    work.starts_in_order(later, cure_after(paint, @drying).to)
  }

  proof clock.never_runs_back(paint.span().to, cure_after(paint, @drying).to)
  prove hard >= paint.end()
  clear = if paint.end() > @paint.end() { hard } else { paint.end() }
  reassembly = try (if step == :reassembly { wanted } else { @reassembly }).no_earlier_than(clear)
  Car { ..self, repair, primer, paint, reassembly }
}

// A change is refused only if no arrangement of the car's steps has room for it.
pub spec fn is_done_if_it_fits(
  before: Car,
  answer: Car?,
  step: Step,
  start: Int,
  length: Int,
) -> Bool {
  if answer is some(after) {
    has_change(before, after, step, start, length) and is_only_pushed(before, after, step)
  } else {
    every other: Car { not has_change(before, other, step, start, length) }
  }
}

// The step is as it was asked for, and nothing was cut short to make room. Putting the paint off
// never leaves the reassembly on soft paint.
spec fn has_change(before: Car, after: Car, changed: Step, start: Int, length: Int) -> Bool {
  after.work(changed).start == max(start, before.earliest_after_work(changed))
    and after.work(changed).length == length
    and after.drying == before.drying
    and (after.paint.end() <= before.paint.end() or after.reassembly.span().from >= after.cure().to)
    and every step: Step {
      step == changed or after.work(step).length == before.work(step).length
    }
}

// Earlier steps stay where they were. A later one keeps its length, and either stays or is pushed
// just clear of the step before it. Only paint that ends later pushes the reassembly.
pub spec fn is_only_pushed(before: Car, after: Car, moved: Step) -> Bool {
  is_same_job(before, after) and every step: Step {
    (was, became) = (before.work(step), after.work(step))
    step == moved
      or became == was
      or (Int(step) > Int(moved)
        and became.length == was.length
        and became.start > was.start
        and (step != :reassembly or after.paint.end() > before.paint.end())
        and became.start == after.earliest_after_cure(step))
  }
}

pub spec fn is_same_job(a: Car, b: Car) -> Bool {
  a.id == b.id
    and a.vehicle == b.vehicle
    and a.customer == b.customer
    and a.damage == b.damage
    and a.drying == b.drying
    and a.promise == b.promise
}

pub fn Car.with_start(self, step: Step, start: ShopTime) -> Car? {
  require start >= clock.oldest
  claim never panics
  claim is_done_if_it_fits(self, result, step, start, @work(step).length)

  @with_work(step, try Work.fit(start, @work(step).length))
}

pub fn Car.with_length(self, step: Step, length: Length) -> Car? {
  claim never panics
  claim is_done_if_it_fits(self, result, step, @work(step).start, length)

  @with_work(step, try Work.fit(@work(step).start, length))
}

// Moves a step to a time, or else as close to it as the end of next week allows.
pub fn Car.with_start_near(self, step: Step, start: ShopTime) -> Car {
  require start >= clock.oldest
  claim is_only_pushed(self, result, step)
  claim if @with_start(step, start) is some(car) { result == car }
  claim never panics

  // It never goes past that time unless the step before is in the way, and no nearer time fits.
  claim has_change(self, result, step, min(start, result.work(step).start), @work(step).length)
  claim every nearer in clock.oldest..=start {
    nearer <= result.work(step).start or @with_start(step, nearer) is none
  }

  for nearest in reverse clock.oldest..=start {
    if @with_start(step, nearest) is some(car) { return car }
  }

  self
}

// Paint that's on no later than another car's is hard by the time that that one can be reassembled.
pub proof fn hardens_in_order(paint: Work, other: Car) {
  claim if paint.end() <= other.paint.end() and other.reassembly.span().from >= other.cure().to {
    clock.shop_time(cure_after(paint, other.drying).to) <= other.reassembly.start
  }

  proof work.ends_in_order(paint, other.paint)
  proof work.starts_in_order(other.reassembly, cure_after(paint, other.drying).to)
}

pub proof fn is_ready_in_order(car: Car, other: Car) {
  claim if car.drying == other.drying
      and car.paint.end() <= other.paint.end()
      and car.reassembly.end() <= other.reassembly.end() {
    car.ready() <= other.ready()
  }

  proof work.ends_in_order(car.paint, other.paint)
  proof work.ends_in_order(car.reassembly, other.reassembly)
  proof clock.no_pickup_is_sooner(car.cure().to, other.ready())
}
