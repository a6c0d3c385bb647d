// Suggests a change to one car that would clear a clash without causing another.
import ./booking
import ./cars { Car, Step }
import ./clashes { Clash, is_same, occurs }
import ./clock { Now }
import ./plans { Plan }
import ./replanning { has_started, keeps_the_past }

pub type Remedy = move(Step) | close_up | new_promise

// `car` is the car as it would be afterward.
pub data Fix { remedy: Remedy, car: Car }

// Whether the clash has already happened, so that only the job card can clear it.
pub fn is_too_late(clash: Clash, now: Now) -> Bool {
  match clash {
    :booth(a, b) => has_started(a, :paint, now) and has_started(b, :paint, now)
    :past_closing(car, step) => has_started(car, step, now)
    :soft_paint(car) => has_started(car, :reassembly, now)
    :late(car) => car.ready() < now
  }
}

pub fn suggest(plan: Plan, clash: Clash) -> Fix? {
  claim if is_too_late(clash, plan.now) { result is none }
  claim if result is some(fix) { is_fair(fix, clash, plan.now) }
  claim if result is some(fix) { can_be_kept(fix, clash, plan) }

  // Whatever is wrong afterward is some other clash, which was there before.
  claim if result is some(fix) {
    every left: Clash {
      if occurs(left, plan.with_car(fix.car).cars) { is_another(left, clash, plan) }
    }
  }

  if is_too_late(clash, plan.now) { return none }
  allowed = other_ids(plan, clash)
  best = try candidates(plan, clash).first_where(fix => has_only(allowed, fix.car, plan))
  prove clash.involves(best.car.id)
  best
}

spec fn is_another(left: Clash, cleared: Clash, plan: Plan) -> Bool {
  not is_same(left, cleared)
    and any known: Clash { occurs(known, plan.cars) and is_same(known, left) }
}

fn other_ids(plan: Plan, clash: Clash) -> Set<Text> {
  claim every left: Clash {
    if result.has(left.id()) { is_another(left, clash, plan) }
  }

  prove every one: Clash {
    every other: Clash { (one.id() == other.id()) == is_same(one, other) }
  } by {
    clashes.ids_tell_clashes_apart(one, other)
  }

  var ids = Set.of(clashes.find(plan.cars).map(other => other.id()))
  ids.swap_remove(clash.id())
  ids
}

// Whether a changed car would have no clashes but these.
fn has_only(allowed: Set<Text>, car: Car, plan: Plan) -> Bool {
  claim every left: Clash {
    if result and occurs(left, plan.with_car(car).cars) {
      if left.involves(car.id) { allowed.has(left.id()) } else { occurs(left, plan.cars) }
    }
  }

  own = clashes.of_car(car, plan.cars)
  prove every left: Clash {
    if occurs(left, plan.with_car(car).cars) and left.involves(car.id) {
      any listed in own { listed.id() == left.id() }
    }
  } by {
    is_listed(left, own, car, plan)
  }

  own.all(left => allowed.has(left.id()))
}

// of_car puts the changed car second in each pair, whatever its row, but the id is the same.
proof fn is_listed(left: Clash, own: [Clash], car: Car, plan: Plan) {
  require clashes.has_all_of_car(own, car, plan.cars)
  require occurs(left, plan.with_car(car).cars) and left.involves(car.id)
  claim any listed in own { listed.id() == left.id() }

  if left is :booth(a, b) {
    prove (a == car and plan.cars.has(b)) or (b == car and plan.cars.has(a))
    prove clashes.is_real(:booth(b, a))
  } else {
    prove own.has(left)
  }
}

// A fix changes one of the clash's own cars.
spec fn is_fair(fix: Fix, clash: Clash, now: Now) -> Bool {
  opaque

  match clash {
    :booth(a, b) => cuts_no_corner(fix, a, now) or cuts_no_corner(fix, b, now)
    :past_closing(car, _) | :soft_paint(car) | :late(car) => cuts_no_corner(fix, car, now)
  }
}

// It does nothing but what its button says, and leaves the past alone.
spec fn cuts_no_corner(fix: Fix, car: Car, now: Now) -> Bool {
  fix.car.id == car.id and keeps_the_past(car, fix.car, now) and match fix.remedy {
    :move(step) => is_move(car, fix.car, step)
    :close_up => cars.is_same_job(car, fix.car)
      and fix.car.repair == car.repair
      and has_same_lengths(car, fix.car)
    :new_promise =>
      fix.car == Car { ..car, promise: fix.car.promise } and fix.car.promise == car.ready()
  }
}

spec fn is_move(before: Car, after: Car, step: Step) -> Bool {
  opaque

  cars.is_only_pushed(before, after, step) and has_same_lengths(before, after)
}

spec fn has_same_lengths(a: Car, b: Car) -> Bool {
  every step: Step { a.work(step).length == b.work(step).length }
}

// A customer who has been let down is only offered a time that the shop can keep.
spec fn can_be_kept(fix: Fix, clash: Clash, plan: Plan) -> Bool {
  opaque

  (clash is not :late(_) and fix.remedy != :new_promise)
    or (clashes.is_workable(fix.car, plan.cars) and fix.car.ready() <= fix.car.promise)
}

// The changes to try, with the best first. Asking the customer to wait is the last resort.
fn candidates(plan: Plan, clash: Clash) -> List<Fix> {
  require not is_too_late(clash, plan.now)
  claim every fix in result { is_fair(fix, clash, plan.now) }
  claim every fix in result { can_be_kept(fix, clash, plan) }

  match clash {
    :booth(a, b) => moves([a, b], :paint, plan.now)
    :past_closing(car, step) => moves([car], step, plan.now)
    :soft_paint(car) => moves([car], :reassembly, plan.now)
    :late(car) => [close_up(car, plan), new_promise(car, plan)].filter_map(fix => fix)
  }
}

// Every move that's still open to a step. The best delays its car least, then waits least, and then
// goes least far.
fn moves(movable: [Car], step: Step, now: Now) -> List<Fix> {
  claim every fix in result { moves_one_of(fix, movable, step, now) }

  var costed = List<((Int, Int, Int), Fix)>()
  for car in movable {
    invariant every entry in costed { moves_one_of(entry.1, movable, step, now) }

    if has_started(car, step, now) { continue }
    for start in replanning.earliest_from_now(car, step, now)..clock.horizon {
      moved = car.with_start(step, start) else break
      prove moves_one_of(Fix { remedy: :move(step), car: moved }, movable, step, now)
      distance = (start - car.work(step).start).abs()
      cost = (moved.ready() - car.ready(), moved.wait() - car.wait(), distance)
      costed.push((cost, Fix { remedy: :move(step), car: moved }))
    }
  }

  costed.sorted_by(((cost, _)) => cost).map(((_, fix)) => fix)
}

spec fn moves_one_of(fix: Fix, movable: [Car], step: Step, now: Now) -> Bool {
  opaque

  fix.remedy == :move(step) and any car in movable {
    is_move(car, fix.car, step) and keeps_the_past(car, fix.car, now)
  }
}

fn close_up(car: Car, plan: Plan) -> Fix? {
  claim if result is some(fix) { can_be_kept(fix, :late(car), plan) }

  booked = try booking.soonest(car, plan)
  if booked.is_late() or clashes.is_in_doubt(booked, plan.cars) { return none }
  Fix { remedy: :close_up, car: booked }
}

fn new_promise(car: Car, plan: Plan) -> Fix? {
  claim if result is some(fix) { can_be_kept(fix, :late(car), plan) }

  if clashes.is_in_doubt(car, plan.cars) { return none }
  Fix { remedy: :new_promise, car: Car { ..car, promise: try cars.Pickup.of(car.ready()) } }
}
