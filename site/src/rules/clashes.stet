// Finds everything that's wrong with a week's cars.
import ./cars { Car, Step }
import ./clock { Span }

pub type Clash = booth(Car, Car) | past_closing(Car, Step) | soft_paint(Car) | late(Car)

// The clashes, in the order of their cars. A pair that needs the booth is listed once.
pub fn find(cars: [Car]) -> List<Clash> {
  claim every row in 0..cars.size { has_booth_clashes(result, cars[..row], cars[row]) }
  claim every car in cars { has_own_clashes(result, car) }
  claim never panics

  // It lists just what's wrong with these cars, and counts nothing twice.
  claim every clash: Clash { result.has(clash) == occurs(clash, cars) }
  claim if has_unique_ids(cars) { has_no_repeats(result) }

  var found = List<Clash>()
  for position, car in cars {
    invariant every clash in found { is_among(clash, cars[..position]) }
    invariant if has_unique_ids(cars) { has_no_repeats(found) }

    found.append(booth_clashes(cars[..position], car))
    found.append(own_clashes(car))
  }

  found
}

// The clashes that a car would have, if it took the place of the one with its id.
pub fn of_car(car: Car, cars: [Car]) -> List<Clash> {
  claim has_all_of_car(result, car, cars)

  booth_clashes(cars.filter(other => other.id != car.id), car) + own_clashes(car)
}

// Whether a car has a clash that could change its ready time, which a missed promise can't.
pub fn is_in_doubt(car: Car, cars: [Car]) -> Bool {
  claim result == not is_workable(car, cars)

  own_clashes(car).any(clash => clash is not :late(_))
    or cars.any(other => other.id != car.id and share_booth(other, car))
}

fn booth_clashes(others: [Car], car: Car) -> List<Clash> {
  claim every clash in result { is_real(clash) }
  claim has_booth_clashes(result, others, car)
  claim every clash in result { clash is :booth(a, b) and others.has(a) and b == car }
  claim if has_unique_ids(others) { has_no_repeats(result) }

  var found = List<Clash>()
  for row, other in others {
    invariant every clash in found { clash is :booth(a, b) and others[..row].has(a) and b == car }

    if share_booth(other, car) { found.push(:booth(other, car)) }
  }

  found
}

pub fn share_booth(a: Car, b: Car) -> Bool {
  claim result == is_real(:booth(a, b))

  shared = a.booth().overlap(b.booth())
  prove if shared.length() > 0 { is_in_booth(a, shared.from) and is_in_booth(b, shared.from) }
  shared.length() > 0
}

fn own_clashes(car: Car) -> List<Clash> {
  claim every clash in result { is_real(clash) }
  claim has_own_clashes(result, car)
  claim every clash in result { is_own(clash, car) }
  claim has_no_repeats(result)

  var found = List<Clash>()
  if car.primer.overrun() > 0 { found.push(:past_closing(car, :primer)) }
  if car.paint.overrun() > 0 { found.push(:past_closing(car, :paint)) }
  if car.reassembly.span().from < car.cure().to { found.push(:soft_paint(car)) }
  if car.is_late() { found.push(:late(car)) }
  found
}

pub spec fn occurs(clash: Clash, cars: [Car]) -> Bool { is_real(clash) and is_among(clash, cars) }

// What each clash means on the shop floor.
pub spec fn is_real(clash: Clash) -> Bool {
  opaque

  match clash {
    :booth(a, b) => any time: Int { is_in_booth(a, time) and is_in_booth(b, time) }
    :past_closing(car, step) => step is :primer | :paint and car.work(step).overrun() > 0
    :soft_paint(car) => car.reassembly.span().from < car.paint.span().to + car.drying.to_harden
    :late(car) => car.ready() > car.promise
  }
}

// The shop can do a car's steps as they're planned: it's open for the whole of each coat, the car
// has the booth to itself, and its paint is hard before it's reassembled.
pub spec fn is_workable(car: Car, cars: [Car]) -> Bool {
  car.primer.overrun() == 0
    and car.paint.overrun() == 0
    and car.reassembly.span().from >= car.paint.span().to + car.drying.to_harden
    and every other in cars { other.id == car.id or not is_real(:booth(other, car)) }
}

// Whether a clash is about these cars. A pair is two of them, in the order of their rows.
pub spec fn is_among(clash: Clash, cars: [Car]) -> Bool {
  any row in 0..cars.size {
    is_own(clash, cars[row]) or (clash is :booth(a, b) and cars[..row].has(a) and b == cars[row])
  }
}

spec fn is_own(clash: Clash, owner: Car) -> Bool {
  match clash {
    :booth(_, _) => false
    :past_closing(car, _) | :soft_paint(car) | :late(car) => car == owner
  }
}

// Whether two clashes are the same fault of the same cars, wherever those have been moved to.
pub spec fn is_same(one: Clash, other: Clash) -> Bool {
  match (one, other) {
    (:booth(a, b), :booth(c, d)) => (a.id, b.id) == (c.id, d.id) or (a.id, b.id) == (d.id, c.id)
    (:past_closing(a, coat), :past_closing(b, other_coat)) => a.id == b.id and coat == other_coat
    (:soft_paint(a), :soft_paint(b)) | (:late(a), :late(b)) => a.id == b.id
    else => false
  }
}

spec fn has_no_repeats(found: [Clash]) -> Bool {
  every later in 0..found.size {
    every earlier in 0..later { not is_same(found[earlier], found[later]) }
  }
}

spec fn has_unique_ids(cars: [Car]) -> Bool {
  every later in 0..cars.size {
    every earlier in 0..later { cars[earlier].id != cars[later].id }
  }
}

spec fn is_in_booth(car: Car, time: Int) -> Bool {
  car.paint.span().from <= time < car.paint.span().to + car.drying.to_move
}

spec fn has_booth_clashes(found: [Clash], others: [Car], car: Car) -> Bool {
  every other in others { is_listed_if_real(found, :booth(other, car)) }
}

spec fn has_own_clashes(found: [Clash], car: Car) -> Bool {
  is_listed_if_real(found, :past_closing(car, :primer))
    and is_listed_if_real(found, :past_closing(car, :paint))
    and is_listed_if_real(found, :soft_paint(car))
    and is_listed_if_real(found, :late(car))
}

pub spec fn has_all_of_car(found: [Clash], car: Car, cars: [Car]) -> Bool {
  has_own_clashes(found, car) and every other in cars {
    other.id == car.id or is_listed_if_real(found, :booth(other, car))
  }
}

spec fn is_listed_if_real(found: [Clash], clash: Clash) -> Bool {
  found.has(clash) or not is_real(clash)
}

// The time that's at fault.
pub fn Clash.span(self) -> Span {
  claim if is_real(self) { result.length() > 0 }
  claim if self is :booth(a, b) {
    every time: Int {
      (result.from <= time < result.to) == (is_in_booth(a, time) and is_in_booth(b, time))
    }
  }

  // Two cars are in the booth together just when their stays overlap.
  prove if self is :booth(a, b) { share_booth(a, b) == is_real(self) }
  match self {
    :booth(a, b) => a.booth().overlap(b.booth())
    :past_closing(car, step) => car.work(step).span()
    :soft_paint(car) => car.reassembly.span().overlap(car.cure())
    :late(car) => Span { from: car.promise, to: car.ready() }
  }
}

pub fn Clash.involves(self, id: Int) -> Bool {
  match self {
    :booth(a, b) => a.id == id or b.id == id
    :past_closing(car, _) | :soft_paint(car) | :late(car) => car.id == id
  }
}

// Tells a clash from the others, and stays the same while its cars are moved.
pub fn Clash.id(self) -> Text {
  match self {
    :booth(a, b) => "booth {min(a.id, b.id)} {max(a.id, b.id)}"
    :past_closing(car, step) => "{step.name} {car.id}"
    :soft_paint(car) => "soft {car.id}"
    :late(car) => "late {car.id}"
  }
}

pub proof fn ids_tell_clashes_apart(one: Clash, other: Clash) {
  claim (one.id() == other.id()) == is_same(one, other)
}
