// Finds the booth clashes that a fix would make longer, so that the manager can be told first.
import ./cars { Car }
import ./clashes { Clash }
import ./fixes { Fix }
import ./plans { Plan }

// `number` is the one that the clash has now, and `overlap` is how long it would be by the wall
// clock.
pub data Lengthened { number: Int, overlap: Int }

pub fn by_fix(fix: Fix, found: [Clash]) -> List<Lengthened> {
  claim every note in result { is_true(note, fix, found) }
  claim every index, clash in found {
    if clash is :booth(a, b) and overlap(fixed(a, fix), fixed(b, fix)) > overlap(a, b) {
      any note in result { note.number == index + 1 }
    }
  }

  claim every later in 1..result.size { result[later - 1].number < result[later].number }

  var notes = List<Lengthened>()
  for index, clash in found {
    :booth(a, b) = clash else continue
    after = Clash.booth(fixed(a, fix), fixed(b, fix)).span().length()
    if after > clash.span().length() {
      notes.push(Lengthened { number: index + 1, overlap: after })
    }
  }

  notes
}

fn fixed(car: Car, fix: Fix) -> Car {
  if car.id == fix.car.id { fix.car } else { car }
}

spec fn is_true(note: Lengthened, fix: Fix, found: [Clash]) -> Bool {
  1 <= note.number <= found.size
    and found[note.number - 1] is :booth(a, b)
    and note.overlap == overlap(fixed(a, fix), fixed(b, fix))
    and note.overlap > overlap(a, b)
}

// How long two cars both need the booth.
spec fn overlap(a: Car, b: Car) -> Int {
  max(0, min(a.booth().to, b.booth().to) - max(a.booth().from, b.booth().from))
}

// Whichever two cars they are, a fix never has them share the booth for longer without a note.
pub proof fn none_goes_unsaid(plan: Plan, cleared: Clash, fix: Fix, upper: Size, lower: Size) {
  require fixes.suggest(plan, cleared) == fix and upper < lower < plan.cars.size

  spec found = clashes.find(plan.cars)
  spec (a, b) = (plan.cars[upper], plan.cars[lower])
  spec after = plan.with_car(fix.car).cars
  claim if overlap(after[upper], after[lower]) > overlap(a, b) {
    any note in by_fix(fix, found) {
      found[note.number - 1] == :booth(a, b) and note.overlap == overlap(after[upper], after[lower])
    }
  }

  // They clash afterward, and a fix adds no clash, so they have one now that can be numbered.
  if overlap(after[upper], after[lower]) > overlap(a, b) {
    prove after[upper] == fixed(a, fix) and after[lower] == fixed(b, fix)
    prove clashes.share_booth(after[upper], after[lower])
    prove clashes.occurs(:booth(after[upper], after[lower]), after)
    prove any known in found { clashes.is_same(known, :booth(a, b)) }
    prove found.has(:booth(a, b))
  }
}
