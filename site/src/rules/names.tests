import ./helpers { golf }

fn tags(named: [(Str, Str)]) -> List<Tag> {
  // The ids run against the rows, which are what the numbers go by.
  cars = List.filled_by(named.size, row => Car {
    ..golf(),
    id: -row,
    vehicle: named[row].0,
    customer: named[row].1,
  })

  names = Names(Plan { cars })
  cars.map(car => names.tag(car))
}

expect tags([]).is_empty()

test "a customer's cars need no telling apart if their vehicles differ" {
  expect tags([("Golf", "Acme"), ("Golf GTI", "Acme")]) == [:plain, :plain]
}

test "capitals make no difference to a vehicle or a customer, in any alphabet" {
  expect tags([("Škoda", "Acme"), ("šKODA", "Ms Ito")]) == [:customer, :customer]
  expect tags([("Golf", "Mr Öz"), ("GOLF", "mr öz")]) == [:numbered(1), :numbered(2)]
}

test "each fleet is numbered by itself, in the order of its rows" {
  acme = ("Van", "Acme")
  bakery = ("Van", "Bakery")
  expect tags([acme, bakery, ("Van", "Ms Ito"), acme, ("Mini", "Acme"), bakery, acme])
    == [:numbered(1), :numbered(1), :customer, :numbered(2), :plain, :numbered(2), :numbered(3)]
}
