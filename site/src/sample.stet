// The made-up week. It has one clash of each kind, and one car that's planned as it should be.
import ./rules/cars { Car }
import ./rules/clock { WallTime }
import ./rules/finishes { Finish }
import ./rules/plans { Plan }
import ./rules/work { Work }

type Day = mon | tue | wed | thu | fri

fn quarters(hours: F64) -> Int {
  (hours * F64(clock.hour)).to_int() else panic("not a number")
}

fn at(day: Day, hours: F64) -> WallTime { clock.midnight(Int(day)) + quarters(hours) }

fn from(day: Day, start: F64, hours: F64) -> Work {
  Work { start: clock.shop_time(at(day, start)), length: quarters(hours) }
}

pub const week = Plan { cars: [civic, golf, outback, pickup, corolla, transit] }

const civic = Car {
  id: 1,
  vehicle: "Civic",
  customer: "Ms Okafor",
  damage: "Front bumper",
  repair: from(:mon, 8.0, hours: 3.0),
  primer: from(:mon, 11.5, hours: 2.0),
  paint: from(:mon, 14.5, hours: 2.5),
  drying: Finish.metallic.drying,
  reassembly: from(:tue, 8.0, hours: 4.0),
  promise: at(:tue, 14.0),
}

pub const golf = Car {
  id: 2,
  vehicle: "Golf",
  customer: "Mr Brandt",
  damage: "Rear quarter panel",
  repair: from(:mon, 8.0, hours: 6.0),
  primer: from(:mon, 14.5, hours: 2.0),
  paint: from(:tue, 8.0, hours: 2.0),
  drying: Finish.metallic.drying,
  reassembly: from(:wed, 8.0, hours: 4.0),
  promise: at(:wed, 14.0),
}

const outback = Car {
  id: 3,
  vehicle: "Outback",
  customer: "Mrs Lindqvist",
  damage: "Tailgate",
  repair: from(:mon, 9.0, hours: 8.0),
  primer: from(:tue, 8.0, hours: 2.0),
  paint: from(:tue, 10.5, hours: 2.0),
  drying: Finish.solid.drying,
  reassembly: from(:wed, 8.0, hours: 5.0),
  promise: at(:wed, 16.0),
}

const pickup = Car {
  id: 4,
  vehicle: "F-150",
  customer: "Mr Reyes",
  damage: "Bedside and door",
  repair: from(:mon, 13.0, hours: 12.0),
  primer: from(:wed, 8.0, hours: 2.0),
  paint: from(:wed, 10.0, hours: 3.0),
  drying: Finish.pearl.drying,
  reassembly: from(:thu, 9.0, hours: 5.0),
  promise: at(:fri, 12.0),
}

const corolla = Car {
  id: 5,
  vehicle: "Corolla",
  customer: "Dr Nair",
  damage: "Hood and fender",
  repair: from(:tue, 13.0, hours: 10.0),
  primer: from(:wed, 14.0, hours: 2.0),
  paint: from(:thu, 8.0, hours: 2.5),
  drying: Finish.metallic.drying,
  reassembly: from(:fri, 8.0, hours: 4.0),
  promise: at(:thu, 16.0),
}

const transit = Car {
  id: 6,
  vehicle: "Transit",
  customer: "Harbor Bakery",
  damage: "Sliding door",
  repair: from(:wed, 10.0, hours: 11.0),
  primer: from(:thu, 12.0, hours: 2.0),
  paint: from(:thu, 15.0, hours: 3.0),
  drying: Finish.solid.drying,
  reassembly: from(:fri, 15.0, hours: 2.0),
  promise: at(:fri, 17.0),
}
