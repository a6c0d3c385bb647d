// Stacks the booth's bookings where they overlap, so that none hides another.
import ../rules/cars { Car }
import ../rules/clock

// `lanes` is how many the row is split into at that point.
pub data Booking { car: Car, lane: Size, lanes: Size }

pub fn stack(cars: [Car]) -> List<Booking> { pile_ups(cars).flat_map(pile => share_row(pile)) }

// The cars in the order that they go in, split wherever the booth is free.
fn pile_ups(cars: [Car]) -> List<List<Car>> {
  var piles = List<List<Car>>(), free_at = clock.midnight(clock.first_workday)
  for car in cars.sorted_by(car => car.paint.start) {
    if car.booth().from >= free_at { piles.push([]) }
    piles[piles.size - 1].push(car)
    free_at = max(free_at, car.booth().to)
  }

  piles
}

fn share_row(pile: [Car]) -> List<Booking> {
  var bookings = List<Booking>(), free_at = List<Int>()
  for car in pile {
    lane = free_at.find_where(time => time <= car.booth().from) else free_at.size
    if lane == free_at.size { free_at.push(0) }
    free_at[lane] = car.booth().to
    bookings.push(Booking { car, lane, lanes: 0 })
  }

  bookings.map(booking => Booking { ..booking, lanes: free_at.size })
}
