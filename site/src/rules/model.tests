// A slow model of the shop, which lives through the week a quarter hour at a time. It shares no
// arithmetic with the rules.
import ./cars { Car }
import ./work { Work }

pub data Outcome {
  in_booth: List<Int>,
  interrupted_coats: Int,
  is_soft: Bool,
  wait: Int,
  ready: Int,
}

// The calendar begins four weeks ago, and the shop has been open for 45 hours in each.
const past = 28 * 96
const open_times = List.filled_by(49 * 96, time => time - past).filter(time => is_open(time))

fn is_open(time: Int) -> Bool {
  (past + time) / 96 % 7 < 5 and 8 <= (past + time) % 96 / 4 < 17
}

fn first_quarter(work: Work) -> Int { open_times[4 * 45 * 4 + work.start] }
fn last_quarter(work: Work) -> Int { open_times[4 * 45 * 4 + work.start + work.length - 1] }

pub fn live_through(car: Car) -> Outcome {
  var in_booth = List<Int>(), dried = 0, wait = 0, is_soft = false
  for time in first_quarter(car.paint)..21 * 96 {
    (is_sprayed, is_hard) = (time > last_quarter(car.paint), dried >= car.drying.to_harden)
    if not is_sprayed or dried < car.drying.to_move { in_booth.push(time) }
    if is_sprayed and not is_hard and is_open(time) { wait += 1 }
    if time == first_quarter(car.reassembly) { is_soft = not is_hard }
    if time > last_quarter(car.reassembly) and is_hard and (is_open(time) or is_open(time - 1)) {
      interrupted_coats = [car.primer, car.paint].count(
        coat => last_quarter(coat) - first_quarter(coat) >= coat.length
      )
      return Outcome { in_booth, interrupted_coats, is_soft, wait, ready: time }
    }

    if is_sprayed { dried += 1 }
  }

  panic("the car was never ready")
}
